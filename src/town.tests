// A small town for the tests of the screens. It's Monday, March 22, just after 09:00, and the trust
// periods are the usual 30 days for hours, 180 for an address and 90 for a phone number.
//
// Neighborhood  Pantry            Hours        Address      Phone
// Hilltop       Bethel Church     21 days old  21 days old  21 days old
// Old Town      Corner Cupboard   unconfirmed  unconfirmed  unconfirmed
// Riverside     Canal Street      today        today        today
// Riverside     Grace Kitchen     21 days old  today        doubtful
// Riverside     Mill Road         doubtful     21 days old  21 days old
import server/scenarios { TestClient, wait }
import ../share/details { Address, Phone }
import ../share/hours { Hours, at, opening }
import ../share/special_dates { on }
import ./account { signed_in }
import ./call_sheet { confirm_details, look }
import ./pantries { Profile, add_pantry, neighborhood_id }
import ./pantry { PantryName, VisitorNote }
import ./people { invited }
import ./policy { set_policy }

pub data Town {
  admin: TestClient,
  ann: TestClient,  // a volunteer
  bethel: Text,
  corner: Text,
  canal: Text,
  grace: Text,
  mill: Text,
}

pub fn sample_town() -> Town {
  admin = signed_in("admin")
  set_policy(admin, "UTC")
  town = Town {
    admin,
    ann: invited("ann").0,
    bethel: list(
      admin,
      "Bethel Church",
      "Hilltop",
      "410 Summit Ave",
      "(312) 555-0147",
      [
        opening(:wednesday, "16:00", "19:00"),
        opening(:saturday, "09:00", "11:30", :second_and_fourth),
      ],
      "Use the side door. No ID is needed.",
    ),
    corner: list(admin, "Corner Cupboard", "Old Town", "7 Market Sq", "(312) 555-0163", [
      opening(:thursday, "13:00", "15:00"),
    ]),
    canal: list(
      admin,
      "Canal Street",
      "Riverside",
      "88 Canal St",
      "(312) 555-0110 ext. 4",
      [
        opening(:friday, "14:00", "17:00"),
        opening(:monday, "09:00", "12:00"),
      ],
      "Bring your own bags. Se habla español.",
    ),
    grace: list(admin, "Grace Kitchen", "Riverside", "25 Ferry Ln", "(312) 555-0125", [
      opening(:tuesday, "10:00", "13:00"),
    ]),
    mill: list(admin, "Mill Road", "Riverside", "1200 Mill Rd", "(312) 555-0188", [
      opening(:monday, "08:00", "18:00"),
    ]),
  }

  for id in [town.bethel[..], town.grace, town.mill] { confirm_details(town.ann, id) }
  wait(24h * 21)
  confirm_details(town.ann, town.canal)
  confirm_details(town.ann, town.grace, [:address])
  _ = town.ann.send(Server.call_sheet.doubt(look(town.ann, town.grace, :phone)))
  _ = town.ann.send(Server.call_sheet.doubt(look(town.ann, town.mill, :hours)))
  town
}

// Grace opens on Mondays and Thursdays from 9:00 to 12:00. It's in Riverside, and has just been
// confirmed in full. It's Monday, March 1, just after 09:00, and the zone is UTC.
pub data OnePantry { admin: TestClient, ann: TestClient, grace: Text }

pub fn only_grace() -> OnePantry {
  (admin, ann) = (signed_in("admin"), invited("ann").0)
  set_policy(admin, "UTC")
  hours = [opening(:monday, "09:00", "12:00"), opening(:thursday, "09:00", "12:00")]
  grace = add_pantry(admin, "Grace", "Riverside", hours)
  confirm_details(ann, grace)
  OnePantry { admin, ann, grace }
}

// Waits until that time in UTC.
pub fn wait_until(month_and_day: Str, clock: Str) {
  wait(on(month_and_day).at(at(clock)) - Clock.now())
}

fn list(
  admin: TestClient,
  name: PantryName,
  neighborhood: Str,
  address: Address,
  phone: Phone,
  hours: Hours,
  visitor_note: VisitorNote = "",
) -> Text {
  profile = Profile { name, neighborhood_id: neighborhood_id(admin, neighborhood), visitor_note }
  admin.send(Server.pantries.add(profile, address, phone, hours))
}
