// The towns that scenes start from. `stet eval src/main.stet` can use them for screenshots too.
import server/scenarios { TestClient, wait }
import ../share/sample_dates { opening }
import ./call_sheet
import ./steps {
  add_pantry, confirm_details, doubt_detail, joined, set_policy, signed_in, wait_until,
}

// It's Monday, March 22, just after 09:00, and the trust periods are the usual 30 days for hours,
// 180 for an address and 90 for a phone number.
//
// Neighborhood  Pantry            Hours        Address      Phone
// Hilltop       Bethel Church     21 days old  21 days old  21 days old
// Old Town      Corner Cupboard   unconfirmed  unconfirmed  unconfirmed
// Riverside     Canal Street      today        today        today
// Riverside     Grace Kitchen     21 days old  today        doubtful
// Riverside     Mill Road         doubtful     21 days old  21 days old
pub data Town {
  admin: TestClient,
  ann: TestClient,  // a volunteer
  bethel: Text,
  corner: Text,
  canal: Text,
  grace: Text,
  mill: Text,
}

pub fn sample_town() -> Town {
  admin = signed_in("admin")
  set_policy(admin, "UTC")
  town = Town {
    admin,
    ann: joined("ann"),
    bethel: add_pantry(
      admin,
      "Bethel Church",
      "Hilltop",
      [
        opening(:wednesday, "16:00", "19:00"),
        opening(:saturday, "09:00", "11:30", :second_and_fourth),
      ],
      address: "410 Summit Ave",
      phone: "(312) 555-0147",
      visitor_note: "Use the side door. No ID is needed.",
    ),
    corner: add_pantry(
      admin,
      "Corner Cupboard",
      "Old Town",
      [opening(:thursday, "13:00", "15:00")],
      address: "7 Market Sq",
      phone: "(312) 555-0163",
    ),
    canal: add_pantry(
      admin,
      "Canal Street",
      "Riverside",
      [opening(:friday, "14:00", "17:00"), opening(:monday, "09:00", "12:00")],
      address: "88 Canal St",
      phone: "(312) 555-0110 ext. 4",
      visitor_note: "Bring your own bags. Se habla español.",
    ),
    grace: add_pantry(
      admin,
      "Grace Kitchen",
      "Riverside",
      [opening(:tuesday, "10:00", "13:00")],
      address: "25 Ferry Ln",
      phone: "(312) 555-0125",
    ),
    mill: add_pantry(
      admin,
      "Mill Road",
      "Riverside",
      [opening(:monday, "08:00", "18:00")],
      address: "1200 Mill Rd",
      phone: "(312) 555-0188",
    ),
  }

  for id in [town.bethel[..], town.grace, town.mill] { confirm_details(town.ann, id) }
  wait(24h * 21)
  confirm_details(town.ann, town.canal)
  confirm_details(town.ann, town.grace, [:address])
  doubt_detail(town.ann, town.grace, :phone)
  doubt_detail(town.ann, town.mill, :hours)
  town
}

// Grace opens on Mondays and Thursdays from 9:00 to 12:00. It's in Riverside, and has just been
// confirmed in full. It's Monday, March 1, just after 09:00, and the zone is UTC.
pub data OnePantry { admin: TestClient, ann: TestClient, grace: Text }

pub fn only_grace() -> OnePantry {
  (admin, ann) = (signed_in("admin"), joined("ann"))
  set_policy(admin, "UTC")
  hours = [opening(:monday, "09:00", "12:00"), opening(:thursday, "09:00", "12:00")]
  grace = add_pantry(admin, "Grace", "Riverside", hours)
  confirm_details(ann, grace)
  OnePantry { admin, ann, grace }
}

// It's Monday, March 22 at 10:00, in UTC. Grace was confirmed in full on March 1, Mill on March 2
// and Canal today. Oak never has been.
pub data Riverside {
  admin: TestClient,
  ann: TestClient,
  bo: TestClient,
  grace: Text,
  mill: Text,
  canal: Text,
  oak: Text,
}

pub fn riverside() -> Riverside {
  admin = signed_in("admin")
  set_policy(admin, "UTC")
  town = Riverside {
    admin,
    ann: joined("ann"),
    bo: joined("bo"),
    grace: add_pantry(admin, "Grace", "Riverside"),
    mill: add_pantry(admin, "Mill", "Riverside"),
    canal: add_pantry(admin, "Canal", "Riverside"),
    oak: add_pantry(admin, "Oak", "Riverside"),
  }

  confirm_details(town.ann, town.grace)
  wait_until("03-02", "09:00")
  confirm_details(town.ann, town.mill)
  wait_until("03-22", "10:00")
  confirm_details(town.ann, town.canal)
  town
}

pub fn Riverside.get_no_answer(self, id: Str) { @ann.send(Server.call_sheet.log_no_answer(id)) }
