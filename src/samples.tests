// Values that the tests share.
import ../share/freshness { Standing }
import ../share/sample_dates { noon, opening }
import ./pantry { Pantry, PantryName, Profile, Tracked }

pub fn days_ago(days: Int) -> Standing { :confirmed(noon - 24h * days) }

// A pantry whose details were all confirmed yesterday.
pub fn sample_pantry(
  name: PantryName = "Grace Pantry",
  neighborhood_id: Str = "riverside",
) -> Pantry {
  Pantry {
    profile: Profile { name, neighborhood_id, visitor_note: "" },
    hours: Tracked { value: [opening(:monday, "10:00", "12:00")], standing: days_ago(1) },
    address: Tracked { value: "12 Mill St", standing: days_ago(1) },
    phone: Tracked { value: "555-0100", standing: days_ago(1) },
  }
}
