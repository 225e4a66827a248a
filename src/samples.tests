// Values that the tests share.
import ../share/details { Detail, Value }
import ../share/freshness { Standing }
import ../share/sample_dates { noon, opening }
import ./pantry { Pantry, PantryName, Profile, Tracked }

pub fn days_ago(days: Int) -> Standing { :confirmed(noon - 24h * days) }

// A pantry whose details were all confirmed yesterday.
pub fn sample_pantry(
  name: PantryName = "Grace Pantry",
  neighborhood_id: Str = "riverside",
) -> Pantry {
  Pantry {
    profile: Profile { name, neighborhood_id, visitor_note: "" },
    hours: Tracked { value: [opening(:monday, "10:00", "12:00")], standing: days_ago(1) },
    address: Tracked { value: "12 Mill St", standing: days_ago(1) },
    phone: Tracked { value: "555-0100", standing: days_ago(1) },
  }
}

// A value that no pantry starts with. Each digit gives a different one.
pub fn sample_correction(detail: Detail, digit: Int = 9) -> Value {
  match detail {
    :hours => :hours([opening(:friday, "09:00", "10:1{digit}")])
    :address => :address("{digit} Elm St")
    :phone => :phone("555-019{digit}")
  }
}
