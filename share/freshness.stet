// How far a detail can still be trusted.
import ./details { Detail }

pub type Days = Int where 1 <= it <= 730, "Choose from 1 to 730 days."

// How long each kind of detail stays trustworthy after it's confirmed.
pub data TrustPeriods { hours: Days = 30, address: Days = 180, phone: Days = 90 }

pub fn TrustPeriods.days_for(self, detail: Detail) -> Days {
  match detail {
    :hours => @hours
    :address => @address
    :phone => @phone
  }
}

// What the volunteers last found out about a detail.
pub type Standing = unconfirmed | confirmed(Moment) | doubtful

pub type Freshness = fresh | aging | expired | unconfirmed | doubtful

pub fn Freshness.is_trustworthy(self) -> Bool { self is :fresh | :aging }

// A standing, as it looks at one time. A detail that has no confirmation has no dates.
pub data Trust { freshness: Freshness, confirmed_at: Moment? = none, deadline: Moment? = none }

// A confirmation that's dated further ahead than this was made while the server's clock was wrong.
// It would otherwise stay fresh for as long as the clock was out.
const clock_tolerance = 1h

// A detail is aging for the last third of its period.
pub fn fresh_for(days: Days) -> Duration { 24h * days * 2 / 3 }

// A detail has expired from the very moment of its deadline.
pub fn Standing.trust(self, days: Days, now: Moment) -> Trust {
  claim result.freshness.is_trustworthy()
    == (self is :confirmed(at) and at <= now + 1h and now < at + 24h * days)
  claim (result.freshness is :fresh)
    == (self is :confirmed(at) and at <= now + 1h and now < at + 16h * days)

  match self {
    :confirmed(at) if at <= now + clock_tolerance => {
      deadline = at + 24h * days
      freshness: Freshness = if now >= deadline {
        :expired
      } else if now >= at + fresh_for(days) {
        :aging
      } else {
        :fresh
      }

      Trust { freshness, confirmed_at: at, deadline }
    }
    :confirmed(_) | :unconfirmed => Trust { freshness: :unconfirmed }
    :doubtful => Trust { freshness: :doubtful }
  }
}
