// The time that a stay takes up.
import error

// A party that was saved before stays had an end has no departure.
pub data Period { arrives_at: Moment, departs_at: Moment?, is_checked_in: Bool = false }

// Returns the period that a request asks for, or refuses it.
pub fn between(arrives_at: Moment, departs_at: Moment) -> Period {
  claim succeeds == (arrives_at < departs_at)
  claim if succeeds {
    result == Period { arrives_at, departs_at, is_checked_in: false }
  }

  asked = if arrives_at < departs_at { some(Period { arrives_at, departs_at }) } else { none }
  error.check_field("departs_at", asked, "must be later than arrives_at")
}
