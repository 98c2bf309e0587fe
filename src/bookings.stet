// Decides whether a grant fits among those that a badge holds for one zone.
import sql { Row }
import ./dates { Period }

pub data Held is Row { id: Int, schedule: Text?, period: Period }

pub fn overlaps_any(held: [Held], schedule: Text?, period: Period) -> Bool {
  held.any(other => other.schedule == schedule and other.period.overlaps(period))
}

// Returns the id of the grant that's deleted to make room for a new one. `held` has its oldest
// first.
pub fn first_expired(held: [Held], now: Moment) -> Int? {
  var first: (Int, Moment)? = none
  for grant in held {
    until = grant.period.until else continue
    if until <= now and dates.is_before(until, first?.1) { first = (grant.id, until) }
  }

  first?.0
}
