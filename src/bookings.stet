// Decides whether a grant fits among those that a badge holds for one zone.
import sql { Row }
import ./dates { Period }

pub data Held is Row { id: Int, schedule: Text?, period: Period }

pub fn overlaps_any(held: [Held], schedule: Text?, period: Period) -> Bool {
  // A grant that's accepted is never current together with another that has its schedule.
  claim if not result {
    every other in held {
      every now: Moment {
        not (other.schedule == schedule
          and dates.is_current(other.period, now)
          and dates.is_current(period, now))
      }
    }
  }

  // And it's only refused for one that has its schedule, and neither ends before it nor starts
  // after.
  claim if result {
    any other in held {
      other.schedule == schedule
        and not ends_by_start(other.period, period)
        and not ends_by_start(period, other.period)
    }
  }

  held.any(other => other.schedule == schedule and other.period.overlaps(period))
}

spec fn ends_by_start(earlier: Period, later: Period) -> Bool {
  later.from is some(start) and dates.has_ended(earlier, start)
}

// Returns the id of the grant that's deleted to make room for a new one. `held` has its oldest
// first.
pub fn first_expired(held: [Held], now: Moment) -> Int? {
  // No visit that's under way or still to come is lost, and nothing is refused while there's room.
  claim if result is some(id) {
    any grant in held { grant.id == id and dates.has_ended(grant.period, now) }
  } else {
    every grant in held { not dates.has_ended(grant.period, now) }
  }

  claim if result is some(id) {
    any until: Moment { ends_first(id, until, held) }
  }

  var first: (Int, Moment)? = none
  for i, grant in held {
    invariant if first is some((id, until)) {
      until <= now and ends_first(id, until, held[..i])
    } else {
      every earlier in held[..i] { not dates.has_ended(earlier.period, now) }
    }

    until = grant.period.until else continue
    if until <= now and dates.is_before(until, first?.1) { first = (grant.id, until) }
  }

  first?.0
}

spec fn ends_first(id: Int, until: Moment, held: [Held]) -> Bool {
  (any grant in held { grant.id == id and grant.period.until == until }) and every other in held {
    if other.period.until is some(its) { until <= its }
  }
}
