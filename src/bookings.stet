// Decides whether more grants fit among those that a badge holds for one zone.
import sql { Row }
import ./dates { Period }

pub data Held is Row { id: Int, schedule: Text?, period: Period }

// Returns the oldest of the grants that one with this schedule and these dates would overlap.
pub fn oldest_overlap(held: [Held], schedule: Text?, period: Period) -> Held? {
  // A grant that's accepted is never current together with another that has its schedule.
  claim if result is none {
    every other in held {
      every now: Moment {
        not (other.schedule == schedule
          and dates.is_current(other.period, now)
          and dates.is_current(period, now))
      }
    }
  }

  // And it's only refused for one that's really in its way, with none older that is.
  claim if result is some(named) {
    held.has(named) and is_in_the_way(named, schedule, period) and every other in held {
      if is_in_the_way(other, schedule, period) { named.id <= other.id }
    }
  }

  overlapped = held.filter(other => other.schedule == schedule and other.period.overlaps(period))
  overlapped.min_by(other => other.id)
}

// It has that schedule, and neither ends before the period nor starts after.
spec fn is_in_the_way(other: Held, schedule: Text?, period: Period) -> Bool {
  other.schedule == schedule
    and not ends_by_start(other.period, period)
    and not ends_by_start(period, other.period)
}

spec fn ends_by_start(earlier: Period, later: Period) -> Bool {
  later.from is some(start) and dates.has_ended(earlier, start)
}

// This bounds the work of one scan.
pub const max_per_zone = 20

// Returns the grants that are deleted to make room for `arriving` more, or none if too few have
// expired. `held` has its oldest first.
pub fn make_room(held: [Held], arriving: Size, now: Moment) -> List<Held>? {
  // No visit that's under way or still to come is lost, and none that's kept ended earlier.
  claim if result is some(deleted) {
    every grant in deleted { held.has(grant) and dates.has_ended(grant.period, now) }
  }

  claim if result is some(deleted) {
    every grant in deleted {
      every other in held {
        if ends_earlier(other.period, grant.period) { deleted.has(other) }
      }
    }
  }

  // None is counted twice as room.
  claim if result is some(deleted) {
    every grant in deleted {
      deleted.count(same => same == grant) <= held.count(same => same == grant)
    }
  }

  // One goes for each that arrives at the limit, and nothing is refused while there's room.
  spec past_limit = arriving - max(20 - held.size, 0)
  claim if result is some(deleted) {
    deleted.size == max(past_limit, 0)
  } else {
    held.count(grant => dates.has_ended(grant.period, now)) < past_limit
  }

  // Only an edit by hand leaves a badge past the limit, and it then gets no further past it.
  needed = (held.size + arriving - max_per_zone).clamp(0, arriving)
  var expired = held.filter(grant => grant.period.state_at(now) is :expired)
  if expired.size < needed { return none }
  expired.sort_by(grant => grant.period.until else panic("an expired grant has an end"))
  expired.truncate(needed)
  expired
}

spec fn ends_earlier(one: Period, other: Period) -> Bool {
  one.until is some(first) and other.until is some(second) and first < second
}
