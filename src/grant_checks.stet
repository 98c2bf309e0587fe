// Decides whether a badge can be given more grants, by a booking, new dates or a transfer. None may
// overlap one that it holds, and each zone has a limit.
import error
import ./dates { Period }
import ./saved_grant { SavedGrant }

// ## Overlaps
// Here and under the limit, `held` is what one badge holds for one zone.

// Fails with 409 if a grant with this schedule and these dates would overlap one that's held. A
// transfer gives the grant's id as `moving`, so that the refusal can name it.
pub fn refuse_overlap(
  held: [SavedGrant],
  schedule: Text?,
  period: Period,
  now: Moment,
  moving: Int? = none,
) {
  claim succeeds == (oldest_overlap(held, schedule, period) is none)

  other = oldest_overlap(held, schedule, period) else return
  state = other.period.state_at(now)
  fail error.conflict(
    if moving is some(id) {
      "Grant {id} overlaps the other badge's grant {other.id}, which is {state}."
    } else {
      "It overlaps grant {other.id}, which is {state}."
    },
    code: "granted",
  )
}

// Returns the oldest of the grants that one with this schedule and these dates would overlap.
fn oldest_overlap(held: [SavedGrant], schedule: Text?, period: Period) -> SavedGrant? {
  // A grant that's accepted is never current together with another that has its schedule.
  claim if result is none {
    every other in held {
      every now: Moment {
        not (other.schedule == schedule
          and dates.is_current(other.period, now)
          and dates.is_current(period, now))
      }
    }
  }

  // And it's only refused for one that's really in its way, with none older that is.
  claim if result is some(named) {
    held.has(named) and is_in_the_way(named, schedule, period) and every other in held {
      if is_in_the_way(other, schedule, period) { named.id <= other.id }
    }
  }

  overlapped = held.filter(other => other.schedule == schedule and other.period.overlaps(period))
  overlapped.min_by(other => other.id)
}

// It has that schedule, and neither ends before the period nor starts after.
spec fn is_in_the_way(other: SavedGrant, schedule: Text?, period: Period) -> Bool {
  other.schedule == schedule
    and not ends_by_start(other.period, period)
    and not ends_by_start(period, other.period)
}

spec fn ends_by_start(earlier: Period, later: Period) -> Bool {
  later.from is some(start) and dates.has_ended(earlier, start)
}

// ## The limit

// This bounds the work of one scan.
const max_per_zone = 20

// Returns the ids of the grants that have to be deleted first, or fails with 409 if there's no
// room.
pub fn room_for(arriving: Size, held: [SavedGrant], now: Moment) -> List<Int> {
  expired = make_room(held, arriving, now) else fail error.conflict(
    "A badge can have {max_per_zone} grants for one zone.",
    code: "too_many_grants",
  )

  expired.map(grant => grant.id)
}

// Returns the grants that are deleted to make room for `arriving` more, or none if too few have
// expired. `held` has its oldest first.
fn make_room(held: [SavedGrant], arriving: Size, now: Moment) -> List<SavedGrant>? {
  // No visit that's under way or still to come is lost, and none that's kept ended earlier.
  claim if result is some(deleted) {
    every grant in deleted { held.has(grant) and dates.has_ended(grant.period, now) }
  }

  claim if result is some(deleted) {
    every grant in deleted {
      every other in held {
        if ends_earlier(other.period, grant.period) { deleted.has(other) }
      }
    }
  }

  // None is counted twice as room.
  claim if result is some(deleted) {
    every grant in deleted {
      deleted.count(same => same == grant) <= held.count(same => same == grant)
    }
  }

  // One goes for each that arrives at the limit, and nothing is refused while there's room.
  spec past_limit = arriving - max(20 - held.size, 0)
  claim if result is some(deleted) {
    deleted.size == max(past_limit, 0)
  } else {
    held.count(grant => dates.has_ended(grant.period, now)) < past_limit
  }

  // Only an edit by hand leaves a badge past the limit, and it then gets no further past it.
  needed = (held.size + arriving - max_per_zone).clamp(0, arriving)
  var expired = held.filter(grant => grant.period.state_at(now) is :expired)
  if expired.size < needed { return none }
  expired.sort_by(grant => grant.period.until else panic("an expired grant has an end"))
  expired.truncate(needed)
  expired
}

spec fn ends_earlier(one: Period, other: Period) -> Bool {
  one.until is some(first) and other.until is some(second) and first < second
}

// ## Transfers
// Here, `held` is all that the other badge holds.

// Applies the limit at each zone, and then refuses the first grant that would overlap. Returns the
// ids of the held grants that have to be deleted to make room.
pub fn check_transfer(moving: [SavedGrant], held: [SavedGrant], now: Moment) -> List<Int> {
  // No grant that moves is ever current together with a held one that has its zone and schedule.
  claim if succeeds {
    every grant in moving {
      every other in held {
        every at: Moment {
          not (other.zone == grant.zone
            and other.schedule == grant.schedule
            and dates.is_current(other.period, at)
            and dates.is_current(grant.period, at))
        }
      }
    }
  }

  // The other badge only loses grants that have expired, and only at a zone where it gets one.
  claim if succeeds {
    every id in result { is_replaceable(id, moving, held, now) }
  }

  held_at = held.group_by(grant => grant.zone)
  var replaced = List<Int>()
  for zone_id, arriving in moving.group_by(grant => grant.zone) {
    invariant every id in replaced { is_replaceable(id, moving, held, now) }

    replaced += room_for(arriving.size, held_at.get(zone_id) else [], now)
  }

  for grant in moving {
    others = held_at.get(grant.zone) else continue
    refuse_overlap(others, grant.schedule, grant.period, now, moving: grant.id)
  }

  replaced
}

spec fn is_replaceable(id: Int, moving: [SavedGrant], held: [SavedGrant], now: Moment) -> Bool {
  any other in held {
    other.id == id
      and dates.has_ended(other.period, now)
      and any grant in moving { grant.zone == other.zone }
  }
}
