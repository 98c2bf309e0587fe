import ./dates { at_hour, clock_of, hours, unbounded }
import ./week { window }

// The plain version, which ranks every grant by what it would have a guard told, and takes the
// best.
pub fn plain_answer(rules: Rules, now: Moment, at_door: zone.Zone) -> Answer {
  if not rules.is_registered { return Answer.by(:unknown_badge) }
  if rules.revocations.first() is some(first) { return Answer.by(:revocation(first)) }

  ranked = rules.grants.map(grant => plain_rank(grant, now, at_door)).sorted_by(each => each.0)
  Answer.by(ranked.first()?.1 else :no_grant)
}

fn plain_rank(grant: Grant, now: Moment, at_door: zone.Zone) -> ((Int, Int), DecidingRule) {
  if grant.period.until is some(until) and until <= now {
    named = EndOfGrant { grant: grant.id, until: dates.written(until, at_door) }
    return ((3, -until.micros()), :expired(named))
  }

  if grant.period.from is some(from) and from > now {
    named = StartOfGrant { grant: grant.id, from: dates.written(from, at_door) }
    return ((2, from.micros()), :not_started(named))
  }

  if grant.schedule is some(schedule) and not grant.covers(WeekTime.at(now, at_door)) {
    return ((1, 0), :outside_schedule(ScheduleOfGrant { grant: grant.id, schedule: schedule.id }))
  }

  ((0, 0), :grant(GrantInForce { id: grant.id }))
}

const days: List<Window> = [window([:mon], "09:00", "17:00")]
const nights: List<Window> = [window([:mon], "22:00", "06:00")]

fn days_and_nights() -> Rules {
  grants: List<Grant> = [
    Grant { id: 1, schedule: Schedule { id: "days", windows: days }, period: unbounded },
    Grant { id: 2, schedule: Schedule { id: "nights", windows: nights }, period: unbounded },
  ]

  Rules { is_registered: true, revocations: [], grants }
}

// Hours are counted from the start of a Monday.
fn rule_at(rules: Rules, hour: Int) -> DecidingRule {
  rules.answer_at(at_hour(hour), clock_of("UTC")).rule
}

test "any one grant in force lets a badge in" {
  expect rule_at(days_and_nights(), 9) == :grant(GrantInForce { id: 1 })
  expect rule_at(days_and_nights(), 25) == :grant(GrantInForce { id: 2 })
}

test "outside all of its schedules, a badge is told of the oldest" {
  expect rule_at(days_and_nights(), 17)
    == :outside_schedule(ScheduleOfGrant { grant: 1, schedule: "days" })
}

test "a schedule with no windows is never in force" {
  closed = Grant { id: 1, schedule: Schedule { id: "closed", windows: [] }, period: unbounded }
  rules = Rules { is_registered: true, revocations: [], grants: [closed] }
  expect rule_at(rules, 12) is :outside_schedule(_)
}

test "a badge that's revoked twice is told of the oldest revocation" {
  (lost, left) = (Revocation { id: 4, note: "lost" }, Revocation { id: 9, note: "left" })
  rules = Rules { ..days_and_nights(), revocations: [lost, left] }
  expect rule_at(rules, 12) == :revocation(lost)
}

fn visits(periods: [Period]) -> Rules {
  grants =
    List.filled_by(periods.size, i => Grant { id: i + 1, schedule: none, period: periods[i] })
  Rules { is_registered: true, revocations: [], grants }
}

test "a tie between two starts or two ends goes to the oldest grant" {
  rules = visits([hours(10, 11), hours(9, 12), hours(9, 17), hours(13, 17)])
  expect rule_at(rules, 8)
    == :not_started(StartOfGrant { grant: 2, from: "2027-03-01T09:00:00+00:00" })
  expect rule_at(rules, 17) == :expired(EndOfGrant { grant: 3, until: "2027-03-01T17:00:00+00:00" })
}

test "every answer has a reason" (rules: Rules, now: Moment) {
  expect not rules.answer_at(now, clock_of("Europe/Berlin")).reason.is_blank()
}

test "an answer is the plain version's" (rules: Rules, now: Moment) {
  at_door = clock_of("Europe/Berlin")
  expect rules.answer_at(now, at_door) == plain_answer(rules, now, at_door)
}

// Generated moments are seldom equal, so these dates are all at one of a few hours.
type Hour = Int where 6 <= it <= 11

test "an answer is the plain version's when dates coincide" (drawn: List<(Hour?, Hour?, Bool)>) {
  var rules = visits([])
  for id, (from, until, is_by_day) in drawn {
    if from is some(start) and until is some(end) and start >= end { continue }
    schedule: Schedule? = if is_by_day { Schedule { id: "days", windows: days } } else { none }
    rules.grants.push(Grant { id, schedule, period: hours(from, until) })
  }

  for hour in 5..=12 {
    expect rule_at(rules, hour) == plain_answer(rules, at_hour(hour), clock_of("UTC")).rule
  }
}
