import ./week { at, window }

// The plain version, which first works out a badge's answer for the whole week: it's let in while
// one of `grants` is in force, and `otherwise` decides the rest of the time.
data Clearance { grants: [Grant], otherwise: DecidingRule }

fn Clearance.always(take rule: DecidingRule) -> Clearance {
  Clearance { grants: [], otherwise: rule }
}

fn Clearance.under(rules: Rules) -> Clearance {
  if not rules.is_registered { return Clearance.always(:unknown_badge) }
  if rules.revocations.first() is some(first) { return Clearance.always(:revocation(first)) }

  oldest = rules.grants.first() else return Clearance.always(:no_grant)
  schedule = oldest.schedule else return Clearance.always(:grant(GrantInForce { id: oldest.id }))
  Clearance {
    grants: rules.grants,
    otherwise: :outside_schedule(ScheduleOfGrant { grant: oldest.id, schedule: schedule.id }),
  }
}

pub fn plain_answer(rules: Rules, time: WeekTime) -> Answer {
  clearance = Clearance.under(rules)
  grant = clearance.grants.first_where(each => each.covers(time))
    else return Answer.by(clearance.otherwise)
  Answer.by(:grant(GrantInForce { id: grant.id }))
}

const days: List<Window> = [window([:mon], "09:00", "17:00")]
const nights: List<Window> = [window([:mon], "22:00", "06:00")]

fn days_and_nights() -> Rules {
  grants: List<Grant> = [
    Grant { id: 1, schedule: Schedule { id: "days", windows: days } },
    Grant { id: 2, schedule: Schedule { id: "nights", windows: nights } },
  ]

  Rules { is_registered: true, revocations: [], grants }
}

fn rule_at(rules: Rules, time: WeekTime) -> DecidingRule { rules.answer_at(time).rule }

test "any one grant in force lets a badge in" {
  expect rule_at(days_and_nights(), at(:mon, "09:00")) == :grant(GrantInForce { id: 1 })
  expect rule_at(days_and_nights(), at(:tue, "01:00")) == :grant(GrantInForce { id: 2 })
}

test "outside all of its schedules, a badge is told of the oldest" {
  expect rule_at(days_and_nights(), at(:mon, "17:00"))
    == :outside_schedule(ScheduleOfGrant { grant: 1, schedule: "days" })
}

test "a schedule with no windows is never in force" {
  closed = Grant { id: 1, schedule: Schedule { id: "closed", windows: [] } }
  rules = Rules { is_registered: true, revocations: [], grants: [closed] }
  expect rule_at(rules, at(:mon, "12:00")) is :outside_schedule(_)
}

test "a badge that's revoked twice is told of the oldest revocation" {
  (lost, left) = (Revocation { id: 4, note: "lost" }, Revocation { id: 9, note: "left" })
  rules = Rules { ..days_and_nights(), revocations: [lost, left] }
  expect rule_at(rules, at(:mon, "12:00")) == :revocation(lost)
}

test "every answer has a reason" (rules: Rules, time: WeekTime) {
  expect not rules.answer_at(time).reason.is_blank()
}

test "an answer is the plain version's" (rules: Rules, time: WeekTime) {
  expect rules.answer_at(time) == plain_answer(rules, time)
}
