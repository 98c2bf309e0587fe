import json
import ./week { at, window }

fn scheduled(id: Int, name: Str, take hours: Window) -> Grant {
  Grant { id, schedule: Schedule { id: name, windows: [hours] } }
}

fn days_and_nights() -> Rules {
  grants: List<Grant> = [
    scheduled(1, "days", window([:mon], "09:00", "17:00")),
    scheduled(2, "nights", window([:mon], "22:00", "06:00")),
  ]

  Rules { is_registered: true, revocations: [], grants }
}

fn rule_at(rules: Rules, time: WeekTime) -> DecidingRule {
  Clearance.under(rules).answer_at(time).rule
}

test "any one grant in force lets a badge in" {
  expect rule_at(days_and_nights(), at(:mon, "09:00")) == :grant(GrantInForce { id: 1 })
  expect rule_at(days_and_nights(), at(:tue, "01:00")) == :grant(GrantInForce { id: 2 })
}

test "outside all of its schedules, a badge is told of the oldest" {
  expect rule_at(days_and_nights(), at(:mon, "17:00"))
    == :outside_schedule(ScheduleOfGrant { grant: 1, schedule: "days" })
}

test "a schedule with no windows is never in force" {
  closed = Grant { id: 1, schedule: Schedule { id: "closed", windows: [] } }
  rules = Rules { is_registered: true, revocations: [], grants: [closed] }
  expect rule_at(rules, at(:mon, "12:00")) is :outside_schedule(_)
}

test "a badge that's revoked twice is told of the oldest revocation" {
  (lost, left) = (Revocation { id: 4, note: "lost" }, Revocation { id: 9, note: "left" })
  rules = Rules { ..days_and_nights(), revocations: [lost, left] }
  expect rule_at(rules, at(:mon, "12:00")) == :revocation(lost)
}

test "every answer has a reason" (rules: Rules, time: WeekTime) {
  expect not Clearance.under(rules).answer_at(time).reason.is_blank()
}

test "a clearance is the same after the cache has kept it as JSON" (rules: Rules) {
  clearance = Clearance.under(rules)
  expect json.decode<Clearance>(json.encode(clearance)) == clearance
}
