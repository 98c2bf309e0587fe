// Decides whether a badge may enter a zone, and which rule says so.
import json { Json }
import sql { Row }
import ./week { WeekTime, Window }

pub data Revocation is Row { id: Int, note: Text }

// This borrows from the cache, since copying the windows would take longer than testing them.
pub data Schedule { id: Str, windows: [Window] }

// A grant with no schedule is in force at all times.
pub data Grant { id: Int, schedule: Schedule? }

// All that bears on one badge at one zone. Each list has its oldest first.
pub data Rules { is_registered: Bool, revocations: List<Revocation>, grants: List<Grant> }

// The rule that decides a scan. A denial names the first of these that applies, and if it has a
// choice of revocations or of grants, the oldest.
pub type DecidingRule =
  | unknown_badge
  | revocation(Revocation)
  | no_grant
  | outside_schedule(ScheduleOfGrant)
  | grant(GrantInForce)

pub DecidingRule is Json { tag = :member("kind") }
pub data ScheduleOfGrant { grant: Int, schedule: Text }
pub data GrantInForce { id: Int }

// What a tablet is told.
pub data Answer is Json { allowed: Bool, rule: DecidingRule, reason: Text }

fn Answer.by(take rule: DecidingRule) -> Answer {
  reason: Text = match rule {
    :unknown_badge => "This badge isn't registered."
    :revocation(revocation) => "This badge is revoked: {revocation.note}"
    :no_grant => "This badge has no grant for this zone."
    :outside_schedule(named) => "It's outside this badge's schedule, {named.schedule}."
    :grant(_) => "This badge has a grant for this zone."
  }

  Answer { allowed: rule is :grant(_), rule, reason }
}

pub fn Answer.for_unknown_badge() -> Answer { Answer.by(:unknown_badge) }

pub fn Rules.answer_at(self, time: WeekTime) -> Answer {
  claim never panics

  if not @is_registered { return Answer.by(:unknown_badge) }
  if @revocations.first() is some(first) { return Answer.by(:revocation(first)) }
  if @grants.first_where(each => each.covers(time)) is some(grant) {
    return Answer.by(:grant(GrantInForce { id: grant.id }))
  }

  oldest = @grants.first() else return Answer.by(:no_grant)
  schedule = oldest.schedule else panic("a grant with no schedule is in force")
  Answer.by(:outside_schedule(ScheduleOfGrant { grant: oldest.id, schedule: schedule.id }))
}

fn Grant.covers(self, time: WeekTime) -> Bool {
  schedule = @schedule else return true
  schedule.windows.any(window => window.covers(time))
}

// ## What's proved of every answer

spec fn is_in_force(grant: Grant, time: WeekTime) -> Bool {
  schedule = grant.schedule else return true
  any window in schedule.windows { week.is_inside(window, time) }
}

spec fn applies(rule: DecidingRule, rules: Rules, time: WeekTime) -> Bool {
  match rule {
    :unknown_badge => not rules.is_registered
    :revocation(named) => rules.revocations.has(named)
    :no_grant => rules.grants.is_empty()
    :outside_schedule(named) => any grant in rules.grants {
      grant.id == named.grant
        and grant.schedule is some(schedule)
        and schedule.id == named.schedule
        and not is_in_force(grant, time)
    }
    :grant(named) => any grant in rules.grants { grant.id == named.id and is_in_force(grant, time) }
  }
}

pub proof fn a_revocation_beats_every_grant(rules: Rules, time: WeekTime) {
  require not rules.revocations.is_empty()

  spec answer = rules.answer_at(time)
  claim not answer.allowed
  claim if rules.is_registered { answer.rule is :revocation(_) }
}

// Nobody gets in without a grant, and nobody who has one is left at the door.
pub proof fn entry_takes_a_grant_in_force(rules: Rules, time: WeekTime) {
  require rules.revocations.is_empty()

  claim rules.answer_at(time).allowed
    == (rules.is_registered and any grant in rules.grants { is_in_force(grant, time) })
}

pub proof fn the_named_rule_decides(rules: Rules, time: WeekTime) {
  spec answer = rules.answer_at(time)
  claim applies(answer.rule, rules, time)
  claim answer.allowed == (answer.rule is :grant(_))
}

// Ids are given out in order, so the oldest has the lowest.
pub spec fn has_oldest_first(grants: [Grant]) -> Bool {
  every later in 0..grants.size {
    every earlier in 0..later { grants[earlier].id < grants[later].id }
  }
}

pub proof fn the_oldest_revocation_is_named(rules: Rules, time: WeekTime) {
  require every later in rules.revocations { rules.revocations[0].id <= later.id }

  claim if rules.answer_at(time).rule is :revocation(named) {
    every other in rules.revocations { named.id <= other.id }
  }
}

pub proof fn the_oldest_grant_is_named(rules: Rules, time: WeekTime) {
  require has_oldest_first(rules.grants)

  spec rule = rules.answer_at(time).rule
  claim if rule is :outside_schedule(named) {
    every other in rules.grants { named.grant <= other.id }
  }

  claim if rule is :grant(named) {
    every other in rules.grants {
      if is_in_force(other, time) { named.id <= other.id }
    }
  }
}

// A guard isn't told of a grant that's missing or out of hours, when mending that wouldn't help.
pub proof fn the_first_rule_that_applies_is_named(rules: Rules, time: WeekTime) {
  spec rule = rules.answer_at(time).rule
  claim (rule is :unknown_badge) == not rules.is_registered
  claim if rule is :no_grant | :outside_schedule(_) {
    rules.revocations.is_empty() and every grant in rules.grants { not is_in_force(grant, time) }
  }
}
