// Decides whether a badge may enter a zone, and which rule says so.
import json { Json }
import sql { Row }
import zone
import ./dates { Period }
import ./week { WeekTime, Window }

pub data Revocation is Row { id: Int, note: Text }

// This borrows from the cache, since copying the windows would take longer than testing them.
pub data Schedule { id: Str, windows: [Window] }

// A grant with no schedule is in force throughout its period.
pub data Grant { id: Int, schedule: Schedule?, period: Period }

// All that bears on one badge at one zone. Each list has its oldest first.
pub data Rules { is_registered: Bool, revocations: List<Revocation>, grants: List<Grant> }

// The rule that decides a scan. A denial names the first of these that applies, and if it has a
// choice of revocations or of grants, the oldest. But a grant that starts first or ended last comes
// before an older one.
pub type DecidingRule =
  | unknown_badge
  | revocation(Revocation)
  | no_grant
  | outside_schedule(ScheduleOfGrant)
  | not_started(StartOfGrant)
  | expired(EndOfGrant)
  | grant(GrantInForce)

pub DecidingRule is Json { tag = :member("kind") }
pub data ScheduleOfGrant { grant: Int, schedule: Text }
pub data StartOfGrant { grant: Int, from: Text }
pub data EndOfGrant { grant: Int, until: Text }
pub data GrantInForce { id: Int }

// What a tablet is told.
pub data Answer is Json { allowed: Bool, rule: DecidingRule, reason: Text }

fn Answer.by(take rule: DecidingRule) -> Answer {
  reason: Text = match rule {
    :unknown_badge => "This badge isn't registered."
    :revocation(revocation) => "This badge is revoked: {revocation.note}"
    :no_grant => "This badge has no grant for this zone."
    :outside_schedule(named) => "It's outside this badge's schedule, {named.schedule}."
    :not_started(named) => "This badge's grant starts on {dates.in_words(named.from)}."
    :expired(named) => "This badge's grant ended on {dates.in_words(named.until)}."
    :grant(_) => "This badge has a grant for this zone."
  }

  Answer { allowed: rule is :grant(_), rule, reason }
}

pub fn Answer.for_unknown_badge() -> Answer { Answer.by(:unknown_badge) }

pub fn Rules.answer_at(self, now: Moment, at_door: zone.Zone) -> Answer {
  claim never panics
  claim if result.allowed {
    result.rule is :grant(named)
      and any grant in @grants { grant.id == named.id and dates.is_current(grant.period, now) }
  }

  if not @is_registered { return Answer.by(:unknown_badge) }
  if @revocations.first() is some(first) { return Answer.by(:revocation(first)) }

  time = WeekTime.at(now, at_door)
  if @grants.first_where(each => each.is_current(now) and each.covers(time)) is some(grant) {
    return Answer.by(:grant(GrantInForce { id: grant.id }))
  }

  if @grants.first_where(each => each.is_current(now)) is some(oldest) {
    schedule = oldest.schedule else panic("a current grant with no schedule is in force")
    return Answer.by(:outside_schedule(ScheduleOfGrant { grant: oldest.id, schedule: schedule.id }))
  }

  if first_to_start(@grants, now) is some((grant, from)) {
    return Answer.by(:not_started(StartOfGrant { grant, from: dates.written(from, at_door) }))
  }

  (grant, until) = last_to_end(@grants) else return Answer.by(:no_grant)
  Answer.by(:expired(EndOfGrant { grant, until: dates.written(until, at_door) }))
}

fn Grant.is_current(self, now: Moment) -> Bool { @period.state_at(now) is :current }

fn Grant.covers(self, time: WeekTime) -> Bool {
  schedule = @schedule else return true
  schedule.windows.any(window => window.covers(time))
}

// These two return a grant's id and its date. A tie goes to the first in the list.
fn first_to_start(grants: [Grant], now: Moment) -> (Int, Moment)? {
  claim is_first_to_start(result, grants, now)

  var first: (Int, Moment)? = none
  for grant in grants {
    from = grant.period.from else continue
    if from > now and dates.is_before(from, first?.1) { first = (grant.id, from) }
  }

  first
}

fn last_to_end(grants: [Grant]) -> (Int, Moment)? {
  claim is_last_to_end(result, grants)

  var last: (Int, Moment)? = none
  for grant in grants {
    until = grant.period.until else continue
    if dates.is_before(last?.1, until) { last = (grant.id, until) }
  }

  last
}

spec fn is_first_to_start(found: (Int, Moment)?, grants: [Grant], now: Moment) -> Bool {
  (id, from) = found else return every grant in grants { not dates.is_upcoming(grant.period, now) }
  from > now
    and (any grant in grants { grant.id == id and grant.period.from == from })
    and every other in grants {
      if other.period.from is some(its) and its > now {
        from <= its and if from == its and has_oldest_first(grants) { id <= other.id }
      }
    }
}

spec fn is_last_to_end(found: (Int, Moment)?, grants: [Grant]) -> Bool {
  (id, until) = found else return every grant in grants { grant.period.until is none }
  (any grant in grants { grant.id == id and grant.period.until == until })
    and every other in grants {
      if other.period.until is some(its) {
        until >= its and if until == its and has_oldest_first(grants) { id <= other.id }
      }
    }
}

// ## What's proved of every answer

// `time` is what the clock at the door shows at `now`.
spec fn is_in_force(grant: Grant, now: Moment, time: WeekTime) -> Bool {
  if not dates.is_current(grant.period, now) { return false }
  schedule = grant.schedule else return true
  any window in schedule.windows { week.is_inside(window, time) }
}

spec fn applies(rule: DecidingRule, rules: Rules, now: Moment, time: WeekTime) -> Bool {
  match rule {
    :unknown_badge => not rules.is_registered
    :revocation(named) => rules.revocations.has(named)
    :no_grant => rules.grants.is_empty()
    :outside_schedule(named) => any grant in rules.grants {
      grant.id == named.grant
        and grant.schedule is some(schedule)
        and schedule.id == named.schedule
        and dates.is_current(grant.period, now)
        and not is_in_force(grant, now, time)
    }
    :not_started(named) => any grant in rules.grants {
      grant.id == named.grant and dates.is_upcoming(grant.period, now)
    }
    :expired(named) => any grant in rules.grants {
      grant.id == named.grant and dates.has_ended(grant.period, now)
    }
    :grant(named) => any grant in rules.grants {
      grant.id == named.id and is_in_force(grant, now, time)
    }
  }
}

pub proof fn a_revocation_beats_every_grant(rules: Rules, now: Moment, at_door: zone.Zone) {
  require not rules.revocations.is_empty()

  spec answer = rules.answer_at(now, at_door)
  claim not answer.allowed
  claim if rules.is_registered { answer.rule is :revocation(_) }
}

// Nobody gets in without a grant, and nobody who has one is left at the door.
pub proof fn entry_takes_a_grant_in_force(rules: Rules, now: Moment, at_door: zone.Zone) {
  require rules.revocations.is_empty()

  spec time = WeekTime.at(now, at_door)
  claim rules.answer_at(now, at_door).allowed
    == (rules.is_registered and any grant in rules.grants { is_in_force(grant, now, time) })
}

// No visitor gets in early or stays on, whatever their schedules say.
pub proof fn nobody_enters_outside_their_dates(rules: Rules, now: Moment, at_door: zone.Zone) {
  require every grant in rules.grants {
    (grant.period.from is some(from) and now < from)
      or (grant.period.until is some(until) and until <= now)
  }

  claim not rules.answer_at(now, at_door).allowed
}

pub proof fn the_named_rule_decides(rules: Rules, now: Moment, at_door: zone.Zone) {
  spec answer = rules.answer_at(now, at_door)
  claim applies(answer.rule, rules, now, WeekTime.at(now, at_door))
  claim answer.allowed == (answer.rule is :grant(_))
}

// Ids are given out in order, so the oldest has the lowest.
pub spec fn has_oldest_first(grants: [Grant]) -> Bool {
  every later in 0..grants.size {
    every earlier in 0..later { grants[earlier].id < grants[later].id }
  }
}

pub proof fn the_oldest_revocation_is_named(rules: Rules, now: Moment, at_door: zone.Zone) {
  require every later in rules.revocations { rules.revocations[0].id <= later.id }

  claim if rules.answer_at(now, at_door).rule is :revocation(named) {
    every other in rules.revocations { named.id <= other.id }
  }
}

pub proof fn the_oldest_grant_is_named(rules: Rules, now: Moment, at_door: zone.Zone) {
  require has_oldest_first(rules.grants)

  spec rule = rules.answer_at(now, at_door).rule
  spec time = WeekTime.at(now, at_door)
  claim if rule is :outside_schedule(named) {
    every other in rules.grants {
      if dates.is_current(other.period, now) { named.grant <= other.id }
    }
  }

  claim if rule is :grant(named) {
    every other in rules.grants {
      if is_in_force(other, now, time) { named.id <= other.id }
    }
  }
}

pub proof fn the_nearest_date_is_named(rules: Rules, now: Moment, at_door: zone.Zone) {
  spec rule = rules.answer_at(now, at_door).rule
  claim if rule is :not_started(named) {
    any from: Moment {
      is_first_to_start((named.grant, from), rules.grants, now)
        and named.from == dates.written(from, at_door)
    }
  }

  claim if rule is :expired(named) {
    any until: Moment {
      is_last_to_end((named.grant, until), rules.grants)
        and named.until == dates.written(until, at_door)
    }
  }
}

// A guard isn't told of a grant that's missing, out of hours or out of date, when mending that
// wouldn't help.
pub proof fn the_first_rule_that_applies_is_named(rules: Rules, now: Moment, at_door: zone.Zone) {
  spec rule = rules.answer_at(now, at_door).rule
  spec time = WeekTime.at(now, at_door)
  claim (rule is :unknown_badge) == not rules.is_registered
  claim if rule is :no_grant | :outside_schedule(_) | :not_started(_) | :expired(_) {
    rules.revocations.is_empty()
      and every grant in rules.grants { not is_in_force(grant, now, time) }
  }

  claim if rule is :not_started(_) {
    every grant in rules.grants { not dates.is_current(grant.period, now) }
  }

  claim if rule is :expired(_) {
    every grant in rules.grants { dates.has_ended(grant.period, now) }
  }
}
