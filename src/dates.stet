// A grant's start and end, and how they're written.
import json { Json }
import sql { Row }
import time
import zone

// The time from `from` up to `until`. None sets no bound.
pub data Period { from: Moment?, until: Moment? } where is_before(from, until)

pub Period is Row {
  from as "valid_from"
  until as "valid_until"
}

// True if there's some time from `start` up to `end`.
pub fn is_before(start: Moment?, end: Moment?) -> Bool {
  (start else return true) < (end else return true)
}

pub fn Period.between(from: Moment?, until: Moment?) -> Period? {
  if is_before(from, until) { Period { from, until } } else { none }
}

pub const unbounded = Period { from: none, until: none }

pub type State = upcoming | current | expired
pub State is Json

pub fn Period.state_at(self, now: Moment) -> State {
  if @from is some(from) and now < from { return :upcoming }
  if @until is some(until) and now >= until { return :expired }
  :current
}

pub fn Period.overlaps(self, other: Period) -> Bool {
  is_before(@from, other.until) and is_before(other.from, @until)
}

// ## Dates as text

pub table BadDate | message: Literal {
  malformed       | "must be a date and a time from 2000 to 2099, such as 2027-03-01T09:00"
  skipped         | "is a time that the clock at the door skips"
  repeated        | "is a time that the clock at the door shows twice, so it needs an offset"
}

// Reads YYYY-MM-DDTHH:MM, optionally with :SS, and optionally ending in Z or an offset. Without
// that ending, it's a time on the clock at the door.
pub fn read(text: Str, at_door: zone.Zone) -> Moment {
  (wall, ending) = cut_ending(text) else fail BadDate.malformed
  if not 2000 <= wall.date.year <= 2099 { fail BadDate.malformed }
  if not ending.is_empty() {
    return wall.date.at(wall.time) - (read_offset(ending) else fail BadDate.malformed)
  }

  match at_door.to_moment(wall) {
    :unique(moment) => moment
    :skipped(_, _) => fail BadDate.skipped
    :ambiguous(_, _) => fail BadDate.repeated
  }
}

fn cut_ending(text: Str) -> (zone.LocalTime, Str)? {
  (day, after_day) = text.cut('T')
  rest = try after_day
  clock =
    rest.first_bytes(if rest.get("HH:MM".size) == ':' { "HH:MM:SS".size } else { "HH:MM".size })
  wall = zone.LocalTime { date: try time.Date.parse(day), time: try time.TimeOfDay.parse(clock) }
  (wall, rest[clock.size..])
}

fn read_offset(ending: Str) -> Duration? {
  if ending == "Z" { return 0s }
  if ending.size != "+HH:MM".size or ending[0] is not '+' | '-' { return none }
  ahead = Duration.from_ms((try time.TimeOfDay.parse(ending[1..])).ms_since_midnight())
  if ending[0] == '+' { ahead } else { 0s - ahead }
}

// As in 2027-03-01T09:00:00+01:00, for a reply.
pub fn written(date: Moment, at_door: zone.Zone) -> Text { at_door.format("%FT%T%:z", date) }

// Shortens a `written` date for a guard, as in "2027-03-01 at 09:00".
pub fn in_words(date: Str) -> Text {
  date.first_bytes("YYYY-MM-DDTHH:MM".size).replace("T", " at ")
}

// ## What's proved of dates

// The claims' own account of a period. It shares nothing with the code, so that a slip there fails
// the proof.
pub spec fn is_upcoming(period: Period, now: Moment) -> Bool {
  period.from is some(at) and at > now
}

pub spec fn has_ended(period: Period, now: Moment) -> Bool {
  period.until is some(at) and at <= now
}

pub spec fn is_current(period: Period, now: Moment) -> Bool {
  not is_upcoming(period, now) and not has_ended(period, now)
}

pub proof fn the_state_follows_the_dates(period: Period, now: Moment) {
  spec state = period.state_at(now)
  claim (state is :upcoming) == is_upcoming(period, now)
  claim (state is :expired) == has_ended(period, now)
}
