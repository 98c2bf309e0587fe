// Weekly windows, such as weekdays from 22:00 to 06:00, and the times that they cover.
import json { Json }
import time
import zone

const minutes_per_day = 24 * 60
const minutes_per_week = 7 * minutes_per_day

pub type Day = mon | tue | wed | thu | fri | sat | sun

table day_before(day: Day) -> Day {
  :mon => :sun
  :tue => :mon
  :wed => :tue
  :thu => :wed
  :fri => :thu
  :sat => :fri
  :sun => :sat
}

// What a wall clock shows, in minutes since midnight. Windows start and end on whole minutes, so
// the seconds never matter.
pub data WeekTime { day: Day, minute: Int } where 0 <= minute < minutes_per_day

pub fn WeekTime.at(moment: Moment, time_zone: zone.Zone) -> WeekTime {
  local = time_zone.to_local(moment)
  WeekTime {
    day: Day.all[local.date.weekday() - 1],
    minute: Int(local.time.hour) * 60 + local.time.minute,
  }
}

// A window's start or end, written as HH:MM. 24:00 is the end of the day.
pub data Edge { minute: Int } where 0 <= minute <= minutes_per_day

pub Edge is Shown {
  fn text(self) -> Text { "{(@minute / 60).zero_pad(2)}:{(@minute % 60).zero_pad(2)}" }
}

pub Edge is FromText {
  misfit = "must be a time from 00:00 to 24:00, as HH:MM"

  fn read(text: Str) -> Edge? {
    if text == "24:00" { return Edge { minute: minutes_per_day } }
    if text.size != "HH:MM".size { return none }
    parsed = try time.TimeOfDay.parse(text)
    Edge { minute: Int(parsed.hour) * 60 + parsed.minute }
  }
}

// `days` are those on which the window starts.
pub data Window { days: List<Day>, start: Edge, end: Edge }
  where 1 <= days.size <= 7, "must have 1 to 7 days",
    start.minute < minutes_per_day, "can't start at 24:00",
    start.minute != end.minute, "can't start and end at the same time (all day is 00:00 to 24:00)"

pub Window is Json

pub fn Window.covers(self, time: WeekTime) -> Bool {
  claim result == is_inside(self, time)

  // A time on the end is always outside, and one on the start is inside on just the listed days.
  claim if time.minute == @end.minute { not result }
  claim if time.minute == @start.minute { result == @days.has(time.day) }

  // Nobody who came in before midnight is shut out by the change of day.
  claim if @start.minute > @end.minute and time.minute < @end.minute {
    every day in @days {
      if (Int(day) + 1) % 7 == Int(time.day) { result }
    }
  }

  if @start.minute < @end.minute {
    return @days.has(time.day) and @start.minute <= time.minute < @end.minute
  }

  (@days.has(time.day) and time.minute >= @start.minute)
    or (@days.has(day_before(time.day)) and time.minute < @end.minute)
}

// The claims' own account of a window: it opens on each of its days, and stays open for its length.
// It shares nothing with `covers`, so that a slip there fails the proof.
pub spec fn is_inside(window: Window, time: WeekTime) -> Bool {
  (start, end) = (window.start.minute, window.end.minute)
  length = if start > end { end + minutes_per_day - start } else { end - start }
  any day in window.days {
    since_opening = (Int(time.day) - Int(day)) * minutes_per_day + time.minute - start
    since_opening.floor_mod(minutes_per_week) < length
  }
}
