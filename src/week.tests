import json
import time
import tzdata

fn edge(text: Str) -> Edge { Edge.read(text) else panic("a test's time is valid") }

pub fn at(day: Day, clock: Str) -> WeekTime { WeekTime { day, minute: edge(clock).minute } }

pub fn window(days: [Day], start: Str, end: Str) -> Window {
  Window { days: copy days, start: edge(start), end: edge(end) }
}

test "a day window includes its start, and not its end" {
  office = window([:mon], "09:00", "17:00")
  expect office.covers(at(:mon, each("09:00", "16:59")))
  expect not office.covers(at(:mon, each("08:59", "17:00")))
  expect not office.covers(at(:tue, "12:00"))
}

test "a night window runs into the morning after each of its days" {
  nights = window([:mon, :tue, :wed, :thu, :fri], "22:00", "06:00")
  for inside in [at(:mon, "22:00"), at(:tue, "00:00"), at(:sat, "05:59")] {
    expect nights.covers(inside)
  }

  for outside in [at(:mon, "03:00"), at(:mon, "21:59"), at(:tue, "06:00"), at(:sat, "22:00")] {
    expect not nights.covers(outside)
  }
}

expect window([:sun], "22:00", "06:00").covers(at(:mon, "05:59"))

test "a window that ends at midnight takes nothing of the next day" {
  evening = window([:mon], "18:00", each("24:00", "00:00"))
  expect evening.covers(at(:mon, "23:59")) and not evening.covers(at(:tue, "00:00"))
}

test "an edge reads back" {
  for minute in 0..=minutes_per_day { expect Edge.read("{Edge { minute }}") == Edge { minute } }
}

test "a malformed time is refused" {
  expect Edge.read(each("", "9:00", "24:01", "12:60", "12:00:30", "-1:00", "noon!")) is none
}

test "a window that means nothing, or could mean two things, is refused" {
  expect json.try_decode<Window>(`{"days":["mon"],"start":"00:00","end":"24:00"}`) is not none
  refused = each(
    `{"days":["mon"],"start":"08:00","end":"08:00"}`,
    `{"days":["mon"],"start":"24:00","end":"06:00"}`,
    `{"days":[],"start":"08:00","end":"09:00"}`,
  )
  expect json.try_decode<Window>(refused) is none
}

fn clock_in(place: Str, utc: Str) -> WeekTime? {
  WeekTime.at(try time.parse(utc), try tzdata.load(place))
}

expect clock_in("UTC", "2027-03-01T05:59:59.999Z") == at(:mon, "05:59")
expect clock_in("America/New_York", "2027-03-01T03:00:00Z") == at(:sun, "22:00")
expect clock_in("Asia/Kolkata", "2027-03-01T18:30:00Z") == at(:tue, "00:00")

// Berlin's clocks skip an hour in March, and repeat one in October.
expect clock_in("Europe/Berlin", "2027-03-28T00:59:00Z") == at(:sun, "01:59")
expect clock_in("Europe/Berlin", "2027-03-28T01:00:00Z") == at(:sun, "03:00")
expect clock_in("Europe/Berlin", "2027-10-31T00:30:00Z") == at(:sun, "02:30")
expect clock_in("Europe/Berlin", "2027-10-31T01:30:00Z") == at(:sun, "02:30")
expect clock_in("Europe/Berlin", "2400-07-01T20:00:00Z") == at(:sat, "22:00")
