import tzdata

pub fn utc(text: Str) -> Moment { time.parse(text) else panic("a test's time is valid") }
pub fn clock_of(place: Str) -> zone.Zone { tzdata.load(place) else panic("a test's place is real") }

fn in_berlin(text: Str) -> Moment { read(text, clock_of("Europe/Berlin")) }

test "a date with no ending is read by the clock at the door" {
  expect in_berlin("2027-03-01T09:00") == utc("2027-03-01T08:00:00Z")
  expect in_berlin("2027-07-01T09:00:30") == utc("2027-07-01T07:00:30Z")
  expect in_berlin("2000-01-01T00:00") == utc("1999-12-31T23:00:00Z")
  expect in_berlin("2099-07-31T23:59:59") == utc("2099-07-31T21:59:59Z")
}

test "a date with an ending is that moment, whatever the door's clock does" {
  expect in_berlin("2027-03-28T02:30Z") == utc("2027-03-28T02:30:00Z")
  expect in_berlin("2027-10-31T02:30+02:00") == utc("2027-10-31T00:30:00Z")
  expect in_berlin("2027-10-31T02:30:15+01:00") == utc("2027-10-31T01:30:15Z")
  expect in_berlin("2099-12-31T23:00-03:30") == utc("2100-01-01T02:30:00Z")
}

test "a time that the door's clock skips or repeats is refused, and those beside it aren't" {
  expect in_berlin("2027-03-28T{each("02:00", "02:30", "02:59:59")}") fails :skipped
  expect in_berlin("2027-10-31T{each("02:00", "02:30", "02:59:59")}") fails :repeated
  expect in_berlin("2027-03-28T03:00") - in_berlin("2027-03-28T01:59:59") == 1s
  expect in_berlin("2027-10-31T03:00") - in_berlin("2027-10-31T01:59:59") == 2h + 1s
}

test "a date in any other form is refused" {
  for text in [
    "", "2027-03-01", "2027-03-01T", "2027-03-01T09", "2027-03-01T9:00", "2027-3-1T09:00",
    "2027-03-01 09:00", "2027-03-01t09:00", "20270301T0900", " 2027-03-01T09:00",
    "2027-02-30T09:00", "2027-02-29T09:00", "1999-12-31T23:59Z", "2100-01-01T00:00+01:00",
  ] {
    expect in_berlin(text) fails :malformed
  }

  for clock in [
    "24:00", "09:60", "23:59:60", "09:00:", "09:00:5", "09:00:00.000", "09:00:00.5Z", "09:0é",
    "09:00 ", "09:00z", "09:00ZZ", "09:00+01", "09:00+0100", "09:00+24:00", "09:00+01:60",
    "09:00 01:00", "09:00+01:00:00", "09:00Z+01:00", "09:00é1:00",
  ] {
    expect in_berlin("2027-03-01T{clock}") fails :malformed
  }
}

test "no text makes reading a date panic" (text: Text) {
  for start in ["", "2027-03-01T", "2027-03-01T09:00", "2027-03-01T09:00:00+"] {
    _ = in_berlin("{start}{text}") catch _ { continue }
  }
}

test "a date is written by the clock at the door" {
  date = utc("2027-03-01T08:00:05Z")
  expect written(date, clock_of("Europe/Berlin")) == "2027-03-01T09:00:05+01:00"
  expect written(date, clock_of("UTC")) == "2027-03-01T08:00:05+00:00"
  expect written(date, clock_of("America/St_Johns")) == "2027-03-01T04:30:05-03:30"
  expect in_words(written(date, clock_of("Pacific/Honolulu"))) == "2027-02-28 at 22:00"
}

// Up to a few days short of the year 2100.
type Seconds = Int where 0 <= it <= 3_155_000_000

test "a date that's written for one door reads back at any other" (seconds: Seconds) {
  date = utc("2000-01-02T00:00:00Z") + 1s * seconds
  for place in ["Europe/Berlin", "Asia/Kathmandu", "America/St_Johns", "Pacific/Kiritimati"] {
    expect in_berlin(written(date, clock_of(place))) == date
  }
}

// A period between two hours of one day.
pub fn hours(from: Int?, until: Int?) -> Period {
  Period { from: from.map(hour => at_hour(hour)), until: until.map(hour => at_hour(hour)) }
}

pub fn at_hour(hour: Int) -> Moment { utc("2027-03-01T00:00:00Z") + 1h * hour }

test "a period includes its start, and not its end" {
  expect [at_hour(9) - 1us, at_hour(9), at_hour(17) - 1us, at_hour(17)].map(
    now => hours(9, 17).state_at(now)
  ) == [:upcoming, :current, :current, :expired]
}

test "two periods overlap if they share a moment, so one may start as another ends" {
  for other in [hours(16, 18), hours(10, 11), hours(9, 17), hours(none, 10), unbounded] {
    expect hours(9, 17).overlaps(other) and other.overlaps(hours(9, 17))
  }

  for other in [hours(17, 18), hours(none, 9), hours(17, none), hours(20, 21)] {
    expect not hours(9, 17).overlaps(other) and not other.overlaps(hours(9, 17))
  }
}
