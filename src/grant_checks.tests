import ./dates { utc }

fn noon_on(day: Int) -> Moment { utc("2027-03-01T12:00:00Z") + 24h * (day - 1) }

// The grants' ids count from 1, and each ends at noon on its day, if it has one.
fn ending_on(days: [Int?]) -> List<SavedGrant> {
  List.filled_by(days.size, i => SavedGrant {
    id: i + 1,
    zone: "lobby",
    schedule: none,
    period: Period { from: none, until: days[i].map(day => noon_on(day)) },
  })
}

fn deleted_ids(held: [SavedGrant], arriving: Size) -> List<Int>? {
  (try make_room(held, arriving, noon_on(3))).map(grant => grant.id)
}

test "room for several is made by those that ended first, and by the oldest in a tie" {
  held = ending_on([3, 2, 4, 1, 2]) + ending_on(List.filled(13, none))
  expect deleted_ids(held, 2) is some([])
  expect deleted_ids(held, 3) is some([4])
  expect deleted_ids(held, 4) is some([4, 2])
  expect deleted_ids(held, 6) is some([4, 2, 5, 1])
  expect deleted_ids(held, 7) is none
  expect deleted_ids([], 20) is some([]) and deleted_ids([], 21) is none
}

test "a badge that was put past the limit by hand loses one grant for each that it gets" {
  held = ending_on(List.filled(25, 1))
  expect deleted_ids(held, 0) is some([])
  expect deleted_ids(held, 2) is some([1, 2])
}
