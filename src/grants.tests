// Booking and extending visits, through the whole server.
import error
import sql
import tasks
import server/scenarios { Reply, TestClient }
import ./helpers {
  admin_at, chief, decided_by, decided_twice, edit_by_hand, expect_bad, grant, grant_ids, outcome,
  refusal, register, revoke_badge, saved_grants, set_clock, set_schedule, set_zone, try_grant,
  try_scan, try_visit, visit, with_site,
}

with scenarios

fn book(admin: TestClient, from: Str?, until: Str?, schedule: Str? = none) -> Reply {
  try_grant(admin, "b1", "lobby", schedule, from, until)
}

// ## Booking

test "a visitor gets in from the start until the end, with no change between the scans" {
  with_site((admin, tablet) => {
    expect try_visit(admin, "b1", 1).status() == 201
    expect decided_twice(tablet) == "grant"
    expect try_scan(tablet, at: "2027-03-01T08:59:59").body
      == `{"allowed":false,"rule":{"kind":"not_started","grant":1,"from":"2027-03-01T09:00:00+01:00"},`
        + `"reason":"This badge's grant starts on 2027-03-01 at 09:00."}`
    expect decided_by(tablet, at: "2027-03-01T09:00:00") == "grant"
    expect decided_by(tablet, at: "2027-03-01T16:59:59") == "grant"
    expect try_scan(tablet, at: "2027-03-01T17:00:00").body
      == `{"allowed":false,"rule":{"kind":"expired","grant":1,"until":"2027-03-01T17:00:00+01:00"},`
        + `"reason":"This badge's grant ended on 2027-03-01 at 17:00."}`
  })
}

test "a grant with dates and a schedule needs both, even in the middle of a window" {
  with_site((admin, tablet) => {
    expect book(admin, "2027-03-02T00:00", "2027-03-04T02:00", "nights").status() == 201
    for (date, expected) in [
      ("01T23:00", "not_started"),
      ("02T01:00", "grant"),
      ("02T12:00", "outside_schedule"),
      ("04T01:59", "grant"),
      ("04T02:00", "expired"),
      ("04T12:00", "expired"),
    ] {
      expect decided_by(tablet, at: "2027-03-{date}") == expected
    }
  })
}

test "a bad date is refused by its field's name, and so is an end that isn't after the start" {
  with_site((admin, _) => {
    for bad in ["2027-03-28T02:30", "2027-10-31T02:30", "2027-02-30T09:00", "2027-03-01", ""] {
      expect_bad("from", book(admin, bad, none))
      expect_bad("until", book(admin, none, bad))
    }

    expect_bad("from", admin.post("/badges/b1/grants", `{"zone":"lobby","schedule":null,"from":1}`))
    expect_bad("until", book(admin, "2027-03-01T09:00", "2027-03-01T08:00Z"))
    expect_bad("until", book(admin, "2027-03-01T09:00", "2027-03-01T08:59:59"))
    expect admin.get("/badges/b1").int_at("grants.size") == 0
  })
}

test "a booking with several faults is told of them one at a time, in order" {
  with_site((admin, _) => {
    worst = `{"zone":"attic","from":"soon","until":"later"}`
    expect admin.post("/badges/nobody/grants", worst).status() == 404
    for (field, body) in [
      ("schedule", worst),
      ("zone", `{"zone":"attic","schedule":"never","from":"soon","until":"later"}`),
      ("schedule", `{"zone":"lobby","schedule":"never","from":"soon","until":"later"}`),
      ("from", `{"zone":"lobby","schedule":null,"from":"soon","until":"later"}`),
      ("until", `{"zone":"lobby","schedule":null,"from":null,"until":"later"}`),
    ] {
      expect_bad(field, admin.post("/badges/b1/grants", body))
    }

    mended = `{"zone":"lobby","schedule":null,"from":null,"until":null}`
    expect admin.post("/badges/b1/grants", mended).status() == 201
  })
}

test "a grant that ends in a repeated hour doesn't come back" {
  with_site((admin, tablet) => {
    expect book(admin, none, "2027-10-31T02:30+02:00").status() == 201
    expect decided_by(tablet, at: "2027-10-31T00:29:59Z") == "grant"
    expect decided_by(tablet, at: "2027-10-31T00:30:00Z") == "expired"
    expect decided_by(tablet, at: "2027-10-31T01:15:00Z") == "expired"
  })
}

test "a date is a fixed moment, and is shown in the zone's present time zone" {
  with_site((admin, tablet) => {
    set_zone(admin, "annex", "Europe/Berlin")
    body = `{"zone":"annex","schedule":null,"from":null,"until":"2027-03-01T17:00"}`
    expect admin.post("/badges/b1/grants", body).status() == 201
    set_zone(admin, "annex", "Europe/London")
    expect admin.get("/badges/b1").json_at("grants.0")
      == `{"id":1,"zone":"annex","schedule":null,"from":null,"until":"2027-03-01T16:00:00+00:00","state":"current"}`
    expect decided_by(tablet, zone: "annex", at: "2027-03-01T15:59:59Z") == "grant"
    expect try_scan(tablet, zone: "annex", at: "2027-03-01T16:00:00Z").text_at("reason")
      == "This badge's grant ended on 2027-03-01 at 16:00."
  })
}

test "the earliest and latest dates are saved, and each is shown by its own door's clock" {
  with_site((admin, _) => {
    set_zone(admin, "annex", "Asia/Tokyo")
    expect book(admin, "2000-01-01T00:00+23:59", "2000-01-01T00:00").status() == 201
    expect try_grant(admin, "b1", "annex", from: "2099-12-31T23:59:59-23:59").status() == 201
    shown = admin.get("/badges/b1")
    expect shown.text_at("grants.0.from") == "1999-12-31T01:01:00+01:00"
    expect shown.text_at("grants.1.from") == "2100-01-02T08:58:59+09:00"
    expect [0, 1].map(i => shown.text_at("grants.{i}.state")) == ["expired", "upcoming"]
  })
}

// ## Repeat visits

// Returns the kind of denial, and the grant that it names.
fn denial_at(date: Str, tablet: TestClient) -> (Text, Int) {
  reply = try_scan(tablet, at: date)
  (reply.text_at("rule.kind"), reply.int_at("rule.grant"))
}

test "a visitor with several grants is told of a current one, or the next, or the last" {
  with_site((admin, tablet) => {
    ids = [1, 10, 8].map(day => visit(admin, "b1", day))
    expect denial_at("2027-03-05T12:00", tablet) == ("not_started", ids[2])
    expect denial_at("2027-03-11T12:00", tablet) == ("expired", ids[1])

    nights = book(chief(), none, none, "nights").int_at("id")
    for date in ["2027-03-05T12:00", "2027-03-11T12:00"] {
      expect denial_at(date, tablet) == ("outside_schedule", nights)
    }
  })
}

test "grants with one zone and schedule can't overlap, but one may start as another ends" {
  with_site((admin, _) => {
    for day in [1, 10, 8] { expect outcome(try_visit(admin, "b1", day)) == "done" }
    expect outcome(book(admin, "2027-03-01T16:00", "2027-03-01T18:00")) == "granted"
    expect outcome(book(admin, "2027-03-01T17:00", "2027-03-01T18:00")) == "done"
    expect outcome(book(admin, none, none)) == "granted"
    expect outcome(book(admin, "2027-03-10T16:59:59", none)) == "granted"
    expect outcome(book(admin, none, "2027-03-01T09:00")) == "done"
    expect outcome(book(admin, "2027-03-01T16:00", none, "nights")) == "done"
    expect outcome(book(admin, "2027-04-01T16:00", none, "nights")) == "granted"
  })
}

test "a refused booking or PATCH names the oldest grant that's in the way, and its state" {
  with_site(["V1"], (admin, _) => {
    expect [visit(admin, "V1", 1), visit(admin, "V1", 8)] == [1, 2]
    before = saved_grants()
    later = admin_at("2027-03-08T12:00")
    expect refusal(try_grant(later, "V1", "lobby")) == "It overlaps grant 1, which is expired."
    expect refusal(later.patch("/badges/V1/grants/1", `{"until": null}`))
      == "It overlaps grant 2, which is current."
    expect saved_grants() == before

    // Grant 1 is now stored after grant 2, and ends after it.
    moved = `{"from": "2027-03-09T09:00", "until": "2027-03-09T17:00"}`
    expect later.patch("/badges/V1/grants/1", moved).status() == 204
    expect refusal(later.patch("/badges/V1/grants/{visit(later, "V1", 2)}", `{"until": null}`))
      == "It overlaps grant 1, which is upcoming."
  })
}

test "a grant that's sent three times at once is made once" {
  with_site((admin, _) => {
    statuses = tasks.map_index(3, _ => try_grant(admin, "b1", "lobby").status())
    expect statuses.sorted() == [201, 409, 409]
  })
}

test "of overlapping grants that are sent at once, one is made" {
  with_site((admin, _) => {
    outcomes = tasks.map_index(4, i => outcome(book(admin, "2027-03-0{i + 1}T09:00", none)))
    expect outcomes.sorted() == ["done", "granted", "granted", "granted"]
  })
}

test "at the limit, a new grant deletes the one that expired first, and a refused one deletes none" {
  with_site((admin, _) => {
    ids = List.filled_by(20, i => visit(admin, "b1", 20 - i))
    set_clock("2027-03-01T12:00")
    expect outcome(try_visit(admin, "b1", 21)) == "too_many_grants"

    set_clock("2027-03-03T12:00")
    later = chief()
    for day in [10, 1] { expect outcome(try_visit(later, "b1", day)) == "granted" }
    expect_bad("until", book(later, "2027-03-21T09:00", "2027-03-21"))
    expect grant_ids(later) == ids

    added = visit(later, "b1", 21)
    expect grant_ids(later) == ids[..19] + [added]
  })
}

test "room is made from the badge's own grants for that zone, and by the oldest in a tie" {
  with_site((admin, _) => {
    set_zone(admin, "annex")
    register(admin, "b2")
    others = [("b1", "annex"), ("b2", "lobby")].map(
      ((badge, zone)) => try_grant(admin, badge, zone, until: "2020-01-01T00:00").int_at("id")
    )
    tied = [
      book(admin, none, "2027-02-01T00:00", "nights"),
      book(admin, none, "2027-02-01T00:00"),
    ].map(reply => reply.int_at("id"))
    rest = List.filled_by(18, i => visit(admin, "b1", 2 + i))
    expect grant_ids(admin) == [others[0]] + tied + rest

    added = visit(admin, "b1", 20)
    expect grant_ids(admin) == [others[0], tied[1]] + rest + [added]
    expect admin.get("/badges/b2").int_at("grants.size") == 1
  })
}

test "grants that race can't pass the quota for a zone" {
  with_site((admin, _) => {
    for i in 0..22 { set_schedule(admin, "s{i}", []) }
    for i in 0..19 { _ = grant(admin, "b1", "lobby", "s{i}") }
    statuses = tasks.map_index(3, i => try_grant(admin, "b1", "lobby", "s{19 + i}").status())
    expect statuses.sorted() == [201, 409, 409]
  })
}

test "grants that race at the limit can't share the room that one expired grant leaves" {
  with_site((admin, _) => {
    for day in 1..=20 { _ = try_visit(admin, "b1", day) }
    set_clock("2027-03-01T17:00")
    outcomes = tasks.map_index(3, i => outcome(try_visit(admin, "b1", 21 + i)))
    expect outcomes.sorted() == ["done", "too_many_grants", "too_many_grants"]
    expect grant_ids(admin).size == 20
  })
}

test "the database itself refuses an overlap, and dates that no request could set" {
  with_site((admin, _) => {
    _ = (try_visit(admin, "b1", 1), try_visit(admin, "b1", 2), book(admin, none, none, "nights"))
    expect refused_by("update zone_grant set valid_until = null where id = 1") == "granted_once"
    expect refused_by("insert into zone_grant (badge, zone) values ('b1', 'lobby')")
      == "granted_once"
    expect refused_by("update zone_grant set schedule = 'nights' where id = 1") == "granted_once"
    expect refused_by("update zone_grant set valid_until = valid_from") == "ends_after_start"
    expect refused_by("update zone_grant set valid_until = 'infinity' where id = 3")
      == "dates_in_range"
    expect refused_by("update zone_grant set valid_from = '-infinity' where id = 3")
      == "dates_in_range"
  })
}

fn refused_by(statement: sql.Statement) -> Text {
  edit_by_hand(statement) catch error.Error { cause: :constraint(name) | :duplicate(name), .. } {
    return name
  }

  "nothing"
}

// ## Extending

fn extend(admin: TestClient, id: Int, body: Str) -> Reply {
  admin.patch("/badges/b1/grants/{id}", body)
}

// The first grant's two dates, as JSON.
fn first_dates(admin: TestClient) -> List<Text> {
  ["from", "until"].map(field => admin.get("/badges/b1").json_at("grants.0.{field}"))
}

test "an expired visit is extended by the very next scan, and a revocation still beats it" {
  with_site((admin, tablet) => {
    id = visit(admin, "b1", 1)
    set_clock("2027-03-01T17:05")
    expect decided_twice(tablet) == "expired"
    expect extend(admin, id, `{"until": "2027-03-01T19:00"}`).status() == 204
    expect try_scan(tablet, at: "2027-03-01T17:06").json_at("rule") == `{"kind":"grant","id":1}`
    expect first_dates(admin) == [`"2027-03-01T09:00:00+01:00"`, `"2027-03-01T19:00:00+01:00"`]

    expect_bad("until", extend(admin, id, `{"until": "2027-03-01T09:00"}`))
    expect decided_twice(tablet) == "grant"

    _ = revoke_badge(admin, "b1")
    expect decided_by(tablet, at: "2027-03-01T18:00") == "revocation"
    expect decided_by(tablet, at: "2027-03-01T20:00") == "revocation"
  })
}

test "a visit that's cut short or put off shuts its visitor out by the very next scan" {
  (body, expected) = each(
    (`{"until":"2027-03-01T10:00"}`, "expired"),
    (`{"from":"2027-03-01T16:00"}`, "not_started"),
  )
  with_site((admin, tablet) => {
    id = visit(admin, "b1", 1)
    expect decided_twice(tablet) == "grant"
    expect extend(admin, id, body).status() == 204
    expect decided_twice(tablet) == expected
  })
}

test "a missing date stays as it is, and null removes it" {
  with_site((admin, _) => {
    id = visit(admin, "b1", 1)
    (start, end) = (`"2027-04-01T09:00:00+02:00"`, `"2027-04-02T09:00:00+02:00"`)
    for (body, [from, until]) in [
      (`{"from":"2027-04-01T09:00","until":"2027-04-02T07:00Z"}`, [start, end]),
      (`{}`, [start, end]),
      (`{"until":null}`, [start, "null"]),
      (`{"from":null,"until":"2027-04-02T09:00"}`, ["null", end]),
      (`{"from":"2027-04-01T09:00"}`, [start, end]),
    ] {
      expect extend(admin, id, body).status() == 204
      expect first_dates(admin) == [from, until]
    }
  })
}

test "new dates are checked as a new grant's are, and a refusal changes nothing" {
  with_site((admin, _) => {
    ids = [8, 1, 10].map(day => visit(admin, "b1", day))
    _ = book(admin, none, none, "nights")
    before = admin.get("/badges/b1").body
    expect outcome(extend(admin, ids[0], `{"until":null}`)) == "granted"
    expect outcome(extend(admin, ids[0], `{"from":"2027-03-01T16:59"}`)) == "granted"
    expect_bad("from", extend(admin, ids[0], `{"from":"2027-03-08T17:00"}`))
    expect_bad("from", extend(admin, ids[0], `{"from":"2027-03-28T02:30","until":null}`))
    expect_bad("until", extend(admin, ids[0], `{"from":"2027-03-08T08:00","until":""}`))
    expect extend(admin, ids[0], `{"schedule":"nights"}`).status() == 400
    expect admin.get("/badges/b1").body == before

    between = `{"from":"2027-03-01T17:00","until":"2027-03-10T09:00"}`
    expect outcome(extend(admin, ids[0], between)) == "done"
  })
}

test "a grant is extended only through its own badge" {
  with_site((admin, _) => {
    register(admin, "b2")
    id = visit(admin, "b1", 1)
    for path in ["b2/grants/{id}", "b3/grants/{id}", "b1/grants/{id + 1}"] {
      expect admin.patch("/badges/{path}", `{"until":null}`).status() == 404
    }
  })
}

test "of two extensions and a booking that race for one gap, one gets it" {
  set_time_limit(120s)
  with_site((admin, _) => {
    ids = [1, 3].map(day => visit(admin, "b1", day))
    outcomes = simulate(only: [], () => tasks.map_index(3, i => outcome(match i {
      0 => extend(admin, ids[0], `{"until":"2027-03-02T17:00"}`)
      1 => extend(admin, ids[1], `{"from":"2027-03-02T09:00"}`)
      else => try_visit(admin, "b1", 2)
    })))

    expect outcomes.sorted() == ["done", "granted", "granted"]
  })
}

test "a new start and a new end that are sent at once are both kept" {
  with_site((admin, _) => {
    id = visit(admin, "b1", 1)
    tasks.each_index(2, i => {
      expect extend(admin, id, [`{"from":null}`, `{"until":null}`][i]).status() == 204
    })

    expect first_dates(admin) == ["null", "null"]
  })
}
