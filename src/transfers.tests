// Moving a badge's grants to its replacement, through the whole server.
import tasks
import server/scenarios { TestClient }
import ./helpers {
  admin_at, decided_by, decided_twice, edit_by_hand, expect_bad, grant, grant_ids, listed, outcome,
  refusal, revoke_badge, saved_grants, set_clock, try_grant, try_scan, try_transfer, try_visit,
  visit, with_site,
}

with scenarios

// ## What moves

test "a transfer shows in the very next scans of both badges" {
  with_site(["A1", "A2"], (admin, tablet) => {
    (lobby, lab) = (grant(admin, "A1", "lobby"), grant(admin, "A1", "lab", "nights"))
    set_clock("2027-03-01T12:00")
    expect decided_twice(tablet, "A1") == "grant" and decided_twice(tablet, "A2") == "no_grant"
    expect try_scan(tablet, "A1").int_at("rule.id") == lobby

    reply = try_transfer(admin, "A1", "A2")
    expect reply.status() == 200 and reply.body == `{"moved":2}`
    for _ in 0..2 {
      for zone in ["lobby", "lab"] { expect decided_by(tablet, "A1", zone) == "no_grant" }

      expect try_scan(tablet, "A2").json_at("rule") == "\{\"kind\":\"grant\",\"id\":{lobby}}"
      at_lab = try_scan(tablet, "A2", "lab")
      expect at_lab.text_at("rule.kind") == "outside_schedule"
        and at_lab.int_at("rule.grant") == lab
      scenarios.wait(2s)  // The second round is answered from the cache.
    }
  })
}

test "current and upcoming visits move, and an expired one stays behind" {
  with_site(["V1", "V2"], (admin, tablet) => {
    ids = [1, 8, 10].map(day => visit(admin, "V1", day))
    later = admin_at("2027-03-08T12:00")
    expect outcome(try_transfer(later, "V1", "V2")) == "moved 2"
    left = try_scan(tablet, "V1")
    expect left.text_at("rule.kind") == "expired" and left.int_at("rule.grant") == ids[0]
    expect decided_twice(tablet, "V2") == "grant"

    set_clock("2027-03-08T17:00")
    next = try_scan(tablet, "V2")
    expect next.text_at("rule.kind") == "not_started"
    expect next.text_at("rule.from") == "2027-03-10T09:00:00+01:00"

    longer = `{"until": "2027-03-10T19:00"}`
    expect later.patch("/badges/V1/grants/{ids[2]}", longer).status() == 404
    expect later.patch("/badges/V2/grants/{ids[2]}", longer).status() == 204
    expect outcome(try_transfer(later, "V1", "V2")) == "moved 0"
  })
}

test "a visit moves until the moment that it ends" {
  (clock, expected) = each(("16:59:59", "moved 1"), ("17:00:00", "moved 0"))
  with_site(["V1", "V2"], (admin, _) => {
    _ = visit(admin, "V1", 1)
    set_clock("2027-03-01T{clock}")
    expect outcome(try_transfer(admin, "V1", "V2")) == expected
  })
}

test "a moved grant keeps every column but its badge" {
  with_site(["A1", "A2"], (admin, _) => {
    edit_by_hand("""
      insert into zone_grant values
        (7, 'A1', 'lab', 'nights', '2027-02-01 09:00:00.000001Z', '2099-01-01 09:00:00.999999Z')
      """)
    var expected = saved_grants()
    expected[0][1] = "A2"
    expect outcome(try_transfer(admin, "A1", "A2")) == "moved 1"
    expect saved_grants() == expected

    // A new column needs a value above, and a field in `SavedGrant`.
    expect expected[0].size == 6
  })
}

test "a lost badge keeps its holder and its revocation, and its replacement keeps its own grant" {
  with_site(["L1"], (admin, tablet) => {
    expect admin.put("/badges/L2", `{"holder":"Ada Byron"}`).status() == 204
    _ = (grant(admin, "L1", "lobby"), revoke_badge(admin, "L1"), grant(admin, "L2", "lab"))
    expect outcome(try_transfer(admin, "L1", "L2")) == "moved 1"
    expect decided_twice(tablet, "L1") == "revocation"
    expect try_scan(tablet, "L1").text_at("rule.note") == "lost"
    expect admin.get("/badges/L1").text_at("holder") == "Ada"
    for zone in ["lobby", "lab"] { expect decided_twice(tablet, "L2", zone) == "grant" }

    page = admin.get("/zones/lobby/grants")
    expect listed(page, "badge") == ["L2"] and listed(page, "holder") == ["Ada Byron"]
    expect page.json_at("items.0.revoked") == "false"
  })
}

test "a revoked badge can be given grants, and stays revoked" {
  with_site(["R1", "R2"], (admin, tablet) => {
    _ = grant(admin, "R1", "lobby")
    revocation = revoke_badge(admin, "R2")
    expect outcome(try_transfer(admin, "R1", "R2")) == "moved 1"
    expect decided_twice(tablet, "R1") == "no_grant" and decided_twice(tablet, "R2") == "revocation"
    expect admin.delete("/badges/R2/revocations/{revocation}").status() == 204
    expect decided_twice(tablet, "R2") == "grant"
  })
}

// ## Refusals

test "a transfer takes an administrator, and two different badges that are registered" {
  with_site(["E1", "E2"], (admin, tablet) => {
    _ = grant(admin, "E1", "lobby")
    for body in [`{}`, `{"to":null}`, `{"to":2}`] {
      expect_bad("to", admin.post("/badges/E1/transfer", body))
    }

    for to in ["E1", "nobody", "e2", "E2 ", "", "E2\u{0}"] {
      expect_bad("to", try_transfer(admin, "E1", to))
    }

    for to in ["E1", "nobody"] { expect try_transfer(admin, "nobody", to).status() == 404 }
    expect admin.post("/badges/nobody/transfer", `{}`).status() == 404
    expect try_transfer(tablet, "E1", "E2").status() == 401
    expect decided_twice(tablet, "E1") == "grant"
  })
}

test "at the limit, the visits that ended first make room, or else nothing moves" {
  with_site(["F1", "F2"], (admin, _) => {
    moving = [grant(admin, "F1", "lab"), visit(admin, "F1", 25), visit(admin, "F1", 26)]
    held = List.filled_by(20, i => visit(admin, "F2", i + 1))
    before = saved_grants()
    expect outcome(try_transfer(admin_at("2027-03-02T12:00"), "F1", "F2")) == "too_many_grants"
    expect saved_grants() == before

    later = admin_at("2027-03-04T12:00")
    expect outcome(try_transfer(later, "F1", "F2")) == "moved 3"
    expect grant_ids(later, "F1") == [] and grant_ids(later, "F2") == moving + held[2..]
  })
}

test "each zone makes its own room, and one that has too little stops them all" {
  with_site(["F1", "F2"], (admin, _) => {
    lobby = List.filled_by(19, i => visit(admin, "F2", i + 1))
    lab = List.filled_by(20, i => visit(admin, "F2", i + 5, "lab"))
    stays = visit(admin, "F1", 1, "lab")
    moving = [visit(admin, "F1", 25), visit(admin, "F1", 26), visit(admin, "F1", 25, "lab")]
    before = saved_grants()
    expect outcome(try_transfer(admin_at("2027-03-05T12:00"), "F1", "F2")) == "too_many_grants"
    expect saved_grants() == before

    later = admin_at("2027-03-07T12:00")
    expect outcome(try_transfer(later, "F1", "F2")) == "moved 3"
    expect grant_ids(later, "F1") == [stays]
      and grant_ids(later, "F2") == lobby[1..] + lab[1..] + moving
  })
}

test "a grant that overlaps one of the other badge's stops the transfer, even if that has expired" {
  day = each(1, 5, 9)
  with_site(["O1", "O2"], (admin, _) => {
    _ = grant(admin, "O1", "lab")
    (clashing, in_the_way) = (grant(admin, "O1", "lobby"), visit(admin, "O2", day))
    before = saved_grants()
    later = admin_at("2027-03-05T12:00")
    refused = try_transfer(later, "O1", "O2")
    expect outcome(refused) == "granted" and refused.contains("Grant {clashing} overlaps")
    expect saved_grants() == before

    expect later.delete("/badges/O2/grants/{in_the_way}").status() == 204
    expect outcome(try_transfer(later, "O1", "O2")) == "moved 2"
  })
}

test "it's no overlap to touch, to have another zone or schedule, or to stay behind" {
  with_site(["O1", "O2"], (admin, _) => {
    for badge in ["O1", "O2"] { _ = visit(admin, badge, 1) }
    _ = (visit(admin, "O1", 8), try_grant(admin, "O2", "lobby", from: "2027-03-08T17:00"))
    _ = (grant(admin, "O2", "lobby", "nights"), grant(admin, "O2", "lab"))
    expect outcome(try_transfer(admin_at("2027-03-05T12:00"), "O1", "O2")) == "moved 1"
  })
}

test "a refused transfer names the oldest grant that's in the way, and its state" {
  with_site(["A1", "A2"], (admin, _) => {
    expect [grant(admin, "A1", "lobby"), visit(admin, "A2", 8), visit(admin, "A2", 1)] == [1, 2, 3]
    later = admin_at("2027-03-04T12:00")
    for (id, state) in [(2, "upcoming"), (3, "expired")] {
      expect refusal(try_transfer(later, "A1", "A2"))
        == "Grant 1 overlaps the other badge's grant {id}, which is {state}."
      expect later.delete("/badges/A2/grants/{id}").status() == 204
    }

    expect try_transfer(later, "A1", "A2").body == `{"moved":1}`
  })
}

test "a refused transfer names the oldest grant that can't move" {
  with_site(["A1", "A2"], (admin, _) => {
    _ = (visit(admin, "A2", 1, "lab"), visit(admin, "A2", 8))
    _ = (visit(admin, "A1", 2), visit(admin, "A1", 8), visit(admin, "A1", 1, "lab"))
    expect refusal(try_transfer(admin, "A1", "A2"))
      == "Grant 4 overlaps the other badge's grant 2, which is upcoming."
  })
}

test "at the limit, an overlap with the visit that would make room still stops the transfer" {
  with_site(["O1", "O2"], (admin, _) => {
    _ = try_grant(admin, "O1", "lobby", until: "2027-03-02T09:00")
    for day in 1..=20 { _ = visit(admin, "O2", day) }
    before = saved_grants()
    expect outcome(try_transfer(admin, "O1", "O2")) == "too_many_grants"
    expect outcome(try_transfer(admin_at("2027-03-01T18:00"), "O1", "O2")) == "granted"
    expect saved_grants() == before
  })
}

test "past the limit and overlapping, a booking is told of the overlap, and a transfer of the limit" {
  with_site(["A", "B"], (admin, _) => {
    for day in 1..=20 {
      date = "2090-03-{day.zero_pad(2)}"
      expect try_grant(admin, "A", "lobby", none, "{date}T09:00", "{date}T17:00").int_at("id")
        == day
    }

    (from, until) = ("2090-03-05T09:00", "2090-03-05T17:00")
    expect refusal(try_grant(admin, "A", "lobby", none, from, until))
      == "It overlaps grant 5, which is upcoming."
    expect try_grant(admin, "B", "lobby", none, from, until).status() == 201
    refused = try_transfer(admin, "B", "A")
    expect outcome(refused) == "too_many_grants"
    expect refused.text_at("error") == "A badge can have 20 grants for one zone."
  })
}

// ## Administrators who act at once

fn counts_of(admin: TestClient, badges: [Str]) -> List<Int> {
  badges.map(badge => grant_ids(admin, badge).size)
}

// Two transfers, and how many grants the badges A, B and C have once both are done, if the first
// one goes first or last.
table Rivals | first: Str | second: Str | in_order: [Int; 3] | reversed: [Int; 3] {
  same_way   | "AB"       | "AB"        | [0, 4, 2]          | [0, 4, 2]
  opposite   | "AB"       | "BA"        | [4, 0, 2]          | [0, 4, 2]
  one_source | "AB"       | "AC"        | [0, 4, 2]          | [0, 2, 4]
  one_target | "AC"       | "BC"        | [0, 0, 6]          | [0, 0, 6]
  in_a_chain | "AB"       | "BC"        | [0, 0, 6]          | [0, 2, 4]
}

test "transfers that race end as if one had followed the other" {
  set_time_limit(120s)
  rivals = each(Rivals.all)
  with_site(["A", "B", "C"], (admin, _) => {
    for i, badge in ["A", "B", "C"] {
      for zone in ["lobby", "lab"] { _ = visit(admin, badge, i + 1, zone) }
    }

    simulate(only: [], () => tasks.each_index(2, i => {
      pair = [rivals.first, rivals.second][i]
      expect try_transfer(admin, pair[..1], pair[1..]).status() == 200
    }))

    counts = counts_of(admin, ["A", "B", "C"])
    expect counts == rivals.in_order or counts == rivals.reversed
  })
}

test "of two transfers and a booking that race for one place, one gets it" {
  set_time_limit(120s)
  is_overlap = each(true, false)
  with_site(["A", "B", "C"], (admin, _) => {
    if not is_overlap {
      for day in 1..=19 { _ = visit(admin, "C", day) }
    }

    days = if is_overlap { [21, 21, 21] } else { [21, 22, 23] }
    for i, badge in ["A", "B"] { _ = visit(admin, badge, days[i]) }
    replies = simulate(only: [], () => tasks.map_index(3, i => match i {
      0 => try_transfer(admin, "A", "C")
      1 => try_transfer(admin, "B", "C")
      else => try_visit(admin, "C", days[2])
    }))

    refusals = replies.filter(reply => reply.status() is not 200 | 201).map(reply => outcome(reply))
    expect refusals == List.filled(2, if is_overlap { "granted" } else { "too_many_grants" })
    left = [0, 1].map(i => if replies[i].status() == 200 { 0 } else { 1 })
    expect counts_of(admin, ["A", "B", "C"]) == left + [if is_overlap { 1 } else { 20 }]
  })
}

// Each of these is sent together with a transfer from A to B.
type Meddler = deletes_grant | ends_grant | deletes_source | deletes_target

// A grant is moved by saving it again, so the danger is that it's saved as it used to be.
test "a change that races with a transfer isn't undone by it" {
  set_time_limit(120s)
  meddler = each(Meddler.all)
  with_site(["A", "B"], (admin, _) => {
    path = "/badges/A/grants/{grant(admin, "A", "lobby")}"
    (moved, meddled) = simulate(
      only: [],
      () => tasks.all(
        () => try_transfer(admin, "A", "B"),
        () => match meddler {
          :deletes_grant => admin.delete(path)
          :ends_grant => admin.patch(path, `{"until":"2027-01-01T00:00"}`)
          :deletes_source => admin.delete("/badges/A")
          :deletes_target => admin.delete("/badges/B")
        },
      ),
    )

    transferred = if moved.status() == 200 { outcome(moved) } else { "{moved.status()}" }
    holders = listed(admin.get("/zones/lobby/grants"), "badge").join(" ")
    either_order = match meddler {
      :deletes_grant => ["moved 1, 404, B", "moved 0, 204, "]
      :ends_grant => ["moved 1, 404, B", "moved 0, 204, A"]
      :deletes_source => ["moved 1, 204, B", "404, 204, "]
      :deletes_target => ["moved 1, 204, ", "400, 204, A"]
    }

    expect either_order.has("{transferred}, {meddled.status()}, {holders}")
  })
}

// ## Scans and failures during a transfer

test "once a scan shows a transfer, no later scan of either badge is from before it" {
  set_time_limit(120s)
  is_cached = each(true, false)
  with_site(["A", "B"], (admin, tablet) => {
    _ = grant(admin, "A", "lobby")
    if is_cached { expect decided_twice(tablet, "A") == "grant" }
    simulate(only: [], () => tasks.each_index(3, i => {
      var has_moved = i == 0 and outcome(try_transfer(admin, "A", "B")) == "moved 1"
      for turn in i..i + 3 {
        badge = ["A", "B"][turn % 2]
        is_new = (decided_by(tablet, badge) == "grant") == (badge == "B")
        expect is_new or not has_moved
        has_moved = is_new
      }
    }))

    expect decided_twice(tablet, "A") == "no_grant" and decided_twice(tablet, "B") == "grant"
  })
}

test "whatever fails during a transfer, all of it is saved or none, and scans go by that" {
  set_time_limit(300s)
  with_site(["A", "B"], (admin, tablet) => {
    moving = [grant(admin, "A", "lab"), visit(admin, "A", 25)]
    held = List.filled_by(20, i => visit(admin, "B", i + 1))
    set_clock("2027-03-01T18:00")
    expect decided_twice(tablet, "A", "lab") == "grant"
    reply = simulate(() => try_transfer(admin, "A", "B"))

    is_saved = grant_ids(admin, "A").is_empty()
    if reply.end is :status(200) { expect is_saved }
    if not is_saved { expect grant_ids(admin, "A") == moving }
    expect grant_ids(admin, "B") == if is_saved { moving + held[1..] } else { held }
    expect ["A", "B"].map(badge => decided_by(tablet, badge, "lab"))
      == if is_saved { ["no_grant", "grant"] } else { ["grant", "no_grant"] }
  })
}
