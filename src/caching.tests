// Scans are answered from the cache, and never from before a change, through the whole server.
import tasks
import server/scenarios { TestClient, wait }
import server/test_db
import ./helpers {
  decided_by, decided_twice, edit_by_hand, grant, register, revoke_badge, set_schedule, set_zone,
  try_scan, wait_until, with_site,
}
import ./week { window }

with scenarios

// This puts the log back as it was, so it shows which answers come from the cache.
fn delete_grants_unheard() {
  edit_by_hand("""
    do $$ declare kept rule_change[] := array(select c from rule_change c); begin
      delete from zone_grant;
      set constraints all immediate;
      delete from rule_change;
      insert into rule_change select * from unnest(kept);
    end $$
    """)
}

test "answers are cached, and a change to a badge drops all of its own and no other's" {
  with_site((admin, tablet) => {
    set_zone(admin, "vault")
    register(admin, "b2")
    scans = [("b1", "lobby"), ("b1", "vault"), ("b2", "lobby")]
    for (badge, zone) in scans { _ = grant(admin, badge, zone) }
    expect scans.all(((badge, zone)) => decided_twice(tablet, badge, zone) == "grant")

    delete_grants_unheard()
    expect scans.all(((badge, zone)) => decided_by(tablet, badge, zone) == "grant")

    register(admin, "b1")
    expect scans.map(((badge, zone)) => decided_by(tablet, badge, zone))
      == ["no_grant", "no_grant", "grant"]

    wait(1h)
    expect decided_by(tablet, "b2") == "no_grant"
  })
}

// Each scan caches the answer that the next change has to drop.
test "every kind of change shows in the very next scan" {
  with_site((admin, tablet) => {
    set_schedule(admin, "shift", [window([:mon], "08:00", "16:00")])
    expect decided_twice(tablet, "b2") == "unknown_badge"
    register(admin, "b2")
    expect decided_twice(tablet, "b2") == "no_grant"
    grant_id = grant(admin, "b2", "lobby", "shift")
    expect decided_twice(tablet, "b2") == "grant"
    revocation_id = revoke_badge(admin, "b2")
    expect decided_twice(tablet, "b2") == "revocation"
    _ = admin.delete("/badges/b2/revocations/{revocation_id}")
    expect decided_twice(tablet, "b2") == "grant"
    set_schedule(admin, "shift", [window([:mon], "16:00", "24:00")])
    expect decided_twice(tablet, "b2") == "outside_schedule"
    set_zone(admin, "lobby", "Asia/Tokyo")
    expect decided_twice(tablet, "b2") == "grant"
    _ = admin.delete("/badges/b2/grants/{grant_id}")
    expect decided_twice(tablet, "b2") == "no_grant"
    _ = admin.delete("/badges/b2")
    expect decided_twice(tablet, "b2") == "unknown_badge"
    _ = admin.delete("/zones/lobby")
    expect try_scan(tablet, "b2").status() == 404
  })
}

test "an edit by hand shows in the very next scan" {
  with_site((admin, tablet) => {
    _ = grant(admin, "b1", "lobby")
    expect decided_twice(tablet) == "grant"
    edit_by_hand("delete from zone_grant")
    expect decided_twice(tablet) == "no_grant"
  })
}

test "dates that are set by hand show in the very next scan, and the cache keeps to them" {
  with_site((admin, tablet) => {
    _ = grant(admin, "b1", "lobby")
    expect decided_twice(tablet) == "grant"
    edit_by_hand("""
      update zone_grant set valid_from = '2027-03-01 09:01Z', valid_until = '2027-03-01 09:02Z'
      """)
    expect decided_twice(tablet) == "not_started"

    delete_grants_unheard()
    for (utc, expected) in [
      ("09:00:59.9", "not_started"),
      ("09:01:00", "grant"),
      ("09:01:59.9", "grant"),
      ("09:02:00", "expired"),
    ] {
      wait_until("2027-03-01T{utc}Z")
      expect decided_by(tablet) == expected
    }
  })
}

// ## Edits that the log misses

test "a truncate shows in the very next scan" {
  with_site((admin, tablet) => {
    _ = grant(admin, "b1", "lobby")
    expect decided_twice(tablet) == "grant"
    edit_by_hand("truncate zone_grant")
    expect decided_by(tablet) == "no_grant"
  })
}

// Each of these changes what a scan is told, and leaves no number in the log above those before it.
type Unlogged =
  | truncated_zones
  | truncated_schedules
  | truncated_badges
  | truncated_grants
  | truncated_revocations
  | truncated_keys
  | trigger_off
  | trigger_remade
  | log_taken_back

fn Unlogged.make(self, admin: TestClient) {
  match self {
    :truncated_zones => edit_by_hand("truncate zone cascade")
    :truncated_schedules => edit_by_hand("truncate schedule cascade")
    :truncated_badges => edit_by_hand("truncate badge cascade")
    :truncated_grants => edit_by_hand("truncate zone_grant")
    :truncated_revocations => edit_by_hand("truncate revocation")
    :truncated_keys => edit_by_hand("truncate st_key")
    :trigger_off => {
      edit_by_hand("alter table revocation disable trigger note_change")
      _ = revoke_badge(admin, "b1")
      edit_by_hand("alter table revocation enable trigger note_change")
    }
    :trigger_remade => {
      edit_by_hand("drop trigger note_change on revocation")
      _ = revoke_badge(admin, "b1")
      edit_by_hand("""
        create constraint trigger note_change after insert or update or delete on revocation
        initially deferred for each row execute function note_change('badge', 'badge')
        """)
    }
    :log_taken_back => {
      edit_by_hand("truncate rule_change restart identity")
      _ = revoke_badge(admin, "b1")
      for _ in 0..10 { register(admin, "b3") }
    }
  }
}

fn replies_to(tablet: TestClient) -> List<Text> {
  ["b1", "b2"].map(badge => tablet.get("/clearance?badge={badge}&zone=lobby").body)
}

test "after an edit that the log misses, a scan is told what a new server would tell it" {
  set_time_limit(120s)
  unlogged = each(Unlogged.all)
  with_site((admin, tablet) => {
    set_schedule(admin, "shift", [window([:mon], "08:00", "16:00")])
    register(admin, "b2")
    _ = (grant(admin, "b1", "lobby", "shift"), revoke_badge(admin, "b2"))
    wait(2s)
    before = replies_to(tablet)
    wait(2s)

    unlogged.make(admin)
    after = replies_to(tablet)
    scenarios.kill()
    scenarios.start([])
    expect after == replies_to(tablet) and after != before
  })
}

// ## What the cache is filled with

// The first import is read from the log. The second is too long for that, and empties the cache.
test "every badge of an import is cached, however many there are" {
  set_time_limit(120s)
  count = each(501, 2001)
  with_site((_, tablet) => {
    expect decided_twice(tablet, "n1") == "unknown_badge"
    edit_by_hand("""
      with added as (
        insert into badge select 'n' || n, 'Ada' from generate_series(1, {count}::int) n returning id)
      insert into zone_grant (badge, zone) select id, 'lobby' from added
      """)

    expect decided_twice(tablet, "n1") == "grant"
    delete_grants_unheard()
    for n in [1, 500, 501, 99, count] { expect decided_by(tablet, "n{n}") == "grant" }
    expect decided_by(tablet, "n0") == "unknown_badge"
  })
}

test "the cache and the database both name the oldest rule" {
  with_site((admin, tablet) => {
    for name in ["z", "a"] { set_schedule(admin, name, []) }
    ids = ["z", "a"].map(name => grant(admin, "b1", "lobby", name))
    expect decided_twice(tablet) == "outside_schedule"
    expect try_scan(tablet).int_at("rule.grant") == ids[0]

    oldest = revoke_badge(admin, "b1")
    _ = revoke_badge(admin, "b1")
    expect decided_twice(tablet) == "revocation"
    expect try_scan(tablet).int_at("rule.id") == oldest
  })
}

// Postgres tends to return rows as they're stored, which can hide a missing `order by`.
test "the oldest rule is named, even if it was stored last" {
  with_site((admin, tablet) => {
    for name in ["a", "m", "z"] { set_schedule(admin, name, []) }
    edit_by_hand("""
      insert into zone_grant values
        (3, 'b1', 'lobby', 'a'), (2, 'b1', 'lobby', 'm'), (1, 'b1', 'lobby', 'z')
      """)
    expect decided_twice(tablet) == "outside_schedule"
    expect try_scan(tablet).int_at("rule.grant") == 1

    for name in ["a", "m"] {
      set_schedule(admin, name, [window([:mon], "00:00", "24:00")])
    }

    expect decided_twice(tablet) == "grant"
    expect try_scan(tablet).int_at("rule.id") == 2

    edit_by_hand("drop index revocation_by_badge")
    edit_by_hand("insert into revocation (id, badge, note) values (2, 'b1', 'a'), (1, 'b1', 'z')")
    expect decided_twice(tablet) == "revocation"
    expect try_scan(tablet).int_at("rule.id") == 1
  })
}

// ## Races and failures

// Each of these shuts out a badge that gets in by its one grant, until 16:00.
table Shutout   | decided_by: Str {
  revocation    | "revocation"
  new_schedule  | "outside_schedule"
  deleted_grant | "no_grant"
  deleted_badge | "unknown_badge"
  new_time_zone | "outside_schedule"
}

fn Shutout.make(self, admin: TestClient) {
  match self {
    :revocation => _ = revoke_badge(admin, "b1")
    :new_schedule => set_schedule(admin, "shift", [])
    :deleted_grant => expect admin.delete("/badges/b1/grants/1").status() == 204
    :deleted_badge => expect admin.delete("/badges/b1").status() == 204
    :new_time_zone => set_zone(admin, "lobby", "Asia/Tokyo")
  }
}

// The danger is a scan that reads the old rules, and fills the cache after the change commits.
test "scans that race with a change leave no old answer behind" {
  set_time_limit(120s)
  (change, is_cached) = (each(Shutout.all), each(true, false))
  with_site((admin, tablet) => {
    set_schedule(admin, "shift", [window([:mon], "08:00", "16:00")])
    _ = grant(admin, "b1", "lobby", "shift")
    if is_cached { expect decided_twice(tablet) == "grant" }
    simulate(only: [], () => {
      _ = tasks.map_index(4, i => {
        if i > 0 {
          for _ in 0..2 { expect ["grant", change.decided_by].has(decided_by(tablet)) }
          return
        }

        change.make(admin)
        expect decided_by(tablet) == change.decided_by
      })
    })

    expect decided_twice(tablet) == change.decided_by
  })
}

test "scans that arrive together each get their own answer" {
  with_site((admin, tablet) => {
    _ = grant(admin, "b1", "lobby")
    expect decided_twice(tablet) == "grant"
    tasks.each_index(40, i => {
      expect decided_by(tablet, "b{i % 2}") == ["unknown_badge", "grant"][i % 2]
    })
  })
}

test "whatever fails during a revocation, scans go by what was saved" {
  set_time_limit(300s)
  with_site((admin, tablet) => {
    // With no schedule to load after a crash, there are few enough faults to try each one.
    expect admin.delete("/schedules/nights").status() == 204
    _ = grant(admin, "b1", "lobby")
    expect decided_twice(tablet) == "grant"
    reply = simulate(() => admin.post("/badges/b1/revocations", `{"note":"lost"}`))

    is_saved = not test_db.rows("select id from revocation").is_empty()
    if reply.end is :status(201) { expect is_saved }
    expect decided_by(tablet) == if is_saved { "revocation" } else { "grant" }
  })
}

test "without the database, a scan gets an error and not a cached answer" {
  with_site((admin, tablet) => {
    _ = grant(admin, "b1", "lobby")
    expect decided_twice(tablet) == "grant"
    scenarios.set_peer("sql", each(:down, :stall))
    expect try_scan(tablet).status() == 503

    scenarios.set_peer("sql", :ok)
    wait(1m)
    expect decided_by(tablet) == "grant"
  })
}
