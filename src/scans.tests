import tasks
import time
import server/db
import server/scenarios { TestClient, anonymous, served_routes, wait }
import server/test_db
import ./helpers {
  chief, decided_by, decided_twice, edit_by_hand, expect_bad, grant, new_admin, new_tablet,
  register, revoke_badge, set_schedule, set_zone, try_scan, with_site,
}
import ./week { window }

with scenarios

fn wait_until(utc: Str) {
  wait((time.parse(utc) else panic("a test's time is valid")) - Clock.now())
}

test "each answer names its one rule, and gives its reason" {
  with_site((admin, tablet) => {
    expect try_scan(tablet, "b2").body
      == `{"allowed":false,"rule":{"kind":"unknown_badge"},"reason":"This badge isn't registered."}`
    expect try_scan(tablet).body
      == `{"allowed":false,"rule":{"kind":"no_grant"},"reason":"This badge has no grant for this zone."}`

    _ = grant(admin, "b1", "lobby", "nights")
    expect try_scan(tablet).body
      == `{"allowed":false,"rule":{"kind":"outside_schedule","grant":1,"schedule":"nights"},`
        + `"reason":"It's outside this badge's schedule, nights."}`

    _ = grant(admin, "b1", "lobby")
    expect try_scan(tablet).body
      == `{"allowed":true,"rule":{"kind":"grant","id":2},"reason":"This badge has a grant for this zone."}`

    _ = (revoke_badge(admin, "b1"), revoke_badge(admin, "b1"))
    expect try_scan(tablet).body
      == `{"allowed":false,"rule":{"kind":"revocation","id":1,"note":"lost"},"reason":"This badge is revoked: lost"}`

    // Nothing between the server and the tablet may keep an answer.
    expect try_scan(tablet).header("cache-control").contains("no-store")
  })
}

test "a grant is for one badge and one zone" {
  with_site((admin, tablet) => {
    set_zone(admin, "vault")
    register(admin, "b2")
    _ = grant(admin, "b1", "lobby")
    expect decided_by(tablet, "b1", "lobby") == "grant"
    expect decided_by(tablet, "b1", "vault") == "no_grant"
    expect decided_by(tablet, "b2", "lobby") == "no_grant"
  })
}

test "a revocation beats later grants too, until every revocation is lifted" {
  with_site((admin, tablet) => {
    ids = [revoke_badge(admin, "b1"), revoke_badge(admin, "b1")]
    _ = grant(admin, "b1", "lobby")
    for id in ids {
      expect decided_by(tablet) == "revocation"
      expect admin.delete("/badges/b1/revocations/{id}").status() == 204
    }

    expect decided_by(tablet) == "grant"
  })
}

test "a foreign card is denied, and an unknown zone is an error" {
  with_site((admin, tablet) => {
    _ = grant(admin, "b1", "lobby")
    for card in ["B1", "b1%20", "b1%00", "https%3A%2F%2Fexample.com", "b".repeat(65)] {
      expect decided_by(tablet, card) == "unknown_badge"
    }

    reply = try_scan(tablet, "b1", "attic")
    expect reply.status() == 404 and reply.contains("unknown_zone")
  })
}

test "a foreign card is denied even at an unknown zone, and a scan that can't be read gets 400" {
  with_site((_, tablet) => {
    for (card, zone) in [("%3F", "attic"), ("", "lobby")] {
      denied = try_scan(tablet, card, zone)
      expect denied.status() == 200 and denied.text_at("rule.kind") == "unknown_badge"
    }

    reply = try_scan(tablet, "nobody", "attic")
    expect reply.status() == 404 and reply.text_at("code") == "unknown_zone"
    expect_bad("badge", try_scan(tablet, "%FF"))
    expect_bad("badge", tablet.get("/clearance?zone=lobby"))
    expect_bad("zone", try_scan(tablet, "b1", "main%20hall"))
  })
}

// Tokyo is 9 hours ahead of UTC, so the scene begins there on Monday at 18:00.
test "a night cleaner gets in from 22:00 until 06:00, by the clock at the door" {
  with_site((admin, tablet) => {
    set_zone(admin, "lobby", "Asia/Tokyo")
    set_schedule(admin, "nights", [window([:mon], "22:00", "06:00")])
    _ = grant(admin, "b1", "lobby", "nights")
    for (utc, expected) in [
      ("12:59:59", "outside_schedule"),
      ("13:00:00", "grant"),
      ("15:00:00", "grant"),
      ("20:59:59", "grant"),
      ("21:00:00", "outside_schedule"),
    ] {
      wait_until("2027-03-01T{utc}Z")
      expect decided_by(tablet) == expected
    }
  })
}

test "a lost tablet gets no answer once it's deleted, and the others still do" {
  with_site((admin, tablet) => {
    (id, lost) = new_tablet(admin)
    expect decided_by(lost) == "no_grant"
    expect admin.delete("/tablets/{id}").status() == 204
    expect try_scan(lost).status() == 401
    expect decided_by(tablet) == "no_grant"
  })
}

// The danger is a scan that finds the key, and caches it after it has been revoked.
test "scans that race with their tablet's deletion leave no key behind" {
  set_time_limit(120s)
  with_site((admin, _) => {
    (id, lost) = new_tablet(admin)
    simulate(only: [], () => {
      tasks.each_index(3, i => {
        if i > 0 {
          for _ in 0..2 { expect try_scan(lost).status() is 200 | 401 }
          return
        }

        expect admin.delete("/tablets/{id}").status() == 204
        expect try_scan(lost).status() == 401
      })
    })

    expect try_scan(lost).status() == 401
  })
}

// A simulation of a whole server tries few orders, so this goes through them by the clock. Each
// statement takes 10 ms, and each round deletes a new tablet a little later in its first scan.
test "wherever a deletion falls in a tablet's first scan, it leaves no key behind" {
  set_time_limit(120s)
  with_site((admin, other) => {
    var statuses = Set<Int>()
    for round in 0..40 {
      (id, lost) = new_tablet(admin)
      scenarios.set_peer("sql", :slow(10ms))
      _ = tasks.all(
        () => statuses.add(try_scan(lost).status()),
        () => {
          wait(2ms * round)
          expect admin.delete("/tablets/{id}").status() == 204
          expect try_scan(lost).status() == 401
        },
        // This keeps the server reading the log.
        () => for _ in 0..15 { expect try_scan(other).status() == 200 },
      )

      scenarios.set_peer("sql", :ok)
      expect try_scan(lost).status() == 401
    }

    // The deletion came first in some rounds, and last in others.
    expect statuses == Set.of([200, 401])
  })
}

// The library records a key's use once it has found the key. This trigger holds it up there, for as
// long as the table "gate" is locked.
fn gate_key_lookups() {
  edit_by_hand("create table gate ()")
  edit_by_hand("""
    create function pass_gate() returns trigger language plpgsql
    as $$ begin perform from gate; return null; end $$
    """)
  edit_by_hand("create trigger gate before update on st_key execute function pass_gate()")
}

test "a key that's deleted just after it was found isn't kept" {
  is_heard = each(true, false)
  with_site((admin, other) => {
    (id, lost) = new_tablet(admin)
    expect decided_by(other) == "no_grant"
    gate_key_lookups()
    _ = tasks.all(
      () => with_locks_of("lock table gate", () => {
        wait(200ms)
        expect admin.delete("/tablets/{id}").status() == 204
        if is_heard { expect decided_by(other) == "no_grant" }
      }),
      () => {
        wait(100ms)
        expect decided_by(lost) == "no_grant"  // It came before the deletion.
      },
    )

    expect try_scan(lost).status() == 401
  })
}

test "a key that's expired by hand gets no answer" {
  with_site((_, tablet) => {
    expect decided_twice(tablet) == "no_grant"
    edit_by_hand("update st_key set until = now()")
    expect try_scan(tablet).status() == 401
  })
}

test "a key's last use is still recorded while it's cached" {
  with_site((_, tablet) => {
    for _ in 0..10 {
      expect decided_by(tablet) == "no_grant"
      wait(30s)
    }

    expect test_db.rows("select id from st_key where used > now() - interval '150 seconds'").size
      == 1
  })
}

test "a tablet outlasts the administrator who added it" {
  with_site((admin, _) => {
    (id, ann) = new_admin("ann")
    (_, tablet) = new_tablet(ann)
    register(ann, "b2")
    expect admin.delete("/admins/{id}").status() == 204
    expect decided_by(tablet, "b2") == "no_grant"
  })
}

// Sends a request's headers, and only after `meanwhile` its body. Returns all that comes back.
fn hold_open(client: TestClient, method: Str, path: Str, meanwhile: fn()) -> Text {
  head = ["{method} {path} HTTP/1.1", "host: 127.0.0.1", "content-type: application/json"]
    + client.headers.map(((name, value)) => "{name}: {value}")
    + ["content-length: 2", "", ""]
  early = scenarios.write_bytes("held", head.join("\r\n"), 500ms)
  meanwhile()
  reply = if early.body.is_empty() { scenarios.write_bytes("held", `{}`, 1s) } else { early }
  scenarios.close("held")
  reply.body
}

// The library signs a caller in before it waits for the body, even on a route that takes none.
test "a scan that's held open by its body gets no answer from before a revocation" {
  with_site((admin, tablet) => {
    _ = grant(admin, "b1", "lobby")
    expect decided_twice(tablet) == "grant"
    reply = hold_open(tablet, "GET", "/clearance?badge=b1&zone=lobby", () => {
      _ = revoke_badge(admin, "b1")
    })

    expect reply.starts_with("HTTP/1.1 400") and not reply.contains(`"allowed":true`)
  })
}

// This finds the routes by itself, including any that are added later.
fn guarded_routes() -> List<(Text, Text)> {
  routes = served_routes().filter(((_, pattern)) => pattern is not "/login" | "/healthz")
  expect routes.has(("GET", "/clearance")) and routes.has(("PUT", "/badges/:id"))
  routes
}

// Returns the path that deletes the caller, and their client.
fn new_caller(pattern: Str, name: Str) -> (Text, TestClient) {
  if pattern == "/clearance" {
    (id, tablet) = new_tablet(chief())
    return ("/tablets/{id}", tablet)
  }

  (id, admin) = new_admin(name)
  ("/admins/{id}", admin)
}

test "whoever loses access before they finish sending a request is refused, on every route" {
  set_time_limit(120s)
  with_site((_, _) => {
    var served = List<Text>()
    for i, (method, pattern) in guarded_routes() {
      // Ending a session that has ended tells nobody anything.
      if pattern == "/logout" { continue }

      (account, client) = new_caller(pattern, "admin{i}")
      path = "{scenarios.fill_in_path(pattern, ["1"])[0]}?badge=b1&zone=lobby"
      reply =
        hold_open(client, method, path, () => { expect chief().delete(account).status() == 204 })

      status = reply.words().get(1) else "nothing"
      if status is not "400" | "401" | "403" { served.push("{method} {pattern}: {status}") }
    }

    expect served == []
  })
}

test "only tablets get answers, and only administrators do anything else" {
  with_site((admin, tablet) => {
    forger = anonymous().with_header("authorization", "Bearer tablet_{"0".repeat(32)}")
    for (method, pattern) in guarded_routes() {
      wrong_kind = if pattern == "/clearance" { admin } else { tablet }
      for path in scenarios.fill_in_path(pattern, ["1"]) {
        for client in [anonymous(), forger, wrong_kind] {
          expect client.call(method, path, "").status() == 401
        }
      }
    }
  })
}

// ## The cache

// This puts the log back as it was, so it shows which answers come from the cache.
fn delete_grants_unheard() {
  edit_by_hand("""
    do $$ declare kept rule_change[] := array(select c from rule_change c); begin
      delete from zone_grant;
      set constraints all immediate;
      delete from rule_change;
      insert into rule_change select * from unnest(kept);
    end $$
    """)
}

test "answers are cached, and a change to a badge drops all of its own and no other's" {
  with_site((admin, tablet) => {
    set_zone(admin, "vault")
    register(admin, "b2")
    scans = [("b1", "lobby"), ("b1", "vault"), ("b2", "lobby")]
    for (badge, zone) in scans { _ = grant(admin, badge, zone) }
    expect scans.all(((badge, zone)) => decided_twice(tablet, badge, zone) == "grant")

    delete_grants_unheard()
    expect scans.all(((badge, zone)) => decided_by(tablet, badge, zone) == "grant")

    register(admin, "b1")
    expect scans.map(((badge, zone)) => decided_by(tablet, badge, zone))
      == ["no_grant", "no_grant", "grant"]

    wait(1h)
    expect decided_by(tablet, "b2") == "no_grant"
  })
}

// Each scan caches the answer that the next change has to drop.
test "every kind of change shows in the very next scan" {
  with_site((admin, tablet) => {
    set_schedule(admin, "shift", [window([:mon], "08:00", "16:00")])
    expect decided_twice(tablet, "b2") == "unknown_badge"
    register(admin, "b2")
    expect decided_twice(tablet, "b2") == "no_grant"
    grant_id = grant(admin, "b2", "lobby", "shift")
    expect decided_twice(tablet, "b2") == "grant"
    revocation_id = revoke_badge(admin, "b2")
    expect decided_twice(tablet, "b2") == "revocation"
    _ = admin.delete("/badges/b2/revocations/{revocation_id}")
    expect decided_twice(tablet, "b2") == "grant"
    set_schedule(admin, "shift", [window([:mon], "16:00", "24:00")])
    expect decided_twice(tablet, "b2") == "outside_schedule"
    set_zone(admin, "lobby", "Asia/Tokyo")
    expect decided_twice(tablet, "b2") == "grant"
    _ = admin.delete("/badges/b2/grants/{grant_id}")
    expect decided_twice(tablet, "b2") == "no_grant"
    _ = admin.delete("/badges/b2")
    expect decided_twice(tablet, "b2") == "unknown_badge"
    _ = admin.delete("/zones/lobby")
    expect try_scan(tablet, "b2").status() == 404
  })
}

test "an edit by hand shows in the very next scan" {
  with_site((admin, tablet) => {
    _ = grant(admin, "b1", "lobby")
    expect decided_twice(tablet) == "grant"
    edit_by_hand("delete from zone_grant")
    expect decided_twice(tablet) == "no_grant"
  })
}

test "dates that are set by hand show in the very next scan, and the cache keeps to them" {
  with_site((admin, tablet) => {
    _ = grant(admin, "b1", "lobby")
    expect decided_twice(tablet) == "grant"
    edit_by_hand("""
      update zone_grant set valid_from = '2027-03-01 09:01Z', valid_until = '2027-03-01 09:02Z'
      """)
    expect decided_twice(tablet) == "not_started"

    delete_grants_unheard()
    for (utc, expected) in [
      ("09:00:59.9", "not_started"),
      ("09:01:00", "grant"),
      ("09:01:59.9", "grant"),
      ("09:02:00", "expired"),
    ] {
      wait_until("2027-03-01T{utc}Z")
      expect decided_by(tablet) == expected
    }
  })
}

test "a truncate shows in the very next scan" {
  with_site((admin, tablet) => {
    _ = grant(admin, "b1", "lobby")
    expect decided_twice(tablet) == "grant"
    edit_by_hand("truncate zone_grant")
    expect decided_by(tablet) == "no_grant"
  })
}

// Each of these changes what a scan is told, and leaves no number in the log above those before it.
type Unlogged =
  | truncated_zones
  | truncated_schedules
  | truncated_badges
  | truncated_grants
  | truncated_revocations
  | truncated_keys
  | trigger_off
  | trigger_remade
  | log_taken_back

fn Unlogged.make(self, admin: TestClient) {
  match self {
    :truncated_zones => edit_by_hand("truncate zone cascade")
    :truncated_schedules => edit_by_hand("truncate schedule cascade")
    :truncated_badges => edit_by_hand("truncate badge cascade")
    :truncated_grants => edit_by_hand("truncate zone_grant")
    :truncated_revocations => edit_by_hand("truncate revocation")
    :truncated_keys => edit_by_hand("truncate st_key")
    :trigger_off => {
      edit_by_hand("alter table revocation disable trigger note_change")
      _ = revoke_badge(admin, "b1")
      edit_by_hand("alter table revocation enable trigger note_change")
    }
    :trigger_remade => {
      edit_by_hand("drop trigger note_change on revocation")
      _ = revoke_badge(admin, "b1")
      edit_by_hand("""
        create constraint trigger note_change after insert or update or delete on revocation
        initially deferred for each row execute function note_change('badge', 'badge')
        """)
    }
    :log_taken_back => {
      edit_by_hand("truncate rule_change restart identity")
      _ = revoke_badge(admin, "b1")
      for _ in 0..10 { register(admin, "b3") }
    }
  }
}

fn replies_to(tablet: TestClient) -> List<Text> {
  ["b1", "b2"].map(badge => tablet.get("/clearance?badge={badge}&zone=lobby").body)
}

test "after an edit that the log misses, a scan is told what a new server would tell it" {
  set_time_limit(120s)
  unlogged = each(Unlogged.all)
  with_site((admin, tablet) => {
    set_schedule(admin, "shift", [window([:mon], "08:00", "16:00")])
    register(admin, "b2")
    _ = (grant(admin, "b1", "lobby", "shift"), revoke_badge(admin, "b2"))
    wait(2s)
    before = replies_to(tablet)
    wait(2s)

    unlogged.make(admin)
    after = replies_to(tablet)
    scenarios.kill()
    scenarios.start([])
    expect after == replies_to(tablet) and after != before
  })
}

// The first import is read from the log. The second is too long for that, and empties the cache.
test "every badge of an import is cached, however many there are" {
  set_time_limit(120s)
  count = each(501, 2001)
  with_site((_, tablet) => {
    expect decided_twice(tablet, "n1") == "unknown_badge"
    edit_by_hand("""
      with added as (
        insert into badge select 'n' || n, 'Ada' from generate_series(1, {count}::int) n returning id)
      insert into zone_grant (badge, zone) select id, 'lobby' from added
      """)

    expect decided_twice(tablet, "n1") == "grant"
    delete_grants_unheard()
    for n in [1, 500, 501, 99, count] { expect decided_by(tablet, "n{n}") == "grant" }
    expect decided_by(tablet, "n0") == "unknown_badge"
  })
}

test "the cache and the database both name the oldest rule" {
  with_site((admin, tablet) => {
    for name in ["z", "a"] { set_schedule(admin, name, []) }
    ids = ["z", "a"].map(name => grant(admin, "b1", "lobby", name))
    expect decided_twice(tablet) == "outside_schedule"
    expect try_scan(tablet).int_at("rule.grant") == ids[0]

    oldest = revoke_badge(admin, "b1")
    _ = revoke_badge(admin, "b1")
    expect decided_twice(tablet) == "revocation"
    expect try_scan(tablet).int_at("rule.id") == oldest
  })
}

// Postgres tends to return rows as they're stored, which can hide a missing `order by`.
test "the oldest rule is named, even if it was stored last" {
  with_site((admin, tablet) => {
    for name in ["a", "m", "z"] { set_schedule(admin, name, []) }
    edit_by_hand("""
      insert into zone_grant values
        (3, 'b1', 'lobby', 'a'), (2, 'b1', 'lobby', 'm'), (1, 'b1', 'lobby', 'z')
      """)
    expect decided_twice(tablet) == "outside_schedule"
    expect try_scan(tablet).int_at("rule.grant") == 1

    for name in ["a", "m"] {
      set_schedule(admin, name, [window([:mon], "00:00", "24:00")])
    }

    expect decided_twice(tablet) == "grant"
    expect try_scan(tablet).int_at("rule.id") == 2

    edit_by_hand("drop index revocation_by_badge")
    edit_by_hand("insert into revocation (id, badge, note) values (2, 'b1', 'a'), (1, 'b1', 'z')")
    expect decided_twice(tablet) == "revocation"
    expect try_scan(tablet).int_at("rule.id") == 1
  })
}

// Each of these shuts out a badge that gets in by its one grant, until 16:00.
table Shutout   | decided_by: Str {
  revocation    | "revocation"
  new_schedule  | "outside_schedule"
  deleted_grant | "no_grant"
  deleted_badge | "unknown_badge"
  new_time_zone | "outside_schedule"
}

fn Shutout.make(self, admin: TestClient) {
  match self {
    :revocation => _ = revoke_badge(admin, "b1")
    :new_schedule => set_schedule(admin, "shift", [])
    :deleted_grant => expect admin.delete("/badges/b1/grants/1").status() == 204
    :deleted_badge => expect admin.delete("/badges/b1").status() == 204
    :new_time_zone => set_zone(admin, "lobby", "Asia/Tokyo")
  }
}

// The danger is a scan that reads the old rules, and fills the cache after the change commits.
test "scans that race with a change leave no old answer behind" {
  set_time_limit(120s)
  (change, is_cached) = (each(Shutout.all), each(true, false))
  with_site((admin, tablet) => {
    set_schedule(admin, "shift", [window([:mon], "08:00", "16:00")])
    _ = grant(admin, "b1", "lobby", "shift")
    if is_cached { expect decided_twice(tablet) == "grant" }
    simulate(only: [], () => {
      _ = tasks.map_index(4, i => {
        if i > 0 {
          for _ in 0..2 { expect ["grant", change.decided_by].has(decided_by(tablet)) }
          return
        }

        change.make(admin)
        expect decided_by(tablet) == change.decided_by
      })
    })

    expect decided_twice(tablet) == change.decided_by
  })
}

test "scans that arrive together each get their own answer" {
  with_site((admin, tablet) => {
    _ = grant(admin, "b1", "lobby")
    expect decided_twice(tablet) == "grant"
    tasks.each_index(40, i => {
      expect decided_by(tablet, "b{i % 2}") == ["unknown_badge", "grant"][i % 2]
    })
  })
}

test "whatever fails during a revocation, scans go by what was saved" {
  set_time_limit(300s)
  with_site((admin, tablet) => {
    _ = grant(admin, "b1", "lobby")
    expect decided_twice(tablet) == "grant"
    reply = simulate(() => admin.post("/badges/b1/revocations", `{"note":"lost"}`))

    is_saved = not test_db.rows("select id from revocation").is_empty()
    if reply.end is :status(201) { expect is_saved }
    expect decided_by(tablet) == if is_saved { "revocation" } else { "grant" }
  })
}

test "without the database, a scan gets an error and not a cached answer" {
  with_site((admin, tablet) => {
    _ = grant(admin, "b1", "lobby")
    expect decided_twice(tablet) == "grant"
    scenarios.set_peer("sql", each(:down, :stall))
    expect try_scan(tablet).status() == 503

    scenarios.set_peer("sql", :ok)
    wait(1m)
    expect decided_by(tablet) == "grant"
  })
}

// ## Scans while administrators wait

// Runs `meanwhile`, for under 3 s, while another transaction keeps the locks that `statement`
// takes.
fn with_locks_of(statement: sql.Statement, meanwhile: fn()) {
  with db.Pool = db.new_pool(), db.Db = test_db.of_scene() {
    db.transaction_no_retry(tx => {
      _ = tx.execute_and_count("set local idle_in_transaction_session_timeout = 0")
      _ = tx.execute_and_count("set constraints all immediate")
      _ = tx.execute_and_count(statement)
      meanwhile()
    })
  }
}

// More than the pool has connections.
const crowd = 20

fn expect_prompt_answer(tablet: TestClient) {
  began = Clock.monotonic()
  expect decided_by(tablet) == "no_grant"
  expect Clock.monotonic() - began < 500ms
}

test "a tablet's first scan isn't held up by changes that wait for an import" {
  with_site((admin, tablet) => {
    _ = tasks.all(
      () => with_locks_of("insert into badge values ('imported', 'Ada')", () => wait(2500ms)),
      () => {
        wait(500ms)
        tasks.each_index(crowd, i => register(admin, "n{i}"))
      },
      () => {
        wait(1s)
        expect_prompt_answer(tablet)
      },
    )
  })
}

// Each of these waits for as long as the table of badges is locked.
type Waiter = change | listing | uncached_scan

test "a cached answer is prompt, whoever is waiting for the database" {
  set_time_limit(120s)
  (waiter, is_key_cached) = (each(Waiter.all), each(true, false))
  with_site((admin, other) => {
    (_, tablet) = new_tablet(admin)
    expect decided_twice(if is_key_cached { tablet } else { other }) == "no_grant"
    _ = tasks.all(
      () => with_locks_of("lock table badge", () => wait(2500ms)),
      () => {
        wait(500ms)
        tasks.each_index(crowd, i => match waiter {
          :change => register(admin, "n{i}")
          :listing => expect admin.get("/badges").status() == 200
          :uncached_scan => expect try_scan(other, "b1", "attic").status() == 404
        })
      },
      () => {
        wait(1s)
        expect_prompt_answer(tablet)
      },
    )
  })
}
