import tasks
import server/scenarios { wait }
import server/test_db
import ./helpers {
  decided_by, decided_twice, edit_by_hand, new_admin, new_tablet, register, try_scan, with_locks_of,
  with_site,
}

with scenarios

test "a lost tablet gets no answer once it's deleted, and the others still do" {
  with_site((admin, tablet) => {
    (id, lost) = new_tablet(admin)
    expect decided_by(lost) == "no_grant"
    expect admin.delete("/tablets/{id}").status() == 204
    expect try_scan(lost).status() == 401
    expect decided_by(tablet) == "no_grant"
  })
}

// The danger is a scan that finds the key, and caches it after it has been revoked.
test "scans that race with their tablet's deletion leave no key behind" {
  set_time_limit(120s)
  with_site((admin, _) => {
    (id, lost) = new_tablet(admin)
    simulate(only: [], () => {
      tasks.each_index(3, i => {
        if i > 0 {
          for _ in 0..2 { expect try_scan(lost).status() is 200 | 401 }
          return
        }

        expect admin.delete("/tablets/{id}").status() == 204
        expect try_scan(lost).status() == 401
      })
    })

    expect try_scan(lost).status() == 401
  })
}

// A simulation of a whole server tries few orders, so this goes through them by the clock. Each
// statement takes 10 ms, and each round deletes a new tablet a little later in its first scan.
test "wherever a deletion falls in a tablet's first scan, it leaves no key behind" {
  set_time_limit(120s)
  with_site((admin, other) => {
    var statuses = Set<Int>()
    for round in 0..40 {
      (id, lost) = new_tablet(admin)
      scenarios.set_peer("sql", :slow(10ms))
      _ = tasks.all(
        () => statuses.add(try_scan(lost).status()),
        () => {
          wait(2ms * round)
          expect admin.delete("/tablets/{id}").status() == 204
          expect try_scan(lost).status() == 401
        },
        // This keeps the server reading the log.
        () => for _ in 0..15 { expect try_scan(other).status() == 200 },
      )

      scenarios.set_peer("sql", :ok)
      expect try_scan(lost).status() == 401
    }

    // The deletion came first in some rounds, and last in others.
    expect statuses == Set.of([200, 401])
  })
}

// The library records a key's use once it has found the key. This trigger holds it up there, for as
// long as the table "gate" is locked.
fn gate_key_lookups() {
  edit_by_hand("create table gate ()")
  edit_by_hand("""
    create function pass_gate() returns trigger language plpgsql
    as $$ begin perform from gate; return null; end $$
    """)
  edit_by_hand("create trigger gate before update on st_key execute function pass_gate()")
}

test "a key that's deleted just after it was found isn't kept" {
  is_heard = each(true, false)
  with_site((admin, other) => {
    (id, lost) = new_tablet(admin)
    expect decided_by(other) == "no_grant"
    gate_key_lookups()
    _ = tasks.all(
      () => with_locks_of("lock table gate", () => {
        wait(200ms)
        expect admin.delete("/tablets/{id}").status() == 204
        if is_heard { expect decided_by(other) == "no_grant" }
      }),
      () => {
        wait(100ms)
        expect decided_by(lost) == "no_grant"  // It came before the deletion.
      },
    )

    expect try_scan(lost).status() == 401
  })
}

test "a key that's expired by hand gets no answer" {
  with_site((_, tablet) => {
    expect decided_twice(tablet) == "no_grant"
    edit_by_hand("update st_key set until = now()")
    expect try_scan(tablet).status() == 401
  })
}

test "a key's last use is still recorded while it's cached" {
  with_site((_, tablet) => {
    for _ in 0..10 {
      expect decided_by(tablet) == "no_grant"
      wait(30s)
    }

    expect test_db.rows("select id from st_key where used > now() - interval '150 seconds'").size
      == 1
  })
}

test "a tablet outlasts the administrator who added it" {
  with_site((admin, _) => {
    (id, ann) = new_admin("ann")
    (_, tablet) = new_tablet(ann)
    register(ann, "b2")
    expect admin.delete("/admins/{id}").status() == 204
    expect decided_by(tablet, "b2") == "no_grant"
  })
}
