import server/db
import server/scenarios { wait }
import server/test_db
import ./clearance { DecidingRule }
import ./freshness { LogReads, Reads }
import ./helpers { chief, edit_by_hand, register, set_zone, with_server }
import ./rule_cache { RuleCache }

// These tests fill a cache of their own, from the scene's database.
with scenarios, Cache = RuleCache.new(Clock.monotonic()), Reads = LogReads.new()

// What happens while a fill is held up between reading a badge's revocations and its grants.
type Meanwhile = nothing_changes | revoked_and_heard | revoked_and_granted

fn hold_up_grants(meanwhile: Meanwhile) {
  db.transaction_no_retry(tx => {
    _ = tx.execute_and_count("lock table zone_grant")
    wait(1s)
    match meanwhile {
      :nothing_changes => {}
      :revoked_and_heard => {
        edit_by_hand("insert into revocation (badge, note) values ('b1', 'lost')")
        freshness.catch_up()
      }
      :revoked_and_granted => {
        tx.execute("insert into revocation (badge, note) values ('b1', 'lost')")
        tx.execute("insert into zone_grant (badge, zone) values ('b1', 'lobby')")
      }
    }
  })
}

// Returns the rule by which the cache then decides a scan of that badge.
fn rule_after_slow_fill(meanwhile: Meanwhile) -> DecidingRule? {
  with_server(() => {
    admin = chief()
    set_zone(admin, "lobby")
    register(admin, "b1")
    with db.Pool = db.new_pool(), db.Db = test_db.of_scene() {
      _ = tasks.race(freshness.read_log_when_wanted, () => {
        expect fill_while(meanwhile) succeeds
      })
    }
  })

  Cache.answer("b1", "lobby", Clock.now())?.rule
}

fn fill_while(meanwhile: Meanwhile) {
  freshness.catch_up()
  fill(:zone, ["lobby"])
  _ = tasks.all(
    () => hold_up_grants(meanwhile),
    () => {
      wait(500ms)
      fill(:badge, ["b1"])
    },
  )
}

test "a slow fill is kept if nothing changes" {
  expect rule_after_slow_fill(:nothing_changes) == :no_grant
}

// The change has been heard, so nothing would drop the old rows again.
test "a fill doesn't bring back what a change has dropped" {
  expect rule_after_slow_fill(:revoked_and_heard) is none
}

// It reads no revocation and then a grant, which would let in a badge that was never allowed in.
test "a fill doesn't mix rows from before and after a change" {
  expect rule_after_slow_fill(:revoked_and_granted) is none
}

test "a batch ends with the badge that has too many grants, and leaves out none before it" {
  with_server(() => {
    edit_by_hand("""
      insert into zone select n, 'UTC' from generate_series(1, {grants_per_batch}::int / 2) n
      """)
    edit_by_hand("insert into badge values ('a', 'Ada'), ('c', 'Cy'), ('e', 'Eve')")
    edit_by_hand("insert into zone_grant (badge, zone) select badge.id, zone.id from badge, zone")
    with db.Pool = db.new_pool(), db.Db = test_db.of_scene() {
      expect first_batch(["f", "e", "d", "c", "b", "a"]) == ["a", "b", "c", "d", "e"]
      expect first_batch(["f", "c", "a"]) == ["a", "c", "f"]
      expect first_batch([]) == []
    }
  })
}
