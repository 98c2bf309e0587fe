import settings
import system
import tasks
import server/db
import server/row
import server/scenarios { wait }
import server/test_db
import ./database
import ./helpers {
  chief, edit_by_hand, grant, new_tablet, register, revoke_badge, set_schedule, set_zone,
  with_server,
}

with scenarios

fn logged_after(number: Int) -> List<Change> {
  with db.Pool = db.new_pool(), db.Db = test_db.of_scene() { read_from(number + 1, 100).changes }
}

// Returns what `act` adds to the log, newest first.
fn logged_by(act: fn()) -> List<Text> {
  before = logged_after(0).first()?.number else 0
  act()
  logged_after(before).map(change => "{change.kind.name} {change.id}")
}

test "each change is logged under what it changed" {
  with_server(() => {
    admin = chief()
    expect logged_by(() => set_zone(admin, "lobby")) == ["zone lobby"]
    expect logged_by(() => set_schedule(admin, "nights", [])) == ["schedule nights"]
    expect logged_by(() => register(admin, "b1")) == ["badge b1"]
    expect logged_by(() => { _ = grant(admin, "b1", "lobby") }) == ["badge b1"]
    expect logged_by(() => { _ = revoke_badge(admin, "b1") }) == ["badge b1"]
    expect logged_by(() => { _ = admin.delete("/badges/b1") }) == ["badge b1"]
    expect logged_by(() => { _ = admin.delete("/schedules/nights") }) == ["schedule nights"]
    expect logged_by(() => { _ = admin.delete("/zones/lobby") }) == ["zone lobby"]

    (id, _) = new_tablet(admin)
    expect logged_by(() => { _ = admin.delete("/tablets/{id}") }) is [key]
      and key.starts_with("key ")
  })
}

test "a row that's moved by hand changes both of its badges" {
  with_server(() => {
    admin = chief()
    for badge in ["b1", "b2"] { register(admin, badge) }
    _ = revoke_badge(admin, "b1")
    expect logged_by(() => edit_by_hand("update revocation set badge = 'b2'"))
      == ["badge b2", "badge b1"]
  })
}

test "changes that are made at once are all logged" {
  with_server(() => {
    admin = chief()
    expect logged_by(() => tasks.each_index(3, i => register(admin, "b{i}"))).sorted()
      == ["badge b0", "badge b1", "badge b2"]
  })
}

// The badge "b1" has a grant and a revocation. Nothing refers to the rows whose id is "spare".
fn with_a_row_in_each_table(scene: fn()) {
  with_server(() => {
    admin = chief()
    for id in ["lobby", "spare"] { set_zone(admin, id) }
    for id in ["b1", "spare"] { register(admin, id) }
    set_schedule(admin, "spare", [])
    _ = (grant(admin, "b1", "lobby"), revoke_badge(admin, "b1"), new_tablet(admin))
    scene()
  })
}

test "each insert, update and delete of a rule is logged" {
  with_a_row_in_each_table(() => {
    expect logged_for("insert into zone values ('new', 'UTC')") == ["zone new"]
    expect logged_for("update zone set id = 'newer' where id = 'new'") == ["zone newer", "zone new"]
    expect logged_for("update zone set time_zone = 'EST' where id = 'spare'") == ["zone spare"]
    expect logged_for("delete from zone where id = 'spare'") == ["zone spare"]

    expect logged_for("insert into schedule values ('new', '[]')") == ["schedule new"]
    expect logged_for("update schedule set windows = '[]' where id = 'spare'") == ["schedule spare"]
    expect logged_for("delete from schedule where id = 'spare'") == ["schedule spare"]

    expect logged_for("insert into badge values ('new', 'Ada')") == ["badge new"]
    expect logged_for("update badge set id = 'b2' where id = 'new'") == ["badge b2", "badge new"]
    expect logged_for("delete from badge where id = 'spare'") == ["badge spare"]

    expect logged_for("update zone_grant set schedule = 'new'") == ["badge b1"]
    expect logged_for("delete from zone_grant") == ["badge b1"]
    expect logged_for("insert into zone_grant (badge, zone) values ('b2', 'lobby')") == ["badge b2"]

    expect logged_for("update revocation set note = 'stolen'") == ["badge b1"]
    expect logged_for("delete from revocation") == ["badge b1"]
    expect logged_for("insert into revocation (badge, note) values ('b2', 'lost')") == ["badge b2"]
  })
}

// A key's use is recorded during a scan, which mustn't wait for the log's lock.
test "each edit to a key is logged, but not its use" {
  with_a_row_in_each_table(() => {
    edit_by_hand("update st_key set id = 'k'")
    expect logged_for("update st_key set sum = 'another'") == ["key k"]
    expect logged_for("update st_key set until = now()") == ["key k"]
    expect logged_for("update st_key set kind = 'member'") == ["key k"]
    expect logged_for("update st_key set holder = 'another', used = now()") == ["key k"]
    expect logged_for("update st_key set id = 'k2'") == ["key k2", "key k"]
    expect logged_for("update st_key set used = now() + interval '1 minute'") == []
  })
}

fn logged_for(statement: sql.Statement) -> List<Text> { logged_by(() => edit_by_hand(statement)) }

// ## The order of commits

// Each has its own trigger.
type Logged = zone | schedule | badge | grant | revocation | key

fn change_a_row(edit tx: db.Tx, of: Logged) {
  match of {
    :zone => tx.must_change("delete from zone where id = 'spare'")
    :schedule => tx.must_change("delete from schedule where id = 'spare'")
    :badge => tx.must_change("delete from badge where id = 'spare'")
    :grant => tx.must_change("delete from zone_grant")
    :revocation => tx.must_change("delete from revocation")
    :key => tx.must_change("delete from st_key")
  }
}

// A change is numbered as it commits, which is too brief to race. So this has it numbered at once,
// and a second later registers the badge "slow" and commits.
fn commit_slowly(of: Logged) {
  with db.Pool = db.new_pool(), db.Db = test_db.of_scene() {
    db.transaction_no_retry(tx => {
      change_a_row(edit tx, of)
      _ = tx.execute_and_count("set constraints all immediate")
      wait(1s)
      tx.execute("insert into badge values ('slow', 'Ada')")
    })
  }
}

// A reader that had seen a higher number would never go back for a lower one.
test "no number turns up behind one that has been seen" {
  slow = each(Logged.all)
  with_a_row_in_each_table(() => {
    var heard = logged_after(0)
    _ = tasks.all(
      () => for _ in 0..10 {
        wait(200ms)
        heard = logged_after(heard[0].number) + heard
      },
      () => commit_slowly(slow),
      () => {
        wait(500ms)
        edit_by_hand("insert into badge values ('quick', 'Bo')")
      },
    )

    expect logged_after(0).all(change => heard.has(change))
    expect heard.first_items(2).map(change => change.id) == ["quick", "slow"]
  })
}

// Otherwise each connection would draw from a batch of its own, whatever the lock.
test "numbers are drawn one at a time" {
  with_server(() => {
    expect test_db.rows("""
      select seqcache from pg_sequence
      where seqrelid = pg_get_serial_sequence('rule_change', 'number')::regclass
      """)
      == [["1"]]
  })
}

// ## Transactions of many edits, at two sites in one database

type Site = public | south
type RowId = a | b

// One that's undone is logged at once, and then rolled back to a savepoint.
data Edit { site: Site, of: Logged, id: RowId, is_undone: Bool }
type Edits = List<Edit> where it.size <= 30

// Each site has the rows "a" and "b" in each table.
fn with_two_sites(scene: fn()) {
  with_server(() => {
    edit_by_hand("create schema south")
    for site in Site.all {
      with db.Pool = db.new_pool() { site.open().migrate<database.Migrations>() }

      with db.Pool = db.new_pool(), db.Db = site.open() {
        _ = db.execute("""
          with ids as (select unnest(array['a', 'b']) id),
            zones as (insert into zone select id, 'UTC' from ids),
            schedules as (insert into schedule select id, '[]' from ids),
            badges as (insert into badge select id, 'Ada' from ids),
            grants as (insert into zone_grant (badge, zone) select id, 'a' from ids),
            revocations as (insert into revocation (badge, note) select id, 'lost' from ids)
          insert into st_key (id, sum, holder, maker, scopes, name, made)
          select id, id::bytea, '', '', '', '', now() from ids
          """)
      }
    }

    scene()
  })
}

fn Site.open(self) -> db.Database {
  url = settings.parse_postgres(system.any_setting("{test_db.url}&schema={self}"))
  db.open(url else panic("the tests' address is valid"), db.all_serializable())
}

fn Site.log_after(self, number: Int) -> List<Change> {
  with db.Pool = db.new_pool(), db.Db = @open() { read_from(number + 1, 100).changes }
}

fn Edit.make(self, edit tx: db.Tx) {
  _ = tx.execute_and_count("select set_config('search_path', {@site.name}, true)")
  id = @id.name
  match @of {
    :zone => tx.must_change("update zone set time_zone = 'EST' where id = {id}")
    :schedule => tx.must_change("update schedule set windows = '[]' where id = {id}")
    :badge => tx.must_change("update badge set holder = 'Bo' where id = {id}")
    :grant => tx.must_change("update zone_grant set zone = 'b' where badge = {id}")
    :revocation => tx.must_change("update revocation set note = 'stolen' where badge = {id}")
    :key => tx.must_change("update st_key set name = name || '.' where id = {id}")
  }
}

fn Edit.subject(self) -> Text {
  "{if @of is :grant | :revocation { "badge" } else { @of.name }} {@id}"
}

fn make_all(edit tx: db.Tx, edits: [Edit]) {
  for one in edits {
    if not one.is_undone {
      one.make(edit tx)
      continue
    }

    tx.savepoint(trial => {
      one.make(edit trial)
      _ = trial.execute_and_count("set constraints all immediate")
      trial.rollback()
    })
  }
}

// The edits are made twice on one connection, so that nothing may carry over from the first time.
test "whatever a transaction edits, each site's log gets just what was edited there" (
  edits: Edits,
) {
  set_time_limit(300s)
  with_two_sites(() => with db.Pool = db.new_pool(), db.Db = test_db.of_scene() {
    for _ in 0..2 {
      seen = Site.all.map(site => site.log_after(0)[0].number)
      db.transaction(tx => make_all(edit tx, edits))
      for i, site in Site.all {
        saved = edits.filter(one => one.site == site and not one.is_undone)
        expect Set.of(site.log_after(seen[i]).map(change => "{change.kind} {change.id}"))
          == Set.of(saved.map(one => one.subject()))
      }
    }
  })
}

fn writes_to_log(edit tx: db.Tx, site: Site) -> Int {
  row.required(tx.one<Int>("""
    select n_tup_ins + n_tup_upd from pg_stat_xact_user_tables
    where relname = 'rule_change' and schemaname = {site.name}
    """))
}

// Each write of a row in one transaction is slower than the last, and all other changes are
// waiting.
test "in whatever order a transaction edits things, each one's row of the log is written once" (
  edits: Edits,
) {
  set_time_limit(300s)
  with_two_sites(() => with db.Pool = db.new_pool(), db.Db = test_db.of_scene() {
    db.transaction(tx => {
      before = Site.all.map(site => writes_to_log(edit tx, site))
      for one in edits { one.make(edit tx) }  // None is undone, or its writes would count too.
      _ = tx.execute_and_count("set constraints all immediate")
      for i, site in Site.all {
        subjects = Set.of(edits.filter(one => one.site == site).map(one => one.subject()))
        expect writes_to_log(edit tx, site) - before[i] == subjects.size
      }
    })
  })
}
