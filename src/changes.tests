import tasks
import server/scenarios
import server/test_db
import ./admins { chief }
import ./badges { grant, register, revoke_badge }
import ./main { with_server }
import ./schedules { set_schedule }
import ./tablets { new_tablet }
import ./zones { set_zone }

with scenarios

fn logged_after(number: Int) -> List<Change> {
  with db.Pool = db.new_pool(), db.Db = test_db.of_scene() { read_from(number + 1, 100) }
}

// Returns what `act` adds to the log, newest first.
fn logged_by(act: fn()) -> List<Text> {
  before = logged_after(0).first()?.number else 0
  act()
  logged_after(before).map(change => "{change.kind.name} {change.id}")
}

pub fn edit_by_hand(statement: sql.Statement) {
  with db.Pool = db.new_pool(), db.Db = test_db.of_scene() { _ = db.execute(statement) }
}

test "each change is logged under what it changed" {
  with_server(() => {
    admin = chief()
    expect logged_by(() => set_zone(admin, "lobby")) == ["zone lobby"]
    expect logged_by(() => set_schedule(admin, "nights", [])) == ["schedule nights"]
    expect logged_by(() => register(admin, "b1")) == ["badge b1"]
    expect logged_by(() => { _ = grant(admin, "b1", "lobby") }) == ["badge b1"]
    expect logged_by(() => { _ = revoke_badge(admin, "b1") }) == ["badge b1"]
    expect logged_by(() => { _ = admin.delete("/badges/b1") }) == ["badge b1"]
    expect logged_by(() => { _ = admin.delete("/schedules/nights") }) == ["schedule nights"]
    expect logged_by(() => { _ = admin.delete("/zones/lobby") }) == ["zone lobby"]

    (id, _) = new_tablet(admin)
    expect logged_by(() => { _ = admin.delete("/tablets/{id}") }) is [key]
      and key.starts_with("key ")
  })
}

test "a row that's moved by hand changes both of its badges" {
  with_server(() => {
    admin = chief()
    for badge in ["b1", "b2"] { register(admin, badge) }
    _ = revoke_badge(admin, "b1")
    expect logged_by(() => edit_by_hand("update revocation set badge = 'b2'"))
      == ["badge b2", "badge b1"]
  })
}

test "changes that are made at once are all logged" {
  with_server(() => {
    admin = chief()
    expect logged_by(() => tasks.each_index(3, i => register(admin, "b{i}"))).sorted()
      == ["badge b0", "badge b1", "badge b2"]
  })
}
