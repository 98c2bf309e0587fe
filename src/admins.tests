import sql
import tasks
import server/scenarios { TestClient, as_user }
import server/test_db
import ./helpers {
  chief, edit_by_hand, log_in_as, login, new_admin, new_tablet, try_password, try_scan, with_server,
  with_upgrade_from,
}

with scenarios

test "the chief logs in with the password from the settings" {
  with_server(() => {
    expect try_password("chief", "chief's password").status() == 200
    expect try_password("chief", "a wrong guess").status() == 401
    expect try_password("nobody", "chief's password").status() == 401
  })
}

test "only the chief adds and removes administrators" {
  with_server(() => {
    ((_, ann), (bo_id, bo)) = (new_admin("ann"), new_admin("bo"))
    expect ann.get("/admins").int_at("items.size") == 3
    expect ann.post("/admins", login("cy", "cy's password")).status() == 403
    expect ann.delete("/admins/{bo_id}").status() == 403
    expect chief().post("/admins", login("ann", "another password")).status() == 409

    expect chief().delete("/admins/{bo_id}").status() == 204
    expect bo.get("/admins").status() == 401
    expect try_password("bo", "bo's password").status() == 401
  })
}

test "the chief can't remove their own account" {
  with_server(() => {
    id = try_password("chief", "chief's password").text_at("id")
    expect chief().delete("/admins/{id}").status() == 403
  })
}

test "a session ends at logout, and when the password changes" {
  with_server(() => {
    (first, second) = (chief(), chief())
    expect first.post("/logout", "").status() == 204
    expect first.get("/admins").status() == 401 and second.get("/admins").status() == 200

    change = `{"old_password":"chief's password","new_password":"a better password"}`
    expect chief().put("/password", change).status() == 200
    expect second.get("/admins").status() == 401
    expect try_password("chief", "chief's password").status() == 401
    expect try_password("chief", "a better password").status() == 200
  })
}

test "a 21st login ends the first session, and no other" {
  with_server(() => {
    sessions = List.filled_by(21, _ => chief())
    expect sessions.map(admin => admin.get("/admins").status()) == [401] + List.filled(20, 200)
  })
}

// ## Former chiefs

// Starts the service again with this `ADMIN_NAME`.
fn start_with_chief(name: Str) {
  scenarios.start(["ADMIN_NAME={name}", "ADMIN_PASSWORD={name}'s password"])
}

// Returns their id, and a client who is logged in as them.
fn session_of(name: Str) -> (Text, TestClient) {
  reply = try_password(name, "{name}'s password")
  (reply.text_at("id"), as_user(name).with_login(reply))
}

test "a new chief removes the former one, whose tablet keeps working" {
  with_server(() => {
    start_with_chief("ann")
    (ann_id, ann) = session_of("ann")
    (_, tablet) = new_tablet(ann)
    start_with_chief("bea")
    (bea_id, bea) = session_of("bea")
    expect ann.delete("/admins/{bea_id}").status() == 403
    expect ann.delete("/admins/{ann_id}").status() == 403
    expect bea.delete("/admins/{bea_id}").status() == 403

    expect bea.delete("/admins/{ann_id}").status() == 204
    expect ann.get("/admins").status() == 401
    expect try_password("ann", "ann's password").status() == 401
    expect try_scan(tablet, "%3F").status() == 200
    expect bea.delete("/admins/{ann_id}").status() == 404

    start_with_chief("ann")
    expect try_password("ann", "ann's password").status() == 401
  })
}

// A chief may be added on a machine whose clock is behind. A `Pick` is one of those who are left.
type Succession = new_chief(is_clock_behind: Bool) | new_admin | remove(by: Pick, whom: Pick)

type Pick = Int where 0 <= it <= 5
type Successions = List<Succession> where it.size <= 10

data Account { name: Text, id: Text, is_chief: Bool }

// `staff` is in the order that they were added.
fn try_removal(edit staff: List<Account>, by: Int, whom: Int) {
  is_allowed = staff[by].is_chief and (not staff[whom].is_chief or whom < by)
  status = session_of(staff[by].name).1.delete("/admins/{staff[whom].id}").status()
  expect status == if is_allowed { 204 } else { 403 }
  if is_allowed { _ = staff.remove(whom) }
}

test "a chief can remove any other administrator, but no chief who was added later" (
  steps: Successions,
) {
  set_time_limit(300s)
  with_server(() => {
    var staff: List<Account> = [
      Account { name: "chief", id: session_of("chief").0, is_chief: true },
    ]
    for i, step in steps {
      name = "{(9 - i)}th"
      match step {
        :new_chief(is_clock_behind) => {
          scenarios.move_clock(if is_clock_behind { 0s - 1h } else { 1h })
          start_with_chief(name)
        }
        :new_admin => {
          latest = staff.last_where(account => account.is_chief) else panic("one is always left")
          _ = session_of(latest.name).1.post("/admins", login(name, "{name}'s password"))
        }
        :remove(by, whom) => {
          try_removal(edit staff, by % staff.size, whom % staff.size)
          continue
        }
      }

      staff.push(Account { name, id: session_of(name).0, is_chief: step is :new_chief(_) })
    }

    // Whoever is left tries to remove everyone else, beginning with the oldest of them.
    for by in copy staff {
      for whom in copy staff {
        try_removal(edit staff, staff.find(by) else break, staff.find(whom) else continue)
      }
    }

    expect test_db.rows("select name from st_member") == [[staff[0].name]]
  })
}

// An account's id begins with the time at which it was added.
test "chiefs that an earlier build added are in their order too" {
  inserts: [Sql] = [
    """
      insert into st_member (id, name, login_name, role, stamp)
      values ('m02', 'ann', 'ann', 2, ''), ('m03', 'bo', 'bo', 1, ''), ('m01', 'zoe', 'zoe', 2, '')
      """,
  ]

  with_upgrade_from(:before_several_sites, inserts, () => {
    edit_by_hand("update st_member set stamp = (select stamp from st_member where name = 'chief')")
    (zoe, ann) = (log_in_as("zoe", "chief's password"), log_in_as("ann", "chief's password"))
    expect zoe.delete("/admins/m02").status() == 403
    expect ann.delete("/admins/{session_of("chief").0}").status() == 403
    expect zoe.delete("/admins/m03").status() == 204
    expect ann.delete("/admins/m01").status() == 204
    expect chief().delete("/admins/m02").status() == 204
  })
}

test "chiefs who try to remove each other at once leave the latest" {
  set_time_limit(120s)
  with_server(() => {
    start_with_chief("ann")
    chiefs = ["chief", "ann"].map(name => session_of(name))
    statuses = simulate(
      only: [],
      () => tasks.map_index(2, i => chiefs[i].1.delete("/admins/{chiefs[1 - i].0}").status()),
    )

    expect statuses is [401 | 403, 204]
    expect test_db.rows("select name from st_member") == [["ann"]]
  })
}
