import server/scenarios { Reply, TestClient, as_user }
import server/test_db
import ./admins { chief }
import ./main { with_server }

with scenarios

pub fn try_tablet(admin: TestClient, password: Str) -> Reply {
  admin.post("/tablets", json.object().put("name", "front door").put("password", password).finish())
}

// Returns the new tablet's id, and a client that has its key.
pub fn new_tablet(admin: TestClient) -> (Int, TestClient) {
  added = try_tablet(admin, "{admin.name}'s password")
  client = as_user("tablet").with_header("authorization", "Bearer {added.text_at("key")}")
  (added.int_at("id"), client)
}

test "a key takes the administrator's password, and is shown once" {
  with_server(() => {
    admin = chief()
    expect try_tablet(admin, "a wrong guess").status() == 403
    key = try_tablet(admin, "chief's password").text_at("key")
    listed = admin.get("/tablets")
    expect listed.int_at("items.size") == 1 and not listed.contains(key)
  })
}

test "deleting a tablet deletes its key" {
  with_server(() => {
    admin = chief()
    (id, _) = new_tablet(admin)
    expect admin.delete("/tablets/{id}").status() == 204
    expect admin.delete("/tablets/{id}").status() == 404
    expect test_db.rows("select id from st_key").is_empty()
  })
}
