import server/scenarios
import server/test_db
import ./helpers { chief, new_tablet, try_tablet, with_server }

with scenarios

test "a key takes the administrator's password, and is shown once" {
  with_server(() => {
    admin = chief()
    expect try_tablet(admin, "a wrong guess").status() == 403
    key = try_tablet(admin, "chief's password").text_at("key")
    listed = admin.get("/tablets")
    expect listed.int_at("items.size") == 1 and not listed.contains(key)
  })
}

test "deleting a tablet deletes its key" {
  with_server(() => {
    admin = chief()
    (id, _) = new_tablet(admin)
    expect admin.delete("/tablets/{id}").status() == 204
    expect admin.delete("/tablets/{id}").status() == 404
    expect test_db.rows("select id from st_key").is_empty()
  })
}
