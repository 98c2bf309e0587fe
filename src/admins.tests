import json
import server/scenarios { Reply, TestClient, anonymous, as_user }
import ./main { with_server }

with scenarios

fn login(name: Str, password: Str) -> Text {
  json.object().put("name", name).put("password", password).finish()
}

fn try_password(name: Str, password: Str) -> Reply {
  anonymous().post("/login", login(name, password))
}

test "the chief logs in with the password from the settings" {
  with_server(() => {
    expect try_password("chief", "chief's password").status() == 200
    expect try_password("chief", "a wrong guess").status() == 401
    expect try_password("nobody", "chief's password").status() == 401
  })
}

fn log_in_as(name: Str, password: Str) -> TestClient {
  as_user(name).with_login(try_password(name, password))
}

pub fn chief() -> TestClient { log_in_as("chief", "chief's password") }

// Returns the new administrator's id, and a client who is logged in as them.
pub fn new_admin(name: Str) -> (Text, TestClient) {
  id = chief().post("/admins", login(name, "{name}'s password")).text_at("id")
  (id, log_in_as(name, "{name}'s password"))
}

test "only the chief adds and removes administrators" {
  with_server(() => {
    ((_, ann), (bo_id, bo)) = (new_admin("ann"), new_admin("bo"))
    expect ann.get("/admins").int_at("items.size") == 3
    expect ann.post("/admins", login("cy", "cy's password")).status() == 403
    expect ann.delete("/admins/{bo_id}").status() == 403
    expect chief().post("/admins", login("ann", "another password")).status() == 409

    expect chief().delete("/admins/{bo_id}").status() == 204
    expect bo.get("/admins").status() == 401
    expect try_password("bo", "bo's password").status() == 401
  })
}

test "the chief can't remove their own account" {
  with_server(() => {
    id = try_password("chief", "chief's password").text_at("id")
    expect chief().delete("/admins/{id}").status() == 403
  })
}

test "a session ends at logout, and when the password changes" {
  with_server(() => {
    (first, second) = (chief(), chief())
    expect first.post("/logout", "").status() == 204
    expect first.get("/admins").status() == 401 and second.get("/admins").status() == 200

    change = `{"old_password":"chief's password","new_password":"a better password"}`
    expect chief().put("/password", change).status() == 200
    expect second.get("/admins").status() == 401
    expect try_password("chief", "chief's password").status() == 401
    expect try_password("chief", "a better password").status() == 200
  })
}
