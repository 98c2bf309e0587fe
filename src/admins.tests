import json
import server/scenarios { Reply, TestClient, anonymous, as_user }
import ./main { with_server }
import ./tablets { new_tablet }

with scenarios

fn login(name: Str, password: Str) -> Text {
  json.object().put("name", name).put("password", password).finish()
}

fn try_password(name: Str, password: Str) -> Reply {
  anonymous().post("/login", login(name, password))
}

test "the chief logs in with the password from the settings" {
  with_server(() => {
    expect try_password("chief", "chief's password").status() == 200
    expect try_password("chief", "a wrong guess").status() == 401
    expect try_password("nobody", "chief's password").status() == 401
  })
}

fn log_in_as(name: Str, password: Str) -> TestClient {
  as_user(name).with_login(try_password(name, password))
}

pub fn chief() -> TestClient { log_in_as("chief", "chief's password") }

// Returns the new administrator's id, and a client who is logged in as them.
pub fn new_admin(name: Str) -> (Text, TestClient) {
  id = chief().post("/admins", login(name, "{name}'s password")).text_at("id")
  (id, log_in_as(name, "{name}'s password"))
}

test "only the chief adds and removes administrators" {
  with_server(() => {
    ((_, ann), (bo_id, bo)) = (new_admin("ann"), new_admin("bo"))
    expect ann.get("/admins").int_at("items.size") == 3
    expect ann.post("/admins", login("cy", "cy's password")).status() == 403
    expect ann.delete("/admins/{bo_id}").status() == 403
    expect chief().post("/admins", login("ann", "another password")).status() == 409

    expect chief().delete("/admins/{bo_id}").status() == 204
    expect bo.get("/admins").status() == 401
    expect try_password("bo", "bo's password").status() == 401
  })
}

test "the chief can't remove their own account" {
  with_server(() => {
    id = try_password("chief", "chief's password").text_at("id")
    expect chief().delete("/admins/{id}").status() == 403
  })
}

test "a session ends at logout, and when the password changes" {
  with_server(() => {
    (first, second) = (chief(), chief())
    expect first.post("/logout", "").status() == 204
    expect first.get("/admins").status() == 401 and second.get("/admins").status() == 200

    change = `{"old_password":"chief's password","new_password":"a better password"}`
    expect chief().put("/password", change).status() == 200
    expect second.get("/admins").status() == 401
    expect try_password("chief", "chief's password").status() == 401
    expect try_password("chief", "a better password").status() == 200
  })
}

// ## Former chiefs

// Starts the service again with this `ADMIN_NAME`.
fn start_with_chief(name: Str) {
  scenarios.start(["ADMIN_NAME={name}", "ADMIN_PASSWORD={name}'s password"])
}

// Returns their id, and a client who is logged in as them.
fn session_of(name: Str) -> (Text, TestClient) {
  reply = try_password(name, "{name}'s password")
  (reply.text_at("id"), as_user(name).with_login(reply))
}

test "a new chief removes the former one, whose tablet keeps working" {
  with_server(() => {
    start_with_chief("ann")
    (ann_id, ann) = session_of("ann")
    (_, tablet) = new_tablet(ann)
    start_with_chief("bea")
    (bea_id, bea) = session_of("bea")
    expect ann.delete("/admins/{bea_id}").status() == 403
    expect ann.delete("/admins/{ann_id}").status() == 403
    expect bea.delete("/admins/{bea_id}").status() == 403

    expect bea.delete("/admins/{ann_id}").status() == 204
    expect ann.get("/admins").status() == 401
    expect try_password("ann", "ann's password").status() == 401
    expect tablet.get("/clearance?badge=%3F&zone=lobby").status() == 200
    expect bea.delete("/admins/{ann_id}").status() == 404

    start_with_chief("ann")
    expect try_password("ann", "ann's password").status() == 401
  })
}
