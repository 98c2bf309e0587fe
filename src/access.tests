import server/scenarios { TestClient, anonymous, checkpoint, served_routes }
import server/two_worlds
import ./helpers {
  chief, decided_twice, grant, new_admin, new_tablet, register, revoke_badge, set_zone, try_grant,
  try_scan, try_schedule, try_tablet, try_transfer, with_server, with_site,
}

with scenarios

test "only administrators can tell who holds a badge" {
  set_time_limit(120s)
  two_worlds.run(with_server, worlds => {
    admin = chief()
    (_, tablet) = new_tablet(admin)
    set_zone(admin, "lobby")
    register(admin, "b2")
    _ = worlds.secretly_either(
      owner: admin,
      outsiders: [tablet, anonymous()],
      () => admin.put("/badges/b1", `{"holder":"Ada Lovelace"}`),
      () => admin.put("/badges/b1", `{"holder":"Bo"}`),
    )
    for outsider in [tablet, anonymous()] {
      _ = (try_grant(outsider, "b1", "lobby"), try_schedule(outsider, "nights", []))
      _ = try_transfer(outsider, "b1", "b2")
    }

    worlds.also_get(["/clearance?badge=b1&zone=lobby", "/clearance?badge=b1&zone=attic"])
  })
}

test "a tablet's key and a password are never logged or saved" {
  with_server(() => {
    since = checkpoint()
    admin = chief()
    added = try_tablet(admin, "chief's password")
    key = added.text_at("key")
    tablet = anonymous().with_header("authorization", "Bearer {key}")
    expect try_scan(tablet, "b1", "attic").status() == 404
    expect admin.delete("/tablets/{added.int_at("id")}").status() == 204
    expect try_scan(tablet, "b1", "attic").status() == 401
    scenarios.wait(10s)

    for secret in [key, "chief's password"] { expect since.places_reached(secret).is_empty() }
    expect since.places_reached("front door") == [:peer("sql")]
  })
}

// ## Who may call each route

// Sends a request's headers, and only after `meanwhile` its body. Returns all that comes back.
fn hold_open(client: TestClient, method: Str, path: Str, meanwhile: fn()) -> Text {
  head = ["{method} {path} HTTP/1.1", "host: 127.0.0.1", "content-type: application/json"]
    + client.headers.map(((name, value)) => "{name}: {value}")
    + ["content-length: 2", "", ""]
  early = scenarios.write_bytes("held", head.join("\r\n"), 500ms)
  meanwhile()
  reply = if early.body.is_empty() { scenarios.write_bytes("held", `{}`, 1s) } else { early }
  scenarios.close("held")
  reply.body
}

// The library signs a caller in before it waits for the body, even on a route that takes none.
test "a scan that's held open by its body gets no answer from before a revocation" {
  with_site((admin, tablet) => {
    _ = grant(admin, "b1", "lobby")
    expect decided_twice(tablet) == "grant"
    reply = hold_open(tablet, "GET", "/clearance?badge=b1&zone=lobby", () => {
      _ = revoke_badge(admin, "b1")
    })

    expect reply.starts_with("HTTP/1.1 400") and not reply.contains(`"allowed":true`)
  })
}

// This finds the routes by itself, including any that are added later.
fn guarded_routes() -> List<(Text, Text)> {
  routes = served_routes().filter(((_, pattern)) => pattern is not "/login" | "/healthz")
  expect routes.has(("GET", "/clearance")) and routes.has(("PUT", "/badges/:id"))
  routes
}

// Returns the path that deletes the caller, and their client.
fn new_caller(pattern: Str, name: Str) -> (Text, TestClient) {
  if pattern == "/clearance" {
    (id, tablet) = new_tablet(chief())
    return ("/tablets/{id}", tablet)
  }

  (id, admin) = new_admin(name)
  ("/admins/{id}", admin)
}

test "whoever loses access before they finish sending a request is refused, on every route" {
  set_time_limit(120s)
  with_site((_, _) => {
    var served = List<Text>()
    for i, (method, pattern) in guarded_routes() {
      // Ending a session that has ended tells nobody anything.
      if pattern == "/logout" { continue }

      (account, client) = new_caller(pattern, "admin{i}")
      path = "{scenarios.fill_in_path(pattern, ["1"])[0]}?badge=b1&zone=lobby"
      reply =
        hold_open(client, method, path, () => { expect chief().delete(account).status() == 204 })

      status = reply.words().get(1) else "nothing"
      if status is not "400" | "401" | "403" { served.push("{method} {pattern}: {status}") }
    }

    expect served == []
  })
}

test "only tablets get answers, and only administrators do anything else" {
  with_site((admin, tablet) => {
    forger = anonymous().with_header("authorization", "Bearer tablet_{"0".repeat(32)}")
    for (method, pattern) in guarded_routes() {
      wrong_kind = if pattern == "/clearance" { admin } else { tablet }
      for path in scenarios.fill_in_path(pattern, ["1"]) {
        for client in [anonymous(), forger, wrong_kind] {
          expect client.call(method, path, "").status() == 401
        }
      }
    }
  })
}
