import tasks
import server/scenarios { TestClient }
import ./helpers {
  chief, grant, register, revoke_badge, set_schedule, set_zone, try_grant, with_server,
}

with scenarios

// Runs a scene in which there's a zone "lobby", a schedule "nights" and a badge "b1".
fn with_badge(scene: fn(TestClient)) {
  with_server(() => {
    admin = chief()
    set_zone(admin, "lobby")
    set_schedule(admin, "nights", [])
    register(admin, "b1")
    scene(admin)
  })
}

test "a badge is shown with its rules, and deleted with them" {
  with_badge(admin => {
    _ = (
      grant(admin, "b1", "lobby"),
      grant(admin, "b1", "lobby", "nights"),
      revoke_badge(admin, "b1"),
    )
    shown = admin.get("/badges/b1")
    expect shown.json_at("grants")
      == `[{"id":1,"zone":"lobby","schedule":null,"from":null,"until":null,"state":"current"},`
        + `{"id":2,"zone":"lobby","schedule":"nights","from":null,"until":null,"state":"current"}]`
    expect shown.text_at("revocations.0.note") == "lost"
    expect admin.get("/badges").json_at("items") == `[{"id":"b1","holder":"Ada"}]`

    expect admin.delete("/badges/b1").status() == 204
    expect admin.get("/badges/b1").status() == 404
    register(admin, "b1")
    expect admin.get("/badges/b1").int_at("grants.size") == 0
  })
}

test "registering a badge again doesn't lift its revocation" {
  with_badge(admin => {
    _ = revoke_badge(admin, "b1")
    register(admin, "b1")
    expect admin.get("/badges/b1").int_at("revocations.size") == 1
  })
}

test "a rule has to name things that exist, and a grant has to say when" {
  with_badge(admin => {
    expect admin.post("/badges/B1/revocations", `{"note":"lost"}`).status() == 404
    expect try_grant(admin, "b2", "lobby").status() == 404
    expect try_grant(admin, "b1", "vault").status() == 400
    expect try_grant(admin, "b1", "lobby", "days").status() == 400
    expect admin.post("/badges/b1/grants", `{"zone":"lobby"}`).status() == 400
  })
}

test "a rule is deleted only through its own badge" {
  with_badge(admin => {
    register(admin, "b2")
    paths = ["grants/{grant(admin, "b1", "lobby")}", "revocations/{revoke_badge(admin, "b1")}"]
    for path in paths {
      expect admin.delete("/badges/b2/{path}").status() == 404
      expect admin.delete("/badges/b1/{path}").status() == 204
    }
  })
}

test "a zone or a schedule can't be deleted while it's granted" {
  with_badge(admin => {
    _ = grant(admin, "b1", "lobby", "nights")
    expect admin.delete("/zones/lobby").status() == 409
    expect admin.delete("/schedules/nights").status() == 409
  })
}

test "even an expired grant keeps its zone and its schedule, until it's deleted" {
  with_badge(admin => {
    id = try_grant(admin, "b1", "lobby", "nights", until: "2020-06-01T00:00").int_at("id")
    paths = ["/zones/lobby", "/schedules/nights"]
    for path in paths { expect admin.delete(path).status() == 409 }
    expect admin.delete("/badges/b1/grants/{id}").status() == 204
    for path in paths { expect admin.delete(path).status() == 204 }
  })
}

test "a grant that's sent three times at once is made once" {
  with_badge(admin => {
    statuses = tasks.map_index(3, _ => try_grant(admin, "b1", "lobby").status())
    expect statuses.sorted() == [201, 409, 409]
  })
}

test "grants that race can't pass the quota for a zone" {
  with_badge(admin => {
    for i in 0..22 { set_schedule(admin, "s{i}", []) }
    for i in 0..19 { _ = grant(admin, "b1", "lobby", "s{i}") }
    statuses = tasks.map_index(3, i => try_grant(admin, "b1", "lobby", "s{19 + i}").status())
    expect statuses.sorted() == [201, 409, 409]
  })
}
