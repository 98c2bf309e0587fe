import server/scenarios
import ./helpers { grant, register, revoke_badge, try_grant, with_site }

with scenarios

test "a badge is shown with its rules, and deleted with them" {
  with_site((admin, _) => {
    _ = (
      grant(admin, "b1", "lobby"),
      grant(admin, "b1", "lobby", "nights"),
      revoke_badge(admin, "b1"),
    )
    shown = admin.get("/badges/b1")
    expect shown.json_at("grants")
      == `[{"id":1,"zone":"lobby","schedule":null,"from":null,"until":null,"state":"current"},`
        + `{"id":2,"zone":"lobby","schedule":"nights","from":null,"until":null,"state":"current"}]`
    expect shown.text_at("revocations.0.note") == "lost"
    expect admin.get("/badges").json_at("items") == `[{"id":"b1","holder":"Ada"}]`

    expect admin.delete("/badges/b1").status() == 204
    expect admin.get("/badges/b1").status() == 404
    register(admin, "b1")
    expect admin.get("/badges/b1").int_at("grants.size") == 0
  })
}

test "registering a badge again doesn't lift its revocation" {
  with_site((admin, _) => {
    _ = revoke_badge(admin, "b1")
    register(admin, "b1")
    expect admin.get("/badges/b1").int_at("revocations.size") == 1
  })
}

test "a rule has to name things that exist, and a grant has to say when" {
  with_site((admin, _) => {
    expect admin.post("/badges/B1/revocations", `{"note":"lost"}`).status() == 404
    expect try_grant(admin, "b2", "lobby").status() == 404
    expect try_grant(admin, "b1", "vault").status() == 400
    expect try_grant(admin, "b1", "lobby", "days").status() == 400
    expect admin.post("/badges/b1/grants", `{"zone":"lobby"}`).status() == 400
  })
}

test "a rule is deleted only through its own badge" {
  with_site((admin, _) => {
    register(admin, "b2")
    paths = ["grants/{grant(admin, "b1", "lobby")}", "revocations/{revoke_badge(admin, "b1")}"]
    for path in paths {
      expect admin.delete("/badges/b2/{path}").status() == 404
      expect admin.delete("/badges/b1/{path}").status() == 204
    }
  })
}

test "a zone or a schedule can't be deleted while it's granted" {
  with_site((admin, _) => {
    _ = grant(admin, "b1", "lobby", "nights")
    expect admin.delete("/zones/lobby").status() == 409
    expect admin.delete("/schedules/nights").status() == 409
  })
}

test "even an expired grant keeps its zone and its schedule, until it's deleted" {
  with_site((admin, _) => {
    id = try_grant(admin, "b1", "lab", "nights", until: "2020-06-01T00:00").int_at("id")
    paths = ["/zones/lab", "/schedules/nights"]
    for path in paths { expect admin.delete(path).status() == 409 }
    expect admin.delete("/badges/b1/grants/{id}").status() == 204
    for path in paths { expect admin.delete(path).status() == 204 }
  })
}
