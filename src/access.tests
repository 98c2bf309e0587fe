import server/scenarios { anonymous, checkpoint }
import server/two_worlds
import ./helpers {
  chief, new_tablet, register, set_zone, try_grant, try_scan, try_schedule, try_tablet,
  try_transfer, with_server,
}

with scenarios

test "only administrators can tell who holds a badge" {
  set_time_limit(120s)
  two_worlds.run(with_server, worlds => {
    admin = chief()
    (_, tablet) = new_tablet(admin)
    set_zone(admin, "lobby")
    register(admin, "b2")
    _ = worlds.secretly_either(
      owner: admin,
      outsiders: [tablet, anonymous()],
      () => admin.put("/badges/b1", `{"holder":"Ada Lovelace"}`),
      () => admin.put("/badges/b1", `{"holder":"Bo"}`),
    )
    for outsider in [tablet, anonymous()] {
      _ = (try_grant(outsider, "b1", "lobby"), try_schedule(outsider, "nights", []))
      _ = try_transfer(outsider, "b1", "b2")
    }

    worlds.also_get(["/clearance?badge=b1&zone=lobby", "/clearance?badge=b1&zone=attic"])
  })
}

test "a tablet's key and a password are never logged or saved" {
  with_server(() => {
    since = checkpoint()
    admin = chief()
    added = try_tablet(admin, "chief's password")
    key = added.text_at("key")
    tablet = anonymous().with_header("authorization", "Bearer {key}")
    expect try_scan(tablet, "b1", "attic").status() == 404
    expect admin.delete("/tablets/{added.int_at("id")}").status() == 204
    expect try_scan(tablet, "b1", "attic").status() == 401
    scenarios.wait(10s)

    for secret in [key, "chief's password"] { expect since.places_reached(secret).is_empty() }
    expect since.places_reached("front door") == [:peer("sql")]
  })
}
