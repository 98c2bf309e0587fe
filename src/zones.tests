import server/scenarios
import ./helpers { chief, set_zone, with_server }

with scenarios

test "a zone is added, changed and deleted" {
  with_server(() => {
    admin = chief()
    set_zone(admin, "lobby")
    set_zone(admin, "lobby", "Asia/Tokyo")
    expect admin.get("/zones").json_at("items") == `[{"id":"lobby","time_zone":"Asia/Tokyo"}]`

    expect admin.delete("/zones/lobby").status() == 204
    expect admin.delete("/zones/lobby").status() == 404
  })
}

test "a zone needs a valid id and a real time zone" {
  with_server(() => {
    admin = chief()
    expect admin.put("/zones/main%20hall", `{"time_zone":"UTC"}`).status() == 400
    expect admin.put("/zones/lobby", `{"time_zone":"Mars/Olympus"}`).status() == 400
    expect admin.put("/zones/lobby", `{}`).status() == 400
    expect admin.get("/zones").int_at("items.size") == 0
  })
}
