import server/scenarios
import ./helpers { chief, set_schedule, try_schedule, with_server }
import ./week { window }

with scenarios

test "a schedule is added, replaced and deleted" {
  with_server(() => {
    admin = chief()
    set_schedule(admin, "cleaners", [window([:sun], "00:00", "24:00")])
    set_schedule(admin, "cleaners", [window([:mon, :fri], "22:00", "06:00")])
    expect admin.get("/schedules/cleaners").json_at("windows")
      == `[{"days":["mon","fri"],"start":"22:00","end":"06:00"}]`
    expect admin.get("/schedules").int_at("items.size") == 1

    expect admin.delete("/schedules/cleaners").status() == 204
    expect admin.get("/schedules/cleaners").status() == 404
  })
}

test "a schedule with a bad window, or too many, is refused" {
  with_server(() => {
    admin = chief()
    empty =
      admin.put("/schedules/s", `{"windows":[{"days":["mon"],"start":"08:00","end":"08:00"}]}`)
    expect empty.status() == 400 and empty.contains("all day is 00:00 to 24:00")

    hour = window([:mon], "08:00", "09:00")
    expect try_schedule(admin, "s", List.filled(101, hour)).status() == 400
    expect try_schedule(admin, "s", List.filled(100, hour)).status() == 204
  })
}
