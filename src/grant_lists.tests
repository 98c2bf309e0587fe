import json
import server/scenarios
import ./helpers {
  chief, edit_by_hand, expect_bad, listed, revoke_badge, set_clock, try_grant, try_scan, try_visit,
  with_site,
}

with scenarios

test "a zone's grants are listed oldest first, and by state" {
  with_site((admin, tablet) => {
    for name in ["Cy", "Ben", "Ada"] {
      _ = admin.put("/badges/{name.lower_ascii()}", json.object().put("holder", name).finish())
    }

    _ = try_grant(admin, "ada", "lab", until: "2027-03-01T17:00")
    _ = try_grant(admin, "ben", "lab")
    _ = try_grant(admin, "cy", "lab", from: "2027-03-08T09:00")
    _ = try_grant(admin, "ben", "lobby", "nights")
    for _ in 0..2 { _ = revoke_badge(admin, "ben") }
    set_clock("2027-03-05T12:00")
    later = chief()

    all = later.get("/zones/lab/grants")
    expect listed(all, "holder") == ["Ada", "Ben", "Cy"]
    expect listed(all, "state") == ["expired", "current", "upcoming"]
    expect all.json_at("items.0")
      == `{"id":1,"badge":"ada","holder":"Ada","revoked":false,"schedule":null,`
        + `"from":null,"until":"2027-03-01T17:00:00+01:00","state":"expired"}`
    expect all.text_at("items.2.from") == "2027-03-08T09:00:00+01:00"
    expect listed(later.get("/zones/lobby/grants"), "schedule") == ["nights"]

    current = later.get("/zones/lab/grants?state=current")
    expect listed(current, "holder") == ["Ben"] and current.json_at("items.0.revoked") == "true"
    expect later.get("/zones/lab/grants?state=").body == all.body
    expect_bad("state", later.get("/zones/lab/grants?state=soon"))
    expect later.get("/zones/attic/grants").status() == 404
    expect tablet.get("/zones/lab/grants").status() == 401
  })
}

test "a grant is listed under just the state that it's shown with, even on its start and its end" {
  with_site((admin, _) => {
    _ = try_visit(admin, "b1", 1)
    for (clock, expected) in [
      ("08:59:59", "upcoming"),
      ("09:00:00", "current"),
      ("16:59:59", "current"),
      ("17:00:00", "expired"),
    ] {
      for state in ["upcoming", "current", "expired"] {
        set_clock("2027-03-01T{clock}")
        found = listed(admin.get("/zones/lobby/grants?state={state}"), "state")
        expect found.join(" ") == if state == expected { expected } else { "" }
      }

      expect admin.get("/badges/b1").text_at("grants.0.state") == expected
    }
  })
}

test "a scan's rule and both lists give a date with its seconds, and a reason leaves them out" {
  with_site((admin, tablet) => {
    expect try_grant(admin, "b1", "lab", from: "2090-03-01T09:00:30").status() == 201
    expect try_scan(tablet, "b1", "lab").body
      == `{"allowed":false,"rule":{"kind":"not_started","grant":1,"from":"2090-03-01T09:00:30+01:00"},`
        + `"reason":"This badge's grant starts on 2090-03-01 at 09:00."}`

    terms = `"schedule":null,"from":"2090-03-01T09:00:30+01:00","until":null,"state":"upcoming"`
    expect admin.get("/badges/b1").json_at("grants") == `[{"id":1,"zone":"lab",` + terms + `}]`
    expect admin.get("/zones/lab/grants").json_at("items")
      == `[{"id":1,"badge":"b1","holder":"Ada","revoked":false,` + terms + `}]`
  })
}

test "a zone's grants are paged after they're filtered" {
  with_site((admin, _) => {
    edit_by_hand("insert into badge select 'n' || n, 'Ada' from generate_series(1, 250) n")
    edit_by_hand("""
      insert into zone_grant (id, badge, zone, valid_until)
      select n, 'n' || n, 'lobby', case when n % 2 = 0 then now() - interval '1 day' end
      from generate_series(250, 1, -1) n
      """)

    first = admin.get("/zones/lobby/grants?state=expired")
    rest = admin.get("/zones/lobby/grants?state=expired&after={first.text_at("next")}")
    expect first.int_at("items.size") == 100 and not rest.contains(`"next":"`)
    expect listed(first, "badge") + listed(rest, "badge")
      == List.filled_by(125, i => "n{2 * i + 2}")
    expect listed(admin.get("/zones/lobby/grants?limit=2"), "badge") == ["n1", "n2"]
  })
}
