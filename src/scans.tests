import server/scenarios
import ./helpers {
  decided_by, expect_bad, grant, register, revoke_badge, set_schedule, set_zone, try_scan,
  wait_until, with_site,
}
import ./week { window }

with scenarios

test "each answer names its one rule, and gives its reason" {
  with_site((admin, tablet) => {
    expect try_scan(tablet, "b2").body
      == `{"allowed":false,"rule":{"kind":"unknown_badge"},"reason":"This badge isn't registered."}`
    expect try_scan(tablet).body
      == `{"allowed":false,"rule":{"kind":"no_grant"},"reason":"This badge has no grant for this zone."}`

    _ = grant(admin, "b1", "lobby", "nights")
    expect try_scan(tablet).body
      == `{"allowed":false,"rule":{"kind":"outside_schedule","grant":1,"schedule":"nights"},`
        + `"reason":"It's outside this badge's schedule, nights."}`

    _ = grant(admin, "b1", "lobby")
    expect try_scan(tablet).body
      == `{"allowed":true,"rule":{"kind":"grant","id":2},"reason":"This badge has a grant for this zone."}`

    _ = (revoke_badge(admin, "b1"), revoke_badge(admin, "b1"))
    expect try_scan(tablet).body
      == `{"allowed":false,"rule":{"kind":"revocation","id":1,"note":"lost"},"reason":"This badge is revoked: lost"}`

    // Nothing between the server and the tablet may keep an answer.
    expect try_scan(tablet).header("cache-control").contains("no-store")
  })
}

test "a grant is for one badge and one zone" {
  with_site((admin, tablet) => {
    set_zone(admin, "vault")
    register(admin, "b2")
    _ = grant(admin, "b1", "lobby")
    expect decided_by(tablet, "b1", "lobby") == "grant"
    expect decided_by(tablet, "b1", "vault") == "no_grant"
    expect decided_by(tablet, "b2", "lobby") == "no_grant"
  })
}

test "a revocation beats later grants too, until every revocation is lifted" {
  with_site((admin, tablet) => {
    ids = [revoke_badge(admin, "b1"), revoke_badge(admin, "b1")]
    _ = grant(admin, "b1", "lobby")
    for id in ids {
      expect decided_by(tablet) == "revocation"
      expect admin.delete("/badges/b1/revocations/{id}").status() == 204
    }

    expect decided_by(tablet) == "grant"
  })
}

test "a foreign card is denied, and an unknown zone is an error" {
  with_site((admin, tablet) => {
    _ = grant(admin, "b1", "lobby")
    for card in ["B1", "b1%20", "b1%00", "https%3A%2F%2Fexample.com", "b".repeat(65)] {
      expect decided_by(tablet, card) == "unknown_badge"
    }

    reply = try_scan(tablet, "b1", "attic")
    expect reply.status() == 404 and reply.contains("unknown_zone")
  })
}

test "a foreign card is denied even at an unknown zone, and a scan that can't be read gets 400" {
  with_site((_, tablet) => {
    for (card, zone) in [("%3F", "attic"), ("", "lobby")] {
      denied = try_scan(tablet, card, zone)
      expect denied.status() == 200 and denied.text_at("rule.kind") == "unknown_badge"
    }

    reply = try_scan(tablet, "nobody", "attic")
    expect reply.status() == 404 and reply.text_at("code") == "unknown_zone"
    expect_bad("badge", try_scan(tablet, "%FF"))
    expect_bad("badge", tablet.get("/clearance?zone=lobby"))
    expect_bad("zone", try_scan(tablet, "b1", "main%20hall"))
  })
}

// Tokyo is 9 hours ahead of UTC, so the scene begins there on Monday at 18:00.
test "a night cleaner gets in from 22:00 until 06:00, by the clock at the door" {
  with_site((admin, tablet) => {
    set_zone(admin, "lobby", "Asia/Tokyo")
    set_schedule(admin, "nights", [window([:mon], "22:00", "06:00")])
    _ = grant(admin, "b1", "lobby", "nights")
    for (utc, expected) in [
      ("12:59:59", "outside_schedule"),
      ("13:00:00", "grant"),
      ("15:00:00", "grant"),
      ("20:59:59", "grant"),
      ("21:00:00", "outside_schedule"),
    ] {
      wait_until("2027-03-01T{utc}Z")
      expect decided_by(tablet) == expected
    }
  })
}
