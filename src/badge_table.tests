import ./dates { hours }

// The plain version of a BadgeTable is a Map.
fn expect_same(table: BadgeTable, plain: Map<Text, BadgeRules>, badge: Str, zone: Str) {
  found = table.get(badge, zone)
  expect (found is none) == not plain.has(badge)
  (packed, rules) = (found else return, plain.get(badge) else return)
  expect packed.is_registered == rules.is_registered and packed.revocation == rules.revocation
  expect packed.grants.map(grant => SavedGrant {
    id: grant.id,
    zone,
    schedule: grant.schedule,
    period: grant.period,
  }) == rules.grants.filter(grant => grant.zone == zone)
}

test "a table gives back the last rules that were put for a badge" (
  puts: List<(Text, BadgeRules)>,
  other: Text,
) {
  var table = BadgeTable.new(), plain = Map<Text, BadgeRules>()
  for (badge, rules) in puts {
    table.put(badge, rules)
    plain[badge] = rules
  }

  for badge, rules in plain {
    for zone in rules.grants.map(grant => grant.zone) + [other] {
      expect_same(table, plain, badge, zone)
      expect_same(table, plain, other, zone)
    }
  }
}

fn numbered_rules(n: Int) -> BadgeRules {
  BadgeRules {
    is_registered: n % 11 > 0,
    revocation: if n % 50 == 0 { Revocation { id: n, note: "Verloren, für immer" } } else { none },
    grants: List.filled_by(n % 6, i => SavedGrant {
      id: n * 1000 + i,
      zone: "name{(n + i / 2) % 5}",
      schedule: if i == 3 { none } else { "name{(n + i) % 200}" },
      period: hours(if i % 2 == 0 { none } else { -n }, if n % 4 < 2 { none } else { n }),
    }),
  }
}

// Zones and schedules share names here, and each badge's record is replaced once or twice.
test "a table keeps every badge as it grows" {
  var table = BadgeTable.new(), plain = Map<Text, BadgeRules>()
  for n in 0..5000 {
    table.put("B-{n % 2001}", numbered_rules(n))
    plain["B-{n % 2001}"] = numbered_rules(n)
  }

  for n in 0..2100 {
    for zone in 0..6 { expect_same(table, plain, "B-{n}", "name{zone}") }
  }
}
