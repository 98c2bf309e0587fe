// The route that tablets call: may this badge enter this zone now?
import error
import json
import sql { Row }
import server/http { SignedIn }
import server/verbs { Verbs }
import ./access
import ./clearance { Answer, Grant, Revocation, Rules, Schedule }
import ./dates { Period }
import ./filling
import ./freshness { Cache }
import ./names { Code }
import ./week { Window }
import ./writable
import ./zones

pub fn add_routes(edit router: http.Router<Text>) {
  router.with(
    http.Options { caller_kinds: ["device"] },
    group => group.read("GET /clearance", scan),
  )
}

data Scan is http.Query { badge: Text, zone: Code }

fn scan(_tablet: SignedIn<Text>, asked: Scan) -> Answer {
  // The answer is one that was just given for this badge and this zone, and isn't altered.
  claim if succeeds and Code.of(asked.badge) is not none {
    (any Cache.answer(badge, zone, _) returned some(given) {
      badge == asked.badge and zone == asked.zone and given == result
    })
      or any answer_from_database(badge, zone) returned given {
        badge == asked.badge and zone == asked.zone and given == result
      }
  }

  claim if succeeds and Code.of(asked.badge) is none { not result.allowed }

  // A guard may be handed any card, so one that can't be ours is a denial and not a bad request.
  id = Code.of(asked.badge) else return Answer.for_unknown_badge()

  // The cache caught up as the tablet was signed in.
  if Cache.answer(id, asked.zone, Clock.now()) is some(answer) { return answer }

  filling.wait_for_zones_and_schedules()
  Cache.answer(id, asked.zone, Clock.now()) else answer_from_database(id, asked.zone)
}

// There's one for each of the badge's grants for the zone, or one with no `grant_id` if it has
// none.
data RulesRow is Row {
  time_zone: Text,
  is_registered: Bool,
  revocation_id: Int?,
  note: Text?,
  grant_id: Int?,
  schedule: Text?,
  windows: json.AsText<List<Window>>?,
  period: Period,
}

fn RulesRow.revocation(self) -> Revocation? {
  Revocation { id: try @revocation_id, note: try @note }
}

fn RulesRow.grant(self) -> Grant? {
  id = try @grant_id
  name = @schedule else return Grant { id, schedule: none, period: @period }
  windows = @windows else panic("a foreign key keeps each grant's schedule")
  Grant { id, schedule: Schedule { id: name, windows: windows.value }, period: @period }
}

fn answer_from_database(id: Code, zone_id: Code) -> Answer {
  badge = access.badge(id)

  // The statement runs on one connection, and always reads the zones. So their guard against a
  // read-only database covers the rows that are joined to them, which have none.
  //
  // A badge can have any number of revocations, and only the oldest is ever named.
  rows = writable.all<RulesRow>("""
    select z.time_zone, exists (select 1 from {access.registration(badge)}) as is_registered,
      r.id as revocation_id, r.note, g.id as grant_id, g.schedule, s.windows, g.valid_from, g.valid_until
    from {access.zones_for_scans()} z
    left join (select id, note from {access.revocations(badge)} order by id limit 1) r on true
    left join {access.grants(badge)} g on g.zone = z.id
    left join {access.schedules()} s on s.id = g.schedule
    where z.id = {zone_id} order by g.id
    """)

  first = rows.first() else fail error.new(404, "There's no such zone.", code: "unknown_zone")
  rules = Rules {
    is_registered: first.is_registered,
    revocations: if first.revocation() is some(oldest) { [oldest] } else { [] },
    grants: rows.filter_map(row => row.grant()),
  }

  rules.answer_at(Clock.now(), zones.clock_of(first.time_zone))
}
