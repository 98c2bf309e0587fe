// The route that tablets call: may this badge enter this zone now?
import error
import json { Json }
import sql { Row }
import tzdata
import server/cached
import server/db { Tx }
import server/http { SignedIn }
import server/verbs { Verbs }
import ./access { Badge }
import ./clearance { Answer, Clearance, Grant, Revocation, Rules, Schedule }
import ./names { Code }
import ./week { WeekTime, Window }
import ./zones { Zone }

pub fn add_routes(edit router: http.Router<Text>) {
  router.with(
    http.Options { caller_kinds: ["device"] },
    group => group.query("GET /clearance", scan),
  )
}

data Scan is http.Query { badge: Text, zone: Code }

fn scan(_tablet: SignedIn<Text>, edit tx: Tx, asked: Scan) -> Answer {
  // A guard may be handed any card, so one that can't be ours is a denial and not a bad request.
  id = Code.of(asked.badge) else return Answer.for_unknown_badge()
  found = cached.get(edit tx, access.badge(id), AtZone { zone: asked.zone })
  time_zone =
    tzdata.load(found.time_zone) else panic("a zone's time zone was checked when it was saved")
  found.clearance.answer_at(WeekTime.at(Clock.now(), time_zone))
}

// The time isn't part of the question, since a Clearance answers for the whole week.
data AtZone is Json { zone: Code }
data ZoneClearance is Json { time_zone: Text, clearance: Clearance }

// The library keeps a version for each badge in the database. A change raises it as it commits, and
// every scan reads it, so no copy of the server can return an entry from before the change.
AtZone is cached.Question<Badge> {
  name = "clearances"

  // This only matters after an edit by hand, which raises no version.
  ttl = 1h

  fn answer(self, badge: Badge, edit tx: Tx) -> ZoneClearance {
    zone = tx.find<Zone>(access.zones(), @zone)
      else fail error.new(404, "There's no such zone.", code: "unknown_zone")

    ZoneClearance {
      time_zone: zone.time_zone,
      clearance: Clearance.under(read_rules(edit tx, badge, @zone)),
    }
  }
}

// Drops every badge's cached answers when `tx` commits.
pub fn forget_all_answers(edit tx: Tx) { cached.forget_everyones<AtZone, Badge>(edit tx) }

data GrantRow is Row { id: Int, schedule: Text?, windows: json.AsText<List<Window>>? }

fn GrantRow.to_grant(self) -> Grant {
  name = @schedule else return Grant { id: @id, schedule: none }
  windows = @windows else panic("a foreign key keeps each grant's schedule")
  Grant { id: @id, schedule: Schedule { id: name, windows: windows.value } }
}

fn read_rules(edit tx: Tx, badge: Badge, zone_id: Code) -> Rules {
  is_registered = tx.one<Text>("select id from {access.registration(badge)}") is not none

  // A badge can have any number of revocations, and only the oldest is ever named.
  revocations =
    tx.all<Revocation>("select id, note from {access.revocations(badge)} order by id limit 1")
  grants = tx.all<GrantRow>("""
    select g.id, g.schedule, s.windows
    from {access.grants(badge)} g left join {access.schedules()} s on s.id = g.schedule
    where g.zone = {zone_id} order by g.id
    """)

  Rules { is_registered, revocations, grants: grants.map(row => row.to_grant()) }
}
