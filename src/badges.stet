// The routes for badges, and for their grants and revocations.
import error
import json { Json }
import sql { Row }
import zone
import server/db { Page, Tx }
import server/http { Created }
import server/row
import server/verbs { Verbs }
import ./access { Admin }
import ./bookings { Held }
import ./database { Paging }
import ./dates { Period, State }
import ./names { Code, Label }
import ./schedules { SavedSchedule }
import ./zones { Zone }

pub fn add_routes(edit router: http.Router<Text>) {
  router.read("GET /badges", list_badges)
  router.query("GET /badges/:id", show_badge)
  router.change("PUT /badges/:id", put_badge)
  router.change("DELETE /badges/:id", delete_badge)
  router.change("POST /badges/:id/grants", add_grant)
  router.change("PATCH /badges/:id/grants/:grant_id", change_dates)
  router.change("DELETE /badges/:id/grants/:grant_id", delete_grant)
  router.change("POST /badges/:id/transfer", transfer)
  router.change("POST /badges/:id/revocations", revoke)
  router.change("DELETE /badges/:id/revocations/:revocation_id", lift_revocation)
}

data Listed is Json, Row { id: Text, holder: Text }

fn list_badges(admin: Admin, paging: Paging) -> Page<Listed> {
  db.page<Listed>(access.all_badges(admin), "id", paging.page())
}

data GrantRow is Row { id: Int, zone: Text, time_zone: Text, schedule: Text?, period: Period }

fn grant_rows(badge: access.Badge) -> sql.Rows<GrantRow> {
  """
    select g.id, g.zone, z.time_zone, g.schedule, g.valid_from, g.valid_until
    from {access.grants(badge)} g join {access.zones()} z on z.id = g.zone
    """
}

data ShownGrant { id: Int, zone: Text, schedule: Text?, from: Text?, until: Text?, state: State }
ShownGrant is Json { writes_null = true }

data RevocationRow is Json, Row { id: Int, note: Text, created_at: Moment }

data BadgeWithRules is Json {
  id: Text,
  holder: Text,
  grants: List<ShownGrant>,
  revocations: List<RevocationRow>,
}

fn show_badge(_: Admin, edit tx: Tx, id: Code) -> BadgeWithRules {
  badge = access.badge(id)
  found = error.found(tx.one<Listed>("select * from {access.registration(badge)}"))
  BadgeWithRules {
    id: found.id,
    holder: found.holder,
    grants: shown_grants(edit tx, badge),
    revocations: tx.all<RevocationRow>("select * from {access.revocations(badge)} order by id"),
  }
}

fn shown_grants(edit tx: Tx, badge: access.Badge) -> List<ShownGrant> {
  rows = tx.all<GrantRow>("select * from {grant_rows(badge)} g order by id")

  // A badge can have thousands of dates, so each time zone is loaded once.
  var clocks = Map<Text, zone.Zone>()
  now = Clock.now()
  rows.map(row => ShownGrant {
    id: row.id,
    zone: row.zone,
    schedule: row.schedule,
    from: row.period.from.map(date => written(date, row.time_zone, edit clocks)),
    until: row.period.until.map(date => written(date, row.time_zone, edit clocks)),
    state: row.period.state_at(now),
  })
}

fn written(date: Moment, time_zone: Str, edit clocks: Map<Text, zone.Zone>) -> Text {
  dates.written(date, clocks.get_or_insert_by(time_zone, () => zones.clock_of(time_zone)))
}

data NewBadge is Json { holder: Label }

fn put_badge(admin: Admin, edit tx: Tx, id: Str, new: NewBadge) {
  registration = access.registration_to_change(admin, access.badge(names.checked_code(id)))
  tx.execute("""
    insert into {registration} (holder) values ({new.holder})
    on conflict (id) do update set holder = excluded.holder
    """)
}

// Its grants and revocations go with it.
fn delete_badge(admin: Admin, edit tx: Tx, id: Code) {
  tx.must_change("delete from {access.registration_to_change(admin, access.badge(id))} where true")
}

// Fails with 404 unless there's such a badge, so that a mistyped id doesn't pass for a change.
fn registered_badge(edit tx: Tx, id: Code) -> access.Badge {
  badge = access.badge(id)
  _ = error.found(tx.one<Text>("select id from {access.registration(badge)}"))
  badge
}

// Like `registered_badge`, but a transaction that races this one for the badge has to run again. It
// then sees the other's grant, and isn't stopped or deadlocked by the constraint on overlaps.
fn locked_badge(admin: Admin, edit tx: Tx, id: Code) -> access.Badge {
  badge = access.badge(id)
  _ = error.found(
    tx.execute_one<Text>(
      "update {access.registration_to_change(admin, badge)} set holder = holder where true returning id"
    )
  )

  badge
}

data Added is Json, Row { id: Int }

// `schedule` has to be sent, so that nobody is let in at all hours because it was forgotten.
data NewGrant is Json { zone: Code, schedule: Code??, from: Text?, until: Text? }

fn add_grant(admin: Admin, edit tx: Tx, id: Code, new: NewGrant) -> Created<Added> {
  badge = locked_badge(admin, edit tx, id)
  schedule = error.check_field("schedule", new.schedule, "is needed, or null for all hours")
  door = error.check_field("zone", tx.find<Zone>(access.zones(), new.zone), "doesn't exist")
  if schedule is some(name) {
    _ = error.check_field(
      "schedule",
      tx.find<SavedSchedule>(access.schedules(), name),
      "doesn't exist",
    )
  }

  period = checked_period(
    checked_date("from", new.from, door.time_zone),
    checked_date("until", new.until, door.time_zone),
  )

  grants = access.grants_to_change(admin, badge)
  held = tx.all<Held>("select * from {grants} where zone = {new.zone} order by id")
  refuse_overlap(held, schedule, period)
  for expired in room_for(1, held, Clock.now()) {
    tx.must_change("delete from {grants} where id = {expired}")
  }

  Created(row.required(tx.execute_one<Added>("""
    insert into {grants} (zone, schedule, valid_from, valid_until)
    values ({new.zone}, {schedule}, {period.from}, {period.until}) returning id
    """)))
}

// A field that's missing stays as it is, and null removes that bound.
data NewDates is Json { from: Text??, until: Text?? }

fn change_dates(admin: Admin, edit tx: Tx, id: Code, grant_id: Int, new: NewDates) {
  badge = locked_badge(admin, edit tx, id)
  grant = error.found(tx.find<GrantRow>(grant_rows(badge), grant_id))
  from = new.from.map(text => checked_date("from", text, grant.time_zone)) else grant.period.from
  until =
    new.until.map(text => checked_date("until", text, grant.time_zone)) else grant.period.until
  period = if new.until is none {
    error.check_field("from", Period.between(from, until), "must be earlier than until")
  } else {
    checked_period(from, until)
  }

  grants = access.grants_to_change(admin, badge)
  others = tx.all<Held>("select * from {grants} where zone = {grant.zone} and id <> {grant_id}")
  refuse_overlap(others, grant.schedule, period)
  tx.must_change("""
    update {grants} set valid_from = {period.from}, valid_until = {period.until} where id = {grant_id}
    """)
}

fn checked_date(field: Str, text: Str?, time_zone: Str) -> Moment? {
  dates.read(try text, zones.clock_of(time_zone)) catch bad {
    error.check_field<Moment>(field, none, bad.message)
  }
}

fn checked_period(from: Moment?, until: Moment?) -> Period {
  error.check_field("until", Period.between(from, until), "must be later than from")
}

fn refuse_overlap(held: [Held], schedule: Text?, period: Period) {
  other = bookings.oldest_overlap(held, schedule, period) else return
  fail error.conflict(
    "It overlaps grant {other.id}, which is {other.period.state_at(Clock.now())}.",
    code: "granted",
  )
}

// Returns the ids of the grants that have to be deleted first.
fn room_for(arriving: Size, held: [Held], now: Moment) -> List<Int> {
  expired = bookings.make_room(held, arriving, now) else fail error.conflict(
    "A badge can have {bookings.max_per_zone} grants for one zone.",
    code: "too_many_grants",
  )

  expired.map(grant => grant.id)
}

fn delete_grant(admin: Admin, edit tx: Tx, id: Code, grant_id: Int) {
  grants = access.grants_to_change(admin, access.badge(id))
  tx.must_change("delete from {grants} where id = {grant_id}")
}

// `to` is optional here, so that an unknown badge's 404 comes first.
data Transfer is Json { to: Text? }
data Transferred is Json { moved: Int }

// This has to have every column but the badge, since a grant is moved by saving it again.
data WholeGrant is Row { zone: Text, grant: Held }

fn transfer(admin: Admin, edit tx: Tx, id: Code, asked: Transfer) -> Transferred {
  source = access.grants_to_change(admin, registered_badge(edit tx, id))
  to = error.check_field(
    "to",
    other_badge(edit tx, id, asked.to),
    "must be another registered badge",
  )
  target = access.grants_to_change(admin, access.badge(to))

  // In one order, or transfers that go opposite ways could deadlock.
  for badge in [id, to].sorted() { _ = locked_badge(admin, edit tx, badge) }

  now = Clock.now()
  var moving = tx.all<WholeGrant>("select * from {source} order by id")
  moving.retain(row => row.grant.period.state_at(now) is not :expired)
  replaced = room_for_all(moving, tx.all<WholeGrant>("select * from {target} order by id"), now)

  // A statement reaches only one badge's rows, so an update couldn't move them.
  tx.execute("delete from {target} where id = any({replaced})")
  tx.execute("delete from {source} where id = any({moving.map(row => row.grant.id)})")
  Transferred { moved: tx.insert_all(target, moving) }
}

fn other_badge(edit tx: Tx, than: Code, named: Str?) -> Code? {
  id = try Code.of(try named)
  _ = try tx.one<Text>("select id from {access.registration(access.badge(id))}")
  if id == than { none } else { id }
}

// Like `room_for`, at each zone. Fails too at the first grant that would overlap one that's held.
fn room_for_all(moving: [WholeGrant], held: [WholeGrant], now: Moment) -> List<Int> {
  // No grant that moves is ever current together with a held one that has its zone and schedule.
  claim if succeeds {
    every row in moving {
      every other in held {
        every at: Moment {
          not (other.zone == row.zone
            and other.grant.schedule == row.grant.schedule
            and dates.is_current(other.grant.period, at)
            and dates.is_current(row.grant.period, at))
        }
      }
    }
  }

  // The other badge only loses grants that have expired, and only at a zone where it gets one.
  claim if succeeds {
    every id in result { is_replaceable(id, moving, held, now) }
  }

  var held_at = Map<Text, List<Held>>()
  for i, row in held {
    invariant every done in held[..i] {
      held_at.get(done.zone) is some(grants) and grants.has(done.grant)
    }

    invariant every zone_id, grants in held_at {
      every grant in grants {
        any other in held { other.zone == zone_id and other.grant == grant }
      }
    }

    held_at.get_or_insert(row.zone, []).push(row.grant)
  }

  var replaced = List<Int>()
  for zone_id, arriving in moving.group_by(row => row.zone) {
    invariant every id in replaced { is_replaceable(id, moving, held, now) }

    replaced += room_for(arriving.size, held_at.get(zone_id) else [], now)
  }

  for row in moving {
    others = held_at.get(row.zone) else continue
    other = bookings.oldest_overlap(others, row.grant.schedule, row.grant.period) else continue
    state = other.period.state_at(now)
    fail error.conflict(
      "Grant {row.grant.id} overlaps the other badge's grant {other.id}, which is {state}.",
      code: "granted",
    )
  }

  replaced
}

spec fn is_replaceable(id: Int, moving: [WholeGrant], held: [WholeGrant], now: Moment) -> Bool {
  any other in held {
    other.grant.id == id
      and dates.has_ended(other.grant.period, now)
      and any row in moving { row.zone == other.zone }
  }
}

data NewRevocation is Json { note: Label }

// There's no quota here, since nothing may keep a badge from being revoked.
fn revoke(admin: Admin, edit tx: Tx, id: Code, new: NewRevocation) -> Created<Added> {
  revocations = access.revocations_to_change(admin, registered_badge(edit tx, id))
  Created(
    row.required(
      tx.execute_one<Added>("insert into {revocations} (note) values ({new.note}) returning id")
    )
  )
}

fn lift_revocation(admin: Admin, edit tx: Tx, id: Code, revocation_id: Int) {
  revocations = access.revocations_to_change(admin, access.badge(id))
  tx.must_change("delete from {revocations} where id = {revocation_id}")
}
