// The routes that book a grant, change its dates and delete it.
import error
import json { Json }
import sql { Row }
import server/db { Tx }
import server/http { Created }
import server/row
import server/verbs { Verbs }
import ./access { Admin }
import ./badges { Added, locked_badge }
import ./grant_checks { refuse_overlap, room_for }
import ./dates { Period }
import ./names { Code }
import ./saved_grant { SavedGrant }
import ./schedules { SavedSchedule }
import ./zones { Zone }

pub fn add_routes(edit router: http.Router<Text>) {
  router.change("POST /badges/:id/grants", add_grant)
  router.change("PATCH /badges/:id/grants/:grant_id", change_dates)
  router.change("DELETE /badges/:id/grants/:grant_id", delete_grant)
}

// `schedule` has to be sent, so that nobody is let in at all hours because it was forgotten.
data NewGrant is Json { zone: Code, schedule: Code??, from: Text?, until: Text? }

fn add_grant(admin: Admin, edit tx: Tx, id: Code, new: NewGrant) -> Created<Added> {
  badge = locked_badge(admin, edit tx, id)
  schedule = error.check_field("schedule", new.schedule, "is needed, or null for all hours")
  door = error.check_field("zone", tx.find<Zone>(access.zones(), new.zone), "doesn't exist")
  if schedule is some(name) {
    _ = error.check_field(
      "schedule",
      tx.find<SavedSchedule>(access.schedules(), name),
      "doesn't exist",
    )
  }

  period = checked_period(
    checked_date("from", new.from, door.time_zone),
    checked_date("until", new.until, door.time_zone),
  )

  grants = access.grants_to_change(admin, badge)
  held = tx.all<SavedGrant>("select * from {grants} where zone = {new.zone} order by id")
  now = Clock.now()
  refuse_overlap(held, schedule, period, now)
  for expired in room_for(1, held, now) {
    tx.must_change("delete from {grants} where id = {expired}")
  }

  Created(row.required(tx.execute_one<Added>("""
    insert into {grants} (zone, schedule, valid_from, valid_until)
    values ({new.zone}, {schedule}, {period.from}, {period.until}) returning id
    """)))
}

// A grant's dates are read and written by the clock at its door.
pub data GrantWithTimeZone is Row { grant: SavedGrant, time_zone: Text }

pub fn with_time_zones(badge: access.Badge) -> sql.Rows<GrantWithTimeZone> {
  """
    select g.id, g.zone, z.time_zone, g.schedule, g.valid_from, g.valid_until
    from {access.grants(badge)} g join {access.zones()} z on z.id = g.zone
    """
}

// A field that's missing stays as it is, and null removes that bound.
data NewDates is Json { from: Text??, until: Text?? }

fn change_dates(admin: Admin, edit tx: Tx, id: Code, grant_id: Int, new: NewDates) {
  badge = locked_badge(admin, edit tx, id)
  GrantWithTimeZone { grant, time_zone } =
    error.found(tx.find<GrantWithTimeZone>(with_time_zones(badge), grant_id))
  from = new.from.map(text => checked_date("from", text, time_zone)) else grant.period.from
  until = new.until.map(text => checked_date("until", text, time_zone)) else grant.period.until
  period = if new.until is none {
    error.check_field("from", Period.between(from, until), "must be earlier than until")
  } else {
    checked_period(from, until)
  }

  grants = access.grants_to_change(admin, badge)
  others =
    tx.all<SavedGrant>("select * from {grants} where zone = {grant.zone} and id <> {grant_id}")
  refuse_overlap(others, grant.schedule, period, Clock.now())
  tx.must_change("""
    update {grants} set valid_from = {period.from}, valid_until = {period.until} where id = {grant_id}
    """)
}

fn checked_date(field: Str, text: Str?, time_zone: Str) -> Moment? {
  dates.read(try text, zones.clock_of(time_zone)) catch bad {
    error.check_field<Moment>(field, none, bad.message)
  }
}

fn checked_period(from: Moment?, until: Moment?) -> Period {
  error.check_field("until", Period.between(from, until), "must be later than from")
}

fn delete_grant(admin: Admin, edit tx: Tx, id: Code, grant_id: Int) {
  grants = access.grants_to_change(admin, access.badge(id))
  tx.must_change("delete from {grants} where id = {grant_id}")
}
