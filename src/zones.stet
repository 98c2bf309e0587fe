// The routes for zones, which are the places that badges enter.
import error
import json { Json }
import sql { Row }
import tzdata
import zone
import server/db { Page, Tx }
import server/http
import server/verbs { Verbs }
import ./access { Admin }
import ./dates { Period, State }
import ./names { Code }
import ./database { Paging }

pub fn add_routes(edit router: http.Router<Text>) {
  router.read("GET /zones", list_zones)
  router.change("PUT /zones/:id", put_zone)
  router.change("DELETE /zones/:id", delete_zone)
  router.query("GET /zones/:id/grants", list_grants)
}

pub data Zone is Json, Row { id: Text, time_zone: Text }

pub fn clock_of(time_zone: Str) -> zone.Zone {
  tzdata.load(time_zone) else panic("a zone's time zone was checked when it was saved")
}

fn list_zones(_: Admin, paging: Paging) -> Page<Zone> {
  db.page<Zone>(access.zones(), "id", paging.page())
}

data ZoneSettings is Json { time_zone: Text }

fn put_zone(admin: Admin, edit tx: Tx, id: Str, new: ZoneSettings) {
  code = names.checked_code(id)
  _ = error.check_field(
    "time_zone",
    tzdata.load(new.time_zone),
    "must be a name such as Europe/Berlin",
  )
  zones = access.zones_to_change(admin)
  tx.execute("""
    insert into {zones} (id, time_zone) values ({code}, {new.time_zone})
    on conflict (id) do update set time_zone = excluded.time_zone
    """)
}

fn delete_zone(admin: Admin, edit tx: Tx, id: Code) {
  zones = access.zones_to_change(admin)
  tx.must_change("delete from {zones} where id = {id}")
}

// ## A zone's grants

data GrantFilter is http.Query { state: State? }

data ZoneGrantRow is Row {
  id: Int,
  badge: Text,
  holder: Text,
  is_revoked: Bool,
  schedule: Text?,
  period: Period,
}

data ListedGrant {
  id: Int,
  badge: Text,
  holder: Text,
  revoked: Bool,
  schedule: Text?,
  from: Text?,
  until: Text?,
  state: State,
}

ListedGrant is Json { writes_null = true }

fn list_grants(
  admin: Admin,
  edit tx: Tx,
  id: Code,
  filter: GrantFilter,
  paging: Paging,
) -> Page<ListedGrant> {
  at_door = clock_of(error.found(tx.find<Zone>(access.zones(), id)).time_zone)
  var rows: sql.Rows<ZoneGrantRow> = """
    select g.id, g.badge, b.holder, g.schedule, g.valid_from, g.valid_until,
      exists (select 1 from {access.all_revocations(admin)} r where r.badge = g.badge) as is_revoked
    from {access.all_grants(admin)} g join {access.all_badges(admin)} b on b.id = g.badge
    where g.zone = {id}
    """

  // This is `Period.state_at` in SQL, by the server's clock as a scan is.
  now = Clock.now()
  if filter.state is some(state) {
    rows = rows.where(match state {
      :upcoming => "valid_from > {now}"
      :current => "(valid_from > {now} or valid_until <= {now}) is not true"
      :expired => "valid_until <= {now}"
    })
  }

  page = tx.page<ZoneGrantRow>(rows, "id", paging.page())
  items = page.items.map(row => ListedGrant {
    id: row.id,
    badge: row.badge,
    holder: row.holder,
    revoked: row.is_revoked,
    schedule: row.schedule,
    from: row.period.from.map(date => dates.written(date, at_door)),
    until: row.period.until.map(date => dates.written(date, at_door)),
    state: row.period.state_at(now),
  })

  Page { items, next: page.next }
}
