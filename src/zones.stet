// The routes for zones, which are the places that badges enter.
import error
import json { Json }
import sql { Row }
import tzdata
import zone
import server/db { Page, Tx }
import server/http
import server/verbs { Verbs }
import ./access { Admin }
import ./names { Code }
import ./database { Paging }

pub fn add_routes(edit router: http.Router<Text>) {
  router.read("GET /zones", list_zones)
  router.change("PUT /zones/:id", put_zone)
  router.change("DELETE /zones/:id", delete_zone)
}

pub data Zone is Json, Row { id: Text, time_zone: Text }

pub fn clock_of(time_zone: Str) -> zone.Zone {
  tzdata.load(time_zone) else panic("a zone's time zone was checked when it was saved")
}

fn list_zones(_: Admin, paging: Paging) -> Page<Zone> {
  db.page<Zone>(access.zones(), "id", paging.page())
}

data ZoneSettings is Json { time_zone: Text }

fn put_zone(admin: Admin, edit tx: Tx, id: Str, new: ZoneSettings) {
  code = names.checked_code(id)
  _ = error.check_field(
    "time_zone",
    tzdata.load(new.time_zone),
    "must be a name such as Europe/Berlin",
  )
  zones = access.zones_to_change(admin)
  tx.execute("""
    insert into {zones} (id, time_zone) values ({code}, {new.time_zone})
    on conflict (id) do update set time_zone = excluded.time_zone
    """)
}

fn delete_zone(admin: Admin, edit tx: Tx, id: Code) {
  zones = access.zones_to_change(admin)
  tx.must_change("delete from {zones} where id = {id}")
}
