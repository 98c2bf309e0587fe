// The routes for schedules. Each is a named list of weekly windows, which many grants can share.
import error
import json { Json }
import sql { Row }
import server/db { Page, Tx }
import server/http
import server/verbs { Verbs }
import ./access { Admin }
import ./names { Code }
import ./database { Paging }
import ./week { Window }

pub fn add_routes(edit router: http.Router<Text>) {
  router.read("GET /schedules", list_schedules)
  router.read("GET /schedules/:id", show_schedule)
  router.change("PUT /schedules/:id", put_schedule)
  router.change("DELETE /schedules/:id", delete_schedule)
}

pub data SavedSchedule is Json, Row { id: Text, windows: json.AsText<List<Window>> }

fn list_schedules(_: Admin, paging: Paging) -> Page<SavedSchedule> {
  db.page<SavedSchedule>(access.schedules(), "id", paging.page())
}

fn show_schedule(_: Admin, id: Code) -> SavedSchedule {
  error.found(db.find<SavedSchedule>(access.schedules(), id))
}

data NewSchedule is Json { windows: List<Window> }
  where windows.size <= 100, "can have at most 100 windows"

fn put_schedule(admin: Admin, edit tx: Tx, id: Str, new: NewSchedule) {
  code = names.checked_code(id)
  schedules = access.schedules_to_change(admin)
  tx.execute("""
    insert into {schedules} (id, windows) values ({code}, {json.AsText(new.windows)})
    on conflict (id) do update set windows = excluded.windows
    """)
}

fn delete_schedule(admin: Admin, edit tx: Tx, id: Code) {
  schedules = access.schedules_to_change(admin)
  tx.must_change("delete from {schedules} where id = {id}")
}
