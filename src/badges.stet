// The routes for badges, and for their grants and revocations.
import error
import json { Json }
import sql { Row }
import server/db { Page, Tx }
import server/http { Created }
import server/row
import server/verbs { Verbs }
import ./access { Admin }
import ./database { Paging }
import ./names { Code, Label }
import ./schedules { SavedSchedule }
import ./zones { Zone }

pub fn add_routes(edit router: http.Router<Text>) {
  router.read("GET /badges", list_badges)
  router.query("GET /badges/:id", show_badge)
  router.change("PUT /badges/:id", put_badge)
  router.change("DELETE /badges/:id", delete_badge)
  router.change("POST /badges/:id/grants", add_grant)
  router.change("DELETE /badges/:id/grants/:grant_id", delete_grant)
  router.change("POST /badges/:id/revocations", revoke)
  router.change("DELETE /badges/:id/revocations/:revocation_id", lift_revocation)
}

data Listed is Json, Row { id: Text, holder: Text }

fn list_badges(admin: Admin, paging: Paging) -> Page<Listed> {
  db.page<Listed>(access.all_badges(admin), "id", paging.page())
}

data GrantRow is Row { id: Int, zone: Text, schedule: Text? }
GrantRow is Json { writes_null = true }
data RevocationRow is Json, Row { id: Int, note: Text, created_at: Moment }

data BadgeWithRules is Json {
  id: Text,
  holder: Text,
  grants: List<GrantRow>,
  revocations: List<RevocationRow>,
}

fn show_badge(_: Admin, edit tx: Tx, id: Code) -> BadgeWithRules {
  badge = access.badge(id)
  found = error.found(tx.one<Listed>("select * from {access.registration(badge)}"))
  BadgeWithRules {
    id: found.id,
    holder: found.holder,
    grants: tx.all<GrantRow>("select * from {access.grants(badge)} order by id"),
    revocations: tx.all<RevocationRow>("select * from {access.revocations(badge)} order by id"),
  }
}

data NewBadge is Json { holder: Label }

fn put_badge(admin: Admin, edit tx: Tx, id: Str, new: NewBadge) {
  registration = access.registration_to_change(admin, access.badge(names.checked_code(id)))
  tx.execute("""
    insert into {registration} (holder) values ({new.holder})
    on conflict (id) do update set holder = excluded.holder
    """)
}

// Its grants and revocations go with it.
fn delete_badge(admin: Admin, edit tx: Tx, id: Code) {
  tx.must_change("delete from {access.registration_to_change(admin, access.badge(id))} where true")
}

// Fails with 404 unless there's such a badge, so that a mistyped id doesn't pass for a change.
fn registered_badge(edit tx: Tx, id: Code) -> access.Badge {
  badge = access.badge(id)
  _ = error.found(tx.one<Text>("select id from {access.registration(badge)}"))
  badge
}

data Added is Json, Row { id: Int }

// `schedule` has to be sent, so that nobody is let in at all hours because it was forgotten.
data NewGrant is Json { zone: Code, schedule: Code?? }

// This bounds the work of one scan.
const max_grants_per_zone = 20

fn add_grant(admin: Admin, edit tx: Tx, id: Code, new: NewGrant) -> Created<Added> {
  badge = registered_badge(edit tx, id)
  schedule = error.check_field("schedule", new.schedule, "is needed, or null for all hours")
  _ = error.check_field("zone", tx.find<Zone>(access.zones(), new.zone), "doesn't exist")
  if schedule is some(name) {
    _ = error.check_field(
      "schedule",
      tx.find<SavedSchedule>(access.schedules(), name),
      "doesn't exist",
    )
  }

  grants = access.grants_to_change(admin, badge)
  held = tx.all<Text?>("select schedule from {grants} where zone = {new.zone}")
  if held.has(schedule) {
    fail error.conflict("The badge has that grant already.", code: "granted")
  }

  if held.size >= max_grants_per_zone {
    fail error.conflict(
      "A badge can have {max_grants_per_zone} grants for one zone.",
      code: "too_many_grants",
    )
  }

  Created(
    row.required(
      tx.execute_one<Added>(
        "insert into {grants} (zone, schedule) values ({new.zone}, {schedule}) returning id"
      )
    )
  )
}

fn delete_grant(admin: Admin, edit tx: Tx, id: Code, grant_id: Int) {
  grants = access.grants_to_change(admin, access.badge(id))
  tx.must_change("delete from {grants} where id = {grant_id}")
}

data NewRevocation is Json { note: Label }

// There's no quota here, since nothing may keep a badge from being revoked.
fn revoke(admin: Admin, edit tx: Tx, id: Code, new: NewRevocation) -> Created<Added> {
  revocations = access.revocations_to_change(admin, registered_badge(edit tx, id))
  Created(
    row.required(
      tx.execute_one<Added>("insert into {revocations} (note) values ({new.note}) returning id")
    )
  )
}

fn lift_revocation(admin: Admin, edit tx: Tx, id: Code, revocation_id: Int) {
  revocations = access.revocations_to_change(admin, access.badge(id))
  tx.must_change("delete from {revocations} where id = {revocation_id}")
}
