// The routes for badges, and the lookups that the routes for a badge's rules begin with.
import error
import json { Json }
import sql { Row }
import server/db { Page, Tx }
import server/http
import server/verbs { Verbs }
import ./access { Admin }
import ./database { Paging }
import ./grant_lists { ShownForBadge }
import ./names { Code, Label }

pub fn add_routes(edit router: http.Router<Text>) {
  router.read("GET /badges", list_badges)
  router.query("GET /badges/:id", show_badge)
  router.change("PUT /badges/:id", put_badge)
  router.change("DELETE /badges/:id", delete_badge)
}

data Listed is Json, Row { id: Text, holder: Text }

fn list_badges(admin: Admin, paging: Paging) -> Page<Listed> {
  db.page<Listed>(access.all_badges(admin), "id", paging.page())
}

data RevocationRow is Json, Row { id: Int, note: Text, created_at: Moment }

data BadgeWithRules is Json {
  id: Text,
  holder: Text,
  grants: List<ShownForBadge>,
  revocations: List<RevocationRow>,
}

fn show_badge(_: Admin, edit tx: Tx, id: Code) -> BadgeWithRules {
  badge = access.badge(id)
  found = error.found(tx.one<Listed>("select * from {access.registration(badge)}"))
  BadgeWithRules {
    id: found.id,
    holder: found.holder,
    grants: grant_lists.for_badge(edit tx, badge),
    revocations: tx.all<RevocationRow>("select * from {access.revocations(badge)} order by id"),
  }
}

data NewBadge is Json { holder: Label }

fn put_badge(admin: Admin, edit tx: Tx, id: Str, new: NewBadge) {
  registration = access.registration_to_change(admin, access.badge(names.checked_code(id)))
  tx.execute("""
    insert into {registration} (holder) values ({new.holder})
    on conflict (id) do update set holder = excluded.holder
    """)
}

// Its grants and revocations go with it.
fn delete_badge(admin: Admin, edit tx: Tx, id: Code) {
  tx.must_change("delete from {access.registration_to_change(admin, access.badge(id))} where true")
}

pub fn find_badge(edit tx: Tx, id: Code) -> access.Badge? {
  badge = access.badge(id)
  _ = try tx.one<Text>("select id from {access.registration(badge)}")
  badge
}

// Fails with 404 unless there's such a badge, so that a mistyped id doesn't pass for a change.
pub fn registered_badge(edit tx: Tx, id: Code) -> access.Badge {
  error.found(find_badge(edit tx, id))
}

// Like `registered_badge`, but a transaction that races this one for the badge has to run again. It
// then sees the other's grant, and isn't stopped or deadlocked by the constraint on overlaps.
pub fn locked_badge(admin: Admin, edit tx: Tx, id: Code) -> access.Badge {
  badge = access.badge(id)
  _ = error.found(
    tx.execute_one<Text>(
      "update {access.registration_to_change(admin, badge)} set holder = holder where true returning id"
    )
  )

  badge
}

// The reply to a new grant or revocation.
pub data Added is Json, Row { id: Int }
