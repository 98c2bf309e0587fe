// The route that moves a badge's grants to its replacement.
import error
import json { Json }
import server/db { Tx }
import server/http
import server/verbs { Verbs }
import ./access { Admin }
import ./badges { find_badge, locked_badge, registered_badge }
import ./grant_checks { check_transfer }
import ./names { Code }
import ./saved_grant { SavedGrant }

pub fn add_routes(edit router: http.Router<Text>) {
  router.change("POST /badges/:id/transfer", transfer)
}

// `to` is optional here, so that an unknown badge's 404 comes first.
data Transfer is Json { to: Text? }
data Transferred is Json { moved: Int }

fn transfer(admin: Admin, edit tx: Tx, id: Code, asked: Transfer) -> Transferred {
  source = access.grants_to_change(admin, registered_badge(edit tx, id))
  to = error.check_field(
    "to",
    other_badge(edit tx, id, asked.to),
    "must be another registered badge",
  )
  target = access.grants_to_change(admin, access.badge(to))

  // In one order, or transfers that go opposite ways could deadlock.
  for badge in [id, to].sorted() { _ = locked_badge(admin, edit tx, badge) }

  now = Clock.now()
  var moving = tx.all<SavedGrant>("select * from {source} order by id")
  moving.retain(grant => grant.period.state_at(now) is not :expired)
  replaced = check_transfer(moving, tx.all<SavedGrant>("select * from {target} order by id"), now)

  // A statement reaches only one badge's rows, so an update couldn't move them.
  tx.execute("delete from {target} where id = any({replaced})")
  tx.execute("delete from {source} where id = any({moving.map(grant => grant.id)})")
  Transferred { moved: tx.insert_all(target, moving) }
}

fn other_badge(edit tx: Tx, than: Code, named: Str?) -> Code? {
  id = try Code.of(try named)
  _ = try find_badge(edit tx, id)
  if id == than { none } else { id }
}
