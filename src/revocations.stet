// The routes that revoke a badge, and lift a revocation.
import json { Json }
import server/db { Tx }
import server/http { Created }
import server/row
import server/verbs { Verbs }
import ./access { Admin }
import ./badges { Added, registered_badge }
import ./names { Code, Label }

pub fn add_routes(edit router: http.Router<Text>) {
  router.change("POST /badges/:id/revocations", revoke)
  router.change("DELETE /badges/:id/revocations/:revocation_id", lift_revocation)
}

data NewRevocation is Json { note: Label }

// There's no quota here, since nothing may keep a badge from being revoked.
fn revoke(admin: Admin, edit tx: Tx, id: Code, new: NewRevocation) -> Created<Added> {
  revocations = access.revocations_to_change(admin, registered_badge(edit tx, id))
  Created(
    row.required(
      tx.execute_one<Added>("insert into {revocations} (note) values ({new.note}) returning id")
    )
  )
}

fn lift_revocation(admin: Admin, edit tx: Tx, id: Code, revocation_id: Int) {
  revocations = access.revocations_to_change(admin, access.badge(id))
  tx.must_change("delete from {revocations} where id = {revocation_id}")
}
