// The routes for guards' tablets. Each has one key, which works until the tablet is deleted.
import json { Json }
import sql { Row }
import server/account { Password }
import server/api_keys_sql
import server/auth
import server/db { Page, Tx }
import server/http { Request, Response }
import server/idempotency_sql
import server/members
import server/row
import server/verbs { Verbs }
import ./access { Admin }
import ./database { Paging, accounts }
import ./names { Label }

pub fn add_routes(edit router: http.Router<Text>) {
  router.read("GET /tablets", list_tablets)
  router.with(members.slow, group => group.write("POST /tablets", add_tablet))
  router.change("DELETE /tablets/:id", delete_tablet)
}

data Listed is Json, Row { id: Int, name: Text, added_by: Text }

fn list_tablets(admin: Admin, paging: Paging) -> Page<Listed> {
  db.page<Listed>(access.tablets(admin), "id", paging.page())
}

// A key outlasts the session that makes it, so this takes the administrator's password too.
data NewTablet is Json { name: Label, password: Password }

fn add_tablet(caller: access.KeyIssuer, request: Request, new: NewTablet) -> Response {
  members.confirm_caller(request, caller.session, new.password, accounts)
  idempotency_sql.write(request, caller.session, tx => {
    tablet = row.required(tx.execute_one<Listed>("""
      insert into {access.tablets_to_add(caller)} (name, added_by) values ({new.name}, {caller.session.id})
      returning *
      """))

    token = auth.new_prefixed_token("tablet_")
    options = api_keys_sql.Options { sessions: accounts.sessions() }
    rights = api_keys_sql.device_key_rights("{tablet.id}")
    _ = api_keys_sql.add(edit tx, caller.session, new.name, token, options, rights)
    http.json(201, json.encode(tablet)).with_token("key", token)
  })
}

fn delete_tablet(admin: Admin, edit tx: Tx, id: Int) {
  tx.must_change("delete from {access.tablets(admin)} where id = {id}")
  api_keys_sql.revoke_device_keys(edit tx, "{id}")
}
