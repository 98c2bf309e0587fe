// The routes for administrators' accounts.
import json { Json }
import server/account { Password }
import server/db { Tx }
import server/http { Anyone, NoLimit, Request, Response, SignedIn }
import server/members { Member }
import server/members_sql
import server/verbs { Verbs }
import ./access { Admin, Chief }
import ./database { accounts }

pub fn add_routes(edit router: http.Router<Text>) {
  router.write("POST /logout", log_out)
  router.read("GET /admins", list_admins)
  router.change("DELETE /admins/:id", remove_admin)

  // These hash a password, so they get a longer time limit.
  router.with(members.slow, group => {
    group.write("POST /login", log_in)
    group.write("PUT /password", change_password)
    group.change_after("POST /admins", hash_password, add_admin)
  })
}

// server/members slows down a guesser itself.
fn log_in(_: Anyone<NoLimit>, request: Request) -> Response {
  members.log_in_by_name(request, accounts)
}

fn log_out(caller: SignedIn<Text>, request: Request) -> Response {
  members.log_out(request, caller, accounts)
}

data PasswordChange is Json { old_password: Password, new_password: Password }

// This ends all of the caller's sessions, and replies with a new one.
fn change_password(caller: SignedIn<Text>, request: Request, change: PasswordChange) -> Response {
  members.new_password(
    request,
    caller,
    change.old_password,
    change.new_password,
    accounts,
    (_, member) => { member.to_response() },
  )
}

data Admins is Json { items: List<Member> }

fn list_admins(_: Admin) -> Admins { Admins { items: members_sql.list().items } }

data NewAdmin is Json { name: Text, password: Text }
data HashedAdmin { name: Text, password: members.PasswordHash }

// Hashing is slow, so it's done before the transaction.
fn hash_password(_: Chief, take _key: http.CallKey, new: NewAdmin) -> HashedAdmin {
  HashedAdmin { name: new.name, password: members.hash_password(new.password, accounts) }
}

fn add_admin(chief: Chief, edit tx: Tx, new: HashedAdmin) -> Response {
  added = members.add_account(edit tx, new.name, new.password, accounts)
  members.set_role(edit tx, added.id, access.admin_role, members.as_staff(chief.admin), accounts)
  Member { ..added.to_member(), role: access.admin_role }.to_response(201)
}

fn remove_admin(chief: Chief, edit tx: Tx, id: Str) {
  chiefs = tx.all<Text>("select id from {access.chiefs(chief)} order by number")
  members.remove_account(edit tx, id, permission_to_remove(id, chief, chiefs), accounts)
}

// `as_staff` covers everyone who isn't a chief. `chiefs` are in the order that they were added.
fn permission_to_remove(id: Str, by: Chief, chiefs: [Text]) -> members.Permission {
  // That's only passed over for a chief who came first, so never for the caller or a successor.
  claim before members.allowed_by_app {
    any at, earlier in chiefs { earlier == id and not chiefs[..=at].has(by.admin.id) }
  }

  if chiefs.find(by.admin.id) is some(own_place) and chiefs[..own_place].has(id) {
    members.allowed_by_app()
  } else {
    members.as_staff(by.admin)
  }
}
