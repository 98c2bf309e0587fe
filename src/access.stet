// Who is calling, and which rows they may reach.
import server/auth
import server/http
import server/members_sql
import server/verbs
import ./database { accounts }

// Each role includes those below it. The chief also manages the other administrators' accounts.
pub const admin_role = 1
pub const chief_role = 2

pub type Admin = http.Staff<Text>
pub check Chief { pub admin: Admin }

pub Chief is verbs.Caller<Text> {
  checks = ["chief"]
  role = chief_role
  fn admit(take by: Admin, _given: (), edit _tx: verbs.NoDatabase) -> Chief { Chief { admin: by } }
}

pub fn sign_in(request: http.SignInRequest) -> auth.SignIn<Text> {
  members_sql.identify_caller(request, accounts)
}
