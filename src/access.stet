// Who is calling, and which rows they may reach. A statement takes each table from one of these
// functions, so a handler can't change a rule without an administrator.
import sql
import server/auth
import server/http
import server/members_sql
import server/tables
import server/verbs
import ./database { accounts }
import ./schedules { SavedSchedule }
import ./zones { Zone }

// Each role includes those below it. The chief also manages the other administrators' accounts.
pub const admin_role = 1
pub const chief_role = 2

pub type Admin = http.Staff<Text>
pub check Chief { pub admin: Admin }

pub Chief is verbs.Caller<Text> {
  checks = ["chief"]
  role = chief_role
  fn admit(take by: Admin, _given: (), edit _tx: verbs.NoDatabase) -> Chief { Chief { admin: by } }
}

pub fn sign_in(request: http.SignInRequest) -> auth.SignIn<Text> {
  members_sql.identify_caller(request, accounts)
}

// ## Zones and schedules, which all badges share

pub type Zones {}

Zones is tables.Unowned {
  name = "zone"
  Public = Zone
}

pub fn zones() -> sql.Rows<Zone> { Zones.readable() }

pub fn zones_to_change(admin: Admin) -> sql.Writable<Zones, sql.Everyone> {
  Zones.whole().for_staff(admin)
}

pub type Schedules {}

Schedules is tables.Unowned {
  name = "schedule"
  Public = SavedSchedule
}

pub fn schedules() -> sql.Rows<SavedSchedule> { Schedules.readable() }

pub fn schedules_to_change(admin: Admin) -> sql.Writable<Schedules, sql.Everyone> {
  Schedules.whole().for_staff(admin)
}
