// Who is calling, and which rows they may reach. A statement takes each table from one of these
// functions, so a handler can't change a rule without an administrator.
import error
import sql
import server/auth
import server/http
import server/members_sql
import server/owned
import server/tables
import server/verbs
import ./changes { Change }
import ./database { accounts }
import ./filling { BadgeId, GrantToCache, RevocationToCache }
import ./names { Code }
import ./schedules { SavedSchedule }
import ./zones { Zone }

// Each role includes those below it. The chief also manages the other administrators' accounts.
pub const admin_role = 1
pub const chief_role = 2

pub type Admin = http.Staff<Text>
pub check Chief { pub admin: Admin }

pub Chief is verbs.Caller<Text> {
  checks = ["chief"]
  role = chief_role
  fn admit(take by: Admin, _given: (), edit _tx: verbs.NoDatabase) -> Chief { Chief { admin: by } }
}

// An administrator, with the session that the library asks for when it makes a key.
pub check KeyIssuer { pub session: http.SignedIn<Text> }

pub KeyIssuer is verbs.Caller<Text> {
  checks = ["admin"]
  role = admin_role
  fn admit(take by: http.SignedIn<Text>, _given: (), edit _tx: verbs.NoDatabase) -> KeyIssuer {
    KeyIssuer { session: by }
  }
}

// A token is a session's or a tablet's, so the path only decides which is tried first.
pub fn sign_in(
  request: http.SignInRequest,
  as_tablet: fn(http.SignInRequest) -> auth.SignIn<Text>,
) -> auth.SignIn<Text> {
  is_scan = request.without_body().path == "/clearance"
  first = if is_scan { as_tablet(request) } else { members_sql.identify_caller(request, accounts) }

  if first is not :unknown { return first }
  if is_scan { members_sql.identify_caller(request, accounts) } else { as_tablet(request) }
}

// A caller is signed in before their body is read, and only a write checks them again. So by
// holding back a body, a read could outlast its caller's access, and a scan could miss a change.
pub data NoBodyInReads {}

pub NoBodyInReads is http.Order<Text> {
  fn answer(self, edit arrived: http.Arrived<Text>, steps: http.OrderSteps<Text>) -> http.Response {
    if arrived.request().method is "GET" | "HEAD" and arrived.request().has_body() {
      fail error.bad_request("A GET or a HEAD can't have a body.")
    }

    http.UsualOrder {}.answer(edit arrived, steps)
  }
}

// The order of the chiefs, which only the database's trigger writes.
pub type Chiefs {}
Chiefs is tables.Shared { name = "chief" }

pub fn chiefs(_: Chief) -> sql.Rows<Chiefs> { Chiefs.rows().read_only() }

// ## Zones and schedules, which all badges share

pub type Zones {}

Zones is tables.Unowned {
  name = "zone"
  Public = Zone
}

pub fn zones() -> sql.Rows<Zone> { Zones.readable() }

pub fn zones_to_change(admin: Admin) -> sql.Writable<Zones, sql.Everyone> {
  Zones.whole().for_staff(admin)
}

pub type Schedules {}

Schedules is tables.Unowned {
  name = "schedule"
  Public = SavedSchedule
}

pub fn schedules() -> sql.Rows<SavedSchedule> { Schedules.readable() }

pub fn schedules_to_change(admin: Admin) -> sql.Writable<Schedules, sql.Everyone> {
  Schedules.whole().for_staff(admin)
}

// ## A badge's own rows
// The library treats each badge as a tenant, so a statement reaches only that badge's rows.

pub type BadgeKind {}
pub BadgeKind is auth.TenantKind { name = "badge" }
pub type Badge = owned.TenantOf<BadgeKind>

// A badge has no members, and whoever may look at one badge may look at all. So unlike other
// tenants, it's named by the request. It needn't be registered.
pub fn badge(id: Code) -> Badge { owned.any_tenant<BadgeKind>(id) }

pub type Badges {}

Badges is tables.OfTenant {
  Tenant = BadgeKind
  name = "badge"
  tenant_column = "id"
}

pub fn all_badges(admin: Admin) -> sql.Rows<Badges> { Badges.whole().for_staff(admin).read_only() }
pub fn registration(of: Badge) -> sql.Rows<Badges> { Badges.readable(of) }

pub fn registration_to_change(_: Admin, of: Badge) -> sql.Writable<Badges> { Badges.writable(of) }

pub type Grants {}

Grants is tables.OfTenant {
  Tenant = BadgeKind
  name = "zone_grant"
  tenant_column = "badge"
}

pub fn all_grants(admin: Admin) -> sql.Rows<Grants> { Grants.whole().for_staff(admin).read_only() }
pub fn grants(of: Badge) -> sql.Rows<Grants> { Grants.readable(of) }
pub fn grants_to_change(_: Admin, of: Badge) -> sql.Writable<Grants> { Grants.writable(of) }

pub type Revocations {}

Revocations is tables.OfTenant {
  Tenant = BadgeKind
  name = "revocation"
  tenant_column = "badge"
}

pub fn all_revocations(admin: Admin) -> sql.Rows<Revocations> {
  Revocations.whole().for_staff(admin).read_only()
}

pub fn revocations(of: Badge) -> sql.Rows<Revocations> { Revocations.readable(of) }

pub fn revocations_to_change(_: Admin, of: Badge) -> sql.Writable<Revocations> {
  Revocations.writable(of)
}

// ## Tablets

pub type Tablets {}
Tablets is tables.Shared { name = "tablet" }

pub fn tablets(_: Admin) -> sql.Writable<Tablets, sql.Everyone> { Tablets.rows() }
pub fn tablets_to_add(_: KeyIssuer) -> sql.Writable<Tablets, sql.Everyone> { Tablets.rows() }

// ## The database's own functions

// These read only Postgres's catalog and settings, and whether there's a key with a given hash.
pub const functions = tables.views_and_functions(["log_edition", "require_writable", "is_live_key"])

// The library can't see which rows those reach, so it only lets a statement call them if main
// reaches this opt-out. It does nothing at run time.
pub fn allow_functions() { tables.any_views_and_functions() }

// ## What scans depend on
// Rows whose name ends in `_for_scans` make their whole statement fail on a read-only database.
// Each read of the rules or the log for a scan or the cache takes some, and is sent by
// writable.stet.

pub fn zones_for_scans() -> sql.Rows<Zone> { zones().where("require_writable()") }
pub fn schedules_for_scans() -> sql.Rows<SavedSchedule> { schedules().where("require_writable()") }

// The cache reads many badges' rows at once, and only the columns that decide a scan.
pub fn badges_for_scans() -> sql.Rows<BadgeId> {
  Badges.whole().any_owner_read("require_writable()")
}

pub fn grants_for_scans() -> sql.Rows<GrantToCache> {
  Grants.whole().any_owner_read("require_writable()")
}

pub fn revocations_for_scans() -> sql.Rows<RevocationToCache> {
  Revocations.whole().any_owner_read("require_writable()")
}

// The log of changes, which only the database's triggers write.
pub type Changes {}

Changes is tables.Unowned {
  name = "rule_change"
  Public = Change
}

pub fn changes_for_scans() -> sql.Rows<Change> { Changes.readable().where("require_writable()") }
