// Tells guards' tablets whether a badge may enter a zone. Any number of copies can share the
// database. NOTES.md lists the rules that must always hold, and README.md says what checks each.

import cores
import net
import semaphore
import settings
import system
import server/auth
import server/config
import server/db { Db }
import server/http
import server/members
import server/session { Sessions }
import server/session_sql
import ./access
import ./admins
import ./badges
import ./database
import ./filling
import ./freshness { Cache, LogReads, Reads }
import ./grant_lists
import ./grants
import ./revocations
import ./rule_cache { RuleCache }
import ./scans
import ./schedules
import ./tablet_keys { KeyLookups }
import ./tablets
import ./transfers
import ./zones

// What's proved of the cache depends on these, since each function has claims about its calls.
claim never uses Cache.hear except [freshness.read_log]
claim never uses Cache.fill except [filling.fill]
claim never uses Cache.set_whole except [filling.fill_everything]
claim never uses Cache.add_key except [tablet_keys.sign_in]
claim never uses Cache.key_id except [tablet_keys.sign_in]
claim never uses Cache.answer except [scans.scan]
claim never uses Reads.begin except [freshness.read_log_when_wanted]
claim never uses Reads.end except [freshness.read_log_when_wanted]
claim never uses filling.fill except [filling.keep_filled]

// Nothing else may override the library's rule that an administrator can't touch an equal's
// account.
claim never uses members.allowed_by_app except [admins.permission_to_remove]

// Every other route is for administrators alone. So is the last of these, by `access.KeyIssuer`.
spec fn has_own_check(route: Str) -> Bool {
  route is "GET /clearance" | "GET /healthz" | "POST /login" | "POST /logout" | "PUT /password"
    | "POST /tablets"
}

fn add_routes(edit router: http.Router<Text>, read_log: concurrent fn()) {
  from read_log

  claim before http.Router.adds(_, route, _) { route.entry is :staff or has_own_check(route.text) }

  admins.add_routes(edit router)
  zones.add_routes(edit router)
  schedules.add_routes(edit router)
  badges.add_routes(edit router)
  grants.add_routes(edit router)
  grant_lists.add_routes(edit router)
  transfers.add_routes(edit router)
  revocations.add_routes(edit router)
  tablets.add_routes(edit router)
  scans.add_routes(edit router)
  router.health("/healthz", () => true)
  router.background(read_log)
  router.background(filling.keep_filled)
}

fn main() {
  system.private_file_modes()  // so that this machine's other users can't read what it saves
  host = settings.host("HOST") else "127.0.0.1"
  port = settings.port("PORT") else 8080
  http_config = http.Config {
    max_body: 65_536,
    staff_role: access.admin_role,

    // A busy core runs only a quarter of its share, and scans that are kept waiting for a turn need
    // another read of the log.
    max_running: 4096,
  }

  // Check the settings first, since a migration can't be undone.
  http_config.validate(host)
  session.bearer_only()

  // Signing a tablet in has a pool of its own, so that a cached answer never waits behind requests
  // that a lock is holding up.
  var for_tablets = open_database()
  for_tablets.set_max_connections(tablet_keys.pool_size)

  // allow(unused-provider): `for_tablets` is meant to keep the default pool.
  with Db = for_tablets,
      db.Pool = db.new_pool(),
      Cache = RuleCache.new(Clock.monotonic()),
      Reads = LogReads.new(),
      KeyLookups = semaphore.Semaphore.new(tablet_keys.max_lookups) {
    opened = prepare_database()
    cores.each(config.core_count(port), _ => {
      // allow(unused-provider): these two functions are meant to keep `for_tablets`.
      serve(host, port, http_config, opened, tablet_keys.sign_in, freshness.read_log_when_wanted)
    })
  }
}

// All but `sign_in_tablet` and `read_log` use `opened`.
inline fn serve(
  host: net.Host,
  port: net.Port,
  http_config: http.Config,
  opened: db.Database,
  sign_in_tablet: fn(http.SignInRequest) -> auth.SignIn<Text>,
  read_log: concurrent fn(),
) {
  with Db = opened, Sessions = session_sql.in_db() {
    http.serve(
      host,
      port,
      http_config,
      request => access.sign_in(request, sign_in_tablet),
      http.json_errors,
      router => add_routes(edit router, read_log),
      order: access.NoBodyInReads {},
    )
  }
}

fn prepare_database() -> db.Database {
  var opened = open_database()
  opened.migrate<database.Migrations>()
  with Db = opened {
    members.add_admin_from_env("ADMIN_NAME", "ADMIN_PASSWORD", database.accounts, access.chief_role)
  }

  opened
}

// Transactions behave as if they ran one at a time, across all copies of the server. So what a
// handler has checked is still true when it commits.
fn open_database() -> db.Database {
  access.allow_functions()
  db.open_from_settings(db.all_serializable(), plain: db.plain_of<database.Migrations>)
}
