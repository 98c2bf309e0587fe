// What the tests of the whole server share. Each of those is a scene, which runs the real server
// beside an empty database, on a simulated network and clock. The clock starts on Monday
// 2027-03-01, just after 09:00 UTC.
//
// A helper whose name begins with `try_` returns its reply, whatever the status.
import json { Json }
import sql
import server/db { Schema }
import server/scenarios { Reply, TestClient, anonymous, as_user, move_clock, wait }
import server/test_db
import ./database
import ./dates { clock_of, utc }
import ./main
import ./week { Window, window }

// ## Scenes

const chief_settings: [Str] = ["ADMIN_NAME=chief", "ADMIN_PASSWORD=chief's password"]

pub fn with_server(scene: fn()) {
  test_db.run(main.main, database.Migrations.steps, settings: chief_settings, scene)
}

// Each earlier build had the migrations before the first one that has this SQL.
pub table EarlierBuild | lacks: Str {
  before_dates         | "add column valid_from"
  before_several_sites | "create or replace function note_change"
}

// The server starts on a database that the earlier build has migrated, and that has these rows.
pub fn with_upgrade_from(build: EarlierBuild, inserts: [Sql], scene: fn()) {
  steps = database.Migrations.steps
  count = steps.find_where(step => step.statement().with_placeholders().contains(build.lacks))
    else panic("no migration is ever edited")
  test_db.run(main.main, steps[..count], settings: chief_settings, inserts: inserts, scene)
}

// Gives the scene an administrator and a tablet, and registers these badges. The zones "lobby" and
// "lab" are in Berlin, where it's just after 10:00. The schedule "nights" is Monday to Friday from
// 22:00 to 06:00.
pub fn with_site(badges: [Str] = ["b1"], scene: fn(TestClient, TestClient)) {
  with_server(() => {
    admin = chief()
    for zone in ["lobby", "lab"] { set_zone(admin, zone, "Europe/Berlin") }
    set_schedule(admin, "nights", [window([:mon, :tue, :wed, :thu, :fri], "22:00", "06:00")])
    for badge in badges { register(admin, badge) }
    scene(admin, new_tablet(admin).1)
  })
}

// The cache's lifetime goes by another clock, so it's kept. An administrator's session may end.
pub fn set_clock(date: Str) {
  move_clock(dates.read(date, clock_of("Europe/Berlin")) - Clock.now())
}

// Unlike `set_clock`, this lets the time pass.
pub fn wait_until(date: Str) { wait(utc(date) - Clock.now()) }

pub fn edit_by_hand(statement: sql.Statement) {
  with db.Pool = db.new_pool(), db.Db = test_db.of_scene() { _ = db.execute(statement) }
}

// Runs `meanwhile`, for under 3 s, while another transaction keeps the locks that `statement`
// takes.
pub fn with_locks_of(statement: sql.Statement, meanwhile: fn()) {
  with db.Pool = db.new_pool(), db.Db = test_db.of_scene() {
    db.transaction_no_retry(tx => {
      _ = tx.execute_and_count("set local idle_in_transaction_session_timeout = 0")
      _ = tx.execute_and_count("set constraints all immediate")
      _ = tx.execute_and_count(statement)
      meanwhile()
    })
  }
}

// ## Administrators and tablets

pub fn login(name: Str, password: Str) -> Text {
  json.object().put("name", name).put("password", password).finish()
}

pub fn try_password(name: Str, password: Str) -> Reply {
  anonymous().post("/login", login(name, password))
}

pub fn log_in_as(name: Str, password: Str) -> TestClient {
  as_user(name).with_login(try_password(name, password))
}

pub fn chief() -> TestClient { log_in_as("chief", "chief's password") }

// Sets the clock, and returns a new session, since the last one may have ended.
pub fn admin_at(date: Str) -> TestClient {
  set_clock(date)
  chief()
}

// Returns the new administrator's id, and a client who is logged in as them.
pub fn new_admin(name: Str) -> (Text, TestClient) {
  id = chief().post("/admins", login(name, "{name}'s password")).text_at("id")
  (id, log_in_as(name, "{name}'s password"))
}

pub fn try_tablet(admin: TestClient, password: Str) -> Reply {
  admin.post("/tablets", json.object().put("name", "front door").put("password", password).finish())
}

// Returns the new tablet's id, and a client that has its key.
pub fn new_tablet(admin: TestClient) -> (Int, TestClient) {
  added = try_tablet(admin, "{admin.name}'s password")
  client = as_user("tablet").with_header("authorization", "Bearer {added.text_at("key")}")
  (added.int_at("id"), client)
}

// ## Changing the rules
// `grant`, `visit` and `revoke_badge` return the new rule's id.

pub fn set_zone(admin: TestClient, id: Str, time_zone: Str = "UTC") {
  body = json.object().put("time_zone", time_zone).finish()
  expect admin.put("/zones/{id}", body).status() == 204
}

pub fn try_schedule(admin: TestClient, id: Str, windows: [Window]) -> Reply {
  admin.put("/schedules/{id}", json.object().put("windows", windows).finish())
}

pub fn set_schedule(admin: TestClient, id: Str, windows: [Window]) {
  expect try_schedule(admin, id, windows).status() == 204
}

pub fn register(admin: TestClient, badge: Str) {
  expect admin.put("/badges/{badge}", `{"holder":"Ada"}`).status() == 204
}

// A null schedule is sent, and a missing date isn't.
data Booking is Json { zone: Text, schedule: Text??, from: Text?, until: Text? }

pub fn try_grant(
  admin: TestClient,
  badge: Str,
  zone: Str,
  schedule: Str? = none,
  from: Str? = none,
  until: Str? = none,
) -> Reply {
  body = Booking { zone, schedule: some(schedule), from, until }
  admin.post("/badges/{badge}/grants", json.encode(body))
}

pub fn grant(admin: TestClient, badge: Str, zone: Str, schedule: Str? = none) -> Int {
  try_grant(admin, badge, zone, schedule).int_at("id")
}

// Books 09:00 to 17:00 on a day of March 2027.
pub fn try_visit(admin: TestClient, badge: Str, day: Int, zone: Str = "lobby") -> Reply {
  date = "2027-03-{day.zero_pad(2)}"
  try_grant(admin, badge, zone, from: "{date}T09:00", until: "{date}T17:00")
}

pub fn visit(admin: TestClient, badge: Str, day: Int, zone: Str = "lobby") -> Int {
  try_visit(admin, badge, day, zone).int_at("id")
}

pub fn revoke_badge(admin: TestClient, badge: Str) -> Int {
  admin.post("/badges/{badge}/revocations", `{"note":"lost"}`).int_at("id")
}

pub fn try_transfer(admin: TestClient, from: Str, to: Str) -> Reply {
  admin.post("/badges/{from}/transfer", json.object().put("to", to).finish())
}

// ## Scanning

// If `at` is given, the clock is first set to that date, as by `set_clock`.
pub fn try_scan(
  tablet: TestClient,
  badge: Str = "b1",
  zone: Str = "lobby",
  at: Str? = none,
) -> Reply {
  if at is some(date) { set_clock(date) }
  tablet.get("/clearance?badge={badge}&zone={zone}")
}

// Returns the kind of rule that decides a scan.
pub fn decided_by(
  tablet: TestClient,
  badge: Str = "b1",
  zone: Str = "lobby",
  at: Str? = none,
) -> Text {
  reply = try_scan(tablet, badge, zone, at)
  kind = reply.text_at("rule.kind")
  expect reply.json_at("allowed") == "{kind == "grant"}"
  kind
}

// Like `decided_by`, but scans again once the cache has been filled, and expects the same answer.
pub fn decided_twice(tablet: TestClient, badge: Str = "b1", zone: Str = "lobby") -> Text {
  first = try_scan(tablet, badge, zone).body
  wait(2s)
  expect try_scan(tablet, badge, zone).body == first
  decided_by(tablet, badge, zone)
}

// ## Reading replies

pub fn expect_bad(field: Str, reply: Reply) {
  expect reply.status() == 400 and reply.text_at("field") == field
}

// Returns "done", or "moved" and a transfer's count, or the code with which a change was refused
// for a conflict.
pub fn outcome(reply: Reply) -> Text {
  if reply.status() is 201 | 204 { return "done" }
  if reply.status() == 200 { return "moved {reply.int_at("moved")}" }
  expect reply.status() == 409
  reply.text_at("code")
}

// Returns the words with which a change was refused for an overlap.
pub fn refusal(reply: Reply) -> Text {
  expect outcome(reply) == "granted"
  reply.text_at("error")
}

// Returns this field of each item in a list.
pub fn listed(page: Reply, field: Str) -> List<Text> {
  List.filled_by(page.int_at("items.size"), i => page.text_at("items.{i}.{field}"))
}

pub fn grant_ids(admin: TestClient, badge: Str = "b1") -> List<Int> {
  shown = admin.get("/badges/{badge}")
  List.filled_by(shown.int_at("grants.size"), i => shown.int_at("grants.{i}.id"))
}

pub fn saved_grants() -> List<List<Text?>> { test_db.rows("select * from zone_grant order by id") }
