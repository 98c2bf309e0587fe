// The tables. The tests check every statement in the program against them.
import server/api_keys_sql
import server/cached
import server/db
import server/idempotency_sql
import server/members
import server/members_sql
import server/owned
import server/session_sql

// The administrators' accounts. A session ends after 12 hours without a request.
pub const accounts: members_sql.Accounts = members_sql.Accounts {
  options: members.Options { idle_timeout: 12h },
}

// Reads a list's `after` and `limit` from the query string.
pub type Paging = owned.Wanted<100>

pub type Migrations {}

// At startup the server runs any of these that it hasn't run before. To change a table, add a step
// at the end, and never edit one that has run.
pub Migrations is db.Schema {
  steps = [
    // Another app has another id, so neither starts on the other's database.
    db.app_id("44021b0e3d60aa00"),
    idempotency_sql.create_table,
    members_sql.create_table,
    session_sql.create_table,
    db.step("create_zone", "create table zone (id text primary key, time_zone text not null)"),
    db.step(
      "create_schedule",
      "create table schedule (id text primary key, windows jsonb not null)",
    ),
    db.step("create_badge", "create table badge (id text primary key, holder text not null)"),

    // A zone or a schedule can't be deleted while a grant names it.
    db.step(
      "create_zone_grant",
      """
        create table zone_grant (
          id bigserial primary key,
          badge text not null references badge on delete cascade,
          zone text not null references zone,
          schedule text references schedule);
        create unique index granted_once on zone_grant (badge, zone, coalesce(schedule, ''));
        create index grant_by_zone on zone_grant (zone);
        create index grant_by_schedule on zone_grant (schedule)
        """,
    ),
    db.step(
      "create_revocation",
      """
        create table revocation (
          id bigserial primary key,
          badge text not null references badge on delete cascade,
          note text not null,
          created_at timestamptz not null default now());
        create index revocation_by_badge on revocation (badge, id)
        """,
    ),
    api_keys_sql.create_table,

    // `added_by` has no foreign key, since a tablet outlasts its administrator's account.
    db.step(
      "create_tablet",
      "create table tablet (id bigserial primary key, name text not null, added_by text not null)",
    ),
    cached.create_table,
  ]
}
