// The tables. The tests check every statement in the program against them.
import server/api_keys_sql
import server/cached
import server/db
import server/idempotency_sql
import server/members
import server/members_sql
import server/owned
import server/session_sql
import ./access

// The administrators' accounts. A session ends after 12 hours without a request.
pub const accounts: members_sql.Accounts = members_sql.Accounts {
  options: members.Options { idle_timeout: 12h },
}

// Reads a list's `after` and `limit` from the query string.
pub type Paging = owned.Wanted<100>

pub type Migrations {}

// At startup the server runs any of these that it hasn't run before. To change a table, add a step
// at the end, and never edit one that has run.
pub Migrations is db.Schema {
  plain = access.functions
  steps = [
    // Another app has another id, so neither starts on the other's database.
    db.app_id("44021b0e3d60aa00"),
    idempotency_sql.create_table,
    members_sql.create_table,
    session_sql.create_table,
    db.step("create_zone", "create table zone (id text primary key, time_zone text not null)"),
    db.step(
      "create_schedule",
      "create table schedule (id text primary key, windows jsonb not null)",
    ),
    db.step("create_badge", "create table badge (id text primary key, holder text not null)"),

    // A zone or a schedule can't be deleted while a grant names it.
    db.step(
      "create_zone_grant",
      """
        create table zone_grant (
          id bigserial primary key,
          badge text not null references badge on delete cascade,
          zone text not null references zone,
          schedule text references schedule);
        create unique index granted_once on zone_grant (badge, zone, coalesce(schedule, ''));
        create index grant_by_zone on zone_grant (zone);
        create index grant_by_schedule on zone_grant (schedule)
        """,
    ),
    db.step(
      "create_revocation",
      """
        create table revocation (
          id bigserial primary key,
          badge text not null references badge on delete cascade,
          note text not null,
          created_at timestamptz not null default now());
        create index revocation_by_badge on revocation (badge, id)
        """,
    ),
    api_keys_sql.create_table,

    // `added_by` has no foreign key, since a tablet outlasts its administrator's account.
    db.step(
      "create_tablet",
      "create table tablet (id bigserial primary key, name text not null, added_by text not null)",
    ),

    // Nothing uses this table. The step has run on existing databases, so it has to stay.
    cached.create_table,

    // See changes.stet. The lock is taken as a transaction commits, and held until it has, so
    // numbers are committed in order. A counter in a row would do that too, but any two
    // serializable transactions that raised it would conflict.
    //
    // This `note_change` isn't the one that runs today: "note_each_change_once", below, replaces
    // it.
    db.step(
      "create_rule_change",
      """
        create table rule_change (kind text, id text, number bigserial, primary key (kind, id));
        create index rule_change_by_number on rule_change (number);

        create function note_change() returns trigger language plpgsql set search_path from current as $$
        declare
          subject text;
        begin
          perform pg_advisory_xact_lock('rule_change'::regclass::oid::bigint);
          foreach subject in array array[to_jsonb(old) ->> tg_argv[1], to_jsonb(new) ->> tg_argv[1]] loop
            -- Deleting a badge deletes any number of rows, and one note is enough.
            continue when subject is null
              or current_setting('rule_change.last', true) = tg_argv[0] || ' ' || subject;
            perform set_config('rule_change.last', tg_argv[0] || ' ' || subject, true);
            insert into rule_change (kind, id) values (tg_argv[0], subject)
            on conflict (kind, id) do update set number = excluded.number;
          end loop;
          return null;
        end $$
        """,
    ).ignorable(),
    db.step(
      "note_zone_changes",
      """
        create constraint trigger note_change after insert or update or delete on zone
        initially deferred for each row execute function note_change('zone', 'id')
        """,
    ).ignorable(),
    db.step(
      "note_schedule_changes",
      """
        create constraint trigger note_change after insert or update or delete on schedule
        initially deferred for each row execute function note_change('schedule', 'id')
        """,
    ).ignorable(),
    db.step(
      "note_badge_changes",
      """
        create constraint trigger note_change after insert or update or delete on badge
        initially deferred for each row execute function note_change('badge', 'id')
        """,
    ).ignorable(),
    db.step(
      "note_grant_changes",
      """
        create constraint trigger note_change after insert or update or delete on zone_grant
        initially deferred for each row execute function note_change('badge', 'badge')
        """,
    ).ignorable(),
    db.step(
      "note_revocation_changes",
      """
        create constraint trigger note_change after insert or update or delete on revocation
        initially deferred for each row execute function note_change('badge', 'badge')
        """,
    ).ignorable(),
    db.step(
      "note_key_changes",
      """
        create constraint trigger note_change after delete on st_key
        initially deferred for each row execute function note_change('key', 'id')
        """,
    ).ignorable(),

    // See `changes.Excerpt`. A truncate gives a table another file, and `xmin` is the transaction
    // that last made or altered a trigger.
    db.step(
      "create_log_edition",
      """
        create function log_edition() returns text language plpgsql stable set search_path from current as $$
        begin
          return md5(concat(extract(epoch from pg_postmaster_start_time()), pg_relation_filenode('rule_change'), array(
            select (xmin, pg_relation_filenode(tgrelid)) from pg_trigger
            where tgfoid = 'note_change'::regproc order by oid)));
        end $$
        """,
    ).ignorable(),

    // A key's use is recorded during a scan, and is no change to it.
    db.step(
      "note_key_edits",
      """
        create constraint trigger note_edit after update on st_key initially deferred
        for each row when (to_jsonb(old) - 'used' <> to_jsonb(new) - 'used')
        execute function note_change('key', 'id')
        """,
    ).ignorable(),

    // An older build would ignore the dates, and let every visitor in. The second check keeps out
    // what no server could read, such as 'infinity', and leaves room for a date's offset.
    db.step(
      "add_grant_dates",
      """
        alter table zone_grant
          add column valid_from timestamptz,
          add column valid_until timestamptz,
          add constraint ends_after_start check (valid_from < valid_until),
          add constraint dates_in_range check (
            least(valid_from, valid_until) >= '1999-12-30 00:00Z'
              and greatest(valid_from, valid_until) < '2100-01-03 00:00Z')
        """,
    ).block_rollback(),

    // `granted_once` now only covers grants whose dates overlap. Without an extension, such a
    // constraint can't compare text, so it compares a 64-bit hash as a range.
    db.step(
      "allow_repeat_visits",
      """
        create function grant_key(badge text, zone text, schedule text) returns int8range
        language sql immutable as $$
          select int8range(hash, hash, '[]')
          from hashtextextended(badge || ' ' || zone || ' ' || coalesce(schedule, ''), 0) hash $$;

        drop index granted_once;
        create index grant_by_badge on zone_grant (badge, zone);
        alter table zone_grant add constraint granted_once exclude using gist (
          grant_key(badge, zone, schedule) with &&, tstzrange(valid_from, valid_until) with &&)
        """,
    ),
    db.step(
      "page_grants_by_zone",
      "drop index grant_by_zone; create index grant_by_zone on zone_grant (zone, id)",
    ),

    // This replaces the `note_change` of "create_rule_change", and takes the same lock.
    //
    // A transaction writes each row of the log once, since every further write of it would take
    // longer, with the lock held. The rows that it has written are those numbered after `start`,
    // which it draws once it has the lock. It may edit several sites, so each log has its own
    // settings.
    db.step(
      "note_each_change_once",
      """
        create or replace function note_change() returns trigger language plpgsql set search_path from current as $$
        declare
          log constant bigint := 'rule_change'::regclass::oid;
          start bigint := nullif(current_setting('rule_change.start_' || log, true), '');
          subject text;
        begin
          if start is null then
            perform pg_advisory_xact_lock(log);
            start := set_config('rule_change.start_' || log, nextval('rule_change_number_seq')::text, true);
          end if;

          foreach subject in array array[to_jsonb(old) ->> tg_argv[1], to_jsonb(new) ->> tg_argv[1]] loop
            -- A badge's rows often come together, and then the log needn't be looked at.
            continue when subject is null
              or current_setting('rule_change.last_' || log, true) = tg_argv[0] || ' ' || subject;
            perform set_config('rule_change.last_' || log, tg_argv[0] || ' ' || subject, true);
            insert into rule_change (kind, id) values (tg_argv[0], subject)
            on conflict (kind, id) do update set number = excluded.number where rule_change.number < start;
          end loop;
          return null;
        end $$
        """,
    ).ignorable(),

    // See writable.stet. It can't go by `transaction_read_only`, which is on for every read. As a
    // condition, it's run once for a statement, even one that finds no rows.
    db.step(
      "create_require_writable",
      """
        create function require_writable(or_hang_up boolean = false) returns boolean
        language plpgsql stable as $$
        begin
          if pg_is_in_recovery() or current_setting('default_transaction_read_only')::boolean then
            if or_hang_up then perform pg_terminate_backend(pg_backend_pid()); end if;
            raise read_only_sql_transaction;
          end if;
          return true;
        end $$
        """,
    ).ignorable(),

    // See `tablet_keys.look_up`.
    db.step(
      "create_is_live_key",
      """
        create function is_live_key(hash bytea) returns boolean language plpgsql stable set search_path from current as $$
        begin
          perform require_writable(or_hang_up => true);
          return exists (
            select from st_key where sum = hash and kind = 'device' and (until is null or until > now()));
        end $$
        """,
    ).ignorable(),

    // The order in which the chiefs were added, whichever build adds them. An account's id goes by
    // its machine's clock, so that's only used for those who are here already. 2 is `chief_role`.
    db.step(
      "create_chief",
      """
        create table chief (number bigserial primary key, id text not null unique references st_member on delete cascade);

        create function note_chief() returns trigger language plpgsql set search_path from current as $$
        begin
          insert into chief (id) values (new.id) on conflict (id) do nothing;
          return null;
        end $$;

        create trigger note_chief after insert or update of role on st_member
        for each row when (new.role = 2) execute function note_chief();

        insert into chief (id) select id from st_member where role = 2 order by id collate "C"
        """,
    ).ignorable(),
  ]
}
