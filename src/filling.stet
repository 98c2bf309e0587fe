// Fills the cache in the background, many badges at a time: all of them when it's empty, and then
// those that are dropped. A scan doesn't depend on this, since it can read its own rules.
import runtime
import sql { Row }
import tasks
import ./access
import ./badge_table { BadgeRules }
import ./changes { Kind }
import ./clearance { Revocation }
import ./freshness { Cache, cache_changed }
import ./rule_cache { Saved }
import ./saved_grant { SavedGrant }
import ./schedules { SavedSchedule }
import ./writable
import ./zones { Zone }

const batch_size = 500

// A badge can have grants for any number of zones, so a batch of badges also ends at this many.
const grants_per_batch = 5000

// Zones and schedules come first, since many badges' scans need each of them.
const cached_kinds: [Kind] = [:zone, :schedule, :badge]

// This runs in the background, on one core.
pub fn keep_filled() {
  while not tasks.is_canceled() {
    freshness.catch_up()
    if has_room() and not Cache.is_whole() { fill_everything() }
    fill_dropped()

    // With no scans, nothing else reads the log, and a shift change would begin far behind it.
    if cache_changed.wait_until(1m, () => can_fill(badges: 1)) {
      // A few badges can wait to share a batch.
      _ = cache_changed.wait_until(50ms, () => can_fill(badges: batch_size))
    }
  }
}

// Whether there's room, and the cache lacks that many badges or anything else.
fn can_fill(badges: Int) -> Bool {
  has_room()
    and (not Cache.is_whole() or lacks_zone_or_schedule() or Cache.dropped_count(:badge) >= badges)
}

fn lacks_zone_or_schedule() -> Bool {
  Cache.dropped_count(:zone) + Cache.dropped_count(:schedule) > 0
}

// One that's dropped is missed by many scans at once, and is usually back within a few
// milliseconds. That's sooner than they could all read their own rules.
pub fn wait_for_zones_and_schedules() {
  _ = cache_changed.wait_until(20ms, () => not (has_room() and lacks_zone_or_schedule()))
}

// The cache gets a small share of memory, so that it can't crowd out requests. A scan of a badge
// that doesn't fit reads its own rules.
fn has_room() -> Bool {
  Cache.size_in_bytes() < (runtime.read(:memory_limit) else (1 << 30)) / 32
}

fn fill_everything() {
  // An unknown badge is only denied from the cache once all the others have been filled.
  claim before Cache.set_whole(_) { fill_all(kind: :badge) returned true }

  // The mark is from the era in which they were filled.
  claim before Cache.set_whole(given) {
    every fill_all(_, era) returned _ { era == given.era }
  }

  // A badge that was deleted before it could be listed has to have been dropped by then.
  claim before Cache.set_whole(_) {
    after fill_all(_, _) returned _ { freshness.catch_up returned _ }
  }

  mark = Cache.mark()
  if fill_all(:zone, mark.era) and fill_all(:schedule, mark.era) and fill_all(:badge, mark.era) {
    freshness.catch_up()
    Cache.set_whole(mark)
  }
}

// Gives up and returns false if there's no room, or the cache has been emptied.
fn fill_all(kind: Kind, era: Int) -> Bool {
  // It goes on until no id is left, and fills each batch before it lists the next.
  claim if succeeds and result { last ids_after(kind, _) returned batch and batch.is_empty() }
  claim before ids_after(_, after_id) {
    (after_id == "" and not ids_after called)
      or (last ids_after(kind, _) returned batch
        and batch.last() == after_id
        and fill(kind, batch) returned _)
  }

  var ids = ids_after(kind, "")
  while ids.last() is some(last) {
    invariant last ids_after(kind, _) returned batch and batch == ids

    if not has_room() or Cache.mark().era != era { return false }
    fill(kind, ids)
    if lacks_zone_or_schedule() { fill_dropped() }
    ids = ids_after(kind, last)
  }

  true
}

// What doesn't fit in its batch stays dropped until the next call.
fn fill_dropped() {
  for kind in cached_kinds {
    for ids in Cache.dropped_ids(kind).chunks(batch_size) {
      if has_room() {
        fill(kind, if kind is :badge { first_batch(ids) } else { copy ids })
      }
    }
  }
}

// The statements needn't share a snapshot, since whatever changes among them isn't kept.
fn fill(kind: Kind, ids: [Text]) {
  // The mark is taken once, before any row is read. A later one would hide a change to the rows.
  claim before Cache.mark { not Cache.mark called and not read_rows called }

  // The log is heard after the rows were read, or they could be newer than the rest, or torn.
  claim before Cache.fill(given_mark, given_rows) {
    (any Cache.mark returned taken { taken == given_mark })
      and (any read_rows(_, _) returned found { identical(found[..], given_rows) })
      and after read_rows(_, _) returned _ { freshness.catch_up returned _ }
  }

  claim if succeeds {
    read_rows(kind, ids) returned _ and Cache.fill.calls.size == 1
  }

  mark = Cache.mark()
  rows = read_rows(kind, ids)
  freshness.catch_up()
  Cache.fill(mark, rows)
  cache_changed.wake_all()
}

fn read_rows(kind: Kind, ids: [Text]) -> List<(Text, Saved)> {
  match kind {
    :zone => read_zones(ids)
    :schedule => read_schedules(ids)
    :badge => read_badges(ids)
    :key => panic("keys aren't filled")
  }
}

fn ids_after(kind: Kind, last: Str) -> List<Text> {
  match kind {
    :zone => writable.all<Text>(
      "select id from {access.zones_for_scans()} where id > {last} order by id limit {batch_size}"
    )
    :schedule => writable.all<Text>(
      "select id from {access.schedules_for_scans()} where id > {last} order by id limit {batch_size}"
    )
    :badge => first_batch(
      writable.all<Text>(
        "select id from {access.badges_for_scans()} where id > {last} order by id limit {batch_size}"
      )
    )
    :key => panic("keys aren't filled")
  }
}

// Returns these badges in order, up to the one whose grants take them past `grants_per_batch`.
fn first_batch(badges: [Text]) -> List<Text> {
  writable.all<Text>("""
    select id from unnest({badges}::text[]) id
    where id <= all (
      select badge from {access.grants_for_scans()} where badge = any({badges})
      order by badge offset {grants_per_batch} limit 1)
    order by id
    """)
}

fn read_zones(ids: [Text]) -> List<(Text, Saved)> {
  found = writable.all<Zone>("select * from {access.zones_for_scans()} where id = any({ids})")
  by_id = Map.of(found, zone => (zone.id, zone.time_zone))
  ids.map(id => (id, Saved.zone(by_id.get(id))))
}

fn read_schedules(ids: [Text]) -> List<(Text, Saved)> {
  found = writable.all<SavedSchedule>(
    "select * from {access.schedules_for_scans()} where id = any({ids})"
  )
  by_id = Map.of(found, schedule => (schedule.id, schedule.windows.value))
  ids.map(id => (id, Saved.schedule(by_id.get(id))))
}

pub data BadgeId is Row { id: Text }
pub data GrantToCache is Row { badge: Text, grant: SavedGrant }
pub data RevocationToCache is Row { badge: Text, revocation: Revocation }

fn read_badges(ids: [Text]) -> List<(Text, Saved)> {
  var by_id =
    Map.of(ids, id => (id, BadgeRules { is_registered: false, revocation: none, grants: [] }))
  for id in writable.all<Text>("select id from {access.badges_for_scans()} where id = any({ids})") {
    by_id[id].is_registered = true
  }

  for row in writable.all<RevocationToCache>("""
    select distinct on (badge) * from {access.revocations_for_scans()}
    where badge = any({ids}) order by badge, id
    """) {
    by_id[row.badge].revocation = row.revocation
  }

  for row in writable.all<GrantToCache>(
    "select * from {access.grants_for_scans()} where badge = any({ids}) order by id"
  ) {
    by_id[row.badge].grants.push(row.grant)
  }

  by_id.map((id, rules) => (id, Saved.badge(rules)))
}
