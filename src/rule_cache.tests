import ./clearance { Revocation, plain_answer }
import ./dates { Period, State, unbounded }
import ./saved_grant { SavedGrant }
import ./week { window }

// The plain version: a database and its log in memory, which answers a scan straight from its rows.
type Database { rows: Map<(Kind, Text), Saved> = Map(), log: List<Change> = [] }

fn Database.save(edit self, id: Str, take saved: Saved) {
  change = Change { number: @newest() + 1, kind: kind_of(saved), id }
  @log.retain(older => older.kind != change.kind or older.id != id)
  @rows[(change.kind, copy id)] = saved
  @log.insert(0, change)
}

fn Database.newest(self) -> Int { @log.first()?.number else 0 }

fn Database.excerpt(self, first: Int, limit: Int = 100) -> Excerpt {
  found = @log.filter(change => change.number >= first)
  Excerpt {
    edition: "first",
    first,
    changes: copy found.first_items(limit),
    is_cut_off: found.size >= limit,
  }
}

fn Database.read_all(self) -> List<(Text, Saved)> { @rows.map((key, saved) => (key.1, saved)) }

fn Database.answer(self, badge: Str, zone_id: Str) -> Answer? {
  :zone(some(name)) = try @rows.get((Kind.zone, copy zone_id)) else return none
  var rules = Rules { is_registered: false, revocations: [], grants: [] }
  if @rows.get((Kind.badge, copy badge)) is some(:badge(saved)) {
    rules.is_registered = saved.is_registered
    if saved.revocation is some(oldest) { rules.revocations.push(oldest) }
    for grant in saved.grants {
      if grant.zone != zone_id { continue }
      schedule: Schedule? = if grant.schedule is some(id) { @schedule(id) } else { none }
      rules.grants.push(Grant { id: grant.id, schedule, period: grant.period })
    }
  }

  plain_answer(rules, noon, try tzdata.load(name))
}

fn Database.schedule(self, id: Str) -> Schedule {
  :schedule(some(windows)) = @rows[(Kind.schedule, copy id)] else panic("no schedule is deleted")
  Schedule { id, windows }
}

// A Thursday, and 21:00 in Tokyo.
const noon = Moment.from_seconds(12 * 3600)

fn hours(is_day: Bool) -> Saved {
  :schedule(
    List.filled(
      1,
      if is_day { window([:thu], "09:00", "17:00") } else { window([:thu], "20:00", "06:00") },
    )
  )
}

fn holding(take grants: List<SavedGrant>) -> Saved {
  :badge(BadgeRules { is_registered: true, revocation: none, grants })
}

fn small_site() -> Database {
  var database = Database {}
  for n in 0..2 {
    database.save("z{n}", :zone("UTC"))
    database.save("s{n}", hours(is_day: true))
    database.save("b{n}", holding([
      SavedGrant { id: n, zone: "z0", schedule: "s{n}", period: unbounded },
    ]))
  }

  database
}

fn RuleCache.catch_up(edit self, database: Database) {
  @hear(database.excerpt(@seen), Clock.monotonic())
}

fn RuleCache.fill_from(edit self, database: Database) {
  @catch_up(database)
  mark = @mark()
  @fill(mark, database.read_all())
  @set_whole(mark)
}

fn filled_from(database: Database) -> RuleCache {
  var cache = RuleCache.new(Clock.monotonic())
  cache.fill_from(database)
  cache
}

fn RuleCache.answered(self) -> List<Bool> {
  ["b0", "b1", "b2"].map(id => @answer(id, "z0", noon) is not none)
}

test "a change drops what it touches, and nothing else" {
  var database = small_site(), cache = filled_from(database)
  expect cache.answered() == [true, true, true]

  (id, saved, expected) = each(
    ("b0", holding([]), [false, true, true]),
    ("b2", holding([]), [true, true, false]),
    ("s1", hours(is_day: false), [true, false, true]),
    ("z0", Saved.zone("Asia/Tokyo"), [false, false, false]),
    ("z1", Saved.zone(none), [true, true, true]),
  )
  database.save(id, saved)
  cache.catch_up(database)
  expect cache.answered() == expected
}

test "a cache is emptied if the log goes back, is new or has too much to read, and after an hour" {
  var database = small_site(), cache = filled_from(database)
  for n in 5..8 { database.save("b{n}", holding([])) }
  now = Clock.monotonic()
  (excerpt, heard_at) = each(
    (Database {}.excerpt(cache.seen), now),
    (Excerpt { ..database.excerpt(cache.seen), edition: "second" }, now),
    (database.excerpt(cache.seen, limit: 2), now),
    (database.excerpt(cache.seen), now + 1h),
  )
  cache.hear(excerpt, heard_at)
  expect cache.answered() == [false, false, false]
}

test "a cache that isn't being filled forgets its dropped ids, and all else with them" {
  var cache = filled_from(small_site())
  for n in 0..=max_dropped {
    expect cache.answered() == [true, true, true]
    change = Change { number: cache.seen + 1, kind: :badge, id: "n{n}" }
    cache.hear(
      Excerpt { edition: "first", first: cache.seen, changes: [change], is_cut_off: false },
      Clock.monotonic(),
    )
  }

  expect cache.dropped_count(:badge) == 0 and cache.answered() == [false, false, false]
}

test "a key is kept for a minute, unless it's revoked, even while it's being looked up" {
  var cache = filled_from(small_site())
  (lost, other, mark, now) = ([u8(1); 32], [u8(2); 32], cache.mark(), Clock.monotonic())
  cache.add_key(mark, lost, "lost", now)
  cache.add_key(mark, other, "other", now)
  expect cache.key_id(lost, now + 59s) == "lost" and cache.key_id(lost, now + 1m) is none

  revoked = Change { number: mark.seen + 1, kind: :key, id: "lost" }
  is_emptied = each(false, true)
  cache.hear(
    Excerpt { edition: "first", first: mark.seen, changes: [revoked], is_cut_off: is_emptied },
    now,
  )
  cache.add_key(mark, lost, "lost", now)
  expect cache.key_id(lost, now) is none
  expect (cache.key_id(other, now) is none) == is_emptied
}

table period_at_noon(state: State) -> Period {
  :upcoming => Period { from: noon + 1us, until: none }
  :current  => Period { from: noon, until: noon + 1us }
  :expired  => Period { from: none, until: noon }
}

type Few = Int where 0 <= it <= 2

// Reading and using what was read are separate steps, so that others can come between them.
type Step =
  | set_badge(badge: Few, is_registered: Bool, is_revoked: Bool, grants: List<(Bool, Bool?, State)>)
  | set_zone(Bool, is_in_tokyo: Bool?)
  | set_schedule(Bool, is_day: Bool)
  | read_log(limit: Few)
  | hear(which: Few)
  | read_rows
  | fill

test "whatever the order of changes, reads and fills, an answer is the database's" (
  steps: List<Step>,
) {
  var database = small_site(), cache = filled_from(database)
  var versions = Map.of_pairs([(database.newest(), copy database)])
  var unheard = List<Excerpt>(), unfilled = (cache.mark(), database.read_all())
  for number, step in steps {
    match step {
      :set_badge(n, is_registered, is_revoked, grants) => database.save("b{n}", :badge(BadgeRules {
        is_registered,
        revocation: if is_revoked { Revocation { id: number, note: "lost" } } else { none },
        grants: grants.map(((at, during, state)) => SavedGrant {
          id: number,
          zone: "z{Int(at)}",
          schedule: during.map(which => "s{Int(which)}"),
          period: period_at_noon(state),
        }),
      }))
      :set_zone(which, is_in_tokyo) => database.save(
        "z{Int(which)}",
        :zone(is_in_tokyo.map(is_there => if is_there { "Asia/Tokyo" } else { "UTC" })),
      )
      :set_schedule(which, is_day) => database.save("s{Int(which)}", hours(is_day))
      :read_log(limit) => unheard.push(database.excerpt(cache.seen, 1 + 3 * limit))
      :hear(which) => if which < unheard.size {
        excerpt = unheard.remove(which)
        cache.hear(excerpt, Clock.monotonic())
        expect cache.seen >= excerpt.changes[0].number
      }
      :read_rows => unfilled = (cache.mark(), database.read_all())
      :fill => {
        cache.catch_up(database)
        cache.fill(unfilled.0, unfilled.1)
        cache.set_whole(unfilled.0)
      }
    }

    versions[database.newest()] = database
    for badge in ["b0", "b1", "b2"] {
      for zone_id in ["z0", "z1"] {
        answer = cache.answer(badge, zone_id, noon) else continue
        expect answer == versions[cache.seen].answer(badge, zone_id)
      }
    }
  }

  // A cache that never answered would have passed so far.
  cache.fill_from(database)
  for badge in ["b0", "b1", "b2"] {
    expect cache.answer(badge, "z0", noon) == database.answer(badge, "z0")
  }
}
