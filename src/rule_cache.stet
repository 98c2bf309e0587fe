// What one copy of the server remembers of the rules, from which it answers scans.
//
// All that it holds is as it was in the database just after change number `seen`. A change drops
// what it touches, and for a scan that needs something which isn't held, there's no answer.
part rule_history

import serving
import tzdata
import zone
import ./badge_table { BadgeRules, BadgeTable, GrantAtZone }
import ./changes { Change, Excerpt, Kind }
import ./clearance { Answer, Grant, Rules, Schedule }
import ./dates
import ./week { Window }

// This frees the records that have been replaced, and ends what was cached before an edit by a
// session that fires no triggers.
const lifetime = 1h

// api_keys_sql records when each key was last used, to within this long, but only as it looks one
// up.
const key_lifetime = 1m

// A cache that's full isn't filled again, so its dropped ids would pile up.
const max_dropped = 10_000

// A moment in a cache's life. Its `era` goes up whenever it's emptied.
pub data Mark { era: Int, seen: Int }

// What the database has under an id, which may be nothing.
pub type Saved = badge(BadgeRules) | zone(time_zone: Text?) | schedule(windows: List<Window>?)

table kind_of(saved: Saved) -> Kind {
  :badge(_)    => :badge
  :zone(_)     => :zone
  :schedule(_) => :schedule
}

data KnownKey { id: Text, looked_up_at: MonotonicTime }

pub type RuleCache {
  era: Int = 0,
  edition: Text = "",
  seen: Int = 0,
  emptied_at: MonotonicTime,

  badges: BadgeTable = BadgeTable.new(),
  schedules: Map<Text, List<Window>> = Map(),
  time_zone_of: Map<Text, Text> = Map(),
  time_zones: Map<Text, zone.Zone> = Map(),

  // Roughly what the zones and schedules take, counting any that have been replaced.
  other_bytes: Int = 0,

  // The tablets' keys that have been looked up, by their hashes, and the last change to any key.
  keys: Map<[u8; 32], KnownKey> = Map(),
  last_key_change: Int = 0,

  // If this is set, a badge that's neither held nor dropped isn't registered.
  is_whole: Bool = false,

  // For each kind, the ids that have been dropped and not filled again, with the change that did
  // it.
  dropped: List<Map<Text, Int>> = List.filled(Kind.all.size, Map()),

  // What it has been told since it was emptied. See rule_history.stet.
  past: ProofOnly<Past> = proof_only(Past.from(0)),
}
  claim @dropped.size == Kind.all.size
  claim every name, time_zone in @time_zones { identical(tzdata.load(name), some(time_zone)) }
  // Only an excerpt of the log moves it on to another change.
  claim every method except [hear, empty] {
    @mark() == (old self).mark() and @edition == old @edition
  }
  // If what it has been told is true, it holds nothing from before a change that it has heard.
  claim every history: History {
    if @past.is_true_of(history) { @matches_database(history) }
  }
  claim every history: History {
    if @past.is_true_of(history) { @remembers_changes(history) }
  }
  claim every history: History {
    if @past.is_true_of(history) { @loses_no_badge(history) }
  }
  claim every history: History {
    if @past.is_true_of(history) { @has_live_keys(history) }
  }

// A badge's rows are only found by its id.
pub RuleCache is serving.KeepsOwnersApart

pub fn RuleCache.new(now: MonotonicTime) -> RuleCache { RuleCache { emptied_at: now } }

pub fn RuleCache.mark(self) -> Mark { Mark { era: @era, seen: @seen } }

// ## Answering

// Returns none if the database has to be asked.
pub fn RuleCache.answer(self, badge: Str, zone_id: Str, now: Moment) -> Answer? {
  // It's the answer that the database's rules gave after change number `seen`, by the door's clock.
  claim every history: History {
    if @past.is_true_of(history) and result is some(answer) {
      history.time_zone(@seen, zone_id) is some(name)
        and tzdata.load(name) is some(at_door)
        and any saved: Rules {
          history.has_rules(@seen, badge, zone_id, saved)
            and answer == saved.answer_at(now, at_door)
        }
    }
  }

  // Nobody gets in by a badge that had been revoked or deleted by then, or by a deleted grant, or
  // by one that isn't current.
  claim every history: History {
    if @past.is_true_of(history) and result is some(answer) and answer.allowed {
      saved = history.badge(@seen, badge)
      saved.is_registered
        and saved.revocation is none
        and answer.rule is :grant(named)
        and any grant in saved.grants {
          grant.id == named.id and grant.zone == zone_id and dates.is_current(grant.period, now)
        }
    }
  }

  time_zone = try @time_zones.get(try @time_zone_of.get(zone_id))
  (try @rules(badge, zone_id)).answer_at(now, time_zone)
}

fn RuleCache.rules(self, badge: Str, zone_id: Str) -> Rules? {
  claim every history: History {
    if @past.is_true_of(history) and result is some(found) {
      history.has_rules(@seen, badge, zone_id, found)
    }
  }

  if @dropped[Int(Kind.badge)].has(badge) { return none }

  var rules = Rules { is_registered: false, revocations: [], grants: [] }
  held = @badges.get(badge, zone_id) else return if @is_whole { rules } else { none }
  rules.is_registered = held.is_registered
  if held.revocation is some(oldest) { rules.revocations.push(oldest) }
  for i, grant in held.grants {
    invariant rules.grants.size == i and rules.is_registered == held.is_registered
    invariant rules.revocations.size <= 1 and rules.revocations.first() == held.revocation
    invariant every history: History {
      if @past.is_true_of(history) {
        every j, done in rules.grants { history.has_grant(@seen, held.grants[j], done) }
      }
    }

    schedule: Schedule? = if grant.schedule is some(id) {
      Schedule { id, windows: try @schedules.get(id) }
    } else {
      none
    }

    rules.grants.push(Grant { id: grant.id, schedule, period: grant.period })
  }

  rules
}

// ## Dropping

// Drops all that the excerpt touches. An old one does no harm.
pub fn RuleCache.hear(edit self, excerpt: Excerpt, now: MonotonicTime) {
  // It has then seen the newest change, and it only goes back if the log has.
  claim @seen >= read_at(excerpt)
  claim if excerpt.edition == old @edition and read_at(excerpt) >= excerpt.first {
    @seen >= old @seen
  }

  // Nothing outlasts the edition of the log in which it was read.
  claim @edition == excerpt.edition
  claim if excerpt.edition != old @edition { @era > old @era and @is_blank() }

  // So the marks of one era are in order.
  claim @era > old @era or (@era == old @era and @seen >= old @seen)

  newest = excerpt.changes.first()?.number else 0
  is_complete_from = if excerpt.is_cut_off {
    excerpt.changes.last()?.number else 0
  } else {
    excerpt.first
  }

  // A read includes the last change that was seen, so if that has gone, the log has been cut short.
  if excerpt.edition != @edition or newest < excerpt.first {
    @edition = excerpt.edition
    return @empty(newest, now)
  }

  if is_complete_from > @seen or now - @emptied_at >= lifetime {
    return @empty(max(newest, @seen), now)
  }

  for i, change in excerpt.changes {
    invariant @seen == old @seen and identical(@past, old @past)
    invariant every heard in excerpt.changes[..i] {
      if heard.number > @seen and heard.kind is not :key {
        @cannot_answer_from(heard.kind, heard.id) and any same in excerpt.changes {
          same.kind == heard.kind
            and same.id == heard.id
            and @dropped[Int(heard.kind)].get(heard.id) == same.number
        }
      }
    }

    invariant every heard in excerpt.changes[..i] {
      if heard.number > @seen and heard.kind is :key {
        @last_key_change >= heard.number and every _, key in @keys { key.id != heard.id }
      }
    }

    if change.number > @seen { @drop(change) }
  }

  @seen = max(newest, @seen)
  @past = proof_only(@past.and_then(:excerpt(excerpt)))
  if @dropped.sum(ids => ids.size) > max_dropped { @empty(@seen, now) }
}

fn RuleCache.empty(edit self, seen: Int, now: MonotonicTime) {
  self = RuleCache {
    era: @era + 1,
    edition: @edition,
    seen,
    emptied_at: now,
    past: proof_only(Past.from(seen)),
  }
}

fn RuleCache.drop(edit self, change: Change) {
  proved require change.number > @seen

  match change.kind {
    :badge => {}  // `rules` doesn't look at a dropped badge's record.
    :zone => @time_zone_of.swap_remove(change.id)
    :schedule => @schedules.swap_remove(change.id)
    :key => return @drop_key(change)
  }

  @dropped[Int(change.kind)][change.id] = change.number
}

// ## Filling

pub fn RuleCache.is_whole(self) -> Bool { @is_whole }
pub fn RuleCache.size_in_bytes(self) -> Int { @badges.size_in_bytes() + @other_bytes }
pub fn RuleCache.dropped_count(self, kind: Kind) -> Int { @dropped[Int(kind)].size }

pub fn RuleCache.dropped_ids(self, kind: Kind) -> List<Text> { @dropped[Int(kind)].keys() }

// Keeps those of `rows` that haven't changed since `mark`. They have to have been read after that,
// and the log has to have been heard after them, so that they're neither older nor newer than the
// rest. Only one task may fill a cache, or its rows could replace another's newer ones.
pub fn RuleCache.fill(edit self, mark: Mark, rows: [(Text, Saved)]) {
  // What changed before the cache was emptied has been forgotten, so an older mark tells nothing.
  claim if mark.era != old @era { identical(self, old self) }

  if mark.era != @era { return }
  for (id, saved) in rows { @fill_row(mark, id, saved) }
}

fn RuleCache.fill_row(edit self, mark: Mark, id: Text, saved: Saved) {
  @past = proof_only(@past.and_row(mark.seen, @seen, id, saved))
  edit dropped = @dropped[Int(kind_of(saved))]
  if dropped.get(id) is some(number) and number > mark.seen { return }
  dropped.swap_remove(id)

  match saved {
    :badge(rules) => @badges.put(id, rules)
    :zone(some(name)) => {
      // Only an edit by hand can save an unknown one, and then just that zone's scans should fail.
      if not @time_zones.has(name) { @time_zones[name] = tzdata.load(name) else return }
      @time_zone_of[id] = name
      @other_bytes += 128
    }
    :schedule(some(windows)) => {
      @schedules[id] = windows
      @other_bytes += 128 + 64 * windows.size
    }
    :zone(none) | :schedule(none) => {}
  }
}

// Says that every id which was in the database has been filled since `mark`. The log has to have
// been heard after they were listed.
pub fn RuleCache.set_whole(edit self, mark: Mark) {
  claim if mark.era != old @era { identical(self, old self) }

  if mark.era != @era { return }
  @is_whole = true
  @past =
    proof_only(@past.and_then(:whole(@past.since_start(mark.seen, @seen), @past.filled_badges)))
}

// ## Tablets' keys

// Returns the key's id, or none if it has to be looked up.
pub fn RuleCache.key_id(self, hash: [u8; 32], now: MonotonicTime) -> Text? {
  // It's that key's own id, and the key hadn't been revoked by change number `seen`.
  claim every history: History {
    if @past.is_true_of(history) and result is some(id) {
      history.key_ids.get(hash) == id and not history.is_revoked(@seen, id)
    }
  }

  key = try @keys.get(hash)
  if now - key.looked_up_at < key_lifetime { key.id } else { none }
}

// Keeps a key that was found after `mark`, unless it may have been revoked since.
pub fn RuleCache.add_key(edit self, mark: Mark, hash: [u8; 32], id: Str, now: MonotonicTime) {
  claim if mark.era != old @era { identical(self, old self) }

  if mark.era == @era and @last_key_change <= mark.seen {
    @keys[hash] = KnownKey { id, looked_up_at: now }
    @past = proof_only(@past.and_then(:key(@past.since_start(mark.seen, @seen), hash, id)))
  }
}

fn RuleCache.drop_key(edit self, change: Change) {
  @keys.retain((_, key) => key.id != change.id)
  @last_key_change = max(@last_key_change, change.number)
}
