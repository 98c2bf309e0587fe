// What RuleCache's claims mean. None of this is built.
//
// A proof can't see what a statement returns. So a cache remembers, for proofs alone, each input
// that it has had since it was emptied. Its claims are about every history of the database that
// those inputs are true of. `is_true_of` is all that they assume, so read it with care.
part of rule_cache

// ## The database's history

// What the database had under each id, just after the change with each number. A
// history is of one edition of the log, since the cache is emptied when another begins.
pub spec data History {
  badges: SpecMap<(Int, Text), BadgeRules>,
  zones: SpecMap<(Int, Text), Text>,
  schedules: SpecMap<(Int, Text), List<Window>>,
  revoked_keys: SpecSet<(Int, Text)>,

  // Each key's id by its hash, which never changes.
  key_ids: SpecMap<[u8; 32], Text>,
}

spec fn unknown_badge() -> BadgeRules {
  BadgeRules { is_registered: false, revocation: none, grants: [] }
}

spec fn History.badge(self, number: Int, id: Text) -> BadgeRules {
  opaque

  @badges.get((number, id)) else unknown_badge()
}

spec fn History.time_zone(self, number: Int, id: Text) -> Text? {
  opaque

  @zones.get((number, id))
}

spec fn History.windows(self, number: Int, id: Text) -> List<Window>? {
  opaque

  @schedules.get((number, id))
}

spec fn History.is_revoked(self, number: Int, key_id: Text) -> Bool {
  opaque

  @revoked_keys.has((number, key_id))
}

spec fn History.has(self, number: Int, id: Text, saved: Saved) -> Bool {
  match saved {
    :badge(rules) => @badge(number, id) == rules
    :zone(name) => @time_zone(number, id) == name
    :schedule(windows) => @windows(number, id) == windows
  }
}

spec fn History.differs(self, kind: Kind, id: Text, earlier: Int, later: Int) -> Bool {
  match kind {
    :badge => @badge(earlier, id) != @badge(later, id)
    :zone => @time_zone(earlier, id) != @time_zone(later, id)
    :schedule => @windows(earlier, id) != @windows(later, id)
    :key => @is_revoked(earlier, id) != @is_revoked(later, id)
  }
}

// True if `rules` is what a scan at that zone should go by.
spec fn History.has_rules(self, number: Int, badge: Text, zone_id: Text, rules: Rules) -> Bool {
  saved = @badge(number, badge)
  grants = badge_table.grants_at(saved.grants, zone_id)
  rules.is_registered == saved.is_registered
    and rules.revocations.size <= 1
    and rules.revocations.first() == saved.revocation
    and rules.grants.size == grants.size
    and every i, grant in rules.grants { @has_grant(number, grants[i], grant) }
}

spec fn History.has_grant(self, number: Int, saved: GrantAtZone, grant: Grant) -> Bool {
  grant.id == saved.id
    and grant.period == saved.period
    and if grant.schedule is some(schedule) {
      saved.schedule == schedule.id
        and @windows(number, schedule.id) is some(windows)
        and windows == schedule.windows
    } else {
      saved.schedule is none
    }
}

// ## What a cache has been told

spec type Input =
  | excerpt(Excerpt)
  | row(Reading, id: Text, saved: Saved)
  | whole(Reading, filled_badges: SpecSet<Text>)
  | key(Reading, hash: [u8; 32], id: Text)

// The changes between which something was read: its mark, and the last that had been heard when it
// was handed over. `floor` is the lowest that its mark may be.
spec data Reading { floor: Int, mark: Int, seen: Int }

spec data Past {
  inputs: List<Input>,
  filled_badges: SpecSet<Text>,

  // What the cache had seen when it was emptied, and the mark of its latest fill.
  start: Int,
  fill_mark: Int,
}

spec fn Past.from(start: Int) -> Past {
  Past { inputs: [], filled_badges: SpecSet<Text>(), start, fill_mark: start }
}

spec fn Past.and_then(self, input: Input) -> Past { Past { ..self, inputs: @inputs + [input] } }

spec fn Past.since_start(self, mark: Int, seen: Int) -> Reading {
  Reading { floor: @start, mark, seen }
}

spec fn Past.and_row(self, mark: Int, seen: Int, id: Text, saved: Saved) -> Past {
  Past {
    ..@and_then(:row(Reading { floor: @fill_mark, mark, seen }, id, saved)),
    filled_badges: if saved is :badge(_) { @filled_badges.with_key(id) } else { @filled_badges },
    fill_mark: mark,
  }
}

spec fn Past.is_true_of(self, history: History) -> Bool {
  every input in @inputs { input.is_true_of(history) }
}

spec fn Input.is_true_of(self, history: History) -> Bool {
  match self {
    // Whatever differs now from how it was after some change is in the log, under a later number.
    // That takes the triggers, and numbers that are committed in order.
    :excerpt(excerpt) => every kind: Kind {
      every id: Text {
        every number in reaches_back_to(excerpt)..=read_at(excerpt) {
          if history.differs(kind, id, number, read_at(excerpt)) {
            lists_after(excerpt, number, kind, id)
          }
        }
      }
    }

    // A row is right if nothing changed it while it was being read. Otherwise it may be anything.
    :row(reading, id, saved) => reading.is_in_order()
      and if reading.is_quiet(history, kind_of(saved), id) { history.has(reading.seen, id, saved) }

    // Each badge that was there throughout has been passed to `fill`.
    :whole(reading, filled_badges) => reading.is_in_order() and every id: Text {
      if reading.is_quiet(history, :badge, id)
          and history.badge(reading.seen, id) != unknown_badge() {
        filled_badges.has(id)
      }
    }

    // A key that was found after its mark hadn't been revoked by then.
    :key(reading, hash, id) => reading.is_in_order()
      and history.key_ids.get(hash) == id
      and not history.is_revoked(reading.mark, id)
  }
}

// The claims' own account of a read of the log, which has its newest change first. They share
// nothing with `hear`, so that a slip there fails the proof.
spec fn read_at(excerpt: Excerpt) -> Int {
  if excerpt.changes.is_empty() { 0 } else { excerpt.changes[0].number }
}

spec fn reaches_back_to(excerpt: Excerpt) -> Int {
  if excerpt.is_cut_off and not excerpt.changes.is_empty() {
    excerpt.changes[excerpt.changes.size - 1].number
  } else if excerpt.is_cut_off {
    0
  } else {
    excerpt.first
  }
}

// The log has one row for each thing.
spec fn lists_after(excerpt: Excerpt, number: Int, kind: Kind, id: Text) -> Bool {
  (any change in excerpt.changes { change.kind == kind and change.id == id })
    and every change in excerpt.changes {
      if change.kind == kind and change.id == id { change.number > number }
    }
}

// This holds if the marks are the cache's own, and only one task fills it. One from an earlier era
// is claimed to change nothing.
spec fn Reading.is_in_order(self) -> Bool { @floor <= @mark <= @seen }

spec fn Reading.is_quiet(self, history: History, kind: Kind, id: Text) -> Bool {
  every number in @mark..=@seen { not history.differs(kind, id, number, @seen) }
}

// ## What a cache keeps true

// It can't answer a scan or sign a tablet in, and its claims assume nothing of what came before.
spec fn RuleCache.is_blank(self) -> Bool {
  @time_zone_of.is_empty() and @keys.is_empty() and @past.inputs.is_empty()
}

// All that can go into an answer is as it was just after change number `seen`.
spec fn RuleCache.matches_database(self, history: History) -> Bool {
  (every id, name in @time_zone_of { history.time_zone(@seen, id) == name })
    and (every id, windows in @schedules { history.windows(@seen, id) == windows })
    and every id: Text {
      if not @is_listed_as_dropped(:badge, id) {
        if @badges.held.get(id) is some(rules) {
          history.badge(@seen, id) == rules
        } else {
          not @is_whole or history.badge(@seen, id) == unknown_badge()
        }
      }
    }
}

spec fn RuleCache.is_listed_as_dropped(self, kind: Kind, id: Text) -> Bool {
  @dropped.get(Int(kind)) is some(ids) and ids.has(id)
}

// For a badge, it's enough to be listed. A zone or a schedule has to have been removed too.
spec fn RuleCache.cannot_answer_from(self, kind: Kind, id: Text) -> Bool {
  @is_listed_as_dropped(kind, id)
    and not (kind is :zone and @time_zone_of.has(id))
    and not (kind is :schedule and @schedules.has(id))
}

// So `fill` can tell which of its rows may be out of date.
spec fn RuleCache.remembers_changes(self, history: History) -> Bool {
  every kind: Kind {
    every id: Text {
      every number in @past.fill_mark..=@seen {
        if kind is not :key and history.differs(kind, id, number, @seen) {
          @dropped.get(Int(kind)) is some(ids) and ids.get(id) is some(latest) and latest > number
        }
      }
    }
  }
}

// So no badge that has been filled, or has changed, is taken for an unknown one.
spec fn RuleCache.loses_no_badge(self, history: History) -> Bool {
  every id: Text {
    @badges.held.has(id)
      or @is_listed_as_dropped(:badge, id)
      or (not @past.filled_badges.has(id)
        and every number in @past.start..=@seen { not history.differs(:badge, id, number, @seen) })
  }
}

spec fn RuleCache.has_live_keys(self, history: History) -> Bool {
  (every hash, key in @keys {
    history.key_ids.get(hash) == key.id and not history.is_revoked(@seen, key.id)
  })
    and every id: Text {
      every number in @past.start..=@seen {
        if history.differs(:key, id, number, @seen) { @last_key_change > number }
      }
    }
}

// So what's proved of the oldest grant holds for the cache's answers too.
pub proof fn grants_keep_their_order(
  history: History,
  number: Int,
  badge: Text,
  zone_id: Text,
  rules: Rules,
) {
  spec saved = history.badge(number, badge).grants

  require history.has_rules(number, badge, zone_id, rules)
  require every later in 0..saved.size {
    every earlier in 0..later { saved[earlier].id < saved[later].id }
  }

  claim clearance.has_oldest_first(rules.grants)
}
