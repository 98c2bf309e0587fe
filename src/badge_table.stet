// Many badges' rules, packed into one list of bytes. A badge with three grants takes about 43, and
// each date takes 8 more.
part badge_records, badge_slots

import leb128
import xxh
import ./clearance { Revocation }
import ./dates { Period }
import ./saved_grant { SavedGrant }

// One badge's rows. `revocation` is its oldest, and `grants` has the oldest first.
pub data BadgeRules { is_registered: Bool, revocation: Revocation?, grants: List<SavedGrant> }

// The same for one zone.
pub data RulesAtZone { is_registered: Bool, revocation: Revocation?, grants: List<GrantAtZone> }
pub data GrantAtZone { id: Int, schedule: Str?, period: Period }

pub spec fn RulesAtZone.is_part_of(self, rules: BadgeRules, zone: Str) -> Bool {
  @is_registered == rules.is_registered
    and @revocation == rules.revocation
    and @grants == grants_at(rules.grants, zone)
}

pub spec fn grants_at(grants: [SavedGrant], zone: Str) -> [GrantAtZone] {
  grants
    .filter(grant => grant.zone == zone)
    .map(grant => GrantAtZone { id: grant.id, schedule: grant.schedule, period: grant.period })
}

// A record that's replaced is left where it is, so a table is meant to be thrown away now and then.
pub type BadgeTable {
  records: List<u8> = [],
  names: Names = Map(),

  // A hash table of where each badge's record starts.
  slots: List<Int> = List.filled(16, free),
  count: Int = 0,

  // The plain version: the last rules that were put for each badge.
  pub readonly held: ProofOnly<SpecMap<Text, BadgeRules>> = proof_only(SpecMap<Text, BadgeRules>()),
}
  claim is_hash_table(@slots, @records)
  claim every start in @slots {
    start == free or any badge, rules in @held { is_record(@records, @names, start, badge, rules) }
  }
  claim every badge, _ in @held { has_slot(@slots, @records, badge) }

const free = -1

pub fn BadgeTable.new() -> BadgeTable {
  claim result.held.is_empty()

  BadgeTable {}
}

pub fn BadgeTable.size_in_bytes(self) -> Int { @records.size + 8 * @slots.size }

pub fn BadgeTable.put(edit self, badge: Str, rules: BadgeRules) {
  claim @held.get(badge) == rules
  claim every other: Text { other == badge or @held.get(other) == (old @held).get(other) }

  if 4 * @count >= 3 * @slots.size { @slots = doubled(@slots, @records) }
  slot = slot_of(@slots, @records, badge)
  if @slots[slot] == free { @count += 1 }
  spec before = self
  @slots[slot] = @records.size
  add_record(edit @records, edit @names, badge, rules)
  @held = proof_only(@held.with_entry(badge, rules))

  prove every start in before.slots {
    every other, its_rules in before.held {
      if is_record(before.records, before.names, start, other, its_rules) {
        is_record(@records, @names, start, other, its_rules)
      }
    }
  } by {
    a_record_outlasts_additions(
      before.records, before.names, @records, @names, start, other, its_rules,
    )
  }

  prove every start in before.slots {
    start == free or id_at(@records, start) == id_at(before.records, start)
  }

  proof ids_are_enough(before.slots, before.records, @records)
  proof setting_a_slot(before.slots, @records, slot, before.records.size)
}

// Returns none if the badge was never put in the table.
pub fn BadgeTable.get(self, badge: Str, zone: Str) -> RulesAtZone? {
  claim (result is not none) == @held.has(badge)
  claim if result is some(found) and @held.get(badge) is some(rules) {
    found.is_part_of(rules, zone)
  }

  start = @slots[slot_of(@slots, @records, badge)]
  if start == free { none } else { read_record(@records, @names, start, zone) }
}
