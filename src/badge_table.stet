// Many badges' rules, packed into one list of bytes. A badge with three grants takes about 40.
part badge_records

import leb128
import xxh
import ./clearance { Revocation }

// A grant as it's saved, which only names its schedule.
pub data SavedGrant { id: Int, zone: Text, schedule: Text? }

// One badge's rows. `revocation` is its oldest, and `grants` has the oldest first.
pub data BadgeRules { is_registered: Bool, revocation: Revocation?, grants: List<SavedGrant> }

// The same for one zone.
pub data RulesAtZone { is_registered: Bool, revocation: Revocation?, grants: List<GrantAtZone> }
pub data GrantAtZone { id: Int, schedule: Str? }

pub spec fn RulesAtZone.is_part_of(self, rules: BadgeRules, zone: Str) -> Bool {
  @is_registered == rules.is_registered
    and @revocation == rules.revocation
    and @grants == grants_at(rules.grants, zone)
}

pub spec fn grants_at(grants: [SavedGrant], zone: Str) -> [GrantAtZone] {
  grants
    .filter(grant => grant.zone == zone)
    .map(grant => GrantAtZone { id: grant.id, schedule: grant.schedule })
}

// A record that's replaced is left where it is, so a table is meant to be thrown away now and then.
pub type BadgeTable {
  records: List<u8> = [],

  // A hash table of where each badge's record starts. Its size is a power of two.
  slots: List<Int> = List.filled(16, free),
  count: Int = 0,

  names: Names = Map(),
}

const free = -1

pub fn BadgeTable.new() -> BadgeTable { BadgeTable {} }

pub fn BadgeTable.size_in_bytes(self) -> Int { @records.size + 8 * @slots.size }

pub fn BadgeTable.put(edit self, badge: Str, rules: BadgeRules) {
  if 4 * @count >= 3 * @slots.size { @double_slots() }
  slot = @slot_of(badge)
  if @slots[slot] == free { @count += 1 }
  @slots[slot] = @records.size
  add_record(edit @records, edit @names, badge, rules)
}

// Returns none if the badge was never put in the table.
pub fn BadgeTable.get(self, badge: Str, zone: Str) -> RulesAtZone? {
  start = @slots[@slot_of(badge)]
  if start == free { none } else { read_record(@records, @names, start, zone) }
}

// Returns the badge's slot, or else the free one where it would go.
fn BadgeTable.slot_of(self, badge: [u8]) -> Int {
  var slot = Int(xxh.xxh64(badge) % u64(@slots.size))
  while @slots[slot] != free and @badge_at(@slots[slot]) != badge {
    slot = (slot + 1) & (@slots.size - 1)
  }

  slot
}

fn BadgeTable.badge_at(self, start: Int) -> [u8] {
  var at = start
  read_bytes(@records, edit at)
}

fn BadgeTable.double_slots(edit self) {
  size = 2 * @slots.size
  for start in replace(edit @slots, List.filled(size, free)) {
    if start == free { continue }
    slot = @slot_of(@badge_at(start))
    @slots[slot] = start
  }
}
