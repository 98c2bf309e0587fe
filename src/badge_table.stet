// Many badges' rules, packed into one list of bytes. A badge with three grants takes about 40.
import leb128
import xxh
import ./clearance { Revocation }

// A grant as it's saved, which only names its schedule.
pub data SavedGrant { id: Int, zone: Text, schedule: Text? }

// One badge's rows. `revocation` is its oldest, and `grants` has the oldest first.
pub data BadgeRules { is_registered: Bool, revocation: Revocation?, grants: List<SavedGrant> }

// The same for one zone.
pub data RulesAtZone { is_registered: Bool, revocation: Revocation?, grants: List<GrantAtZone> }
pub data GrantAtZone { id: Int, schedule: Str? }

// A record is the badge's id, whether it's registered, whether it's revoked, any revocation, and
// its grants. A replaced one is left where it is, so a table is meant to be thrown away now and
// then.
pub type BadgeTable {
  records: List<u8> = [],

  // A hash table of where each badge's record starts. Its size is a power of two.
  slots: List<Int> = List.filled(16, free),
  count: Int = 0,

  // Records name a zone or a schedule by its position here.
  names: Map<Text, ()> = Map(),
}

const free = -1

pub fn BadgeTable.new() -> BadgeTable { BadgeTable {} }

pub fn BadgeTable.size_in_bytes(self) -> Int { @records.size + 8 * @slots.size }

pub fn BadgeTable.put(edit self, badge: Str, rules: BadgeRules) {
  if 4 * @count >= 3 * @slots.size { @double_slots() }
  slot = @slot_of(badge)
  if @slots[slot] == free { @count += 1 }
  @slots[slot] = @records.size

  @add_text(badge)
  @records.push(u8(rules.is_registered))
  @records.push(u8(rules.revocation is not none))
  if rules.revocation is some(revocation) {
    @add_number(revocation.id)
    @add_text(revocation.note)
  }

  @add_number(rules.grants.size)
  for grant in rules.grants {
    @add_number(grant.id)
    @add_number(@place_of(grant.zone))
    @add_number(if grant.schedule is some(name) { @place_of(name) } else { -1 })
  }
}

// Returns none if the badge was never put in the table.
pub fn BadgeTable.get(self, badge: Str, zone: Str) -> RulesAtZone? {
  var at = @slots[@slot_of(badge)]
  if at == free { return none }

  _ = read_bytes(@records, edit at)
  (is_registered, is_revoked) = (@records[at] == 1, @records[at + 1] == 1)
  at += 2

  var rules = RulesAtZone { is_registered, revocation: none, grants: [] }
  if is_revoked {
    id = read_number(@records, edit at)
    note = read_bytes(@records, edit at).utf8() else panic("a note was put as text")
    rules.revocation = Revocation { id, note }
  }

  wanted = @names.position(zone) else return rules
  for _ in 0..read_number(@records, edit at) {
    id = read_number(@records, edit at)
    is_wanted = read_number(@records, edit at) == wanted
    place = read_number(@records, edit at)
    if is_wanted {
      rules.grants.push(GrantAtZone {
        id,
        schedule: if place < 0 { none } else { @names.key_at(place) },
      })
    }
  }

  rules
}

// Returns the badge's slot, or else the free one where it would go.
fn BadgeTable.slot_of(self, badge: [u8]) -> Int {
  var slot = Int(xxh.xxh64(badge) % u64(@slots.size))
  while @slots[slot] != free and @badge_at(@slots[slot]) != badge {
    slot = (slot + 1) & (@slots.size - 1)
  }

  slot
}

fn BadgeTable.badge_at(self, start: Int) -> [u8] {
  var at = start
  read_bytes(@records, edit at)
}

fn BadgeTable.double_slots(edit self) {
  size = 2 * @slots.size
  for start in replace(edit @slots, List.filled(size, free)) {
    if start == free { continue }
    slot = @slot_of(@badge_at(start))
    @slots[slot] = start
  }
}

fn BadgeTable.place_of(edit self, name: Str) -> Int { @names.position_or_insert(name, ()) }

fn BadgeTable.add_number(edit self, number: Int) { leb128.put_zigzag(edit @records, number) }

fn BadgeTable.add_text(edit self, text: Str) {
  @add_number(text.size)
  @records.extend(text)
}

fn read_number(records: [u8], edit at: Int) -> Int {
  leb128.from_zigzag(leb128.read(records, edit at) else panic("`put` wrote a number here"))
}

fn read_bytes(records: [u8], edit at: Int) -> [u8] {
  size = read_number(records, edit at)
  at += size
  records[at - size..at]
}
