// A BadgeTable's hash table. A search starts at a badge's home, and goes on until it finds the
// badge or a free slot. No slot is ever freed.
part of badge_table

inline fn home_of(badge: [u8], size: Int) -> Int { Int(xxh.xxh64(badge) % u64(size)) }

// Returns the badge's slot, or else the free one where it would go.
fn slot_of(slots: [Int], records: [u8], badge: [u8]) -> Int {
  proved require is_power_of_two(slots.size)
  claim 0 <= result < slots.size and search_reaches(slots, records, badge, result)
  claim slots[result] == free or id_at(records, slots[result]) == badge

  var slot = home_of(badge, slots.size)
  while slots[slot] != free and badge_at(records, slots[slot]) != badge {
    invariant 0 <= slot < slots.size and search_reaches(slots, records, badge, slot)

    proof masking_wraps(slot + 1, slots.size)
    slot = (slot + 1) & (slots.size - 1)
  }

  slot
}

fn doubled(slots: [Int], records: [u8]) -> List<Int> {
  proved require is_power_of_two(slots.size)
  claim is_hash_table(result, records)
  claim every start in result { start == free or slots.has(start) }
  claim every start in slots {
    start == free or has_slot(result, records, id_at(records, start))
  }

  var larger = List.filled(2 * slots.size, free)
  for i, start in slots {
    invariant is_hash_table(larger, records)
    invariant every moved in larger { moved == free or slots.has(moved) }
    invariant every moved in slots[..i] {
      moved == free or has_slot(larger, records, id_at(records, moved))
    }

    if start == free { continue }
    slot = slot_of(larger, records, badge_at(records, start))
    proof setting_a_slot(larger, records, slot, start)
    larger[slot] = start
  }

  larger
}

spec fn is_power_of_two(size: Int) -> Bool { 0 < size <= 1 << 56 and (size & (size - 1)) == 0 }

proof fn masking_wraps(slot: Size, size: Size) {
  require is_power_of_two(size), slot <= size

  claim (slot & (size - 1)) == if slot == size { 0 } else { slot }
}

// Every slot from the badge's home up to `slot`, going round the end, has some other badge.
spec fn search_reaches(slots: [Int], records: [u8], badge: [u8], slot: Int) -> Bool {
  home = Int(xxh.xxh64_spec(badge, 0)) % max(slots.size, 1)
  every i, start in slots {
    if (if home <= slot { home <= i < slot } else { home <= i or i < slot }) {
      start != free and id_at(records, start) != badge
    }
  }
}

spec fn is_hash_table(slots: [Int], records: [u8]) -> Bool {
  is_power_of_two(slots.size) and every slot, start in slots {
    start == free or search_reaches(slots, records, id_at(records, start), slot)
  }
}

spec fn has_slot(slots: [Int], records: [u8], badge: [u8]) -> Bool {
  any start in slots { start != free and id_at(records, start) == badge }
}

proof fn ids_are_enough(slots: [Int], records: [u8], longer: [u8]) {
  require every start in slots {
    start == free or id_at(longer, start) == id_at(records, start)
  }

  claim if is_hash_table(slots, records) { is_hash_table(slots, longer) }
  claim every badge: Text {
    every slot in 0..slots.size {
      if search_reaches(slots, records, badge, slot) { search_reaches(slots, longer, badge, slot) }
    }
  }
}

proof fn setting_a_slot(slots: [Int], records: [u8], slot: Int, start: Int) {
  spec badge = id_at(records, start)

  require is_hash_table(slots, records), 0 <= slot < slots.size, start != free
  require search_reaches(slots, records, badge, slot)
  require slots[slot] == free or id_at(records, slots[slot]) == badge

  claim is_hash_table(slots.with_item_at(slot, start), records)
  claim every i, other in slots { i == slot or other == free or id_at(records, other) != badge }
}
