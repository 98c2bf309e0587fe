// One badge's record in a BadgeTable. Each piece has a spec function that gives its bytes. Its
// writer claims to append those, and its reader claims to give the piece back if they come next.
part of badge_table

// Records name a zone or a schedule by its position here.
type Names = Map<Text, ()>

// ## A number

spec fn number_bytes(number: Int) -> [u8] {
  opaque

  claim result.size >= 1

  leb128.encoding(Int(leb128.zigzag(number)))
}

inline fn add_number(edit records: List<u8>, number: Int) {
  claim records == old records + number_bytes(number)

  leb128.put_zigzag(edit records, number)
}

fn read_number(records: [u8], edit at: Int) -> Int {
  claim every number: Int {
    if appears_at(records, number_bytes(number), old at) {
      result == number and at == old at + number_bytes(number).size
    }
  }

  prove every number: Int {
    if appears_at(records, number_bytes(number), at) {
      leb128.end(records[at..], 0) == number_bytes(number).size
        and leb128.first(records[at..]) == leb128.zigzag(number)
    }
  } by {
    leb128.reads_back(records[at..], leb128.zigzag(number))
  }

  leb128.from_zigzag(leb128.read(records, edit at) else panic("`put` wrote a number here"))
}

// ## A text

spec fn text_bytes(text: [u8]) -> [u8] { number_bytes(text.size) + text }

fn add_text(edit records: List<u8>, text: Str) {
  claim records == old records + text_bytes(text)

  add_number(edit records, text.size)
  records.extend(text)
}

fn read_bytes(records: [u8], edit at: Int) -> [u8] {
  claim every text: Text {
    if appears_at(records, text_bytes(text), old at) {
      result == text.bytes and at == old at + text_bytes(text).size
    }
  }

  size = read_number(records, edit at)
  at += size
  records[at - size..at]
}

// ## A period

spec fn date_bytes(date: Moment?) -> [u8] {
  if date is some(it) { number_bytes(it.micros()) } else { [] }
}

// The first byte says which dates follow.
spec fn period_bytes(period: Period) -> [u8] {
  opaque

  [u8(period.from is not none) + 2 * u8(period.until is not none)]
    + date_bytes(period.from)
    + date_bytes(period.until)
}

fn add_period(edit records: List<u8>, period: Period) {
  claim records == old records + period_bytes(period)

  records.push(u8(period.from is not none) + 2 * u8(period.until is not none))
  if period.from is some(from) { add_number(edit records, from.micros()) }
  if period.until is some(until) { add_number(edit records, until.micros()) }
}

fn read_date(records: [u8], edit at: Int) -> Moment {
  claim every date: Moment {
    if appears_at(records, date_bytes(date), old at) {
      result == date and at == old at + date_bytes(date).size
    }
  }

  Moment.checked_from_micros(read_number(records, edit at)) else panic("`put` wrote a date here")
}

fn read_period(records: [u8], edit at: Int) -> Period {
  claim every period: Period {
    if appears_at(records, period_bytes(period), old at) {
      result == period and at == old at + period_bytes(period).size
    }
  }

  which = records[at]
  at += 1
  Period {
    from: if which is 1 | 3 { read_date(records, edit at) } else { none },
    until: if which is 2 | 3 { read_date(records, edit at) } else { none },
  }
}

// ## Grants

spec fn place_in(names: Names, name: Str) -> Int { names.position(name) else -1 }

spec fn grant_bytes(names: Names, grant: SavedGrant) -> [u8] {
  number_bytes(grant.id)
    + number_bytes(place_in(names, grant.zone))
    + number_bytes(if grant.schedule is some(name) { place_in(names, name) } else { -1 })
    + period_bytes(grant.period)
}

spec fn grants_bytes(names: Names, grants: [SavedGrant]) -> [u8] {
  grants.flat_map(grant => grant_bytes(names, grant))
}

spec fn has_names_of(names: Names, grants: [SavedGrant]) -> Bool {
  every grant in grants {
    names.has(grant.zone) and if grant.schedule is some(name) { names.has(name) }
  }
}

spec fn keeps_places(later: Names, earlier: Names) -> Bool {
  every name: Text {
    if earlier.has(name) { later.position(name) == earlier.position(name) }
  }
}

proof fn more_names_change_no_grant(later: Names, earlier: Names, grants: [SavedGrant]) {
  require keeps_places(later, earlier), has_names_of(earlier, grants)

  claim has_names_of(later, grants) and grants_bytes(later, grants) == grants_bytes(earlier, grants)
}

fn add_grant(edit records: List<u8>, edit names: Names, grant: SavedGrant) {
  claim keeps_places(names, old names) and has_names_of(names, [grant])
  claim records == old records + grant_bytes(names, grant)

  add_number(edit records, grant.id)
  add_number(edit records, names.position_or_insert(grant.zone, ()))
  add_number(
    edit records,
    if grant.schedule is some(name) { names.position_or_insert(name, ()) } else { -1 },
  )
  add_period(edit records, grant.period)
}

fn add_grants(edit records: List<u8>, edit names: Names, grants: [SavedGrant]) {
  claim keeps_places(names, old names) and has_names_of(names, grants)
  claim records == old records + number_bytes(grants.size) + grants_bytes(names, grants)

  add_number(edit records, grants.size)
  for i, grant in grants {
    spec earlier = names
    add_grant(edit records, edit names, grant)
    proof more_names_change_no_grant(names, earlier, grants[..i])
  }
}

// Returns none if the grant is for another zone than the one whose place is `wanted`.
inline fn read_grant(records: [u8], names: Names, edit at: Int, wanted: Int) -> GrantAtZone? {
  claim every grant: SavedGrant {
    if appears_at(records, grant_bytes(names, grant), old at) and has_names_of(names, [grant]) {
      at == old at + grant_bytes(names, grant).size
        and (result is not none) == (place_in(names, grant.zone) == wanted)
        and if result is some(found) {
          found.id == grant.id and found.schedule == grant.schedule and found.period == grant.period
        }
    }
  }

  id = read_number(records, edit at)
  is_wanted = read_number(records, edit at) == wanted
  place = read_number(records, edit at)
  period = read_period(records, edit at)
  if not is_wanted { return none }
  GrantAtZone { id, schedule: if place < 0 { none } else { names.key_at(place) }, period }
}

fn read_grants(records: [u8], names: Names, start: Int, zone: Str) -> List<GrantAtZone> {
  claim every grants: List<SavedGrant> {
    if appears_at(records, number_bytes(grants.size) + grants_bytes(names, grants), start)
        and has_names_of(names, grants) {
      result == grants_at(grants, zone)
    }
  }

  var at = start, found = List<GrantAtZone>()
  wanted = names.position(zone) else return found
  count = read_number(records, edit at)
  for i in 0..count {
    invariant every grants: List<SavedGrant> {
      if appears_at(records, number_bytes(grants.size) + grants_bytes(names, grants), start)
          and has_names_of(names, grants) {
        count == grants.size
          and found == grants_at(grants[..i], zone)
          and appears_at(records, grants_bytes(names, grants[i..]), at)
      }
    }

    if read_grant(records, names, edit at, wanted) is some(grant) { found.push(grant) }
  }

  found
}

// ## A record

spec fn revocation_bytes(revocation: Revocation?) -> [u8] {
  if revocation is some(it) { [u8(1)] + number_bytes(it.id) + text_bytes(it.note) } else { [u8(0)] }
}

fn add_revocation(edit records: List<u8>, revocation: Revocation?) {
  claim records == old records + revocation_bytes(revocation)

  records.push(u8(revocation is not none))
  if revocation is some(oldest) {
    add_number(edit records, oldest.id)
    add_text(edit records, oldest.note)
  }
}

fn read_revocation(records: [u8], edit at: Int) -> Revocation? {
  claim every revocation: Revocation? {
    if appears_at(records, revocation_bytes(revocation), old at) {
      result == revocation and at == old at + revocation_bytes(revocation).size
    }
  }

  at += 1
  if records[at - 1] == 0 { return none }
  id = read_number(records, edit at)
  Revocation { id, note: read_bytes(records, edit at).utf8() else panic("a note was put as text") }
}

spec fn record_bytes(names: Names, badge: Str, rules: BadgeRules) -> [u8] {
  text_bytes(badge)
    + [u8(rules.is_registered)]
    + revocation_bytes(rules.revocation)
    + (number_bytes(rules.grants.size) + grants_bytes(names, rules.grants))
}

spec fn is_record(records: [u8], names: Names, start: Int, badge: Str, rules: BadgeRules) -> Bool {
  opaque
  appears_at(records, record_bytes(names, badge, rules), start)
    and has_names_of(names, rules.grants)
}

fn add_record(edit records: List<u8>, edit names: Names, badge: Str, rules: BadgeRules) {
  claim (old records).is_prefix_of(records) and keeps_places(names, old names)
  claim is_record(records, names, old records.size, badge, rules)

  add_text(edit records, badge)
  records.push(u8(rules.is_registered))
  add_revocation(edit records, rules.revocation)
  add_grants(edit records, edit names, rules.grants)
}

fn read_record(records: [u8], names: Names, start: Int, zone: Str) -> RulesAtZone {
  claim every badge: Text {
    every rules: BadgeRules {
      if is_record(records, names, start, badge, rules) { result.is_part_of(rules, zone) }
    }
  }

  var at = start
  _ = read_bytes(records, edit at)
  is_registered = records[at] == 1
  at += 1
  revocation = read_revocation(records, edit at)
  RulesAtZone { is_registered, revocation, grants: read_grants(records, names, at, zone) }
}

// ## A record's id

spec fn id_at(records: [u8], start: Int) -> [u8] {
  opaque

  if not 0 <= start <= records.size { return [] }
  from = start + leb128.end(records[start..], 0)
  to = from + leb128.from_zigzag(leb128.first(records[start..]))
  if from <= to <= records.size { records[from..to] } else { [] }
}

fn badge_at(records: [u8], start: Int) -> [u8] {
  claim result == id_at(records, start)

  var at = start
  read_bytes(records, edit at)
}

proof fn a_record_starts_with_its_id(
  records: [u8],
  names: Names,
  start: Int,
  badge: Str,
  rules: BadgeRules,
) {
  about is_record(records, names, start, badge, rules)
  claim if is_record(records, names, start, badge, rules) {
    start >= 0 and id_at(records, start) == badge.bytes
  }

  if is_record(records, names, start, badge, rules) {
    prove appears_at(records, text_bytes(badge), start)
    prove appears_at(records, number_bytes(badge.size), start)
    leb128.reads_back(records[start..], leb128.zigzag(badge.size))
  }
}

proof fn a_record_outlasts_additions(
  records: [u8],
  names: Names,
  longer: [u8],
  more: Names,
  start: Int,
  badge: Str,
  rules: BadgeRules,
) {
  require records.is_prefix_of(longer),
    keeps_places(more, names),
    is_record(records, names, start, badge, rules)

  claim is_record(longer, more, start, badge, rules)

  more_names_change_no_grant(more, names, rules.grants)
}
