import json { Json }
import sql
import zone
import server/scenarios { Reply, TestClient }
import ./dates { clock_of, utc }
import ./helpers {
  chief, new_tablet, register, revoke_badge, set_schedule, set_zone, try_grant, try_scan,
  try_transfer, with_server, with_upgrade_from,
}
import ./week { Day, window }

test "a grant from before there were dates has no bounds, and keeps its answers" with scenarios {
  inserts: [Sql] = [
    "insert into zone values ('lobby', 'Europe/Berlin')",
    "insert into badge values ('b1', 'Ada')",
    "insert into zone_grant (badge, zone) values ('b1', 'lobby')",
  ]

  with_upgrade_from(:before_dates, inserts, () => {
    admin = chief()
    expect admin.get("/badges/b1").json_at("grants")
      == `[{"id":1,"zone":"lobby","schedule":null,"from":null,"until":null,"state":"current"}]`
    expect try_scan(new_tablet(admin).1).json_at("rule") == `{"kind":"grant","id":1}`
    expect try_grant(admin, "b1", "lobby", from: "2027-03-01T09:00").status() == 409
  })
}

// ## The server against a plain list of rules

type Who = ada | bo
type Door = lobby | vault
type Shift = early | late

// A scene begins within each of these hours in its own time zone, and in neither of the others.
table Hours | time_zone: Str     | day: Day | start: Str | end: Str {
  days      | "UTC"              | :mon     | "08:00"    | "16:00"
  evenings  | "Asia/Tokyo"       | :mon     | "16:00"    | "24:00"
  nights    | "America/New_York" | :sun     | "22:00"    | "06:00"
}

// Dates and the clock are set to one of a few ticks, all of which fall within the same Hours.
type Tick = Int where 0 <= it <= 3

fn moment_of(tick: Tick) -> Moment { utc("2027-03-01T09:00:00Z") + 20m * tick }
fn date_of(tick: Tick?) -> Text? { zone.format("%FT%RZ", moment_of(try tick)) }

data Visit { from: Tick? = none, until: Tick? = none }

// The ticks during which it's current. -1 is all the time before the first.
fn Visit.ticks(self) -> List<Int> {
  [-1, 0, 1, 2, 3].filter(tick => (@from else -1) <= tick < (@until else 4))
}

data DatesToSend is Json { from: Text??, until: Text?? }

type Action =
  | register(Who)
  | delete_badge(Who)
  | grant(Who, Door, Shift?, Visit)
  | extend(Who, is_oldest: Bool, from: Tick??, until: Tick??)
  | delete_grant(Who, is_oldest: Bool)
  | transfer(Who, to: Who)
  | revoke(Who)
  | lift(Who, is_oldest: Bool)
  | set_shift(Shift, Hours)
  | move_door(Door, Hours)
  | set_clock(Tick)
  | crash

type Actions = List<Action> where it.size <= 12

data PlainGrant { id: Int, door: Door, shift: Shift?, visit: Visit }
data PlainBadge { grants: List<PlainGrant> = [], revocations: List<Int> = [] }

// The oldest grant that keeps the badge from having this one, as a refusal names it.
fn PlainBadge.obstacle(self, new: PlainGrant, now: Tick) -> Text? {
  rivals =
    @grants.filter(held => held.id != new.id and held.door == new.door and held.shift == new.shift)
  oldest =
    try rivals.first_where(held => held.visit.ticks().any(tick => new.visit.ticks().has(tick)))
  ticks = oldest.visit.ticks()
  state = if ticks.has(now) { "current" } else if ticks[0] > now { "upcoming" } else { "expired" }
  "grant {oldest.id}, which is {state}"
}

// Checks the reply to a request to make or change this grant.
fn PlainBadge.expect_reply(self, reply: Reply, new: PlainGrant, now: Tick, if_saved: Int) {
  if @obstacle(new, now) is some(named) {
    expect reply.status() == 409 and reply.text_at("error") == "It overlaps {named}."
  } else {
    expect reply.status() == if new.visit.ticks().is_empty() { 400 } else { if_saved }
  }
}

type PlainSite {
  now: Tick = 0,
  badges: Map<Who, PlainBadge> = Map(),
  shifts: Map<Shift, Hours> = Map(),
  doors: Map<Door, Hours> = Map(),
}

// Takes the action in both the server and the plain site, unless there's nothing for it to change.
fn PlainSite.act(edit self, admin: TestClient, action: Action) {
  match action {
    :register(who) => {
      register(admin, who.name)
      _ = @badges.get_or_insert(who, PlainBadge {})
    }
    :delete_badge(who) => if @badges.swap_remove(who) is not none { delete(admin, "/badges/{who}") }
    :grant(who, door, shift, visit) => {
      edit badge = @badges.get(who) else return
      new = PlainGrant { id: 0, door, shift, visit }
      reply = try_grant(
        admin,
        who.name,
        door.name,
        shift?.name,
        date_of(visit.from),
        date_of(visit.until),
      )
      badge.expect_reply(reply, new, @now, if_saved: 201)
      if reply.status() == 201 {
        badge.grants.push(PlainGrant { ..new, id: reply.int_at("id") })
      }
    }
    :extend(who, is_oldest, from, until) => {
      edit badge = @badges.get(who) else return
      at = if is_oldest { 0 } else { badge.grants.size - 1 }
      held = badge.grants.get(at) else return
      visit = Visit { from: from else held.visit.from, until: until else held.visit.until }
      new = PlainGrant { ..held, visit }
      sent = DatesToSend {
        from: from.map(tick => date_of(tick)),
        until: until.map(tick => date_of(tick)),
      }

      reply = admin.patch("/badges/{who}/grants/{new.id}", json.encode(sent))
      badge.expect_reply(reply, new, @now, if_saved: 204)
      if reply.status() == 204 { badge.grants[at] = new }
    }
    :delete_grant(who, is_oldest) => {
      edit badge = @badges.get(who) else return
      deleted = take_from_an_end(edit badge.grants, is_oldest) else return
      delete(admin, "/badges/{who}/grants/{deleted.id}")
    }
    :transfer(who, to) => @transfer(try_transfer(admin, who.name, to.name), who, to)
    :revoke(who) => {
      edit badge = @badges.get(who) else return
      badge.revocations.push(revoke_badge(admin, who.name))
    }
    :lift(who, is_oldest) => {
      edit badge = @badges.get(who) else return
      id = take_from_an_end(edit badge.revocations, is_oldest) else return
      delete(admin, "/badges/{who}/revocations/{id}")
    }
    :set_shift(shift, hours) => {
      set_schedule(admin, shift.name, [window([hours.day], hours.start, hours.end)])
      @shifts[shift] = hours
    }
    :move_door(door, hours) => {
      set_zone(admin, door.name, hours.time_zone)
      @doors[door] = hours
    }
    :set_clock(tick) => {
      scenarios.move_clock(moment_of(tick) - Clock.now())
      @now = tick
    }
    :crash => {
      scenarios.kill()
      scenarios.start([])
    }
  }
}

// There are too few actions to reach the limit of grants.
fn PlainSite.transfer(edit self, reply: Reply, who: Who, to: Who) {
  if not @badges.has(who) or not @badges.has(to) or who == to {
    expect reply.status() == if @badges.has(who) { 400 } else { 404 }
    return
  }

  moving = @badges[who].grants.filter(held => held.visit.ticks().any(tick => tick >= @now))
  for held in moving {
    named = @badges[to].obstacle(held, @now) else continue
    expect reply.status() == 409
      and reply.text_at("error") == "Grant {held.id} overlaps the other badge's {named}."
    return
  }

  expect reply.int_at("moved") == moving.size
  @badges[who].grants.retain(held => not moving.has(held))
  @badges[to].grants = (@badges[to].grants + moving).sorted_by(held => held.id)
}

fn delete(admin: TestClient, path: Str) { expect admin.delete(path).status() == 204 }

fn take_from_an_end<T>(edit items: List<T>, is_oldest: Bool) -> T? {
  if is_oldest and not items.is_empty() { items.remove(0) } else { items.pop() }
}

// Returns the JSON of the rule that should decide a scan.
fn PlainSite.rule(self, who: Who, door: Door) -> Text {
  badge = @badges.get(who) else return `{"kind":"unknown_badge"}`
  if badge.revocations.min() is some(id) {
    return json.object().put("kind", "revocation").put("id", id).put("note", "lost").finish()
  }

  grants = badge.grants.filter(held => held.door == door)
  current = grants.filter(held => held.visit.ticks().has(@now))
  for held in current {
    if held.shift is some(shift) and @shifts[shift] != @doors[door] { continue }
    return json.object().put("kind", "grant").put("id", held.id).finish()
  }

  if current.first() is some(oldest) {
    return denial("outside_schedule", oldest.id, "schedule", oldest.shift?.name)
  }

  at_door = clock_of(@doors[door].time_zone)
  for tick in @now + 1..=3 {
    next = grants.first_where(held => held.visit.from == tick) else continue
    return denial("not_started", next.id, "from", dates.written(moment_of(tick), at_door))
  }

  for tick in reverse 0..=@now {
    last = grants.first_where(held => held.visit.until == tick) else continue
    return denial("expired", last.id, "until", dates.written(moment_of(tick), at_door))
  }

  `{"kind":"no_grant"}`
}

fn denial(kind: Str, grant: Int, field: Str, value: Str?) -> Text {
  json.object().put("kind", kind).put("grant", grant).put(field, value).finish()
}

fn PlainSite.expect_answers(self, tablet: TestClient) {
  for who in Who.all {
    for door in Door.all {
      reply = try_scan(tablet, who.name, door.name)
      expect reply.json_at("rule") == @rule(who, door)
      expect reply.json_at("allowed") == "{reply.text_at("rule.kind") == "grant"}"
    }
  }
}

const first_actions: [Action] = [
  :move_door(:lobby, :days),
  :move_door(:vault, :nights),
  :set_shift(:early, :days),
  :set_shift(:late, :nights),
  :register(:ada),
  :register(:bo),
  :grant(:ada, :lobby, :late, Visit {}),
  :grant(:ada, :lobby, :early, Visit {}),
  :grant(:ada, :vault, :late, Visit {}),
  :grant(:bo, :vault, :early, Visit {}),
  :grant(:bo, :lobby, none, Visit { until: 0 }),
  :grant(:bo, :lobby, none, Visit { from: 1, until: 2 }),
]

test "whatever administrators do, each scan gets the answer of a plain list of rules" (
  actions: Actions,
) with scenarios {
  set_time_limit(300s)
  with_server(() => {
    admin = chief()
    (_, tablet) = new_tablet(admin)
    var site = PlainSite {}
    for action in first_actions { site.act(admin, action) }
    for action in actions {
      site.act(admin, action)

      // A badge that has just changed is read from the database, and soon after from the cache.
      site.expect_answers(tablet)
      scenarios.wait(200ms)
      site.expect_answers(tablet)
    }
  })
}
