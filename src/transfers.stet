// The route that moves a badge's grants to its replacement.
import error
import json { Json }
import sql { Row }
import server/db { Tx }
import server/http
import server/verbs { Verbs }
import ./access { Admin }
import ./badges { find_badge, locked_badge, registered_badge }
import ./bookings { Held }
import ./dates
import ./grants { room_for }
import ./names { Code }

pub fn add_routes(edit router: http.Router<Text>) {
  router.change("POST /badges/:id/transfer", transfer)
}

// `to` is optional here, so that an unknown badge's 404 comes first.
data Transfer is Json { to: Text? }
data Transferred is Json { moved: Int }

// This has to have every column but the badge, since a grant is moved by saving it again.
data WholeGrant is Row { zone: Text, grant: Held }

fn transfer(admin: Admin, edit tx: Tx, id: Code, asked: Transfer) -> Transferred {
  source = access.grants_to_change(admin, registered_badge(edit tx, id))
  to = error.check_field(
    "to",
    other_badge(edit tx, id, asked.to),
    "must be another registered badge",
  )
  target = access.grants_to_change(admin, access.badge(to))

  // In one order, or transfers that go opposite ways could deadlock.
  for badge in [id, to].sorted() { _ = locked_badge(admin, edit tx, badge) }

  now = Clock.now()
  var moving = tx.all<WholeGrant>("select * from {source} order by id")
  moving.retain(row => row.grant.period.state_at(now) is not :expired)
  replaced = room_for_all(moving, tx.all<WholeGrant>("select * from {target} order by id"), now)

  // A statement reaches only one badge's rows, so an update couldn't move them.
  tx.execute("delete from {target} where id = any({replaced})")
  tx.execute("delete from {source} where id = any({moving.map(row => row.grant.id)})")
  Transferred { moved: tx.insert_all(target, moving) }
}

fn other_badge(edit tx: Tx, than: Code, named: Str?) -> Code? {
  id = try Code.of(try named)
  _ = try find_badge(edit tx, id)
  if id == than { none } else { id }
}

// Like `room_for`, at each zone. Fails too at the first grant that would overlap one that's held.
fn room_for_all(moving: [WholeGrant], held: [WholeGrant], now: Moment) -> List<Int> {
  // No grant that moves is ever current together with a held one that has its zone and schedule.
  claim if succeeds {
    every row in moving {
      every other in held {
        every at: Moment {
          not (other.zone == row.zone
            and other.grant.schedule == row.grant.schedule
            and dates.is_current(other.grant.period, at)
            and dates.is_current(row.grant.period, at))
        }
      }
    }
  }

  // The other badge only loses grants that have expired, and only at a zone where it gets one.
  claim if succeeds {
    every id in result { is_replaceable(id, moving, held, now) }
  }

  var held_at = Map<Text, List<Held>>()
  for i, row in held {
    invariant every done in held[..i] {
      held_at.get(done.zone) is some(grants) and grants.has(done.grant)
    }

    invariant every zone_id, grants in held_at {
      every grant in grants {
        any other in held { other.zone == zone_id and other.grant == grant }
      }
    }

    held_at.get_or_insert(row.zone, []).push(row.grant)
  }

  var replaced = List<Int>()
  for zone_id, arriving in moving.group_by(row => row.zone) {
    invariant every id in replaced { is_replaceable(id, moving, held, now) }

    replaced += room_for(arriving.size, held_at.get(zone_id) else [], now)
  }

  for row in moving {
    others = held_at.get(row.zone) else continue
    other = bookings.oldest_overlap(others, row.grant.schedule, row.grant.period) else continue
    state = other.period.state_at(now)
    fail error.conflict(
      "Grant {row.grant.id} overlaps the other badge's grant {other.id}, which is {state}.",
      code: "granted",
    )
  }

  replaced
}

spec fn is_replaceable(id: Int, moving: [WholeGrant], held: [WholeGrant], now: Moment) -> Bool {
  any other in held {
    other.grant.id == id
      and dates.has_ended(other.grant.period, now)
      and any row in moving { row.zone == other.zone }
  }
}
