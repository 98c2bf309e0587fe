// Shows grants to administrators, in a badge's list and in a zone's.
import error
import format { Flat }
import json { Json }
import sql { Row }
import zone
import server/db { Page, Tx }
import server/http
import server/verbs { Verbs }
import ./access { Admin }
import ./database { Paging }
import ./dates { State }
import ./grants { GrantWithTimeZone }
import ./names { Code }
import ./saved_grant { SavedGrant }
import ./zones { Zone, clock_of }

pub fn add_routes(edit router: http.Router<Text>) {
  router.query("GET /zones/:id/grants", for_zone)
}

// When a grant applies, as both lists show it.
data Terms { schedule: Text?, from: Text?, until: Text?, state: State }
Terms is Json { writes_null = true }

fn terms_of(grant: SavedGrant, now: Moment, written: fn(Moment) -> Text) -> Flat<Terms> {
  Flat(Terms {
    schedule: grant.schedule,
    from: grant.period.from.map(written),
    until: grant.period.until.map(written),
    state: grant.period.state_at(now),
  })
}

// ## A badge's list, which is part of GET /badges/:id

pub data ShownForBadge is Json { id: Int, zone: Text, terms: Flat<Terms> }

pub fn for_badge(edit tx: Tx, badge: access.Badge) -> List<ShownForBadge> {
  rows = tx.all<GrantWithTimeZone>("select * from {grants.with_time_zones(badge)} g order by id")

  // A badge can have thousands of dates, so each time zone is loaded once, when a date needs it.
  var clocks = Map<Text, zone.Zone>()
  now = Clock.now()
  rows.map(row => ShownForBadge {
    id: row.grant.id,
    zone: row.grant.zone,
    terms: terms_of(row.grant, now, date => {
      dates.written(date, clocks.get_or_insert_by(row.time_zone, () => clock_of(row.time_zone)))
    }),
  })
}

// ## A zone's list

data GrantFilter is http.Query { state: State? }
data GrantWithHolder is Row { grant: SavedGrant, badge: Text, holder: Text, is_revoked: Bool }
data ShownForZone is Json { id: Int, badge: Text, holder: Text, revoked: Bool, terms: Flat<Terms> }

fn for_zone(
  admin: Admin,
  edit tx: Tx,
  id: Code,
  filter: GrantFilter,
  paging: Paging,
) -> Page<ShownForZone> {
  at_door = clock_of(error.found(tx.find<Zone>(access.zones(), id)).time_zone)
  var rows: sql.Rows<GrantWithHolder> = """
    select g.id, g.zone, g.schedule, g.valid_from, g.valid_until, g.badge, b.holder,
      exists (select 1 from {access.all_revocations(admin)} r where r.badge = g.badge) as is_revoked
    from {access.all_grants(admin)} g join {access.all_badges(admin)} b on b.id = g.badge
    where g.zone = {id}
    """

  // This is `Period.state_at` in SQL, by the server's clock as a scan is.
  now = Clock.now()
  if filter.state is some(state) {
    rows = rows.where(match state {
      :upcoming => "valid_from > {now}"
      :current => "(valid_from > {now} or valid_until <= {now}) is not true"
      :expired => "valid_until <= {now}"
    })
  }

  page = tx.page<GrantWithHolder>(rows, "id", paging.page())
  items = page.items.map(row => ShownForZone {
    id: row.grant.id,
    badge: row.badge,
    holder: row.holder,
    revoked: row.is_revoked,
    terms: terms_of(row.grant, now, date => dates.written(date, at_door)),
  })

  Page { items, next: page.next }
}
