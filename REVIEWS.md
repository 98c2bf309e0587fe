# Reviews

## 2027-01-07, at 0537d73
One bug, in bulk imports. I found none in transfers or in a scan's answer.

### Bug: an import by SQL can keep any badge from being revoked for a minute and a half
**Input.** With the server running, and a badge `lost` that has a grant for `lobby`, import a roster
in date order. It has 10 guards, 500 doors and 20 shifts, which is 100,000 grants, all within the limits.

    insert into zone select 'z' || n, 'UTC' from generate_series(1, 500) n;
    insert into badge select 'g' || n, 'Guard' from generate_series(1, 10) n;
    insert into zone_grant (badge, zone, valid_from, valid_until)
    select 'g' || b, 'z' || z, current_date + d + time '09:00', current_date + d + time '17:00'
    from generate_series(1, 10) b, generate_series(1, 500) z, generate_series(1, 20) d order by d, z, b;

After 10 s, send `POST /badges/lost/revocations` with `{"note": "lost"}`.

**The right answer** is 201 within seconds. NOTES.md says that an import holds up changes "for about
3 s for each 100,000 rows", after about 6 s of checks.

**What happened.** The import took 93 s. The revocation got 503 after 31 s, and so did a second try.
Neither was saved, and scans kept letting `lost` in. A third try got 201 as the import ended. An
earlier run took 92 s.

The same rows with `order by b, d, z` take 5 s, and hold up a revocation for 0.3 s. When 100,000
undated grants are listed door by door, they hold one up for 17 s if they're for 100 badges, and for
3.5 s if they're for 1,000.

### For the owner to decide
README.md or NOTES.md names each of these gaps. I tried them, and each could hurt someone.
- **A spare card's old visit blocks a transfer.** An undated lobby grant can't move to a card whose
  only grant is a lobby visit from last year. It gets 409, `granted`, which names the grant that
  couldn't move and not the visit to delete. This is the open question in NOTES.md.
- **A removed administrator can keep a tablet's key** that they made. It still gets answers.
- **A former chief can't be removed.** A new chief gets 403, and the old one still logs in.
- **While a trigger is off, a revoked badge gets in.** With revocation's `note_change` off, a
  revocation through the API got 201, and the badge was allowed until the trigger was on again.
- **A tablet whose row is deleted by SQL still gets answers,** and `DELETE /tablets/:id` gets 404.
- **A key can outlast an expiry that's set by SQL.** One still worked 8 s after it.
- **A copy from before grants had dates lets expired visitors in,** if it's left running through an
  upgrade. The new copy starts beside it.

### What I tried
All of it was on the built program, mostly with two copies on one database.
- 12,000 random bookings, transfers, PATCHes, revocations, deletions and changes to zones and
  schedules, in six time zones. The refusals, the next scans and the paged lists matched a model of my own.
- Odd ids, cards, names, JSON and dates, times that the clock skips or repeats, and a visit that
  starts and ends by the real clock.
- A tablet's key on administrators' routes, an ordinary administrator on the chief's, a removed
  administrator, a deleted tablet, and requests repeated with an `Idempotency-Key`.
- Up to 64 changes at once, including transfers from one badge and to one badge.
- Transfers of 10,000 grants (0.6 s) and 50,000 (3 s), and `kill -9` at eight moments during or just
  after a transfer. Each was saved whole or not at all.
- A truncate, a restore, and connections to the database that are cut or go silent. When they went
  silent, one scan waited 10 s for its 503, and the next was answered.
- Rows made by SQL that the API would refuse, which I don't count as bugs. An unknown time zone gives
  that zone's scans 500. A window from "9:00" gives `GET /schedules` 500, and the cache's filling
  fails until it's gone. Other scans were answered rightly.

I didn't try a failover, a restart of Postgres, copies whose clocks differ, or
`session_replication_role = replica`, which the development database's user may not set.
