# Reviews

## 2027-01-07, at 0537d73
One bug, in bulk imports. I found none in transfers or in a scan's answer.

### Bug: an import by SQL can keep any badge from being revoked for a minute and a half
**Input.** With the server running, and a badge `lost` that has a grant for `lobby`, import a roster
in date order. It has 10 guards, 500 doors and 20 shifts, which is 100,000 grants, all within the limits.

    insert into zone select 'z' || n, 'UTC' from generate_series(1, 500) n;
    insert into badge select 'g' || n, 'Guard' from generate_series(1, 10) n;
    insert into zone_grant (badge, zone, valid_from, valid_until)
    select 'g' || b, 'z' || z, current_date + d + time '09:00', current_date + d + time '17:00'
    from generate_series(1, 10) b, generate_series(1, 500) z, generate_series(1, 20) d order by d, z, b;

After 10 s, send `POST /badges/lost/revocations` with `{"note": "lost"}`.

**The right answer** is 201 within seconds. NOTES.md says that an import holds up changes "for about
3 s for each 100,000 rows", after about 6 s of checks.

**What happened.** The import took 93 s. The revocation got 503 after 31 s, and so did a second try.
Neither was saved, and scans kept letting `lost` in. A third try got 201 as the import ended. An
earlier run took 92 s.

The same rows with `order by b, d, z` take 5 s, and hold up a revocation for 0.3 s. When 100,000
undated grants are listed door by door, they hold one up for 17 s if they're for 100 badges, and for
3.5 s if they're for 1,000.

### For the owner to decide
README.md or NOTES.md names each of these gaps. I tried them, and each could hurt someone.
- **A spare card's old visit blocks a transfer.** An undated lobby grant can't move to a card whose
  only grant is a lobby visit from last year. It gets 409, `granted`, which names the grant that
  couldn't move and not the visit to delete. This is the open question in NOTES.md.
- **A removed administrator can keep a tablet's key** that they made. It still gets answers.
- **A former chief can't be removed.** A new chief gets 403, and the old one still logs in.
- **While a trigger is off, a revoked badge gets in.** With revocation's `note_change` off, a
  revocation through the API got 201, and the badge was allowed until the trigger was on again.
- **A tablet whose row is deleted by SQL still gets answers,** and `DELETE /tablets/:id` gets 404.
- **A key can outlast an expiry that's set by SQL.** One still worked 8 s after it.
- **A copy from before grants had dates lets expired visitors in,** if it's left running through an
  upgrade. The new copy starts beside it.

### What I tried
All of it was on the built program, mostly with two copies on one database.
- 12,000 random bookings, transfers, PATCHes, revocations, deletions and changes to zones and
  schedules, in six time zones. The refusals, the next scans and the paged lists matched a model of my own.
- Odd ids, cards, names, JSON and dates, times that the clock skips or repeats, and a visit that
  starts and ends by the real clock.
- A tablet's key on administrators' routes, an ordinary administrator on the chief's, a removed
  administrator, a deleted tablet, and requests repeated with an `Idempotency-Key`.
- Up to 64 changes at once, including transfers from one badge and to one badge.
- Transfers of 10,000 grants (0.6 s) and 50,000 (3 s), and `kill -9` at eight moments during or just
  after a transfer. Each was saved whole or not at all.
- A truncate, a restore, and connections to the database that are cut or go silent. When they went
  silent, one scan waited 10 s for its 503, and the next was answered.
- Rows made by SQL that the API would refuse, which I don't count as bugs. An unknown time zone gives
  that zone's scans 500. A window from "9:00" gives `GET /schedules` 500, and the cache's filling
  fails until it's gone. Other scans were answered rightly.

I didn't try a failover, a restart of Postgres, copies whose clocks differ, or
`session_replication_role = replica`, which the development database's user may not set.

## 2027-01-07, at 64fc1ce
Two bugs, and each lets a revoked badge in without warning. Both need a particular setup of the
database. The code hasn't changed since the review above, so its bug is still open too.

### Bug: with two sites in one database, one misses an edit that's made to both at once
**Input.** Create the schemas `north` and `south` in one database, and start a server on each, with
`schema=north` and `schema=south` in `DATABASE_URL` (`stet doc SQL-OPERATIONS.schemas`). At each site,
give a badge `ada` a grant for `lobby`, and scan it. Then revoke it at both, and scan it again.

    begin;
    insert into north.revocation (badge, note) values ('ada', 'dismissed');
    insert into south.revocation (badge, note) values ('ada', 'dismissed');
    commit;

**The right answer** is `revocation` at both sites, by rules 1 and 5 in NOTES.md, which also says
that "an edit that's made directly in the database shows in the next scan".

**What happened.** North said `revocation`. South said `grant`, and still did 8 minutes later, though
its `GET /badges/ada` listed the revocation. It said `revocation` once I changed the badge's holder.

South also missed deleting the same badge at both sites, and emptying a schedule with the same id at
both. With a transaction for each site, or with different ids, both sites were right.

### Bug: after a switchover that leaves the old database read-only, a revoked badge gets in
**Input.** List two hosts in `DATABASE_URL`, with `target_session_attrs=read-write`. Give a badge a
grant, and scan it. Make the first database read-only without closing its connections, and have a
copy of its data on the second. Revoke the badge, which gets 503 and then 201 on a second try, and
is saved on the second host. Then scan it.

I had no real standby, so I used two development databases and pg_dump. In place of reloading the
first with `default_transaction_read_only = on`, I set that by `alter role` for new sessions, and
through a small proxy for the open ones.

**The right answer** is `revocation`, or else 503, by rules 1 and 5. NOTES.md says that a failover
shows in the next scan.

**What happened.** For 60 s after the 201, all 120 scans said `grant`. When there were no scans for
200 s, the first one after that still said `grant`, and the later ones were right. Against rule 6, a
tablet that was deleted with a 204 also got answers for 60 s. A newly added one got 401 meanwhile.

If the first database is stopped instead, the next scan is right.

### For the owner to decide
- **A lost tablet can't be cut off during a bulk import.** NOTES.md says that an import holds up
  changes, and that includes `DELETE /tablets/:id`. Mine waited 19 s, while the tablet got answers.

### What I tried
All of it was on the built program. Apart from the above, I found nothing wrong.
- Stopping Postgres for 2 s and for 72 s, killing its connections again and again, and making it
  read-only. Scans got 503 while it was down, and were right as soon as it was back.
- SIGTERM under 200 scanning tablets, four copies starting at once on an empty database, a pool of 1
  or 2, one core, and a database that's 5 ms away.
- Up to 500 changes at once on two copies, of each kind. All succeeded within a second.
- Other bulk edits by SQL: importing 100,000 badges, or 500,000 grants in badge order, and
  rescheduling, extending, purging, revoking or deleting them all. A revocation waited 7 s at most,
  and a scan 0.05 s.
- 165,000 scans in 15 minutes on two copies with 20,000 badges, while revocations came and went.
  None was wrong, and the slowest took 0.06 s.
- 598 time zones in ten of the years from 2000 to 2099, against Python's. They differ only for Morocco,
  Cuba and parts of Canada. The program's zone rules are newer (2026f against 2025b), which may be
  why, but I couldn't check that. They're built in, so a country's new rules need a new build.
- Odd names, passwords, notes, paths and queries, another list's `after`, and a scan that's sent
  right behind a revocation on one connection.
- Guessing passwords, 3,000 false keys, and changing the password of someone who added tablets.

I didn't try a real standby, a crash of Postgres, a pooler, copies whose clocks differ, or
`session_replication_role = replica`. My two runs that were to cross the cache's hourly refill were
cut short, so I haven't seen that, or whether it ends the first bug.
