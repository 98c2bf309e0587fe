# Notes

## Open questions
SPEC.md is silent on these. Each says what the program does until the owner decides otherwise.

- **Is a revocation for one zone, or for the whole badge?** The whole badge, since it "beats every
  grant for the same badge". That includes grants made later. To take away one zone, delete its grant.
- **Which day does a window across midnight belong to?** The day that it starts. Weekdays from 22:00
  to 06:00 covers Saturday at 03:00, and not Monday at 03:00.
- **Whose clock do schedules follow?** The clock at the door, so each zone has a time zone. When the
  clocks change, a night's window is an hour longer or shorter.
- **What does a window mean if it starts and ends at the same time?** It could be no time or all
  day, so it's refused. A whole day is 00:00 to 24:00.
- **Should a visitor's grant run out by itself?** It doesn't. It lasts until an administrator deletes
  it or revokes the badge.
- **Should `/healthz` fail while the database is down?** It doesn't, though every scan does. If it
  did, a balancer could avoid a copy that's cut off, but would drop all of them in an outage.
- **Should deleting a tablet's row by SQL end its key?** It doesn't, and the API can then no longer
  find the key to revoke it. Use `DELETE /tablets/:id`.

## Rules that must always hold
1. A revoked badge gets in nowhere, whatever it has been granted.
2. Any other badge gets in exactly when one of its grants for that zone is in force.
3. A window that starts later than it ends runs across midnight, and a time on its end is outside it.
4. Every denial names exactly one rule, and that rule really does keep the badge out.
5. Once a change to a badge's grants, revocations or schedules is saved, no scan that arrives later
   gets an answer from before it.
6. Only administrators change the rules, and only tablets get answers. A lost tablet gets none once
   its key is revoked.
7. A guard gets an answer within a moment, even when hundreds of scans arrive together.

## Other rules
- The id of a badge, a zone or a schedule is 1 to 64 ASCII letters, digits, `-`, `_` or `:`, and its
  case matters. A scan of any other card is denied as an unknown badge, even at a zone that doesn't
  exist. But a card that isn't UTF-8 gets 400, and so does a zone whose id isn't valid.
- A holder's name, a tablet's name and a revocation's note have 1 to 200 characters.
- A schedule has up to 100 windows. One with none lets nobody in.
- A badge can have 20 grants for one zone, each with a different schedule.
- A badge stays revoked until each of its revocations is deleted. Deleting the badge deletes its
  grants and revocations.
- A zone or a schedule can't be deleted while a grant names it.
- Any tablet may ask about any zone.
- A GET or a HEAD that has a body gets 400.
- What's cached for a badge covers every zone for the whole week. The clock is read at every scan, so
  the cache never holds a window open.
- After a change to a zone or a schedule, no scan that needs it is answered from the cache until it
  has been read again.
- The cache takes about a 32nd of the memory limit at most. Badges that don't fit are read at each scan.
  It's filled again from nothing every hour, and whenever Postgres restarts.
- An edit that's made directly in the database shows in the next scan, and so does a `truncate`, a
  restore or a failover. One that's made while a trigger is off shows once it's on again. But one
  under `session_replication_role = replica` can take an hour, so restart the servers after that.
- An edit to a tablet's key in the database shows in the next scan too. But a key that's given a
  later expiry there can work for a minute past it.
- Changes commit one at a time. A bulk import by SQL holds up administrators' changes, but not scans,
  for about 3 s for each 100,000 rows, so make a large one in pieces.
- A cached answer has its own connections, so it doesn't wait behind requests that a lock on the
  rules is holding up.
- While the database is down, a scan gets 503, and never a cached answer.
- The chief is the administrator from `ADMIN_NAME`. Starting with a new name adds another chief, but
  no chief can be removed, so change the password when that job changes hands.
- An administrator's session ends after 12 hours without a request, or 30 days after it began. Each
  has at most 20, and another login ends the one that was used least recently.
- A tablet keeps working after the administrator who added it is removed. Its `added_by` says who
  that was.
