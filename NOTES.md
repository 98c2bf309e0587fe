# Notes

## Rules that must always hold
1. A revoked badge gets in nowhere, whatever it has been granted.
2. Any other badge gets in exactly when one of its grants for that zone is in force, which is while
   it's current and its schedule allows. So no grant lets anyone in before its `from`, or from its
   `until` on, even if nothing has changed since the last scan.
3. A window that starts later than it ends runs across midnight, and a time on its end is outside it.
4. Every denial names exactly one rule, and that rule really does keep the badge out.
5. Once a change is saved, no scan that arrives later gets an answer from before it, whichever site
   or host saved it. That covers a badge's grants, revocations and schedules, both badges of a
   transfer, and a tablet's deletion, after which that tablet gets no answer.
6. Only administrators change the rules, and only tablets get answers.
7. A guard gets an answer within a moment, even when hundreds of scans arrive together.
8. A badge never has two overlapping grants with the same zone and schedule, even if administrators
   act at once.
9. A transfer happens whole or not at all, and no grant ends up on both badges, even if
   administrators act at once.
10. No scan is answered from a read-only database. It gets 503, and within 10 s of a database that
    accepts writes being there, every copy answers from that.
11. A former chief can never remove the one who replaced them.

## Other rules

### Requests
- The id of a badge, a zone or a schedule is 1 to 64 ASCII letters, digits, `-`, `_` or `:`, and its
  case matters. A scan of any other card is denied as an unknown badge, even at a zone that doesn't
  exist. But a card that isn't UTF-8 gets 400, and so does a zone whose id isn't valid.
- A holder's name, a tablet's name and a revocation's note have 1 to 200 characters.
- Any tablet may ask about any zone.
- A GET or a HEAD that has a body gets 400.

### Schedules and dates
- When the clocks change, a night's window is an hour longer or shorter.
- A window across midnight belongs to the day that it starts. Weekdays from 22:00 to 06:00 covers
  Saturday at 03:00, and not Monday at 03:00.
- A window that starts and ends at the same time is refused. A whole day is 00:00 to 24:00.
- A schedule has up to 100 windows. One with none lets nobody in.
- A date's year is checked as it's written, before its offset is applied. `T` and `Z` are capitals,
  an offset is at most 23:59, and there's no 24:00, leap second or fraction of a second.
- If `until` isn't later than `from`, the 400 names `until`, unless only `from` was sent.
- A PATCH of a grant with neither `from` nor `until` gets 204, and the grant stays as it is.
- A reason gives no seconds, so a grant from 09:00:30 "starts at 09:00". The rule's `from` or `until`
  has them.

### Grants and revocations
- A revocation is of the whole badge, including grants that are made later. To take away one zone,
  delete its grant.
- A badge stays revoked until each of its revocations is deleted. Deleting the badge deletes its
  grants and revocations.
- A zone or a schedule can't be deleted while a grant names it, even an expired one.
- If grants that could make room at the limit ended together, the oldest is deleted. Nothing but
  making room deletes a grant for having expired.
- An expired grant counts as an overlap even if it's the one that would be deleted to make room.
- A transfer from an unknown badge gets 404 even if `to` is missing or names no badge. One that both
  passes the limit and overlaps gets `too_many_grants`.
- A grant's age goes by its id, so a transfer makes it no younger.
- A grant's `state` goes by its dates alone, whatever its schedule and its badge's revocations. An
  empty `?state=` keeps every state.

### Administrators
- A former chief keeps every power until a later one removes them. The order of the chiefs goes by
  the database. But those who were added before it kept one go by the clocks of the machines that
  added them.
- An administrator's session ends after 12 hours without a request, or 30 days after it began. Each
  has at most 20, and another login ends the one that was used least recently.

### The cache and the database
- What's cached for a badge covers every zone at all times. The clock is read at every scan, so the
  cache never holds a window or a grant open. Each copy goes by its own machine's clock.
- After a change to a zone or a schedule, no scan that needs it is answered from the cache until it
  has been read again.
- The cache takes about a 32nd of the memory limit at most. Badges that don't fit are read at each scan.
  It's filled again from nothing every hour, and whenever Postgres restarts.
- A cached answer has its own connections, so it doesn't wait behind requests that a lock on the
  rules is holding up.
- While the database is down, a scan gets 503, and never a cached answer. If its connections go
  silent, a scan can wait about 10 s for that. `/healthz` doesn't fail.
- A database is read-only if it's a standby, or has `default_transaction_read_only` on. Administrators
  can still read from one, and a copy that gets no scans may go on reading it for a minute after a
  switchover. While there's no other, an unknown token gets 503 and not 401.

### Edits by SQL
- An edit that's made directly in the database shows in the next scan, and so does a `truncate`, a
  restore or a failover. One transaction may edit any number of sites.
- A change that's made while its table's trigger is off, even through the API, may not show until
  the trigger is on again. So a badge that's revoked meanwhile can still get in.
- An edit under `session_replication_role = replica` can take an hour to show, so restart the
  servers after that.
- An edit to a tablet's key in the database shows in the next scan too. But a key that's given a
  later expiry there can work for a minute past it.
- A tablet is removed only by `DELETE /tablets/:id`. Deleting its row by SQL doesn't end its key, and
  the API can then no longer find the key to revoke it.
- Changes commit one at a time. A bulk import holds up administrators' changes, but not scans, so a
  badge can't be revoked or a lost tablet cut off meanwhile. That's for about 3 s for each 100,000
  rows, in any order, so make a large one in pieces. Grants take about 6 s more for each 100,000
  before that, since the database checks them for overlaps.
- The database refuses a grant that's made by SQL if it overlaps another, doesn't end after it starts,
  or has a date that's days outside 2000 to 2099.
- It doesn't check time zones or windows. An unknown time zone gives that zone's scans 500. A window
  that the API would refuse, such as one from "9:00", gives `GET /schedules` 500, and the cache's
  filling fails until it's gone.
