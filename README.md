# Guard Tablet Clearance Answers

An HTTP service on Postgres that tells a guard's tablet whether a badge may enter a zone now, and which rule says so. Administrators manage the grants, revocations and weekly schedules, book visits by giving a grant a start and an end, and move a lost badge's grants to its replacement. Each badge's rules are cached, and dropped when they change. Any number of copies can share one database, and so can several sites, each with its own `schema=` in `DATABASE_URL`.

## Running it
With Postgres 14 or later installed, this builds it and serves http://127.0.0.1:8080 on a development database:

    stet build
    ADMIN_NAME=chief ADMIN_PASSWORD='choose a long one' kit/bin/with-database tmp/main

Those two settings add the first administrator. In production, build it with `stet release`, and set `DATABASE_URL`, and `HOST`, `PORT` and `HOSTS` (the names that it answers to). Put it behind a proxy that ends TLS, and set `STET_BEHIND_PROXY=https`. Each copy opens up to 21 connections to the database: `SQL_POOL`, which is 16 by default, and 5 for signing tablets in.

To follow a switchover, list both hosts in `DATABASE_URL`, with `target_session_attrs=read-write`. No scan is answered from a read-only database, since it may have been replaced. Scans get 503 instead, and within 10 s of a database that accepts writes being there, every copy answers from it. **An old database that still accepts writes has to be stopped,** since a copy can't tell that it has been replaced.

To upgrade from a build whose grants have no dates, stop every copy first, since it would ignore them. It won't start again afterwards. The migration takes about 7 s for each 100,000 grants.

Log in, let a night cleaner into the lobby, and scan their badge:

    api=http://127.0.0.1:8080
    field() { python3 -c "import json, sys; print(json.load(sys.stdin)['$1'])"; }
    token=$(curl -s $api/login --json '{"name": "chief", "password": "choose a long one"}' | field token)
    admin() { curl -s -H "Authorization: Bearer $token" -X "$1" "$api$2" --json "$3"; }

    admin PUT /zones/lobby '{"time_zone": "Europe/Berlin"}'
    admin PUT /schedules/nights '{"windows": [{"days": ["mon", "tue", "wed", "thu", "fri"], "start": "22:00", "end": "06:00"}]}'
    admin PUT /badges/B-1042 '{"holder": "Ada"}'
    admin POST /badges/B-1042/grants '{"zone": "lobby", "schedule": "nights"}'
    key=$(admin POST /tablets '{"name": "Front door", "password": "choose a long one"}' | field key)

    curl -s -H "Authorization: Bearer $key" "$api/clearance?badge=B-1042&zone=lobby"

By day, that prints:

    {"allowed":false,"rule":{"kind":"outside_schedule","grant":1,"schedule":"nights"},"reason":"It's outside this badge's schedule, nights."}

## For tablets
`GET /clearance?badge=…&zone=…` takes a tablet's key. Its answer names the first of these rules that applies. Any status but 200 is no answer, and an unknown zone gets 404.

| `rule.kind` | `allowed` | The rule also has |
|-|-|-|
| `unknown_badge` | false | |
| `revocation` | false | The `id` and `note` of the oldest revocation |
| `no_grant` | false | |
| `grant` | true | The `id` of the oldest grant that's in force |
| `outside_schedule` | false | The oldest current `grant`, and its `schedule` |
| `not_started` | false | The upcoming `grant` that starts first, and its `from` |
| `expired` | false | The `grant` that ended last, and its `until` |

A grant is in force while it's current and its schedule allows. Ties go to the oldest grant, and reasons use the clock at the door.

## For administrators
| Route | Body |
|-|-|
| `POST /login`, `POST /logout` | `name` and `password`, to log in |
| `PUT /password` | `old_password`, `new_password` |
| `GET /admins`, and for the chief `POST /admins`, `DELETE /admins/:id` | `name`, `password` |
| `GET /zones`, `PUT DELETE /zones/:id` | `time_zone` |
| `GET /zones/:id/grants`, optionally with `?state=` | |
| `GET /schedules`, `GET PUT DELETE /schedules/:id` | `windows` |
| `GET /badges`, `GET PUT DELETE /badges/:id` | `holder` |
| `POST /badges/:id/grants`, `DELETE /badges/:id/grants/:grant_id` | `zone`, `schedule`, which is null for all hours, and optionally `from` and `until` |
| `PATCH /badges/:id/grants/:grant_id` | `from`, `until` or both. A missing one stays as it is, and null removes it |
| `POST /badges/:id/transfer` | `to`, another registered badge |
| `POST /badges/:id/revocations`, `DELETE /badges/:id/revocations/:revocation_id` | `note`, which guards see |
| `GET POST /tablets`, `DELETE /tablets/:id` | `name`, and your own `password` |

The chief is the administrator from `ADMIN_NAME`, and starting with a new name adds another. A chief can remove any chief who was added before them, and gets 403 for their own account and for a later chief's. Whoever is removed loses their sessions, and their tablets keep working. Starting again with their name doesn't bring them back.

A tablet's key is shown once. If the tablet is lost, delete it. Lists other than `/admins` have up to 100 `items`, and `?after=` with their `next` gets the rest. Anyone may call `GET /healthz`.

### Visits
    admin POST /badges/B-1042/grants '{"zone": "lobby", "schedule": null, "from": "2027-03-01T09:00", "until": "2027-03-01T17:00"}'
    admin PATCH /badges/B-1042/grants/2 '{"until": "2027-03-01T19:00"}'

A grant's `state` is `upcoming` before `from`, `expired` from `until` on, and otherwise `current`. A date that's missing or null sets no bound. Past dates are accepted, but `until` has to be later than `from`.

A date is `YYYY-MM-DDTHH:MM`, from 2000 to 2099, optionally with `:SS`, and optionally ending in `Z` or an offset such as `+01:00`. Without that ending it's read by the clock at the door, and is refused if that clock skips or repeats it. A bad date gets 400, with its `field`. Once saved it's a fixed moment, and replies give it in the zone's present time zone, as in `2027-03-01T09:00:00+01:00`.

A badge can have several grants with one zone and schedule, and one may start just as another ends. An overlap gets 409, `granted`, which names the oldest grant that's in the way and its `state`, as in "It overlaps grant 2, which is expired." A badge's 21st grant for a zone replaces the one that expired first, and gets 409, `too_many_grants`, if none has.

`GET /badges/:id` gives each grant's `from`, `until` and `state`. A zone's list has its oldest grant first, and gives those too, with the `id`, `badge`, `holder`, `revoked` and `schedule`.

### Replacing a badge
    admin PUT /badges/B-2 '{"holder": "Ada"}'
    admin POST /badges/B-1042/transfer '{"to": "B-2"}'

That moves the badge's current and upcoming grants, each with its id, zone, schedule and dates, and replies with how many, as in `{"moved": 2}`. Expired grants stay behind. Each badge keeps its own holder and revocations, and either may be revoked. The old badge isn't revoked or deleted.

The other badge keeps its own grants, apart from expired ones that make room at the limit of 20 for a zone, as for a booking. If too few have expired, the transfer gets 409, `too_many_grants`. If a grant would overlap one that the other badge has with the same zone and schedule, even an expired one, it gets 409, `granted`, which names the oldest grant that can't move and the oldest that's in its way, as in "Grant 1 overlaps the other badge's grant 2, which is expired." A `to` that's missing, unregistered or the same badge gets 400. A refused transfer changes nothing.

Moving 10,000 grants in place of as many expired ones takes about 0.6 s.

## How a scan is answered
Each copy of the server loads the rules into memory in the background (src/filling.stet). Triggers in the database log every change (src/changes.stet). A scan waits for a read of that log that began after it arrived, and all the scans that are waiting share one (src/freshness.stet). That drops whatever has changed, including a tablet's key, and it drops everything after a truncate, a restore or a restart of Postgres, which begin a new edition of the log. If the scan's badge, zone and schedules are still cached, it's answered from them, and otherwise it reads them itself. Each of those reads, and each lookup of a key, checks that its database accepts writes (src/writable.stet).

bench/large_site.go times a shift change: 20,000 badges, and 100,000 scans from 200 tablets in bursts of 500, while administrators make changes. On four cores that also run Postgres and the tablets, that takes about 2 s, or 10 ms for a burst, and the server peaks at 37 MB. The first burst takes about 0.15 s, since it has to look up every tablet's key. It takes as long with dates on every grant (`-visits 1`). With 20 visits for each, 1.2 million grants in all, it takes 2.3 s and 64 MB once they're cached, and twice as long if it begins a second after the server starts.

## What's proved, and what's tested
The proofs are about calls that return, and none can see what a SQL statement does. In a booking, a transfer or a scan that isn't cached, it's only tested that the proved checks get the right rules, and that the server acts on their results.

**Proved of an answer,** for any rules that were read for a badge and a zone, at any moment (src/clearance.stet, src/week.stet, src/dates.stet):
- A revoked badge is denied, whatever its grants.
- Any other registered badge is let in exactly when one of its grants is in force.
- No grant lets anyone in before its `from`, or from its `until` on.
- A window covers the time from its start on each of its days up to its end, across midnight if it starts later than it ends. A time on its end is outside it.
- An answer names one rule, and that rule applies to the badge at that time. It's the first kind in the table above that does.
- `not_started` names the upcoming grant that starts first, and `expired` the one that ended last, each with its own date.
- If the rules were read oldest first, it names the oldest revocation or grant that the table says, including in a tie.

**Proved of a booking,** for any grants that were read for its badge and zone (src/grant_checks.stet):
- The check for overlaps finds one exactly when the dates share a moment with a grant on the same schedule, and the one that it finds is the oldest such grant.
- At the limit of 20, each new grant replaces one expired grant, and those that ended first go first. Below the limit, none is replaced. The limit refuses a grant only if too few have expired.

**Proved of a transfer that passes its checks,** for any grants that were read for the two badges (src/grant_checks.stet):
- No grant that moves overlaps one that the other badge has with the same zone and schedule.
- Each grant that's chosen to make room is the other badge's, has expired, and is for a zone where that badge gets one.

The rest of a transfer is only tested: which grants move, how many expired ones make room and in what order, that each zone keeps to its limit, and that no transfer is refused without cause. So are the words of a refusal, the state that they give, and which grant a transfer says can't move.

**Proved of the cache,** for any order of changes, reads of the log and loads of rules (src/rule_cache.stet):
- Any answer that it gives is the one that the database's rules gave just after the last change that it has heard. So it lets in no badge that had been revoked or deleted by then, and none by a grant that had been deleted, or that isn't current at the time it's given.
- It knows no tablet's key that had been revoked by then.
- Once it has heard a read of the log, it has heard the newest change in that read. If that read is of a new edition, it's left with no zone to answer for, and no key.
- Its packed table gives back the last rules that were put for each badge, in their order (src/badge_table.stet).

The first two assume that what the cache is told is true, as src/rule_history.stet spells out: within one edition the log lists every change, a row that didn't change while it was read is right, a full load lists every badge, a key that's found hadn't been revoked and is given with its own id, and only one task fills the cache. Those are only tested.

**Proved of the steps around the cache,** each by itself. That they add up to "no answer from before a change is returned after it" is tested, and isn't one proof.
- A tablet is only signed in after a read of the log has succeeded that began after it asked for one, given that one task does the reading. The cache hears all that such a read returns (src/tablet_keys.stet, src/freshness.stet).
- The cache's place in the log is noted before any rules or a key are loaded, so that it can tell what changed meanwhile. The log is read again before those rules are cached (src/filling.stet, src/tablet_keys.stet).
- A key is only cached once a check of our own has found it too, as well as the library's lookup (src/tablet_keys.stet).
- The cache is only told that it has every badge once all that were listed have been loaded (src/filling.stet).
- A scan returns, unaltered, an answer that the cache or the database has just given for its own badge and zone. A card that can't be a badge's is denied (src/scans.stet).
- No other code fills the cache, tells it of changes or answers from it (src/main.stet).

**Proved of who may call,** trusting the HTTP library (src/main.stet): every route is for administrators alone, with six left out of the proof. Logging out, changing a password and adding a tablet need an administrator too, and a scan needs a tablet, but that's only tested. Logging in and `/healthz` are open to anyone.

**Proved of removing a chief,** for any order of chiefs that was read (src/admins.stet, src/main.stet): the library's rule that nobody may remove an equal is only passed over for a chief who comes before the caller, and no other code passes it over. It's only tested that the order is right, that the library keeps its rule, and that an earlier chief is then removed. That includes clocks that are behind, chiefs from an earlier build, and two who remove each other at once (src/admins.tests).

**Only tested:**
- That the triggers log every insert, update and delete of a rule and each edit to a key, and that no change's number is committed behind a higher one (src/changes.tests).
- That a transaction which edits two sites is logged at both, and writes each row of a log once, in any order of edits (src/changes.tests, test/two_sites.py).
- That no scan is answered from a read-only database, whichever one of its reads goes there, and that every copy moves to the new host within 10 s (test/switchover.py, test/stray_reads.py). The hosts there are proxies that turn on `default_transaction_read_only`. A real standby hasn't been tried.
- That a truncate, a restore by pg_restore, and turning a trigger off and on each begin a new edition. A restart of Postgres has only been tried by hand, and a failover only with the proxies above.
- That the statements read the right rules, oldest first. The whole server is compared with a plain list of rules, under generated changes, dates and crashes (src/main.tests).
- That each scan reads the clock, finding the time at the door, reading and writing dates, and the words and JSON of an answer.
- That no overlap is saved when administrators act at once, even on two real copies, and that the database refuses one that's made by SQL. That the limit of 20 holds in a race, and a tie for room goes to the oldest grant (src/grants.tests).
- That a transfer is saved whole or not at all under crashes and lost replies, and that no later scan of either badge is from before it. It's raced with other transfers, a booking, a PATCH, deletions and scans, in a dozen or so orders each, and with other transfers on two real copies (src/transfers.tests, test/transfers.py). A grant can't be on both badges, since its id is the table's primary key.
- A zone's list of grants and its filter, and that a grant from before there were dates has no bounds.
- That the cache answers at all, and keeps what no change has touched.
- That no answer from before a change is returned after it: for each kind of change, with a change in the middle of a fill, with crashes and lost replies, and across two real copies of the server. Scans race a revocation, a new schedule, a new time zone, and a grant's and a badge's deletion, in about a dozen orders each.
- That only the chief adds and removes administrators, and that a scan's tablet is signed in by the code that's proved. A deleted tablet gets no answer, wherever the deletion falls in its first scan.
- That only administrators can tell who holds a badge, and that a tablet's key or a password is never logged or sent to the database (src/access.tests).
- That a caller who loses access while sending a request is refused, on each route but logging out.
- Speed: that a cached answer doesn't wait for requests that a lock is holding up, that 600 scans at once are answered within seconds, that a site too large for the cache still gets its answers, that badges with hundreds of grants are cached in a small server, that 10,000 grants are transferred within seconds, and that an import of 100,000 grants by date or by door holds up a revocation or a tablet's deletion for under 10 s (test/shift_change.py, test/large_imports.py, test/large_transfer.py, test/import_order.py).
