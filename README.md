# Guard Tablet Clearance Answers

A guard scans a badge at a door, and their tablet asks this HTTP service whether that badge may enter that zone now. The service answers, and says which rule decided it.

Administrators manage the rules, which are kept in Postgres. A *grant* lets a badge into a zone. It can be limited to a weekly *schedule*, and to the time between two dates. A *revocation* keeps a badge out of every zone, whatever its grants. The rules are cached, but once a change is saved, every later scan goes by it.

## A first scan
You need Stet, Postgres 14 or later, and for this example curl 7.82 or later and Python 3. This builds the service, and serves http://127.0.0.1:8080 on a development database. The two settings add the first administrator.

    stet build
    ADMIN_NAME=chief ADMIN_PASSWORD='choose a long one' kit/bin/with-database tmp/main

In another terminal, log in and add a tablet:

    api=http://127.0.0.1:8080
    field() { python3 -c "import json, sys; print(json.load(sys.stdin)['$1'])"; }
    token=$(curl -s $api/login --json '{"name": "chief", "password": "choose a long one"}' | field token)
    admin() { curl -s -H "Authorization: Bearer $token" -X "$1" "$api$2" --json "$3"; }
    key=$(admin POST /tablets '{"name": "Front door", "password": "choose a long one"}' | field key)
    scan() { curl -s -w '\n' -H "Authorization: Bearer $key" "$api/clearance?badge=$1&zone=$2"; }

Then let Ada into the lobby, scan her badge, revoke it and scan it again:

    admin PUT /zones/lobby '{"time_zone": "Europe/Berlin"}'
    admin PUT /badges/B-1042 '{"holder": "Ada"}'
    admin POST /badges/B-1042/grants '{"zone": "lobby", "schedule": null}' > /dev/null
    scan B-1042 lobby
    admin POST /badges/B-1042/revocations '{"note": "lost"}' > /dev/null
    scan B-1042 lobby

On a new database, that prints:

    {"allowed":true,"rule":{"kind":"grant","id":1},"reason":"This badge has a grant for this zone."}
    {"allowed":false,"rule":{"kind":"revocation","id":1,"note":"lost"},"reason":"This badge is revoked: lost"}

The examples below carry on from here. NOTES.md has the finer rules.

## For tablets
`GET /clearance?badge=…&zone=…` takes a tablet's key. Its answer names the first of these rules that applies. Any status but 200 is no answer, and an unknown zone gets 404.

| `rule.kind` | `allowed` | The rule also has |
|-|-|-|
| `unknown_badge` | false | |
| `revocation` | false | The `id` and `note` of the oldest revocation |
| `no_grant` | false | |
| `grant` | true | The `id` of the oldest grant that's in force |
| `outside_schedule` | false | The oldest current `grant`, and its `schedule` |
| `not_started` | false | The upcoming `grant` that starts first, and its `from` |
| `expired` | false | The `grant` that ended last, and its `until` |

A grant is *current* between its dates, and *in force* while it's current and its schedule allows. Ties go to the oldest grant. Schedules and reasons use the clock at the door, which is in the zone's time zone.

## For administrators
| Route | Body |
|-|-|
| `POST /login`, `POST /logout` | `name` and `password`, to log in |
| `PUT /password` | `old_password`, `new_password` |
| `GET /admins`, and for the chief `POST /admins`, `DELETE /admins/:id` | `name`, `password` |
| `GET /zones`, `PUT DELETE /zones/:id` | `time_zone` |
| `GET /zones/:id/grants`, optionally with `?state=` | |
| `GET /schedules`, `GET PUT DELETE /schedules/:id` | `windows` |
| `GET /badges`, `GET PUT DELETE /badges/:id` | `holder` |
| `POST /badges/:id/grants`, `DELETE /badges/:id/grants/:grant_id` | `zone`, `schedule`, which is null for all hours, and optionally `from` and `until` |
| `PATCH /badges/:id/grants/:grant_id` | `from`, `until` or both. A missing one stays as it is, and null removes it |
| `POST /badges/:id/transfer` | `to`, another registered badge |
| `POST /badges/:id/revocations`, `DELETE /badges/:id/revocations/:revocation_id` | `note`, which guards see |
| `GET POST /tablets`, `DELETE /tablets/:id` | `name`, and your own `password` |

Lists other than `/admins` have up to 100 `items`, and `?after=` with their `next` gets the rest. Anyone may call `GET /healthz`.

A tablet's key is shown once. If the tablet is lost, delete it.

The chief is the administrator from `ADMIN_NAME`, and starting with a new name adds another. A chief can remove any chief who was added before them, and gets 403 for their own account and for a later chief's. Whoever is removed loses their sessions, and starting again with their name doesn't bring them back. **The tablets that they added keep working,** so delete any whose key they may have kept. A tablet's `added_by` says who added it.

### Schedules
This lets a night cleaner in on weekdays, from 22:00 until 06:00 the next morning. A new grant's reply has its `id`.

    admin PUT /schedules/nights '{"windows": [{"days": ["mon", "tue", "wed", "thu", "fri"], "start": "22:00", "end": "06:00"}]}'
    admin PUT /badges/C-3 '{"holder": "Cy"}'
    admin POST /badges/C-3/grants '{"zone": "lobby", "schedule": "nights"}'

### Visits
A visit is a grant with dates. This books one, and extends it by two hours:

    admin PUT /badges/V-7 '{"holder": "Vi"}'
    visit=$(admin POST /badges/V-7/grants '{"zone": "lobby", "schedule": null, "from": "2027-03-01T09:00", "until": "2027-03-01T17:00"}' | field id)
    admin PATCH /badges/V-7/grants/$visit '{"until": "2027-03-01T19:00"}'

A grant's `state` is `upcoming` before `from`, `expired` from `until` on, and otherwise `current`. A date that's missing or null sets no bound. Past dates are accepted, but `until` has to be later than `from`.

A date is `YYYY-MM-DDTHH:MM`, from 2000 to 2099, optionally with `:SS`, and optionally ending in `Z` or an offset such as `+01:00`. Without that ending it's read by the clock at the door, and is refused if that clock skips or repeats it. A bad date gets 400, with its `field`. Once saved it's a fixed moment, and replies give it in the zone's present time zone, as in `2027-03-01T09:00:00+01:00`.

A badge can have several grants with one zone and schedule, and one may start just as another ends. An overlap gets 409, `granted`, which names the oldest grant that's in the way and its `state`, as in "It overlaps grant 2, which is expired."

A badge can have 20 grants for one zone, counting expired ones. At that limit, a new grant replaces the one that expired first, and gets 409, `too_many_grants`, if none has.

`GET /badges/:id` gives each grant's `from`, `until` and `state`. A zone's list has its oldest grant first, and gives those too, with the `id`, `badge`, `holder`, `revoked` and `schedule`.

### Replacing a badge
This moves the grant of Ada's lost badge to a new one, and prints `{"moved":1}`:

    admin PUT /badges/B-2 '{"holder": "Ada"}'
    admin POST /badges/B-1042/transfer '{"to": "B-2"}'

A transfer moves the badge's current and upcoming grants, each with its id, zone, schedule and dates. Expired grants stay behind. Each badge keeps its own holder and revocations, and either may be revoked. The old badge isn't revoked or deleted. The other badge keeps its own grants, apart from expired ones that make room at the limit of 20.

A transfer is refused, and changes nothing, in these cases:
- If `to` is missing, unregistered or the same badge, it gets 400.
- If too few grants have expired to make room, it gets 409, `too_many_grants`.
- If a grant would overlap one that the other badge has with the same zone and schedule, it gets 409, `granted`. Even an expired one counts, so a spare card's old visit may have to be deleted first. The refusal names the oldest grant that can't move and the oldest that's in its way, as in "Grant 1 overlaps the other badge's grant 2, which is expired."

## Running it in production
Build it with `stet release`, and set `DATABASE_URL`, `HOST`, `PORT` and `HOSTS`, which lists the names that it answers to. Put it behind a proxy that ends TLS, and set `STET_BEHIND_PROXY=https`. The rules of time zones are built in, so when a country changes its own, you need a new build.

Any number of copies of the server can share one database. Each opens up to 21 connections: `SQL_POOL`, which is 16 by default, and 5 for signing tablets in. Several sites can share a database too, each with its own `schema=` in `DATABASE_URL`.

To follow a switchover from one database host to another, list both in `DATABASE_URL`, with `target_session_attrs=read-write`. No scan is answered from a read-only database, since it may have been replaced. Scans get 503 instead, and within 10 s of a database that accepts writes being there, every copy answers from it. **An old database that still accepts writes has to be stopped,** since a copy can't tell that it has been replaced.

**Before you import or edit anything by SQL, read "Edits by SQL" in NOTES.md.** Some such edits hold up a revocation, or leave a lost tablet working.

**To upgrade from a build whose grants have no dates, stop every copy first.** One that's left running ignores the dates, and lets expired visitors in. That build won't start again afterwards. The migration takes about 7 s for each 100,000 grants.

## How a scan is answered
Each copy of the server loads the rules into its cache in the background (src/filling.stet), and triggers in the database keep a log of every change (src/changes.stet).

A scan first waits for a read of that log that began after it arrived, and all the scans that are waiting share one (src/freshness.stet). The cache then drops whatever has changed, including a tablet's key. It drops everything if the log may have missed a change, as after a truncate, a restore or a restart of Postgres. If the scan's badge, zone and schedules are still cached, it's answered from them, and otherwise it reads them itself (src/scans.stet). Either way, src/clearance.stet decides the answer.

A burst of 500 scans takes 5 to 10 ms at a site with 20,000 badges, on four cores that also run Postgres, and the server needs about 40 MB. The first burst takes about 0.15 s, since it looks up every tablet's key. bench/large_site.go measures this, and says how to run it.

## What's proved, and what's tested
`stet prove --thorough` checks the proofs. `stet test --thorough --scripts` runs the tests in src/, and the scripts in test/, which start the built server.

A proof covers every input, but only of a call that returns, and it can't see what a SQL statement does. So these are **proved of whatever rules were read** from the database:
- **Who gets in.** A revoked badge is denied. Any other registered badge is let in exactly when one of its grants is in force, so never before that grant's `from`, or from its `until` on. A schedule's window that starts later than it ends runs across midnight, and a time on its end is outside it (src/clearance.stet, src/week.stet).
- **Which rule is named.** It's the first in the table above that applies. Given rules that were read oldest first, it's also the grant or revocation that the table says (src/clearance.stet).
- **Bookings.** The check for overlaps refuses a grant exactly when its dates share a moment with another for the same zone and schedule, and it finds the oldest such grant. Only at the limit of 20 does a new grant replace another, which is the one that expired first, and the limit refuses it only if none has expired (src/grant_checks.stet).
- **Transfers.** One that passes its checks moves no grant that overlaps one that the other badge has with the same zone and schedule. The grants that are chosen to make room are that badge's, have expired, and are for zones where it gets one (src/grant_checks.stet).
- **The cache.** Any answer that it gives is the one that the rules gave just after the latest change that it has read in the log, and it knows no tablet's key that had been revoked by then. This assumes that the log lists every change, that the rules and keys are loaded rightly, and that only one task fills the cache, as src/rule_history.stet spells out. A tablet is only signed in after a fresh read of the log, given that one task does the reading (src/tablet_keys.stet).
- **Who may call.** Trusting the HTTP library, every route is for administrators alone, with six left out of the proof: a scan, `/healthz`, logging in and out, changing a password and adding a tablet (src/main.stet). The library's rule that nobody may remove an equal is only set aside for a chief who comes before the caller (src/admins.stet).

The rest is **only tested:**
- That the statements read the right rules in the right order, and that the server acts on what the proved checks return. The whole server is compared with a plain list of rules, under generated changes, dates and crashes.
- That no scan gets an answer from before a change that was saved. Several steps of that are proved, each by itself, but there's no proof of the whole, or of what the cache assumes. The tests try races, crashes, lost replies, a restore, two copies and two sites.
- That no scan is answered from a read-only database, and that every copy follows a switchover. The tests' hosts are proxies in front of one Postgres.
- The rest of a transfer: which grants move, how many make room and in what order, that each zone keeps to its limit, that it's only refused with cause, and that it's saved whole or not at all.
- That administrators who act at once make no overlap and don't pass the limit. A race is tried in only a dozen or so orders.
- Who may call the six routes above, that only a chief adds and removes administrators, and the order of the chiefs. Also that only administrators can tell who holds a badge, and that no key or password is logged or sent to the database.
- Reading the clock, finding the time at the door, reading and writing dates, the lists, and the words and JSON of each reply.
- That the cache answers at all, and speed. A burst of 600 scans and a transfer of 10,000 grants each have to take under 5 s, and an import of 100,000 grants has to hold up a revocation for under 10 s.

A restart of Postgres has only been tried by hand. **Nobody has tried** a real standby, a crash of Postgres, a connection pooler, copies whose clocks differ, or `session_replication_role = replica`. The cache's hourly refill has only been seen on a simulated clock. The built-in time zones differed from an older set in Python for Morocco, Cuba and parts of Canada, and nobody has checked which is right.
