# Guard Tablet Clearance Answers

An HTTP service on Postgres that tells a guard's tablet whether a badge may enter a zone now, and which rule says so. Administrators manage the grants, revocations and weekly schedules. Each badge's rules are cached, and dropped when they change. Any number of copies can share one database.

## Running it
With Postgres 14 or later installed, this builds it and serves http://127.0.0.1:8080 on a development database:

    stet build
    ADMIN_NAME=chief ADMIN_PASSWORD='choose a long one' kit/bin/with-database tmp/main

Those two settings add the first administrator. In production, build it with `stet release`, and set `DATABASE_URL`, and `HOST`, `PORT` and `HOSTS` (the names that it answers to). Put it behind a proxy that ends TLS, and set `STET_BEHIND_PROXY=https`.

Log in, let a night cleaner into the lobby, and scan their badge:

    api=http://127.0.0.1:8080
    field() { python3 -c "import json, sys; print(json.load(sys.stdin)['$1'])"; }
    token=$(curl -s $api/login --json '{"name": "chief", "password": "choose a long one"}' | field token)
    admin() { curl -s -H "Authorization: Bearer $token" -X "$1" "$api$2" --json "$3"; }

    admin PUT /zones/lobby '{"time_zone": "Europe/Berlin"}'
    admin PUT /schedules/nights '{"windows": [{"days": ["mon", "tue", "wed", "thu", "fri"], "start": "22:00", "end": "06:00"}]}'
    admin PUT /badges/B-1042 '{"holder": "Ada"}'
    admin POST /badges/B-1042/grants '{"zone": "lobby", "schedule": "nights"}'
    key=$(admin POST /tablets '{"name": "Front door", "password": "choose a long one"}' | field key)

    curl -s -H "Authorization: Bearer $key" "$api/clearance?badge=B-1042&zone=lobby"

By day, that prints:

    {"allowed":false,"rule":{"kind":"outside_schedule","grant":1,"schedule":"nights"},"reason":"It's outside this badge's schedule, nights."}

## For tablets
`GET /clearance?badge=…&zone=…` takes a tablet's key. Its answer names the first of these rules that applies. Any status but 200 is no answer, and an unknown zone gets 404.

| `rule.kind` | `allowed` | The rule also has |
|-|-|-|
| `unknown_badge` | false | |
| `revocation` | false | The `id` and `note` of the oldest revocation |
| `no_grant` | false | |
| `outside_schedule`, if no grant is in force | false | The oldest `grant` for the zone, and its `schedule` |
| `grant` | true | The `id` of the oldest grant that's in force |

## For administrators
| Route | Body |
|-|-|
| `POST /login`, `POST /logout` | `name` and `password`, to log in |
| `PUT /password` | `old_password`, `new_password` |
| `GET /admins`, and for the chief `POST /admins`, `DELETE /admins/:id` | `name`, `password` |
| `GET /zones`, `PUT DELETE /zones/:id` | `time_zone` |
| `GET /schedules`, `GET PUT DELETE /schedules/:id` | `windows` |
| `GET /badges`, `GET PUT DELETE /badges/:id` | `holder` |
| `POST /badges/:id/grants`, `DELETE /badges/:id/grants/:grant_id` | `zone`, and `schedule`, which is null for all hours |
| `POST /badges/:id/revocations`, `DELETE /badges/:id/revocations/:revocation_id` | `note`, which guards see |
| `GET POST /tablets`, `DELETE /tablets/:id` | `name`, and your own `password` |

A tablet's key is shown once. If the tablet is lost, delete it. Lists other than `/admins` have up to 100 `items`, and `?after=` with their `next` gets the rest. Anyone may call `GET /healthz`.

## How a scan is answered
Each copy of the server loads the rules into memory in the background (src/filling.stet). Triggers in the database log every change (src/changes.stet). A scan waits for a read of that log that began after it arrived, and all the scans that are waiting share one (src/freshness.stet). That drops whatever has changed, including a tablet's key. If the scan's badge, zone and schedules are still cached, it's answered from them, and otherwise it reads them itself.

bench/large_site.go times a shift change: 20,000 badges, and 100,000 scans from 200 tablets in bursts of 500, while administrators make changes. On four cores that also run Postgres and the tablets, that takes about 1.3 s, or 6 ms for a burst, and the server peaks at 35 MB. The first burst takes about 0.1 s, since it has to look up every tablet's key.

## What's proved, and what's tested
**Proved,** for any rules that were read for a badge and a zone, at any minute of the week (src/clearance.stet, src/week.stet):
- A revoked badge is denied, whatever its grants.
- Any other registered badge is let in exactly when one of its grants is in force.
- A window covers the time from its start on each of its days up to its end, across midnight if it starts later than it ends. A time on its end is outside it.
- An answer names one rule, and that rule applies to the badge at that time.

**Only tested:**
- Reading the right rules from the database or the cache, finding the time at the door, naming the oldest of several rules, and the words and JSON of an answer.
- That no answer from before a change is returned after it: for each kind of change, with scans that race it, with crashes and lost replies, and across two real copies of the server. The cache's answers are also compared with a plain version's, under generated orders of changes and reads.
- Who may call each route, and that a deleted tablet gets no answer, even if its key was cached.
- Speed: that 600 scans at once are answered within seconds, and that a site too large for the cache still gets its answers (test/shift_change.py).
