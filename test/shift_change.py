#!/usr/bin/env python3
"""Runs two copies of the built server on one database, through a shift change."""
import asyncio
import json
import os
import re
import subprocess
import time

PORTS = [int(os.environ["PORT"]), int(os.environ["PORT"]) + 1]
LOGIN = {"name": "chief", "password": "chief's password"}
DAYS = ["mon", "tue", "wed", "thu", "fri", "sat", "sun"]
ALL_WEEK = {"windows": [{"days": DAYS, "start": "00:00", "end": "24:00"}]}
BADGES = [f"b{n}" for n in range(600)]

# A burst takes a small part of this, but other tests share the machine.
MAX_BURST_SECONDS = 5


class Client:
    def __init__(self, port, token=None):
        self.port, self.token = port, token

    async def call(self, method, path, body=None, status=200):
        sent = b"" if body is None else json.dumps(body).encode()
        head = [f"{method} {path} HTTP/1.1", "host: 127.0.0.1", "connection: close",
                "content-type: application/json", f"content-length: {len(sent)}"]
        if self.token:
            head.append(f"authorization: Bearer {self.token}")
        reader, writer = await asyncio.open_connection("127.0.0.1", self.port)
        writer.write("\r\n".join(head).encode() + b"\r\n\r\n" + sent)
        reply_head, _, reply = (await reader.read()).partition(b"\r\n\r\n")
        writer.close()
        assert int(reply_head.split()[1]) in (status if isinstance(status, tuple) else [status]), (method, path, reply_head, reply)
        return json.loads(reply) if reply.startswith(b"{") else None

    async def scan(self, badge, zone="lobby"):
        answer = await self.call("GET", f"/clearance?badge={badge}&zone={zone}")
        assert answer["allowed"] == (answer["rule"]["kind"] == "grant"), answer
        return answer["rule"]["kind"]

    async def register(self, badge, schedules):
        await self.call("PUT", f"/badges/{badge}", {"holder": badge}, 204)
        for schedule in schedules:
            grant = {"zone": "lobby", "schedule": schedule}
            await self.call("POST", f"/badges/{badge}/grants", grant, 201)


async def wait_until_up(port):
    for _ in range(600):
        try:
            return await Client(port).call("GET", "/healthz")
        except OSError:
            await asyncio.sleep(0.1)
    raise TimeoutError("the server didn't start")


async def burst(title, tablet, badges, expected, zone="lobby"):
    began = time.monotonic()
    kinds = await asyncio.gather(*(tablet.scan(badge, zone) for badge in badges))
    seconds = time.monotonic() - began
    print(f"{title}: {len(badges)} scans at once in {seconds:.2f} s")
    assert set(kinds) == {expected}, (title, set(kinds))
    assert seconds < MAX_BURST_SECONDS, title


async def changes_show_on_both_copies(admin, tablets):
    """Revokes a badge and lifts that, over and over, while other scans keep refilling the caches."""
    is_done = False

    async def keep_scanning(tablet):
        while not is_done:
            assert await tablet.scan("b0") in ("grant", "revocation")

    others = [asyncio.create_task(keep_scanning(tablet)) for tablet in tablets * 4]
    for _ in range(100):
        added = await admin.call("POST", "/badges/b0/revocations", {"note": "lost"}, 201)
        assert [await tablet.scan("b0") for tablet in tablets] == ["revocation"] * 2
        await admin.call("DELETE", f"/badges/b0/revocations/{added['id']}", status=204)
        assert [await tablet.scan("b0") for tablet in tablets] == ["grant"] * 2
    is_done = True
    await asyncio.gather(*others)


async def largest_badge(admin, tablet):
    """Scans a badge that has the most grants allowed, each with the largest schedule."""
    window = {"days": DAYS, "start": "00:00", "end": "24:00"}
    schedules = [f"large{n}" for n in range(20)]
    for schedule in schedules:
        await admin.call("PUT", f"/schedules/{schedule}", {"windows": [window] * 100}, 204)
    await admin.register("large", schedules)
    await burst("largest badge", tablet, ["large"] * 100, "grant")


def date(seconds):
    return time.strftime("%Y-%m-%dT%H:%M:%SZ", time.gmtime(seconds))


def visit(start, end):
    return {"zone": "lobby", "schedule": None, "from": date(start), "until": date(end)}


async def visit_by_the_real_clock(admin, tablets):
    """A scan is decided between its sending and its reply, so it gets a kind from that span."""
    kinds, seen = ["not_started", "grant", "expired"], set()
    await admin.register("visitor", [])
    start = int(time.time()) + 3
    end = start + 2
    await admin.call("POST", "/badges/visitor/grants", visit(start, end), 201)
    while "expired" not in seen:
        for tablet in tablets:
            sent = time.time()
            kind = await tablet.scan("visitor")
            earliest, latest = ((now >= start) + (now >= end) for now in (sent, time.time()))
            assert kind in kinds[earliest:latest + 1], (kind, sent - start)
            seen.add(kind)
        await asyncio.sleep(0.01)


async def bookings_race_on_both_copies(admin):
    """In each round, six bookings and two extensions all want the same day."""
    admins = [Client(port, admin.token) for port in PORTS]
    day, wanted = 86_400, int(time.time()) + 10 * 86_400
    for n in range(20):
        await admin.register(f"race{n}", [])
        path = f"/badges/race{n}/grants"
        before, after = [await admin.call("POST", path, visit(at, at + day), 201)
                         for at in (wanted - 2 * day, wanted + 2 * day)]
        calls = [admins[i % 2].call("POST", path, visit(wanted + i, wanted + day), (201, 409)) for i in range(6)]
        calls.insert(n % 6, admins[0].call("PATCH", f"{path}/{before['id']}", {"until": date(wanted + day)}, (204, 409)))
        calls.insert(n % 5, admins[1].call("PATCH", f"{path}/{after['id']}", {"from": date(wanted)}, (204, 409)))
        replies = await asyncio.gather(*calls)
        assert [(reply or {}).get("code") for reply in replies].count("granted") == 7, replies


def psql(statements):
    subprocess.run(["psql", "-q", "-v", "ON_ERROR_STOP=1", os.environ["DATABASE_URL"], "-c", statements], check=True)


def delete_grants_unheard(badges):
    """Puts the log back as it was, so it shows which answers the servers have cached."""
    listed = ", ".join(f"'{badge}'" for badge in badges)
    psql(f"""create temporary table kept as select * from rule_change where id in ({listed});
             delete from zone_grant where badge in ({listed});
             set constraints all immediate;
             delete from rule_change where id in ({listed});
             insert into rule_change select * from kept""")


async def revocation_after_a_restore(admin, tablets):
    """A restore takes the log back, so later changes get numbers that the copies have seen."""
    url = os.environ["DATABASE_URL"]
    await admin.register("stolen", [None])
    subprocess.run(["pg_dump", "--format=custom", "--file=backup", url], check=True)
    await admin.register("lost", [None])
    await asyncio.sleep(1)
    assert [await tablet.scan("stolen") for tablet in tablets] == ["grant"] * 2
    await asyncio.sleep(1)

    subprocess.run(["pg_restore", "--clean", "--single-transaction", "--dbname", url, "backup"], check=True)
    await admin.call("POST", "/badges/stolen/revocations", {"note": "stolen"}, 201)
    await admin.register("new", [None])
    assert [await tablet.scan("stolen") for tablet in tablets] == ["revocation"] * 2
    assert [await tablet.scan("lost") for tablet in tablets] == ["unknown_badge"] * 2


async def wait_until_cached(tablet, badges, zone):
    """Each look uses up a badge, so this takes a list of them from its end."""
    for _ in range(30):
        await asyncio.sleep(1)
        badge = badges.pop()
        delete_grants_unheard([badge])
        if await tablet.scan(badge, zone) == "grant":
            return
    raise TimeoutError("the badges weren't cached")


async def badges_for_every_door(tablet):
    """These fit in the second copy's cache, but their rows don't fit in its memory all at once."""
    psql("""alter table zone_grant disable trigger note_change;
            insert into zone select 'w' || lpad(n::text, 63, '0'), 'UTC' from generate_series(1, 500) n;
            insert into badge select id, 'Guard' from zone where id like 'w%';
            insert into zone_grant (badge, zone)
            select badge.id, zone.id from badge, zone where holder = 'Guard' and zone.id like 'w%';
            alter table zone_grant enable trigger note_change""")
    ids = [f"w{n:063}" for n in range(1, 501)]
    await wait_until_cached(tablet, ids, zone=ids[0])

    # That was a whole load. This drops them, so that they're filled again.
    psql("update badge set holder = 'Senior guard' where holder = 'Guard'")
    assert await tablet.scan(ids[0], ids[0]) == "grant"
    await wait_until_cached(tablet, ids, zone=ids[0])


async def most_visits(admin, tablets):
    """Gives a badge the most visits allowed at each of the 500 doors. The last is the only current one."""
    psql("""insert into badge values ('regular', 'Ada');
            insert into zone_grant (badge, zone, valid_from, valid_until)
            select 'regular', id, now() - n * interval '1 day', now() - n * interval '1 day' + interval '8 hours'
            from zone, generate_series(19, 0, -1) n where id like 'w%' order by n desc""")
    door = f"w{500:063}"
    shown = (await admin.call("GET", "/badges/regular"))["grants"]
    assert [grant["state"] for grant in shown] == ["expired"] * 9500 + ["current"] * 500
    listed = await admin.call("GET", f"/zones/{door}/grants?state=expired")
    assert [grant["badge"] for grant in listed["items"]] == ["regular"] * 19
    for tablet in tablets:
        await burst("most visits", tablet, ["regular"] * 100, "grant", door)


async def site_too_large_to_cache(tablets):
    """Imports more badges than the second copy has room for."""
    count = 70_000
    psql(f"""insert into badge select lpad(n::text, 64, '0'), 'Ada' from generate_series(1, {count}) n;
             insert into zone_grant (badge, zone) select id, 'lobby' from badge where length(id) = 64""")
    sample = [f"{n:064}" for n in range(count, 0, -200)]
    for _ in range(3):
        for tablet in tablets:
            await burst("after an import", tablet, sample, "grant")
        await asyncio.sleep(1)
    assert [await tablet.scan("0" * 64) for tablet in tablets] == ["unknown_badge"] * 2

    delete_grants_unheard([sample[-1], sample[0]])
    assert [await tablets[1].scan(badge) for badge in (sample[-1], sample[0])] == ["grant", "no_grant"]


async def main():
    for port in PORTS:
        await wait_until_up(port)
    admin = Client(PORTS[0], (await Client(PORTS[0]).call("POST", "/login", LOGIN))["token"])
    added = await admin.call("POST", "/tablets", {"name": "door", "password": LOGIN["password"]}, 201)
    tablets = [Client(port, added["key"]) for port in PORTS]
    await admin.call("PUT", "/zones/lobby", {"time_zone": "Europe/Berlin"}, 204)
    await admin.call("PUT", "/schedules/shift", ALL_WEEK, 204)
    for at in range(0, len(BADGES), 8):
        await asyncio.gather(*(admin.register(badge, ["shift"]) for badge in BADGES[at:at + 8]))

    await burst("just registered", tablets[1], BADGES, "grant")
    await burst("the same again", tablets[1], BADGES, "grant")
    await changes_show_on_both_copies(admin, tablets)
    await admin.call("PUT", "/schedules/shift", {"windows": []}, 204)
    await burst("after the other copy changed the schedule", tablets[1], BADGES, "outside_schedule")
    await largest_badge(admin, tablets[1])
    await visit_by_the_real_clock(admin, tablets)
    await bookings_race_on_both_copies(admin)
    await revocation_after_a_restore(admin, tablets)
    await badges_for_every_door(tablets[1])
    await most_visits(admin, tablets)
    await site_too_large_to_cache(tablets)

    await admin.call("DELETE", f"/tablets/{added['id']}", status=204)
    for tablet in tablets:
        await tablet.call("GET", "/clearance?badge=b0&zone=lobby", status=401)


settings = {**os.environ, "ADMIN_NAME": LOGIN["name"], "ADMIN_PASSWORD": LOGIN["password"]}
servers = [subprocess.Popen([os.environ["PROGRAM"]], env={**settings, "PORT": str(port), "STET_MEMORY": memory},
                            stderr=open(f"{port}.log", "w"))
           for port, memory in zip(PORTS, ["1G", "128M"])]
try:
    asyncio.run(asyncio.wait_for(main(), 240))
finally:
    for server in servers:
        server.terminate()
    for server in servers:
        server.wait()

    # The library logs rows that take too much memory, a task that it stops, and a pool that churns.
    log = [line for port in PORTS for line in open(f"{port}.log")]
    print("".join(line for line in log if "audit:" not in line and " caller " not in line))
    warnings = [line[:150] for line in log if re.search("rows took|was stopped|opened more than once", line)]
    assert not warnings, warnings[:2]
