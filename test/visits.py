#!/usr/bin/env python3
"""Books visits on two copies of the built server, by the real clock and in races."""
import asyncio
import time

from harness import run_on_two_copies


def date(seconds):
    return time.strftime("%Y-%m-%dT%H:%M:%SZ", time.gmtime(seconds))


def visit(start, end):
    return {"zone": "lobby", "schedule": None, "from": date(start), "until": date(end)}


async def visit_by_the_real_clock(admin, tablets):
    """A scan is decided between its sending and its reply, so it gets a kind from that span."""
    kinds, seen = ["not_started", "grant", "expired"], set()
    await admin.register("visitor", [])
    start = int(time.time()) + 3
    end = start + 2
    await admin.call("POST", "/badges/visitor/grants", visit(start, end), 201)
    while "expired" not in seen:
        for tablet in tablets:
            sent = time.time()
            kind = await tablet.scan("visitor")
            earliest, latest = ((now >= start) + (now >= end) for now in (sent, time.time()))
            assert kind in kinds[earliest:latest + 1], (kind, sent - start)
            seen.add(kind)
        await asyncio.sleep(0.01)


async def bookings_race_on_both_copies(admin):
    """In each round, six bookings and two extensions all want the same day."""
    admins = admin.on_both_copies()
    day, wanted = 86_400, int(time.time()) + 10 * 86_400
    for n in range(20):
        await admin.register(f"race{n}", [])
        path = f"/badges/race{n}/grants"
        before, after = [await admin.call("POST", path, visit(at, at + day), 201)
                         for at in (wanted - 2 * day, wanted + 2 * day)]
        calls = [admins[i % 2].call("POST", path, visit(wanted + i, wanted + day), (201, 409)) for i in range(6)]
        calls.insert(n % 6, admins[0].call("PATCH", f"{path}/{before['id']}", {"until": date(wanted + day)}, (204, 409)))
        calls.insert(n % 5, admins[1].call("PATCH", f"{path}/{after['id']}", {"from": date(wanted)}, (204, 409)))
        replies = await asyncio.gather(*calls)
        assert [(reply or {}).get("code") for reply in replies].count("granted") == 7, replies


async def main(admin, tablets):
    await visit_by_the_real_clock(admin, tablets)
    await bookings_race_on_both_copies(admin)


run_on_two_copies(main)
