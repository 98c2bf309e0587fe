#!/usr/bin/env python3
"""Runs two copies of the built server on one database, through a shift change."""
import asyncio
import os
import subprocess
import time

from harness import ALL_WEEK, DAYS, burst, run_on_two_copies

BADGES = [f"b{n}" for n in range(600)]


async def changes_show_on_both_copies(admin, tablets):
    """Revokes a badge and lifts that, over and over, while other scans keep refilling the caches."""
    is_done = False

    async def keep_scanning(tablet):
        while not is_done:
            assert await tablet.scan("b0") in ("grant", "revocation")

    others = [asyncio.create_task(keep_scanning(tablet)) for tablet in tablets * 4]
    for _ in range(100):
        added = await admin.call("POST", "/badges/b0/revocations", {"note": "lost"}, 201)
        assert [await tablet.scan("b0") for tablet in tablets] == ["revocation"] * 2
        await admin.call("DELETE", f"/badges/b0/revocations/{added['id']}", status=204)
        assert [await tablet.scan("b0") for tablet in tablets] == ["grant"] * 2
    is_done = True
    await asyncio.gather(*others)


async def largest_badge(admin, tablet):
    """Scans a badge that has the most grants allowed, each with the largest schedule."""
    window = {"days": DAYS, "start": "00:00", "end": "24:00"}
    schedules = [f"large{n}" for n in range(20)]
    for schedule in schedules:
        await admin.call("PUT", f"/schedules/{schedule}", {"windows": [window] * 100}, 204)
    await admin.register("large", schedules)
    await burst("largest badge", tablet, ["large"] * 100, "grant")


def date(seconds):
    return time.strftime("%Y-%m-%dT%H:%M:%SZ", time.gmtime(seconds))


def visit(start, end):
    return {"zone": "lobby", "schedule": None, "from": date(start), "until": date(end)}


async def visit_by_the_real_clock(admin, tablets):
    """A scan is decided between its sending and its reply, so it gets a kind from that span."""
    kinds, seen = ["not_started", "grant", "expired"], set()
    await admin.register("visitor", [])
    start = int(time.time()) + 3
    end = start + 2
    await admin.call("POST", "/badges/visitor/grants", visit(start, end), 201)
    while "expired" not in seen:
        for tablet in tablets:
            sent = time.time()
            kind = await tablet.scan("visitor")
            earliest, latest = ((now >= start) + (now >= end) for now in (sent, time.time()))
            assert kind in kinds[earliest:latest + 1], (kind, sent - start)
            seen.add(kind)
        await asyncio.sleep(0.01)


async def bookings_race_on_both_copies(admin):
    """In each round, six bookings and two extensions all want the same day."""
    admins = admin.on_both_copies()
    day, wanted = 86_400, int(time.time()) + 10 * 86_400
    for n in range(20):
        await admin.register(f"race{n}", [])
        path = f"/badges/race{n}/grants"
        before, after = [await admin.call("POST", path, visit(at, at + day), 201)
                         for at in (wanted - 2 * day, wanted + 2 * day)]
        calls = [admins[i % 2].call("POST", path, visit(wanted + i, wanted + day), (201, 409)) for i in range(6)]
        calls.insert(n % 6, admins[0].call("PATCH", f"{path}/{before['id']}", {"until": date(wanted + day)}, (204, 409)))
        calls.insert(n % 5, admins[1].call("PATCH", f"{path}/{after['id']}", {"from": date(wanted)}, (204, 409)))
        replies = await asyncio.gather(*calls)
        assert [(reply or {}).get("code") for reply in replies].count("granted") == 7, replies


async def transfers_on_both_copies(admin, tablets):
    """A grant goes back and forth between two badges, and then every badge of a ring passes its own on."""
    admins = admin.on_both_copies()
    await admin.register("card0", [None])
    await admin.register("card1", [])
    for n in range(50):
        old, new = f"card{n % 2}", f"card{1 - n % 2}"
        assert await admins[n // 2 % 2].call("POST", f"/badges/{old}/transfer", {"to": new}) == {"moved": 1}
        kinds = await asyncio.gather(*(tablet.scan(badge) for tablet in tablets for badge in (old, new)))
        assert kinds == ["no_grant", "grant"] * 2, kinds

    ring, pairs = [f"ring{n}" for n in range(3)], []
    for n, badge in enumerate(ring):
        await admin.register(badge, [f"large{2 * n}", f"large{2 * n + 1}"])
        pairs += [(badge, ring[n - 1]), (ring[n - 1], badge)]

    async def held():
        shown = [(await admin.call("GET", f"/badges/{badge}"))["grants"] for badge in ring]
        return sorted(grant["id"] for grants in shown for grant in grants)

    before = await held()
    for _ in range(20):
        replies = await asyncio.gather(*(admins[i % 2].call("POST", f"/badges/{old}/transfer", {"to": new})
                                         for i, (old, new) in enumerate(pairs)))
        assert all(reply["moved"] % 2 == 0 for reply in replies), replies  # No pair of grants is split.
        assert await held() == before


async def revocation_after_a_restore(admin, tablets):
    """A restore takes the log back, so later changes get numbers that the copies have seen."""
    url = os.environ["DATABASE_URL"]
    await admin.register("stolen", [None])
    subprocess.run(["pg_dump", "--format=custom", "--file=backup", url], check=True)
    await admin.register("lost", [None])
    await asyncio.sleep(1)
    assert [await tablet.scan("stolen") for tablet in tablets] == ["grant"] * 2
    await asyncio.sleep(1)

    subprocess.run(["pg_restore", "--clean", "--single-transaction", "--dbname", url, "backup"], check=True)
    await admin.call("POST", "/badges/stolen/revocations", {"note": "stolen"}, 201)
    await admin.register("new", [None])
    assert [await tablet.scan("stolen") for tablet in tablets] == ["revocation"] * 2
    assert [await tablet.scan("lost") for tablet in tablets] == ["unknown_badge"] * 2


async def main(admin, tablets):
    await admin.call("PUT", "/schedules/shift", ALL_WEEK, 204)
    for at in range(0, len(BADGES), 8):
        await asyncio.gather(*(admin.register(badge, ["shift"]) for badge in BADGES[at:at + 8]))

    await burst("just registered", tablets[1], BADGES, "grant")
    await burst("the same again", tablets[1], BADGES, "grant")
    await changes_show_on_both_copies(admin, tablets)
    await admin.call("PUT", "/schedules/shift", {"windows": []}, 204)
    await burst("after the other copy changed the schedule", tablets[1], BADGES, "outside_schedule")
    await largest_badge(admin, tablets[1])
    await visit_by_the_real_clock(admin, tablets)
    await bookings_race_on_both_copies(admin)
    await transfers_on_both_copies(admin, tablets)
    await revocation_after_a_restore(admin, tablets)


run_on_two_copies(main)
