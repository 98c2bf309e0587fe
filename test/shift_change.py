#!/usr/bin/env python3
"""Runs two copies of the built server on one database, through a shift change."""
import asyncio

from harness import ALL_WEEK, DAYS, burst, run_on_two_copies

BADGES = [f"b{n}" for n in range(600)]


async def changes_show_on_both_copies(admin, tablets):
    """Revokes a badge and lifts that, over and over, while other scans keep refilling the caches."""
    is_done = False

    async def keep_scanning(tablet):
        while not is_done:
            assert await tablet.scan("b0") in ("grant", "revocation")

    others = [asyncio.create_task(keep_scanning(tablet)) for tablet in tablets * 4]
    for _ in range(100):
        added = await admin.call("POST", "/badges/b0/revocations", {"note": "lost"}, 201)
        assert [await tablet.scan("b0") for tablet in tablets] == ["revocation"] * 2
        await admin.call("DELETE", f"/badges/b0/revocations/{added['id']}", status=204)
        assert [await tablet.scan("b0") for tablet in tablets] == ["grant"] * 2
    is_done = True
    await asyncio.gather(*others)


async def largest_badge(admin, tablet):
    """Scans a badge that has the most grants allowed, each with the largest schedule."""
    window = {"days": DAYS, "start": "00:00", "end": "24:00"}
    schedules = [f"large{n}" for n in range(20)]
    for schedule in schedules:
        await admin.call("PUT", f"/schedules/{schedule}", {"windows": [window] * 100}, 204)
    await admin.register("large", schedules)
    await burst("largest badge", tablet, ["large"] * 100, "grant")


async def main(admin, tablets):
    await admin.call("PUT", "/schedules/shift", ALL_WEEK, 204)
    for at in range(0, len(BADGES), 8):
        await asyncio.gather(*(admin.register(badge, ["shift"]) for badge in BADGES[at:at + 8]))

    await burst("just registered", tablets[1], BADGES, "grant")
    await burst("the same again", tablets[1], BADGES, "grant")
    await changes_show_on_both_copies(admin, tablets)
    await admin.call("PUT", "/schedules/shift", {"windows": []}, 204)
    await burst("after the other copy changed the schedule", tablets[1], BADGES, "outside_schedule")
    await largest_badge(admin, tablets[1])


run_on_two_copies(main)
