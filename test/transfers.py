#!/usr/bin/env python3
"""Moves grants between badges, through two copies of the built server."""
import asyncio

from harness import ALL_WEEK, run_on_two_copies


async def back_and_forth(admin, tablets):
    """A grant goes back and forth between two badges, and each move shows in the next scans."""
    admins = admin.on_both_copies()
    await admin.register("card0", [None])
    await admin.register("card1", [])
    for n in range(50):
        old, new = f"card{n % 2}", f"card{1 - n % 2}"
        assert await admins[n // 2 % 2].call("POST", f"/badges/{old}/transfer", {"to": new}) == {"moved": 1}
        kinds = await asyncio.gather(*(tablet.scan(badge) for tablet in tablets for badge in (old, new)))
        assert kinds == ["no_grant", "grant"] * 2, kinds


async def races_around_a_ring(admin):
    """Every badge of a ring passes its grants to both of its neighbors at once."""
    admins = admin.on_both_copies()
    ring, pairs = [f"ring{n}" for n in range(3)], []
    for n, badge in enumerate(ring):
        # Each grant has its own schedule, so that none overlaps another.
        schedules = [f"{badge}a", f"{badge}b"]
        for schedule in schedules:
            await admin.call("PUT", f"/schedules/{schedule}", ALL_WEEK, 204)
        await admin.register(badge, schedules)
        pairs += [(badge, ring[n - 1]), (ring[n - 1], badge)]

    async def held():
        shown = [(await admin.call("GET", f"/badges/{badge}"))["grants"] for badge in ring]
        return sorted(grant["id"] for grants in shown for grant in grants)

    before = await held()
    for _ in range(20):
        replies = await asyncio.gather(*(admins[i % 2].call("POST", f"/badges/{old}/transfer", {"to": new})
                                         for i, (old, new) in enumerate(pairs)))
        assert all(reply["moved"] % 2 == 0 for reply in replies), replies  # No pair of grants is split.
        assert await held() == before


async def main(admin, tablets):
    await back_and_forth(admin, tablets)
    await races_around_a_ring(admin)


run_on_two_copies(main)
