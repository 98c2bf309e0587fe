#!/usr/bin/env python3
"""Runs two sites in one database, each in a schema of its own, and edits both in one transaction."""
import asyncio
import os

from harness import ALL_WEEK, BERLIN, log_in, psql, run, servers

SITES = ["north", "south"]
EDITS = [
    ("ada", "insert into {}.revocation (badge, note) values ('ada', 'dismissed')", "revocation"),
    ("bob", "delete from {}.badge where id = 'bob'", "unknown_badge"),
    ("cy", "update {}.schedule set windows = '[]' where id = 'always'", "outside_schedule"),
]


async def edit_both(order, admins, tablets):
    for admin in admins:
        await admin.call("PUT", "/schedules/always", ALL_WEEK, 204)
        for badge, schedule in [("ada", None), ("bob", None), ("cy", "always")]:
            await admin.call("DELETE", f"/badges/{badge}", status=(204, 404))
            await admin.register(badge, [schedule])

    # The second round is answered from the caches.
    for _ in range(2):
        assert [await tablet.scan(badge) for tablet in tablets for badge, _, _ in EDITS] == ["grant"] * 6
        await asyncio.sleep(0.5)

    for badge, edit, expected in EDITS:
        psql(f"begin; {edit.format(order[0])}; {edit.format(order[1])}; commit")
        kinds = [await tablet.scan(badge) for tablet in tablets]
        assert kinds == [expected] * 2, (order, badge, kinds)


async def main():
    psql("create schema north; create schema south")
    async with servers(*(f"{os.environ['DATABASE_URL']}&schema={site}" for site in SITES)) as ports:
        admins, tablets = [await log_in(port) for port in ports], []
        for admin in admins:
            await admin.call("PUT", "/zones/lobby", BERLIN, 204)
            _, tablet = await admin.add_tablet()
            tablets.append(tablet)

        for order in (SITES, SITES[::-1]):
            await edit_both(order, admins, tablets)


run(main)
