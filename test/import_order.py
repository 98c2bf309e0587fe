#!/usr/bin/env python3
"""Revokes a badge and deletes tablets all through imports of 100,000 grants whose badges take turns."""
import asyncio
import time

from harness import psql, run_on_two_copies

MAX_WAIT_SECONDS = 10

ROSTER_BY_DATE = """
    insert into zone select 'z' || n, 'UTC' from generate_series(1, 500) n;
    insert into badge select 'g' || n, 'Guard' from generate_series(1, 10) n;
    insert into zone_grant (badge, zone, valid_from, valid_until)
    select 'g' || b, 'z' || z, current_date + d + time '09:00', current_date + d + time '17:00'
    from generate_series(1, 10) b, generate_series(1, 500) z, generate_series(1, 20) d order by d, z, b"""

DOOR_BY_DOOR = """
    insert into zone select 'd' || n, 'UTC' from generate_series(1, 1000) n;
    insert into badge select 'u' || n, 'Guard' from generate_series(1, 100) n;
    insert into zone_grant (badge, zone)
    select 'u' || b, 'd' || d from generate_series(1, 100) b, generate_series(1, 1000) d order by d, b"""


async def change_during(statements, admin, tablets):
    imported, waits = asyncio.create_task(asyncio.to_thread(psql, statements)), []

    async def timed(*request):
        began = time.monotonic()
        reply = await admin.call(*request)
        waits.append(time.monotonic() - began)
        return reply

    async def revoke():
        added = await timed("POST", "/badges/lost/revocations", {"note": "lost"}, 201)
        assert [await tablet.scan("lost") for tablet in tablets] == ["revocation"] * 2
        await timed("DELETE", f"/badges/lost/revocations/{added['id']}", None, 204)

    async def delete_a_tablet():
        path, added = await admin.add_tablet()
        lost = added.on_both_copies()
        assert [await tablet.scan("nobody") for tablet in lost] == ["unknown_badge"] * 2
        await timed("DELETE", path, None, 204)
        for tablet in lost:
            await tablet.call("GET", "/clearance?badge=lost&zone=lobby", status=401)

    async def repeat(change):
        while not imported.done():
            await change()
            await asyncio.sleep(0.2)

    await asyncio.gather(imported, repeat(revoke), repeat(delete_a_tablet))
    print(f"the longest of {len(waits)} changes took {max(waits):.2f} s")
    assert max(waits) < MAX_WAIT_SECONDS


async def main(admin, tablets):
    await admin.register("lost", [None])
    await change_during(ROSTER_BY_DATE, admin, tablets)
    assert [await tablet.scan("g1", "z1") for tablet in tablets] == ["not_started"] * 2
    await change_during(DOOR_BY_DOOR, admin, tablets)
    assert [await tablet.scan("u100", "d1000") for tablet in tablets] == ["grant"] * 2


run_on_two_copies(main)
