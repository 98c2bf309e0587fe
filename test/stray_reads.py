#!/usr/bin/env python3
"""After a switchover, sends each read that scans depend on to the old host, while the rest go to the new one.

That can happen to any of them, since a pool may have connections to both. This finds the reads by
itself, including any that are added later.
"""
import asyncio

from harness import ALL_WEEK, BERLIN, log_in, psql, run, servers
from hosts import Host, address, outcome_once_recovered, recovery_deadline


async def set_up(old, new):
    """Returns scans and their outcomes, each of which would be another at the old host."""
    psql("create schema host_a")
    async with servers(address(old)) as [port]:
        admin = await log_in(port)
        for zone in ("lobby", "attic"):
            await admin.call("PUT", f"/zones/{zone}", BERLIN, 204)
        await admin.call("PUT", "/schedules/shift", ALL_WEEK, 204)
        for badge, schedules in [("ada", [None]), ("bob", [None]), ("cy", ["shift"]), ("dee", [None])]:
            await admin.register(badge, schedules)
        (_, kept), (path, lost) = await admin.add_tablet(), await admin.add_tablet()

    new.take_over(old)
    async with servers(address(new)) as [port]:
        admin = await log_in(port)
        await admin.call("POST", "/badges/ada/revocations", {"note": "lost"}, 201)
        await admin.call("DELETE", "/badges/bob", status=204)
        await admin.call("PUT", "/schedules/shift", {"windows": []}, 204)
        await admin.call("DELETE", "/badges/dee/grants/4", status=204)
        await admin.register("eve", [None])
        await admin.call("DELETE", "/zones/attic", status=204)
        await admin.call("DELETE", path, status=204)
        _, added = await admin.add_tablet()

    return [(kept, "ada", "lobby", "revocation"), (kept, "bob", "lobby", "unknown_badge"),
            (kept, "cy", "lobby", "outside_schedule"), (kept, "dee", "lobby", "no_grant"),
            (kept, "eve", "lobby", "grant"), (kept, "eve", "attic", 404),
            (lost, "eve", "lobby", 401), (added, "eve", "lobby", "grant")]


async def scan_with_detours(host, detours, scans):
    """A new server has no keys cached, and the truncate has it fill its cache again."""
    async with servers(address(host)):
        await asyncio.sleep(0.2)
        host.statements, host.detours = set(), detours
        psql("truncate host_b.rule_change")
        for _ in range(2):
            for tablet, badge, zone, right in scans:
                outcome = await tablet.outcome(badge, zone)
                assert outcome == right or (detours and outcome == 503), (outcome, badge, zone, list(detours))
            await asyncio.sleep(0.3)

        # Nothing from the old host may have been kept.
        host.detours, deadline = {}, recovery_deadline()
        for tablet, badge, zone, right in scans:
            outcome = await outcome_once_recovered(deadline, tablet, badge, zone)
            assert outcome == right, (outcome, badge, zone, list(detours))


async def main():
    old, new = await Host("host_a").start(), await Host("host_b").start()
    scans = await set_up(old, new)
    await scan_with_detours(new, {}, scans)

    # That's how the library sends a read.
    reads = sorted(statement for statement in new.statements if statement.startswith("select * from ("))
    print(f"{len(reads)} reads")
    for table in ("rule_change", "st_key", "zone", "schedule", "badge", "zone_grant", "revocation"):
        assert any(f'from "{table}"' in read for read in reads), table
    for read in reads:
        await scan_with_detours(new, {read: old}, scans)


run(main)
