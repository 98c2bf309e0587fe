#!/usr/bin/env python3
"""Makes a database read-only with its connections open, with and without another that takes over."""
import asyncio
import time

from harness import BERLIN, log_in, psql, run, servers
from hosts import Host, address, outcome_once_recovered, recovery_deadline

FOLLOW = "&target_session_attrs=read-write"


async def set_up():
    psql("set client_min_messages = warning; drop schema if exists host_a, host_b cascade; create schema host_a")
    return await Host("host_a").start(), await Host("host_b").start()


async def let_ada_in(port):
    admin = await log_in(port)
    await admin.call("PUT", "/zones/lobby", BERLIN, 204)
    await admin.register("ada", [None])
    return admin


async def until_saved(admin, method, path, body, status):
    for _ in range(10):
        if (await admin.send(method, path, body))[0] == status:
            return
    raise TimeoutError(path)


async def second_host_takes_over(is_quiet):
    """Only the first copy saves anything. If it's quiet, no scan comes until the 10 s are up."""
    first, second = await set_up()
    async with servers(*[address(first, second, options=FOLLOW)] * 2) as ports:
        admin = await let_ada_in(ports[0])
        (_, kept), (path, lost) = await admin.add_tablet(), await admin.add_tablet()
        kept, lost = kept.on_both_copies(), lost.on_both_copies()

        # The unknown zone is looked for in the database, so these open many connections.
        for _ in range(2):
            assert [await tablet.scan("ada") for tablet in kept + lost] == ["grant"] * 4
            await asyncio.gather(*(tablet.outcome("ada", "attic") for tablet in kept * 50))

        second.take_over(first)
        deadline = recovery_deadline()
        await until_saved(admin, "POST", "/badges/ada/revocations", {"note": "lost"}, 201)
        await until_saved(admin, "DELETE", path, None, 204)

        expected = (["revocation"] * 2 + [401] * 2) * 10
        while time.monotonic() < deadline:
            await asyncio.sleep(0.1)
            if not is_quiet:
                outcomes = await asyncio.gather(*(tablet.outcome("ada") for tablet in (kept + lost) * 10))
                assert all(got in (right, 503) for got, right in zip(outcomes, expected)), outcomes
        assert await asyncio.gather(*(tablet.outcome("ada") for tablet in (kept + lost) * 10)) == expected
        assert await asyncio.gather(*(tablet.outcome("ada", "attic") for tablet in kept * 50)) == [404] * 100


async def only_host_is_read_only_for_a_while(options):
    host, _ = await set_up()
    async with servers(address(host, options=options)) as [port]:
        admin = await let_ada_in(port)
        _, tablet = await admin.add_tablet()
        assert await tablet.scan("ada") == "grant"

        host.is_read_only = True
        for _ in range(20):
            assert await tablet.outcome("ada") == 503
            await asyncio.sleep(0.1)

        host.is_read_only = False
        assert await outcome_once_recovered(recovery_deadline(), tablet, "ada") == "grant"


async def main():
    for is_quiet in (False, True):
        await second_host_takes_over(is_quiet)
    for options in ("", FOLLOW):
        await only_host_is_read_only_for_a_while(options)


run(main)
