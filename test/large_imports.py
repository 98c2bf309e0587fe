#!/usr/bin/env python3
"""Runs two copies of the built server on one database, through large imports."""
import asyncio

from harness import burst, psql, run_on_two_copies


def delete_grants_unheard(badges):
    """Puts the log back as it was, so it shows which answers the servers have cached."""
    listed = ", ".join(f"'{badge}'" for badge in badges)
    psql(f"""create temporary table kept as select * from rule_change where id in ({listed});
             delete from zone_grant where badge in ({listed});
             set constraints all immediate;
             delete from rule_change where id in ({listed});
             insert into rule_change select * from kept""")


async def wait_until_cached(tablet, badges, zone):
    """Each look uses up a badge, so this takes a list of them from its end."""
    for _ in range(30):
        await asyncio.sleep(1)
        badge = badges.pop()
        delete_grants_unheard([badge])
        if await tablet.scan(badge, zone) == "grant":
            return
    raise TimeoutError("the badges weren't cached")


async def badges_for_every_door(tablet):
    """These fit in the second copy's cache, but their rows don't fit in its memory all at once."""
    psql("""alter table zone_grant disable trigger note_change;
            insert into zone select 'w' || lpad(n::text, 63, '0'), 'UTC' from generate_series(1, 500) n;
            insert into badge select id, 'Guard' from zone where id like 'w%';
            insert into zone_grant (badge, zone)
            select badge.id, zone.id from badge, zone where holder = 'Guard' and zone.id like 'w%';
            alter table zone_grant enable trigger note_change""")
    ids = [f"w{n:063}" for n in range(1, 501)]
    await wait_until_cached(tablet, ids, zone=ids[0])

    # That was a whole load. This drops them, so that they're filled again.
    psql("update badge set holder = 'Senior guard' where holder = 'Guard'")
    assert await tablet.scan(ids[0], ids[0]) == "grant"
    await wait_until_cached(tablet, ids, zone=ids[0])


async def most_visits(admin, tablets):
    """Gives a badge the most visits allowed at each of the 500 doors. The last is the only current one."""
    psql("""insert into badge values ('regular', 'Ada');
            insert into zone_grant (badge, zone, valid_from, valid_until)
            select 'regular', id, now() - n * interval '1 day', now() - n * interval '1 day' + interval '8 hours'
            from zone, generate_series(19, 0, -1) n where id like 'w%' order by n desc""")
    door = f"w{500:063}"
    shown = (await admin.call("GET", "/badges/regular"))["grants"]
    assert [grant["state"] for grant in shown] == ["expired"] * 9500 + ["current"] * 500
    listed = await admin.call("GET", f"/zones/{door}/grants?state=expired")
    assert [grant["badge"] for grant in listed["items"]] == ["regular"] * 19
    for tablet in tablets:
        await burst("most visits", tablet, ["regular"] * 100, "grant", door)


async def site_too_large_to_cache(tablets):
    """Imports more badges than the second copy has room for."""
    count = 70_000
    psql(f"""insert into badge select lpad(n::text, 64, '0'), 'Ada' from generate_series(1, {count}) n;
             insert into zone_grant (badge, zone) select id, 'lobby' from badge where length(id) = 64""")
    sample = [f"{n:064}" for n in range(count, 0, -200)]
    for _ in range(3):
        for tablet in tablets:
            await burst("after an import", tablet, sample, "grant")
        await asyncio.sleep(1)
    assert [await tablet.scan("0" * 64) for tablet in tablets] == ["unknown_badge"] * 2

    delete_grants_unheard([sample[-1], sample[0]])
    assert [await tablets[1].scan(badge) for badge in (sample[-1], sample[0])] == ["grant", "no_grant"]


async def main(admin, tablets):
    await badges_for_every_door(tablets[1])
    await most_visits(admin, tablets)
    await site_too_large_to_cache(tablets)


run_on_two_copies(main)
