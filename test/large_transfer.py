#!/usr/bin/env python3
"""Moves the most grants allowed at each of 500 doors, through the copy that has less memory."""
import time

from harness import burst, psql, run_on_two_copies

# It takes a small part of this, but other tests share the machine.
MAX_TRANSFER_SECONDS = 5


async def main(admin, tablets):
    # Each visit of the old badge is current or upcoming, and has to replace one of the spare's.
    psql("""insert into zone select 'w' || lpad(n::text, 63, '0'), 'UTC' from generate_series(1, 500) n;
            insert into badge values ('old', 'Ada'), ('spare', 'Ada');
            insert into zone_grant (badge, zone, valid_from, valid_until)
            select case when n < 0 then 'spare' else 'old' end, id,
              now() + n * interval '1 day', now() + n * interval '1 day' + interval '8 hours'
            from generate_series(-20, 19) n, zone where id like 'w%' order by n""")
    door = f"w{500:063}"
    before = (await admin.call("GET", "/badges/old"))["grants"]
    for tablet in tablets:
        assert [await tablet.scan(badge, door) for badge in ("old", "spare")] == ["grant", "expired"]

    began = time.monotonic()
    reply = await admin.on_both_copies()[1].call("POST", "/badges/old/transfer", {"to": "spare"})
    seconds = time.monotonic() - began
    print(f"{reply} in {seconds:.2f} s")
    assert reply == {"moved": 10_000} and seconds < MAX_TRANSFER_SECONDS

    for tablet in tablets:
        await burst("the new badge", tablet, ["spare"] * 100, "grant", door)
        await burst("the old badge", tablet, ["old"] * 100, "no_grant", door)
    assert (await admin.call("GET", "/badges/spare"))["grants"] == before


run_on_two_copies(main)
