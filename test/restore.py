#!/usr/bin/env python3
"""Restores a backup under two copies of the built server, and then revokes a badge."""
import asyncio
import os
import subprocess

from harness import run_on_two_copies


async def main(admin, tablets):
    """A restore takes the log back, so later changes get numbers that the copies have seen."""
    url = os.environ["DATABASE_URL"]
    await admin.register("stolen", [None])
    subprocess.run(["pg_dump", "--format=custom", "--file=backup", url], check=True)
    await admin.register("lost", [None])
    await asyncio.sleep(1)
    assert [await tablet.scan("stolen") for tablet in tablets] == ["grant"] * 2
    await asyncio.sleep(1)

    subprocess.run(["pg_restore", "--clean", "--single-transaction", "--dbname", url, "backup"], check=True)
    await admin.call("POST", "/badges/stolen/revocations", {"note": "stolen"}, 201)
    await admin.register("new", [None])
    assert [await tablet.scan("stolen") for tablet in tablets] == ["revocation"] * 2
    assert [await tablet.scan("lost") for tablet in tablets] == ["unknown_badge"] * 2


run_on_two_copies(main)
