"""What the scripts share: starting the built server, and calling it."""
import asyncio
import contextlib
import json
import os
import re
import subprocess
import time

PORTS = [int(os.environ["PORT"]), int(os.environ["PORT"]) + 1]
LOGIN = {"name": "chief", "password": "chief's password"}
BERLIN = {"time_zone": "Europe/Berlin"}
DAYS = ["mon", "tue", "wed", "thu", "fri", "sat", "sun"]
ALL_WEEK = {"windows": [{"days": DAYS, "start": "00:00", "end": "24:00"}]}

# A burst takes a small part of this, but other tests share the machine.
MAX_BURST_SECONDS = 5


class Client:
    def __init__(self, port, token=None):
        self.port, self.token = port, token

    async def send(self, method, path, body=None):
        sent = b"" if body is None else json.dumps(body).encode()
        head = [f"{method} {path} HTTP/1.1", "host: 127.0.0.1", "connection: close",
                "content-type: application/json", f"content-length: {len(sent)}"]
        if self.token:
            head.append(f"authorization: Bearer {self.token}")
        reader, writer = await asyncio.open_connection("127.0.0.1", self.port)
        writer.write("\r\n".join(head).encode() + b"\r\n\r\n" + sent)
        reply_head, _, reply = (await reader.read()).partition(b"\r\n\r\n")
        writer.close()
        return int(reply_head.split()[1]), json.loads(reply) if reply.startswith(b"{") else None

    async def call(self, method, path, body=None, status=200):
        got, reply = await self.send(method, path, body)
        assert got in (status if isinstance(status, tuple) else [status]), (method, path, got, reply)
        return reply

    async def outcome(self, badge, zone="lobby"):
        """Returns the kind of rule that decides a scan, or its status if it gets no answer."""
        status, answer = await self.send("GET", f"/clearance?badge={badge}&zone={zone}")
        return answer["rule"]["kind"] if status == 200 else status

    async def scan(self, badge, zone="lobby"):
        answer = await self.call("GET", f"/clearance?badge={badge}&zone={zone}")
        assert answer["allowed"] == (answer["rule"]["kind"] == "grant"), answer
        return answer["rule"]["kind"]

    async def register(self, badge, schedules):
        await self.call("PUT", f"/badges/{badge}", {"holder": badge}, 204)
        for schedule in schedules:
            grant = {"zone": "lobby", "schedule": schedule}
            await self.call("POST", f"/badges/{badge}/grants", grant, 201)

    async def add_tablet(self):
        """Returns the path that deletes it, and a client of this server that has its key."""
        added = await self.call("POST", "/tablets", {"name": "door", "password": LOGIN["password"]}, 201)
        return f"/tablets/{added['id']}", Client(self.port, added["key"])

    def on_both_copies(self):
        """Where two copies are running, returns a client of each with this one's token."""
        return [Client(port, self.token) for port in PORTS]


async def wait_until_up(port):
    for _ in range(600):
        try:
            return await Client(port).call("GET", "/healthz")
        except OSError:
            await asyncio.sleep(0.1)
    raise TimeoutError("the server didn't start")


async def burst(title, tablet, badges, expected, zone="lobby"):
    began = time.monotonic()
    kinds = await asyncio.gather(*(tablet.scan(badge, zone) for badge in badges))
    seconds = time.monotonic() - began
    print(f"{title}: {len(badges)} scans at once in {seconds:.2f} s")
    assert set(kinds) == {expected}, (title, set(kinds))
    assert seconds < MAX_BURST_SECONDS, title


def psql(statements):
    subprocess.run(["psql", "-q", "-v", "ON_ERROR_STOP=1", os.environ["DATABASE_URL"], "-c", statements], check=True)


@contextlib.asynccontextmanager
async def servers(*urls):
    """Runs a server on each of one or two databases, and yields their ports. The second has less memory."""
    ports = PORTS[:len(urls)]
    settings = {**os.environ, "ADMIN_NAME": LOGIN["name"], "ADMIN_PASSWORD": LOGIN["password"]}
    processes = [subprocess.Popen([os.environ["PROGRAM"]], stderr=open(f"{port}.log", "w"),
                                  env={**settings, "DATABASE_URL": url, "PORT": str(port), "STET_MEMORY": memory})
                 for url, port, memory in zip(urls, ports, ["1G", "128M"])]
    try:
        for port in ports:
            await wait_until_up(port)
        yield ports
    finally:
        for process in processes:
            process.terminate()
        for process in processes:
            await asyncio.to_thread(process.wait)

        # The library logs rows that take too much memory, a task that it stops, and a pool that churns.
        log = [line for port in ports for line in open(f"{port}.log")]
        print("".join(line for line in log if "audit:" not in line and " caller " not in line))
        warnings = [line[:150] for line in log if re.search("rows took|was stopped|opened more than once", line)]
        assert not warnings, warnings[:2]


async def log_in(port):
    return Client(port, (await Client(port).call("POST", "/login", LOGIN))["token"])


def run(main):
    asyncio.run(asyncio.wait_for(main(), 240))


def run_on_two_copies(scene):
    """Gives the scene an administrator of the first copy, a tablet on each, and the zone "lobby"."""
    async def main():
        async with servers(*[os.environ["DATABASE_URL"]] * 2) as ports:
            admin = await log_in(ports[0])
            path, tablet = await admin.add_tablet()
            await admin.call("PUT", "/zones/lobby", BERLIN, 204)

            await scene(admin, tablet.on_both_copies())

            await admin.call("DELETE", path, status=204)
            for deleted in tablet.on_both_copies():
                await deleted.call("GET", "/clearance?badge=b0&zone=lobby", status=401)

    run(main)
