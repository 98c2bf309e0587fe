"""Stands in for Postgres hosts that can become read-only while their connections stay open.

A script gets one database, and may not reload its settings. So a host is a proxy that keeps its
sessions in a schema of its own, and changes their settings between transactions, as a reload would.
"""
import asyncio
import os
import subprocess
import time
from urllib.parse import urlsplit

REAL = urlsplit(os.environ["DATABASE_URL"])

# Once a database accepts writes, every copy has to answer from it within this long.
RECOVERY_SECONDS = 10


def recovery_deadline():
    return time.monotonic() + RECOVERY_SECONDS


async def outcome_once_recovered(deadline, tablet, badge, zone="lobby"):
    """Scans until the 503s end, which has to be by the deadline."""
    while (outcome := await tablet.outcome(badge, zone)) == 503 and time.monotonic() < deadline:
        await asyncio.sleep(0.1)
    assert time.monotonic() < deadline, (outcome, badge, zone)
    return outcome


def address(*hosts, options=""):
    listed = ",".join(f"127.0.0.1:{host.server.sockets[0].getsockname()[1]}" for host in hosts)
    return REAL._replace(netloc=f"{REAL.username}:{REAL.password}@{listed}", query=REAL.query + options).geturl()


def sized(body):
    return (len(body) + 4).to_bytes(4, "big") + body


async def read_body(reader):
    return await reader.readexactly(int.from_bytes(await reader.readexactly(4), "big") - 4)


class Host:
    def __init__(self, schema):
        self.schema, self.is_read_only = schema, False

        # The statements that have been sent, and for some, the host to which their session is moved.
        self.statements, self.detours = set(), {}

    async def start(self):
        self.server = await asyncio.start_server(self.relay, "127.0.0.1", 0)
        return self

    def take_over(self, old):
        old.is_read_only = True
        dump = subprocess.check_output(["pg_dump", "--schema", old.schema, REAL.geturl()], text=True)
        subprocess.run(["psql", "-q", "-v", "ON_ERROR_STOP=1", REAL.geturl()], text=True, check=True,
                       input=dump.replace(old.schema, self.schema), stdout=subprocess.DEVNULL)

    def settings(self):
        return {"search_path": self.schema, "default_transaction_read_only": self.is_read_only}

    async def relay(self, from_client, to_client):
        from_server, to_server = await asyncio.open_connection(REAL.hostname, REAL.port)
        session = Session(self, to_client, to_server)
        both = [asyncio.create_task(session.send_requests(from_client)),
                asyncio.create_task(session.send_replies(from_server))]
        try:
            await asyncio.gather(*both)
        except (EOFError, OSError, asyncio.CancelledError):
            pass  # One side has hung up, or the script has ended.
        finally:
            for task in both:
                task.cancel()
            to_client.close()
            to_server.close()


class Session:
    def __init__(self, host, to_client, to_server):
        self.host, self.to_client, self.to_server = host, to_client, to_server
        self.settings, self.prepared = host.settings(), {}
        self.is_idle, self.unanswered, self.is_reloading = False, 1, False

    async def send_requests(self, from_client):
        startup = await read_body(from_client)
        if startup.startswith(b"\0\3"):  # Otherwise it cancels another session's statement.
            startup = startup[:-1] + "".join(f"{name}\0{value}\0" for name, value in self.settings.items()).encode() + b"\0"
        self.to_server.write(sized(startup))
        while True:
            # Execute, Describe, Bind, Parse and Close are followed by more.
            trip = []
            while not trip or trip[-1][0] in b"EDBPC":
                trip.append((await from_client.readexactly(1), await read_body(from_client)))
            for statement in self.statements_in(trip):
                self.host.statements.add(statement)
                self.host = self.host.detours.get(statement, self.host)
            if self.is_idle:
                self.reload()
            self.is_idle = False
            self.unanswered += trip[-1][0] in b"QS"
            self.to_server.write(b"".join(kind + sized(body) for kind, body in trip))

    def statements_in(self, trip):
        for kind, body in trip:
            names = body.split(b"\0")
            if kind == b"P":
                self.prepared[names[0]] = names[1].decode()
            elif kind == b"B":
                yield self.prepared[names[1]]

    def reload(self):
        if self.settings != self.host.settings():
            self.settings, self.is_reloading = self.host.settings(), True
            sets = "; ".join(f"set {name} = {value}" for name, value in self.settings.items())
            self.to_server.write(b"Q" + sized(sets.encode() + b"\0"))

    async def send_replies(self, from_server):
        while True:
            kind, body = await from_server.readexactly(1), await read_body(from_server)
            if self.is_reloading and kind in b"CZ":
                self.is_reloading = kind != b"Z"
                continue
            if kind == b"Z":
                self.unanswered -= 1
                self.is_idle = self.unanswered == 0 and body == b"I"
            self.to_client.write(kind + sized(body))
