#!/usr/bin/env python3
"""Has a host's own helper give up its port and keep running, and sees that no stranger gets the route."""
import asyncio
import itertools
import os
import signal
import socket
import sys
import time

from support.helpers.streams import handler
from support.world import (
    check, connect, destination, echoes, eventually, helper_command, keeper, launches, loop, printed, skip,
    wait_for_any_route, wait_for_routes,
)

if not os.path.exists("/proc/net/tcp") or "ino:" not in open("/proc/self/fdinfo/1").read():
    skip("this system doesn't show who holds a port")


def check_roles(roles, *chains, **timing):
    return check({
        "hosts": {
            name: {"address": name, "command": helper_command("roles.py", role, "{listen}", "{host}", "{port}")}
            for name, role in roles.items()
        },
        "destinations": {"db": destination(15432, 5432, *chains) | {"address": "db.internal"}},
        "timing": timing,
    })


BY_INNER, BY_EAST = "db: east > inner > db.internal:5432: ", "db: east > db.internal:5432: "
checked = check_roles(
    {"east": "lets_go", "inner": "takes", "west": "plain"}, ["east", "inner"], ["west"], first_delay=0.1
)
assert checked == (1, [BY_INNER + "hop east lost its local port", "db: west > db.internal:5432: works"]), checked
assert check_roles({"east": "reopens", "inner": "waits"}, ["east", "inner"]) == (0, [BY_INNER + "works"])

# A helper that keeps its port is judged, and reached, as any other.
assert check_roles({"east": "refuses"}, ["east"]) == (
    1, [BY_EAST + "every hop works, but the destination can't be reached"]
)
assert check_roles({"east": "falls_silent"}, ["east"], probe_timeout=1) == (
    1, [BY_EAST + "hop east stopped answering"]
)
assert check_roles({"east": "tells", "inner": "asks"}, ["east", "inner"]) == (
    1, [BY_INNER + "hop east > inner exited with code 3 (inner:22)"]
)

# While `run` has a route, this helper does with its port whatever the file `order-PORT` says.
with open("fickle.py", "w") as file:
    file.write("""
import os, socket, sys, threading, time
name, port = sys.argv[1], int(sys.argv[2])

def answer(client):
    with client, client.makefile("rb") as asked:
        try:
            asked.read(3)
            client.sendall(bytes([5, 0]))
            asked.read(asked.read(5)[4] + 2)
            client.sendall(bytes([5, 0, 0, 1, 0, 0, 0, 0, 0, 0]))
            client.sendall(asked.read(1))
        except (OSError, IndexError):
            pass

def listen():
    server = socket.create_server(("127.0.0.1", port), reuse_port=True)
    def serve():
        try:
            while True:
                threading.Thread(target=answer, args=[server.accept()[0]]).start()
        except OSError:
            pass
    threading.Thread(target=serve).start()
    return server

server = listen()
with open("launches", "a") as file:
    file.write(f"{name} {port}\\n")
while not os.path.exists(f"order-{port}"):
    time.sleep(0.02)
order = open(f"order-{port}").read()
if order != "share":
    server.shutdown(socket.SHUT_RDWR)
if order != "share" and order != "shut":
    server.close()
if order in ("child", "orphan") and os.fork() != 0:
    time.sleep(60)
if order == "orphan" and os.fork() != 0:
    os._exit(0)
if order in ("reopen", "child", "orphan"):
    server = listen()
os.remove(f"order-{port}")
time.sleep(60)
""")

DB = int(os.environ["PORT"])
TIMING = {"test_every": 0.5, "probe_timeout": 1, "first_delay": 0.1}
LABELS = {"east": "east", "inner": "east > inner"}


def stranger(reply):
    async def serve(reader, writer):
        await reader.readexactly(3)
        writer.write(b"\5\0")
        await reader.readexactly((await reader.readexactly(5))[4] + 2)
        writer.write(reply)
        await reader.read()
    return serve


STRANGERS = {
    "grants": stranger(b"\5\0\0\1" + bytes(6) + b"?"),
    "refuses": stranger(b"\5\5\0\1" + bytes(6)),
    "is silent": stranger(b""),
}


def failures_after(victim, order, newcomer):
    """Returns the hops' failures, once db works again."""
    hosts = {name: {"address": name, "command": [sys.executable, "fickle.py", name, "{listen}"]} for name in LABELS}
    destinations = {"db": destination(DB, 1, ["east", "inner"])}
    with keeper({"hosts": hosts, "destinations": destinations, "timing": TIMING}) as process:
        wait_for_any_route()
        [port] = launches(victim)

        # The keeper is paused between tests, so that none falls in the moment when nobody has the port.
        process.send_signal(signal.SIGSTOP)
        with open("order", "w") as file:
            file.write(order)
        os.rename("order", f"order-{port}")
        eventually("the order is carried out", lambda: not os.path.exists(f"order-{port}"))
        if newcomer:
            listener = socket.create_server(("127.0.0.1", port), reuse_port=True)
            starting = asyncio.start_server(handler(STRANGERS[newcomer]), sock=listener)
            server = asyncio.run_coroutine_threadsafe(starting, loop).result()
        process.send_signal(signal.SIGCONT)

        if newcomer:
            wait_for_routes(2, seconds=10)
            loop.call_soon_threadsafe(server.close)
        else:
            time.sleep(4 * TIMING["test_every"])
        assert echoes(connect(DB))
    return [line.split(" ", 1)[1] for line in printed().splitlines() if "retry in" in line]


# A hop fails just if another program has its port, however it got it and whatever it answers there.
cases = [(order, "grants") for order in ["close", "shut", "share"]]
cases += [("close", newcomer) for newcomer in ["refuses", "is silent"]]
cases += [(order, None) for order in ["reopen", "child", "orphan"]]
failures = []
for victim, (order, newcomer) in itertools.product(LABELS, cases):
    expected = [f"hop {LABELS[victim]}: lost its local port, retry in 100ms"] if newcomer else []
    try:
        said = failures_after(victim, order, newcomer)
        assert said == expected, said
    except AssertionError as error:
        failures.append(f"{victim}, {order}, {newcomer}: {error!r}")
assert not failures, "\n".join(failures)
