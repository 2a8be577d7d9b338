#!/usr/bin/env python3
"""Has another program take the port that a helper was given, and sees that no client reaches it."""
import asyncio
import os
import socket

from ssh_world import *

if not os.path.exists("/proc/net/tcp"):
    skip("this system doesn't show who holds a port")

DB = int(os.environ["PORT"])
service = echo_service()
TIMING = {"first_delay": 0.1, "move_after": 60}

# `tell NAME PORT` gives away the port of NAME's helper once, if it's wanted. It then holds the helper
# up for a second, as a slow host would.
write("tell", """#!/bin/sh
rm "wanted-$1" 2>/dev/null || exit 0
echo "$2" > told.new && mv told.new told
while [ -e told ]; do sleep 0.02; done
sleep 1
""", 0o700)


def own_helper(name, script='exec "$@"'):
    entry = host(name)
    return entry | {"command": ["sh", "-c", f"./tell {name} {{listen}}; {script}", "sh", *entry["command"]]}


async def serve_as_stranger(reader, writer):
    """Grants every request, and answers it itself."""
    await reader.readexactly(3)
    writer.write(b"\5\0")
    await reader.readexactly((await reader.readexactly(5))[4] + 2)
    writer.write(b"\5\0\0\1" + bytes(6) + b"?")
    await reader.read()


def outlasts_stranger(hosts, victim):
    write(f"wanted-{victim}", "")
    destinations = {"db": destination(DB, service, ["east", "inner"])}
    with keeper({"hosts": hosts, "destinations": destinations, "timing": TIMING}) as process:
        eventually("the port is known", lambda: os.path.exists("told"))
        with open("told") as file:
            listener = socket.create_server(("127.0.0.1", int(file.read())))
        starting = asyncio.start_server(handler(serve_as_stranger), sock=listener)
        stranger = asyncio.run_coroutine_threadsafe(starting, loop).result()
        os.remove("told")

        assert echoes(connect(DB)), "the client reached the stranger"
        eventually("the route is printed", lambda: ": using " in printed())
        label = {"east": "east", "inner": "east > inner"}[victim]
        said = [line.split(" ", 1)[1] for line in printed().splitlines() if f" hop {label}: " in line]
        assert said == [f"hop {label}: couldn't open its local port, retry in 100ms", f"hop {label}: up"]
        loop.call_soon_threadsafe(stranger.close)
        process.terminate()
        process.wait(10)


outlasts_stranger({name: own_helper(name) for name in ["east", "inner"]}, "inner")
