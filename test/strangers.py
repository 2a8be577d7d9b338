#!/usr/bin/env python3
"""Has another program take the port that a helper was given, and sees that no client reaches it."""
import itertools
import os
import socket

from support.helpers.socks import GRANTED, reply, take_request
from support.ssh_hops import east_and_inner
from support.ssh_world import write
from support.world import (
    connect, destination, echo_service, echoes, eventually, host, keeper, loop, printed, serve_on,
    skip_unless_holders_show, wait_for_any_route,
)

skip_unless_holders_show()

DB = int(os.environ["PORT"])
service = echo_service()
TIMING = {"first_delay": 0.1, "move_after": 60}

# `tell NAME PORT SECONDS` gives away the port of NAME's helper once, if it's wanted. It then holds
# the helper up, as a slow host would.
write("tell", """#!/bin/sh
rm "wanted-$1" 2>/dev/null || exit 0
echo "$2" > told.new && mv told.new told
while [ -e told ]; do sleep 0.02; done
sleep "$3"
""", 0o700)
os.rename("path/ssh", "path/untold_ssh")
write("path/ssh", """#!/bin/sh
for host; do :; done
for word; do
  case $word in 127.0.0.1:*) ./tell "$host" "${word#*:}" 1; esac
done
exec untold_ssh "$@"
""", 0o700)


def own_helper(name, script):
    entry = host(name)
    return entry | {"command": ["sh", "-c", f"./tell {name} {{listen}} 60; {script}", "sh", *entry["command"]]}


def take_port(address, port):
    if ":" not in address:
        return socket.create_server((address, port))
    return socket.create_server((address, port), family=socket.AF_INET6, dualstack_ipv6=True)


async def serve_as_stranger(reader, writer):
    """Grants every request, and answers it itself."""
    await take_request(reader, writer)
    writer.write(reply(GRANTED) + b"?")
    while await reader.read(1 << 16):
        writer.write(b"?")


def outlasts_stranger(hosts, victim, address):
    write(f"wanted-{victim}", "")
    destinations = {"db": destination(DB, service, ["east", "inner"])}
    with keeper({"hosts": hosts, "destinations": destinations, "timing": TIMING}):
        eventually("the port is known", lambda: os.path.exists("told"))
        with open("told") as file:
            listener = take_port(address, int(file.read()))
        stranger = serve_on(listener, serve_as_stranger)
        os.remove("told")

        assert echoes(connect(DB)), "the client reached the stranger"
        wait_for_any_route()
        label = {"east": "east", "inner": "east > inner"}[victim]
        said = [line.split(" ", 1)[1] for line in printed().splitlines() if f" hop {label}: " in line]
        assert said == [f"hop {label}: couldn't open its local port, retry in 100ms", f"hop {label}: up"]
        loop.call_soon_threadsafe(stranger.close)


# The helper that replaces the victim has to come up, whichever of its processes has the port.
kinds = {
    script: {name: own_helper(name, script) for name in ["east", "inner"]}
    for script in ['exec "$@"', '"$@"; exit', 'setsid "$@"; exit', 'setsid -f "$@"; sleep 60']
} | {"ssh": east_and_inner(east_reaches=["inner"])[1]}
addresses = ["127.0.0.1"] + ["::ffff:127.0.0.1"] * socket.has_dualstack_ipv6()
failures = []
for kind, victim, address in itertools.product(kinds, ["east", "inner"], addresses):
    try:
        outlasts_stranger(kinds[kind], victim, address)
    except AssertionError as error:
        failures.append(f"{kind}, {victim}, {address}: {error!r}")
assert not failures, "\n".join(failures)
