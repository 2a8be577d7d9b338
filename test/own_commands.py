#!/usr/bin/env python3
"""Checks hosts with a `command` of their own, which is run as it's written and not taken for ssh."""
import sys

from support.world import check, command, destination, save

COMPLAINT = "Could not request local forwarding."
with open("noisy.py", "w") as file:
    file.write(f"""
import socket, sys
print("{COMPLAINT}", file=sys.stderr, flush=True)
server = socket.create_server(("127.0.0.1", int(sys.argv[1])))
while True:
    client, _ = server.accept()
    with client, client.makefile("rb") as asked:
        asked.read(3)
        client.sendall(bytes([5, 0]))
        asked.read(asked.read(5)[4] + 2)
        client.sendall(bytes([5, 0, 0, 1, 0, 0, 0, 0, 0, 0]))
""")
NOISY = [sys.executable, "noisy.py", "{listen}"]


def check_with(east, *chains, **timing):
    return check({
        "hosts": {
            "east": {"address": "east.example.com", "command": east},
            "west": {"address": "west.example.com", "command": NOISY},
            "inner": {"address": "10.0.0.5", "command": NOISY},
        },
        "destinations": {"db": destination(15432, 5432, *chains) | {"address": "db.internal"}},
        "timing": timing,
    })


both = [["east", "inner"], ["west", "inner"]]
by_east, by_west = (f"db: {first} > inner > db.internal:5432: " for first in ["east", "west"])
assert check_with(NOISY, *both) == (0, [by_east + "works", by_west + "works"])
assert check_with(["sh", "-c", f"echo '{COMPLAINT}' >&2; exit 255"], *both) == (
    1, [by_east + f"hop east exited with code 255 ({COMPLAINT})", by_west + "works"]
)
assert check_with(["sleep", "8"], ["east"], start_timeout=1) == (
    1, ["db: east > db.internal:5432: hop east didn't come up in time"]
)
assert check_with(["sh", "-c", 'echo "$# $*"; exit 3', "helper", "{host}", "{port}"], ["east"]) == (
    1, ["db: east > db.internal:5432: hop east exited with code 3 (2 east.example.com 22)"]
)

# A helper that hangs up after each reply works in each of these ways, and under a long `first_delay`.
with open("brief.py", "w") as file:
    file.write("""
import os, signal, socket, sys, threading
listen, shares_port, reply_for_db, other_reply = map(int, sys.argv[1:])
signal.signal(signal.SIGTERM, lambda *_: threading.Timer(0.2, os._exit, [0]).start())
server = socket.create_server(("127.0.0.1", listen), reuse_port=bool(shares_port))
while True:
    client, _ = server.accept()
    with client, client.makefile("rb") as asked:
        if not asked.read(3): continue
        client.sendall(bytes([5, 0]))
        start = asked.read(5)
        if not start: continue
        name = asked.read(start[4] + 2)[:-2]
        client.sendall(bytes([5, reply_for_db if name == b"db.internal" else other_reply, 0, 1, 0, 0, 0, 0, 0, 0]))
""")


def brief_config(*chains, shares_port=0, replies=(0, 0), **timing):
    words = [sys.executable, "brief.py", "{listen}", *map(str, [shares_port, *replies])]
    return {
        "hosts": {name: {"address": f"{name}.example.com", "command": words} for chain in chains for name in chain},
        "destinations": {"db": destination(15432, 5432, *chains) | {"address": "db.internal"}},
        "timing": timing,
    }


WORKS = [f"db: {first} > db.internal:5432: works" for first in ["east", "west"]]
assert check(brief_config(["east", "inner"])) == (0, [by_east + "works"])
assert check(brief_config(["east"], replies=(1, 5))) == (
    1, ["db: east > db.internal:5432: every hop works, but the destination can't be reached"]
)
assert check(brief_config(["east"], shares_port=1)) == (0, WORKS[:1])
assert check(brief_config(["east"], ["west"], first_delay=30, move_after=2, hold_clients=10)) == (0, WORKS)
save(brief_config(["east"], first_delay=31))
code, lines, error = command("run", "tunnels.json")
assert (code, lines) == (2, []) and "max_delay" in error
