#!/usr/bin/env python3
"""Checks hosts with a `command` of their own, which is run as it's written and not taken for ssh."""
import sys

from world import *

COMPLAINT = "Could not request local forwarding."
with open("noisy.py", "w") as file:
    file.write(f"""
import socket, sys
print("{COMPLAINT}", file=sys.stderr, flush=True)
server = socket.create_server(("127.0.0.1", int(sys.argv[1])))
while True:
    client, _ = server.accept()
    with client, client.makefile("rb") as asked:
        asked.read(3)
        client.sendall(bytes([5, 0]))
        asked.read(asked.read(5)[4] + 2)
        client.sendall(bytes([5, 0, 0, 1, 0, 0, 0, 0, 0, 0]))
""")
NOISY = [sys.executable, "noisy.py", "{listen}"]


def check_with(east, *chains, **timing):
    return check({
        "hosts": {
            "east": {"address": "east.example.com", "command": east},
            "west": {"address": "west.example.com", "command": NOISY},
            "inner": {"address": "10.0.0.5", "command": NOISY},
        },
        "destinations": {"db": destination(15432, 5432, *chains) | {"address": "db.internal"}},
        "timing": timing,
    })


both = [["east", "inner"], ["west", "inner"]]
by_east, by_west = (f"db: {first} > inner > db.internal:5432: " for first in ["east", "west"])
assert check_with(NOISY, *both) == (0, [by_east + "works", by_west + "works"])
assert check_with(["sh", "-c", f"echo '{COMPLAINT}' >&2; exit 255"], *both) == (
    1, [by_east + f"hop east exited with code 255 ({COMPLAINT})", by_west + "works"]
)
assert check_with(["sleep", "8"], ["east"], start_timeout=1) == (
    1, ["db: east > db.internal:5432: hop east didn't come up in time"]
)
assert check_with(["sh", "-c", 'echo "$# $*"; exit 3', "helper", "{host}", "{port}"], ["east"]) == (
    1, ["db: east > db.internal:5432: hop east exited with code 3 (2 east.example.com 22)"]
)
