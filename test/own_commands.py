#!/usr/bin/env python3
"""Checks hosts with a `command` of their own, which is run as it's written and not taken for ssh."""
import json

from support.helpers.socks import GENERAL_FAILURE, REFUSED
from support.world import check, command, destination, helper_command, save

COMPLAINT = "Could not request local forwarding."
NOISY = helper_command("brief.py", "{listen}", "--complain", COMPLAINT)


def check_with(east, *chains, **timing):
    return check({
        "hosts": {
            "east": {"address": "east.example.com", "command": east},
            "west": {"address": "west.example.com", "command": NOISY},
            "inner": {"address": "10.0.0.5", "command": NOISY},
        },
        "destinations": {"db": destination(15432, 5432, *chains) | {"address": "db.internal"}},
        "timing": timing,
    })


both = [["east", "inner"], ["west", "inner"]]
by_east, by_west = (f"db: {first} > inner > db.internal:5432: " for first in ["east", "west"])
assert check_with(NOISY, *both) == (0, [by_east + "works", by_west + "works"])
assert check_with(["sh", "-c", f"echo '{COMPLAINT}' >&2; exit 255"], *both) == (
    1, [by_east + f"hop east exited with code 255 ({COMPLAINT})", by_west + "works"]
)
assert check_with(["sleep", "8"], ["east"], start_timeout=1) == (
    1, ["db: east > db.internal:5432: hop east didn't come up in time"]
)
assert check_with(["sh", "-c", 'echo "$# $*"; exit 3', "helper", "{host}", "{port}"], ["east"]) == (
    1, ["db: east > db.internal:5432: hop east exited with code 3 (2 east.example.com 22)"]
)


def brief_config(*chains, options=(), **timing):
    words = helper_command("brief.py", "{listen}", "--linger", *options)
    return {
        "hosts": {name: {"address": f"{name}.example.com", "command": words} for chain in chains for name in chain},
        "destinations": {"db": destination(15432, 5432, *chains) | {"address": "db.internal"}},
        "timing": timing,
    }


# A helper that hangs up after each reply works in each of these ways, and under a long `first_delay`.
FAILS_FOR_DB = ["--replies", json.dumps({"db.internal:5432": GENERAL_FAILURE}), "--otherwise", str(REFUSED)]
WORKS = [f"db: {first} > db.internal:5432: works" for first in ["east", "west"]]
assert check(brief_config(["east", "inner"])) == (0, [by_east + "works"])
assert check(brief_config(["east"], options=FAILS_FOR_DB)) == (
    1, ["db: east > db.internal:5432: every hop works, but the destination can't be reached"]
)
assert check(brief_config(["east"], options=["--share-port"])) == (0, WORKS[:1])
assert check(brief_config(["east"], ["west"], first_delay=30, move_after=2, hold_clients=10)) == (0, WORKS)
save(brief_config(["east"], first_delay=31))
code, lines, error = command("run", "tunnels.json")
assert (code, lines) == (2, []) and "max_delay" in error
