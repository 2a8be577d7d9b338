#!/usr/bin/env python3
"""Has a host's own helper give up its port and keep running, and sees that no stranger gets the route."""
import os
import sys

from world import *

if not os.path.exists("/proc/net/tcp") or "ino:" not in open("/proc/self/fdinfo/1").read():
    skip("this system doesn't show who holds a port")

ROLES = os.path.join(os.path.dirname(HELPER), "roles.py")


def check_roles(roles, *chains, **timing):
    return check({
        "hosts": {
            name: {"address": name, "command": [sys.executable, ROLES, role, "{listen}", "{host}", "{port}"]}
            for name, role in roles.items()
        },
        "destinations": {"db": destination(15432, 5432, *chains) | {"address": "db.internal"}},
        "timing": timing,
    })


BY_INNER, BY_EAST = "db: east > inner > db.internal:5432: ", "db: east > db.internal:5432: "
checked = check_roles(
    {"east": "lets_go", "inner": "takes", "west": "plain"}, ["east", "inner"], ["west"], first_delay=0.1
)
assert checked == (1, [BY_INNER + "hop east lost its local port", "db: west > db.internal:5432: works"]), checked
assert check_roles({"east": "reopens", "inner": "waits"}, ["east", "inner"]) == (0, [BY_INNER + "works"])

# A helper that keeps its port is judged, and reached, as any other.
assert check_roles({"east": "refuses"}, ["east"]) == (
    1, [BY_EAST + "every hop works, but the destination can't be reached"]
)
assert check_roles({"east": "falls_silent"}, ["east"], probe_timeout=1) == (
    1, [BY_EAST + "hop east stopped answering"]
)
assert check_roles({"east": "tells", "inner": "asks"}, ["east", "inner"]) == (
    1, [BY_INNER + "hop east > inner exited with code 3 (inner:22)"]
)
