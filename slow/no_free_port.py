#!/usr/bin/env python3
"""Takes every port that the built keeper could pick, and sees it refuse `run` and `reload`.

Nothing else that needs a port can run meanwhile. Run it in an empty folder, with the built program's
path in PROGRAM.
"""
import contextlib
import os
import subprocess
import sys

sys.path.insert(0, os.path.join(os.path.dirname(os.path.abspath(__file__)), "..", "test"))
from support.world import (
    command, connect, destination, echo_service, echoes, eventually, host, keeper, save, wait_for_any_route,
)

WRITTEN = 9100
PORTS_EACH = 1000  # One process may not be allowed enough open files.
HOLD = """
import contextlib, socket, sys
held = []
for port in range(int(sys.argv[1]), min(int(sys.argv[2]), 65536)):
    with contextlib.suppress(OSError):
        held.append(socket.create_server(("127.0.0.1", port)))
print(flush=True)
sys.stdin.read()
"""


def has_lingering_ports():
    with open("/proc/net/tcp") as sockets:
        return any(line.split()[3] == "06" for line in sockets)


# A port in TIME_WAIT can't be taken here, and could come free just in time for the keeper.
eventually("earlier connections are gone", lambda: not has_lingering_ports(), 120)

listed = {"web": destination(WRITTEN, echo_service(), ["east"])}
config = {"hosts": {"east": host("east")}, "destinations": listed, "timing": {"test_every": 600}}
refused = (2, [], "tunnel-keeper: db: no local port from 10000 to 65535 is free\n")

with keeper(config), contextlib.ExitStack() as holders:
    wait_for_any_route()
    client = connect(WRITTEN)
    assert echoes(client)
    for first in range(10000, 65536, PORTS_EACH):
        words = [sys.executable, "-c", HOLD, str(first), str(first + PORTS_EACH)]
        holder = holders.enter_context(subprocess.Popen(words, stdin=subprocess.PIPE, stdout=subprocess.PIPE))
        holder.stdout.readline()

    listed["db"] = destination(None, 5432, ["east"])
    save(config)
    assert command("reload", "tunnels.json") == refused and echoes(client)

    del listed["web"]
    save(config, "other.json")
    assert command("run", "other.json") == refused
