#!/usr/bin/env python3
"""Runs the built keeper out of open files, and sees that no hop is blamed for it."""
import os
import resource
import signal
import socket
import time

from support.world import (
    connect, destination, echo_service, echoes, host, keeper, launches, printed, skip, wait_for_routes,
)

if not hasattr(resource, "prlimit"):
    skip("it can't change the keeper's limit on open files")

PROBE_TIMEOUT = 2
DB = int(os.environ["PORT"])
service = echo_service()
config = {
    "hosts": {name: host(name) for name in ["east", "inner"]},
    "destinations": {f"db{n}": destination(DB + n, service, ["east", "inner"]) for n in range(3)},
    "timing": {"test_every": 0.5, "probe_timeout": PROBE_TIMEOUT, "first_delay": 0.1, "max_delay": 0.5},
}


def files_at_rest(pid):
    """The keeper's open files, without those of a test that's under way."""
    samples = []
    for _ in range(20):
        samples.append({int(name) for name in os.listdir(f"/proc/{pid}/fd")})
        time.sleep(0.05)
    return set.intersection(*samples)


with keeper(config) as process:
    wait_for_routes(3)
    settled = printed()
    bystander = connect(DB)
    assert echoes(bystander)
    held = files_at_rest(process.pid)
    unused = [number for number in range(1000) if number not in held]
    limits = resource.prlimit(process.pid, resource.RLIMIT_NOFILE)

    def outlasts_shortage(spare, clients=0):
        resource.prlimit(process.pid, resource.RLIMIT_NOFILE, (unused[spare], limits[1]))
        crowd = [connect(DB) for _ in range(clients)]
        time.sleep(2 * PROBE_TIMEOUT + 2)
        assert echoes(bystander)
        resource.prlimit(process.pid, resource.RLIMIT_NOFILE, limits)
        assert all(echoes(client) for client in crowd + [connect(DB)])
        assert printed() == settled, f"with {spare} files to spare and {clients} clients"
        time.sleep(0.5)  # The keeper closes these clients' files.

    # A probe of inner takes three files: one to reach its helper, and two for that helper's call
    # through its door. With fewer to spare, it's held up at each of those in turn.
    for spare in range(3):
        outlasts_shortage(spare)
    outlasts_shortage(20, clients=40)

    # A connection still ends cleanly, though there's no file for making sure of its helper.
    leaving = connect(DB)
    assert echoes(leaving)
    resource.prlimit(process.pid, resource.RLIMIT_NOFILE, (unused[0], limits[1]))
    leaving.shutdown(socket.SHUT_WR)
    assert leaving.recv(1) == b""
    resource.prlimit(process.pid, resource.RLIMIT_NOFILE, limits)
    assert len(launches()) == 2

    # With the shortage over, a hop that really hangs is found as usual.
    os.kill(launches("inner")[0], signal.SIGSTOP)
    wait_for_routes(6)
    assert len(launches("inner")) == 2 and len(launches("east")) == 1
