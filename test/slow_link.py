#!/usr/bin/env python3
"""Fills slow links with transfers through the real ssh client, and sees that no hop is blamed."""
import itertools
import os
import time
from concurrent.futures import ThreadPoolExecutor

from support.links import exchange, sending_service, slow_link, taking_service
from support.ssh_world import Host, trust, user_key, write_ssh_config
from support.world import (
    destination, echo_service, free_ports, host, keeper, launches, listen, printed, wait_for_routes,
)

# ssh lets a connection have 2 MB on the way, and a probe waits behind that for twice its time.
BYTES_PER_SECOND = 500_000
PROBE_TIMEOUT = 2
CONTENT = os.urandom(5_000_000)

TRANSFERS = {
    "upload": (taking_service(CONTENT), CONTENT, b"ok"),
    "download": (sending_service(CONTENT), b"!", CONTENT),
}
east, inner = Host("ann", user_key, ["127.0.0.1", "inner"]), Host("ann", user_key, ["127.0.0.1"])
east_port, inner_port = listen(east.serve), listen(inner.serve)
idle_service = echo_service()

# Each case has a link of its own to east, with an idle destination behind each kind of later hop.
# The host's own helper calls its host anew for each request, so that crosses the link twice.
hosts = {"ssh": {"address": "inner", "port": inner_port, "user": "ann"}, "own": host("own")}
keys = [(f"[inner]:{inner_port}", inner.key)]
cases = list(itertools.product(TRANSFERS, [[], ["ssh"], ["own"]]))
local_ports = iter(free_ports(9200, 3 * len(cases)))
destinations = {}
for n, (direction, beyond) in enumerate(cases):
    first, link_port = f"east{n}", slow_link(east_port, BYTES_PER_SECOND)
    hosts[first] = {"address": "127.0.0.1", "port": link_port, "user": "ann"}
    keys.append((f"[127.0.0.1]:{link_port}", east.key))
    destinations[f"busy{n}"] = destination(next(local_ports), TRANSFERS[direction][0], [first, *beyond])
    for later in ["ssh", "own"]:
        destinations[f"idle{n}-{later}"] = destination(next(local_ports), idle_service, [first, later])


def arrives(n):
    _, request, answer = TRANSFERS[cases[n][0]]
    return exchange(destinations[f"busy{n}"]["local_port"], request) == answer


write_ssh_config("")
trust(keys)
timing = {"test_every": 0.5, "probe_timeout": PROBE_TIMEOUT}
with keeper({"hosts": hosts, "destinations": destinations, "timing": timing}):
    wait_for_routes(len(destinations))
    settled, launched = printed(), launches()
    with ThreadPoolExecutor(len(cases)) as pool:
        cut = [case for case, whole in zip(cases, pool.map(arrives, range(len(cases)))) if not whole]
    time.sleep(2 * PROBE_TIMEOUT)  # Some tests are still under way.
    assert not cut, f"these were cut: {cut}"
    assert printed() == settled and launches() == launched
