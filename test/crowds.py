#!/usr/bin/env python3
"""Has more clients call than the limit on open files allows, and sees that no hop is blamed."""
import itertools
import os
import time

from support.ssh_hops import east_and_inner
from support.world import connect, destination, echo_service, echoes, host, keeper, printed, wait_for_any_route

DB = int(os.environ["PORT"])
CLIENTS = 100
PROBE_TIMEOUT = 2

servers, ssh_hosts = east_and_inner()
service = echo_service()


def outlasts_crowd(hosts, chain, soft, hard):
    config = {
        "hosts": hosts,
        "destinations": {"db": destination(DB, service, chain)},
        "timing": {"test_every": 0.1, "probe_timeout": PROBE_TIMEOUT},
    }
    limited = ["sh", "-c", f'ulimit -Sn {soft} && ulimit -Hn {hard} && exec "$@"', "sh"]
    with keeper(config, limited):
        wait_for_any_route()
        settled = printed()
        bystander = connect(DB)
        assert echoes(bystander)
        crowd = [connect(DB) for _ in range(CLIENTS)]
        time.sleep(2 * PROBE_TIMEOUT + 1)
        assert printed() == settled and echoes(bystander)
        if hard > 5 * CLIENTS:
            assert all(echoes(client) for client in crowd)


# Whichever limit is reached, the keeper has to reach it first, since it knows not to blame a hop.
kinds = {"ssh": ssh_hosts, "own": {name: host(name) for name in servers}}
failures = []
for kind, chain, hard in itertools.product(kinds, [["east"], ["east", "inner"]], [64, 1000]):
    try:
        outlasts_crowd(kinds[kind], chain, soft=64, hard=hard)
    except (AssertionError, OSError) as error:
        failures.append(f"{kind}, {chain}, {hard}: {error!r}")
assert not failures, "\n".join(failures)
