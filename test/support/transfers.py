"""Runs transfers side by side, each on a slow link of its own, and sees that no hop is blamed."""
import time
from concurrent.futures import ThreadPoolExecutor

from support.ssh_hops import slow_easts
from support.world import (
    connect, destination, echo_service, echoes, free_ports, keeper, launches, printed, wait_for_routes,
)


def check_transfers(cases, idle_behind, timing, first_port, seconds_to_settle, with_idle_clients=False):
    """A case is a link's speed, the hops beyond its east, a service and a transfer.

    A transfer is given the local port, and returns whether it went well. Each east is shared with an idle
    destination for each list of later hops in `idle_behind`.
    """
    hosts, idle_service = slow_easts([speed for speed, *_ in cases]), echo_service()
    local_ports = iter(free_ports(first_port, len(cases) * (1 + len(idle_behind))))
    busy, idle = {}, {}
    for n, (_, beyond, service, _) in enumerate(cases):
        busy[f"busy{n}"] = destination(next(local_ports), service, [f"east{n}", *beyond])
        for m, later in enumerate(idle_behind):
            idle[f"idle{n}-{m}"] = destination(next(local_ports), idle_service, [f"east{n}", *later])

    def goes_well(n):
        *_, transfer = cases[n]
        return transfer(busy[f"busy{n}"]["local_port"])

    with keeper({"hosts": hosts, "destinations": busy | idle, "timing": timing}):
        wait_for_routes(len(busy) + len(idle))
        settled, launched = printed(), launches()
        bystanders = [connect(each["local_port"]) for each in idle.values() if with_idle_clients]
        assert all(map(echoes, bystanders))
        with ThreadPoolExecutor(len(cases)) as pool:
            cut = [n for n, went_well in enumerate(pool.map(goes_well, range(len(cases)))) if not went_well]
        time.sleep(seconds_to_settle)  # Some tests are still under way.
        assert not cut, f"these were cut: {cut}"
        assert printed() == settled and launches() == launched and all(map(echoes, bystanders))
