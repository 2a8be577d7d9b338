"""Clients that are slow to read a download, or give it up."""
import os
import time
from concurrent.futures import ThreadPoolExecutor

from support.links import sending_service, slow_link
from support.ssh_world import Host, trust, user_key, write_ssh_config
from support.world import (
    connect, destination, echo_service, echoes, free_ports, host, keeper, launches, listen, printed,
    wait_for_routes,
)


def read_until(client, deadline, bytes_per_second=None):
    got = bytearray()
    while time.monotonic() < deadline and (data := client.recv(2000 if bytes_per_second else 1 << 16)):
        got += data
        if bytes_per_second:
            time.sleep(len(data) / bytes_per_second)
    return got


# Each of these reads from a client that has just asked for a download. It returns all that it got,
# or None if it hung up.
def reads_slowly(bytes_per_second, until):
    def read(client):
        return read_until(client, time.monotonic() + until, bytes_per_second) + client.makefile("rb").read()
    return read


def pauses(after, until):
    def read(client):
        began = time.monotonic()
        got = read_until(client, began + after)
        time.sleep(max(began + until - time.monotonic(), 0))
        return got + client.makefile("rb").read()
    return read


def hangs_up(after):
    def read(client):
        client.recv(10)
        read_until(client, time.monotonic() + after)
    return read


def check_downloads(cases, size, timing, first_port, seconds_to_settle):
    """A case is a link's speed, the hops beyond it and a reader. Each has its own east, shared with an idle db."""
    content = os.urandom(size)
    dump, db = sending_service(content), echo_service()
    east, inner = Host("ann", user_key, ["127.0.0.1", "inner"]), Host("ann", user_key, ["127.0.0.1"])
    east_port, inner_port = listen(east.serve), listen(inner.serve)
    hosts = {"ssh": {"address": "inner", "port": inner_port, "user": "ann"}, "own": host("own")}
    keys, destinations = [(f"[inner]:{inner_port}", inner.key)], {}
    local_ports = iter(free_ports(first_port, 2 * len(cases)))
    for n, (bytes_per_second, beyond, _) in enumerate(cases):
        link_port = slow_link(east_port, bytes_per_second)
        hosts[f"east{n}"] = {"address": "127.0.0.1", "port": link_port, "user": "ann"}
        keys.append((f"[127.0.0.1]:{link_port}", east.key))
        destinations[f"dump{n}"] = destination(next(local_ports), dump, [f"east{n}", *beyond])
        destinations[f"db{n}"] = destination(next(local_ports), db, [f"east{n}"])

    def download(n):
        with connect(destinations[f"dump{n}"]["local_port"]) as client:
            client.sendall(b"!")
            try:
                return cases[n][2](client) in (content, None)
            except ConnectionError:
                return False

    write_ssh_config("")
    trust(keys)
    with keeper({"hosts": hosts, "destinations": destinations, "timing": timing}):
        wait_for_routes(len(destinations))
        settled, launched = printed(), launches()
        idle = [connect(destinations[f"db{n}"]["local_port"]) for n in range(len(cases))]
        assert all(map(echoes, idle))
        with ThreadPoolExecutor(len(cases)) as pool:
            cut = [n for n, is_whole in enumerate(pool.map(download, range(len(cases)))) if not is_whole]
        time.sleep(seconds_to_settle)
        assert not cut, f"these were cut: {cut}"
        assert printed() == settled and launches() == launched and all(map(echoes, idle))
