#!/usr/bin/env python3
"""Runs the built keeper with many destinations and clients, and with a large transfer."""
import os
import resource
import signal
import socket
import threading
import time

from support.world import (
    connect, destination, echo_service, echoes, free_ports, host, keeper, launches, reload, wait_for_routes,
)

DESTINATIONS = 1000
INNER_HOSTS = 10
CLIENTS = 200
BLOCK = os.urandom(1 << 20)
BLOCKS = 200

_, most_files = resource.getrlimit(resource.RLIMIT_NOFILE)
resource.setrlimit(resource.RLIMIT_NOFILE, (most_files, most_files))

ports = free_ports(10000, DESTINATIONS)
service = echo_service()
config = {
    "hosts": {name: host(name) for name in ["east"] + [f"inner{n}" for n in range(INNER_HOSTS)]},
    "destinations": {
        f"d{n}": destination(port, service, ["east", f"inner{n % INNER_HOSTS}"])
        for n, port in enumerate(ports)
    },
    "timing": {"probe_timeout": 20},
}


def send_blocks(connection):
    for _ in range(BLOCKS):
        connection.sendall(BLOCK)
    connection.shutdown(socket.SHUT_WR)


with keeper(config):
    wait_for_routes(DESTINATIONS)
    assert len(launches()) == 1 + INNER_HOSTS
    clients = [connect(port) for port in ports[:CLIENTS]]
    assert all(echoes(client) for client in clients)

    # One break costs its own destinations their routes, and the other clients notice nothing.
    os.kill(launches("inner0")[0], signal.SIGKILL)
    repaired = DESTINATIONS + DESTINATIONS // INNER_HOSTS
    wait_for_routes(repaired)
    assert all(echoes(client) for n, client in enumerate(clients) if n % INNER_HOSTS != 0)
    assert len(launches()) == 2 + INNER_HOSTS

    # A reload moves every destination to its neighbor's port, and cuts nothing.
    for n in range(DESTINATIONS):
        config["destinations"][f"d{n}"]["local_port"] = ports[n - 1]
    assert reload(config) == [f"{name}: changed" for name in sorted(config["destinations"])]
    assert all(echoes(client) for n, client in enumerate(clients) if n % INNER_HOSTS != 0)

    # A client may stop reading for longer than a write's usual limit of 30 s.
    bulk = connect(ports[0])
    threading.Thread(target=send_blocks, args=[bulk], daemon=True).start()
    time.sleep(33)
    echoed = bulk.makefile("rb")
    assert all(echoed.read(len(BLOCK)) == BLOCK for _ in range(BLOCKS)) and echoed.read() == b""
    assert len(launches()) == 2 + INNER_HOSTS
