#!/usr/bin/env python3
"""Has other servers try to open the ports that the keeper holds."""
import contextlib
import errno
import itertools
import os
import socket

from support.world import connect, free_ports, host, keeper, listen, reaches, reload, serve_names, wait_for_routes

WRITTEN, ADDED, PICKED = free_ports(12700, 3)


def entry(name, local_port):
    return {"local_port": local_port, "address": name, "port": PICKED - 10000, "chains": [["east", "inner"]]}


def is_refused(port, address="127.0.0.1", **options):
    try:
        socket.create_server((address, port), **options).close()
    except OSError as error:
        return error.errno == errno.EADDRINUSE
    return False


def listening_ports(pid):
    files = set()
    for name in os.listdir(f"/proc/{pid}/fd"):
        with contextlib.suppress(FileNotFoundError):
            files.add(os.readlink(f"/proc/{pid}/fd/{name}"))
    with open("/proc/net/tcp") as table:
        rows = [row.split() for row in table]
    return {int(row[1].split(":")[1], 16) for row in rows if row[3] == "0A" and f"socket:[{row[9]}]" in files}


hosts = {"east": host("east"), "inner": {**host("inner"), "port": listen(serve_names)}}
config = {"hosts": hosts, "destinations": {"written": entry("written", WRITTEN), "picked": entry("picked", None)}}
with keeper(config) as process:
    wait_for_routes(2)
    config["destinations"]["added"] = entry("added", ADDED)
    assert reload(config) == ["added: added"]
    for name, port in [("written", WRITTEN), ("picked", PICKED), ("added", ADDED)]:
        assert is_refused(port, reuse_port=True), f"another server has opened the {name} port"
        assert all(reaches(port, name) for _ in range(200))

    # No port that the keeper listens on can be had, by any address that takes the same calls.
    ports = listening_ports(process.pid)
    assert len(ports) == 4  # The other is inner's door.
    addresses = [("127.0.0.1", {}), ("0.0.0.0", {})]
    if socket.has_dualstack_ipv6():
        addresses.append(("::", {"family": socket.AF_INET6, "dualstack_ipv6": True}))
    shared = [
        (port, address, reuse_port)
        for port, (address, options), reuse_port in itertools.product(ports, addresses, [False, True])
        if not is_refused(port, address, reuse_port=reuse_port, **options)
    ]
    assert not shared, f"{len(shared)} were opened: {shared}"

    client = connect(WRITTEN)
    assert client.recv(100) == b"written"

# A connection that lingers doesn't keep the next keeper from its ports.
with keeper(config):
    wait_for_routes(3)
    assert reaches(WRITTEN, "written") and reaches(PICKED, "picked")
