#!/usr/bin/env python3
"""Runs the built keeper with thousands of destinations behind the real ssh client.

It needs an idle machine. Run it in an empty folder, with the built program's path in PROGRAM.
"""
import os
import resource
import sys
import time

sys.path.insert(0, os.path.join(os.path.dirname(os.path.abspath(__file__)), "..", "test"))
from support.ssh_world import Host, trust, user_key, write_ssh_config
from support.world import destination, echo_service, keeper, listen, printed

DESTINATIONS = 3000
FIRST_PORT = 14000  # This is below the ports that the system hands out.

_, most_files = resource.getrlimit(resource.RLIMIT_NOFILE)
resource.setrlimit(resource.RLIMIT_NOFILE, (most_files, most_files))

servers = {"east": Host("ann", user_key, ["127.0.0.1", "inner"]), "inner": Host("ann", user_key, ["127.0.0.1"])}
ports = {name: listen(server.serve) for name, server in servers.items()}
write_ssh_config("Host east\nHostName 127.0.0.1")
trust([(f"[127.0.0.1]:{ports['east']}", servers["east"].key), (f"[inner]:{ports['inner']}", servers["inner"].key)])
hosts = {name: {"address": name, "port": port, "user": "ann"} for name, port in ports.items()}
service = echo_service()
destinations = {f"d{n}": destination(FIRST_PORT + n, service, ["east", "inner"]) for n in range(DESTINATIONS)}

with keeper({"hosts": hosts, "destinations": destinations}):
    time.sleep(60)
    assert "retry" not in printed() and printed().count(": using ") == DESTINATIONS
