#!/usr/bin/env python3
"""Runs the built keeper with thousands of destinations behind the real ssh client.

It needs an idle machine. Run it in an empty folder, with the built program's path in PROGRAM.
"""
import os
import resource
import sys
import time

sys.path.insert(0, os.path.join(os.path.dirname(os.path.abspath(__file__)), "..", "test"))
from support.ssh_hops import east_and_inner
from support.world import destination, echo_service, keeper, printed

DESTINATIONS = 3000
FIRST_PORT = 14000  # This is below the ports that the system hands out.

_, most_files = resource.getrlimit(resource.RLIMIT_NOFILE)
resource.setrlimit(resource.RLIMIT_NOFILE, (most_files, most_files))

_, hosts = east_and_inner()
service = echo_service()
destinations = {f"d{n}": destination(FIRST_PORT + n, service, ["east", "inner"]) for n in range(DESTINATIONS)}

with keeper({"hosts": hosts, "destinations": destinations}):
    time.sleep(60)
    assert "retry" not in printed() and printed().count(": using ") == DESTINATIONS
