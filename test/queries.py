#!/usr/bin/env python3
"""Has a host go silent under a trickle of queries, and sees that they don't put off finding that."""
import contextlib
import os
import time

from support.ssh_hops import east_alone
from support.world import connect, destination, echo_service, echoes, keeper, printed, wait_for_any_route

DB = int(os.environ["PORT"])
TEST_EVERY = PROBE_TIMEOUT = 5  # These are the defaults.

east, hosts = east_alone()
config = {"hosts": hosts, "destinations": {"db": destination(DB, echo_service(), ["east"])}}

with keeper(config):
    wait_for_any_route()
    client = connect(DB)
    assert echoes(client)
    time.sleep(2)  # This leaves some of `test_every` to spare, for a slow machine.
    east.is_frozen = True
    deadline = time.monotonic() + TEST_EVERY + 2 * PROBE_TIMEOUT
    while "hop east: stopped answering" not in printed():
        assert time.monotonic() < deadline, "the silence was found late"
        with contextlib.suppress(ConnectionError):
            client.sendall(bytes(200))
        time.sleep(0.5)
