#!/usr/bin/env python3
"""Sends a 10 MB dump through one hop at 2 Mbit/s, with the real ssh client and the default timing."""
import os

from support.links import exchange, taking_service
from support.ssh_hops import east_alone
from support.world import destination, keeper, printed, wait_for_any_route

DB = int(os.environ["PORT"])
DUMP = os.urandom(10_000_000)

_, hosts = east_alone(bytes_per_second=250_000)
config = {"hosts": hosts, "destinations": {"db": destination(DB, taking_service(DUMP), ["east"])}}

with keeper(config):
    wait_for_any_route()
    settled = printed()
    assert exchange(DB, DUMP) == b"ok", "the upload was cut"
    assert printed() == settled
