#!/usr/bin/env python3
"""Sends a 10 MB dump through one hop at 2 Mbit/s, with the real ssh client and the default timing."""
import os

from support.links import exchange, slow_link, taking_service
from support.ssh_world import Host, trust, user_key, write_ssh_config
from support.world import destination, keeper, listen, printed, wait_for_any_route

DB = int(os.environ["PORT"])
DUMP = os.urandom(10_000_000)

east = Host("ann", user_key, ["127.0.0.1"])
link_port = slow_link(listen(east.serve), 250_000)
write_ssh_config("")
trust([(f"[127.0.0.1]:{link_port}", east.key)])
config = {
    "hosts": {"east": {"address": "127.0.0.1", "port": link_port, "user": "ann"}},
    "destinations": {"db": destination(DB, taking_service(DUMP), ["east"])},
}

with keeper(config):
    wait_for_any_route()
    settled = printed()
    assert exchange(DB, DUMP) == b"ok", "the upload was cut"
    assert printed() == settled
