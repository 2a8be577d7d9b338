#!/usr/bin/env python3
"""Has clients give up small answers on a slow link, and sees that a silent host is found as soon as ever."""
import os

from support.links import slow_link
from support.ssh_world import Host, trust, user_key, write_ssh_config
from support.world import (
    connect, destination, echo_service, eventually, keeper, listen, printed, wait_for_any_route,
)

DB = int(os.environ["PORT"])

east = Host("ann", user_key, ["127.0.0.1"])
link_port = slow_link(listen(east.serve), 125_000)
write_ssh_config("")
trust([(f"[127.0.0.1]:{link_port}", east.key)])
config = {
    "hosts": {"east": {"address": "127.0.0.1", "port": link_port, "user": "ann"}},
    "destinations": {"db": destination(DB, echo_service(), ["east"])},
}

with keeper(config):
    wait_for_any_route()
    for _ in range(30):
        with connect(DB) as client:
            client.sendall(bytes(2000))
            assert client.recv(10) == bytes(10)
    east.is_frozen = True
    eventually("east is found silent", lambda: "hop east: stopped answering" in printed(), seconds=17)
