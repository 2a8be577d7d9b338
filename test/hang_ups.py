#!/usr/bin/env python3
"""Has clients give up small answers on a slow link, and sees that a silent host is found as soon as ever."""
import os

from support.ssh_hops import east_alone
from support.world import connect, destination, echo_service, eventually, keeper, printed, wait_for_any_route

DB = int(os.environ["PORT"])

east, hosts = east_alone(bytes_per_second=125_000)
config = {"hosts": hosts, "destinations": {"db": destination(DB, echo_service(), ["east"])}}

with keeper(config):
    wait_for_any_route()
    for _ in range(30):
        with connect(DB) as client:
            client.sendall(bytes(2000))
            assert client.recv(10) == bytes(10)
    east.is_frozen = True
    eventually("east is found silent", lambda: "hop east: stopped answering" in printed(), seconds=17)
