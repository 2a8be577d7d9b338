#!/usr/bin/env python3
"""Ends answers behind a plain proxy again and again, and sees that the client can tell half from whole."""
import os
import time
from concurrent.futures import ThreadPoolExecutor

from support.links import exchange, sending_service, slow_link
from support.proxies import DB, east, east_port, ending, ending_after, finish, hosts, keeper_of, kill, lose_host
from support.ssh_world import trust
from support.world import destination, printed

for chain, event, victim in [(["east", "inner"], kill, "east"), (["inner"], lose_host, "inner")]:
    with keeper_of(chain):
        assert [ending(finish) for _ in range(100)] == ["whole"] * 100
        endings = [ending_after(event, victim) for _ in range(20)]
        assert endings == ["reset"] * 20, (chain, endings)

# A whole answer ends cleanly, even if the link is so full that each call takes twice a probe's time.
DUMP = os.urandom(6_000_000)
hosts["east"]["port"] = link_port = slow_link(east_port, 500_000)
trust([(f"[127.0.0.1]:{link_port}", east.key)])
dumps = {"dump": destination(DB + 1, sending_service(DUMP), ["east", "inner"])}
with keeper_of(["east", "inner"], others=dumps, probe_timeout=2), ThreadPoolExecutor() as pool:
    downloads = []

    def finish_beside_dump(client):
        downloads.append(pool.submit(exchange, DB + 1, b"!"))
        time.sleep(1)
        finish(client)

    assert ending(finish_beside_dump) == "whole"
    assert downloads[0].result() == DUMP and "no route" not in printed()
