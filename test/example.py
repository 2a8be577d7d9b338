#!/usr/bin/env python3
"""Goes through README.md's example, with ports of its own."""
import json
import os
import pathlib

from support.world import check, connect, echo_service, echoes, keeper, printed, wait_for_routes

WEB, service = int(os.environ["PORT"]), echo_service()
os.symlink(pathlib.Path(__file__).resolve().parent.parent / "example", "example")
os.mkdir("tmp")
config = json.loads(pathlib.Path("example/tunnels.json").read_text())
config["destinations"]["web"] |= {"local_port": WEB, "port": service}
BY_EAST, BY_WEST = (f"{first} > inner > 127.0.0.1:{service}" for first in ["east", "west"])

with keeper(config):
    wait_for_routes(1)
    assert echoes(connect(WEB))
    pathlib.Path("tmp/east.down").touch()
    wait_for_routes(2)
    assert echoes(connect(WEB))
    assert [line.split(": ", 1)[1] for line in printed().splitlines() if f" web on port {WEB}: " in line] == [
        f"trying {BY_EAST}", f"using {BY_EAST}", "no route", f"trying {BY_WEST}", f"using {BY_WEST}",
    ]
    assert check(config) == (1, [f"web: {BY_EAST}: hop east exited with code 255", f"web: {BY_WEST}: works"])
