#!/usr/bin/env python3
"""Has the built keeper pick real ports, at the start and in reloads."""
import json
import os
import resource
import socket

from support.world import (
    eventually, free_ports, host, keeper, launches, listen, printed, reaches, reload, serve_names,
    wait_for_any_route, wait_for_routes,
)

MANY = 500

_, most_files = resource.getrlimit(resource.RLIMIT_NOFILE)
resource.setrlimit(resource.RLIMIT_NOFILE, (most_files, most_files))

FIRST = next(first for first in range(13000, 30000, 10) if free_ports(first, 10)[-1] == first + 9)


def left_out(name, first_pick, chain=("east",)):
    return {"address": name, "port": first_pick - 10000, "chains": [chain]}


def picks(lines):
    return {name: int(port) for name, port in (line.split(": picked port ") for line in lines)}


hosts = {"east": {**host("east"), "port": listen(serve_names)}}
listed = {
    "web": left_out("web", FIRST + 5),
    "pg": {**left_out("pg", FIRST), "local_port": None},
    "db": left_out("db", FIRST),
    "old": {**left_out("old", FIRST), "local_port": FIRST + 1},
}
config = {"hosts": hosts, "destinations": listed, "timing": {"probe_timeout": 20}}

with socket.create_server(("127.0.0.1", FIRST + 5)), keeper(config):
    wait_for_routes(4)
    ports = picks(line.split(" ", 1)[1] for line in printed().splitlines()[:3])
    assert list(ports.items()) == [("db", FIRST), ("pg", FIRST + 2), ("web", FIRST + 6)]
    assert all(reaches(port, name) for name, port in {**ports, "old": FIRST + 1}.items())
    with open("tunnels.json") as file:
        assert file.read() == json.dumps(config)

    # A renamed destination gets the port that the keeper still holds for its old name.
    listed["base"] = listed.pop("db")
    assert reload(config) == ["base: added", f"base: picked port {FIRST}", "db: removed"]
    assert reaches(FIRST, "db")

    # Many that want one port each get their own, and the earlier picks stay.
    names = sorted(f"d{n}" for n in range(MANY))
    listed.update({name: left_out(name, FIRST) for name in names})
    lines = reload(config)
    added = picks(lines[1::2])
    assert lines[::2] == [f"{name}: added" for name in names] and list(added) == names
    assert list(added.values()) == sorted(set(added.values()))
    assert all(reaches(port, name) for name, port in {**ports, **added}.items())
    assert len(launches()) == 1

# The port by which a later hop's helper reaches its host is the keeper's own, and isn't free.
hosts = {"east": host("east"), "inner": {**host("inner"), "port": listen(serve_names)}}
listed = {"db": left_out("db", FIRST, ["east", "inner"])}
config = {"hosts": hosts, "destinations": listed}
with keeper(config):
    wait_for_any_route()
    with open(f"/proc/{launches('inner')[0]}/cmdline") as file:
        door = int(file.read().split("\0")[-2])
    listed["web"] = left_out("web", door, ["east", "inner"])
    picked = picks(reload(config)[1:])["web"]
    assert picked != door and reaches(picked, "web") and reaches(FIRST, "db")

# Nor is the port that a helper has been given, and has yet to open.
hosts = {"east": {"address": "east", "command": ["sh", "-c", "echo $0 > draft; mv draft given; sleep 60", "{listen}"]}}
listed = {"db": left_out("db", FIRST)}
config = {"hosts": hosts, "destinations": listed}
with keeper(config):
    eventually("east is launched", lambda: os.path.exists("given"))
    with open("given") as file:
        given = int(file.read())
    listed["web"] = left_out("web", given)
    assert picks(reload(config)[1:])["web"] != given
