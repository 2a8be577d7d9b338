#!/usr/bin/env python3
"""Runs the built keeper with the real ssh client, whose config has forwardings of the user's own."""
import os
import socket

from ssh_world import *

DB = int(os.environ["PORT"])
FREE, BUSY = DB + 1, DB + 2
other_program = socket.create_server(("127.0.0.1", BUSY))

hosts = {
    "east": Host("ann", user_key, ["inner.test"]),
    "west": Host("ann", user_key, ["inner.test"]),
    "inner": Host("ann", user_key, ["db.test"]),
}
ports = {name: listen(each.serve) for name, each in hosts.items()}
service = echo_service()
config = {
    "hosts": {name: {"address": f"{name}.test", "port": ports[name], "user": "ann"} for name in hosts},
    "destinations": {
        "db": destination(DB, service, ["east", "inner"], ["west", "inner"]) | {"address": "db.test"},
    },
}
keys = [(f"[127.0.0.1]:{ports[name]}", hosts[name].key) for name in ["east", "west"]]
trust(keys + [(f"[inner.test]:{ports['inner']}", hosts["inner"].key)])
WORKS = (0, [f"db: {first} > inner > db.test:{service}: works" for first in ["east", "west"]])


def configure(name, *lines):
    write_ssh_config("\n".join([f"Host {name}.test", *lines, "Host *", "HostName 127.0.0.1"]))


# The tunnel that the user used to open by hand wants db's own port.
by_hand = f"LocalForward 127.0.0.1:{DB} db.test:{service}"
configure("inner", by_hand)
with keeper(config):
    eventually("there's news of db", lambda: ": using " in printed() or "retry" in printed())
    assert f"using east > inner > db.test:{service}" in printed() and "retry" not in printed()
    assert echoes(connect(DB))

for case in [
    ["inner", f"LocalForward {FREE} db.test:{service}"],
    ["east", f"DynamicForward 127.0.0.1:{BUSY}", "ExitOnForwardFailure yes", "LogLevel QUIET"],
    ["east", "RemoteForward 9000 127.0.0.1:9000"],
]:
    configure(*case)
    checked = check(config)
    assert checked == WORKS, (case, checked)

# A hop that fails for another reason still says why.
configure("inner", by_hand)
trust(keys)
checked = check(config)
assert checked == (1, [
    f"db: {first} > inner > db.test:{service}: hop {first} > inner exited with code 255 (Host key verification failed.)"
    for first in ["east", "west"]
]), checked
