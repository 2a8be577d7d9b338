#!/usr/bin/env python3
"""Runs the built keeper with the real ssh client, whose config has forwardings of the user's own."""
import itertools
import os
import socket

from support.ssh_world import GRANTED_PORT, Host, trust, user_key, write_ssh_config
from support.world import (
    check, connect, destination, echo_service, echoes, eventually, keeper, launches, listen, printed,
    wait_for_any_route,
)

DB = int(os.environ["PORT"])
FREE, BUSY = DB + 1, DB + 2
other_program = socket.create_server(("127.0.0.1", BUSY))

hosts = {
    "east": Host("ann", user_key, ["inner.test"]),
    "west": Host("ann", user_key, ["inner.test"]),
    "inner": Host("ann", user_key, ["db.test"]),
}
ports = {name: listen(each.serve) for name, each in hosts.items()}
service = echo_service()
config = {
    "hosts": {name: {"address": f"{name}.test", "port": ports[name], "user": "ann"} for name in hosts},
    "destinations": {
        "db": destination(DB, service, ["east", "inner"], ["west", "inner"]) | {"address": "db.test"},
    },
}
keys = [(f"[127.0.0.1]:{ports[name]}", hosts[name].key) for name in ["east", "west"]]
trust(keys + [(f"[inner.test]:{ports['inner']}", hosts["inner"].key)])
WORKS = (0, [f"db: {first} > inner > db.test:{service}: works" for first in ["east", "west"]])


def configure(name, *lines):
    write_ssh_config("\n".join([f"Host {name}.test", *lines, "Host east.test west.test", "HostName 127.0.0.1"]))


# The tunnel that the user used to open by hand wants db's own port.
by_hand = f"LocalForward 127.0.0.1:{DB} db.test:{service}"
configure("inner", by_hand)
with keeper(config):
    eventually("there's news of db", lambda: ": using " in printed() or "retry" in printed())
    assert f"using east > inner > db.test:{service}" in printed() and "retry" not in printed()
    assert echoes(connect(DB))

for case in [
    ["inner", f"LocalForward {FREE} db.test:{service}"],
    ["east", f"DynamicForward 127.0.0.1:{BUSY}", "ExitOnForwardFailure yes", "LogLevel QUIET"],
    ["east", "RemoteForward 9000 127.0.0.1:9000"],
]:
    configure(*case)
    checked = check(config)
    assert checked == WORKS, (case, checked)

# A hop leaves the forwardings' ports to the user's own sessions, and keeps no way in to its own.
configure("inner", f"LocalForward 127.0.0.1:{FREE} db.test:{service}")
with keeper(config):
    wait_for_any_route()
    socket.create_server(("127.0.0.1", FREE)).close()
    folders = []
    for pid in launches():
        with open(f"/proc/{pid}/cmdline") as file:
            words = file.read().split("\0")
        folders.append(os.path.dirname(words[words.index("-S") + 1]))
    assert [os.listdir(folder) for folder in folders] == [[], []]
assert not any(map(os.path.exists, folders))

# A hop that fails for another reason still says why.
configure("inner", by_hand)
trust(keys)
checked = check(config)
assert checked == (1, [
    f"db: {first} > inner > db.test:{service}: hop {first} > inner exited with code 255 (Host key verification failed.)"
    for first in ["east", "west"]
]), checked

# A healthy hop works, whatever its entry says of forwardings. Each case is a host of its own.
FORWARDINGS = [
    *(f"LocalForward {at} db.test:{service}" for at in [FREE, BUSY, f"127.0.0.1:{BUSY}", "/no/such/socket"]),
    *(f"DynamicForward {at}" for at in [FREE, f"127.0.0.1:{BUSY}"]),
    *(f"RemoteForward {at}" for at in [f"{GRANTED_PORT} 127.0.0.1:1", "9000 127.0.0.1:1", 9000]),
]
SETTINGS = list(itertools.product(
    ["", "ExitOnForwardFailure yes", "ExitOnForwardFailure no"],
    ["", "LogLevel QUIET", "LogLevel DEBUG3"],
))
cases = list(itertools.product([[], ["east"]], SETTINGS))  # First in its chain, or behind east.
names = [f"case{n}" for n in range(len(cases))]
chains = [before + [name] for name, (before, _) in zip(names, cases)]
first_hops = " ".join(chain[0] for chain in chains if len(chain) == 1)
hosts["east"].names += names
trust(keys + [(f"[{name}]:{ports['inner']}", hosts["inner"].key) for name in names + ["127.0.0.1"]])
failures = []
for forwarding in FORWARDINGS + ["\n".join(FORWARDINGS), "ClearAllForwardings yes"]:
    entries = ["\n".join([f"Host {name}", forwarding, *lines, ""]) for name, (_, lines) in zip(names, cases)]
    write_ssh_config("".join(entries) + f"Host east.test {first_hops}\nHostName 127.0.0.1")
    code, lines = check({
        "hosts": config["hosts"] | {name: config["hosts"]["inner"] | {"address": name} for name in names},
        "destinations": {"db": config["destinations"]["db"] | {"chains": chains}},
    })
    failed = [(case, line) for case, line in zip(cases, lines, strict=True) if not line.endswith(": works")]
    if failed or code != 0:
        failures.append(f"{forwarding!r}: {len(failed)} of {len(cases)} failed, such as {failed[:1]}")
assert not failures, "\n".join(failures)
