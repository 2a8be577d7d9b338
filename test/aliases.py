#!/usr/bin/env python3
"""Checks a later hop whose address is an alias in the user's ssh config, with the real ssh client."""
import itertools
import os
import signal
import time

from support.ssh_world import Host, trust, user_key, write_ssh_config
from support.world import (
    check, connect, destination, echo_service, echoes, keeper, launches, listen, printed, wait_for_routes,
)

east, inner = Host("ann", user_key, ["10.0.0.5", "web.internal"]), Host("ann", user_key, ["db.internal"])
east_port, inner_port, service = listen(east.serve), listen(inner.serve), echo_service()
DB = int(os.environ["PORT"])
WEB = DB + 1
INNER = f"[10.0.0.5]:{inner_port}"
CHAIN = f"db: east > inner > db.internal:{service}: "
WORKS = (0, [CHAIN + "works"])
REFUSED = (1, [CHAIN + "hop east > inner exited with code 255 (Host key verification failed.)"])


def config_with(**inner_settings):
    return {
        "hosts": {
            "east": {"address": "127.0.0.1", "port": east_port, "user": "ann"},
            "inner": {"address": "inner", "user": "ann"} | inner_settings,
        },
        "destinations": {"db": destination(DB, service, ["east", "inner"]) | {"address": "db.internal"}},
    }


def configure(entry, key_name=INNER):
    write_ssh_config(f"Host inner\nHostName 10.0.0.5\n{entry}")
    trust([(f"[127.0.0.1]:{east_port}", east.key), (key_name, inner.key)])


for entry, inner_settings, key_name, expected in [
    (f"Port {inner_port}", {}, INNER, WORKS),
    ("Port 1", {"port": inner_port}, INNER, WORKS),
    (f"Port {inner_port}\nProxyJump nowhere.test", {}, INNER, WORKS),
    (f"Port {inner_port}\nProxyJump inner", {}, INNER, WORKS),
    (f"Port {inner_port}\nHostKeyAlias vault", {}, INNER, REFUSED),
    (f"Port {inner_port}\nHostKeyAlias vault", {}, "vault", WORKS),
]:
    configure(entry, key_name)
    checked = check(config_with(**inner_settings))
    assert checked == expected, (entry, key_name, checked)

# ssh allows a HostName that tunnels.json wouldn't.
east.names.append("fe80::1%eth0")
write_ssh_config(f"Host inner\nHostName fe80::1%%eth0\nPort {inner_port}\nHostKeyAlias vault")
assert check(config_with()) == WORKS

# Whatever its entry says, and wherever its key is listed, a host fares the same in both places in a
# chain. As a first hop, it's reached by ssh alone. Each case is a host of its own.
east.names += ["127.0.0.1", "localhost"]
other_port = listen(Host("ann", user_key, []).serve)
ENTRIES = [
    f"HostName 127.0.0.1\nPort {inner_port}",
    f"HostName LocalHost\nPort {inner_port}",
    f"HostName 127.0.0.1\nPort {other_port}",
    f"HostName 127.0.0.1\nPort {inner_port}\nHostKeyAlias Vault",
    f"HostName localhost\nMatch originalhost NAME host localhost user ann\nPort {inner_port}",
    f"HostName 127.0.0.1\nMatch final originalhost NAME\nPort {inner_port}\nHostKeyAlias vault",
]
KEY_NAMES = [f"[{name}]:{inner_port}" for name in ["127.0.0.1", "localhost", "NAME"]] + ["127.0.0.1", "NAME", "vault"]
failures, verdicts = [], set()
for entry, inner_settings in itertools.product(ENTRIES, [{}, {"port": inner_port}]):
    config, entries = config_with(), []
    config["destinations"]["db"]["chains"] = chains = []
    for n, key_name in enumerate(KEY_NAMES):
        name = f"case{n}"
        trust([(key_name.replace("NAME", name), inner.key)], f"{name}_hosts")
        entries.append(f"Host NAME\nUserKnownHostsFile NAME_hosts\n{entry}".replace("NAME", name))
        config["hosts"][name] = {"address": name, "user": "ann"} | inner_settings
        chains += [[name], ["east", name]]
    write_ssh_config("\n".join(entries))
    found = [line.split()[-1] for line in check(config)[1]]
    verdicts |= set(found)
    for key_name, first, later in zip(KEY_NAMES, found[::2], found[1::2], strict=True):
        if first != later:
            failures.append(f"{entry!r}, {inner_settings}, {key_name}: {first}, but {later}")
assert not failures, f"{len(failures)} failed:\n" + "\n".join(failures)
assert verdicts == {"works", "failed.)"}, verdicts

# An edit applies from the next launch, and a bad one holds up no other hop or client.
configure(f"Port {inner_port}")
config = config_with() | {"timing": {"test_every": 0.2, "start_timeout": 4, "first_delay": 0.1, "max_delay": 0.1}}
config["destinations"]["web"] = destination(WEB, service, ["east"]) | {"address": "web.internal"}
with keeper(config):
    wait_for_routes(2)
    for entry, news in [
        (f"Port {other_port}", "exited with code 255 (Host key verification failed.)"),
        ("NoSuchOption yes", "exited with code 255 (ssh_config: terminating, 1 bad configuration options)"),
        ('Match originalhost inner exec "sleep 20"', "didn't come up in time"),
    ]:
        routes = printed().count(": using ")
        configure(entry)
        assert echoes(connect(DB))
        os.kill(launches("inner")[-1], signal.SIGKILL)
        while f"hop east > inner: {news}" not in printed():
            began = time.monotonic()
            assert echoes(connect(WEB)) and time.monotonic() - began < 3
            assert printed().count("hop east > inner: ") < 100, f"it never said: {news}"
            time.sleep(0.1)
        configure(f"Port {inner_port}")
        wait_for_routes(routes + 1)
    assert len(launches("127.0.0.1")) == 1
