#!/usr/bin/env python3
"""Checks a later hop whose address is an alias in the user's ssh config, with the real ssh client."""
import os

from ssh_world import *

east, inner = Host("ann", user_key, ["10.0.0.5"]), Host("ann", user_key, ["db.internal"])
east_port, inner_port, service = listen(east.serve), listen(inner.serve), echo_service()
INNER = f"[10.0.0.5]:{inner_port}"
CHAIN = f"db: east > inner > db.internal:{service}: "
WORKS = (0, [CHAIN + "works"])
REFUSED = (1, [CHAIN + "hop east > inner exited with code 255 (Host key verification failed.)"])


def config_with(**inner_settings):
    return {
        "hosts": {
            "east": {"address": "127.0.0.1", "port": east_port, "user": "ann"},
            "inner": {"address": "inner", "user": "ann"} | inner_settings,
        },
        "destinations": {
            "db": destination(int(os.environ["PORT"]), service, ["east", "inner"]) | {"address": "db.internal"},
        },
    }


def configure(entry, key_name=INNER):
    write_ssh_config(f"Host inner\nHostName 10.0.0.5\n{entry}")
    trust([(f"[127.0.0.1]:{east_port}", east.key), (key_name, inner.key)])


for entry, inner_settings, key_name, expected in [
    (f"Port {inner_port}", {}, INNER, WORKS),
    ("Port 1", {"port": inner_port}, INNER, WORKS),
    (f"Port {inner_port}\nProxyJump nowhere.test", {}, INNER, WORKS),
    (f"Port {inner_port}\nHostKeyAlias vault", {}, INNER, REFUSED),
    (f"Port {inner_port}\nHostKeyAlias vault", {}, "vault", WORKS),
]:
    configure(entry, key_name)
    checked = check(config_with(**inner_settings))
    assert checked == expected, (entry, key_name, checked)
