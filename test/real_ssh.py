#!/usr/bin/env python3
"""Runs the built keeper with the real ssh client, against the hosts of ssh_server.py."""
import os
import signal

from support.ssh_world import Host, trust, user_key, write_ssh_config
from support.world import (
    check, connect, destination, echo_service, echoes, eventually, keeper, launches, listen, printed, running, stop,
    wait_for_routes,
)

DB = int(os.environ["PORT"])
WEB = DB + 1

# Only east knows inner's name, and only inner knows db's, so a wrong way in can't work.
east = Host("ann", user_key, ["127.0.0.1", "inner.test", "web.test"])
inner = Host("bob", user_key, ["db.test"])  # It refuses its probes, which shows that it's alive too.
east_port, inner_port, service = listen(east.serve), listen(inner.serve), echo_service()
config = {
    "hosts": {
        "east": {"address": "east.test"},
        "inner": {"address": "inner.test", "port": inner_port, "user": "bob"},
    },
    "destinations": {
        "db": destination(DB, service, ["east", "inner"]) | {"address": "db.test"},
        "web": destination(WEB, service, ["east"]) | {"address": "web.test"},
    },
    "timing": {"test_every": 0.2, "probe_timeout": 3, "first_delay": 0.1, "max_delay": 0.5},
}

# East's address, port and user come from here. Each line for inner, and the sharing of connections,
# would take a hop out of the keeper's hands if it applied.
write_ssh_config(f"""
Host east.test
  HostName 127.0.0.1
  Port {east_port}
  User ann
Host inner.test
  Port 1
  ProxyJump east.test
Host *
  ControlMaster auto
  ControlPath control-%n
  ControlPersist 5
""")
east_entry = (f"[127.0.0.1]:{east_port}", east.key)
inner_name = f"[inner.test]:{inner_port}"
trust([east_entry, (inner_name, inner.key)])

with keeper(config) as process:
    wait_for_routes(2)
    bystander = connect(WEB)
    assert echoes(bystander) and echoes(connect(DB))
    assert len(launches()) == 2 and running() == launches()

    # ssh hangs up when its host can't connect. That's an answer, so no hop is blamed.
    inner.names.remove("db.test")
    eventually("db is unreachable", lambda: "can't reach east > inner > db.test" in printed())
    inner.names.append("db.test")
    wait_for_routes(3)
    assert len(launches()) == 2

    # ssh still greets a caller while its host hangs. That isn't an answer.
    inner.is_frozen = True
    eventually("inner is blamed", lambda: "hop east > inner: stopped answering" in printed())
    inner.is_frozen = False
    wait_for_routes(4)
    assert echoes(connect(DB)) and echoes(bystander)
    assert len(launches("east.test")) == 1 and len(running("inner.test")) == 1

    # When the shared hop dies, both destinations come back on their ports.
    os.kill(launches("east.test")[0], signal.SIGKILL)
    wait_for_routes(6)
    assert echoes(connect(DB)) and echoes(connect(WEB))
    assert len(launches("east.test")) == 2 and len(running()) == 2

    assert stop(process) == -signal.SIGTERM and running() == []

# Inner is reached through a local port, but it's still refused if its key is unknown or has changed.
for inner_entries in [[], [(inner_name, east.key)]]:
    trust([east_entry] + inner_entries)
    checked = check(config)
    assert checked == (1, [
        f"db: east > inner > db.test:{service}: hop east > inner exited with code 255 (Host key verification failed.)",
        f"web: east > web.test:{service}: works",
    ]), checked

# A later hop doesn't get the settings of this machine's own address. Fedora's ssh config has the
# `Match final`, which has ssh read the entries again under the name that it connects to.
write_ssh_config(f"""
Match final all
Host east.test
  HostName 127.0.0.1
  Port {east_port}
  User ann
Host 127.0.0.1 localhost
  StrictHostKeyChecking no
""")
trust([east_entry])
_, lines = check(config)
assert lines[0].endswith("hop east > inner exited with code 255 (Host key verification failed.)"), lines
