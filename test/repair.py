#!/usr/bin/env python3
"""Kills and freezes real helpers under the built keeper, and watches what it restarts."""
import os
import signal
import subprocess

from support.world import (
    connect, destination, echo_service, echoes, eventually, host, keeper, launches, printed, running, stop,
    wait_for_routes,
)

DB = int(os.environ["PORT"])
WEB = DB + 1
service = echo_service()
config = {
    "hosts": {name: host(name) for name in ["east", "inner", "west"]},
    "destinations": {
        "db": destination(DB, service, ["east", "inner"], ["west"]),
        "web": destination(WEB, service, ["east"]),
    },
    "timing": {"test_every": 0.2, "probe_timeout": 4, "first_delay": 0.1, "move_after": 60},
}

with keeper(config) as process:
    wait_for_routes(2)
    bystander = connect(WEB)
    assert echoes(bystander) and echoes(connect(DB))
    assert len(launches()) == 2

    # The inner hop dies, and then hangs. Only it is replaced, and db keeps its port.
    for count, fault in [(3, signal.SIGKILL), (4, signal.SIGSTOP)]:
        os.kill(launches("inner")[-1], fault)
        wait_for_routes(count)
        assert echoes(connect(DB)) and echoes(bystander)
        assert len(running("inner")) == 1 and len(launches("east")) == 1
    assert "hop east > inner: stopped answering" in printed()

    # A signal stops every helper.
    assert stop(process) == -signal.SIGTERM and running() == []

checked = subprocess.run([os.environ["PROGRAM"], "check", "tunnels.json"], capture_output=True, timeout=60)
assert checked.returncode == 0 and checked.stdout.count(b": works\n") == 3, checked
assert running() == []

# With inner gone for good, db moves to west. East stays, since web needs it.
config["hosts"]["inner"]["port"] = 1
config["timing"]["move_after"] = 1
with keeper(config) as process:
    wait_for_routes(2)
    assert f"db on port {DB}: using west > " in printed()
    assert echoes(connect(DB)) and len(launches("east")) == 1 and len(running("east")) == 1

    # Even a keeper that's killed leaves no helper behind.
    process.kill()
    eventually("the helpers are gone", lambda: running() == [])
