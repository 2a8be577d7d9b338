#!/usr/bin/env python3
"""Has hops share a jump host with each other and with the user's own ssh, under `ControlMaster auto`."""
import contextlib
import glob
import itertools
import os
import re
import signal
import subprocess
import time

from support.ssh_world import Host, SSH, trust, user_key, write_ssh_config
from support.world import (
    connect, destination, echo_service, echoes, eventually, keeper, launches, listen, printed, reload, running,
    stop, wait_for_any_route,
)

A = int(os.environ["PORT"])
B = A + 1
service = echo_service()
servers = {name: Host("ann", user_key, ["127.0.0.1"]) for name in ["east", "west", "gate", "outer"]}
servers["west"].names.append("db.test")
ports = {name: listen(server.serve) for name, server in servers.items()}
trust([(f"[127.0.0.1]:{ports[name]}", server.key) for name, server in servers.items()])
hosts = {name: {"address": name} for name in ["east", "west"]}


def configure(proxy, persist="no", jumpers="east west"):
    write_ssh_config("\n".join([
        f"Host {jumpers}\n{proxy}",
        *(f"Host {name}\nPort {port}" for name, port in ports.items()),
        f"Host *\nHostName 127.0.0.1\nUser ann\nControlMaster auto\nControlPath cm-%p\nControlPersist {persist}",
    ]))


@contextlib.contextmanager
def own_ssh(name):
    """Yields a check that the user's own session through this host still works."""
    words = ["ssh", "-W", f"127.0.0.1:{service}", name]
    pipes = {"stdin": subprocess.PIPE, "stdout": subprocess.PIPE, "stderr": subprocess.DEVNULL, "bufsize": 0}
    earlier = set(glob.glob("cm-*"))
    session = subprocess.Popen(words, start_new_session=True, **pipes)

    def carries_on():
        session.stdin.write(b"!")
        return session.stdout.read(1) == b"!"

    try:
        assert carries_on()
        yield carries_on
    finally:
        # Under ControlPersist, the shared connection has a process and a group of its own.
        said = subprocess.run(["ssh", "-O", "check", name], capture_output=True, text=True).stderr
        for group in {session.pid, *(os.getpgid(int(pid)) for pid in re.findall(r"pid=(\d+)", said))}:
            os.killpg(group, signal.SIGKILL)
        session.wait()
        for socket_name in set(glob.glob("cm-*")) - earlier:
            os.remove(socket_name)


def hop_lines():
    return [line.split(" ", 1)[1] for line in printed().splitlines() if " hop " in line]


for proxy, persist in itertools.product(["ProxyJump gate", "ProxyCommand ssh -W %h:%p gate"], ["no", "20"]):
    configure(proxy, persist)

    # Removing a destination closes only its own hop.
    config = {"hosts": hosts, "destinations": {"a": destination(A, service, ["east"])}}
    with keeper(config) as process:
        wait_for_any_route()
        config["destinations"]["b"] = destination(B, service, ["west"])
        assert reload(config) == ["b: added"]
        to_b = connect(B)
        assert echoes(to_b)
        with own_ssh("gate") as carries_on:
            del config["destinations"]["a"]
            assert reload(config) == ["a: removed"]
            eventually("east is gone", lambda: not running("east"))
            time.sleep(0.5)
            assert hop_lines() == ["hop east: up", "hop west: up", "hop east: closed"]
            assert echoes(to_b) and carries_on()
            stop(process)

    # So does a move to another chain.
    moving = destination(A, service, ["east"], ["west"]) | {"address": "db.test"}
    with keeper({"hosts": hosts, "destinations": {"db": moving}, "timing": {"move_after": 2}}):
        eventually("east is gone", lambda: "hop east: closed" in printed() and not running("east"))
        time.sleep(0.5)
        assert "using west" in printed() and len(launches("west")) == 1 and running() == launches("west")
        assert echoes(connect(A))

    # A connection that the user opened first serves the hops, and outlasts them.
    with own_ssh("gate") as carries_on:
        servers["gate"].user = None
        with keeper({"hosts": hosts, "destinations": {"a": destination(A, service, ["east"])}}):
            wait_for_any_route()
            assert echoes(connect(A))
        assert carries_on()
        servers["gate"].user = "ann"

# However a hop is reached, it logs in to just the hosts that the user's own ssh would, and offers
# none of those connections to others. If the user has one open, it goes through that.
OUTER_BY_PORT = f"ann@127.0.0.1:{ports['outer']}"
PROXIES = [
    "ProxyJump none",
    "ProxyJump gate\nProxyUseFdpass yes",
    "ProxyJump outer,gate",
    "ProxyJump west,outer,gate",
    f"ProxyJump {OUTER_BY_PORT}",
    f"ProxyJump ssh://{OUTER_BY_PORT},ann@gate",
    f"ProxyJump [::1]:{ports['gate']}",
    "ProxyJump gate\nHost gate\nProxyJump outer",
    "ProxyJump gate\nHost gate\nProxyCommand ssh -W %h:%p outer\nHost outer\nProxyJump west",
    f"ProxyJump %r@via-%n\nHost via-east\nPort {ports['gate']}\nProxyJump outer",
    "ProxyCommand ssh -q -W '[%h]:%p' gate 2>/dev/null",
    'ProxyCommand ssh gate -W "%h:%p" -o SetEnv=SHARE=100%%\nHost gate\nProxyJump outer',
    f"ProxyCommand {os.path.abspath('path/ssh')} -W %h:%p gate\nHost gate\nProxyJump outer",
    f"ProxyCommand {SSH} -F ssh_config -W %h:%p gate\nHost gate\nProxyJump outer\nHost outer\nControlMaster no",
    "ProxyCommand ssh -W %h:%p $(echo gate)",
    "ProxyCommand ssh -o ProxyJump=outer -W %h:%p gate",
    "ProxyCommand ssh -J outer -W %h:%p gate\nHost outer\nControlMaster no",
    "ProxyCommand sh -c 'ssh -o ControlMaster=no -W %h:%p gate'",
]


def logins_during(action):
    before = {name: len(server.writers) for name, server in servers.items()}
    action()
    return {name: len(server.writers) - before[name] for name, server in servers.items()}


def run_own_ssh():
    with own_ssh("east"):
        pass


def run_keeper():
    with keeper({"hosts": hosts, "destinations": {"a": destination(A, service, ["east"])}}):
        wait_for_any_route()
        assert echoes(connect(A))
        if offered := set(glob.glob("cm-*")) - sockets:
            failures.append(f"{proxy!r} offers {len(offered)}")
    for name in offered:
        with contextlib.suppress(FileNotFoundError):
            os.remove(name)


failures = []
for proxy, is_open in itertools.product(PROXIES, [False, True]):
    configure("ProxyJump none")
    with own_ssh("outer") if is_open else contextlib.nullcontext():
        configure(proxy, jumpers="east")
        sockets = set(glob.glob("cm-*"))
        own, hop = logins_during(run_own_ssh), logins_during(run_keeper)

        # Another script may take a helper's port by chance, and then the hop is launched again.
        tries = 1 + printed().count("couldn't open its local port")
        if hop != {name: tries * count for name, count in own.items()}:
            failures.append(f"{proxy!r} logs in to {hop}, and not {own}, with {hop_lines()}")
assert not failures, f"{len(failures)} failed:\n" + "\n".join(failures)
