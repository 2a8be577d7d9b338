#!/usr/bin/env python3
"""Reloads the built keeper under real connections, and watches what it cuts and restarts."""
import contextlib
import os
import signal
import socket
import threading

from support.helpers.streams import carry
from support.world import (
    command, connect, destination, echoes, eventually, free_ports, host, keeper, launches, listen, printed, reload,
    running, save, wait_for_routes,
)

DB, WEB, CACHE, TAKEN = free_ports(12000, 4)


def service(name):
    """It says its name, and then echoes."""
    async def serve(reader, writer):
        writer.write(name.encode())
        await carry(reader, writer)
    return listen(serve)


def call(port, name):
    connection = connect(port)
    assert connection.recv(100) == name.encode()
    return connection


def is_reset(connection):
    try:
        connection.recv(1)
    except ConnectionResetError:
        return True
    return False


def refuses(port):
    try:
        connect(port).close()
    except ConnectionRefusedError:
        return True
    return False


@contextlib.contextmanager
def usual_keeper():
    config = {
        "hosts": {name: host(name) for name in ["east", "west", "inner"]},
        "destinations": {
            "db": destination(DB, service("db"), ["east", "inner"], ["west", "inner"]),
            "web": destination(WEB, service("web"), ["east"]),
        },
    }
    with keeper(config) as process:
        wait_for_routes(2)
        yield process, config, call(DB, "db"), call(WEB, "web")


# A destination is added, and another's chains are swapped.
with usual_keeper() as (_, config, db, web):
    listed = config["destinations"]
    listed["cache"] = destination(CACHE, service("cache"), ["east", "inner"])
    listed["db"]["chains"] = listed["db"]["chains"][::-1]
    assert reload(config) == ["cache: added", "db: changed"]
    assert echoes(call(CACHE, "cache")) and reload(config) == []
    assert echoes(db) and echoes(web) and len(launches()) == len(running()) == 2

# A host is changed. Its old helper hangs, so the new one has to wait until that's killed.
with usual_keeper() as (_, config, db, web):
    os.kill(launches("inner")[0], signal.SIGSTOP)
    config["hosts"]["inner"]["user"] = "ann"
    assert reload(config) == ["db: changed"] and is_reset(db)
    eventually("inner is launched again", lambda: len(launches("inner")) == 2)
    assert running("inner") == launches("inner")[1:]
    assert echoes(call(DB, "db")) and echoes(web) and len(launches("east")) == 1
    assert "retry" not in printed()

# A destination is renamed and the ports are swapped, while both are called without a pause.
with usual_keeper() as (_, config, db, web):
    done, refused = threading.Event(), []

    def keep_calling():
        while not done.wait(0.002):
            with contextlib.suppress(ConnectionResetError):
                refused.extend(port for port in [DB, WEB] if refuses(port))

    caller = threading.Thread(target=keep_calling, daemon=True)
    caller.start()
    listed = config["destinations"]
    listed["pg"] = listed.pop("db")
    listed["pg"]["local_port"], listed["web"]["local_port"] = WEB, DB
    assert reload(config) == ["db: removed", "pg: added", "web: changed"]
    assert echoes(call(DB, "web")) and echoes(call(WEB, "db"))
    done.set()
    caller.join()
    assert refused == [] and is_reset(db) and echoes(web) and len(launches()) == len(running()) == 2

# A new port is taken, so nothing changes. Without it, the dropped port and hop close.
with usual_keeper() as (process, config, db, web), socket.create_server(("127.0.0.1", TAKEN)):
    listed = config["destinations"]
    listed["cache"] = {**listed.pop("db"), "local_port": TAKEN}
    save(config)
    code, lines, error = command("reload", "tunnels.json")
    assert (code, lines) == (2, []) and f"cache: can't listen on port {TAKEN}" in error
    assert echoes(call(DB, "db")) and echoes(db) and echoes(web) and "reloaded" not in printed()

    del listed["cache"]
    assert reload(config) == ["db: removed"] and refuses(DB) and is_reset(db)
    eventually("inner has closed", lambda: running() == launches("east"))

    # A connection outlives the port that it came by.
    listed["web"]["local_port"] = CACHE
    assert reload(config) == ["web: changed"] and refuses(WEB)
    assert echoes(web) and echoes(call(CACHE, "web"))

    process.kill()
    process.wait()
    assert command("reload", "tunnels.json") == (1, [], "tunnel-keeper: no keeper is running tunnels.json\n")

with usual_keeper() as (_, config, _, _):
    assert reload(config) == []
