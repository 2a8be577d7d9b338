#!/usr/bin/env python3
"""Sees that the built program finds the keeper of a file by any path, and no other keeper."""
import contextlib
import json
import os
import signal
import subprocess
import time

from support.world import command, connect, destination, echo_service, echoes, free_ports, host, save, stop

PORTS = free_ports(12500, 3)
east, service = host("east"), echo_service()
open("launches", "w").close()
NOTHING_NEW = (0, ["reloaded"], "")


def config(port):
    return {"hosts": {"east": east}, "destinations": {"db": destination(port, service, ["east"])}}


@contextlib.contextmanager
def running_on(port, path, source=b"", **options):
    words = [os.environ["PROGRAM"], "run", path]
    process = subprocess.Popen(words, stdin=subprocess.PIPE, stdout=subprocess.PIPE, **options)
    try:
        process.stdin.write(source)
        process.stdin.close()
        assert b"trying" in process.stdout.readline() and echoes(connect(port))
        yield process
    finally:
        process.send_signal(signal.SIGCONT)
        stop(process)


def is_refused(path):
    code, _, error = command("run", path)
    return code == 2 and "a keeper is already running" in error


# Every path finds it, whatever the environment, and after the file has been replaced.
deep = os.path.join(*["a-folder-with-a-long-name"] * 8)
os.makedirs(deep)
real = os.path.join(deep, "tunnels.json")
save(config(PORTS[0]), real)
os.symlink(real, "link.json")
os.symlink(deep, "folder")
with running_on(PORTS[0], "link.json", env={"PATH": os.environ["PATH"], "TMPDIR": "/missing"}):
    save(config(PORTS[1]), real)
    os.link(real, "hard.json")
    paths = [real, os.path.abspath(real), "link.json", "folder/tunnels.json", "hard.json"]
    assert all(is_refused(path) for path in paths)
    assert command("reload", "tunnels.json", cwd=deep) == (0, ["db: changed", "reloaded"], "")
    assert all(command("reload", path) == NOTHING_NEW for path in paths)

    # A hard link to the old file is another file now. The keeper's own path is its file, even once
    # an editor has put a file in place of the link.
    save(config(PORTS[1]), real)
    assert command("reload", "hard.json") == (1, [], "tunnel-keeper: no keeper is running hard.json\n")
    save(config(PORTS[0]), "link.json")
    assert command("reload", "link.json") == (0, ["db: changed", "reloaded"], "")

# A folder's name needn't be text, and a config needn't be a file.
os.mkdir(b"\xff")
os.symlink(b"\xff", "odd")
save(config(PORTS[0]), "odd/tunnels.json")
piped = [json.dumps(config(port)).encode() for port in PORTS]
with running_on(PORTS[0], "odd/tunnels.json"), running_on(PORTS[1], "/dev/stdin", piped[1]):
    with running_on(PORTS[2], "/dev/stdin", piped[2]):
        save(config(PORTS[0]), "odd/tunnels.json")
        assert command("reload", "odd/tunnels.json") == NOTHING_NEW

# A keeper that's suspended isn't taken for a missing one, and stands in no other's way.
save(config(PORTS[0]), "first.json")
save(config(PORTS[1]), "second.json")
with running_on(PORTS[0], "first.json") as first:
    first.send_signal(signal.SIGSTOP)
    assert command("reload", "second.json") == (1, [], "tunnel-keeper: no keeper is running second.json\n")
    with running_on(PORTS[1], "second.json"):
        assert command("reload", "second.json") == NOTHING_NEW

    save(config(PORTS[2]), "first.json")
    assert is_refused("first.json")
    began = time.monotonic()
    code, lines, error = command("reload", "first.json")
    assert (code, lines) == (1, []) and "hasn't answered in 10s" in error
    assert 10 <= time.monotonic() - began < 20

    # One that's interrupted doesn't say that there's no keeper.
    asking = subprocess.Popen([os.environ["PROGRAM"], "reload", "first.json"], stderr=subprocess.PIPE)
    time.sleep(0.5)
    asking.terminate()
    assert asking.communicate(timeout=10)[1] == b"" and asking.returncode == -signal.SIGTERM

    # Neither of those is taken up afterward.
    first.send_signal(signal.SIGCONT)
    assert echoes(connect(PORTS[0]))
    assert command("reload", "first.json") == (0, ["db: changed", "reloaded"], "")
