"""Hosts and services on the loopback address, and a keeper that's run against them."""
import asyncio
import contextlib
import itertools
import json
import os
import socket
import subprocess
import sys
import threading
import time

from support.helpers.streams import carry, handler, join

HELPERS = os.path.join(os.path.dirname(os.path.abspath(__file__)), "helpers")

loop = asyncio.new_event_loop()
threading.Thread(target=loop.run_forever, daemon=True).start()


def listen(serve):
    starting = asyncio.start_server(handler(serve), "127.0.0.1", 0, backlog=4096)
    server = asyncio.run_coroutine_threadsafe(starting, loop).result()
    return server.sockets[0].getsockname()[1]


def serve_on(listener, serve):
    """Returns the server, which has to be closed in the loop's own thread."""
    starting = asyncio.start_server(handler(serve), sock=listener)
    return asyncio.run_coroutine_threadsafe(starting, loop).result()


async def serve_host(reader, writer):
    words = (await reader.readline()).decode().split()
    if words == ["session"]:
        writer.write(b"+")
        await reader.read()
    elif words:
        far = await asyncio.open_connection(*words)
        writer.write(b"+")
        await join((reader, writer), far)


def helper_command(program, *arguments):
    """A host's `command` that runs one of the programs in helpers/."""
    return [sys.executable, "-B", os.path.join(HELPERS, program), *arguments]


def host(name):
    """Starts a host, and returns its entry for the config."""
    words = helper_command("like_ssh.py", name, "{listen}", "{host}", "{port}")
    return {"address": "127.0.0.1", "port": listen(serve_host), "command": words}


async def serve_names(reader, writer):
    """A host from which every name is a service that says that name, and then echoes."""
    words = (await reader.readline()).split()
    writer.write(b"+" if words == [b"session"] else b"+" + b"".join(words[:1]))
    await carry(reader, writer)


def echo_service():
    return listen(carry)


def destination(local_port, service_port, *chains):
    return {"local_port": local_port, "address": "127.0.0.1", "port": service_port, "chains": chains}


def is_free(port):
    with socket.socket() as probe:
        probe.setsockopt(socket.SOL_SOCKET, socket.SO_REUSEADDR, 1)
        try:
            probe.bind(("127.0.0.1", port))
        except OSError:
            return False
    return True


def free_ports(first, count):
    """For a script that needs many. Each has its own `first`, below the ports that the system hands out."""
    ports = (p for p in itertools.count(first) if abs(p - int(os.environ["PORT"])) > 200 and is_free(p))
    return list(itertools.islice(ports, count))


def skip(reason):
    with open(os.environ["SKIP_FILE"], "w") as file:
        file.write(reason)
    sys.exit(0)


def skip_unless_holders_show():
    if not os.path.exists("/proc/net/tcp") or "ino:" not in open("/proc/self/fdinfo/1").read():
        skip("this system doesn't show who holds a port")


def eventually(what, holds, seconds=30):
    deadline = time.monotonic() + seconds
    while not holds():
        assert time.monotonic() < deadline, f"timed out waiting until {what}"
        time.sleep(0.02)


def launches(name=None):
    """The process ids of the helpers so far, or of those with this name."""
    with open("launches") as file:
        return [int(pid) for each, pid in map(str.split, file) if name in (None, each)]


def running(name=None):
    return [pid for pid in launches(name) if os.path.exists(f"/proc/{pid}")]


def printed():
    with open("log") as file:
        return file.read()


def wait_for_routes(count, seconds=30):
    """Waits until the keeper has printed just this many routes, since it started."""
    eventually(f"{count} routes have been printed", lambda: printed().count(": using ") == count, seconds)


def wait_for_any_route():
    eventually("a route has been printed", lambda: ": using " in printed())


def connect(port):
    return socket.create_connection(("127.0.0.1", port), timeout=60)


def echoes(connection):
    connection.sendall(b"!")
    return connection.recv(1) == b"!"


def reaches(port, name):
    with connect(port) as connection:
        return connection.recv(100) == name.encode()


def prepare(config):
    with open("tunnels.json", "w") as file:
        json.dump(config, file)
    open("launches", "w").close()


def check(config):
    """Runs the check command, and returns its exit code and its lines."""
    prepare(config)
    checked = subprocess.run([os.environ["PROGRAM"], "check", "tunnels.json"], stdout=subprocess.PIPE, timeout=60)
    return checked.returncode, checked.stdout.decode().splitlines()


def save(config, path="tunnels.json"):
    """Replaces the file, as an editor does."""
    with open("draft", "w") as file:
        json.dump(config, file)
    os.replace("draft", path)


def command(*words, **options):
    """Runs the program to its end, and returns its exit code, its lines and its standard error."""
    ended = subprocess.run([os.environ["PROGRAM"], *words], capture_output=True, timeout=60, **options)
    return ended.returncode, ended.stdout.decode().splitlines(), ended.stderr.decode(errors="replace")


def reload(config):
    """Returns the lines of a reload that has to succeed, without the last."""
    save(config)
    code, lines, error = command("reload", "tunnels.json")
    assert (code, lines[-1:], error) == (0, ["reloaded"], ""), (code, lines, error)
    return lines[:-1]


def stop(process):
    """Stops a keeper as its user would, and returns its exit code."""
    process.terminate()
    return process.wait(10)


@contextlib.contextmanager
def keeper(config, wrapper=()):
    """Runs a keeper for the length of the block. It then has to stop when it's asked to."""
    prepare(config)
    with open("log", "w") as log:
        process = subprocess.Popen([*wrapper, os.environ["PROGRAM"], "run", "tunnels.json"], stdout=log)
    try:
        yield process
        stop(process)
    except BaseException:
        print(printed()[-4000:])
        raise
    finally:
        process.kill()
        process.wait()
