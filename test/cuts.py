#!/usr/bin/env python3
"""Breaks a hop under a download through the real ssh client, and sees that the client can tell."""
import os
import signal

from support.ssh_hops import east_and_inner
from support.world import connect, destination, keeper, launches, listen, loop, wait_for_any_route

DB = int(os.environ["PORT"])
servers, hosts = east_and_inner()


async def send_dump(reader, writer):
    """Only the end of the connection marks the end of the dump. It's sent once it's asked for."""
    writer.write(b"<")
    await reader.readexactly(1)
    writer.write(b">")


service = listen(send_dump)


def download(chain, interrupt):
    """Returns all that the client got, or None if its connection was reset."""
    config = {
        "hosts": hosts,
        "destinations": {"db": destination(DB, service, chain)},
        "timing": {"test_every": 0.1, "probe_timeout": 2},
    }
    with keeper(config):
        wait_for_any_route()
        client = connect(DB)
        first = client.recv(1)
        interrupt(client)
        try:
            return first + client.makefile("rb").read()
        except ConnectionResetError:
            return None


def finish(client, _name):
    client.sendall(b"!")


def kill(_client, name):
    os.kill(launches(name)[-1], signal.SIGKILL)


def terminate(_client, name):
    os.kill(launches(name)[-1], signal.SIGTERM)


def hang_up(_client, name):
    for writer in servers[name].writers:
        loop.call_soon_threadsafe(writer.close)


def freeze(_client, name):
    servers[name].is_frozen = True


# A client sees a clean end just if the service sent one, whichever hop breaks, and however.
failures = []
for chain, victim in [(["east"], "east"), (["east", "inner"], "east"), (["east", "inner"], "inner")]:
    for event in [finish, kill, terminate, hang_up, freeze]:
        got = download(chain, lambda client: event(client, victim))
        servers[victim].is_frozen = False
        if got != (b"<>" if event is finish else None):
            failures.append(f"{event.__name__} {victim} in {chain}: {got}")
assert not failures, "\n".join(failures)
