"""Hosts behind plain proxies and ssh, and an answer under which a hop can be broken."""
import asyncio
import contextlib
import os
import signal

from support.helpers.streams import handler
from support.ssh_world import Host, trust, user_key, write_ssh_config
from support.world import (
    connect, destination, eventually, helper_command, keeper, launches, listen, loop, printed, serve_host,
    wait_for_routes,
)

DB = int(os.environ["PORT"])
HALF = os.urandom(50_000)


class ProxyHost:
    """A host of world.py that can die, and come back at the same port."""

    def __init__(self, name, port):
        self.port, self.writers, self.refuses = port, [], False
        command = helper_command("plain_proxy.py", name, "{listen}", "{host}", "{port}")
        self.entry = {"address": "127.0.0.1", "port": self.port, "command": command}
        self.start()

    async def serve(self, reader, writer):
        self.writers.append(writer)
        if self.refuses:
            await reader.readline()
        else:
            await serve_host(reader, writer)

    def start(self):
        starting = asyncio.start_server(handler(self.serve), "127.0.0.1", self.port)
        self.server = asyncio.run_coroutine_threadsafe(starting, loop).result()

    def die(self):
        async def close_all():
            self.server.close()
            for writer in self.writers:
                writer.close()
        asyncio.run_coroutine_threadsafe(close_all(), loop).result()


async def send_halves(reader, writer):
    """Each half is sent when it's asked for. Only the end of the connection marks the end of the answer."""
    for _ in range(2):
        await reader.readexactly(1)
        writer.write(HALF)


service = listen(send_halves)
east = Host("ann", user_key, ["127.0.0.1"])
east_port = listen(east.serve)
write_ssh_config("Host east\nHostName 127.0.0.1")
trust([(f"[127.0.0.1]:{east_port}", east.key)])
proxies = {name: ProxyHost(name, port) for name, port in zip(["near", "inner"], [DB + 2, DB + 3])}
hosts = {name: each.entry for name, each in proxies.items()}
hosts["east"] = {"address": "east", "port": east_port, "user": "ann"}


@contextlib.contextmanager
def keeper_of(*chains, others={}, **timing):
    timing = {"test_every": 0.1, "first_delay": 0.001, "max_delay": 0.05} | timing
    destinations = {"db": destination(DB, service, *chains)} | others
    with keeper({"hosts": hosts, "destinations": destinations, "timing": timing}):
        wait_for_routes(len(destinations))
        yield


def ending(interrupt):
    """Does this after the first half, and returns how the answer ended."""
    with connect(DB) as client, client.makefile("rb") as answer:
        client.sendall(b"!")
        assert answer.read(len(HALF)) == HALF
        interrupt(client)
        try:
            return "whole" if answer.read() == HALF else "short"
        except ConnectionResetError:
            return "reset"


def finish(client):
    client.sendall(b"!")


def ending_after(event, name):
    """Returns once the chain has been repaired."""
    routes = printed().count(": using ")
    ended = ending(lambda _: event(name))
    eventually("the route is lost", lambda: printed().count(": no route") == routes)
    if name in proxies and not proxies[name].server.is_serving():
        proxies[name].start()
    eventually("db is back", lambda: printed().count(": using ") > routes)
    return ended


def kill(name):
    os.kill(launches(name)[-1], signal.SIGKILL)


def lose_host(name):
    if name in proxies:
        proxies[name].die()
    else:
        for writer in east.writers:
            loop.call_soon_threadsafe(writer.close)
