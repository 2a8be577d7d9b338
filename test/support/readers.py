"""Clients that are slow to read a download, or give it up."""
import functools
import os
import time

from support.links import sending_service
from support.transfers import check_transfers
from support.world import connect


def read_until(client, deadline, bytes_per_second=None):
    got = bytearray()
    while time.monotonic() < deadline and (data := client.recv(2000 if bytes_per_second else 1 << 16)):
        got += data
        if bytes_per_second:
            time.sleep(len(data) / bytes_per_second)
    return got


# Each of these reads from a client that has just asked for a download. It returns all that it got,
# or None if it hung up.
def reads_slowly(bytes_per_second, until):
    def read(client):
        return read_until(client, time.monotonic() + until, bytes_per_second) + client.makefile("rb").read()
    return read


def pauses(after, until):
    def read(client):
        began = time.monotonic()
        got = read_until(client, began + after)
        time.sleep(max(began + until - time.monotonic(), 0))
        return got + client.makefile("rb").read()
    return read


def hangs_up(after):
    def read(client):
        client.recv(10)
        read_until(client, time.monotonic() + after)
    return read


def check_downloads(cases, size, **options):
    """A case is a link's speed, the hops beyond it and a reader. The options are those of check_transfers."""
    content = os.urandom(size)
    dump = sending_service(content)

    def download(reader, port):
        with connect(port) as client:
            client.sendall(b"!")
            try:
                return reader(client) in (content, None)
            except ConnectionError:
                return False

    transfers = [(speed, beyond, dump, functools.partial(download, reader)) for speed, beyond, reader in cases]
    check_transfers(transfers, idle_behind=[[]], with_idle_clients=True, **options)
