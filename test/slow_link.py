#!/usr/bin/env python3
"""Fills a slow link with a transfer through the real ssh client, and sees that no hop is blamed."""
import asyncio
import os

from ssh_world import *

DOWNLOAD = int(os.environ["PORT"])
UPLOAD = DOWNLOAD + 1
IDLE = DOWNLOAD + 2

# ssh lets a connection have 2 MB on the way, and a probe waits behind that for twice its time.
BYTES_PER_SECOND = 500_000
PROBE_TIMEOUT = 2
CONTENT = os.urandom(5_000_000)

east, inner = Host("ann", user_key, ["127.0.0.1", "inner"]), Host("ann", user_key, ["127.0.0.1"])
east_port, inner_port = listen(east.serve), listen(inner.serve)


async def carry_slowly(reader, writer):
    while data := await reader.read(1 << 14):
        writer.write(data)
        await asyncio.sleep(len(data) / BYTES_PER_SECOND)


async def serve_link(reader, writer):
    far_reader, far_writer = await asyncio.open_connection("127.0.0.1", east_port)
    await asyncio.gather(carry_slowly(reader, far_writer), carry_slowly(far_reader, writer))


async def send_content(reader, writer):
    await reader.readexactly(1)  # The keeper's tests send nothing, and get nothing.
    writer.write(CONTENT)
    await writer.drain()


async def take_content(reader, writer):
    if await reader.readexactly(len(CONTENT)) == CONTENT:
        writer.write(b"ok")


def exchange(port, request):
    connection = connect(port)
    connection.sendall(request)
    return connection.makefile("rb").read()


link_port = listen(serve_link)
write_ssh_config("")
trust([(f"[127.0.0.1]:{link_port}", east.key), (f"[inner]:{inner_port}", inner.key)])
config = {
    "hosts": {
        "east": {"address": "127.0.0.1", "port": link_port, "user": "ann"},
        "inner": {"address": "inner", "port": inner_port, "user": "ann"},
    },
    "destinations": {
        "download": destination(DOWNLOAD, listen(send_content), ["east"]),
        "upload": destination(UPLOAD, listen(take_content), ["east", "inner"]),
        "idle": destination(IDLE, echo_service(), ["east", "inner"]),
    },
    "timing": {"test_every": 0.5, "probe_timeout": PROBE_TIMEOUT},
}

with keeper(config) as process:
    eventually("all have routes", lambda: printed().count(": using ") == 3)
    settled = printed()
    assert exchange(UPLOAD, CONTENT) == b"ok", "the upload was cut"
    assert exchange(DOWNLOAD, b"!") == CONTENT, "the download was cut"
    assert printed() == settled and len(launches()) == 2
    process.terminate()
    process.wait(10)
