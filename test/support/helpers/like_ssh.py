"""A stand-in for ssh: like_ssh.py NAME LISTEN HOST PORT.

It offers SOCKS5 on LISTEN, and passes each request to the host of world.py at HOST:PORT. It exits
when its first connection to that host ends, as ssh does. It notes its start in the file `launches`.
"""
import asyncio
import os
import sys

from socks import GRANTED, reply, take_request
from streams import handler, join


async def main(name, listen, host, port):
    with open("launches", "a") as launches:
        launches.write(f"{name} {os.getpid()}\n")

    async def serve(reader, writer):
        address, target_port = await take_request(reader, writer)
        far = await asyncio.open_connection(host, port)
        far[1].write(f"{address} {target_port}\n".encode())
        await far[0].readexactly(1)
        writer.write(reply(GRANTED))
        await join((reader, writer), far)

    uplink, request = await asyncio.open_connection(host, port)
    request.write(b"session\n")
    await uplink.readexactly(1)
    await asyncio.start_server(handler(serve), "127.0.0.1", listen, backlog=128)
    await uplink.read()
    os._exit(255)


asyncio.run(main(*sys.argv[1:]))
