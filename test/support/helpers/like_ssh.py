"""A stand-in for ssh: like_ssh.py NAME LISTEN HOST PORT.

It offers SOCKS5 on LISTEN, and passes each request to the host of world.py at HOST:PORT. It exits
when its first connection to that host ends, as ssh does. It notes its start in the file `launches`.
"""
import asyncio
import os
import sys

from streams import handler, join


async def main(name, listen, host, port):
    with open("launches", "a") as launches:
        launches.write(f"{name} {os.getpid()}\n")

    async def serve(reader, writer):
        await reader.readexactly(3)
        writer.write(b"\5\0")
        address = await reader.readexactly((await reader.readexactly(5))[4])
        target_port = int.from_bytes(await reader.readexactly(2), "big")
        far = await asyncio.open_connection(host, port)
        far[1].write(b"%s %d\n" % (address, target_port))
        await far[0].readexactly(1)
        writer.write(b"\5\0\0\1" + bytes(6))
        await join((reader, writer), far)

    uplink, request = await asyncio.open_connection(host, port)
    request.write(b"session\n")
    await uplink.readexactly(1)
    await asyncio.start_server(handler(serve), "127.0.0.1", listen, backlog=128)
    await uplink.read()
    os._exit(255)


asyncio.run(main(*sys.argv[1:]))
