"""A plain SOCKS5 proxy: plain_proxy.py NAME LISTEN HOST PORT.

It calls the host of world.py at HOST:PORT anew for each request, and reports a general failure if it
can't. It closes a client's connection when the far one ends, however that ends. After SIGTERM it
closes them all, and goes on taking requests for the 0.2 s until it exits.
"""
import asyncio
import contextlib
import os
import signal
import sys

from streams import carry, handler


async def main(name, listen, host, port):
    with open("launches", "a") as launches:
        launches.write(f"{name} {os.getpid()}\n")
    loop, clients = asyncio.get_running_loop(), set()

    async def serve(reader, writer):
        await reader.readexactly(3)
        writer.write(b"\5\0")
        address = await reader.readexactly((await reader.readexactly(5))[4])
        target_port = int.from_bytes(await reader.readexactly(2), "big")
        try:
            far_reader, far_writer = await asyncio.open_connection(host, port)
            far_writer.write(b"%s %d\n" % (address, target_port))
            reply = 0 if await far_reader.read(1) else 5
        except OSError:
            reply = 1
        writer.write(bytes([5, reply, 0, 1]) + bytes(6))
        if reply == 0:
            clients.add(writer)
            sending = asyncio.create_task(carry_request(reader, far_writer))
            with contextlib.closing(far_writer):
                await carry(far_reader, writer)
            sending.cancel()

    async def carry_request(reader, writer):
        with contextlib.suppress(OSError):
            await carry(reader, writer)

    def stop():
        for writer in clients:
            writer.close()
        loop.call_later(0.2, os._exit, 0)

    loop.add_signal_handler(signal.SIGTERM, stop)
    server = await asyncio.start_server(handler(serve), "127.0.0.1", listen)
    await server.serve_forever()


asyncio.run(main(*sys.argv[1:]))
