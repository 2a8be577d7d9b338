"""A plain SOCKS5 proxy: plain_proxy.py NAME LISTEN HOST PORT.

It calls the host of world.py at HOST:PORT anew for each request, and reports a general failure if it
can't. It closes a client's connection when the far one ends, however that ends. After SIGTERM it
closes them all, and goes on taking requests for the 0.2 s until it exits.
"""
import asyncio
import contextlib
import os
import signal
import sys

from socks import GENERAL_FAILURE, GRANTED, REFUSED, reply, take_request
from streams import carry, handler


async def main(name, listen, host, port):
    with open("launches", "a") as launches:
        launches.write(f"{name} {os.getpid()}\n")
    loop, clients = asyncio.get_running_loop(), set()

    async def serve(reader, writer):
        address, target_port = await take_request(reader, writer)
        try:
            far_reader, far_writer = await asyncio.open_connection(host, port)
            far_writer.write(f"{address} {target_port}\n".encode())
            code = GRANTED if await far_reader.read(1) else REFUSED
        except OSError:
            code = GENERAL_FAILURE
        writer.write(reply(code))
        if code == GRANTED:
            clients.add(writer)
            sending = asyncio.create_task(carry_request(reader, far_writer))
            with contextlib.closing(far_writer):
                await carry(far_reader, writer)
            sending.cancel()

    async def carry_request(reader, writer):
        with contextlib.suppress(OSError):
            await carry(reader, writer)

    def stop():
        for writer in clients:
            writer.close()
        loop.call_later(0.2, os._exit, 0)

    loop.add_signal_handler(signal.SIGTERM, stop)
    server = await asyncio.start_server(handler(serve), "127.0.0.1", listen)
    await server.serve_forever()


asyncio.run(main(*sys.argv[1:]))
