#!/usr/bin/env python3
"""Stands in for ssh in README.md's example: pretend_ssh.py NAME LISTEN.

It offers SOCKS5 on LISTEN, and makes each connection from this machine, since there's no real host. It
exits if the file tmp/NAME.down exists, as ssh would if that host went down.
"""
import asyncio
import os
import sys

sys.path.insert(0, os.path.join(os.path.dirname(os.path.realpath(__file__)), "..", "test"))
from support.helpers.socks import GRANTED, reply, take_request
from support.helpers.streams import handler, join


async def serve(reader, writer):
    far = await asyncio.open_connection(*await take_request(reader, writer))
    writer.write(reply(GRANTED))
    await join((reader, writer), far)


async def main(name, listen):
    if not os.path.exists(f"tmp/{name}.down"):
        await asyncio.start_server(handler(serve), "127.0.0.1", listen)
    while not os.path.exists(f"tmp/{name}.down"):
        await asyncio.sleep(0.1)
    os._exit(255)


asyncio.run(main(*sys.argv[1:]))
