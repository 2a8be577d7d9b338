"""A host's own helper that does with its port whatever the file `order-LISTEN` says: fickle.py NAME LISTEN.

It grants every request, and echoes one byte. It notes its port in the file `launches`.
"""
import contextlib
import os
import socket
import sys
import threading
import time

from socks import GRANTED, reply, take_request
from streams import serve_one

name, port = sys.argv[1], int(sys.argv[2])


async def answer(reader, writer):
    await take_request(reader, writer)
    writer.write(reply(GRANTED))
    writer.write(await reader.read(1))


def listen():
    server = socket.create_server(("127.0.0.1", port), reuse_port=True)

    def serve():
        with contextlib.suppress(OSError):
            while True:
                threading.Thread(target=serve_one, args=[answer, server.accept()[0]]).start()

    threading.Thread(target=serve).start()
    return server


server = listen()
with open("launches", "a") as file:
    file.write(f"{name} {port}\n")
while not os.path.exists(f"order-{port}"):
    time.sleep(0.02)
order = open(f"order-{port}").read()
if order != "share":
    server.shutdown(socket.SHUT_RDWR)
if order != "share" and order != "shut":
    server.close()
if order in ("child", "orphan") and os.fork() != 0:
    time.sleep(60)
if order == "orphan" and os.fork() != 0:
    os._exit(0)
if order in ("reopen", "child", "orphan"):
    server = listen()
os.remove(f"order-{port}")
time.sleep(60)
