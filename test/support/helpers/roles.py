"""A host's own helper that misbehaves: roles.py ROLE LISTEN HOST PORT. It carries no data.

`lets_go` and `reopens` close their port when a `takes` or a `waits` starts behind them.
"""
import asyncio
import os
import socket
import sys
import threading
import time

from socks import GRANTED, REFUSED, reply, take_request
from streams import serve_one

role, port = sys.argv[1], int(sys.argv[2])
silent = threading.Event()


async def answer(reader, writer):
    address, number = await take_request(reader, writer)
    if role == "falls_silent" and address == "db.internal":
        silent.set()
    if silent.is_set():
        await asyncio.sleep(20)
    writer.write(reply(REFUSED if role == "refuses" else GRANTED))
    if role == "tells":
        writer.write(f"{address}:{number}\n".encode())
    await reader.read()


def serve(server, until=lambda: False):
    server.settimeout(0.02)
    with server:
        while not until():
            try:
                threading.Thread(target=serve_one, args=[answer, server.accept()[0]], daemon=True).start()
            except socket.timeout:
                pass


def listen(number):
    return socket.create_server(("127.0.0.1", number))


def note(name, text=""):
    with open(name, "w") as file:
        file.write(text)


if role in ("lets_go", "reopens"):
    note("port", str(port))
    serve(listen(port), lambda: os.path.exists(f"asked.{port}"))
    if role == "reopens" and os.fork() == 0:
        server = listen(port)
        note(f"done.{port}")
        serve(server)
    if role == "lets_go":
        note(f"done.{port}")
    time.sleep(20)
elif role in ("takes", "waits"):
    time.sleep(0.5)
    other = int(open("port").read())
    note(f"asked.{other}")
    while not os.path.exists(f"done.{other}"):
        time.sleep(0.005)
    if role == "takes":
        threading.Thread(target=serve, args=[listen(other)], daemon=True).start()
    serve(listen(port))
elif role == "asks":
    print(socket.create_connection((sys.argv[3], int(sys.argv[4]))).makefile().readline(), end="")
    sys.exit(3)
else:
    serve(listen(port))
