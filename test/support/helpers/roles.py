"""A host's own helper that misbehaves: roles.py ROLE LISTEN HOST PORT. It carries no data.

`lets_go` and `reopens` close their port when a `takes` or a `waits` starts behind them.
"""
import os
import socket
import sys
import threading
import time
role, port = sys.argv[1], int(sys.argv[2])
silent = threading.Event()

def answer(client):
    try:
        with client, client.makefile("rb") as asked:
            asked.read(3)
            client.sendall(bytes([5, 0]))
            address = asked.read(asked.read(5)[4])
            number = int.from_bytes(asked.read(2), "big")
            if role == "falls_silent" and address == b"db.internal":
                silent.set()
            if silent.is_set():
                time.sleep(20)
            client.sendall(bytes([5, 5 if role == "refuses" else 0, 0, 1, 0, 0, 0, 0, 0, 0]))
            if role == "tells":
                client.sendall(b"%s:%d\n" % (address, number))
            asked.read()
    except (OSError, IndexError):
        pass

def serve(server, until=lambda: False):
    server.settimeout(0.02)
    with server:
        while not until():
            try:
                threading.Thread(target=answer, args=[server.accept()[0]], daemon=True).start()
            except socket.timeout:
                pass

def listen(number):
    return socket.create_server(("127.0.0.1", number))

def note(name, text=""):
    with open(name, "w") as file:
        file.write(text)

if role in ("lets_go", "reopens"):
    note("port", str(port))
    serve(listen(port), lambda: os.path.exists(f"asked.{port}"))
    if role == "reopens" and os.fork() == 0:
        server = listen(port)
        note(f"done.{port}")
        serve(server)
    if role == "lets_go":
        note(f"done.{port}")
    time.sleep(20)
elif role in ("takes", "waits"):
    time.sleep(0.5)
    other = int(open("port").read())
    note(f"asked.{other}")
    while not os.path.exists(f"done.{other}"):
        time.sleep(0.005)
    if role == "takes":
        threading.Thread(target=serve, args=[listen(other)], daemon=True).start()
    serve(listen(port))
elif role == "asks":
    print(socket.create_connection((sys.argv[3], int(sys.argv[4]))).makefile().readline(), end="")
    sys.exit(3)
else:
    serve(listen(port))
