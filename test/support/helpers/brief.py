"""A host's own helper that takes one caller at a time, and hangs up after its reply."""
import argparse
import json
import os
import signal
import socket
import sys
import threading

from socks import GRANTED, reply, take_request
from streams import serve_one

parser = argparse.ArgumentParser()
parser.add_argument("listen", type=int)
parser.add_argument("--replies", type=json.loads, default={}, help="the code for each ADDRESS:PORT, as JSON")
parser.add_argument("--otherwise", type=int, default=GRANTED, help="the code for any other")
parser.add_argument("--share-port", action="store_true")
parser.add_argument("--linger", action="store_true", help="go on for 0.2 s after SIGTERM")
parser.add_argument("--complain", help="print this line first")
options = parser.parse_args()


async def answer(reader, writer):
    address, port = await take_request(reader, writer)
    writer.write(reply(options.replies.get(f"{address}:{port}", options.otherwise)))


if options.complain:
    print(options.complain, file=sys.stderr, flush=True)
if options.linger:
    signal.signal(signal.SIGTERM, lambda *_: threading.Timer(0.2, os._exit, [0]).start())
server = socket.create_server(("127.0.0.1", options.listen), reuse_port=options.share_port)
while True:
    serve_one(answer, server.accept()[0])
