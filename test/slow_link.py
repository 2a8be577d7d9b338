#!/usr/bin/env python3
"""Fills a slow link with a transfer through the real ssh client, and sees that no hop is blamed."""
import os

from links import *

DOWNLOAD = int(os.environ["PORT"])
UPLOAD = DOWNLOAD + 1
IDLE = DOWNLOAD + 2

# ssh lets a connection have 2 MB on the way, and a probe waits behind that for twice its time.
BYTES_PER_SECOND = 500_000
PROBE_TIMEOUT = 2
CONTENT = os.urandom(5_000_000)

east, inner = Host("ann", user_key, ["127.0.0.1", "inner"]), Host("ann", user_key, ["127.0.0.1"])
east_port, inner_port = listen(east.serve), listen(inner.serve)
link_port = slow_link(east_port, BYTES_PER_SECOND)
write_ssh_config("")
trust([(f"[127.0.0.1]:{link_port}", east.key), (f"[inner]:{inner_port}", inner.key)])
config = {
    "hosts": {
        "east": {"address": "127.0.0.1", "port": link_port, "user": "ann"},
        "inner": {"address": "inner", "port": inner_port, "user": "ann"},
    },
    "destinations": {
        "download": destination(DOWNLOAD, sending_service(CONTENT), ["east"]),
        "upload": destination(UPLOAD, taking_service(CONTENT), ["east", "inner"]),
        "idle": destination(IDLE, echo_service(), ["east", "inner"]),
    },
    "timing": {"test_every": 0.5, "probe_timeout": PROBE_TIMEOUT},
}

with keeper(config) as process:
    eventually("all have routes", lambda: printed().count(": using ") == 3)
    settled = printed()
    assert exchange(UPLOAD, CONTENT) == b"ok", "the upload was cut"
    assert exchange(DOWNLOAD, b"!") == CONTENT, "the download was cut"
    assert printed() == settled and len(launches()) == 2
    process.terminate()
    process.wait(10)
