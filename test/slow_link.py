#!/usr/bin/env python3
"""Fills slow links with transfers through the real ssh client, and sees that no hop is blamed."""
import os

from support.links import exchange, sending_service, taking_service
from support.transfers import check_transfers

# ssh lets a connection have 2 MB on the way, and a probe waits behind that for twice its time.
BYTES_PER_SECOND = 500_000
PROBE_TIMEOUT = 2
CONTENT = os.urandom(5_000_000)

UPLOAD = (taking_service(CONTENT), lambda port: exchange(port, CONTENT) == b"ok")
DOWNLOAD = (sending_service(CONTENT), lambda port: exchange(port, b"!") == CONTENT)
check_transfers(
    [(BYTES_PER_SECOND, beyond, *transfer) for transfer in [UPLOAD, DOWNLOAD] for beyond in [[], ["ssh"], ["own"]]],
    idle_behind=[["ssh"], ["own"]],
    timing={"test_every": 0.5, "probe_timeout": PROBE_TIMEOUT},
    first_port=9200,
    seconds_to_settle=2 * PROBE_TIMEOUT,
)
