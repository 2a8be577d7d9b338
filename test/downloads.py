#!/usr/bin/env python3
"""Reads downloads slowly, pauses them and cancels them on slow links, and sees that no hop is blamed."""
from support.readers import check_downloads, hangs_up, pauses, reads_slowly

# ssh lets a connection have 2 MB on the way, and a probe waits behind that for 5 s.
READERS = [reads_slowly(20_000, until=12), pauses(after=2, until=12), hangs_up(after=2), hangs_up(after=0)]
check_downloads(
    [(400_000, beyond, reader) for beyond in [[], ["own"]] for reader in READERS],
    size=6_000_000,
    timing={"test_every": 0.5, "probe_timeout": 2},
    first_port=9500,
    seconds_to_settle=4,
)
