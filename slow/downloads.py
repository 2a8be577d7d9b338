#!/usr/bin/env python3
"""Reads 20 MB slowly, pauses it and cancels it at 1 Mbit/s, with the default timing. It takes four minutes.

Run it in an empty folder, with PROGRAM and PORT set.
"""
import os
import sys

sys.path.insert(0, os.path.join(os.path.dirname(os.path.abspath(__file__)), "..", "test"))
from support.readers import check_downloads, hangs_up, pauses, reads_slowly

MEGABIT = 125_000
READERS = [reads_slowly(20_000, until=60), pauses(after=8, until=60), hangs_up(after=8), hangs_up(after=0)]
cases = [(MEGABIT, beyond, reader) for beyond in [[], ["ssh"], ["own"]] for reader in READERS]
cases.append((2 * MEGABIT, [], pauses(after=8, until=60)))
check_downloads(cases, size=20_000_000, timing={}, first_port=9600, seconds_to_settle=15)
