#!/usr/bin/env python3
"""Sees what `check` prints for each way that a chain of hosts' own helpers can fare."""
import json

from support.helpers.socks import GENERAL_FAILURE, GRANTED, REFUSED
from support.world import check, destination, helper_command

DB, WEB = "db.internal:5432", "web.internal:8080"


def granting(*addresses, otherwise=REFUSED):
    replies = json.dumps(dict.fromkeys(addresses, GRANTED))
    return helper_command("brief.py", "{listen}", "--replies", replies, "--otherwise", str(otherwise))


def only_once(name, words):
    return ["sh", "-c", f'mkdir {name}.once || exit 9; exec "$@"', "sh", *words]


def hosts_with(**commands):
    return {name: {"address": f"{name}.example.com", "command": words} for name, words in commands.items()}


def db_by(*chains, address="db.internal", local_port=15432):
    return {"db": destination(local_port, 5432, *chains) | {"address": address}}


# Shared hops are launched once, and the chains are listed in the config's order.
hosts = hosts_with(east=only_once("east", granting(DB, WEB)), inner=only_once("inner", granting(DB)))
web = {"address": "web.internal", "port": 8080, "chains": [["east"], ["east", "inner"]]}
assert check({"hosts": hosts, "destinations": {"web": web} | db_by(["east", "inner"], ["east"])}) == (1, [
    f"web: east > {WEB}: works",
    f"web: east > inner > {WEB}: every hop works, but the destination can't be reached",
    f"db: east > inner > {DB}: works",
    f"db: east > {DB}: works",
])

# One host that's reached in two ways is two hops, and the later one is given its door.
hosts = hosts_with(east=granting(DB), inner=["sh", "-c", 'echo "to $1"; exit 4', "sh", "{host}"])
assert check({"hosts": hosts, "destinations": db_by(["inner"], ["east", "inner"], ["east"])}) == (1, [
    f"db: inner > {DB}: hop inner exited with code 4 (to inner.example.com)",
    f"db: east > inner > {DB}: hop east > inner exited with code 4 (to 127.0.0.1)",
    f"db: east > {DB}: works",
])

# A helper that reports every refusal as a general failure only comes up with a `probe` that it can reach.
words = granting(DB, "10.0.0.1:53", otherwise=GENERAL_FAILURE)
hosts = hosts_with(east=words, west=words)
hosts["east"]["probe"] = {"address": "10.0.0.1", "port": 53}
assert check({"hosts": hosts, "destinations": db_by(["east"], ["west"]), "timing": {"start_timeout": 4}}) == (1, [
    f"db: east > {DB}: works",
    f"db: west > {DB}: hop west didn't come up in time",
])

# An IPv6 address is printed in brackets, and asked for without them.
hosts = hosts_with(east=granting("fd00::5:5432"))
assert check({"hosts": hosts, "destinations": db_by(["east"], address="fd00::5", local_port=None)}) == (0, [
    "db: east > [fd00::5]:5432: works",
])

# A helper that ends says how, with its last line made safe to print.
hosts = hosts_with(
    east=["sh", "-c", "kill -9 $$"],
    west=["./no-such-helper"],
    north=["sh", "-c", r"printf 'Welcome\nPermission \033denied\n\n' >&2; exit 255"],
)
assert check({"hosts": hosts, "destinations": db_by(["east"], ["west"], ["north"])}) == (1, [
    f"db: east > {DB}: hop east was killed by signal 9",
    f"db: west > {DB}: hop west couldn't start (no such file or folder)",
    f"db: north > {DB}: hop north exited with code 255 (Permission \ufffddenied)",
])
