#!/usr/bin/env python3
"""Sees that each hop gets the ssh settings that the user's own ssh would have for its host."""
import itertools
import os
import subprocess

from support.ssh_world import Host, trust, user_key, write, write_ssh_config
from support.world import check, destination, echo_service, host, listen

DB = int(os.environ["PORT"])
service = echo_service()
OWN_ARGUMENTS = ["-N", "-o", "BatchMode=yes", "inner.test"]

# Everything else that a hop may change.
ANY_HOP = {"clearallforwardings", "controlmaster", "controlpath", "controlpersist"}
LATER_HOP = ANY_HOP | {"addressfamily", "permitlocalcommand", "proxycommand", "proxyjump", "proxyusefdpass"}

hosts = {"east": host("east"), "inner": {"address": "inner.test"}}
os.rename("path/ssh", "path/real_ssh")
write("path/ssh", """#!/bin/sh\n[ "$1" = -G ] || printf '%s\\n' "$@" > arguments\n""", 0o700)


def arguments_for(chain):
    check({"hosts": hosts, "destinations": {"db": destination(DB, service, chain)}})
    with open("arguments") as file:
        arguments = file.read().splitlines()
    os.remove("arguments")
    return arguments


def settings(arguments):
    """With -G, ssh prints its settings and doesn't connect."""
    return set(subprocess.check_output(["real_ssh", "-G", *arguments], text=True).splitlines())


places = [("first", arguments_for(["inner"]), ANY_HOP), ("later", arguments_for(["east", "inner"]), LATER_HOP)]
SECOND_READINGS = ["", "Match final all", "CanonicalizeHostname yes"]
ALIASES = ["", "Host inner.test\nHostName 10.0.0.5\nPort 2222"]
SELECTORS = [
    f"{keyword} {name}"
    for keyword in ["Host", "Match host", "Match originalhost", "Match final host"]
    for name in ["inner.test", "10.*", "127.0.0.1", "*,!127.0.0.1"]
] + ['Match exec "test %h = inner.test"', 'Match exec "test %p = 22"']
ENTRY = "User bob\nStrictHostKeyChecking no\nIdentityFile other_key"

failures = []
for lines in itertools.product(SECOND_READINGS, ALIASES, SELECTORS):
    write_ssh_config("\n".join([*lines, ENTRY]))
    own = settings(OWN_ARGUMENTS)
    for place, arguments, allowed in places:
        if changed := {line.split()[0] for line in settings(arguments) ^ own} - allowed:
            failures.append(f"{lines}, as a {place} hop: {sorted(changed)}")
assert not failures, f"{len(failures)} failed:\n" + "\n".join(failures)

# What a later hop does change is only what would keep it from going through the hop before it.
os.rename("path/real_ssh", "path/ssh")
inner = Host("ann", user_key, ["127.0.0.1"])
hosts["inner"] = {"address": "127.0.0.1", "port": listen(inner.serve), "user": "ann"}
trust([(f"[127.0.0.1]:{hosts['inner']['port']}", inner.key)])
for entry in [
    "AddressFamily inet6",
    "PermitLocalCommand yes\nLocalCommand echo connected",
    "ProxyCommand false\nProxyUseFdpass yes",
    "ProxyJump nowhere.test",
]:
    write_ssh_config(entry)
    checked = check({"hosts": hosts, "destinations": {"db": destination(DB, service, ["east", "inner"])}})
    assert checked == (0, [f"db: east > inner > 127.0.0.1:{service}: works"]), (entry, checked)
