#!/usr/bin/env python3
"""Sees that each hop gets the ssh settings that the user's own ssh would have for its host."""
import itertools
import os
import subprocess

from ssh_world import *

DB = int(os.environ["PORT"])
service = echo_service()
OWN_SSH = ["real_ssh", "-G", "-N", "-o", "BatchMode=yes", "inner.test"]

# Everything else that a hop may change.
ANY_HOP = {"clearallforwardings", "controlmaster", "controlpath", "controlpersist"}
LATER_HOP = ANY_HOP | {
    "addressfamily", "hostkeyalias", "permitlocalcommand", "proxycommand", "proxyjump", "proxyusefdpass",
}

# With -G, ssh prints its settings and doesn't connect.
os.rename("path/ssh", "path/real_ssh")
write("path/ssh", '#!/bin/sh\nexec real_ssh -G "$@" > settings\n', 0o700)
hosts = {"east": host("east"), "inner": {"address": "inner.test"}}

SECOND_READINGS = ["", "Match final all", "CanonicalizeHostname yes"]
ALIASES = ["", "Host inner.test\nHostName 10.0.0.5\nPort 2222"]
SELECTORS = [
    f"{keyword} {name}"
    for keyword in ["Host", "Match host", "Match originalhost", "Match final host"]
    for name in ["inner.test", "10.*", "127.0.0.1", "*,!127.0.0.1"]
] + ['Match exec "test %h = inner.test"', 'Match exec "test %p = 22"']
ENTRY = "User bob\nStrictHostKeyChecking no\nIdentityFile other_key"

failures = []
for *lines, chain in itertools.product(SECOND_READINGS, ALIASES, SELECTORS, [["inner"], ["east", "inner"]]):
    write_ssh_config("\n".join([*lines, ENTRY]))
    check({"hosts": hosts, "destinations": {"db": destination(DB, service, chain)}})
    with open("settings") as file:
        hops = set(file.read().splitlines())
    os.remove("settings")
    own = set(subprocess.check_output(OWN_SSH, text=True).splitlines())
    allowed = ANY_HOP if len(chain) == 1 else LATER_HOP
    if changed := {line.split()[0] for line in hops ^ own} - allowed:
        failures.append(f"{lines}, by {chain}: {sorted(changed)}")
assert not failures, f"{len(failures)} failed:\n" + "\n".join(failures)

# What a later hop does change is only what would keep it from going through the hop before it.
os.rename("path/real_ssh", "path/ssh")
inner = Host("ann", user_key, ["127.0.0.1"])
hosts["inner"] = {"address": "127.0.0.1", "port": listen(inner.serve), "user": "ann"}
trust([(f"[127.0.0.1]:{hosts['inner']['port']}", inner.key)])
for entry in [
    "AddressFamily inet6",
    "PermitLocalCommand yes\nLocalCommand echo connected",
    "ProxyCommand false\nProxyUseFdpass yes",
    "ProxyJump nowhere.test",
]:
    write_ssh_config(entry)
    checked = check({"hosts": hosts, "destinations": {"db": destination(DB, service, ["east", "inner"])}})
    assert checked == (0, [f"db: east > inner > 127.0.0.1:{service}: works"]), (entry, checked)
