#!/usr/bin/env python3
"""Breaks each hop of chains of plain proxies and ssh under an answer, and sees that the client can tell."""
import itertools

from support.proxies import ending, ending_after, finish, hosts, keeper_of, kill, lose_host, proxies

# A client sees a clean end just if the service sent one, whichever hop of any chain breaks, and however.
failures = []
for chain in [*itertools.permutations(hosts, 2), ["near", "east", "inner"], ["east", "near", "inner"]]:
    with keeper_of(chain):
        assert ending(finish) == "whole"
        for victim, event in itertools.product(chain, [kill, lose_host]):
            if (ended := ending_after(event, victim)) != "reset":
                failures.append(f"{event.__name__} {victim} in {chain}: {ended}")


def move(_client):
    proxies["inner"].refuses, proxies["near"].refuses = True, False


# The keeper may close a hop itself, and its helper still answers as it goes. Near refuses until
# the move, or it could get the first route if inner were slow to start.
proxies["near"].refuses = True
with keeper_of(["inner"], ["near"], move_after=0.1):
    if (ended := ending(move)) != "reset":
        failures.append(f"a move: {ended}")
proxies["inner"].refuses = False
assert not failures, f"{len(failures)} failed:\n" + "\n".join(failures)
