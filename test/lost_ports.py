#!/usr/bin/env python3
"""Has a host's own helper give up its port and keep running, and sees that no stranger gets the route."""
import itertools
import os
import signal
import socket
import time

from support.helpers.socks import GRANTED, REFUSED, reply, take_request
from support.world import (
    check, connect, destination, echoes, eventually, helper_command, keeper, launches, loop, printed, serve_on,
    skip_unless_holders_show, wait_for_any_route, wait_for_routes,
)

skip_unless_holders_show()


def check_roles(roles, *chains, **timing):
    return check({
        "hosts": {
            name: {"address": name, "command": helper_command("roles.py", role, "{listen}", "{host}", "{port}")}
            for name, role in roles.items()
        },
        "destinations": {"db": destination(15432, 5432, *chains) | {"address": "db.internal"}},
        "timing": timing,
    })


BY_INNER, BY_EAST = "db: east > inner > db.internal:5432: ", "db: east > db.internal:5432: "
checked = check_roles(
    {"east": "lets_go", "inner": "takes", "west": "plain"}, ["east", "inner"], ["west"], first_delay=0.1
)
assert checked == (1, [BY_INNER + "hop east lost its local port", "db: west > db.internal:5432: works"]), checked
assert check_roles({"east": "reopens", "inner": "waits"}, ["east", "inner"]) == (0, [BY_INNER + "works"])

# A helper that keeps its port is judged, and reached, as any other.
assert check_roles({"east": "refuses"}, ["east"]) == (
    1, [BY_EAST + "every hop works, but the destination can't be reached"]
)
assert check_roles({"east": "falls_silent"}, ["east"], probe_timeout=1) == (
    1, [BY_EAST + "hop east stopped answering"]
)
assert check_roles({"east": "tells", "inner": "asks"}, ["east", "inner"]) == (
    1, [BY_INNER + "hop east > inner exited with code 3 (inner:22)"]
)

# While `run` has a route, fickle.py gives up its port in each way that it can.
DB = int(os.environ["PORT"])
TIMING = {"test_every": 0.5, "probe_timeout": 1, "first_delay": 0.1}
LABELS = {"east": "east", "inner": "east > inner"}


def stranger(answer):
    async def serve(reader, writer):
        await take_request(reader, writer)
        writer.write(answer)
        await reader.read()
    return serve


STRANGERS = {
    "grants": stranger(reply(GRANTED) + b"?"),
    "refuses": stranger(reply(REFUSED)),
    "is silent": stranger(b""),
}


def failures_after(victim, order, newcomer):
    """Returns the hops' failures, once db works again."""
    hosts = {name: {"address": name, "command": helper_command("fickle.py", name, "{listen}")} for name in LABELS}
    destinations = {"db": destination(DB, 1, ["east", "inner"])}
    with keeper({"hosts": hosts, "destinations": destinations, "timing": TIMING}) as process:
        wait_for_any_route()
        [port] = launches(victim)

        # The keeper is paused between tests, so that none falls in the moment when nobody has the port.
        process.send_signal(signal.SIGSTOP)
        with open("order", "w") as file:
            file.write(order)
        os.rename("order", f"order-{port}")
        eventually("the order is carried out", lambda: not os.path.exists(f"order-{port}"))
        if newcomer:
            listener = socket.create_server(("127.0.0.1", port), reuse_port=True)
            server = serve_on(listener, STRANGERS[newcomer])
        process.send_signal(signal.SIGCONT)

        if newcomer:
            wait_for_routes(2, seconds=10)
            loop.call_soon_threadsafe(server.close)
        else:
            time.sleep(4 * TIMING["test_every"])
        assert echoes(connect(DB))
    return [line.split(" ", 1)[1] for line in printed().splitlines() if "retry in" in line]


# A hop fails just if another program has its port, however it got it and whatever it answers there.
cases = [(order, "grants") for order in ["close", "shut", "share"]]
cases += [("close", newcomer) for newcomer in ["refuses", "is silent"]]
cases += [(order, None) for order in ["reopen", "child", "orphan"]]
failures = []
for victim, (order, newcomer) in itertools.product(LABELS, cases):
    expected = [f"hop {LABELS[victim]}: lost its local port, retry in 100ms"] if newcomer else []
    try:
        said = failures_after(victim, order, newcomer)
        assert said == expected, said
    except AssertionError as error:
        failures.append(f"{victim}, {order}, {newcomer}: {error!r}")
assert not failures, "\n".join(failures)
