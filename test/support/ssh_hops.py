"""The usual hosts for the real ssh client. Each of these writes its ssh config and known hosts."""
from support.links import slow_link
from support.ssh_world import Host, trust, user_key, write_ssh_config
from support.world import host, listen


def ssh_entry(address, port):
    return {"address": address, "port": port, "user": "ann"}


def east_alone(bytes_per_second=None):
    """Returns east's server and the config's hosts. East is behind a slow link if it's given a speed."""
    east = Host("ann", user_key, ["127.0.0.1"])
    port = listen(east.serve)
    if bytes_per_second:
        port = slow_link(port, bytes_per_second)
    write_ssh_config("")
    trust([(f"[127.0.0.1]:{port}", east.key)])
    return east, {"east": ssh_entry("127.0.0.1", port)}


def east_and_inner(east_reaches=("127.0.0.1", "inner")):
    """Returns the servers by name, and the config's hosts. Only east knows inner's name."""
    servers = {"east": Host("ann", user_key, east_reaches), "inner": Host("ann", user_key, ["127.0.0.1"])}
    ports = {name: listen(server.serve) for name, server in servers.items()}
    write_ssh_config("Host east\nHostName 127.0.0.1")
    trust([(f"[127.0.0.1]:{ports['east']}", servers["east"].key), (f"[inner]:{ports['inner']}", servers["inner"].key)])
    return servers, {name: ssh_entry(name, port) for name, port in ports.items()}


def slow_easts(speeds):
    """Returns the config's hosts: east0, east1 and so on, each with its own slow link, and two later hops.

    Those are `ssh` and `own`, whose helper calls its host anew for each request, and so crosses the link twice.
    """
    east, inner = Host("ann", user_key, ["127.0.0.1", "inner"]), Host("ann", user_key, ["127.0.0.1"])
    east_port, inner_port = listen(east.serve), listen(inner.serve)
    links = [slow_link(east_port, speed) for speed in speeds]
    write_ssh_config("")
    trust([(f"[inner]:{inner_port}", inner.key)] + [(f"[127.0.0.1]:{port}", east.key) for port in links])
    easts = {f"east{n}": ssh_entry("127.0.0.1", port) for n, port in enumerate(links)}
    return {"ssh": ssh_entry("inner", inner_port), "own": host("own")} | easts
