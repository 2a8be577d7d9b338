# Chained Tunnel Keeper

Keeps forwarded ports alive through chains of intermediate hosts. It launches shared hops once, tests
each chain from end to end, and when a test fails it probes inward and repairs only the hop that
broke. If a chain stays broken it moves to another. A destination's local port never changes.

## Running it

Build it with `stet release -o out/tunnel-keeper`. List your hosts and destinations in tunnels.json:

```json
{
  "hosts": {
    "east": {"address": "east.example.com", "user": "ann"},
    "west": {"address": "west.example.com", "user": "ann"},
    "inner": {"address": "10.0.0.5", "port": 2222}
  },
  "destinations": {
    "db": {"local_port": 15432, "address": "db.internal", "port": 5432,
           "chains": [["east", "inner"], ["west", "inner"]]},
    "web": {"local_port": 18080, "address": "web.internal", "port": 8080, "chains": [["east"]]}
  }
}
```

    out/tunnel-keeper check tunnels.json    # tests every chain once, and says where each is broken
    out/tunnel-keeper run tunnels.json      # keeps 127.0.0.1:15432 and :18080 alive until Ctrl-C

`run` prints each change, after the time. Here east goes down and db moves:

    db on port 15432: using east > inner > db.internal:5432
    hop east: exited with code 255, retry in 1s
    db on port 15432: no route
    db on port 15432: trying west > inner > db.internal:5432
    db on port 15432: using west > inner > db.internal:5432

The exit code is 1 if `check` found a chain that doesn't work, 2 for a bad config or a local port
that's taken, and 3 if the output couldn't be written.

## Helpers

Each hop is one `ssh -N -D` process. It can't ask questions, so it needs a key or an agent, and the
host's key in known_hosts. Your ssh config applies, under the host's `address`. A host behind
another takes its port from tunnels.json alone.

To use another helper, give the host a `command`, such as
`["my-helper", "--socks", "127.0.0.1:{listen}", "{host}", "{port}"]`. It has to stay in the
foreground, reach its host at `{host}` and `{port}`, and offer SOCKS5 without a password on
`{listen}`.

A hop is probed by asking its host to connect to its own port on 127.0.0.1. Even a refusal shows that
the hop is alive, but silence and SOCKS5's "general failure" don't. To ask for another address, give
the host `"probe": {"address": "10.0.0.1", "port": 53}`.

As with any `ssh -D`, other users of this machine can connect to a helper's port, and so reach
whatever its host can.

## Timing

The config may have a `"timing"` object, with any of these, in seconds:

| Name | Default | What it is |
|-|-|-|
| `test_every` | 5 | The time between tests of a chain that works |
| `probe_timeout` | 5 | How long a hop or a destination has to answer |
| `start_timeout` | 20 | How long a new helper has to come up |
| `first_delay` | 1 | The delay after a first failure. It doubles with each further one |
| `max_delay` | 30 | The longest delay. A hop that stays up this long starts again from `first_delay` |
| `move_after` | 10 | How long a destination without a route waits before it also tries its next chain |
| `hold_clients` | 30 | How long a new connection waits for a route before it's reset |

## What's proved

These are proved of the keeper's decisions, for any config and any order of events:

- Chains that begin with the same hosts never get separate hops for them. A hop isn't launched again
  until its last process has been reported gone.
- While a chain that a destination needs is up as far as some hop, that hop isn't stopped. A failure
  is held only against the hop that was reported, an unreachable destination against none, and
  neither makes a destination give up a chain.
- A hop is stopped only if it was found broken, the hop before it is down, or no destination needs
  it. One that no destination needs is told to stop.
- A destination gets a route only from a passed test of a whole chain, and loses it when one of that
  chain's hops is down.
- A hop that has failed waits at least twice as long as last time, up to `max_delay`, unless it had
  stayed up. Then it's launched again, if it's needed and the hop before it is up.

The rest is only tested. That includes finding which hop broke, carrying out the decisions on real
processes, keeping the local ports, relaying, moving to another chain, reading the config and what's
printed. src/main.tests runs the whole program on a simulated network, and the scripts in test/,
which need Python 3, run it with real processes and up to 1,000 destinations. Both use a stand-in for
ssh. That a hop never gets a second process is also checked at each launch.

## The source

| Files in src/ | What they have |
|-|-|
| config, plan | The config file, and which hops are shared |
| keeper, hop, route, delays | The decisions, with no processes or sockets |
| probe, probers, socks | Testing a chain and locating a break |
| helpers, command | The helper processes |
| relay, switchboard | Carrying connections into the helpers |
| runner | The event loop |
| main, survey, messages, output | The two commands, and what they print |
