# Chained Tunnel Keeper

Keeps forwarded ports alive through chains of intermediate hosts. It launches shared hops once, tests
each chain from end to end, and when a test fails it probes inward and repairs only the hop that
broke. If a chain stays broken it moves to another. A destination keeps its local port throughout,
and a reload takes up your edits without cutting the other tunnels.

## Running it

Build it with `stet release -o out/tunnel-keeper`. List your hosts and destinations in tunnels.json:

```json
{
  "hosts": {
    "east": {"address": "east.example.com", "user": "ann"},
    "west": {"address": "west.example.com", "user": "ann"},
    "inner": {"address": "10.0.0.5", "port": 2222}
  },
  "destinations": {
    "db": {"local_port": 15432, "address": "db.internal", "port": 5432,
           "chains": [["east", "inner"], ["west", "inner"]]},
    "web": {"local_port": 18080, "address": "web.internal", "port": 8080, "chains": [["east"]]}
  }
}
```

    out/tunnel-keeper check tunnels.json    # tests every chain once, and says where each is broken
    out/tunnel-keeper run tunnels.json      # keeps 127.0.0.1:15432 and :18080 alive until Ctrl-C
    out/tunnel-keeper reload tunnels.json   # has that keeper take up your edits

`run` prints each change, after the time. Here east goes down and db moves:

    db on port 15432: using east > inner > db.internal:5432
    hop east: exited with code 255, retry in 1s
    db on port 15432: no route
    db on port 15432: trying west > inner > db.internal:5432
    db on port 15432: using west > inner > db.internal:5432

The exit code is 1 if `check` found a chain that doesn't work or `reload` got no answer from a keeper,
2 for a bad config, a local port that's taken, no free port to pick or a second `run` of one file, and
3 if the output couldn't be written.

## Leaving out a local port

If a destination has no `local_port`, or it's `null`, the keeper picks the first free port from its
`port` + 10000 upward. Past 65535 the search goes on from 10000. A port is free if no destination has it
written or picked, and the keeper can listen on it. Destinations get theirs in order of name, and `run`
prints them first:

    db: picked port 15432
    pg: picked port 15433

**Nothing is written to your file, so the next `run` may pick differently.** If other programs depend
on a port, write it in. One that you write is never swapped for another. `check` picks nothing.

A reload picks for each destination that's new or has lost its `local_port`, and prints the pick after
its `added` or `changed` line. The others keep their picks, even if their `port` has changed. So a
reload that writes one destination's pick as another's `local_port` is refused, unless it also removes
the first or writes a different port for it.

## Reloading

Editing the file changes nothing until you run `reload`. It prints each destination that differs, and
so does the keeper:

    cache: added
    db: changed
    reloaded

By then the new ports are open and the dropped ones closed, but new routes may still be on their way.
A bad config, or a new local port that's taken, is refused and changes nothing. `reload` waits 10 s for
the keeper to answer.

Destinations are matched by name. One has changed if its own settings have, or those of a host in any
of its chains.

| The destination | Its route and open connections | Those waiting for a route |
|-|-|-|
| Is unchanged | Carry on | Keep waiting |
| Has changed, but not its `address`, its `port` or the chain in use and that chain's hosts | Carry on | Keep waiting |
| Has a new `address` or `port`, or is removed | Are lost | Are reset |
| Has any other change | Are lost | Keep waiting |

A connection that's lost is reset, and a destination that loses its route starts from its first chain.
The chain in use may move to any position, and a new `local_port` cuts nothing. A local port that's in
both configs stays open, even if it passes to another destination.

A hop keeps its process and its delay if it's still needed, and its host and those before it have the
same names and settings. A changed one is closed, and its replacement starts once the old process is
gone. New `timing` applies to each wait that begins after the reload.

`reload` takes any path to the file, even after an editor has replaced it. It finds the keeper by a
socket in `/tmp/tunnel-keeper-UID`, a private folder that's left there, so it only finds your own.

- If that folder can't be used, as when /tmp is read-only or another user has made it, `run` says so
  and carries on. That keeper can't be reloaded, and only its written ports keep out a second
  `run`.
- Some paths don't resolve to the one that the keeper started with, such as a hard link, or a symbolic
  link that has been replaced since. A keeper has a second to say that such a file is its own, so one
  that's suspended isn't found that way. It also delays the start of another keeper by that second.

## Helpers

Each hop is one `ssh -N` process, which offers SOCKS5 on a local port. It can't ask questions, so it
needs a key or an agent, and the host's key in known_hosts. Your ssh config applies, under the host's
`address`. ssh has to stay in the foreground, so don't set `ForkAfterAuthentication` for these hosts.
A first hop can't have `AddressFamily inet6` either, since its port is on 127.0.0.1. The keeper doesn't
override either setting.

A host behind another is reached at the `HostName` and `Port` that your ssh config gives it, and a
`port` in tunnels.json wins, as for a first hop. Its key is looked up as your own ssh would, under any
`HostKeyAlias`. The keeper asks `ssh -G` at each launch, so an edit applies from the next one, and a
`Match exec` runs for both. The host is always reached through the hop before it, so its
`AddressFamily` and any proxy don't apply, and its `LocalCommand` isn't run. As under `ssh -J`,
`CanonicalizeHostname` only applies to it if that's `always`.

A first hop may have a `ProxyJump`, or a `ProxyCommand` that begins with `ssh`. The ssh that this starts
ends with the hop, so the keeper gives it `ControlMaster=no`, as it does the ssh for any jump host before
that one. It still goes through a connection that you opened first, which outlasts the keeper. Without
one, each hop logs in to the jump host for itself. The keeper asks `ssh -G` about every
first hop and its jump hosts at each launch, so here too a `Match exec` runs twice.

**The keeper can't tell what any other command does,** such as a script as a `ProxyCommand`, or a host's
own `command`. Nor does it look for further jump hosts behind a `ProxyCommand` that has a `J` or an `F`
in an option, or any of `` | & ; ( ` ``. If an ssh in there becomes a shared connection, closing that hop
cuts whatever else uses it. So give that ssh `-o ControlMaster=no`, or set `ControlMaster no` for its
host. You can still open a connection to share, with `ssh -M`.

A hop opens none of the forwardings in your ssh config: no `LocalForward`, `DynamicForward` or
`RemoteForward`, and no `Tunnel` device, which ssh counts as one. They're left to your own sessions.
So ssh starts with no port at all, and once it has connected, a brief `ssh -O forward -D` asks it for
its own. That goes through a socket in a private folder in /tmp. The socket is then removed, and
the empty folder goes when the hop ends, unless the keeper is killed.

To use another helper, give the host a `command`, such as
`["my-helper", "--socks", "127.0.0.1:{listen}", "{host}", "{port}"]`. It has to stay in the
foreground, reach its host at `{host}` and `{port}`, and offer SOCKS5 without a password on
`{listen}`. It, or a process that it starts, has to open that port itself.

An answer that a broken hop cuts short ends in a reset. So whenever a helper ends a connection, the keeper
greets it and hangs up, to see that the end wasn't its own exit. Your own helper may outlive its host, so
its hop is probed too, and the hops before it are checked in the same way. No data waits for this, but
the client only sees the end afterward. On a full link, that takes as long as a new connection or two.

- **If a helper cuts one connection while every hop still works, the keeper can't tell,** and the client
  sees a clean end. That includes a host that's back by the time it's probed.
- If the keeper is out of open files for all of `probe_timeout`, it can't probe. The end is then clean so
  long as no helper on the way has exited or been stopped.

Another program could take a helper's port first. So a hop isn't up until ssh has said that it has
the port, or /proc shows that your own helper has. If it hasn't, the hop fails with `couldn't open
its local port`, and is retried.

Your own helper may close its port and open it again, itself or by a process that it started. So the
port is checked again after each test of a chain through it. If another program has it, the hop fails
with `lost its local port`, and is retried. Until that test ends, new connections can reach the other
program: for up to `test_every` and the time that the test takes.

Your own helper's port is taken on trust where the keeper can't see who holds it: without Linux 5.14
or later, if the helper's open files are hidden, as under sudo, or if the port is root's and the keeper
isn't, as with Docker.

A hop is probed by asking its host to connect to its own port on 127.0.0.1. Even a refusal shows that
the hop is alive, but silence and SOCKS5's "general failure" don't. To ask for another address, give
the host `"probe": {"address": "10.0.0.1", "port": 53}`. A `command` that loses its host has to exit,
fall silent or report a general failure. One that just refuses everything is never restarted.

The keeper is meant for one engineer's machine. As with any `ssh -D`, other users of it could connect
to a helper's port, and so reach whatever its host can.

## Timing

The config may have a `"timing"` object, with any of these, in seconds:

| Name | Default | What it is |
|-|-|-|
| `test_every` | 5 | The time between tests of a chain that works |
| `probe_timeout` | 5 | How long a hop or a destination has to answer |
| `busy_timeout` | 120 | How much longer it may have, while a hop on the way is carrying data |
| `start_timeout` | 20 | How long a new helper has to come up |
| `first_delay` | 1 | The delay after a first failure. It doubles with each further one |
| `max_delay` | 30 | The longest delay. A hop that stays up this long starts again from `first_delay` |
| `move_after` | 10 | How long a destination without a route waits before it also tries its next chain |
| `hold_clients` | 30 | How long a new connection waits for a route before it's reset |

On a slow link, probes, logins and new connections wait behind a transfer. That isn't held against a
hop while data keeps coming back through it. The keeper can't see an upload move, so it has a rule for
those: **a hop gets as much longer to answer as its upload would take at 0.5 Mbit/s, up to
`busy_timeout`.**

- A host that dies under a large upload is found up to `busy_timeout` later. So is one that dies soon
  after, until the hop has gone `test_every` and `busy_timeout` without being sent more or keeping a
  probe waiting.
- What would take under half of `probe_timeout`, or 156 KB by default, doesn't put off finding a host
  that's silent.
- The limit is `busy_timeout`: a hop is restarted if one probe waits longer. By default that takes
  15 MB queued ahead of it at 1 Mbit/s, and ssh queues about 2 MB for each connection.
- A helper that's starting behind a busy hop gets up to `busy_timeout` more too. Logging in takes about
  nine turns in the queue, so on the slowest links it may have to be retried.

Nor can the keeper see a download move while its client isn't taking it. So **a hop gets up to
`busy_timeout` longer to answer while a client keeps a download waiting, and until the rest of a
canceled one has arrived.**

- A host that dies meanwhile is found up to `busy_timeout` later. The limit on one probe's wait is the
  same as above.
- When a connection is broken off, by its client or a reload, the keeper discards what comes back for half
  a second, and then until the hop has answered a probe. Only then is the service's end closed. If 156 KB
  comes first, it's closed at once, and counts as a canceled download until the next probe is answered.
  Less than that doesn't put off finding a host that's silent.
- A download that only begins in the round trip that such a close takes isn't allowed for. Nor is one that
  a service sends unasked to each of the keeper's tests.

## What's proved

These are proved of the keeper's decisions, for any config and any order of events. A hop is "up" or
"broken" here as the keeper was last told. A destination "needs" the chain that it uses or, while it has
no route, each chain that it's trying.

- Each destination's chains lead through the hosts that its config lists, each with its own settings.
  Chains that begin with the same hosts never get separate hops for them. A hop isn't launched again
  until its last process has been reported gone, even if a reload has changed it.
- While a chain that a destination needs is up as far as some hop, that hop isn't stopped. A hop's
  failure counts against no other hop, and an unreachable destination counts against none. After
  either, the destination goes on trying that chain.
- A hop is stopped only if it was found broken, a reload changed it, the hop before it is down, or no
  destination needs it. In each of those cases it's told to stop.
- A destination starts with no route, and only gets the chain whose test has just passed. A pass
  counts only if it went through every hop of that chain, and none of them has gone down since. The
  route is lost when one of those hops is down, its test finds the destination unreachable or a reload
  makes it start over, and not otherwise.
- A hop that has failed waits twice as long as last time, from `first_delay` up to `max_delay`. If it had
  stayed up for `max_delay`, it waits `first_delay`. Only a reload that changes the hop cuts that wait
  short. After the wait it's launched again, if it's needed and the hop before it is up.
- A destination without a route tries one more chain after each `move_after`, until it's trying them
  all. Each chain that it needs is tested when that's due, if its first hop is up. Unless a reload has
  changed the destination meanwhile, the next test is due within `test_every` of the last one's end, or
  within `max_delay` if the destination was unreachable.
- No launch, test or move falls due before the time at which the keeper asks to be woken.
- A reload leaves an unchanged hop and an unchanged destination just as they were. A changed hop is no
  longer up, and has no delay. A test that began before its destination was changed or removed decides
  nothing.
- A changed destination keeps its route if it still has the same `address` and `port`, and the chain in
  use with the same hosts. Otherwise it starts over. So does one that had no route, whatever the change.

These are proved of the ports that are picked, unless the `run` or the reload is refused:

- Each destination with no `local_port` gets a pick, and one that has a `local_port` gets none.
- No two picks are the same, and none is a port that the config has written.
- Picking again leaves a destination's earlier pick as it is, while it still has no `local_port`.
- A written port always wins over a pick.

These are proved of a chain's test, given what each connection through a helper reported:

- It passes just if the destination took a connection through the chain's last hop.
- The hop that it blames didn't answer its probe, and every nearer hop did. A probe that gets no
  answer always leads to blame, and the destination is only called unreachable if every hop answered.
- If a connection couldn't be made for lack of open files, the test decides nothing.
- If the check after the test finds that a host's own helper on the way has lost its port, such a hop
  is reported and the test decides nothing. Nor does it if that check fails, as for lack of open files.
  Otherwise the test's result stands.

These are proved of the code that carries out the decisions:

- Until the program ends, a helper is launched or stopped only when the keeper has decided so. No launch,
  stop or test that it decides on is left out.
- A test's result, or the news that a helper is up, isn't altered as it's handed to the keeper.
- A new helper is only reported up after a check of its port has passed, or found that the system
  doesn't show who holds it.
- When a destination's new connections are switched, other than by a reload, it's to the last hop of the
  chain in use, or to nowhere if it has none.
- A reload is only taken from a caller whom the system names as the keeper's own user. One that's
  refused leaves the keeper's decisions as they were, and isn't applied to the ports or the connections.

### Where the proofs stop

The proofs are about calls that return, so they don't rule out a crash, or a probe that never ends.
The rest is only tested:

- Reading a helper's reply as an answer, a refusal or silence, and choosing the address to probe.
- How long a probe waits, and that a hop which is busy isn't taken for a silent one.
- Noticing that a hop only seems silent because the keeper is out of open files. That's looked for
  a few times during each probe, so a shortage that comes and goes could be missed.
- Those checks of a helper's port, by asking ssh or reading /proc, and that one follows each test
  through a host's own helper.
- That your ssh config applies to each hop, that a later hop is sought where it says, and that its
  forwardings are left out. Also that a hop offers no connection to a jump host for others to share.
- Telling when a new helper is up or has failed to start, and that the keeper hears of every exit and
  every test's result. Also really waking at the time that the keeper asked for.
- That an unreachable destination is tested again after growing delays.
- Starting and ending real processes, each with its own host's command line. That a hop never gets a
  second process is also checked at each launch. A first hop's launch begins with `ssh -G`, and it's
  only tested that its ssh follows, unless the hop has been stopped by then.
- Keeping the local ports, and other programs off them.
- Holding a new connection until there's a route, relaying, and resetting a connection whose hop has
  broken or closed.
- That the port that's printed for a destination reaches it, and by the route that's printed.
- That a pick is the first free port, in order of name, and when picking is refused. Also that the
  keeper opens the ports that were picked, and remembers them from one reload to the next.
- Finding the keeper of a file, and the list of changes that `reload` prints. Also what a reload does to
  the ports, the connections and the timing of waits, and that a refused one closes the ports it opened.
- Reading the config, the `check` command, and all else that's printed.

| Test | What it runs |
|-|-|
| src/main.tests | The whole program on a simulated network, through set and generated failures and reloads |
| test/repair.py | The built program, while its helpers are killed and frozen |
| test/reloads.py | The built program, while it's reloaded under open connections |
| test/picks.py | The built program, while it picks ports among other programs' and its helpers' |
| test/held_ports.py | The built program, while other servers try to share its ports |
| slow/no_free_port.py | The built program with every port from 10000 taken. It's run by hand |
| test/finding.py | `reload` and a second `run` by every kind of path, and beside a suspended keeper |
| test/load.py | 1,000 destinations, a reload of them all, and a large transfer to a slow reader |
| slow/destinations.py | 3,000 destinations behind the real ssh client. It's run by hand |
| test/files.py | The built program with no open files to spare. It's skipped except on Linux |
| test/crowds.py | The real ssh client, with more clients than the limit on open files allows |
| test/own_commands.py | The `check` command, with hosts that have a `command` of their own |
| test/lost_ports.py | Hosts' own helpers that give up or reopen their ports. It needs Linux 5.14 |
| test/real_ssh.py | The real ssh client through two hops, with keys, host keys and an ssh config |
| test/cuts.py | The real ssh client, with a hop that breaks under a download |
| test/half_answers.py | A plain SOCKS5 proxy, with answers that are cut short, and whole ones on a full link |
| test/proxy_chains.py | Plain proxies and the real ssh client, with each hop broken under an answer |
| test/slow_link.py | The real ssh client, with transfers that fill a slow link, through each kind of chain |
| test/downloads.py | The real ssh client, with downloads on a slow link that are read slowly, paused or canceled |
| slow/downloads.py | The same with 20 MB at 1 Mbit/s and the default timing. It's run by hand |
| test/hang_ups.py | The real ssh client, with a host that goes silent after small answers were given up |
| test/dump.py | The real ssh client, with a 10 MB upload at 2 Mbit/s and the default timing |
| test/queries.py | The real ssh client, with a host that goes silent under a few queries |
| test/ssh_settings.py | The real ssh client, to see that each hop gets its own host's settings |
| test/aliases.py | The real ssh client, to see that an alias means the same host and key in any place in a chain |
| test/jumps.py | The real ssh client, with jump hosts that are shared by `ControlMaster` |
| test/forwardings.py | The real ssh client, with every kind of forwarding in its config |
| test/strangers.py | The real ssh client and other helpers, while another program takes their ports. It needs Linux 5.14 |

The scripts need Python 3. Those with the real client are skipped without `ssh` or Python's
cryptography package. They have a small SSH server of their own, so nothing is tested against a real
sshd. The other tests use a stand-in for ssh. A caller who's another user is only simulated.

## The source

| Files in src/ | What they have |
|-|-|
| config, plan, changes | The config file, which hops are shared, and what an edit has changed |
| picks | Choosing the local ports that the config leaves out |
| keeper, keeper_reload, hop, route, delays | The decisions, with no processes or sockets |
| keeper_rules | The terms that the keeper's claims use |
| probe, probers, socks, lag | Testing a chain and locating a break |
| helpers, command, jumps, holders | The helper processes, their jump hosts, and who holds their ports |
| ports, listeners, relay, checkups, switchboard | Holding the local ports, and carrying connections into the helpers |
| control, reloads | Finding a running keeper, and passing a reload to its event loop |
| runner | The event loop |
| main, survey, messages, output | The three commands, and what they print |
