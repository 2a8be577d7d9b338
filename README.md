# Chained Tunnel Keeper

Some services can only be reached through other hosts, by ssh tunnels that break from time to time. The
keeper gives each such service a port on your own machine, and keeps it working. It tests the way there
from end to end, restarts only the part that broke, and moves to another way if that one stays broken.
The port stays the same throughout, so your programs only have to connect again.

It uses these words:

- A **destination** is a service that you want to reach, such as a database. It gets a **local port** on
  127.0.0.1.
- A **chain** is a list of hosts that leads to a destination, such as `east > inner`. A destination may
  have several.
- A **hop** is one step of a chain: a host, together with the hosts before it. Chains that begin alike
  share those hops. `east > inner` and `west > inner` end in different hops.
- A **helper** is the one process that keeps a hop open. It's `ssh`, unless you name another program.
- A **route** is the chain that a destination is using now.
- A **test** connects to a destination through a chain. If that fails, the keeper sends a **probe** to
  each hop, starting with the nearest, to find the one that broke.

## Trying it

This example needs only Python 3 and curl. A small script pretends to be ssh for three hosts, and a web
server on your own machine is the destination. Run these from the project's top folder:

```sh
stet build
python3 -m http.server 8000 --bind 127.0.0.1 --directory example &
tmp/main run example/tunnels.json
```

The keeper prints each change, after the time:

    web on port 18000: trying east > inner > 127.0.0.1:8000
    hop east: up
    hop east > inner: up
    web on port 18000: using east > inner > 127.0.0.1:8000

In a second terminal, in the same folder, use the port, take east down, and use the port again:

```sh
curl http://127.0.0.1:18000/hello.txt
touch tmp/east.down
sleep 1
curl http://127.0.0.1:18000/hello.txt
```

Both calls print `Hello from the far end.` The second waits a moment, while the keeper moves to west:

    hop east: exited with code 255, retry in 1s
    web on port 18000: no route
    hop east > inner: closed
    hop east: exited with code 255, retry in 2s
    web on port 18000: trying west > inner > 127.0.0.1:8000
    hop west: up
    hop west > inner: up
    web on port 18000: using west > inner > 127.0.0.1:8000

To finish, stop the keeper with Ctrl-C, and run `kill %1; rm tmp/east.down` in its terminal.

## Using your own hosts

Build the keeper with `stet release -o out/tunnel-keeper`, and list your hosts and destinations in a file.
A host's `address` is whatever you would give ssh.

```json
{
  "hosts": {
    "east": {"address": "east.example.com", "user": "ann"},
    "west": {"address": "west.example.com", "user": "ann"},
    "inner": {"address": "10.0.0.5", "port": 2222}
  },
  "destinations": {
    "db": {"local_port": 15432, "address": "db.internal", "port": 5432,
           "chains": [["east", "inner"], ["west", "inner"]]},
    "web": {"address": "web.internal", "port": 8080, "chains": [["east"]]}
  }
}
```

| Command | What it does |
|-|-|
| `tunnel-keeper check FILE` | It tests every chain once, and says where each is broken. |
| `tunnel-keeper run FILE` | It keeps every destination's port alive until Ctrl-C. |
| `tunnel-keeper reload FILE` | It has the keeper that's running this file take up your edits. |

The exit code is 1 if `check` found a chain that doesn't work, or `reload` got no answer from a keeper. It's
2 for a bad config, a local port that's taken, no free port to pick or a second `run` of one file. It's 3
if the output couldn't be written.

A new connection waits while its destination is being repaired. One that's open when a hop breaks is reset, so
that a part of an answer can't pass for the whole.

### Leaving out a local port

If a destination has no `local_port`, or it's `null`, the keeper picks the first free port from its
`port` + 10000 upward. Past 65535 the search goes on from 10000. A port is free if no destination has it
written or picked, and the keeper can listen on it. Destinations get theirs in order of name, and `run`
prints them first, as in `web: picked port 18080`. `check` picks nothing.

A reload picks for each destination that's new or has lost its `local_port`. The others keep their picks,
even if their `port` has changed. So a reload that writes one destination's pick as another's `local_port`
is refused, unless it also removes the first or writes a different port for it.

### Reloading

Editing the file changes nothing until you run `reload`, which takes any path to the file, even after an
editor has replaced it. Both it and the keeper print each destination that differs, as in `cache: added`,
followed by any port that was picked for it, and then `reloaded`. By then the new ports are open and the
dropped ones closed, but new routes may still be on their way. A bad config, or a new local port that's
taken, is refused and changes nothing.

Destinations are matched by name. One has changed if its own settings have, or those of a host in any
of its chains.

| The destination | Its route and open connections | Those waiting for a route |
|-|-|-|
| Is unchanged | Carry on | Keep waiting |
| Has a route, and has changed, but not its `address`, its `port` or the chain in use and that chain's hosts | Carry on | Keep waiting |
| Has a new `address` or `port`, or is removed | Are lost | Are reset |
| Has any other change | Are lost | Keep waiting |

A connection that's lost is reset, and a destination that loses its route starts from its first chain.
The chain in use may move to any position, and a destination that has a route keeps it on a new
`local_port`. A local port that's in both configs stays open, even if it passes to another destination.

### ssh and your ssh config

Each hop's helper is one `ssh -N`, which offers SOCKS5 on a local port. Your ssh config applies, under the
host's `address`, and the keeper reads it with `ssh -G` at each launch. So an edit applies from the next one.

- A host behind another is reached at the `HostName` and `Port` that your ssh config gives it. A `port` in
  the keeper's file wins, as for a first hop. Its key is looked up as your own ssh would, under any
  `HostKeyAlias`.
- A first hop may have a `ProxyJump`, or a `ProxyCommand` that begins with `ssh`. Each ssh that this starts
  ends with the hop, so the keeper gives it `ControlMaster=no`. It still goes through a connection that you
  opened first, as with `ssh -M`, which outlasts the keeper.
- A hop opens no `LocalForward`, `DynamicForward`, `RemoteForward` or `Tunnel` device from your ssh config.

### Another helper

To use another program as a host's helper, give the host a `command`, such as
`["my-helper", "--socks", "127.0.0.1:{listen}", "{host}", "{port}"]`. It has to stay in the foreground,
reach its host at `{host}` and `{port}`, and offer SOCKS5 without a password on `{listen}`. If it loses its
host, it has to exit, fall silent or report a general failure.

Another program could take a helper's port first. So a hop isn't up until ssh has said that it has the
port, or /proc shows that your helper, or a process that it started, has. Otherwise the hop fails with
`couldn't open its local port`. Your helper may close its port and open it again, so that's checked after
each test too. If another program has it then, the hop fails with `lost its local port`. Both are retried.

A probe asks a host to connect to its own port on 127.0.0.1. Even a refusal shows that the hop is alive,
but silence and SOCKS5's "general failure" don't. To ask for another address, give the host
`"probe": {"address": "10.0.0.1", "port": 53}`.

### Timing

The config may have a `"timing"` object, with any of these, in seconds:

| Name | Default | What it is |
|-|-|-|
| `test_every` | 5 | The time between tests of a chain that works |
| `probe_timeout` | 5 | How long a hop or a destination has to answer |
| `busy_timeout` | 120 | How much longer it may have, while a hop on the way is carrying data |
| `start_timeout` | 20 | How long a new helper has to come up |
| `first_delay` | 1 | The delay after a first failure. It doubles with each further one |
| `max_delay` | 30 | The longest delay. A hop that stays up this long starts again from `first_delay` |
| `move_after` | 10 | How long a destination without a route waits before it also tries its next chain |
| `hold_clients` | 30 | How long a new connection waits for a route before it's reset |

On a slow link, probes, logins and new connections wait behind a transfer. That isn't held against a hop
while data keeps coming back through it. The keeper can't see every transfer move, so a hop also gets up
to `busy_timeout` longer in these cases:

- After an upload, it gets as much longer as that upload would take at 0.5 Mbit/s.
- It gets longer while a client keeps a download waiting, and until the rest of a canceled one has arrived.
- A helper that's starting gets longer if a hop before it is busy.

A transfer that would take under half of `probe_timeout` at that rate, or 156 KB by default, doesn't put
off finding a silent host.

## Limits

### Connections
- A waiting client's request is still delivered after the client has hung up. So a request that's retried
  during an outage can run several times.
- A test is a real connection, so it uses up a service that takes just one, as `nc -l` does.
- If a helper cuts one connection while every hop still works, the keeper can't tell, and the client sees a
  clean end. That includes a host that's back by the time it's probed.
- If the keeper is out of open files for all of `probe_timeout`, it can't probe when an answer ends. The end
  is then clean so long as no helper on the way has exited or been stopped.
- The keeper looks for a shortage of open files a few times during each probe. If one comes and goes between
  those, a hop can be taken for silent.
- A client only sees the end of an answer once the keeper has checked that the hops held, though no data
  waits for that. On a full link, it takes as long as a new connection or two.
- When a client or a reload breaks off a connection, the service's end isn't closed at once. The keeper
  discards what comes back for half a second, and then until the hop has answered a probe. If 156 KB comes
  first, it's closed then, and counts as a canceled download until the next probe is answered.

### Slow links
- An upload on a link below 0.5 Mbit/s can be cut while it's moving.
- A hop is restarted if one probe waits longer than `busy_timeout`, however busy it is. By default that takes
  15 MB queued ahead of it at 1 Mbit/s, and ssh queues about 2 MB for each connection.
- A host that dies under a large upload, or a download that's waiting or canceled, is found up to
  `busy_timeout` later. So is one that dies soon after an upload, until the hop has gone `test_every` and
  `busy_timeout` without being sent more or keeping a probe waiting.
- Logging in takes about nine turns in a busy hop's queue, so on the slowest links it may have to be retried.
- A download isn't allowed for if it only begins in the round trip that it takes to close its connection. Nor
  is one that a service sends unasked to each of the keeper's tests.

### Local ports and reloads
- A pick isn't written to your file, so the next `run` may pick differently. If other programs depend on a
  port, write it in.
- Deleting `local_port`s and reloading picks afresh, so one destination's port can pass to another at once.
- A changed destination that has no route loses its open connections, even for a new `local_port`.
- `reload` waits 10 s for the keeper to answer.
- `reload` finds the keeper by a socket in `/tmp/tunnel-keeper-UID`, a private folder that's left there, so it
  only finds your own. If that folder can't be used, as when /tmp is read-only or another user has made it,
  `run` says so and carries on. That keeper can't be reloaded, and only its written ports keep out a second
  `run`.
- Some paths don't resolve to the one that the keeper started with, such as a hard link, or a symbolic link
  that has been replaced since. A keeper has a second to say that such a file is its own, so one that's
  suspended isn't found that way. It also delays the start of another keeper by that second.

### ssh
- ssh can't ask questions, so it needs a key or an agent, and the host's key in known_hosts.
- Don't set `ForkAfterAuthentication` for these hosts, since ssh has to stay in the foreground. A first hop
  can't have `AddressFamily inet6`, since its port is on 127.0.0.1. The keeper overrides neither.
- A later host is always reached through the hop before it, so its `AddressFamily` and any proxy don't apply,
  and its `LocalCommand` isn't run. As under `ssh -J`, `CanonicalizeHostname` only applies to it if that's
  `always`.
- A `Match exec` runs twice at each launch, for a host and for its jump hosts.
- Unless you have a connection open to a jump host, each hop logs in there for itself.
- The keeper can't see an ssh inside another command, such as a script as a `ProxyCommand`, or a host's own
  `command`. Nor does it look for further jump hosts behind a `ProxyCommand` that has a `J` or an `F` in an
  option, or any of `` | & ; ( ` ``. If such an ssh becomes a shared connection, closing that hop cuts whatever
  else uses it. So give it `-o ControlMaster=no`, or set `ControlMaster no` for its host.
- A keeper that's killed leaves a folder in /tmp for each ssh.

### Helpers
- The keeper is meant for one engineer's machine. As with any `ssh -D`, other users of it could connect to a
  helper's port, and so reach whatever its host can.
- A helper that reports every refusal as a general failure may need a `probe` to come up.
- A helper that just refuses everything once it has lost its host is never restarted.
- If your own helper gives up its port, new connections can reach a program that takes it, until the next test
  through that hop ends. That takes up to `test_every` and the test's own time.
- Your own helper's port is taken on trust where the keeper can't see who holds it. That's so without Linux
  5.14 or later, if the helper's open files are hidden, as under sudo, or if the port is root's and the keeper
  isn't, as with Docker.

## What's proved

In short, the keeper's decisions are proved: which hops to launch and stop, which hop to blame, and which
route to use. Its work with real processes, sockets and time is only tested.

These are proved of the keeper's decisions, for any config and any order of events. A hop is "up" or
"broken" here as the keeper was last told. A destination "needs" the chain that it uses or, while it has
no route, each chain that it's trying.

- Each destination's chains lead through the hosts that its config lists, each with its own settings.
  Chains that begin with the same hosts never get separate hops for them. A hop isn't launched again
  until its last process has been reported gone, even if a reload has changed it.
- While a chain that a destination needs is up as far as some hop, that hop isn't stopped. A hop's
  failure counts against no other hop, and an unreachable destination counts against none. After
  either, the destination goes on trying that chain.
- A hop is stopped only if it was found broken, a reload changed it, the hop before it is down, or no
  destination needs it. In each of those cases it's told to stop.
- A destination starts with no route, and only gets the chain whose test has just passed. A pass
  counts only if it went through every hop of that chain, and none of them has gone down since. The
  route is lost when one of those hops is down, its test finds the destination unreachable or a reload
  makes it start over, and not otherwise.
- A hop that has failed waits twice as long as last time, from `first_delay` up to `max_delay`. If it had
  stayed up for `max_delay`, it waits `first_delay`. Only a reload that changes the hop cuts that wait
  short. After the wait it's launched again, if it's needed and the hop before it is up.
- A destination without a route tries one more chain after each `move_after`, until it's trying them
  all. Each chain that it needs is tested when that's due, if its first hop is up. Unless a reload has
  changed the destination meanwhile, the next test is due within `test_every` of the last one's end, or
  within `max_delay` if the destination was unreachable.
- No launch, test or move falls due before the time at which the keeper asks to be woken.
- A reload leaves an unchanged hop and an unchanged destination just as they were. A changed hop is no
  longer up, and has no delay. A test that began before its destination was changed or removed decides
  nothing.
- A changed destination keeps its route if it still has the same `address` and `port`, and the chain in
  use with the same hosts. Otherwise it starts over. So does one that had no route, whatever the change.

These are proved of the ports that are picked, unless the `run` or the reload is refused:

- Each destination with no `local_port` gets a pick, and one that has a `local_port` gets none.
- No two picks are the same, and none is a port that the config has written.
- Picking again leaves a destination's earlier pick as it is, while it still has no `local_port`.
- A written port always wins over a pick.

These are proved of a chain's test, given what each connection through a helper reported:

- It passes just if the destination took a connection through the chain's last hop.
- The hop that it blames didn't answer its probe, and every nearer hop did. A probe that gets no
  answer always leads to blame, and the destination is only called unreachable if every hop answered.
- If a connection couldn't be made for lack of open files, the test decides nothing.
- If the check after the test finds that a host's own helper on the way has lost its port, such a hop
  is reported and the test decides nothing. Nor does it if that check fails, as for lack of open files.
  Otherwise the test's result stands.

These are proved of the code that carries out the decisions:

- Until the program ends, a helper is launched or stopped only when the keeper has decided so. No launch,
  stop or test that it decides on is left out.
- A test's result, or the news that a helper is up, isn't altered as it's handed to the keeper.
- A new helper is only reported up after a check of its port has passed, or found that the system
  doesn't show who holds it.
- When a destination's new connections are switched, other than by a reload, it's to the last hop of the
  chain in use, or to nowhere if it has none.
- A reload is only taken from a caller whom the system names as the keeper's own user. One that's
  refused leaves the keeper's decisions as they were, and isn't applied to the ports or the connections.

## What's only tested

The proofs are about calls that return, so they don't rule out a crash, or a probe that never ends.
These are only tested:

- Reading a helper's reply as an answer, a refusal or silence, and choosing the address to probe.
- How long a probe waits, and that a hop which is busy isn't taken for a silent one.
- Noticing that a hop only seems silent because the keeper is out of open files.
- Those checks of a helper's port, by asking ssh or reading /proc, and that one follows each test
  through a host's own helper.
- That your ssh config applies to each hop, that a later hop is sought where it says, and that its
  forwardings are left out. Also that a hop offers no connection to a jump host for others to share.
- Telling when a new helper is up or has failed to start, and that the keeper hears of every exit and
  every test's result. Also really waking at the time that the keeper asked for.
- That an unreachable destination is tested again after growing delays.
- Starting and ending real processes, each with its own host's command line. That a hop never gets a
  second process is also checked at each launch. A first hop's launch begins with `ssh -G`, and it's
  only tested that its ssh follows, unless the hop has been stopped by then.
- Keeping the local ports, and other programs off them.
- Holding a new connection until there's a route, relaying, and resetting a connection whose hop has
  broken or closed.
- That the port that's printed for a destination reaches it, and by the route that's printed.
- That a pick is the first free port, in order of name, and when picking is refused. Also that the
  keeper opens the ports that were picked, and remembers them from one reload to the next.
- Finding the keeper of a file, and the list of changes that `reload` prints. Also what a reload does to
  the ports, the connections and the timing of waits, and that a refused one closes the ports it opened.
- Reading the config, the `check` command, and all else that's printed.

The files src/main*.tests run the whole program on a simulated network, through set and generated failures
and reloads. The scripts in test/ run the built program, and each begins by saying what it checks. They
share the code in test/support. The scripts in slow/ take minutes or need an idle machine, so they're run by
hand.

The scripts need Python 3. Those with the real ssh client are skipped without `ssh` or Python's cryptography
package, and a few need Linux 5.14. They have a small SSH server of their own, so nothing is tested against a
real sshd. A caller who's another user is only simulated.

## The source

Check a change with `stet prove --thorough`, and then `stet test --thorough --scripts`. NOTES.md has the rules
that must always hold.

| Files in src/ | What they have |
|-|-|
| config, plan, changes | The config file, which hops are shared, and what an edit has changed |
| keeper, keeper_reload, hop, route, delays | The decisions, with no processes or sockets |
| keeper_rules | The terms that the keeper's claims use |
| runner | The event loop, which carries out the decisions |
| switchboard, roster, traffic | What the tasks share: the plan and the routes, the helpers, and what each hop is carrying |
| helpers, helpers_ssh, command, jumps, holders | The helper processes, their jump hosts, and who holds their ports |
| probe, probers, checkups, socks, lag | Testing a chain, probing a hop, and how long to wait for either |
| ports, listeners, picks | Opening and holding the keeper's own ports, and choosing those that the config leaves out |
| clients, doors | Taking connections at a local port, and those by which a later hop reaches its host |
| relay, endings | Carrying a connection's bytes, and judging whether its end was clean |
| control, reloads | Finding a running keeper, and passing a reload to its event loop |
| main, survey, failures, messages, output | The three commands, and what they print |
