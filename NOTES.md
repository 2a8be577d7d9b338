# Notes

## Open questions
- What should a client see if its answer ends behind a host's own `command`, and the keeper has no open
  file with which to probe that hop? For now it waits `probe_timeout` for one, and then ends cleanly if
  the helpers are still running, as a whole answer has to. That's a limit of rule 16. A reset would close
  it, but would spoil whole answers for as long as the shortage lasted.

## Rules that must always hold
1. My destination keeps the same local port through every reconnection, whether I wrote it or it was
   picked. Only my own reload moves it.
2. A working hop is never restarted because one beyond it failed.
3. A shared hop runs as exactly one process, through any reload too.
4. A hop closes only when no destination needs it, unless it or a hop before it broke, or was changed
   by a reload.
5. The route that's printed is the one that my connections take, and it passed a test from end to
   end. That holds through any reload, and even if another program holds the port that a helper was
   given, with two limits. A port whose holder can't be seen is trusted, as with Docker or sudo, though
   ssh's never is. And a port that a host's own `command` gives up can go unnoticed until the next test
   through it ends, which takes up to `test_every` and that test's own time.
6. A hop that keeps failing is tried again after longer and longer delays, and never given up on.
7. A healthy hop comes up, whatever forwardings my ssh config lists.
8. A hop's key is checked as strictly as my ssh config asks for that host, wherever it is in a chain.
9. A transfer that keeps moving, in either direction, never gets a working hop restarted. Nor does a
   download that I read slowly, pause or cancel. README.md gives the limit, which is `busy_timeout`.
10. A host's name in my ssh config means the same host and key, wherever it is in a chain, with one
    limit. As under `ssh -J`, `CanonicalizeHostname yes` doesn't complete a later hop's name.
11. A reload disturbs only what my edit changed, and a refused one disturbs nothing.
12. Only the keeper's own user can reload it.
13. A `local_port` that I write is never swapped for another. If it's taken, that's refused.
14. No two destinations share a local port, and the port that's printed for a destination is the one
    that reaches it. While the keeper holds it, no other program can open it, even by `SO_REUSEPORT`.
15. Closing a hop cuts no other hop that works, and no ssh of my own. README.md gives the limit, which is
    an ssh that the keeper can't find in a command of mine.
16. An answer that a broken hop cut short never ends cleanly, and a whole one does. README.md gives the
    limits.

## Other rules
- A hop is a host together with the way to it. One host that's reached in two ways is two hops.
- A helper offers SOCKS5 on its local port, as `ssh -D` does. One that forwards to just one address
  won't do.
- `run` tests each chain before it's used and for as long as it's used, and doesn't test chains that
  stand by. `check` tests every chain once, including those.
- Tests begin at least a millisecond apart, so with thousands of destinations they can run late.
- A call to a host's own `command` may wait four turns at each busy hop before it, since such a helper
  may call its host anew for each request. A helper that's starting may wait sixteen.
- A destination stays on a chain that works, even once an earlier chain of its own is mended.
- A destination needs the hops of the chain that it uses. While it has no route, it needs those of
  every chain that it has tried since, and takes the first that passes.
- Further chains are tried in the config's order, starting from the top.
- The hops beyond a broken one are restarted with it, since their connections went through it.
- A test passes if the destination accepts a TCP connection. Nothing is sent on it.
- A connection that's open is reset when one of its hops breaks or closes, so that a part of an
  answer can't pass for the whole. It isn't resumed.
- Connections through one hop that end together share their probe of it.
- Local ports are on 127.0.0.1 only. If a written one is taken, or none is free to pick, nothing is
  launched.
- A port that a reload takes from one destination is free to be picked for another in that reload.
- A port that a helper has been given isn't picked, even if the helper hasn't opened it yet.
- If the keeper runs out of open files while it picks, it says so, and doesn't try further ports.
- If ssh refuses my ssh config, that launch fails with ssh's message. If it's slow to read it, that
  counts against the launch's `start_timeout`.
- A helper that can't open its own port is a failed hop, and is retried with a newly picked port.
  `check` only reports that after the third port.
- `check` reports a lost port at once. A port that nobody holds isn't called lost: the hop has
  `stopped answering` if a test needs it then.
- A helper that's being stopped gets SIGTERM, and SIGKILL two seconds later. No helper outlives the
  keeper.
- A helper may have as many open files as the keeper, which takes the hard limit, up to 131,072.
- Running out of open files isn't held against a hop that's up, or against a route. Until there
  are files to spare, tests decide nothing, so a hop that goes silent then is found later.
- If nobody reads the output, the tunnels carry on, and the newest 100,000 lines are kept.
- The config is read at the start, and at each `reload`. Unknown names in it are refused, and so is a
  chain that names a host twice or repeats another of the same destination.
- A changed destination that has no route always starts over, even if only its `local_port` changed.
- A new connection whose call fails waits out `hold_clients`, and takes a new route at once. Meanwhile
  it calls again after each `first_delay` or `test_every`, whichever is shorter. A call that's under way
  when the time is up gets its own time.
- A connection that's waiting for a route stays with its destination, even if its port doesn't.
- A setting that's written out differs from one that's left out, so `"port": 22` changes a host, and
  writing in the port that was picked changes a destination.
- A destination that keeps its route on a new local port has that route printed again.
- A keeper's file is the one that its path led to at the start, or whichever it leads to now. A second
  `run` of that file by the same user exits with 2.
- A hop whose host was taken out of the config has no delay if it's put back.
- A reload that gave up waiting isn't taken up later, unless the keeper had already begun on it.
