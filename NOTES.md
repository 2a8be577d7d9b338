# Notes

## Rules that must always hold
README.md has the limits that these refer to.

1. My destination keeps the same local port through every reconnection, whether I wrote it or it was
   picked. Only my own reload moves it. One that I write is never swapped for another, and is refused if
   it's taken.
2. A working hop is never restarted because one beyond it failed.
3. A shared hop runs as exactly one process, through any reload too.
4. A hop closes only when no destination needs it, unless it or a hop before it broke, or was changed
   by a reload.
5. The route that's printed is the one that my connections take, and it passed a test from end to
   end. That holds through any reload, and even if another program holds the port that a helper was
   given. Its two limits are about the port of a host's own `command`, and never about ssh's.
6. A hop that keeps failing is tried again after longer and longer delays, and never given up on.
7. A healthy hop comes up, whatever forwardings my ssh config lists.
8. A host's name in my ssh config means the same host and key wherever it is in a chain, and that key is
   checked as strictly as my ssh config asks. The limit is `CanonicalizeHostname yes`.
9. A transfer that keeps moving, in either direction, never gets a working hop restarted. Nor does a
   download that I read slowly, pause or cancel. One limit is `busy_timeout`. Another is that an upload
   on a link below 0.5 Mbit/s can be cut while it's moving.
10. A reload disturbs only what my edit changed, and a refused one disturbs nothing.
11. Only the keeper's own user can reload it.
12. No two destinations share a local port, and the port that's printed for a destination is the one
    that reaches it. While the keeper holds it, no other program can open it, even by `SO_REUSEPORT`.
13. Closing a hop cuts no other hop that works, and no ssh of my own. The limit is an ssh that the keeper
    can't find in a command of mine.
14. A connection is reset, and isn't resumed, when one of its hops breaks or closes. So an answer that
    was cut short never ends cleanly, and a whole one does. The limits are a helper that cuts a connection
    while every hop works, and a keeper that's out of open files.

## Other rules
### Hops and helpers
- A helper that's being stopped gets SIGTERM, and SIGKILL two seconds later. No helper outlives the
  keeper.
- A helper may have as many open files as the keeper, which takes the hard limit, up to 131,072.
- ssh starts with no port at all, and a brief `ssh -O forward -D` then asks it for its own. That goes through
  a socket in a private folder in /tmp. The socket is removed at once, and the folder when the hop ends.
- If ssh refuses my ssh config, that launch fails with ssh's message. If it's slow to read it, that
  counts against the launch's `start_timeout`.
- A helper that couldn't open its port is retried with a newly picked one. `check` only reports that
  after the third port, but reports a lost port at once.
- A port that nobody holds isn't called lost: the hop has `stopped answering` if a test needs it then.

### Tests and routes
- `run` tests each chain before it's used and for as long as it's used, and doesn't test chains that
  stand by.
- A test passes if the destination accepts a TCP connection. Nothing is sent on it.
- Tests begin at least a millisecond apart, so with thousands of destinations they can run late.
- A call to a host's own `command` may wait four turns at each busy hop before it, since such a helper
  may call its host anew for each request. A helper that's starting may wait sixteen.
- A destination without a route tries its chains in the config's order, starting from the top, and takes
  the first that passes. It stays on that one, even once an earlier chain of its own is mended.
- Running out of open files isn't held against a hop that's up, or against a route. Until there
  are files to spare, tests decide nothing, so a hop that goes silent then is found later.

### Connections and ports
- A new connection whose call fails waits out `hold_clients`, and takes a new route at once. Meanwhile
  it calls again after each `first_delay` or `test_every`, whichever is shorter. A call that's under way
  when the time is up gets its own time.
- A connection that's waiting for a route stays with its destination, even if its port doesn't.
- Whenever a helper ends a connection, the keeper greets it and hangs up, to see that the end wasn't its
  own exit. A host's own helper may outlive its host, so its hop is probed too, and the hops before it are
  checked in the same way. Connections through one hop that end together share their probe of it.
- If a written local port is taken, or none is free to pick, nothing is launched.
- A port that a helper has been given isn't picked, even if the helper hasn't opened it yet.
- If the keeper runs out of open files while it picks, it says so, and doesn't try further ports.

### The config, reloads and output
- Unknown names in the config are refused, and so is a chain that names a host twice or repeats another
  of the same destination.
- A setting that's written out differs from one that's left out, so `"port": 22` changes a host, and
  writing in the port that was picked changes a destination.
- A destination that keeps its route on a new local port has that route printed again.
- A hop keeps its process and its delay through a reload if it's still needed, and its host and those
  before it have the same names and settings. A changed one is closed, and its replacement starts once the
  old process is gone.
- New `timing` applies to each wait that begins after the reload.
- A hop whose host was taken out of the config has no delay if it's put back.
- A keeper's file is the one that its path led to at the start, or whichever it leads to now.
- A reload that gave up waiting isn't taken up later, unless the keeper had already begun on it.
- If nobody reads the output, the tunnels carry on, and the newest 100,000 lines are kept.
