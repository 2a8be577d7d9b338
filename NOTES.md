# Notes

## Open questions
- **Does "tests every chain" include the chains that stand by?** Testing one needs its hops to run,
  and then no hop would ever close. So `run` tests each chain before it's used and for as long as
  it's used, and `check` tests every chain once, including those that stand by.
- **Should a destination go back to its first chain once that's mended?** The spec moves "when
  necessary", and a move cuts open connections. So it stays on a chain that works.
- **What kind of helper is a hop?** The spec doesn't say. One process has to serve several
  destinations, and a test has to tell a silent service from a dead hop. So a helper offers SOCKS5
  on its local port, as `ssh -D` does. A helper that forwards to just one address won't do.

## Rules that must always hold
1. My destination keeps the same local port through every reconnection.
2. A working hop is never restarted because one beyond it failed.
3. A shared hop runs as exactly one process.
4. A hop closes only when no destination needs it, unless it broke or a hop before it did.
5. The route that's printed is the one that my connections take, and it passed a test from end to
   end.
6. A hop that keeps failing is tried again after longer and longer delays, and never given up on.
