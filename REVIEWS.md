# Reviews

## 2027-01-07, at 8caf535

I ran the built program with the real ssh client, the test scripts' hosts and helpers of my own.

These held up:
- Picks at both ends of the range, and beside other listeners and another keeper.
- 600 random reloads against a model, with taken ports and open connections, 1,500 reloads by twelve
  callers at once, and two `run`s of one file begun together, 150 times.
- Configs that are cut short, repeat a name or have odd values, and 25 further settings in ssh's config.
- Half-closed transfers, a suspended keeper, `nohup`, a helper that prints without end, and six minutes
  of idle connections with nobody reading the output.

### Bugs, worst first

**1. A download that a broken hop cuts short ends cleanly, if the last hop has its own `command`.**

- Input: the chain is `["east", "inner"]`, and east is ssh. inner's `command` is a plain SOCKS5 proxy. It
  calls its host anew for each request, reports a general failure if it can't, and closes a client's
  connection when the far one ends. It exits 0.2 s after SIGTERM, and listens until then. The service
  sends half of its answer and pauses. Kill east's ssh.
- Right answer: the client's connection is reset. NOTES.md says that one is "reset when one of its hops
  breaks or closes, so that a part of an answer can't pass for the whole". README.md allows this helper.
- It did: the client read the half and then a clean end of data, 20 times in 20, while the keeper printed
  `hop east: was killed by signal 9`. A client that reads to the end takes half a dump for all of it. If
  the helper dies at once on SIGTERM, the client is reset, 30 times in 30.
- The same happens with that proxy as the only hop, however it takes SIGTERM. Kill its host under the
  download, and the client gets a clean end. `hop east: stopped answering` follows 5 s later.

**2. Another program can open a destination's local port, and then gets half of its connections.**

- Input: web has `port` 8080 and no `local_port`, and `run` prints `web: picked port 18080`. Then the same
  user starts a server on 127.0.0.1:18080 that sets `SO_REUSEPORT`, as some do by default. In Python
  that's `socket.create_server(("127.0.0.1", 18080), reuse_port=True)`.
- Right answer: that server is told that the port is in use, as it is without the option, and every
  connection reaches web. Rule 14 says that the port that's printed for a destination is the one that
  reaches it, and the limits of rule 5 are only about helpers' ports.
- It did: the server started. Of 200 connections to 18080, 100 reached web and 100 the other server. The
  keeper printed nothing, even after its next test. If the other server starts first, its port is rightly
  skipped.

**3. With a long `first_delay`, a new connection is reset well before `hold_clients` is up.**

- Input: db has the chains `[["east"], ["west"]]`, and `timing` is `{"first_delay": 30, "move_after": 2}`.
  Once db has a route, freeze east's helper with SIGSTOP, and connect to db.
- Right answer: the connection waits, and goes through west. README.md says that a new connection waits
  `hold_clients` for a route, which is 30 s here, and west was in use after 17 s.
- It did: the connection was reset after 5 s. With `first_delay` at 1, the same one waits and gets through.

### For the owner to decide

README.md, NOTES.md or the ticket allows each of these. I tried each, and each could hurt.

1. **A port can pass to another destination, under the clients that use it.** Here prod and staging both
   have `port` 5432.
   - staging is running on its pick, 15432. A reload adds prod, which gets 15433. After a restart with
     the same file, 15432 reaches prod. README.md warns of this.
   - staging has 15432 written, and prod 15433. Delete both `local_port`s and reload, and 15432 reaches
     prod at once. The picks are printed. Should a destination keep the port that it's already on?
2. **A harmless edit cuts working connections, if the destination has no route just then.** db's service
   stopped taking new connections, and an open one still worked. I wrote in db's pick as its
   `local_port`, as README.md advises, and the reload reset that connection. NOTES.md says that such a
   destination starts over, but README.md says that "a new `local_port` cuts nothing".
3. **A large reload stalls every tunnel, and can report failure though it took effect.** Adding 1,000
   destinations held up an unchanged one's open connection for 0.3 s, 3,000 for 3 s and 6,000 for 12 s.
   The last `reload` exited with 1, `hasn't answered in 10s`, and the keeper then applied it.
4. **Picked ports don't keep out a second `run`, where the keeper can't be found.** With its folder
   unusable, a second `run` of the file took 15433 and launched the shared hop again. One also started by
   a hard link, while the first keeper was suspended.
5. **Anyone on the machine can use a helper's port.** With no password, I reached an address through
   east that no destination lists. I couldn't try it as another user.
6. **A stranger on a port that a host's own helper gave up gets the destination's connections.** It got
   them for 4.8 s, with the default timing.
7. **A host that dies just after a 10 MB upload is found 132 s later**, even though the upload had finished.
8. **Some broken hops are hard to make out.** If a `command` refuses everything once its host is gone,
   `check` says `every hop works`. With `ForkAfterAuthentication yes`, a healthy host never comes up, and
   all that's said is `exited with code 0`.

## 2027-01-07, second review, at 03237cc

The code is the same as above, so I looked elsewhere and didn't repeat those bugs. I ran the built
program with the real ssh client and the test scripts' hosts. There was no real sshd.

These held up:
- Two keepers of different files begun together, 300 times, wanting one port that's picked or written.
- Reloads with odd users, addresses and commands, and with huge timings, beside an open connection.
- 3,000 clients waiting for one repair, bursts of 4,000, and an upload after the service's half-close.
- 240 kills of a chain's hops under open connections. Each connection was reset, and memory and open
  files stayed level.
- Output held by Ctrl-S, the program's file deleted while it runs, and killing the process that tracks
  a helper.

### Bugs, worst first

**1. On a slow link, a download that's read slowly, paused or canceled gets a working hop restarted.**

- Input: dump and db both have the chain `["east"]`, which is ssh, and the timing is the default. The link
  to east is `slow_link(port, 125_000)` of test/links.py, or 1 Mbit/s. db has an idle connection open.
  As soon as both have routes, a client asks dump for 20 MB, and does one of these:
  - It reads steadily at 20 KB/s.
  - It reads at full speed for 8 s, and then closes its connection, as Ctrl-C does.
  - It reads at full speed for 8 s, and then pauses, as a pager does. Here the link was 2 Mbit/s.
- Right answer: east stays up, db's connection carries on, and a download that's still wanted arrives
  whole. Rule 9 says that a transfer that keeps moving never gets a working hop restarted, and rule 4 that
  a needed hop closes only if it broke. east was sending throughout, and the 2 MB that ssh queues take
  16 s at 1 Mbit/s, far below `busy_timeout`. Through a plain `ssh -L` on that link, a client that read at
  20 KB/s for its first 100 s got all 20 MB.
- It did: `hop east: stopped answering`, 16 to 30 s after the download began, 5 times in 5 for each of
  the three. db's connection was reset every time. The steady reader was reset after 1.7 MB, and the
  paused one after 6.2 MB. So canceling one download cuts every other tunnel through that hop.
- These did no harm, in one try each: reading at full speed or at 50 KB/s at 1 Mbit/s, canceling at
  2 Mbit/s, and pausing at 4 Mbit/s.

**2. Closing one hop cuts another, and my own ssh session, if they share a jump host by `ControlMaster`.**

- Input: a has the chain `["east"]`, and this is the ssh config:

      Host east west
        ProxyJump gate
      Host *
        ControlMaster auto
        ControlPath ~/.ssh/cm-%h
        ControlPersist 10m

  Start the keeper with no connection to gate open. Once a has a route, add b with the chain `["west"]`,
  and reload. Connect to b, and start an ssh of your own to gate (I used `ssh -W`). Remove a, and reload.
- Right answer: only east closes. b is unchanged, so README.md says that its route and connections carry
  on, and rule 11 that a reload disturbs only what my edit changed. README.md says that my ssh config
  applies, and doesn't warn of these settings.
- It did: `reload` printed only `a: removed` and `reloaded`. The keeper printed `hop east: closed`, and
  then `hop west: exited with code 255` and `b on port 9401: no route`. b's connection was reset, and my
  own ssh ended too, 5 times in 5. Without the three `Control` lines, both carried on.
- It needs no reload. Give db the chains `[["east"], ["west"]]`, where only west reaches it. The keeper
  prints `using west` and closes east, and west exits 4 ms later and has to be launched again. That
  happens without `ControlPersist` too.

### For the owner to decide

README.md or NOTES.md allows each of these. I tried each, and each could hurt.

1. **A request is still delivered after its client has given up.** While east was down, three clients in
   turn sent a request, waited a second and hung up, the last with a reset. The service got all three
   once the route was back, 5 to 7 s later. A client that retries a payment would make it several times.
2. **An upload on a link below 0.5 Mbit/s is cut while it's moving.** At 256 kbit/s, 1 MB needs 31 s, and
   east was restarted after 23 s. README.md gives that rate, but rule 9 names only `busy_timeout` as its
   limit, and no setting changes the rate.
3. **A test uses up a service that takes just one connection,** as `nc -l` does. The keeper's first test
   took it, and the keeper printed `using`, and 5 s later `can't reach`. No client ever got it.
4. **A healthy helper never comes up if it reports every refusal as a general failure,** when its host
   doesn't listen on its own 127.0.0.1. All that `check` says is `didn't come up in time`. A `probe`
   mends it, but nothing points to that.
