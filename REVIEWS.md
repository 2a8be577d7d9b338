# Reviews

## 2027-01-07, at 8caf535

I ran the built program with the real ssh client, the test scripts' hosts and helpers of my own.

These held up:
- Picks at both ends of the range, and beside other listeners and another keeper.
- 600 random reloads against a model, with taken ports and open connections, 1,500 reloads by twelve
  callers at once, and two `run`s of one file begun together, 150 times.
- Configs that are cut short, repeat a name or have odd values, and 25 further settings in ssh's config.
- Half-closed transfers, a suspended keeper, `nohup`, a helper that prints without end, and six minutes
  of idle connections with nobody reading the output.

### Bugs, worst first

**1. A download that a broken hop cuts short ends cleanly, if the last hop has its own `command`.**

- Input: the chain is `["east", "inner"]`, and east is ssh. inner's `command` is a plain SOCKS5 proxy. It
  calls its host anew for each request, reports a general failure if it can't, and closes a client's
  connection when the far one ends. It exits 0.2 s after SIGTERM, and listens until then. The service
  sends half of its answer and pauses. Kill east's ssh.
- Right answer: the client's connection is reset. NOTES.md says that one is "reset when one of its hops
  breaks or closes, so that a part of an answer can't pass for the whole". README.md allows this helper.
- It did: the client read the half and then a clean end of data, 20 times in 20, while the keeper printed
  `hop east: was killed by signal 9`. A client that reads to the end takes half a dump for all of it. If
  the helper dies at once on SIGTERM, the client is reset, 30 times in 30.
- The same happens with that proxy as the only hop, however it takes SIGTERM. Kill its host under the
  download, and the client gets a clean end. `hop east: stopped answering` follows 5 s later.

**2. Another program can open a destination's local port, and then gets half of its connections.**

- Input: web has `port` 8080 and no `local_port`, and `run` prints `web: picked port 18080`. Then the same
  user starts a server on 127.0.0.1:18080 that sets `SO_REUSEPORT`, as some do by default. In Python
  that's `socket.create_server(("127.0.0.1", 18080), reuse_port=True)`.
- Right answer: that server is told that the port is in use, as it is without the option, and every
  connection reaches web. Rule 14 says that the port that's printed for a destination is the one that
  reaches it, and the limits of rule 5 are only about helpers' ports.
- It did: the server started. Of 200 connections to 18080, 100 reached web and 100 the other server. The
  keeper printed nothing, even after its next test. If the other server starts first, its port is rightly
  skipped.

**3. With a long `first_delay`, a new connection is reset well before `hold_clients` is up.**

- Input: db has the chains `[["east"], ["west"]]`, and `timing` is `{"first_delay": 30, "move_after": 2}`.
  Once db has a route, freeze east's helper with SIGSTOP, and connect to db.
- Right answer: the connection waits, and goes through west. README.md says that a new connection waits
  `hold_clients` for a route, which is 30 s here, and west was in use after 17 s.
- It did: the connection was reset after 5 s. With `first_delay` at 1, the same one waits and gets through.

### For the owner to decide

README.md, NOTES.md or the ticket allows each of these. I tried each, and each could hurt.

1. **A port can pass to another destination, under the clients that use it.** Here prod and staging both
   have `port` 5432.
   - staging is running on its pick, 15432. A reload adds prod, which gets 15433. After a restart with
     the same file, 15432 reaches prod. README.md warns of this.
   - staging has 15432 written, and prod 15433. Delete both `local_port`s and reload, and 15432 reaches
     prod at once. The picks are printed. Should a destination keep the port that it's already on?
2. **A harmless edit cuts working connections, if the destination has no route just then.** db's service
   stopped taking new connections, and an open one still worked. I wrote in db's pick as its
   `local_port`, as README.md advises, and the reload reset that connection. NOTES.md says that such a
   destination starts over, but README.md says that "a new `local_port` cuts nothing".
3. **A large reload stalls every tunnel, and can report failure though it took effect.** Adding 1,000
   destinations held up an unchanged one's open connection for 0.3 s, 3,000 for 3 s and 6,000 for 12 s.
   The last `reload` exited with 1, `hasn't answered in 10s`, and the keeper then applied it.
4. **Picked ports don't keep out a second `run`, where the keeper can't be found.** With its folder
   unusable, a second `run` of the file took 15433 and launched the shared hop again. One also started by
   a hard link, while the first keeper was suspended.
5. **Anyone on the machine can use a helper's port.** With no password, I reached an address through
   east that no destination lists. I couldn't try it as another user.
6. **A stranger on a port that a host's own helper gave up gets the destination's connections.** It got
   them for 4.8 s, with the default timing.
7. **A host that dies just after a 10 MB upload is found 132 s later**, even though the upload had finished.
8. **Some broken hops are hard to make out.** If a `command` refuses everything once its host is gone,
   `check` says `every hop works`. With `ForkAfterAuthentication yes`, a healthy host never comes up, and
   all that's said is `exited with code 0`.
