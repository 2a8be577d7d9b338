// These tests run the real main on a simulated machine, whose ssh reaches a fake network.
import exec
import json
import net
import tasks
import server/scenarios {
  CommandResult, HostProcess, becomes_true, run_command, start_command, wait, write_file,
}
import ./config { Config }
import ./fake_network { FakeNetwork, Health, Network, read_line }
import ./samples { Edit, config_of, sample_config }
import ./scenes {
  Place, Seconds, db, every_hop, goes_on, is_reset, news, open_client, other_config, printed_route,
  printing, reload_to, route_taken, said, usual_config, web, with_config, with_keeper,
}

with scenarios, Network = FakeNetwork.new()

// Only this file can call main.
pub fn run_for_scene() -> u8 { main() }

test "a shared hop is launched once, and each destination's route is printed" {
  with_keeper(keeper => {
    expect route_taken(db) == "east > inner > db.internal"
      and route_taken(web) == "east > web.internal"
    wait(1m)
    expect Network.launches() == ["east", "east > inner"]
    expect said(keeper, "db on port 7000")
      == ["trying east > inner > db.internal:80", "using east > inner > db.internal:80"]
    expect said(keeper, "web on port 7001").last() == "using east > web.internal:80"
  })
}

test "a config that's missing or wrong ends the program with 2" {
  with_config(() => {
    write_file("empty.json", `{"hosts": {}, "destinations": {}}`)
    expect run_command("run x")
      == CommandResult { exit_code: 2, stderr: "tunnel-keeper: \"x\": no such file or folder\n" }
    expect run_command("run empty.json") == CommandResult {
      exit_code: 2,
      stderr: "tunnel-keeper: empty.json: there are no destinations\n",
    }

    expect run_command("--help").stdout.contains("usage")
  })
}

test "a second keeper can't have the ports, and launches nothing" {
  with_keeper(_ => {
    second = run_command("run tunnels.json")
    expect second.exit_code == 2 and second.stderr.starts_with("tunnel-keeper: db: ")
    expect Network.launches().size == 2
  })
}

test "a second keeper of one file is refused, even once that has other ports" {
  with_keeper(_ => {
    write_file("tunnels.json", other_config())
    path = each("tunnels.json", "/here/../here/tunnels.json")
    expect run_command("run {path}") == CommandResult {
      exit_code: 2,
      stderr: "tunnel-keeper: a keeper is already running {path}\n",
    }

    expect Network.launches().size == 2 and route_taken(db) == "east > inner > db.internal"
  })
}

test "a keeper starts beside another file's, and after its own has ended" {
  with_keeper(first => {
    write_file("other.json", other_config())
    other = start_command("run other.json")
    first.signal(each(:term, :kill))
    wait(5s)
    again = start_command("run tunnels.json")
    wait(2s)
    expect route_taken(7100) == "west > cache.internal"
      and route_taken(web) == "east > web.internal"
    expect other.stderr() == "" and again.stderr() == ""
  })
}

test "a keeper that can't have its socket says so, and keeps the tunnels all the same" {
  with_config(() => {
    write_file("/tmp/tunnel-keeper-0", "not a folder")
    keeper = start_command("run tunnels.json")
    wait(2s)
    expect keeper.stderr().starts_with("tunnel-keeper: this keeper can't be reloaded: ")
    expect route_taken(db) == "east > inner > db.internal"
  })
}

test "only the hop that broke is restarted, and the destination comes back on the same port" {
  with_keeper(keeper => {
    bystander = net.connect("127.0.0.1", web)
    expect read_line(bystander) == "east > web.internal"

    Network.set("inner", each(Health.down, Health.frozen))
    expect becomes_true(20s, () => said(keeper, "db on port 7000").last() == "no route")
    Network.set("inner", :fine)
    expect route_taken(db) == "east > inner > db.internal"
    expect Network.launches() == ["east", "east > inner", "east > inner"]

    bystander.add("never cut\n")
    expect read_line(bystander) == "never cut"
    expect said(keeper, "hop east") == ["up"]
  })
}

test "a silent first hop is blamed, and the hop beyond it isn't" {
  with_keeper(keeper => {
    Network.set("east", :frozen)
    wait(16s)
    expect said(keeper, "hop east") == ["up", "stopped answering, retry in 1s"]
    expect said(keeper, "hop east > inner") == ["up", "closed"]
  })
}

test "a destination moves to its other chain, and the shared hop is still retried for the rest" {
  with_keeper(keeper => {
    Network.set("east", :down)
    wait(40s)
    expect route_taken(db) == "west > inner > db.internal"
    expect said(keeper, "db on port 7000")[2..]
      == ["no route", "trying west > inner > db.internal:80", "using west > inner > db.internal:80"]
    expect said(keeper, "hop east")[2..] == [2, 4, 8, 16, 30].map(
      delay => "exited with code 255 (Connection refused), retry in {delay}s"
    )

    Network.set("east", :fine)
    expect route_taken(web) == "east > web.internal"
      and route_taken(db) == "west > inner > db.internal"
    expect Network.launches() == ["east", "east > inner", "west", "west > inner", "east"]
  })
}

test "a new connection waits for the next route, whatever `first_delay` is" {
  (first_delay, west) = (each(1s, 20s, 30s), each(Health.fine, Health.down))
  settings = sample_config(["db: east | west"], config.Timing { first_delay, move_after: 2s })
  with_keeper(settings, keeper => {
    Network.set("east", :frozen)
    Network.set("west", west)
    began = Clock.monotonic()
    client = net.connect("127.0.0.1", db)
    if west is :fine {
      expect becomes_true(20s, () => keeper.stdout().contains("using west"))
      expect tasks.limit_waits(1s, () => read_line(client)) == "west > db.internal"
    } else {
      expect client.next() fails _
      expect 30s <= Clock.monotonic() - began <= 31s
    }
  })
}

test "a service that's down or silent restarts no hop, and the spare hops close when it's back" {
  with_keeper(keeper => {
    Network.set("db.internal", each(Health.down, Health.frozen))
    wait(3m)
    expect said(keeper, "db on port 7000")[2..4]
      == ["can't reach east > inner > db.internal:80, retry in 1s", "no route"]

    Network.set("db.internal", :fine)
    wait(40s)
    taken = route_taken(db) else panic("db has a route")
    expect said(keeper, "db on port 7000").last() == "using {taken}:80"
    expect Network.launches() == ["east", "east > inner", "west", "west > inner"]
    spare = if taken.starts_with("east") { "west > inner" } else { "east > inner" }
    expect said(keeper, "hop {spare}") == ["up", "closed"] and said(keeper, "hop east") == ["up"]
  })
}

test "a chain that has been given up isn't said to be retried" {
  with_config(() => {
    write_file("two.json", json.encode(sample_config(["db: east | west", "web: east"])))
    Network.set("db.internal", :down)
    Network.set_lag("east", 4s)
    Network.set("west", :frozen)
    keeper = start_command("run two.json")

    // db's third test by east has been refused, and is still probing east when west passes.
    wait(29s)
    for address in ["db.internal", "west"] { Network.set(address, :fine) }
    wait(1m)
    expect said(keeper, "db on port 7000").last() == "using west > db.internal:80"
  })
}

test "a helper that never comes up is replaced" {
  with_config(() => {
    Network.set("east", :frozen)
    keeper = start_command("run tunnels.json")
    wait(22s)
    expect said(keeper, "hop east") == ["didn't come up in time, retry in 1s"]
    Network.set("east", :fine)
    expect route_taken(web) == "east > web.internal"
  })
}

test "a helper that can't open its port is a failed hop, and is retried" {
  with_config(() => {
    Network.set(fake_network.local_ports, :down)
    keeper = start_command("run tunnels.json")
    wait(5s)
    expect said(keeper, "hop east")
      == [1, 2, 4].map(delay => "couldn't open its local port, retry in {delay}s")
    expect fake_network.running().is_empty()
    Network.set(fake_network.local_ports, :fine)
    expect route_taken(db) == "east > inner > db.internal" and Network.rivals() == []
  })
}

test "a signal stops every helper, and frees the ports" {
  with_keeper(keeper => {
    _open_client = net.connect("127.0.0.1", db)
    keeper.signal(:term)
    expect keeper.wait_for_exit(1s) == 143
    expect Exec.signals.count(signal => signal is :term) == 2  // One for each helper.
    expect net.connect("127.0.0.1", db) fails _
  })
}

test "clients that call while two hops fail at once all get through, in any order of tasks" {
  with_keeper(_ => {
    routes = simulate(only: [], () => {
      for host in ["east", "inner"] { Network.set(host, :down) }
      _ = tasks.sleep(2s)
      for host in ["east", "inner"] { Network.set(host, :fine) }
      tasks.map([db, web, db, web], local_port => route_taken(local_port))
    })

    for at, taken in routes {
      expect taken is some(line)
        and line.ends_with(if at % 2 == 0 { "inner > db.internal" } else { "east > web.internal" })
    }
  })
}

type Step = change(Place, Health, Seconds) | call
type Story = List<Step> where it.size <= 10

const subjects: List<(net.Port, Text)> = [(db, "db on port 7000"), (web, "web on port 7001")]

// Checks the rules that hold at every moment. `spoiled` has the addresses that have ever failed.
fn check_rules(keeper: HostProcess, spoiled: Set<Text>) {
  expect fake_network.is_held(db) and fake_network.is_held(web)
  expect Network.rivals() == []
  for path in every_hop {
    if path.split_text(" > ").all(address => not spoiled.has(address)) {
      expect said(keeper, "hop {path}").all(line => line == "up" or line == "closed")
    }
  }

  // web needs east throughout.
  if not spoiled.has("east") { expect Network.launches().count(path => path == "east") == 1 }
}

test "the rules hold through any story of failures, and all is repaired afterward" (story: Story) {
  set_time_limit(120s)
  with_keeper(keeper => {
    var spoiled = Set<Text>()
    for step in story {
      match step {
        :change(place, health, seconds) => {
          Network.set(place.address(), health)
          if health is not :fine { spoiled.add(place.address()) }
          wait(seconds * 1s)
        }
        :call => for (local_port, subject) in subjects {
          taken = route_taken(local_port) else continue
          wait(10ms)  // Each write of the output takes a simulated millisecond or so.
          expect printed_route(keeper, subject) == "{taken}:80"
        }
      }

      check_rules(keeper, spoiled)
    }

    for place in Place.all { Network.set(place.address(), :fine) }
    wait(1m)
    check_rules(keeper, spoiled)
    var needed = Set<Text>()
    for (local_port, subject) in subjects {
      taken = route_taken(local_port) else panic("{subject} has no route")
      expect said(keeper, subject).last() == "using {taken}:80"
      needed.extend(every_hop.filter(path => taken.starts_with(path)))
    }

    expect fake_network.running() == needed
  })
}

// Runs the scene while a connection to this port carries a line each second. It mustn't be cut.
fn while_in_use(local_port: net.Port, scene: fn()) {
  client = net.connect("127.0.0.1", local_port)
  expect read_line(client) is not none
  tasks.cancel_when(scene, () => {
    while tasks.sleep(1s) is :woke {
      _ = Net.write(client, "more\n")
      expect read_line(client) == "more" or tasks.is_canceled()
    }
  })
}

type Lag = Int where 0 <= it <= 50

test "hops that carry data keep their routes and take clients, however calls lag" (
  east_lag: Lag,
  inner_lag: Lag?,
) {
  set_time_limit(120s)
  with_keeper(keeper => {
    settled = copy keeper.stdout()

    // Only db's connections go through inner. Without them, it's an idle hop behind a busy one.
    while_in_use(if inner_lag is none { web } else { db }, () => {
      Network.set_lag("east", east_lag * 1s)
      Network.set_lag("inner", (inner_lag else 0) * 1s)
      expect route_taken(db) == "east > inner > db.internal"
        and route_taken(web) == "east > web.internal"
      wait(1m)
      expect keeper.stdout() == settled
    })
  })
}

test "what's silent beyond a busy hop is found, after no more than the lag" (east_lag: Lag) {
  set_time_limit(120s)
  (silent, news) = each(
    ("inner", "hop east > inner: stopped answering"),
    ("db.internal", "can't reach east > inner > db.internal"),
  )

  with_keeper(keeper => while_in_use(web, () => {
    Network.set_lag("east", east_lag * 1s)
    Network.set(silent, :frozen)

    // The test waits for its turn, and then makes three calls, of which two time out.
    wait(5s + 3 * east_lag * 1s + 2 * 5s)
    expect keeper.stdout().contains(news) and said(keeper, "hop east") == ["up"]
  }))
}

test "a hop that carries data but takes no new calls is restarted in the end" {
  with_keeper(keeper => {
    while_in_use(web, () => {
      Network.set_lag("east", 1h)
      wait(2 * (5s + 2m))  // A test makes two calls, and each gets `busy_timeout` more.
    })

    wait(4s)
    expect said(keeper, "hop east")[..2] == ["up", "stopped answering, retry in 1s"]
  })
}

// Adds the fake network's archive or dump on port 7002, behind the hosts in `chain`.
fn transfer_config(name: Str, chain: Str) -> Config {
  sample_config(["db: east inner", "web: east", "{name}: {chain}"])
}

const archive: net.Port = 7002

// Returns whether all of it arrived.
fn upload(size: Int) -> Bool {
  client = net.connect("127.0.0.1", archive)
  _ = read_line(client)
  _ = Net.write(client, List.filled(size, u8(7)))
  Net.shutdown(client)
  read_line(client) == "{size}"
}

type Megabits = Int where 1 <= it <= 4
type Upload { after: Seconds, tenths_of_megabytes: Tenths }
type Tenths = Int where 1 <= it <= 100
type Uploads = List<Upload> where 1 <= it.size <= 3
type TimeToAccept = Int where 0 <= it <= 4

fn check_uploads(chain: Str, speed: Megabits, uploads: Uploads, seconds_to_accept: TimeToAccept) {
  with_keeper(transfer_config("archive", chain), keeper => {
    settled = copy keeper.stdout()
    Network.set_speed(chain.words().last() else panic("a chain has a hop"), speed * 125_000)
    Network.set_lag("db.internal", seconds_to_accept * 1s)
    tasks.each_index(uploads.size, at => {
      _ = tasks.sleep(uploads[at].after * 1s)
      expect upload(uploads[at].tenths_of_megabytes * 100_000)
    })

    wait(20s)
    expect keeper.stdout() == settled
  })
}

test "uploads arrive whole on a slow link, and every destination keeps its route" (
  is_two_hops: Bool,
  speed: Megabits,
  uploads: Uploads,
  seconds_to_accept: TimeToAccept,
) {
  set_time_limit(120s)
  check_uploads(if is_two_hops { "east inner" } else { "east" }, speed, uploads, seconds_to_accept)
}

test "uploads arrive even if the helper's buffers hold more than `busy_timeout` of them" {
  check_uploads("east", 1, List.filled(3, Upload { after: 0, tenths_of_megabytes: 100 }), 0)
}

test "a small upload doesn't use up the time of a destination that's slow to accept" {
  check_uploads("east", 1, [Upload { after: 3, tenths_of_megabytes: 2 }], 4)
}

// The time between tests, and then two calls that get no answer.
const time_to_find = 5s + 2 * 5s + 100ms

test "a host that dies under an upload is found at most `busy_timeout` later" {
  set_time_limit(120s)
  (chain, victim) = each(("east", "east"), ("east inner", "east"), ("east inner", "inner"))
  with_keeper(transfer_config("archive", chain), keeper => {
    client = net.connect("127.0.0.1", archive)
    expect read_line(client) is not none

    // The helper goes on taking data, for as long as it lives.
    dies_after = each(10s, 13s)
    tasks.cancel_when(
      () => {
        wait(dies_after)
        Network.set(victim, :frozen)
        wait(time_to_find + 2m)
      },
      () => while tasks.sleep(5s) is :woke { _ = Net.write(client, List.filled(1_000_000, u8(7))) },
    )

    blamed = keeper.stdout().lines().filter(line => line.contains("stopped answering"))
    expect blamed.size == 1 and blamed[0].contains("{victim}: stopped answering")
  })
}

test "a silent hop behind a slow upload is found while that goes on, and doesn't cut it" {
  with_keeper(transfer_config("archive", "east"), keeper => {
    Network.set_speed("east", 125_000)
    Network.set("inner", :frozen)
    expect upload(10_000_000)
    expect said(keeper, "hop east > inner")[1..].first() == "stopped answering, retry in 1s"
    expect said(keeper, "hop east") == ["up"]
  })
}

// Has inner's helper exit and be launched again, while calls through east lag.
fn check_start_behind(keeper: HostProcess, lag: Duration) {
  Network.set_lag("east", lag)
  Network.set("inner", :down)
  wait(500ms)
  Network.set("inner", :fine)
  wait(2m)
  expect said(keeper, "hop east > inner")
    == ["up", "exited with code 255 (Connection closed), retry in 1s", "up"]
}

test "a hop that starts behind a transfer has the time to come up" {
  set_time_limit(120s)
  lag = each(5s, 16s, 40s)
  with_keeper(transfer_config("archive", "east"), keeper => {
    if each(true, false) {
      expect upload(10_000_000)
      check_start_behind(keeper, lag)
    } else {
      while_in_use(web, () => check_start_behind(keeper, lag))
    }
  })
}

test "a transfer that holds nothing up gives a silent hop no more time to start" {
  with_keeper(transfer_config("archive", "east"), keeper => while_in_use(web, () => {
    expect upload(10_000_000)
    Network.set("inner", :down)
    wait(500ms)
    Network.set("inner", :frozen)
    wait(21s)
    expect said(keeper, "hop east > inner").last() == "didn't come up in time, retry in 2s"
  }))
}

test "an upload doesn't put off finding a silent hop that it doesn't go through" {
  (chain, victim, label) = each(("east", "inner", "east > inner"), ("west", "east", "east"))
  with_keeper(transfer_config("archive", chain), keeper => {
    expect upload(10_000_000)
    wait(3s)
    Network.set(victim, :frozen)
    wait(time_to_find + 1s)
    expect said(keeper, "hop {label}")[1..].first() == "stopped answering, retry in 1s"
  })
}

test "a hop is found silent as soon as ever after a small upload, or long after a large one" {
  (size, pause) = each((100_000, 0s), (10_000_000, 2m))
  with_keeper(transfer_config("archive", "east"), keeper => {
    wait(each(0s, 3s))
    expect upload(size)
    wait(pause)
    Network.set("east", :frozen)
    wait(time_to_find)
    expect said(keeper, "hop east")[1..].first() == "stopped answering, retry in 1s"
  })
}

const dump: net.Port = 7002

fn ask_for_dump(size: Int) -> net.Conn {
  client = open_client(dump)
  client.add("{size}\n")
  client
}

// Returns how much it read before the time was up or the data ended. It rests after each 10 KB.
fn read_for(client: net.Conn, time: Duration, rest: Duration = 0s) -> Int {
  tasks.limit_waits(time, () => {
    var size = 0, bytes = List<u8>()
    while Net.read(client, edit bytes, 10_000) is :ok(count) {
      size += count
      bytes.clear()
      if rest > 0s { _ = tasks.sleep(rest) }
    }

    size
  })
}

type Spell = Int where 0 <= it <= 40
type Pace = full_speed | slowly | paused
type Paces = List<(Pace, Spell)> where it.size <= 3
type Download { after: Seconds, tenths_of_megabytes: Tenths, paces: Paces, is_canceled: Bool }
type Downloads = List<Download> where 1 <= it.size <= 2

fn Download.run(self) {
  _ = tasks.sleep(@after * 1s)
  size = @tenths_of_megabytes * 100_000
  client = ask_for_dump(size)
  var got = 0
  for (pace, seconds) in @paces {
    match pace {
      :full_speed => got += read_for(client, seconds * 1s)
      :slowly => got += read_for(client, seconds * 1s, rest: 500ms)
      :paused => _ = tasks.sleep(seconds * 1s)
    }
  }

  if @is_canceled { return net.reset(client) }
  expect got + read_for(client, 1h) == size and client.next() is none
}

fn check_downloads(chain: Str, speed: Megabits, downloads: Downloads) {
  with_keeper(transfer_config("dump", chain), keeper => {
    (idle, settled) = (open_client(web), copy keeper.stdout())
    Network.set_speed("east", speed * 125_000)
    tasks.each_index(downloads.size, at => downloads[at].run())
    wait(1m)
    expect keeper.stdout() == settled and goes_on(idle)
  })
}

test "however downloads are read or canceled, the rest arrive whole and no route is lost" (
  is_two_hops: Bool,
  speed: Megabits,
  downloads: Downloads,
) {
  set_time_limit(120s)
  check_downloads(if is_two_hops { "east inner" } else { "east" }, speed, downloads)
}

test "a download may be given up at any point in a test" {
  set_time_limit(120s)
  paces: Paces = [(:full_speed, 3 * each(0..=7))]
  check_downloads("east", 1, [
    Download { after: 0, tenths_of_megabytes: 100, paces, is_canceled: true },
  ])
}

test "a download may be given up before its first byte" {
  with_keeper(transfer_config("dump", "east"), keeper => {
    Network.set_speed("east", 125_000)
    (settled, client) = (copy keeper.stdout(), ask_for_dump(each(1_100_000, 10_000_000)))
    _ = tasks.sleep(2ms)  // A reset would overtake the request.
    net.reset(client)
    wait(1m)
    expect keeper.stdout() == settled
  })
}

test "removing a destination under a download cuts no other" {
  chain = each("east", "east inner")
  with_keeper(transfer_config("dump", chain), keeper => {
    Network.set_speed("east", 125_000)
    (idle, client) = (open_client(web), ask_for_dump(10_000_000))
    _ = read_for(client, 8s)
    earlier = copy keeper.stdout()
    expect reload_to(sample_config(["db: east inner", "web: east"])) == printing(["dump: removed"])
    wait(1m)
    expect news(keeper, earlier) == ["dump: removed", "reloaded"] and goes_on(idle)
  })
}

test "a host that dies under a download that isn't read is found at most `busy_timeout` later" {
  set_time_limit(120s)
  (chain, victim) = each(("east", "east"), ("east inner", "east"), ("east inner", "inner"))
  with_keeper(transfer_config("dump", chain), keeper => {
    Network.set_speed("east", 500_000)
    client = ask_for_dump(10_000_000)
    wait(each(3s, 6s))
    if each(true, false) { net.reset(client) }
    wait(1s)
    Network.set(victim, :frozen)
    wait(time_to_find + 2m)
    blamed = keeper.stdout().lines().filter(line => line.contains("stopped answering"))
    expect blamed.size == 1 and blamed[0].contains("{victim}: stopped answering")
  })
}

test "a hop is found silent as soon as ever after small answers were given up" {
  (count, size) = each((30, 2000), (3, 100_000))
  with_keeper(transfer_config("dump", "east"), keeper => {
    Network.set_speed("east", 125_000)
    wait(each(0s, 3s))
    for _ in 0..count {
      client = ask_for_dump(size)
      expect client.next() is not none
      net.reset(client)
    }

    // This one gives up because the host is silent.
    waiting = open_client(web)
    Network.set("east", :frozen)
    net.reset(waiting)
    wait(time_to_find)
    expect said(keeper, "hop east")[1..].first() == "stopped answering, retry in 1s"
  })
}

test "a hop is found silent as soon as ever once a download is over" {
  with_keeper(transfer_config("dump", "east"), keeper => {
    Network.set_speed("east", 500_000)
    client = ask_for_dump(5_000_000)
    wait(20s)
    if each(true, false) { net.reset(client) } else { _ = read_for(client, 1h) }
    wait(15s)
    Network.set("east", :frozen)
    wait(time_to_find)
    expect said(keeper, "hop east")[1..].first() == "stopped answering, retry in 1s"
  })
}

test "a helper never gets more calls at once than ssh lets wait, whatever the tests find" {
  set_time_limit(120s)
  destinations = List.filled_by(200, at => "d{at}: east")
  health = each(Health.all)
  with_config(() => {
    write_file("many.json", json.encode(sample_config(destinations.map(line => line[..]))))
    for at in 0..destinations.size { Network.set("d{at}.internal", health) }
    _keeper = start_command("run many.json")
    wait(7s)
    times = Network.call_times("east")
    expect times.size >= 2 * destinations.size
    for at in 128..times.size { expect times[at] - times[at - 128] >= 50ms }
  })
}

test "a reader that goes away ends the keeper at its next line" {
  with_keeper(keeper => {
    keeper.close_output()
    Network.set("inner", :down)
    expect keeper.wait_for_exit(5s) == 3
    expect keeper.stderr().starts_with("tunnel-keeper: output was lost")
  })
}

test "check tests the chains that stand by too, and can run beside a keeper" {
  with_keeper(_ => {
    expect run_command("check tunnels.json") == CommandResult {
      stdout: """
        db: east > inner > db.internal:80: works
        db: west > inner > db.internal:80: works
        web: east > web.internal:80: works

        """,
    }

    expect Network.launches()[2..].sorted() == ["east", "east > inner", "west", "west > inner"]
  })
}

test "check takes destinations that have no local port, and picks none" {
  with_config(() => {
    settings = config_of([("db", 5432, none), ("pg", 65_535, none), ("web", 8080, 15_432)])
    write_file("tunnels.json", json.encode(settings))
    checked = tasks.cancel_when(
      () => run_command("check tunnels.json"),
      () => while tasks.sleep(1ms) is :woke {
        expect not fake_network.is_held(15_433) and not fake_network.is_held(10_000)
      },
    )

    expect checked == CommandResult {
      stdout: """
        db: east > db.internal:5432: works
        pg: east > pg.internal:65535: works
        web: east > web.internal:8080: works

        """,
    }
  })
}

test "check says where each chain is broken" {
  with_config(() => {
    for address in ["west", "web.internal"] { Network.set(address, :down) }
    Network.set("inner", :frozen)
    expect run_command("check tunnels.json") == CommandResult {
      exit_code: 1,
      stdout: """
        db: east > inner > db.internal:80: hop east > inner didn't come up in time
        db: west > inner > db.internal:80: hop west exited with code 255 (Connection refused)
        web: east > web.internal:80: every hop works, but the destination can't be reached

        """,
    }
  })
}

test "check blames a hop for its local port only if the next ports fail too" {
  (shortage, verdict) =
    each((500ms, "works"), (2s, "works"), (1h, "hop east couldn't open its local port"))

  with_config(() => {
    Network.set(fake_network.local_ports, :down)
    checking = start_command("check tunnels.json")
    wait(shortage)
    Network.set(fake_network.local_ports, :fine)
    expect checking.wait_for_exit(5s) == if verdict == "works" { 0 } else { 1 }
    expect checking.stdout().lines().last() == "web: east > web.internal:80: {verdict}"
  })
}

test "an interrupted check prints what it has" {
  with_config(() => {
    Network.set("west", :frozen)
    checking = start_command("check tunnels.json")
    wait(2s)
    checking.signal(:int)
    expect checking.wait_for_exit(5s) == 130
    expect checking.stdout().lines().map(line => "{line.cut_last(':').1 else ""}")
      == [" works", " not tested", " works"]
  })
}

fn edited(edits: [Edit]) -> Config {
  var settings = usual_config()
  for step in edits { step.apply(edit settings) }
  settings
}

test "a reload that adds a destination and swaps another's chains disturbs nothing" {
  with_keeper(keeper => {
    (clients, earlier) = ([open_client(db), open_client(web)], copy keeper.stdout())
    settings = edited([:set_chains(:cache, :far), :set_chains(:db, :west_east)])
    write_file("tunnels.json", json.encode(settings))
    wait(1m)
    expect keeper.stdout() == earlier  // Editing alone changes nothing.

    expect reload_to(settings) == printing(["cache: added", "db: changed"])
    expect route_taken(7002) == "east > inner > cache.internal"
    expect reload_to(settings) == printing([])
    wait(1m)
    expect clients.all(goes_on) and route_taken(db) == "east > inner > db.internal"
    expect Network.launches() == ["east", "east > inner"]
    expect news(keeper, earlier) == [
      "cache: added",
      "db: changed",
      "reloaded",
      "cache on port 7002: trying east > inner > cache.internal:80",
      "cache on port 7002: using east > inner > cache.internal:80",
      "reloaded",
    ]
  })
}

test "a reload that changes a host replaces its hop alone" {
  with_keeper(keeper => {
    (to_db, to_web, earlier) = (open_client(db), open_client(web), copy keeper.stdout())
    expect reload_to(edited([:toggle_user(:inner)])) == printing(["db: changed"])
    expect is_reset(to_db) and route_taken(db) == "east > inner > db.internal" and goes_on(to_web)
    wait(1m)
    expect Network.launches() == ["east", "east > inner", "east > inner"] and Network.rivals() == []
    expect news(keeper, earlier) == [
      "db: changed",
      "reloaded",
      "db on port 7000: no route",
      "db on port 7000: trying east > inner > db.internal:80",
      "hop east > inner: closed",
      "hop east > inner: up",
      "db on port 7000: using east > inner > db.internal:80",
    ]
  })
}

test "a reload that renames a destination and swaps the ports keeps every hop and port" {
  with_keeper(keeper => {
    (to_db, to_web) = (open_client(db), open_client(web))
    var settings = edited([:move_to(:web, 7000)])
    settings.destinations["pg"] = settings.destinations.swap_remove("db") else panic("it's there")
    reloaded = tasks.cancel_when(
      () => reload_to(settings),
      () => while tasks.sleep(1ms) is :woke {
        expect fake_network.is_held(db) and fake_network.is_held(web)
      },
    )

    expect reloaded == printing(["db: removed", "pg: added", "web: changed"])
    expect is_reset(to_db) and goes_on(to_web)
    expect route_taken(7000) == "east > web.internal"
      and route_taken(7001) == "east > inner > db.internal"
    expect said(keeper, "web on port 7000") == ["using east > web.internal:80"]
    expect Network.launches() == ["east", "east > inner"]
  })
}

test "a reload with a port that's taken is refused whole, and a later one closes what's dropped" {
  with_keeper(keeper => {
    (to_db, to_web, earlier) = (open_client(db), open_client(web), copy keeper.stdout())
    _stranger = net.listen("127.0.0.1", 7002)
    expect reload_to(edited([:set_chains(:cache, :near), :remove(:db), :move_to(:web, 7003)]))
      == CommandResult {
        exit_code: 2,
        stderr: "tunnel-keeper: cache: can't listen on port 7002: the address is already in use\n",
      }

    expect goes_on(to_db) and goes_on(to_web) and route_taken(db) == "east > inner > db.internal"
    expect keeper.stdout() == earlier and not fake_network.is_held(7003)

    expect reload_to(edited([:remove(:db)])) == printing(["db: removed"])
    expect net.connect("127.0.0.1", db) fails _
    wait(1s)
    expect is_reset(to_db) and goes_on(to_web) and fake_network.running() == Set.of(["east"])

    keeper.signal(:kill)
    expect reload_to(usual_config()) == CommandResult {
      exit_code: 1,
      stderr: "tunnel-keeper: no keeper is running tunnels.json\n",
    }
  })
}

test "reload refuses a bad config as run does, with or without a keeper" {
  (has_keeper, source) = (each(true, false), json.encode(usual_config()))
  (path, broken, mistake) = each(
    ("tunnels.json", source.replace(`["east"]`, `["north"]`), "among"),
    ("tunnels.json", source.replace("7001", "7000"), "both have local port 7000"),
    ("missing.json", source, "missing.json"),
  )

  with_config(() => {
    keeper = if has_keeper { start_command("run tunnels.json") } else { none }
    wait(2s)
    earlier = keeper.map(running => running.stdout())
    write_file("tunnels.json", broken)
    refused = run_command("reload {path}")
    expect refused == run_command("run {path}")
    expect refused.exit_code == 2 and refused.stdout == "" and refused.stderr.contains(mistake)
    expect keeper.map(running => running.stdout()) == earlier
  })
}

test "a file that no keeper is running reloads no other's" {
  with_keeper(keeper => {
    write_file("other.json", other_config())
    expect run_command("reload other.json")
      == CommandResult { exit_code: 1, stderr: "tunnel-keeper: no keeper is running other.json\n" }
    expect not keeper.stdout().contains("reloaded")
  })
}

test "a client that's waiting for a route keeps waiting, unless its destination is another" {
  (change, taken) = each<(Edit, Text?)>(
    (:set_chains(:web, :fallback), "west > web.internal"),
    (:move_to(:web, 7003), "east > web.internal"),
    (:move_to(:db, 7001), "east > web.internal"),
    (:toggle_port(:web), none),
    (:remove(:web), none),
  )

  with_keeper(_ => {
    Network.set("east", :down)
    wait(1s)
    client = net.connect("127.0.0.1", web)
    wait(1s)
    expect reload_to(edited([change])).exit_code == 0
    if taken is none {
      expect is_reset(client)
    } else {
      wait(1s)
      Network.set("east", :fine)
      expect read_line(client) == taken
    }
  })
}

test "a failing hop keeps its growing delay through a reload, until its host is changed" {
  with_keeper(keeper => {
    Network.set("east", :down)
    wait(4s)
    expect reload_to(edited([:toggle_port(:web), :remove(:db)])).exit_code == 0
    wait(12s)
    expect reload_to(edited([:toggle_user(:east), :remove(:db)])).exit_code == 0
    wait(2s)
    expect said(keeper, "hop east")[1..].map(line => "{line.cut_last(' ').1 else ""}")
      == ["1s", "2s", "4s", "8s", "16s", "1s", "2s"]
  })
}

test "a test through a hop that has been replaced decides nothing about the new one" {
  with_keeper(keeper => {
    Network.set("inner", :frozen)
    wait(each(4s, 8s, 12s))
    expect reload_to(edited([:toggle_user(:inner)])) == printing(["db: changed"])
    Network.set("inner", :fine)
    wait(1m)
    expect said(keeper, "hop east > inner") == ["up", "closed", "up"]
    expect route_taken(db) == "east > inner > db.internal"
  })
}

test "reloads that keep coming don't hide a silent hop" {
  with_keeper(keeper => {
    Network.set("east", :frozen)
    for round in 0..16 {
      edits: List<Edit> = if round % 2 == 0 { [:remove(:db)] } else { [] }
      expect reload_to(edited(edits)).exit_code == 0
      wait(1s)
    }

    expect said(keeper, "hop east")[..2] == ["up", "stopped answering, retry in 1s"]
  })
}

test "new timing applies to the waits that begin after the reload, and not to earlier ones" {
  with_keeper(keeper => {
    Network.set("east", :down)
    wait(100ms)
    (began, early) = (Clock.monotonic(), net.connect("127.0.0.1", web))
    wait(100ms)
    var settings = usual_config()
    settings.timing = config.Timing { hold_clients: 3s, first_delay: 7s, start_timeout: 2s }
    expect reload_to(settings) == printing([])
    Network.set("east", :frozen)
    expect route_taken(web) is none and 3s <= Clock.monotonic() - began <= 4s
    expect said(keeper, "hop east").last() == "didn't come up in time, retry in 7s"
    expect read_line(early) is none and 30s <= Clock.monotonic() - began <= 31s
  })
}

test "a new probe_timeout applies to the next probe of a test that's under way" {
  with_keeper(keeper => {
    Network.set("east", :frozen)
    wait(5s)  // Each test has 3s left to reach its destination, and then probes east.
    var settings = usual_config()
    settings.timing.probe_timeout = 1s
    expect reload_to(settings) == printing([])
    wait(2500ms)
    expect said(keeper, "hop east") == ["up"]
    wait(2500ms)
    expect said(keeper, "hop east")[1] == "stopped answering, retry in 1s"
  })
}

test "of several reloads at once, one reports the edit, while clients get through" {
  with_keeper(_ => {
    write_file("tunnels.json", json.encode(edited([:toggle_user(:east), :move_to(:web, 7003)])))
    (results, routes) = simulate(only: [], () => {
      tasks.all(
        () => tasks.map_index(3, _ => run_command("reload tunnels.json")),
        () => tasks.map_index(3, at => {
          _ = tasks.sleep(20ms + at * 2ms)
          route_taken(db)
        }),
      )
    })

    expect results.count(result => result == printing(["db: changed", "web: changed"])) == 1
    expect results.count(result => result == printing([])) == 2
    expect routes.all(taken => taken == "east > inner > db.internal") and Network.rivals() == []
  })
}

type FewEdits = List<Edit> where it.size <= 3
type Tenth = Int where 0 <= it <= 30
type Event = reload(FewEdits, pause: Tenth) | change(Place, Health, Seconds)
type Events = List<Event> where it.size <= 6

fn written_port(listed: config.Destination) -> net.Port {
  net.Port(listed.local_port else panic("no edit leaves it out"))
}

// Every new connection takes the route that was last printed for its port.
fn check_printed_routes(keeper: HostProcess, settings: Config) {
  for name, listed in settings.destinations {
    taken = route_taken(written_port(listed)) else continue
    wait(10ms)
    expect printed_route(keeper, "{name} on port {written_port(listed)}") == "{taken}:{listed.port}"
  }
}

test "the rules hold through any story of reloads and failures" (events: Events) {
  set_time_limit(120s)
  with_keeper(keeper => {
    var settings = usual_config()
    for event in events {
      match event {
        :reload(edits, pause) => {
          was = copy settings
          for step in edits { step.apply(edit settings) }
          expect reload_to(settings) == printing(samples.differences(was, settings))
          for number in 7000..=7003 {
            is_listed = settings.destinations.any((_, listed) => listed.local_port == number)
            expect fake_network.is_held(net.Port(number)) == is_listed
          }

          wait(pause * 100ms)
          if pause % 2 == 1 { check_printed_routes(keeper, settings) }
        }
        :change(place, health, seconds) => {
          Network.set(place.address(), health)
          wait(seconds * 1s)
        }
      }
    }

    for place in Place.all { Network.set(place.address(), :fine) }
    wait(1m)
    check_printed_routes(keeper, settings)
    var needed = Set<Text>()
    for name, listed in settings.destinations {
      taken = route_taken(written_port(listed)) else panic("{name} has no route")
      needed.extend(every_hop.filter(path => taken.starts_with(path)))
    }

    expect fake_network.running() == needed and Network.rivals() == []
  })
}

type Rounds = List<FewEdits> where it.size <= 4

test "a reload cuts just the connections and helpers that its edit changed" (rounds: Rounds) {
  set_time_limit(120s)
  with_keeper(_ => {
    var settings = usual_config()
    for edits in rounds {
      (was, launched) = (copy settings, Network.launches().size)
      were_running = fake_network.running()
      clients = was.destinations.map((name, listed) => {
        client = net.connect("127.0.0.1", written_port(listed))
        greeting = read_line(client) else panic("{name} has a route")
        hops = greeting.split_text(" > ").map(part => "{part}")
        (name, copy hops[..hops.size - 1], client)
      })

      for step in edits { step.apply(edit settings) }
      expect reload_to(settings).exit_code == 0
      wait(2s)
      for (name, used, client) in clients {
        is_kept = settings.destinations.get(name) is some(listed)
          and listed.endpoint() == was.destinations[name].endpoint()
          and listed.chains.any(chain => chain == used)
          and samples.has_same_hosts(used, was, settings)
        expect if is_kept { goes_on(client) } else { is_reset(client) }
      }

      for path in Network.launches()[launched..] {
        names = path.split_text(" > ").map(part => "{part}")
        expect not were_running.has(path) or not samples.has_same_hosts(names, was, settings)
      }
    }
  })
}

// Whether the port leads to this destination, and the keeper has said so.
fn reaches(keeper: HostProcess, local_port: net.Port, name: Str) -> Bool {
  taken = route_taken(local_port) else return false
  wait(10ms)
  taken == "east > {name}.internal"
    and printed_route(keeper, "{name} on port {local_port.number()}") is some(route)
    and route.starts_with(taken)
}

test "run picks the ports that are left out, and prints those first" {
  with_config(() => {
    source = json.encode(config_of([
      ("web", 8080, none),
      ("pg", 5432, none),
      ("db", 5432, none),
      ("old", 1, 15_433),
    ]))

    write_file("tunnels.json", source)
    _stranger = net.listen("127.0.0.1", 18_080)
    keeper = start_command("run tunnels.json")
    wait(2s)
    expect news(keeper, "")[..3]
      == ["db: picked port 15432", "pg: picked port 15434", "web: picked port 18081"]
    expect keeper.stdout().count("picked") == 3
    expect reaches(keeper, 15_432, "db") and reaches(keeper, 15_433, "old")
    expect reaches(keeper, 15_434, "pg") and reaches(keeper, 18_081, "web")
    expect scenarios.read_file("tunnels.json") == source
  })
}

test "run picks the last port, and then those from 10000" {
  settings = config_of([("a", 55_535, none), ("b", 55_535, none), ("c", 60_000, none)])
  with_keeper(settings, keeper => {
    expect news(keeper, "")[..3]
      == ["a: picked port 65535", "b: picked port 10000", "c: picked port 10001"]
    expect reaches(keeper, 65_535, "a") and reaches(keeper, 10_000, "b")
    expect reaches(keeper, 10_001, "c")
  })
}

test "a reload picks ports for the destinations that it adds" {
  var settings = config_of([("db", 5432, 15_432), ("web", 8080, 18_080)])
  added = config_of([("pg", 5432, none), ("cache", 6379, none)])
  with_keeper(copy settings, keeper => {
    earlier = copy keeper.stdout()
    for name, listed in added.destinations { settings.destinations[name] = listed }
    lines: List<Text> = [
      "cache: added",
      "cache: picked port 16379",
      "pg: added",
      "pg: picked port 15433",
    ]
    expect reload_to(settings) == printing(lines)
    expect reaches(keeper, 16_379, "cache") and reaches(keeper, 15_433, "pg")
    expect news(keeper, earlier)[..5] == lines + ["reloaded"]
  })
}

test "a written port is refused as ever beside those that are left out" {
  (local_port, mistake) = each(
    ("15432", "db and pg both have local port 15432"),
    ("15433", "pg: can't listen on port 15433: the address is already in use"),
    ("0", "local_port"),
    (`"auto"`, "local_port"),
  )

  settings = config_of([("cache", 6379, none), ("db", 5432, 15_432), ("pg", 5432, 7777)])
  with_config(() => {
    _stranger = net.listen("127.0.0.1", 15_433)
    write_file("tunnels.json", json.encode(settings).replace("7777", local_port))
    refused = run_command("run tunnels.json")
    expect refused.exit_code == 2 and refused.stdout == "" and refused.stderr.contains(mistake)
    expect Network.launches() == []
  })
}

test "a config with no local ports needs a keeper to reload, and has only one" {
  settings = config_of([("db", 5432, none), ("pg", 5432, none)])
  with_keeper(settings, keeper => {
    expect run_command("run tunnels.json") == CommandResult {
      exit_code: 2,
      stderr: "tunnel-keeper: a keeper is already running tunnels.json\n",
    }

    keeper.signal(:kill)
    expect reload_to(settings) == CommandResult {
      exit_code: 1,
      stderr: "tunnel-keeper: no keeper is running tunnels.json\n",
    }
  })
}

test "a picked port stays through failures and edits, though an earlier one has come free" {
  var settings = config_of([("old", 1, 15_432), ("pg", 5432, none)])
  with_keeper(copy settings, keeper => {
    Network.set("east", :down)
    wait(5s)
    Network.set("east", :fine)
    client = open_client(15_433)
    settings.destinations.swap_remove("old")
    expect reload_to(settings) == printing(["old: removed"])
    expect reload_to(settings) == printing([])
    settings.destinations["pg"].chains.push(["east", "inner"])
    settings.hosts["inner"] = config.Host { address: "inner" }
    expect reload_to(settings) == printing(["pg: changed"]) and goes_on(client)
    settings.destinations["pg"].port = 6000
    expect reload_to(settings) == printing(["pg: changed"]) and reaches(keeper, 15_433, "pg")
    expect keeper.stdout().count("picked") == 1
  })
}

test "writing a port in, or leaving it out, changes a destination and cuts nothing" {
  with_keeper(config_of([("db", 5432, 7000)]), keeper => {
    client = open_client(7000)
    (left_out, written) = (config_of([("db", 5432, none)]), config_of([("db", 5432, 15_432)]))
    expect reload_to(left_out) == printing(["db: changed", "db: picked port 15432"])
    expect reaches(keeper, 15_432, "db") and not fake_network.is_held(7000)
    expect reload_to(written) == printing(["db: changed"])
    expect reload_to(left_out) == printing(["db: changed", "db: picked port 15432"])
    expect reaches(keeper, 15_432, "db") and goes_on(client)
  })
}

test "a reload that writes another's picked port is refused, unless that one gives it up" {
  with_keeper(config_of([("db", 5432, none)]), keeper => {
    earlier = copy keeper.stdout()
    var settings = config_of([("cache", 6379, none), ("db", 5432, none), ("pg", 5432, 15_432)])
    expect reload_to(settings) == CommandResult {
      exit_code: 2,
      stderr: "tunnel-keeper: pg: can't listen on port 15432: it was picked for db\n",
    }

    expect keeper.stdout() == earlier and not fake_network.is_held(16_379)
    expect reaches(keeper, 15_432, "db")

    settings.destinations["db"].local_port = 7000
    expect reload_to(settings)
      == printing(["cache: added", "cache: picked port 16379", "db: changed", "pg: added"])
    expect reaches(keeper, 15_432, "pg") and reaches(keeper, 7000, "db")
  })
}

test "of several reloads at once, one picks the port" {
  with_keeper(config_of([("db", 5432, none)]), keeper => {
    write_file("tunnels.json", json.encode(config_of([("a", 5432, none), ("db", 5432, none)])))
    results = simulate(only: [], () => tasks.map_index(3, _ => run_command("reload tunnels.json")))
    expect results.count(result => result == printing(["a: added", "a: picked port 15433"])) == 1
    expect results.count(result => result == printing([])) == 2
    expect reaches(keeper, 15_432, "db") and reaches(keeper, 15_433, "a")
  })
}

// Few enough to crowd each other, on both sides of where the search goes round.
const near_ports: List<config.PortNumber> = [
  65_534, 65_535, 10_000, 10_001, 10_002, 10_003, 10_004, 10_005,
]

type NearPort = Int where 0 <= it <= 3
type TargetPort = Int where 55_534 <= it <= 55_536
type Entry { name: samples.ServiceName, port: TargetPort, written: NearPort? }
type Entries = List<Entry> where 1 <= it.size <= 4
type Files = List<Entries> where 1 <= it.size <= 4

// Leaves out a port that another destination has written, so that the config is a good one.
fn config_from(entries: Entries) -> Config {
  var listed = List<(Str, config.PortNumber, config.PortNumber?)>()
  for entry in entries {
    wanted = entry.written.map(at => near_ports[at])
    listed.push(
      (
        entry.name.name,
        entry.port,
        if listed.any(other => other.2 == wanted) { none } else { wanted },
      )
    )
  }

  config_of(listed)
}

test "each destination is reached at the port that the model gives it, through any reloads" (
  files: Files,
  busy: NearPort,
) {
  set_time_limit(120s)
  var was = config_of([("db", 55_535, none), ("web", 55_535, none)])
  with_config(() => {
    _stranger = net.listen("127.0.0.1", net.Port(near_ports[busy]))
    write_file("tunnels.json", json.encode(was))
    keeper = start_command("run tunnels.json")
    wait(2s)
    var had = samples.local_ports(was, Map(), near_ports[busy]) else panic("none is written")
    for entries in files {
      now = config_from(entries)
      kept = Map.of_pairs(
        had.filter_map((name, number) => if was.destinations[name].local_port is none {
          (name, number)
        } else {
          none
        })
      )

      result = reload_to(now)
      if samples.local_ports(now, kept, near_ports[busy]) is some(expected) {
        var lines = List<Text>()
        for line in samples.differences(was, now) {
          lines.push(line)
          name = line.cut(':').0
          if now.destinations.get(name) is some(listed)
              and listed.local_port is none
              and not kept.has(name) {
            lines.push("{name}: picked port {expected[name]}")
          }
        }

        expect result == printing(lines)
        was = now
        had = expected
      } else {
        expect result.exit_code == 2 and result.stdout == ""
      }

      for name, number in had { expect reaches(keeper, net.Port(number), name) }
      for number in near_ports {
        expect fake_network.is_held(net.Port(number))
          == (had.values().has(number) or number == near_ports[busy])
      }
    }
  })
}
