// How the whole program tells a hop that's busy with a transfer from one that's silent.
import net
import tasks
import server/scenarios { HostProcess, wait }
import ./config { Config }
import ./fake_network { FakeNetwork, Network, read_line }
import ./samples { sample_config }
import ./scenes {
  Seconds, db, goes_on, news, open_client, printing, reload_to, route_taken, said, web, with_keeper,
}

with scenarios, Network = FakeNetwork.new()

// Runs the scene while a connection to this port carries a line each second. It mustn't be cut.
fn while_in_use(local_port: net.Port, scene: fn()) {
  client = net.connect("127.0.0.1", local_port)
  expect read_line(client) is not none
  tasks.cancel_when(scene, () => {
    while tasks.sleep(1s) is :woke {
      _ = Net.write(client, "more\n")
      expect read_line(client) == "more" or tasks.is_canceled()
    }
  })
}

type Lag = Int where 0 <= it <= 50

test "hops that carry data keep their routes and take clients, however calls lag" (
  east_lag: Lag,
  inner_lag: Lag?,
) {
  set_time_limit(120s)
  with_keeper(keeper => {
    settled = copy keeper.stdout()

    // Only db's connections go through inner. Without them, it's an idle hop behind a busy one.
    while_in_use(if inner_lag is none { web } else { db }, () => {
      Network.set_lag("east", east_lag * 1s)
      Network.set_lag("inner", (inner_lag else 0) * 1s)
      expect route_taken(db) == "east > inner > db.internal"
        and route_taken(web) == "east > web.internal"
      wait(1m)
      expect keeper.stdout() == settled
    })
  })
}

test "what's silent beyond a busy hop is found, after no more than the lag" (east_lag: Lag) {
  set_time_limit(120s)
  (silent, news) = each(
    ("inner", "hop east > inner: stopped answering"),
    ("db.internal", "can't reach east > inner > db.internal"),
  )

  with_keeper(keeper => while_in_use(web, () => {
    Network.set_lag("east", east_lag * 1s)
    Network.set(silent, :frozen)

    // The test waits for its turn, and then makes three calls, of which two time out.
    wait(5s + 3 * east_lag * 1s + 2 * 5s)
    expect keeper.stdout().contains(news) and said(keeper, "hop east") == ["up"]
  }))
}

test "a hop that carries data but takes no new calls is restarted in the end" {
  with_keeper(keeper => {
    while_in_use(web, () => {
      Network.set_lag("east", 1h)
      wait(2 * (5s + 2m))  // A test makes two calls, and each gets `busy_timeout` more.
    })

    wait(4s)
    expect said(keeper, "hop east")[..2] == ["up", "stopped answering, retry in 1s"]
  })
}

// Adds the fake network's archive or dump on port 7002, behind the hosts in `chain`.
fn transfer_config(name: Str, chain: Str) -> Config {
  sample_config(["db: east inner", "web: east", "{name}: {chain}"])
}

const archive: net.Port = 7002

// Returns whether all of it arrived.
fn upload(size: Int) -> Bool {
  client = net.connect("127.0.0.1", archive)
  _ = read_line(client)
  _ = Net.write(client, List.filled(size, u8(7)))
  Net.shutdown(client)
  read_line(client) == "{size}"
}

type Megabits = Int where 1 <= it <= 4
type Upload { after: Seconds, tenths_of_megabytes: Tenths }
type Tenths = Int where 1 <= it <= 100
type Uploads = List<Upload> where 1 <= it.size <= 3
type TimeToAccept = Int where 0 <= it <= 4

fn check_uploads(chain: Str, speed: Megabits, uploads: Uploads, seconds_to_accept: TimeToAccept) {
  with_keeper(transfer_config("archive", chain), keeper => {
    settled = copy keeper.stdout()
    Network.set_speed(chain.words().last() else panic("a chain has a hop"), speed * 125_000)
    Network.set_lag("db.internal", seconds_to_accept * 1s)
    tasks.each_index(uploads.size, at => {
      _ = tasks.sleep(uploads[at].after * 1s)
      expect upload(uploads[at].tenths_of_megabytes * 100_000)
    })

    wait(20s)
    expect keeper.stdout() == settled
  })
}

test "uploads arrive whole on a slow link, and every destination keeps its route" (
  is_two_hops: Bool,
  speed: Megabits,
  uploads: Uploads,
  seconds_to_accept: TimeToAccept,
) {
  set_time_limit(120s)
  check_uploads(if is_two_hops { "east inner" } else { "east" }, speed, uploads, seconds_to_accept)
}

test "uploads arrive even if the helper's buffers hold more than `busy_timeout` of them" {
  check_uploads("east", 1, List.filled(3, Upload { after: 0, tenths_of_megabytes: 100 }), 0)
}

test "a small upload doesn't use up the time of a destination that's slow to accept" {
  check_uploads("east", 1, [Upload { after: 3, tenths_of_megabytes: 2 }], 4)
}

// The time between tests, and then two calls that get no answer.
const time_to_find = 5s + 2 * 5s + 100ms

test "a host that dies under an upload is found at most `busy_timeout` later" {
  set_time_limit(120s)
  (chain, victim) = each(("east", "east"), ("east inner", "east"), ("east inner", "inner"))
  with_keeper(transfer_config("archive", chain), keeper => {
    client = net.connect("127.0.0.1", archive)
    expect read_line(client) is not none

    // The helper goes on taking data, for as long as it lives.
    dies_after = each(10s, 13s)
    tasks.cancel_when(
      () => {
        wait(dies_after)
        Network.set(victim, :frozen)
        wait(time_to_find + 2m)
      },
      () => while tasks.sleep(5s) is :woke { _ = Net.write(client, List.filled(1_000_000, u8(7))) },
    )

    blamed = keeper.stdout().lines().filter(line => line.contains("stopped answering"))
    expect blamed.size == 1 and blamed[0].contains("{victim}: stopped answering")
  })
}

test "a silent hop behind a slow upload is found while that goes on, and doesn't cut it" {
  with_keeper(transfer_config("archive", "east"), keeper => {
    Network.set_speed("east", 125_000)
    Network.set("inner", :frozen)
    expect upload(10_000_000)
    expect said(keeper, "hop east > inner")[1..].first() == "stopped answering, retry in 1s"
    expect said(keeper, "hop east") == ["up"]
  })
}

// Has inner's helper exit and be launched again, while calls through east lag.
fn check_start_behind(keeper: HostProcess, lag: Duration) {
  Network.set_lag("east", lag)
  Network.set("inner", :down)
  wait(500ms)
  Network.set("inner", :fine)
  wait(2m)
  expect said(keeper, "hop east > inner")
    == ["up", "exited with code 255 (Connection closed), retry in 1s", "up"]
}

test "a hop that starts behind a transfer has the time to come up" {
  set_time_limit(120s)
  lag = each(5s, 16s, 40s)
  with_keeper(transfer_config("archive", "east"), keeper => {
    if each(true, false) {
      expect upload(10_000_000)
      check_start_behind(keeper, lag)
    } else {
      while_in_use(web, () => check_start_behind(keeper, lag))
    }
  })
}

test "a transfer that holds nothing up gives a silent hop no more time to start" {
  with_keeper(transfer_config("archive", "east"), keeper => while_in_use(web, () => {
    expect upload(10_000_000)
    Network.set("inner", :down)
    wait(500ms)
    Network.set("inner", :frozen)
    wait(21s)
    expect said(keeper, "hop east > inner").last() == "didn't come up in time, retry in 2s"
  }))
}

test "an upload doesn't put off finding a silent hop that it doesn't go through" {
  (chain, victim, label) = each(("east", "inner", "east > inner"), ("west", "east", "east"))
  with_keeper(transfer_config("archive", chain), keeper => {
    expect upload(10_000_000)
    wait(3s)
    Network.set(victim, :frozen)
    wait(time_to_find + 1s)
    expect said(keeper, "hop {label}")[1..].first() == "stopped answering, retry in 1s"
  })
}

test "a hop is found silent as soon as ever after a small upload, or long after a large one" {
  (size, pause) = each((100_000, 0s), (10_000_000, 2m))
  with_keeper(transfer_config("archive", "east"), keeper => {
    wait(each(0s, 3s))
    expect upload(size)
    wait(pause)
    Network.set("east", :frozen)
    wait(time_to_find)
    expect said(keeper, "hop east")[1..].first() == "stopped answering, retry in 1s"
  })
}

const dump: net.Port = 7002

fn ask_for_dump(size: Int) -> net.Conn {
  client = open_client(dump)
  client.add("{size}\n")
  client
}

// Returns how much it read before the time was up or the data ended. It rests after each 10 KB.
fn read_for(client: net.Conn, time: Duration, rest: Duration = 0s) -> Int {
  tasks.limit_waits(time, () => {
    var size = 0, bytes = List<u8>()
    while Net.read(client, edit bytes, 10_000) is :ok(count) {
      size += count
      bytes.clear()
      if rest > 0s { _ = tasks.sleep(rest) }
    }

    size
  })
}

type Spell = Int where 0 <= it <= 40
type Pace = full_speed | slowly | paused
type Paces = List<(Pace, Spell)> where it.size <= 3
type Download { after: Seconds, tenths_of_megabytes: Tenths, paces: Paces, is_canceled: Bool }
type Downloads = List<Download> where 1 <= it.size <= 2

fn Download.run(self) {
  _ = tasks.sleep(@after * 1s)
  size = @tenths_of_megabytes * 100_000
  client = ask_for_dump(size)
  var got = 0
  for (pace, seconds) in @paces {
    match pace {
      :full_speed => got += read_for(client, seconds * 1s)
      :slowly => got += read_for(client, seconds * 1s, rest: 500ms)
      :paused => _ = tasks.sleep(seconds * 1s)
    }
  }

  if @is_canceled { return net.reset(client) }
  expect got + read_for(client, 1h) == size and client.next() is none
}

fn check_downloads(chain: Str, speed: Megabits, downloads: Downloads) {
  with_keeper(transfer_config("dump", chain), keeper => {
    (idle, settled) = (open_client(web), copy keeper.stdout())
    Network.set_speed("east", speed * 125_000)
    tasks.each_index(downloads.size, at => downloads[at].run())
    wait(1m)
    expect keeper.stdout() == settled and goes_on(idle)
  })
}

test "however downloads are read or canceled, the rest arrive whole and no route is lost" (
  is_two_hops: Bool,
  speed: Megabits,
  downloads: Downloads,
) {
  set_time_limit(120s)
  check_downloads(if is_two_hops { "east inner" } else { "east" }, speed, downloads)
}

test "a download may be given up at any point in a test" {
  set_time_limit(120s)
  paces: Paces = [(:full_speed, 3 * each(0..=7))]
  check_downloads("east", 1, [
    Download { after: 0, tenths_of_megabytes: 100, paces, is_canceled: true },
  ])
}

test "a download may be given up before its first byte" {
  with_keeper(transfer_config("dump", "east"), keeper => {
    Network.set_speed("east", 125_000)
    (settled, client) = (copy keeper.stdout(), ask_for_dump(each(1_100_000, 10_000_000)))
    _ = tasks.sleep(2ms)  // A reset would overtake the request.
    net.reset(client)
    wait(1m)
    expect keeper.stdout() == settled
  })
}

test "removing a destination under a download cuts no other" {
  chain = each("east", "east inner")
  with_keeper(transfer_config("dump", chain), keeper => {
    Network.set_speed("east", 125_000)
    (idle, client) = (open_client(web), ask_for_dump(10_000_000))
    _ = read_for(client, 8s)
    earlier = copy keeper.stdout()
    expect reload_to(sample_config(["db: east inner", "web: east"])) == printing(["dump: removed"])
    wait(1m)
    expect news(keeper, earlier) == ["dump: removed", "reloaded"] and goes_on(idle)
  })
}

test "a host that dies under a download that isn't read is found at most `busy_timeout` later" {
  set_time_limit(120s)
  (chain, victim) = each(("east", "east"), ("east inner", "east"), ("east inner", "inner"))
  with_keeper(transfer_config("dump", chain), keeper => {
    Network.set_speed("east", 500_000)
    client = ask_for_dump(10_000_000)
    wait(each(3s, 6s))
    if each(true, false) { net.reset(client) }
    wait(1s)
    Network.set(victim, :frozen)
    wait(time_to_find + 2m)
    blamed = keeper.stdout().lines().filter(line => line.contains("stopped answering"))
    expect blamed.size == 1 and blamed[0].contains("{victim}: stopped answering")
  })
}

test "a hop is found silent as soon as ever after small answers were given up" {
  (count, size) = each((30, 2000), (3, 100_000))
  with_keeper(transfer_config("dump", "east"), keeper => {
    Network.set_speed("east", 125_000)
    wait(each(0s, 3s))
    for _ in 0..count {
      client = ask_for_dump(size)
      expect client.next() is not none
      net.reset(client)
    }

    // This one gives up because the host is silent.
    waiting = open_client(web)
    Network.set("east", :frozen)
    net.reset(waiting)
    wait(time_to_find)
    expect said(keeper, "hop east")[1..].first() == "stopped answering, retry in 1s"
  })
}

test "a hop is found silent as soon as ever once a download is over" {
  with_keeper(transfer_config("dump", "east"), keeper => {
    Network.set_speed("east", 500_000)
    client = ask_for_dump(5_000_000)
    wait(20s)
    if each(true, false) { net.reset(client) } else { _ = read_for(client, 1h) }
    wait(15s)
    Network.set("east", :frozen)
    wait(time_to_find)
    expect said(keeper, "hop east")[1..].first() == "stopped answering, retry in 1s"
  })
}
