import file_details
import system { FakeDisk }
import unix { FakeProcess }

with Fs, Disk, FileInfo, FileControl = FakeDisk.new(), Process = FakeProcess { own_user: ann }

const ann = 1000
const bob = 1001
const helper = 21
const heading = "sl local_address rem_address st tx_queue rx_queue tr tm->when uid\n"

fn add_process(process: Int, parent: Int, state: Str = "S") {
  io.make_folders("/proc/{process}/fdinfo")
  io.save("/proc/{process}/stat", "{process} (a) S 20 (b) {state} {parent} 1 1 0\n")
  add_file(process, 0, inode: 3)
}

fn add_file(process: Int, number: Int, inode: Int) {
  io.save("/proc/{process}/fdinfo/{number}", "pos:\t0\nmnt_id:\t9\nino:\t{inode}\n")
}

// The keeper is 10. It has two helpers, 21 and 31, each under a tracker.
fn add_processes() {
  io.make_folders("/proc/net")
  io.save("/proc/net/tcp", heading)
  for (process, parent) in [(1, 0), (10, 1), (20, 10), (21, 20), (30, 10), (31, 30), (40, 1)] {
    add_process(process, parent)
  }

  // These are the first helper's child, its grandchild and an orphan of its.
  for (process, parent) in [(22, 21), (5, 22), (23, 20)] { add_process(process, parent) }
}

fn add_socket(process: Int, local: Str = "0100007F:0FA0", state: Str = "0A", user: Int = ann) {
  inode = 7000 + process
  file: Path = if local.size > 13 { "/proc/net/tcp6" } else { "/proc/net/tcp" }
  io.append_lines(file, " 0: {local} 0:0 {state} 0:0 00:0 0  {user}   0 {inode} 1 0 100\n")
  add_file(process, 3, inode)
}

fn hide_files(process: Int) { file_details.chmod("/proc/{process}/fdinfo", 0) }

test "a port is the helper's just if its own family has it, on any address that takes the calls" {
  add_processes()
  process = each(21, 22, 5, 23, 1, 10, 31, 40)
  add_socket(process, "{each("0100007F", "00000000", "00000000000000000000000000000000")}:0FA0")
  expect holder_of(4000, helper) == if process is 21 | 22 | 5 | 23 { :helper } else { :stranger }
}

test "a port that the helper shares with another program isn't its own" {
  add_processes()
  add_socket(helper)
  add_socket(40, user: each(ann, bob))
  expect holder_of(4000, helper) == :stranger
}

test "other ports, other addresses and mere connections don't count" {
  add_processes()
  add_socket(40, "0100007F:0FA1")
  add_socket(31, "0200007F:0FA0")
  add_socket(10, state: "01")
  expect holder_of(4000, helper) == :nobody
  add_socket(helper)
  expect holder_of(4000, helper) == :helper
}

test "a helper that has exited holds nothing, though its files are hidden until it's waited for" {
  add_processes()
  add_socket(40)
  io.save("/proc/{helper}/stat", "{helper} (helper) Z 20 1 1 0\n")
  hide_files(helper)
  expect holder_of(4000, helper) == :stranger
}

test "it can't tell without /proc, under sudo, or if the port is root's" {
  expect holder_of(4000, helper) == :hidden
  add_processes()
  is_under_sudo = each(true, false)
  if is_under_sudo { hide_files(22) }
  add_socket(40, user: if is_under_sudo { bob } else { 0 })
  expect holder_of(4000, helper) == :hidden
}

test "it can't tell on a Linux that doesn't show the inodes of open files" {
  add_processes()
  add_socket(helper)
  io.save("/proc/{helper}/fdinfo/3", "pos:\t0\nmnt_id:\t9\n")
  expect holder_of(4000, helper) == :hidden
}

test "a shortage of open files is no answer" {
  add_processes()
  add_socket(40)
  Fs.read.answer_next(:failed(:too_many))
  expect holder_of(4000, helper) fails io.Error { reason: :too_many, .. }
}

const east = OwnHelper { run: Run { hop: 0, number: 1 }, listens_at: 4000, process: helper }
const west = OwnHelper { run: Run { hop: 1, number: 1 }, listens_at: 4001, process: 31 }

fn close_sockets() { io.save("/proc/net/tcp", heading) }

test "a port that changes hands is lost just if it goes outside the helper's family" {
  add_processes()
  add_socket(helper)
  add_socket(31, "0100007F:0FA1")
  var watch = Watch.new()
  expect watch.lost([east, west]) == []

  close_sockets()
  expect watch.lost([east, west]) == []
  process = each(22, 5, 23, 1, 10, 40)
  add_socket(process)
  for _ in 0..2 {
    expect watch.lost([east, west]) == if process is 22 | 5 | 23 { [] } else { [east.run] }
  }
}

test "a port is trusted only for as long as its holder can't be seen" {
  var watch = Watch.new()
  expect watch.lost([east]) == []
  add_processes()
  add_socket(40)
  hide_files(22)
  expect watch.lost([east]) == []
  file_details.chmod("/proc/22/fdinfo", 0o700)
  expect watch.lost([east]) == [east.run]
}

test "a socket that the helper closes while it's being looked for isn't a stranger's" {
  add_processes()
  add_socket(helper)
  seen = on_port(read_listeners(:top) else panic("they're shown"), 4000)
  close_sockets()
  io.remove("/proc/{helper}/fdinfo/3")
  expect confirmed_holder(seen, 4000, helper) == :nobody
}
