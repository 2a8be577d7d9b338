import exec { Script }
import system
import server/scenarios
import ./roster { Entries }
import ./traffic { Meters }

with scenarios,
  Roster = Entries.new(),
  Traffic = Meters.new(),
  Inquiries = queue.Queue<FirstHop>.new(system.no_limit),
  Answers = queue.Queue<Answer>.new(system.no_limit)

const east = Host { address: "east" }

fn Helpers.wait_for_exit(edit self) -> Exit {
  loop {
    @finish_launches()
    if @next_exit() is some(exit) { return exit }
    @wait()
  }
}

pub fn sample_control() -> Control { Control { folder: "/tmp/tunnel-keeper-sample" } }

fn in_scene(scene: fn()) {
  scenarios.run(() => 0, autostart: false, () => tasks.cancel_when(scene, serve_inquiries))
}

// Launches a first hop, and lets it get as far as starting its ssh.
fn Helpers.launch_east(edit self, hop: HopId) -> Kind {
  launched = @launch(Run { hop, number: 1 }, east, none)
  while not @running.has(hop) {
    @wait()
    @finish_launches()
    expect @next_exit() is none
  }

  launched
}

// Has ssh print no settings when it's asked for them, and otherwise follow the script.
fn register_ssh(script: Script) {
  Exec.register("ssh", Script {}, ["-G"])
  Exec.register("ssh", script, ["-N"])
}

test "an exit comes with the helper's last line, made safe to print" {
  in_scene(() => {
    Exec.register("ssh", Script {
      code: 255,
      steps: [:stderr("Welcome\r\nPermission \u{1b}denied\r\n")],
    })

    var all = Helpers.new()
    _ = all.launch(Run { hop: 3, number: 1 }, east, none)
    expect Roster.helper_of_hop(3) is not none
    expect all.wait_for_exit()
      == Exit { hop: 3, reason: "exited with code 255 (Permission \u{fffd}denied)" }
    expect Roster.helper_of_hop(3) is none
  })
}

test "a helper that's missing is reported as an exit" {
  in_scene(() => {
    Exec.only_scripts = true
    var all = Helpers.new()
    _ = all.launch(Run { hop: 0, number: 1 }, east, none)
    expect all.wait_for_exit().reason == "couldn't start (no such file or folder)"
  })
}

test "ssh's folder is private, and is removed however ssh ends" {
  in_scene(() => {
    register_ssh(Script { steps: [:sleep(24h)] })
    var all = Helpers.new()
    folders = [0, 1].map(hop => {
      :ssh(control) = all.launch_east(hop) else panic("it's ssh")
      control.folder
    })

    expect (file_details.metadata(folders[0], follow: false)?.mode else 0) & 0o777 == 0o700
    all.stop(0)
    _ = all.wait_for_exit()
    expect not io.exists(folders[0]) and io.exists(folders[1])
    all.stop_all()
    expect not io.exists(folders[1])
  })
}

test "helpers get different ports, and one that ignores SIGTERM is killed alone" {
  in_scene(() => {
    register_ssh(Script { steps: [:sleep(24h)], ignores_signals: true })
    var all = Helpers.new()
    for hop in 0..2 { _ = all.launch_east(hop) }
    expect Roster.helper_of_hop(0)?.listens_at != Roster.helper_of_hop(1)?.listens_at
    all.stop(1)
    expect all.wait_for_exit().hop == 1 and all.running.has(0)
  })
}

test "a hop that's stopped while ssh reads its config is never started, and holds up no other" {
  in_scene(() => {
    Exec.register("ssh", Script { steps: [:sleep(24h)] }, ["-G", "west"])
    Exec.register("ssh", Script {}, ["-G", "east"])
    Exec.register("ssh", Script { steps: [:sleep(24h)] }, ["-N"])
    var all = Helpers.new()
    _ = all.launch(Run { hop: 0, number: 1 }, Host { address: "west" }, none)
    _ = all.launch_east(1)
    all.stop(0)
    expect all.wait_for_exit().hop == 0 and not all.running.has(0)
    expect Exec.calls.filter(words => words.has("-N")).map(words => words[words.size - 1])
      == ["east"]
  })
}
