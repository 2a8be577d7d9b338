// The command line of a hop's helper.
//
// `listen` is the local port for the helper to offer SOCKS5 on. A hop that isn't first has a
// `door`, a local port that leads to its host through the hop before it. `control` is the socket at
// which ssh takes requests once it has connected.
import ./config { Host }
import ./jumps { Jump, options_for }

pub fn own_words(words: [Text], host: Host, listen: Int, door: Int?) -> List<Text> {
  words.map(word => fill_in(word, host, listen, door))
}

fn fill_in(word: Str, host: Host, listen: Int, door: Int?) -> Text {
  word
    .replace(`{listen}`, "{listen}")
    .replace(`{host}`, if door is none { host.address } else { "127.0.0.1" })
    .replace(`{port}`, "{door else host.endpoint().port}")
}

// ssh can only leave out the forwardings of the user's config by leaving out all, even a `-D` here.
// So it starts with none, and `open_port_words` then asks it for the helper's own.
//
// An ssh that `is_behind` another hop has to get a call to its door as its input and output. If it
// were given the door's address, it would choose the entries of the user's config by that. A first
// hop's ssh goes by the `jumps` that the user's config gives it.
pub fn ssh_words(host: Host, control: Str, is_behind: Bool, jumps: [Jump] = []) -> List<Text> {
  var words: List<Text> = ["ssh", "-N", "-S", control]
  options: List<Text> = [
    "BatchMode=yes",
    "ClearAllForwardings=yes",
    "ControlMaster=yes",
    "ControlPersist=no",  // Otherwise the hop could live in a process that isn't ours.
  ]

  for option in options + options_for(jumps) { words += ["-o", option] }
  words + host_words(host, is_behind)
}

// This prints the settings of a hop's ssh, and so its first jump, or where its door has to lead.
pub fn settings_words(host: Host, is_behind: Bool) -> List<Text> {
  request: List<Text> = ["ssh", "-G"]
  request + host_words(host, is_behind)
}

const later_hop_options: List<Text> = [
  "ProxyCommand=-",
  "ProxyUseFdpass=no",
  "PermitLocalCommand=no",  // What it printed would be sent to the host.
  "AddressFamily=any",      // This only affects the helper's own port here.
]

fn host_words(host: Host, is_behind: Bool) -> List<Text> {
  var words = List<Text>()
  if is_behind {
    for option in later_hop_options { words += ["-o", option] }
  }

  if host.port is some(port) { words += ["-p", "{port}"] }
  if host.user is some(user) { words += ["-l", user] }
  words + ["--", host.address]
}

// This exits with 0 once the running ssh has the port. It reads no config, or it would ask for the
// forwardings there too.
pub fn open_port_words(host: Host, control: Str, listen: Int) -> List<Text> {
  request: List<Text> = ["ssh", "-F", "/dev/null", "-S", control, "-O", "forward"]
  request + ["-D", "127.0.0.1:{listen}", "--", host.address]
}
