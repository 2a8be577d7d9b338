// The command line of a hop's helper.
import ./config { Host }

// `listen` is the local port for the helper to offer SOCKS5 on. A hop that isn't first has a
// `door`, a local port that leads to its host through the hop before it.
pub fn helper_words(host: Host, listen: Int, door: Int?) -> List<Text> {
  if host.command is some(words) {
    words.map(word => fill_in(word, host, listen, door))
  } else {
    ssh_words(host, listen, door)
  }
}

fn fill_in(word: Str, host: Host, listen: Int, door: Int?) -> Text {
  word
    .replace(`{listen}`, "{listen}")
    .replace(`{host}`, if door is none { host.address } else { "127.0.0.1" })
    .replace(`{port}`, "{door else host.endpoint().port}")
}

fn ssh_words(host: Host, listen: Int, door: Int?) -> List<Text> {
  var words: List<Text> = ["ssh", "-N", "-D", "127.0.0.1:{listen}"]
  var options: List<Text> = [
    "BatchMode=yes",
    "ExitOnForwardFailure=yes",
    "ControlPath=none",  // Otherwise the hop could live in a process that isn't ours.
  ]

  if door is not none {
    // The host keeps its name, so that its entries in ssh's config and known_hosts still apply.
    options += ["HostName=127.0.0.1", "HostKeyAlias={known_hosts_name(host)}", "ProxyCommand=none"]
  }

  for option in options { words += ["-o", option] }
  if (door else host.port) is some(port) { words += ["-p", "{port}"] }
  if host.user is some(user) { words += ["-l", user] }
  words + ["--", host.address]
}

fn known_hosts_name(host: Host) -> Text {
  port = host.endpoint().port
  if port == config.ssh_port { host.address } else { "[{host.address}]:{port}" }
}
