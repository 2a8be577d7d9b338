const common = "ssh -N -S control -o BatchMode=yes -o ClearAllForwardings=yes"
  + " -o ControlMaster=yes -o ControlPersist=no"

fn line(host: Host, is_behind: Bool) -> Text { ssh_words(host, "control", is_behind).join(" ") }

test "a first hop is reached by its own address" {
  expect line(Host { address: "east" }, false) == "{common} -- east"
  expect line(Host { address: "east", port: 2222, user: "ann" }, false)
    == "{common} -p 2222 -l ann -- east"
}

test "a later hop is reached by its input and output, and ssh chooses the name of its key" {
  expect line(Host { address: "inner" }, true)
    == "{common} -o ProxyCommand=- -o ProxyUseFdpass=no"
      + " -o PermitLocalCommand=no -o AddressFamily=any -- inner"
  expect line(Host { address: "inner", port: 2222 }, true).ends_with(" -p 2222 -- inner")
}

test "a host's own command has its ports filled in" {
  words: List<Text> = ["helper", `--socks={listen}`, `{host}:{port}`, `{x}`]
  host = Host { address: "inner" }
  expect own_words(words, host, 4000, none).join(" ") == `helper --socks=4000 inner:22 {x}`
  expect own_words(words, host, 4000, 5000).join(" ") == `helper --socks=4000 127.0.0.1:5000 {x}`
}
