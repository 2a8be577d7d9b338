const common =
  "ssh -N -D 127.0.0.1:4000 -o BatchMode=yes -o ExitOnForwardFailure=yes -o ControlPath=none"

fn line(host: Host, door: Int?) -> Text { helper_words(host, 4000, door).join(" ") }

test "a first hop is reached by its own address" {
  expect line(Host { address: "east" }, none) == "{common} -- east"
  expect line(Host { address: "east", port: 2222, user: "ann" }, none)
    == "{common} -p 2222 -l ann -- east"
}

test "a later hop is reached by its door, and its key is checked under its own name" {
  expect line(Host { address: "inner" }, 5000)
    == "{common} -o HostName=127.0.0.1 -o HostKeyAlias=inner -o ProxyCommand=none -p 5000 -- inner"
  expect line(Host { address: "inner", port: 2222 }, 5000).contains("HostKeyAlias=[inner]:2222 ")
}

test "a host's own command has its ports filled in" {
  host = Host { address: "inner", command: ["helper", `--socks={listen}`, `{host}:{port}`, `{x}`] }
  expect line(host, none) == `helper --socks=4000 inner:22 {x}`
  expect line(host, 5000) == `helper --socks=4000 127.0.0.1:5000 {x}`
}
