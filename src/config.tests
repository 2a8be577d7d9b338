const valid = `
  {
    "hosts": {"east": {"address": "east.example"}, "inner": {"address": "fd00::5", "port": 2222}},
    "destinations": {
      "db": {"local_port": 15432, "address": "db.internal", "port": 5432, "chains": [["east", "inner"]]},
      "web": {"local_port": 18080, "address": "web.internal", "port": 80, "chains": [["east"]]}
    },
    "timing": {"test_every": 0.5}
  }
  `

// What's said of the valid config once `from` is replaced in it.
fn mistake(from: Str, to: Str) -> Text {
  _ = parse(valid.replace(from, to)) catch e { return e.message }
  "accepted"
}

test "a config is read, with defaults for what it leaves out" {
  config = parse(valid)
  expect config.hosts["east"].endpoint().label() == "east.example:22"
  expect config.hosts["inner"].endpoint().label() == "[fd00::5]:2222"
  expect config.hosts["inner"].probe_endpoint().label() == "127.0.0.1:2222"
  expect config.destinations["db"].chains == [["east", "inner"]]
  expect config.timing == Timing { test_every: 500ms }
}

test "any number of destinations may leave out their local ports, or give them as null" {
  left_out = each("", `"local_port": null,`)
  config = parse(valid.replace(`"local_port": 15432,`, left_out).replace("18080", "null"))
  expect config.destinations.all((_, listed) => listed.local_port is none)
}

test "destinations that can't work are refused" {
  expect mistake("18080", "15432") == "db and web both have local port 15432"
  expect mistake(`[["east"]]`, `[["west"]]`) == "web goes through west, which isn't among the hosts"
  expect mistake(`[["east"]]`, `[["east"], ["east"]]`) == "web has the same chain twice"
  expect mistake(`[["east"]]`, `[["east", "inner", "east"]]`)
    == "web goes through east twice in one chain"
  expect mistake(`[["east"]]`, `[]`).contains("needs at least one chain")
  expect mistake(`[["east"]]`, `[[]]`).contains("needs at least one hop")
  expect parse(`{"hosts": {}, "destinations": {}}`) fails Mistake {
    message: "there are no destinations",
  }
}

test "a bad value is refused, and its place is named" {
  expect mistake("18080", each("0", "65536", `"auto"`)).contains("local_port")
  expect mistake("0.5", each("0", "-1", "1e300")).contains("test_every")
  expect mistake(`"test_every": 0.5`, `"first_delay": 31`).contains("above max_delay")
  expect mistake("test_every", "test_evry").contains("test_evry")
  expect mistake(`"web":`, `"db":`).contains("line 6\": appears twice")
  expect mistake(`"web":`, `"w\nb":`).contains("may only have letters")
}

test "an address that ssh could take for an option, or that SOCKS5 can't carry, is refused" {
  address = each("", "-oProxyCommand", "a b", "ann@east", "a".repeat(256))
  expect mistake("east.example", address).contains("must be a host name or an IP address")
  expect mistake("east.example", "a".repeat(255)) == "accepted"
}

test "a damaged config is read or refused, and never panics" (position: u16, new_byte: u8?) {
  var source = copy valid.bytes
  index = Int(position) % source.size
  if new_byte is some(byte) { source[index] = byte } else { source.truncate(index) }
  _ = parse(source) catch _ { return }
}
