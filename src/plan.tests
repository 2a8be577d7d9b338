import ./samples { sample_config, sample_plan }

test "chains share their hops for as long as they begin alike" {
  shared_hops = sample_plan(["db: east inner | west inner", "web: east", "cache: east inner deep"])
  expect shared_hops.hops.map(hop => hop.label())
    == ["east", "east > inner", "west", "west > inner", "east > inner > deep"]
  expect shared_hops.hops.map(hop => hop.parent) == [none, 0, none, 2, 1]
  expect shared_hops.destinations.map(each_one => each_one.chains)
    == [[[0, 1], [2, 3]], [[0]], [[0, 1, 4]]]
  expect shared_hops.chain_label(0, 1) == "west > inner > db.internal:80"
}

type Letter = a | b | c

test "every chain goes through the hosts that it lists, in order" (
  lists: List<(Letter, List<Letter>)>,
) {
  chains = lists.map(((first, rest)) => ["{first.name}"] + rest.map(letter => "{letter.name}"))
  lines = List.filled_by(chains.size, at => "d{at}: {chains[at].join(" ")}")
  made = sample_plan(lines.map(line => line[..]))
  for at, names in chains {
    ids = made.destinations[at].chains[0]
    expect ids.map(id => "{made.hops[id].host.address}") == names
    for depth, id in ids { expect made.hops[id].parent == ids[..depth].last() }
  }

  expect Set.of(made.hops.map(hop => hop.label())).size == made.hops.size
}

test "a revision keeps each hop's id, and gives it its host's new settings" {
  var settings = sample_config(["cache: north", "db: east inner"])
  settings.hosts["inner"].user = "ann"
  revised = sample_plan(["db: west | east inner"]).revised(settings)
  expect revised.hops.map(hop => hop.label()) == ["west", "east", "east > inner", "north"]
  expect revised.destinations.map(each_one => each_one.chains) == [[[3]], [[1, 2]]]
  expect revised.hops[2].host.user == "ann"
}
