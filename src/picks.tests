import ./samples { config_of }

// The picks, while other programs hold the `busy` ports.
fn picks_of(settings: Config, busy: [PortNumber] = [], earlier: Picks = Map()) -> Picks {
  choose(settings, earlier, (_, number) => not busy.has(number))
}

test "destinations get the first free ports in order of name" {
  settings =
    config_of([("web", 8080, none), ("pg", 5432, none), ("db", 5432, none), ("old", 1, 15_433)])
  expect picks_of(settings, [18_080])
    == Map.of_pairs([("db", 15_432), ("pg", 15_434), ("web", 18_081)])

  expect picks_of(config_of([("a2", 80, none), ("a10", 80, none), ("B", 80, none)]))
    == Map.of_pairs([("B", 10_080), ("a10", 10_081), ("a2", 10_082)])
}

test "past the last port, the search goes on from 10000" {
  expect picks_of(config_of([("a", 55_535, none), ("b", 55_535, none), ("c", 60_000, none)]))
    == Map.of_pairs([("a", 65_535), ("b", 10_000), ("c", 10_001)])
  expect picks_of(config_of([("a", each(55_536, 65_535), none)]))["a"] == 10_000
}

test "every port is tried once before a destination is refused" {
  var tried = List<Int>()
  expect choose(config_of([("db", 5432, none), ("pg", 5432, none)]), Map(), (_, number) => {
    tried.push(number)
    number == 15_431
  }) fails Refusal.none_free("pg")

  expect tried.size == 55_536 and tried[0] == 15_432 and tried.last() == 15_431
  expect tried.min() == 10_000 and tried.max() == 65_535 and Set.of(tried).size == tried.size
}

test "an earlier pick is kept, and given up only with its destination or for a written port" {
  earlier: Picks = Map.of_pairs([("db", 15_433), ("gone", 15_432), ("web", 15_434)])
  settings = config_of([("a", 5432, none), ("b", 5432, none), ("db", 1, none), ("web", 1, 7000)])
  expect picks_of(settings, [], earlier)
    == Map.of_pairs([("a", 15_432), ("b", 15_434), ("db", 15_433)])

  expect picks_of(
    config_of([("db", 5432, none), ("pg", 1, 15_433)]),
    [],
    earlier,
  ) fails Refusal.already_picked("pg", 15_433, "db")
}
