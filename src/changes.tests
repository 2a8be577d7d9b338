import ./config { Config }
import ./samples { Edit, sample_config }

fn sample() -> Config { sample_config(["db: east inner | west inner", "web: east"]) }

// What's said to differ once the sample has been edited.
fn after_edit(change: fn(edit Config)) -> List<Text> {
  var settings = sample()
  change(edit settings)
  before = Plan.new(sample())
  between(before, before.revised(settings)).map(each => each.line())
}

test "order, timing and hosts that no chain has don't change a destination" {
  expect after_edit(settings => {
    settings.hosts = Map.of_pairs(settings.hosts.map((name, host) => (name, host)).reversed())
    settings.destinations =
      Map.of_pairs(settings.destinations.map((name, listed) => (name, listed)).reversed())
    settings.hosts["spare"] = config.Host { address: "spare" }
    settings.timing.test_every = 1s
  }) == []
}

test "a host's settings change each destination that has it in any chain" {
  expect after_edit(settings => settings.hosts["west"].user = "ann") == ["db: changed"]
  expect after_edit(settings => settings.hosts["inner"].port = 22) == ["db: changed"]
  expect after_edit(settings => settings.hosts["east"].command = ["helper"])
    == ["db: changed", "web: changed"]
}

test "a destination is matched by name, and the changes are sorted by it" {
  expect after_edit(settings => {
    settings.destinations["zoo"] = settings.destinations.swap_remove("db") else panic("it's there")
    settings.destinations["web"].local_port = 1
  }) == ["db: removed", "web: changed", "zoo: added"]

  expect after_edit(settings => settings.destinations["db"].chains.reverse()) == ["db: changed"]
}

test "the changes are those that the two configs show, after any earlier edits" (
  earlier: List<Edit>,
  edits: List<Edit>,
) {
  var was = sample(), before = Plan.new(was)
  for step in earlier {
    step.apply(edit was)
    before = before.revised(was)
  }

  var now = copy was
  for step in edits { step.apply(edit now) }
  expect between(before, before.revised(now)).map(each => each.line())
    == samples.differences(was, now)
}
