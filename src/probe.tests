import ./samples { db_test, sample_config, sample_plan }

// Examines a chain of three hops, of which `up` are up. The destination gives the first answer, and
// the hops give the others. Also returns who was asked, in order.
fn examine_with(end: DialError?, hops: [DialError?], up: Size = 3) -> (Verdict, Text) {
  runs = List.filled_by(up, hop => Run { hop, number: 1 })
  chain = db_test(0, runs)
  var asked = List<Text>()
  verdict = examine(chain, sample_plan(["db: a b c"]), (run, to) => {
    is_end = to.label() == "db.internal:80"
    asked.push(if is_end { "db by {run.hop}" } else { "{run.hop}" })
    if is_end { end } else { hops[run.hop] }
  })

  (verdict, asked.join(", "))
}

test "a chain that works isn't probed" { expect examine_with(none, []) == (:passed, "db by 2") }

test "the nearest silent hop is the break" {
  expect examine_with(:no_answer, [none, :no_answer, :no_answer])
    == (:broken(Run { hop: 1, number: 1 }), "db by 2, 0, 1")
}

test "no hop is blamed for a destination that refuses or is silent" {
  end = each(DialError.refused, DialError.no_answer)
  expect examine_with(end, [none, :refused, none]) == (:unreachable, "db by 2, 0, 1, 2")
}

test "no hop is blamed for a fault of this machine's" {
  expect examine_with(:local_fault, []).0 == :undecided
  expect examine_with(:refused, [:local_fault, :no_answer]).0 == :undecided
}

test "the part of a chain that's up is probed too" {
  expect examine_with(none, [none, none], up: 2) == (:undecided, "0, 1")
  expect examine_with(none, [:no_answer], up: 1).0 == :broken(Run { hop: 0, number: 1 })
}

test "a hop is asked for its own port, or for the address that its host names" {
  var settings = sample_config(["db: a b c"])
  settings.hosts["b"].port = 2222
  settings.hosts["c"].probe = Endpoint { address: "10.0.0.1", port: 53 }
  runs = List.filled_by(3, hop => Run { hop, number: 1 })
  var asked = List<Text>()
  _ = examine(db_test(0, runs), Plan.new(settings), (_, to) => {
    asked.push(to.label())
    :refused
  })

  expect asked == ["db.internal:80", "127.0.0.1:22", "127.0.0.1:2222", "10.0.0.1:53"]
}
