// The ways in which a hop can fail. The keeper retries it after any of them alike.
pub type Failure =
  | exited(how: Text)
  | not_launched(why: Text)
  | never_answered
  | stopped_answering
  | port_not_opened  // The helper never had its port, as when another program got it first.
  | port_lost        // The helper had its port, and now another program has.

// The words that follow the hop's name.
pub fn Failure.text(self) -> Text {
  match self {
    :exited(words) | :not_launched(words) => words
    :never_answered => "didn't come up in time"
    :stopped_answering => "stopped answering"
    :port_not_opened => "couldn't open its local port"
    :port_lost => "lost its local port"
  }
}
