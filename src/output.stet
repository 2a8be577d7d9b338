// Prints lines from a task of its own, so that a reader that stalls can't stall the tunnels.
import io
import tasks

// Beyond this, the oldest unread lines are dropped, or a stalled reader would use up the memory.
const max_waiting_lines = 100_000

const line_added = tasks.Notify.new()

pub shared port Output = Backlog { add, take_text }

pub type Backlog { max_lines: Size, lines: Deque<Text> = Deque(), dropped: Int = 0 }

pub fn Backlog.new(max_lines: Size = max_waiting_lines) -> Backlog { Backlog { max_lines } }

fn Backlog.add(edit self, take line: Text) {
  @lines.push_back(line)
  if @lines.size > @max_lines {
    _ = @lines.pop_front()
    @dropped += 1
  }

  line_added.wake_all()
}

fn Backlog.take_text(edit self) -> Text? {
  if @lines.is_empty() { return none }
  var text = ""
  if @dropped > 0 {
    text.add("({@dropped.with_noun("line was", "lines were")} dropped while nobody was reading)\n")
  }

  @dropped = 0
  while @lines.pop_front() is some(line) { text.add("{line}\n") }
  text
}

// Prints what's added to Output, until the task is canceled or the output can't be written.
pub fn print_lines() -> io.Error? {
  while line_added.wait_for_item(() => Output.take_text()) is :ok(text) {
    io.write_stdout(text) catch e {
      return if e.reason is :canceled { none } else { e }
    }
  }

  none
}

test "a backlog keeps the newest lines, and says how many it dropped" {
  var backlog = Backlog.new(2)
  for line in ["a", "b", "c", "d"] { backlog.add(line) }
  expect backlog.take_text() == "(2 lines were dropped while nobody was reading)\nc\nd\n"
  expect backlog.take_text() is none
  backlog.add("e")
  expect backlog.take_text() == "e\n"
}
