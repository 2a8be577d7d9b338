// Passes each reload from the task that was asked for it to the event loop, and the answer back.
import json { Json }
import tasks
import ./changes { Change }
import ./config { Config }

pub type Answer = reloaded(List<Change>) | refused(message: Text)

pub Answer is Json

pub data Asked { number: Int, settings: Config }

const moved = tasks.Notify.new()

pub shared port Reloads = Inbox { add, has_any, next, settle, take_answer }

pub type Inbox {
  count: Int = 0,
  waiting: Deque<Asked> = Deque(),
  answers: Map<Int, Answer> = Map(),
}

pub fn Inbox.new() -> Inbox { Inbox {} }

fn Inbox.add(edit self, take settings: Config) -> Int {
  @count += 1
  @waiting.push_back(Asked { number: @count, settings })
  moved.wake_all()
  @count
}

fn Inbox.has_any(self) -> Bool { not @waiting.is_empty() }

fn Inbox.next(edit self) -> Asked? { @waiting.pop_front() }

fn Inbox.settle(edit self, number: Int, take answer: Answer) {
  @answers[number] = answer
  moved.wake_all()
}

fn Inbox.take_answer(edit self, number: Int) -> Answer? { @answers.swap_remove(number) }

// Returns none if the task is canceled first.
pub fn ask(take settings: Config) -> Answer? {
  number = Reloads.add(settings)
  :ok(answer) = moved.wait_for_item(() => Reloads.take_answer(number)) else return none
  answer
}

// Waits until there's a reload to take, or the task is canceled.
pub fn wait() { _ = moved.wait_until(() => Reloads.has_any()) }
