// A task, as it's saved, and each thing that can happen to one. Nothing here knows who is asking,
// or how much is in the reserve.
import calls
import ../share/hours { Amount, Balance, Hours, in_hours }
import ./project { Details }

pub type LeftToDo = Text
  where not it.is_blank() and it.char_count() <= 1_000,
    "Say what's left to do, in up to 1,000 characters."

pub data Request { asker_id: Text, at: Moment, hours: Amount, left_to_do: LeftToDo }

pub type Status = open | asking(Request) | finished | dropped

// `planned` is the ceiling before any grant. `revision` is new after each step, so a task that has
// changed and changed back doesn't look as it did.
pub data Task {
  details: Details,
  worker_id: Text?,
  planned: Amount,
  ceiling: Amount,
  spent: Balance = 0.0,
  status: Status = :open,
  revision: Text = "",
} where spent <= ceiling and planned <= ceiling

pub fn Task.is_closed(self) -> Bool { @status is :finished | :dropped }

// The hours that the task may still use.
pub fn Task.allotted(self) -> Hours {
  if @is_closed() { 0.0 } else { @ceiling - @spent }
}

// The hours that it keeps out of the reserve.
pub fn Task.committed(self) -> Hours { @spent + @allotted() }

pub fn Task.has_begun(self) -> Bool { @spent > 0.0 or @ceiling != @planned or @is_closed() }

pub fn Task.check_open(self) {
  match @status {
    :finished => fail calls.invalid("That task has been finished.")
    :dropped => fail calls.invalid("That task has been dropped.")
    else => {}
  }
}

pub fn Task.replan(edit self, hours: Amount) {
  if @has_begun() {
    fail calls.invalid("Work has begun, so only a grant can move this ceiling.")
  }

  self = Task { ..self, planned: hours, ceiling: hours }
}

pub fn Task.spend(edit self, hours: Amount) {
  // The store's rules would all hold if every entry were refused, so this says when one isn't.
  claim succeeds == (old @status is :open | :asking(_) and old @spent + hours <= old @ceiling)
  claim if succeeds { @spent == old @spent + hours }
  claim identical(self, Task { ..old self, spent: @spent })

  @check_open()
  left = @allotted()
  if left == 0.0 {
    fail calls.invalid("This task has reached its ceiling. Stop, and ask for more.")
  }

  if hours > left {
    fail calls.invalid(
      "Only {in_hours(left)} is left under the ceiling. Log that, and then ask for more.",
      field: "hours",
    )
  }

  @spent += hours
}

// A closed task stays closed, and keeps that much less.
pub fn Task.take_back(edit self, hours: Amount) {
  require hours <= @spent
  claim succeeds == (old @status is not :asking(_))
  claim if succeeds { @spent == old @spent - hours }
  claim if succeeds {
    @committed() == old @committed() - (if @is_closed() { hours } else { 0.0 })
  }

  claim identical(self, Task { ..old self, spent: @spent })

  if @status is :asking(_) {
    fail calls.invalid("Nothing can be lowered or taken back while a request waits.")
  }

  @spent -= hours
}

// ## Asking for more

pub fn Task.request(self) -> Request? {
  if @status is :asking(request) { request } else { none }
}

pub fn Task.ask(edit self, request: Request) {
  claim succeeds == (old @status is :open and old @spent > 0.0)

  @check_open()
  if @status is :asking(_) {
    fail calls.invalid("A request is already waiting on that task.")
  }

  if @spent == 0.0 {
    fail calls.invalid("Log some time on this task before you ask for more.")
  }

  @status = :asking(request)
}

fn Task.check_asking(self) {
  if @status is not :asking(_) { fail calls.invalid("No request is waiting on that task.") }
}

// It's withdrawn or declined.
pub fn Task.end_request(edit self) {
  @check_asking()
  @status = :open
}

pub fn Task.grant(edit self, hours: Amount) {
  // The worker can go on for exactly as much longer as was granted.
  claim if succeeds {
    @status is :open and @spent == old @spent and @ceiling == old @ceiling + hours
  }

  @check_asking()
  ceiling = Amount.of(@ceiling + hours) else fail calls.invalid("That's more than the reserve has.")
  self = Task { ..self, status: :open, ceiling }
}

// ## Closing

pub fn Task.finish(edit self) {
  @check_open()
  @status = :finished
}

pub fn Task.give_up(edit self) {
  @check_open()
  @status = :dropped
}

pub fn Task.reopen(edit self) {
  if not @is_closed() { fail calls.invalid("That task is already open.") }
  @status = :open
}
