// A task, as it's saved, and each thing that can happen to one. Nothing here knows who is asking,
// or how much is in the reserve.
import calls
import ../share/hours { Amount, Balance, Hours, in_hours }
import ./project { Details }

pub type Status = open | finished | dropped

// `planned` is the ceiling before any grant.
pub data Task {
  details: Details,
  worker_id: Text?,
  planned: Amount,
  ceiling: Amount,
  spent: Balance = 0.0,
  status: Status = :open,
} where spent <= ceiling and planned <= ceiling

pub fn Task.is_closed(self) -> Bool { @status is :finished | :dropped }

// The hours that the task may still use.
pub fn Task.allotted(self) -> Hours {
  if @is_closed() { 0.0 } else { @ceiling - @spent }
}

// The hours that it keeps out of the reserve.
pub fn Task.held(self) -> Hours { @spent + @allotted() }

pub fn Task.has_begun(self) -> Bool { @spent > 0.0 or @ceiling != @planned or @is_closed() }

pub fn Task.check_open(self) {
  match @status {
    :finished => fail calls.invalid("That task has been finished.")
    :dropped => fail calls.invalid("That task has been dropped.")
    else => {}
  }
}

pub fn Task.replan(edit self, hours: Amount) {
  if hours == @planned { return }
  if @has_begun() {
    fail calls.invalid("Work has begun, so only a grant can move this ceiling.")
  }

  self = Task { ..self, planned: hours, ceiling: hours }
}

pub fn Task.spend(edit self, hours: Amount) {
  // The store's rules would all hold if every entry were refused, so this says when one isn't.
  claim succeeds == (old @status is :open and old @spent + hours <= old @ceiling)
  claim if succeeds { @spent == old @spent + hours }
  claim identical(self, Task { ..old self, spent: @spent })

  @check_open()
  left = @allotted()
  if left == 0.0 {
    fail calls.invalid("This task has reached its ceiling. Stop, and ask for more.")
  }

  if hours > left {
    fail calls.invalid(
      "Only {in_hours(left)} is left under the ceiling. Log that, and then ask for more.",
      field: "hours",
    )
  }

  @spent += hours
}

pub fn Task.take_back(edit self, hours: Amount) {
  @check_open()
  @spent -= hours
}
