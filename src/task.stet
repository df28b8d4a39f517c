// A task, as it's saved, and each thing that can happen to one. Nothing here knows who is asking,
// or how much is in the reserve.
import calls
import ../share/hours { Amount, Balance, Hours, in_hours }
import ../share/request { HeldTime, Request }
import ./project { Details }

// Nothing caps this, since a task can run past its ceiling again and again.
pub type Unfunded = Hours where it >= 0.0

pub type Status = open | asking(Request) | finished | dropped

// `planned` is the ceiling before any grant. `revision` is new after each step, so a task that has
// changed and changed back doesn't look as it did.
pub data Task {
  details: Details,
  worker_id: Text?,
  planned: Amount,
  ceiling: Amount,
  spent: Balance = 0.0,
  status: Status = :open,
  revision: Text = "",
  unfunded: Unfunded = 0.0,
}
  where spent <= ceiling
    and planned <= ceiling
    and (status is not :asking(request) or request.held is none or spent == ceiling)

pub fn Task.is_closed(self) -> Bool { @status is :finished | :dropped }

// The hours that the task may still use.
pub fn Task.allotted(self) -> Hours {
  if @is_closed() { 0.0 } else { @ceiling - @spent }
}

// The hours that it keeps out of the reserve.
pub fn Task.committed(self) -> Hours { @spent + @allotted() }

pub fn Task.has_begun(self) -> Bool { @spent > 0.0 or @ceiling != @planned or @status is not :open }

pub fn Task.check_open(self) {
  match @status {
    :finished => fail calls.invalid("That task has been finished.")
    :dropped => fail calls.invalid("That task has been dropped.")
    else => {}
  }
}

pub fn Task.replan(edit self, hours: Amount) {
  if @has_begun() {
    fail calls.invalid("Work has begun, so only a grant can move this ceiling.")
  }

  self = Task { ..self, planned: hours, ceiling: hours }
}

// Gives the hours that can still be logged, and fails if there are none.
pub fn Task.room(self) -> Amount {
  @check_open()
  Amount.of(@allotted())
    else fail calls.invalid("This task has reached its ceiling. Stop, and ask for more.")
}

pub fn Task.spend(edit self, hours: Amount) {
  // The store's rules would all hold if every entry were refused, so this says when one isn't.
  claim succeeds == (old @status is :open | :asking(_) and old @spent + hours <= old @ceiling)
  claim if succeeds { @spent == old @spent + hours }
  claim identical(self, Task { ..old self, spent: @spent })

  left = @room()
  if hours > left {
    fail calls.invalid(
      "Only {in_hours(left)} is left under the ceiling. The rest has to be held with a request.",
      field: "hours",
    )
  }

  @spent += hours
}

// A closed task stays closed, and keeps that much less.
pub fn Task.take_back(edit self, hours: Amount) {
  require hours <= @spent
  claim succeeds == (old @status is not :asking(_))
  claim if succeeds { @spent == old @spent - hours }
  claim if succeeds {
    @committed() == old @committed() - (if @is_closed() { hours } else { 0.0 })
  }

  claim identical(self, Task { ..old self, spent: @spent })

  @check_not_asking()
  @spent -= hours
}

pub fn Task.take_back_unfunded(edit self, hours: Amount) {
  require hours <= @unfunded
  claim succeeds == (old @status is not :asking(_))
  claim if succeeds { @unfunded == old @unfunded - hours }
  claim identical(self, Task { ..old self, unfunded: @unfunded })

  @check_not_asking()
  @unfunded -= hours
}

fn Task.check_not_asking(self) {
  if @status is :asking(_) {
    fail calls.invalid("Nothing can be lowered or taken back while a request waits.")
  }
}

// ## Asking for more

pub fn Task.request(self) -> Request? {
  if @status is :asking(request) { request } else { none }
}

pub fn Task.held(self) -> HeldTime? { (try @request()).held }

pub fn Task.held_hours(self) -> Balance { @held()?.hours else 0.0 }

pub fn Task.ask(edit self, request: Request) {
  require request.held is none
  claim succeeds == (old @status is :open and old @spent > 0.0)
  claim if succeeds {
    identical(self, Task { ..old self, status: :asking(request) })
  }

  @check_open()
  if @status is :asking(_) {
    fail calls.invalid("A request is already waiting on that task.")
  }

  if @spent == 0.0 {
    fail calls.invalid("Log some time on this task before you ask for more.")
  }

  @status = :asking(request)
}

const no_request = "No request is waiting on that task."

fn Task.check_asking(self) {
  if @status is not :asking(_) { fail calls.invalid(no_request) }
}

// Returns the request, as it now is.
pub fn Task.hold(edit self, held: HeldTime) -> Request {
  require @spent == @ceiling and @held() is none
  claim succeeds == (old @status is :asking(waiting) and held.hours <= waiting.hours)
  claim if succeeds {
    old @status is :asking(waiting)
      and identical(result, Request { ..waiting, held })
      and identical(self, Task { ..old self, status: :asking(result) })
  }

  waiting = @request() else fail calls.invalid(no_request)
  if held.hours > waiting.hours {
    fail calls.invalid(
      "That would hold {in_hours(held.hours)}, and the request asks for only {in_hours(waiting.hours)}."
    )
  }

  request = Request { ..waiting, held }
  @status = :asking(request)
  request
}

// Ends any request without paying for its held time.
inline fn Task.move_on(edit self, status: Status) {
  require status is not :asking(_)

  self = Task { ..self, status, unfunded: @unfunded + @held_hours() }
}

// It's withdrawn or declined.
pub fn Task.end_request(edit self) {
  require @unfunded.units + @held_hours().units <= Int.max_value()

  @check_asking()
  @move_on(:open)
}

pub fn Task.grant(edit self, hours: Amount) {
  require @unfunded.units + @held_hours().units <= Int.max_value()

  // Held time is paid first, and the worker can go on for whatever is left of the grant.
  claim if succeeds {
    @status is :open
      and @spent == old @spent + min(old @held_hours(), hours)
      and @unfunded == old @unfunded + old @held_hours() - min(old @held_hours(), hours)
      and @ceiling == old @ceiling + hours
  }

  @check_asking()
  ceiling = Amount.of(@ceiling + hours) else fail calls.invalid("That's more than the reserve has.")
  paid = min(@held_hours(), hours)
  unfunded = @unfunded + (@held_hours() - paid)
  self = Task { ..self, status: :open, ceiling, spent: @spent + paid, unfunded }
}

// ## Closing

pub inline fn Task.finish(edit self) {
  @check_open()
  @move_on(:finished)
}

pub inline fn Task.give_up(edit self) {
  @check_open()
  @move_on(:dropped)
}

pub fn Task.reopen(edit self) {
  if not @is_closed() { fail calls.invalid("That task is already open.") }
  @status = :open
}
