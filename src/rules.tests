// These tests break each of the store's rules on purpose. The mutations never do, so nothing else
// would notice if a rule were weakened or removed.
import time
import server/members
import server/store
import ../share/hours { Amount, Hours }
import ../share/request { HeldTime, Request }
import ./crew { today }
import ./event { Correction, Draw, Settlement }
import ./project { Details, Project }
import ./roles { Role }
import ./state { database }

// Ann leads a project of 100 hours, and Bo and Cy work on it. Bo has a task of 10 hours, and has
// spent 2.
fn sample_state() -> State {
  var sample = State {}
  museum = Project {
    details: Details { title: "Museum" },
    lead_id: "ann",
    total: 100.0,
    reserve: 90.0,
  }

  sample.projects.insert("p", Private("p", museum))
  for id in ["ann", "bo", "cy"] { sample.seats.insert(("p", id), Moment.epoch()) }
  put_new_task(edit sample, "t", 10.0)
  add_line(edit sample, "ann", :planned(10.0), 10.0)
  log_time(edit sample, "bo", 2.0)
  sample
}

const bos_request: Request = Request {
  asker_id: "bo",
  at: Moment.epoch(),
  hours: 5.0,
  left_to_do: "The footer",
}

// Bo has taken back the 2 hours.
fn untouched() -> State {
  var sample = sample_state()
  take_back(edit sample, "bo")
  sample
}

// Bo has spent all 10 hours.
fn at_the_ceiling() -> State {
  var sample = sample_state()
  log_time(edit sample, "bo", 8.0)
  sample
}

// Bo has spent all 10 hours, and asked for 5 more.
fn asking() -> State {
  var sample = at_the_ceiling()
  ask(edit sample, "bo", bos_request)
  sample
}

// Bo has spent 2 hours, and asked for 5 more.
fn asking_ahead() -> State {
  var sample = sample_state()
  ask(edit sample, "bo", bos_request)
  sample
}

const bos_overrun: HeldTime = HeldTime { worker_id: "bo", hours: 3.0, day: today, note: "" }

// The task is finished or dropped, and has returned 8 hours.
fn closed(status: Status) -> State {
  var sample = sample_state()
  close(edit sample, "ann", status)
  sample
}

fn without_bo() -> State {
  var sample = sample_state()
  sample.seats.remove(("p", "bo"))
  sample
}

fn given_to_cy() -> State {
  var sample = sample_state()
  edit_task(edit sample, it => { it.worker_id = "cy" })
  sample
}

// Names the first rule that stops `user_id` from making this edit, or gives "" if none does.
fn broken_rule(user_id: Str, role: Int = 0, make_edit: fn(edit State)) -> Text {
  broken_from(sample_state(), user_id, role, make_edit)
}

fn broken_from(before: State, user_id: Str, role: Int = 0, make_edit: fn(edit State)) -> Text {
  var after = copy before, tx = saved_state.fake_tx(user_id, Moment.epoch(), role)
  make_edit(edit after)
  saved_state.run_rules(before, after, edit tx)
  if tx.broken_rule is some(rule) { "{rule.text()}" } else { "" }
}

// ## Edits of one row

fn edit_project(edit db: State, make_edit: fn(edit Project)) {
  var edited = inside(db.projects.get("p") else panic("it's in the sample"))
  make_edit(edit edited)
  db.projects.put("p", Private("p", edited))
}

fn edit_task(edit db: State, make_edit: fn(edit Task)) {
  var edited = inside(db.tasks.get(("p", "t")) else panic("it's in the sample"))
  make_edit(edit edited)
  db.tasks.put(("p", "t"), Private("p", edited))
}

fn edit_entry(edit db: State, make_edit: fn(edit Entry)) {
  var edited = inside(db.entries.get(("p", "1")) else panic("it's in the sample"))
  make_edit(edit edited)
  db.entries.put(("p", "1"), Private("p", edited))
}

fn put_new_task(edit db: State, id: Str, hours: Amount, worker_id: Text? = "bo") {
  added = Task { details: Details { title: "Design" }, worker_id, planned: hours, ceiling: hours }
  db.tasks.insert(("p", id), Private("p", added))
}

// Entries and lines are numbered from 1.
fn add_entry(edit db: State, worker_id: Str, hours: Amount = 1.0) {
  entry = Entry { task_id: "t", worker_id, hours, day: today, note: "" }
  db.entries.insert(("p", "{db.entries.size() + 1}"), Private("p", entry))
}

fn add_line(edit db: State, person_id: Str, what: Happening, draw: Draw = 0.0, task_id: Str = "t") {
  line = Event { task_id, person_id, at: Moment.epoch(), what, draw, reason: "Because" }
  db.events.insert(("p", "{db.events.size() + 1}"), Private("p", line))
}

fn last_line_key(db: State) -> Key { ("p", "{db.events.size()}") }

fn edit_last_line(edit db: State, make_edit: fn(edit Event)) {
  var edited = inside(db.events.get(last_line_key(db)) else panic("there's always one"))
  make_edit(edit edited)
  db.events.put(last_line_key(db), Private("p", edited))
}

fn draw_hours(edit db: State, hours: Hours) {
  edit_project(edit db, it => { it.reserve -= hours })
}

// ## Whole steps, which break no rule if the right person takes them

fn add_task(edit db: State, person_id: Str, worker_id: Text? = "bo") {
  put_new_task(edit db, "u", 4.0, worker_id)
  draw_hours(edit db, 4.0)
  add_line(edit db, person_id, :planned(4.0), 4.0, task_id: "u")
}

fn replan(edit db: State, person_id: Str, hours: Amount) {
  edit_task(edit db, it => { it = Task { ..it, planned: hours, ceiling: hours } })
  draw_hours(edit db, hours - 10.0)
  add_line(edit db, person_id, :replanned(hours), hours - 10.0)
}

fn log_time(edit db: State, person_id: Str, hours: Amount) {
  add_entry(edit db, person_id, hours)
  edit_task(edit db, it => { it.spent += hours })
}

// Takes back Bo's first 2 hours.
fn take_back(edit db: State, person_id: Str) {
  db.entries.remove(("p", "1"))
  edit_task(edit db, it => { it.spent -= 2.0 })
  add_line(edit db, person_id, :took_back(2.0))
}

// Takes hours off Bo's first entry of 2. A closed task returns them.
fn correct(edit db: State, person_id: Str, hours: Amount = 0.5) {
  if hours == 2.0 {
    db.entries.remove(("p", "1"))
  } else {
    edit_entry(edit db, it => { it.hours -= hours })
  }

  var draw: Hours = 0.0
  edit_task(edit db, it => {
    it = Task { ..it, spent: it.spent - hours }
    if it.is_closed() { draw = -hours }
  })

  draw_hours(edit db, draw)
  add_line(edit db, person_id, :corrected(Correction { worker_id: "bo", hours }), draw)
}

fn ask(edit db: State, person_id: Str, request: Request) {
  edit_task(edit db, it => { it.status = :asking(request) })
  add_line(edit db, person_id, :asked(request))
}

// Logs the 8 hours that fit, and holds the rest with the request that waits.
fn hold(edit db: State, person_id: Str, held: HeldTime) {
  log_time(edit db, person_id, 8.0)
  edit_task(edit db, it => { it.status = :asking(Request { ..bos_request, held }) })
  add_line(edit db, person_id, :held(held))
}

fn withdraw(edit db: State, person_id: Str) {
  edit_task(edit db, it => { it.status = :open })
  add_line(edit db, person_id, :withdrew)
}

fn decline(edit db: State, person_id: Str) {
  withdraw(edit db, person_id)
  edit_last_line(edit db, it => { it.what = :declined })
}

fn grant(edit db: State, person_id: Str, hours: Amount = 5.0) {
  edit_task(edit db, it => {
    it = Task { ..it, status: :open, ceiling: it.ceiling + hours }
  })

  draw_hours(edit db, hours)
  add_line(edit db, person_id, :granted(hours), hours)
}

fn close(edit db: State, person_id: Str, status: Status) {
  edit_task(edit db, it => { it.status = status })
  draw_hours(edit db, -8.0)
  add_line(edit db, person_id, if status is :dropped { :dropped } else { :finished }, -8.0)
}

fn reopen(edit db: State, person_id: Str) {
  edit_task(edit db, it => { it.status = :open })
  draw_hours(edit db, 8.0)
  add_line(edit db, person_id, :reopened, 8.0)
}

// ## People

test "only staff can set someone else's name" {
  expect broken_rule("ann", db => db.names.put("ann", "Ann")) == ""
  expect broken_rule("bo", db => db.names.put("ann", "Ann"))
    == "only staff can set someone else's name"
  expect broken_rule("bo", Role.staff.rank(), db => db.names.put("ann", "Ann")) == ""
}

test "a project's total never changes" {
  rule = broken_rule("ann", db => edit_project(edit db, it => {
    it.total += 1.0
    it.reserve += 1.0
  }))

  expect rule == "a project's total never changes"
}

test "only the lead renames a project or hands it over" {
  rule = "only the lead renames a project or hands it over"
  expect broken_rule("ann", db => edit_project(edit db, it => { it.lead_id = "bo" })) == ""
  expect broken_rule("bo", db => edit_project(edit db, it => { it.lead_id = "bo" })) == rule
  expect broken_rule("bo", db => edit_project(edit db, it => { it.details.title = "Mine" })) == rule
}

test "a project isn't handed to a disabled account" {
  var before = sample_state(), tx = saved_state.fake_tx("ann", Moment.epoch())
  heir = members.add_account(edit tx, "di@example.com", members.no_password(), database).to_member()
  before.seats.put(("p", heir.id), Moment.epoch())
  is_disabled = each(false, true)
  if is_disabled {
    members.disable(edit tx, heir.id, members.allowed_by_app(), database)
  }

  var after = copy before
  edit_project(edit after, it => { it.lead_id = heir.id })
  saved_state.run_rules(before, after, edit tx)
  expect tx.broken_rule.map(it => "{it.text()}")
    == if is_disabled { "a project isn't handed to a disabled account" } else { none }
}

fn start_project(edit db: State, lead_id: Str) {
  db.add_project("q", Project {
    details: Details { title: "Zoo" },
    lead_id,
    total: 9.0,
    reserve: 9.0,
  })

  db.seats.insert(("q", lead_id), Moment.epoch())
}

test "nobody starts a project in another's name, or deletes one" {
  rule = "only the lead renames a project or hands it over"
  expect broken_rule("di", db => start_project(edit db, "di")) == ""
  expect broken_rule("di", db => start_project(edit db, "ann")) == rule
  expect broken_rule("ann", db => db.projects.remove("p")) == rule
}

test "only the lead invites or removes someone" {
  expect broken_rule("ann", db => db.invitations.put(("p", "di"), Moment.epoch())) == ""
  expect broken_rule("bo", db => db.invitations.put(("p", "di"), Moment.epoch()))
    == "only the lead invites"
  expect broken_rule(each("ann", "bo"), db => db.seats.remove(("p", "bo"))) == ""
  expect broken_rule("bo", db => db.seats.remove(("p", "ann")))
    == "only the lead removes someone else"
}

test "nobody joins a team without an invitation" {
  expect broken_rule(each("ann", "di"), db => db.seats.put(("p", "di"), Moment.epoch()))
    == "nobody joins a team without an invitation"
}

test "only starting a project gives a seat without an invitation" {
  rule = "nobody joins a team without an invitation"
  expect broken_rule("di", db => db.seats.put(("q", "di"), Moment.epoch())) == rule
  expect broken_rule("ann", db => db.seats.put(("p", "ann"), Moment.epoch() + 1s)) == rule
}

// A fake change has no accounts, so its caller's address is "".
fn with_invitations() -> State {
  var sample = sample_state()
  for address in ["", "ed@example.com"] { sample.invitations.put(("p", address), Moment.epoch()) }
  sample
}

test "an invitation is used up by joining, and lets in nobody else" {
  rule = "nobody joins a team without an invitation"
  (joiner, is_used_up) = (each("di", "mal"), each(true, false))
  broken = broken_from(with_invitations(), "di", db => {
    db.seats.put(("p", joiner), Moment.epoch())
    if is_used_up { db.invitations.remove(("p", "")) }
  })

  expect broken == if joiner == "di" and is_used_up { "" } else { rule }
}

test "only the lead or whoever was invited ends an invitation" {
  sample = with_invitations()
  expect broken_from(sample, each("ann", "di"), db => db.invitations.remove(("p", ""))) == ""
  expect broken_from(sample, "ann", db => db.invitations.remove(("p", "ed@example.com"))) == ""
  expect broken_from(sample, each("bo", "di"), db => db.invitations.remove(("p", "ed@example.com")))
    == "only the lead or whoever was invited ends an invitation"
}

test "a project can't lose its lead" {
  rule = "a project's lead is on its team"
  expect broken_rule("ann", db => db.seats.remove(("p", "ann"))) == rule
  expect broken_rule("ann", db => edit_project(edit db, it => { it.lead_id = "mal" })) == rule

  never_seated = broken_rule("di", db => {
    start_project(edit db, "di")
    db.seats.remove(("q", "di"))
  })

  expect never_seated == rule
}

test "a lead who hands over may leave, but can't remove the new lead" {
  leaver = each("ann", "bo")
  broken = broken_rule("ann", db => {
    edit_project(edit db, it => { it.lead_id = "bo" })
    db.seats.remove(("p", leaver))
  })

  expect broken == if leaver == "ann" { "" } else { "a project's lead is on its team" }
}

// ## Hours and tasks

test "only the lead takes hours from the reserve" {
  expect broken_rule("bo", db => edit_project(edit db, it => { it.reserve -= 1.0 }))
    == "only the lead takes hours from the reserve"
}

test "a grant can empty the reserve, but not even the lead can take it below zero" {
  rule = "the reserve is never below zero"
  expect broken_from(asking(), "ann", db => grant(edit db, "ann", hours: 90.0)) == ""
  expect broken_from(asking(), "ann", db => grant(edit db, "ann", hours: 90.01)) == rule
}

test "only the lead moves a ceiling or drops a task" {
  rule = "only the lead adds a task, moves its ceiling, drops it or reopens it"
  expect broken_rule("bo", db => edit_task(edit db, it => { it.ceiling += 1.0 })) == rule
  expect broken_rule("bo", db => edit_task(edit db, it => { it.status = :dropped })) == rule
  expect broken_rule("bo", db => db.tasks.remove(("p", "t"))) == rule
}

// The worker's edits leave the reserve alone, or the rule about that would stop them first.
test "only the lead adds a task, changes its plan or reopens it" {
  rule = "only the lead adds a task, moves its ceiling, drops it or reopens it"
  expect broken_rule("ann", db => add_task(edit db, "ann")) == ""
  expect broken_rule("bo", db => put_new_task(edit db, "u", 4.0)) == rule
  expect broken_rule("bo", db => edit_task(edit db, it => { it.planned = 3.0 })) == rule

  ended = closed(each(:finished, :dropped))
  expect broken_from(ended, "ann", db => reopen(edit db, "ann")) == ""
  expect broken_from(ended, "bo", db => edit_task(edit db, it => { it.status = :open })) == rule
}

test "a worker asks and finishes, but can't grant their own request" {
  expect broken_from(at_the_ceiling(), "bo", db => ask(edit db, "bo", bos_request)) == ""
  expect broken_rule("bo", db => close(edit db, "bo", :finished)) == ""
  expect broken_from(asking(), "bo", db => grant(edit db, "bo"))
    == "only the lead takes hours from the reserve"
}

test "a free task is taken only by a teammate, and for themselves" {
  rule = "a worker changes only their own task, or takes a free one"
  left = without_bo()
  expect broken_from(left, "cy", db => edit_task(edit db, it => { it.worker_id = "cy" })) == ""
  expect broken_from(left, "cy", db => edit_task(edit db, it => { it.worker_id = "ann" })) == rule
  expect broken_from(left, "mal", db => edit_task(edit db, it => { it.worker_id = "mal" })) == rule
  expect broken_from(left, "bo", db => log_time(edit db, "bo", 1.0)) == rule
}

test "a worker changes only their own task" {
  person = each("cy", "mal")
  expect broken_rule(person, db => edit_task(edit db, it => { it.worker_id = person }))
    == "a worker changes only their own task, or takes a free one"
}

test "only the lead renames a task or gives it to someone else" {
  person = each("ann", "bo")
  broken = broken_rule(person, db => edit_task(edit db, it => match each(0..5) {
    0 => it.details.title = "Mine"
    1 => it.details.description = "Less to do"
    2 => it.worker_id = "cy"
    3 => it.worker_id = "ann"
    else => it.worker_id = none
  }))

  rule = "only the lead renames a task or gives it to someone else"
  expect broken == if person == "ann" { "" } else { rule }
}

test "nobody gives a task to an outsider" {
  rule = "a task is given only to someone on the team"
  expect broken_rule("ann", db => edit_task(edit db, it => { it.worker_id = "mal" })) == rule
  expect broken_rule("ann", db => add_task(edit db, "ann", worker_id: "mal")) == rule
  expect broken_rule("bo", db => edit_task(edit db, it => { it.worker_id = "mal" }))
    == "only the lead renames a task or gives it to someone else"
}

test "a worker who is off the team can be replaced, but not just taken off their task" {
  expect broken_from(without_bo(), "ann", db => edit_task(edit db, it => { it.worker_id = none }))
    == "a worker who is off the team loses a task only to another"
  expect broken_from(without_bo(), "ann", db => edit_task(edit db, it => { it.worker_id = "cy" }))
    == ""
  expect broken_rule("ann", db => edit_task(edit db, it => { it.worker_id = none })) == ""
}

test "a task can still be dropped after its worker has left" {
  expect broken_from(without_bo(), "ann", db => close(edit db, "ann", :dropped)) == ""
}

test "not even the lead can raise a ceiling unasked" {
  expect broken_rule("ann", db => edit_task(edit db, it => { it.ceiling += 0.01 }))
    == "once time is logged, a ceiling moves only when a request is granted"
}

test "a grant ends its request and raises the ceiling, and no task is ever deleted" {
  rule = "once time is logged, a ceiling moves only when a request is granted"
  expect broken_from(asking(), "ann", db => grant(edit db, "ann")) == ""

  still_waiting =
    broken_from(asking(), "ann", db => edit_task(edit db, it => { it.ceiling = 15.0 }))
  lowered = broken_from(asking(), "ann", db => edit_task(edit db, it => {
    it = Task { ..it, status: :open, planned: 8.0, ceiling: 8.0, spent: 8.0 }
  }))

  expect still_waiting == rule
  expect lowered == rule
  expect broken_rule("ann", db => db.tasks.remove(("p", "t"))) == rule
}

test "not even the lead can make or lose an hour" {
  rule = "hours spent, hours allotted and the reserve add up to the total"
  nothing_returned = broken_rule("ann", db => {
    edit_task(edit db, it => { it.status = :finished })
    add_line(edit db, "ann", :finished)
  })

  expect nothing_returned == rule
  expect broken_rule("ann", db => edit_project(edit db, it => { it.reserve += 0.01 })) == rule
}

const not_downward = "only the lead changes another's time, and only downward"

test "nobody logs another's time, and only the lead takes it back" {
  expect broken_rule("bo", db => log_time(edit db, "bo", 1.0)) == ""
  expect broken_rule("ann", db => add_entry(edit db, "bo")) == not_downward
  expect broken_rule("bo", db => take_back(edit db, "bo")) == ""

  hours: Amount = each(0.5, 2.0)
  for sample in [sample_state(), closed(:finished), closed(:dropped), without_bo()] {
    expect broken_from(sample, "ann", db => correct(edit db, "ann", hours)) == ""
  }

  expect broken_from(given_to_cy(), "cy", db => correct(edit db, "cy", hours)) == not_downward
}

test "the lead can't raise another's entry, or change more than its hours" {
  broken = broken_rule("ann", db => {
    correct(edit db, "ann")
    edit_entry(edit db, it => match each(0..5) {
      0 => it.hours = 2.01
      1 => it.worker_id = "ann"
      2 => it.day = today.plus_days(-1) else panic("that's a date")
      3 => it.note = "Something else"
      else => it.task_id = "u"
    })
  })

  expect broken == not_downward
}

test "a correction on a closed task has to refill the reserve" {
  broken = broken_from(closed(each(:finished, :dropped)), "ann", db => {
    correct(edit db, "ann")
    draw_hours(edit db, 0.5)
    edit_last_line(edit db, it => { it.draw = 0.0 })
  })

  expect broken == "hours spent, hours allotted and the reserve add up to the total"
}

fn reword_entry(edit db: State) {
  edit_entry(edit db, it => { it.note = "Something else" })
}

test "logged time is fixed once its task is closed or no longer one's own" {
  rule = "logged time changes only on one's own open task, or by the lead's correction"
  for sample in [closed(:finished), closed(:dropped), without_bo(), given_to_cy()] {
    expect broken_from(sample, "bo", db => reword_entry(edit db)) == rule
  }

  expect broken_rule("ann", db => log_time(edit db, "ann", 1.0)) == ""
  expect broken_from(closed(:dropped), "ann", db => log_time(edit db, "ann", 1.0)) == rule
  expect broken_from(closed(:dropped), "bo", db => db.entries.remove(("p", "1"))) == rule
}

test "while a request waits, time can be logged, but none is changed or taken back" {
  rule = "nothing is lowered or taken back while a request waits"
  ahead = asking_ahead()
  expect broken_from(ahead, "bo", db => log_time(edit db, "bo", 8.0)) == ""
  for sample in [ahead, asking()] {
    expect broken_from(sample, "bo", db => reword_entry(edit db)) == rule
    expect broken_from(sample, each("ann", "bo"), db => db.entries.remove(("p", "1"))) == rule
    expect broken_from(sample, "ann", db => correct(edit db, "ann")) == rule
  }
}

test "nobody asks on a task that has no time logged" {
  expect broken_rule("bo", db => ask(edit db, "bo", bos_request)) == ""
  expect broken_from(untouched(), "bo", db => ask(edit db, "bo", bos_request)) == untrue
}

fn move_entry(edit db: State, day: Str) {
  edit_entry(edit db, it => { it.day = time.Date.parse(day) else panic("that's a date") })
}

test "no time is logged for a day before 2000, though any that was can be corrected" {
  (day, is_too_early) = each(("0027-01-04", true), ("1999-12-31", true), ("2000-01-01", false))
  broken = broken_from(untouched(), "bo", db => {
    log_time(edit db, "bo", 1.0)
    move_entry(edit db, day)
  })

  expect broken == if is_too_early { "no time is logged for a day before 2000" } else { "" }

  var sample = sample_state()
  move_entry(edit sample, day)
  expect broken_from(sample, "ann", db => correct(edit db, "ann", each(0.5, 2.0))) == ""
}

test "a task's spent hours are the time that's logged on it" {
  rule = "a task's spent hours are the time that's logged on it"
  expect broken_rule("bo", db => add_entry(edit db, "bo")) == rule
  expect broken_rule("bo", db => edit_task(edit db, it => { it.spent += 1.0 })) == rule
}

// ## History

test "history is never rewritten, and agrees with the reserve" {
  expect broken_rule("ann", db => db.events.remove(("p", "1"))) == "history is never rewritten"
  expect broken_rule("ann", db => edit_last_line(edit db, it => { it.person_id = "bo" }))
    == "history is never rewritten"

  wrong_draw = broken_rule("ann", db => {
    add_task(edit db, "ann")
    edit_last_line(edit db, it => { it.draw = 3.0 })
  })

  expect wrong_draw == "the history accounts for every hour that has left the reserve"
}

const unsigned = "a line of history is added by a teammate, in their own name and at that time"
const untrue = "a line of history says what has just happened to its task"
const not_the_leads_answer = "only the lead declines a request, and says why"
const unrecorded = "each step of a task gets a line of history"
const misattributed = "the history says whose time came off, and how much"

// One line of each kind, as `take_step` writes it.
const steps: List<Happening> = [
  :planned(4.0),
  :replanned(7.0),
  :took_back(2.0),
  :asked(bos_request),
  :held(bos_overrun),
  :withdrew,
  :granted(5.0),
  :declined,
  :finished,
  :dropped,
  :reopened,
  :corrected(Correction { worker_id: "bo", hours: 0.5 }),
]

// Returns a state in which this step is fair, and someone who may take it.
fn ready_for(step: Happening) -> (State, Text) {
  match step {
    :planned(_) | :dropped | :corrected(_) => (sample_state(), "ann")
    :took_back(_) | :finished => (sample_state(), "bo")
    :replanned(_) => (untouched(), "ann")
    :asked(_) => (at_the_ceiling(), "bo")
    :held(_) => (asking_ahead(), "bo")
    :withdrew => (asking(), "bo")
    :granted(_) | :declined => (asking(), "ann")
    :reopened => (closed(:finished), "ann")
  }
}

fn take_step(edit db: State, person_id: Str, step: Happening) {
  match step {
    :planned(_) => add_task(edit db, person_id)
    :replanned(hours) => replan(edit db, person_id, hours)
    :took_back(_) => take_back(edit db, person_id)
    :asked(request) => ask(edit db, person_id, request)
    :held(held) => hold(edit db, person_id, held)
    :withdrew => withdraw(edit db, person_id)
    :granted(hours) => grant(edit db, person_id, hours)
    :declined => decline(edit db, person_id)
    :finished => close(edit db, person_id, :finished)
    :dropped => close(edit db, person_id, :dropped)
    :reopened => reopen(edit db, person_id)
    :corrected(correction) => correct(edit db, person_id, correction.hours)
  }
}

// Takes a fair step, and then tampers with it in the same change.
fn broken_by_tampering(step: Happening, tamper: fn(edit State)) -> Text {
  (sample, person_id) = ready_for(step)
  broken_from(sample, person_id, db => {
    take_step(edit db, person_id, step)
    tamper(edit db)
  })
}

test "an outsider can't add a line, in the lead's name or their own" {
  expect broken_rule("mal", db => add_line(edit db, each("ann", "mal"), :granted(5.0))) == unsigned
}

test "a line or a request can't be put in another's name, or given another time" {
  step = steps[each(0..steps.size)]
  expect broken_by_tampering(step, db => edit_last_line(edit db, it => { it.person_id = "cy" }))
    == unsigned
  expect broken_by_tampering(step, db => edit_last_line(edit db, it => { it.at += 1s })) == unsigned

  for forged in [
    Request { ..bos_request, asker_id: "cy" },
    Request { ..bos_request, at: Moment.epoch() + 1s },
  ] {
    expect broken_from(at_the_ceiling(), "bo", db => ask(edit db, "bo", forged)) == unsigned
  }
}

// A request in another's name would be stopped as unsigned, before it's found to be untrue.
fn in_the_name_of(person_id: Str, what: Happening) -> Happening {
  if what is :asked(request) { :asked(Request { ..request, asker_id: person_id }) } else { what }
}

test "not even the lead can add a line for what didn't happen" {
  lines = steps + [:planned(10.0), :replanned(10.0)]
  what = in_the_name_of("ann", lines[each(0..lines.size)])
  for sample in [untouched(), sample_state(), asking(), closed(:finished), closed(:dropped)] {
    expect broken_from(sample, "ann", db => add_line(edit db, "ann", what)) == untrue
  }

  expect broken_rule("ann", db => add_line(edit db, "ann", what, 10.0)) == untrue
  expect broken_rule("ann", db => add_line(edit db, "ann", what, task_id: "nothing")) == untrue
}

test "each step is accepted with its own line, and with no other" {
  wrong_hours: List<Happening> = [
    :planned(1.0),
    :replanned(1.0),
    :took_back(1.0),
    :asked(Request { ..bos_request, hours: 1.0 }),
    :held(HeldTime { ..bos_overrun, hours: 1.0 }),
    :granted(1.0),
    :corrected(Correction { worker_id: "bo", hours: 1.0 }),
  ]

  step = steps[each(0..steps.size)]
  (_, person_id) = ready_for(step)
  for said in (steps + wrong_hours).map(it => in_the_name_of(person_id, it)) {
    broken = broken_by_tampering(step, db => edit_last_line(edit db, it => { it.what = said }))
    if said is :declined and person_id != "ann" {
      expect broken == not_the_leads_answer
    } else {
      // The lead may end a request in either of these ways.
      is_true = said == step or (step is :declined and said is :withdrew)
      expect broken == if is_true { "" } else { untrue }
    }
  }
}

test "only the lead declines a request, and says why" {
  expect broken_from(asking(), "bo", db => decline(edit db, "bo")) == not_the_leads_answer
  expect broken_by_tampering(:declined, db => edit_last_line(edit db, it => { it.reason = " " }))
    == not_the_leads_answer
}

test "a correction can't be put down to another's time, or passed off as one's own" {
  hours: Amount = each(0.5, 2.0)
  step = Happening.corrected(Correction { worker_id: "bo", hours })
  said: Happening = each(:took_back(hours), :corrected(Correction { worker_id: "cy", hours }))
  expect broken_by_tampering(step, db => edit_last_line(edit db, it => { it.what = said }))
    == misattributed
  expect broken_rule("bo", db => correct(edit db, "bo", hours)) == misattributed
}

test "no step is left out of the history, or told twice" {
  step = steps[each(0..steps.size)]
  expect broken_by_tampering(step, db => db.events.remove(last_line_key(db))) == unrecorded

  told_twice = broken_by_tampering(step, db => {
    db.events.insert(("p", "again"), db.events.get(last_line_key(db)) else panic("it was added"))
  })

  expect told_twice == "no step is told twice"
  expect broken_rule("ann", db => edit_task(edit db, it => { it.status = :finished })) == unrecorded
  expect broken_rule("bo", db => reword_entry(edit db)) == unrecorded
}

test "when two tasks take a step in one change, each needs its own line" {
  has_line = each(true, false)
  broken = broken_from(asking(), "ann", db => {
    add_task(edit db, "ann")
    withdraw(edit db, "ann")
    if not has_line { db.events.remove(last_line_key(db)) }
  })

  expect broken == if has_line { "" } else { unrecorded }
}

test "one step's line can't cover for another" {
  moved_ceiling = broken_from(untouched(), "ann", db => {
    edit_task(edit db, it => {
      it = Task { ..it, planned: 50.0, ceiling: 50.0, status: :dropped }
    })

    draw_hours(edit db, -10.0)
    add_line(edit db, "ann", :dropped, -10.0)
  })

  lost_time = broken_by_tampering(:finished, db => {
    db.entries.remove(("p", "1"))
    edit_task(edit db, it => { it.spent = 0.0 })
    draw_hours(edit db, -2.0)
    edit_last_line(edit db, it => { it.draw = -10.0 })
  })

  born_dropped = broken_rule("ann", db => {
    put_new_task(edit db, "u", 4.0)
    _ = db.tasks.update(("p", "u"), row => {
      row = Private("p", Task { ..inside(row), status: :dropped })
    })

    add_line(edit db, "ann", :planned(4.0), task_id: "u")
  })

  expect born_dropped == untrue
  expect moved_ceiling == untrue
  expect lost_time == untrue
}

test "a task that has had a grant isn't planned afresh, even with its time taken back" {
  var sample = untouched()
  edit_task(edit sample, it => { it.planned = 6.0 })
  expect broken_from(sample, "ann", db => replan(edit db, "ann", 7.0)) == untrue
}

test "the chart can't show a grant that nobody made, or hide one" {
  rule = "a task's ceiling is its plan plus the grants in its history"
  expect broken_rule("ann", db => edit_task(edit db, it => { it.planned = 3.0 })) == rule

  var overrun = asking()
  grant(edit overrun, "ann")
  expect broken_from(overrun, "ann", db => edit_task(edit db, it => { it.planned = 15.0 })) == rule
}

test "one task's move of the reserve can't be put down to another" {
  broken = broken_from(asking(), "ann", db => {
    edit_task(edit db, it => { it = Task { ..it, status: :open, ceiling: 15.0 } })
    put_new_task(edit db, "u", 4.0)
    draw_hours(edit db, 9.0)
    add_line(edit db, "ann", :granted(5.0), 0.0)
    add_line(edit db, "ann", :planned(4.0), 9.0, task_id: "u")
  })

  expect broken == "a task's own history accounts for every hour that it holds"
}

// ## Held and unfunded time

// Bo is at the ceiling, and 3 hours are held with his request.
fn holding() -> State {
  var sample = asking_ahead()
  hold(edit sample, "bo", bos_overrun)
  sample
}

// Ann ends the request with a grant, or else declines it. Her line tells the truth about the hours.
fn answer(edit db: State, granted: Amount?, paid: Hours, left: Hours) {
  if granted is some(hours) { grant(edit db, "ann", hours) } else { decline(edit db, "ann") }
  if paid > 0.0 { log_time(edit db, "bo", paid) }
  if left > 0.0 { add_unfunded(edit db, left) }
  edit_last_line(edit db, it => {
    it.settled = Settlement { worker_id: "bo", paid, unfunded: left }
  })
}

fn add_unfunded(edit db: State, hours: Amount) {
  add_entry(edit db, "bo", hours)
  edit_last_entry(edit db, it => { it.is_unfunded = true })
  edit_task(edit db, it => { it.unfunded += hours })
}

fn edit_last_entry(edit db: State, make_edit: fn(edit Entry)) {
  key: Key = ("p", "{db.entries.size()}")
  var edited = inside(db.entries.get(key) else panic("there's always one"))
  make_edit(edit edited)
  db.entries.put(key, Private("p", edited))
}

test "time is held only in one's own name, and doesn't change while it's held" {
  rule = "time is held only in one's own name, and doesn't change while it's held"
  expect broken_from(asking_ahead(), "ann", db => hold(edit db, "ann", bos_overrun)) == rule

  held = each(HeldTime { ..bos_overrun, hours: 2.0 }, HeldTime { ..bos_overrun, note: "Other" })
  changed = broken_from(holding(), "bo", db => {
    edit_task(edit db, it => { it.status = :asking(Request { ..bos_request, held }) })
  })

  expect changed == rule
}

const unsettled = "a grant pays for held time first, and just what isn't paid becomes unfunded"

test "held time is paid as far as the grant goes, and no hour is lost or made" {
  answers: List<(Amount?, Hours, Hours, Bool)> = [
    (some(5.0), 3.0, 0.0, true),
    (some(1.0), 1.0, 2.0, true),
    (none, 0.0, 3.0, true),
    (some(5.0), 0.0, 0.0, false),
    (some(5.0), 2.0, 1.0, false),
    (some(5.0), 4.0, 0.0, false),
    (some(5.0), 3.0, 3.0, false),
    (some(1.0), 1.0, 0.0, false),
    (none, 0.0, 0.0, false),
    (none, 0.0, 2.99, false),
  ]

  for (granted, paid, left, is_fair) in answers {
    broken = broken_from(holding(), "ann", db => answer(edit db, granted, paid, left))
    expect broken == if is_fair { "" } else { unsettled }
  }

  expect broken_rule("bo", db => add_unfunded(edit db, 1.0)) == unsettled
}

test "held time keeps its person, day and note" {
  (granted, paid, left) = each((some(Amount(5.0)), Hours(3.0), Hours(0.0)), (none, 0.0, 3.0))
  change = each("person", "day", "note")
  broken = broken_from(holding(), "ann", db => {
    answer(edit db, granted, paid, left)
    edit_last_entry(edit db, it => match change {
      "person" => it.worker_id = "ann"
      "day" => it.day = today.plus_days(-1) else panic("that's a date")
      else => it.note = "Something else"
    })
  })

  expect broken
    == if change == "person" { "held time keeps its person, day and note" } else { not_downward }
}

test "the history says whose held time was paid or left unfunded, and how much" {
  said: Settlement? = each(
    none,
    Settlement { worker_id: "cy", paid: 1.0, unfunded: 2.0 },
    Settlement { worker_id: "bo", paid: 2.0, unfunded: 2.0 },
    Settlement { worker_id: "bo", paid: 1.0, unfunded: 0.0 },
  )

  broken = broken_from(holding(), "ann", db => {
    answer(edit db, 1.0, 1.0, 2.0)
    edit_last_line(edit db, it => { it.settled = said })
  })

  expect broken == untrue
  step = steps[each(0..steps.size)]
  expect broken_by_tampering(step, db => edit_last_line(edit db, it => { it.is_unfunded = true }))
    == untrue
  if said is not none {
    expect broken_by_tampering(step, db => edit_last_line(edit db, it => { it.settled = said }))
      == untrue
  }
}

test "nothing pays for unfunded time, and a task's total of it is its entries'" {
  var sample = holding()
  answer(edit sample, none, 0.0, 3.0)
  edit_task(edit sample, it => { it.ceiling = 15.0 })
  paid_late = broken_from(sample, "bo", db => {
    edit_last_entry(edit db, it => { it.is_unfunded = false })
    edit_task(edit db, it => { it = Task { ..it, spent: 13.0, unfunded: 0.0 } })
  })

  expect paid_late == "unfunded time never becomes spent, nor spent time unfunded"
  expect broken_from(sample, "bo", db => edit_task(edit db, it => { it.unfunded = 0.0 }))
    == unrecorded

  uncounted = broken_from(sample, "bo", db => {
    add_entry(edit db, "bo")
    edit_last_entry(edit db, it => { it.is_unfunded = true })
  })

  expect uncounted == "a task's unfunded hours are those of its unfunded entries"
}

// ## Owners

// Each row of a pair is given to the other project, so that every sum still holds.
fn swap_owners<K: store.SavedKey, T: store.Row + Copy + Owned, By: store.Indexes<K, Private<T>>>(
  edit rows: store.Table<K, Private<T>, store.InMemory, By>,
  in_museum: K,
  in_zoo: K,
) {
  _ = rows.update(in_museum, row => { row = Private("q", inside(row)) })
  _ = rows.update(in_zoo, row => { row = Private("p", inside(row)) })
}

// Adds the same task to both projects.
fn add_twin_tasks(edit db: State) {
  for id in ["p", "q"] {
    details = Details { title: "Twin" }
    twin = Task { details, worker_id: none, planned: 4.0, ceiling: 4.0 }
    line = Event {
      task_id: "v",
      person_id: "ann",
      at: Moment.epoch(),
      what: :planned(4.0),
      draw: 4.0,
    }

    db.tasks.insert((id, "v"), Private(id, twin))
    db.events.insert((id, "v"), Private(id, line))
    _ = db.projects.update(id, row => {
      row = Private(id, Project { ..inside(row), reserve: inside(row).reserve - 4.0 })
    })
  }
}

fn log_twin_hours(edit db: State) {
  for id in ["p", "q"] {
    entry = Entry { task_id: "v", worker_id: "ann", hours: 1.0, day: today, note: "" }
    db.entries.insert((id, "v"), Private(id, entry))
    _ = db.tasks.update((id, "v"), row => { row = Private(id, Task { ..inside(row), spent: 1.0 }) })
  }
}

test "each row is saved under the project that owns it" {
  misfiled = each("nothing", "projects", "tasks", "events", "entries")
  var sample = sample_state()
  start_project(edit sample, "ann")
  if misfiled == "entries" { add_twin_tasks(edit sample) }
  broken = broken_from(sample, "ann", db => {
    if misfiled == "entries" { log_twin_hours(edit db) } else { add_twin_tasks(edit db) }
    match misfiled {
      "projects" => swap_owners(edit db.projects, "p", "q")
      "tasks" => swap_owners(edit db.tasks, ("p", "v"), ("q", "v"))
      "events" => swap_owners(edit db.events, ("p", "v"), ("q", "v"))
      "entries" => swap_owners(edit db.entries, ("p", "v"), ("q", "v"))
      else => {}
    }
  })

  rule = "each row is saved under the project that owns it"
  expect broken == if misfiled == "nothing" { "" } else { rule }
}
