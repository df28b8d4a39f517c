// These tests break each of the store's rules on purpose. The mutations never do, so nothing else
// would notice if a rule were weakened or removed.
import ./crew { today }
import ./project { Details, Project }
import ./roles { Role }

// Ann leads a project of 100 hours, and Bo and Cy work on it. Bo has a task of 10 hours, and has
// spent 2.
fn sample_state() -> State {
  var sample = State {}
  museum = Project {
    details: Details { title: "Museum" },
    lead_id: "ann",
    total: 100.0,
    reserve: 90.0,
  }

  sample.projects.insert("p", Private("p", museum))
  for id in ["ann", "bo", "cy"] { sample.seats.insert(("p", id), Moment.epoch()) }
  design = Task {
    details: Details { title: "Design" },
    worker_id: "bo",
    planned: 10.0,
    ceiling: 10.0,
    spent: 2.0,
  }

  sample.tasks.insert(("p", "t"), Private("p", design))
  add_event(edit sample, "1")
  sample
}

fn add_event(edit db: State, id: Str) {
  event = Event {
    task_id: "t",
    person_id: "ann",
    at: Moment.epoch(),
    what: :planned(10.0),
    draw: 10.0,
  }

  db.events.insert(("p", id), Private("p", event))
}

// Returns the name of the rule that stops `user_id` from making this edit, or "" if none does.
fn broken_rule(user_id: Str, role: Int = 0, make_edit: fn(edit State)) -> Text {
  before = sample_state()
  var after = copy before, tx = saved_state.fake_tx(user_id, Moment.epoch(), role)
  make_edit(edit after)
  saved_state.run_rules(before, after, edit tx)
  if tx.broken_rule is some(rule) { "{rule.text()}" } else { "" }
}

fn edit_project(edit db: State, make_edit: fn(edit Project)) {
  var edited = inside(db.projects.get("p") else panic("it's in the sample"))
  make_edit(edit edited)
  db.projects.put("p", Private("p", edited))
}

fn edit_task(edit db: State, make_edit: fn(edit Task)) {
  var edited = inside(db.tasks.get(("p", "t")) else panic("it's in the sample"))
  make_edit(edit edited)
  db.tasks.put(("p", "t"), Private("p", edited))
}

test "only staff can set someone else's name" {
  expect broken_rule("ann", db => db.names.put("ann", "Ann")) == ""
  expect broken_rule("bo", db => db.names.put("ann", "Ann"))
    == "only staff can set someone else's name"
  expect broken_rule("bo", Role.staff.rank(), db => db.names.put("ann", "Ann")) == ""
}

test "a project's total never changes" {
  rule = broken_rule("ann", db => edit_project(edit db, it => {
    it.total += 1.0
    it.reserve += 1.0
  }))

  expect rule == "a project's total never changes"
}

test "only the lead renames a project or hands it over" {
  rule = "only the lead renames a project or hands it over"
  expect broken_rule("ann", db => edit_project(edit db, it => { it.lead_id = "bo" })) == ""
  expect broken_rule("bo", db => edit_project(edit db, it => { it.lead_id = "bo" })) == rule
  expect broken_rule("bo", db => edit_project(edit db, it => { it.details.title = "Mine" })) == rule
}

test "only the lead invites or removes someone" {
  expect broken_rule("ann", db => db.invitations.put(("p", "di"), Moment.epoch())) == ""
  expect broken_rule("bo", db => db.invitations.put(("p", "di"), Moment.epoch()))
    == "only the lead invites"
  expect broken_rule(each("ann", "bo"), db => db.seats.remove(("p", "bo"))) == ""
  expect broken_rule("bo", db => db.seats.remove(("p", "ann")))
    == "only the lead removes someone else"
}

test "nobody joins a team without an invitation" {
  expect broken_rule(each("ann", "di"), db => db.seats.put(("p", "di"), Moment.epoch()))
    == "nobody joins a team without an invitation"
}

test "only the lead takes hours from the reserve" {
  expect broken_rule("bo", db => edit_project(edit db, it => { it.reserve -= 1.0 }))
    == "only the lead takes hours from the reserve"
}

test "only the lead moves a ceiling or drops a task" {
  rule = "only the lead adds a task, moves its ceiling, drops it or reopens it"
  expect broken_rule("bo", db => edit_task(edit db, it => { it.ceiling += 1.0 })) == rule
  expect broken_rule("bo", db => edit_task(edit db, it => { it.status = :dropped })) == rule
  expect broken_rule("bo", db => db.tasks.remove(("p", "t"))) == rule
}

test "a worker changes only their own task" {
  person = each("cy", "mal")
  expect broken_rule(person, db => edit_task(edit db, it => { it.worker_id = person }))
    == "a worker changes only their own task, or takes a free one"
}

test "not even the lead can raise a ceiling unasked" {
  expect broken_rule("ann", db => edit_task(edit db, it => { it.ceiling += 0.01 }))
    == "once time is logged, a ceiling moves only when a request is granted"
}

test "not even the lead can make or lose an hour" {
  rule = "hours spent, hours allotted and the reserve add up to the total"
  expect broken_rule("ann", db => edit_task(edit db, it => { it.status = :finished })) == rule
  expect broken_rule("ann", db => edit_project(edit db, it => { it.reserve += 0.01 })) == rule
}

fn add_entry(edit db: State, worker_id: Str) {
  entry = Entry { task_id: "t", worker_id, hours: 1.0, day: today, note: "" }
  db.entries.insert(("p", "e"), Private("p", entry))
}

test "nobody logs another's time" {
  expect broken_rule("ann", db => add_entry(edit db, "bo"))
    == "nobody logs or takes back another's time"
}

test "a task's spent hours are the time that's logged on it" {
  rule = "a task's spent hours are the time that's logged on it"
  expect broken_rule("bo", db => add_entry(edit db, "bo")) == rule
  expect broken_rule("bo", db => edit_task(edit db, it => { it.spent += 1.0 })) == rule
}

test "history is never rewritten, and agrees with the reserve" {
  expect broken_rule("ann", db => db.events.remove(("p", "1"))) == "history is never rewritten"
  expect broken_rule("ann", db => add_event(edit db, "2"))
    == "the history accounts for every hour that has left the reserve"
}
