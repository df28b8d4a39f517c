// These tests break each of the store's rules on purpose. The mutations never do, so nothing else
// would notice if a rule were weakened or removed.
import ./project { Details, Project }
import ./roles { Role }

// Ann leads a project of 100 hours, and Bo works on it.
fn sample_state() -> State {
  var sample = State {}
  museum = Project {
    details: Details { title: "Museum" },
    lead_id: "ann",
    total: 100.0,
    reserve: 100.0,
  }

  sample.projects.insert("p", Private("p", museum))
  for id in ["ann", "bo"] { sample.seats.insert(("p", id), Moment.epoch()) }
  sample
}

// Returns the name of the rule that stops `user_id` from making this edit, or "" if none does.
fn broken_rule(user_id: Str, role: Int = 0, make_edit: fn(edit State)) -> Text {
  before = sample_state()
  var after = copy before, tx = saved_state.fake_tx(user_id, Moment.epoch(), role)
  make_edit(edit after)
  saved_state.run_rules(before, after, edit tx)
  if tx.broken_rule is some(rule) { "{rule.text()}" } else { "" }
}

fn edit_project(edit db: State, make_edit: fn(edit Project)) {
  var edited = inside(db.projects.get("p") else panic("it's in the sample"))
  make_edit(edit edited)
  db.projects.put("p", Private("p", edited))
}

test "only staff can set someone else's name" {
  expect broken_rule("ann", db => db.names.put("ann", "Ann")) == ""
  expect broken_rule("bo", db => db.names.put("ann", "Ann"))
    == "only staff can set someone else's name"
  expect broken_rule("bo", Role.staff.rank(), db => db.names.put("ann", "Ann")) == ""
}

test "a project's total never changes" {
  rule = broken_rule("ann", db => edit_project(edit db, it => {
    it.total += 1.0
    it.reserve += 1.0
  }))

  expect rule == "a project's total never changes"
}

test "only the lead renames a project or hands it over" {
  rule = "only the lead renames a project or hands it over"
  expect broken_rule("ann", db => edit_project(edit db, it => { it.lead_id = "bo" })) == ""
  expect broken_rule("bo", db => edit_project(edit db, it => { it.lead_id = "bo" })) == rule
  expect broken_rule("bo", db => edit_project(edit db, it => { it.details.title = "Mine" })) == rule
}

test "only the lead invites or removes someone" {
  expect broken_rule("ann", db => db.invitations.put(("p", "di"), Moment.epoch())) == ""
  expect broken_rule("bo", db => db.invitations.put(("p", "di"), Moment.epoch()))
    == "only the lead invites"
  expect broken_rule(each("ann", "bo"), db => db.seats.remove(("p", "bo"))) == ""
  expect broken_rule("bo", db => db.seats.remove(("p", "ann")))
    == "only the lead removes someone else"
}

test "nobody joins a team without an invitation" {
  expect broken_rule(each("ann", "di"), db => db.seats.put(("p", "di"), Moment.epoch()))
    == "nobody joins a team without an invitation"
}
