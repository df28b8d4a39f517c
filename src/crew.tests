// The people and the project that most scenes begin with. A method whose name ends in -ing gives a
// call, on the task as it now stands, for someone to send then or later.
import calls { Edit, ExportCall, Seen }
import test_tabs { BrowserTab, css }
import time
import server/scenarios { TestClient }
import ../share/card { Card, Plan, Question, Standing }
import ../share/hours { Amount, Hours, in_hours }
import ../share/offer { Offer }
import ./account { joined }
import ./board
import ./budget { Budget }
import ./decisions
import ./planning
import ./project { Details }
import ./projects
import ./team
import ./work { EntryHours, LoggedTime, NewRequest }

// Every scene begins on this day.
pub const today: time.Date = time.Date.parse("2027-03-01") else panic("that's a date")

// The refusals of a call that's about an earlier state of things.
pub const task_has_changed =
  "This task has changed since you saw it. Have another look before you decide."

pub const entry_has_changed =
  "That entry has changed since you saw it. Have another look before you decide."

// Ann leads, and Bo and Cy work. `id` is the project's.
pub data Crew { id: Text, ann: TestClient, bo: TestClient, cy: TestClient }

// Starts a project of 100 hours.
pub fn Crew.new() -> Crew {
  (ann, bo, cy) = (joined("ann"), joined("bo"), joined("cy"))
  id = ann.send(Server.projects.start(Details { title: "Museum site" }, 100.0))
  add_to_team(ann, id, bo, "bo")
  add_to_team(ann, id, cy, "cy")
  Crew { id, ann, bo, cy }
}

pub fn address_of(name: Str) -> Text { "{name}@example.com" }

pub fn add_to_team(lead: TestClient, project_id: Str, person: TestClient, name: Str) {
  lead.send(Server.team.invite(project_id, address_of(name)))
  person.send(Server.team.accept(project_id))
}

pub fn Crew.id_of(self, name: Str) -> Text {
  members = @ann.send(Server.team.list(@id)).members
  copy (members.first_where(it => it.name == name) else panic("not on the team")).id
}

// Adds a task for Bo, and returns its id.
pub fn Crew.add(self, title: Str, hours: Amount, worker: Str = "bo") -> Text {
  @ann.send(Server.planning.add_task(@id, Plan { title, hours, worker_id: @id_of(worker) }))
}

// Adds a task of 10 hours, on which Bo has logged 8.
pub fn Crew.add_nearly_spent(self) -> Text {
  task_id = @add("Insulation", 10.0)
  @bo.send(@logging(task_id, 8.0))
  task_id
}

// Adds a task on which Bo has reached the ceiling and asked for more.
pub fn Crew.add_asking(self, title: Str, hours: Amount, asks_for: Amount = 5.0) -> Text {
  task_id = @add(title, hours)
  @bo.send(@logging(task_id, hours))
  @bo.send(Server.decisions.ask(@id, task_id, asks_for, "The rest of {title}"))
  task_id
}

pub fn Crew.seen(self, task_id: Str) -> Seen<Standing> { Seen.of(@card(task_id).standing) }

pub fn Crew.question(self, task_id: Str) -> Seen<Question> { Seen.of(@card(task_id).question()) }

pub fn Crew.offer(self, task_id: Str) -> Seen<Offer> { Seen.of(@card(task_id).offer()) }

pub fn Crew.asking(self, task_id: Str, hours: Amount) -> ExportCall<()> {
  Server.decisions.ask(@id, task_id, hours, "The rest")
}

pub fn Crew.withdrawing(self, task_id: Str) -> ExportCall<()> {
  Server.decisions.withdraw(@id, @question(task_id))
}

pub fn Crew.granting(self, task_id: Str, hours: Amount) -> ExportCall<()> {
  Server.decisions.grant(@id, @question(task_id), hours)
}

pub fn Crew.declining(self, task_id: Str) -> ExportCall<()> {
  Server.decisions.decline(@id, @question(task_id), "Leave out the loft")
}

pub fn Crew.dropping(self, task_id: Str) -> ExportCall<()> {
  Server.decisions.drop_task(@id, @seen(task_id))
}

pub fn Crew.finishing(self, task_id: Str) -> ExportCall<()> {
  Server.decisions.finish(@id, @seen(task_id))
}

pub fn Crew.reopening(self, task_id: Str) -> ExportCall<()> {
  Server.decisions.reopen(@id, @seen(task_id))
}

// Someone leaves by removing themselves.
pub fn Crew.removing(self, name: Str) -> ExportCall<()> { Server.team.remove(@id, @id_of(name)) }

pub fn Crew.editing(self, task_id: Str, change: fn(edit Plan)) -> ExportCall<Plan> {
  saved = @card(task_id).plan
  var plan = copy saved
  change(edit plan)
  Server.planning.edit_task(@id, task_id, Edit.of(saved, plan))
}

pub fn Crew.edit_plan(self, task_id: Str, change: fn(edit Plan)) {
  _ = @ann.send(@editing(task_id, change))
}

pub fn Crew.logging(self, task_id: Str, hours: Amount) -> ExportCall<()> {
  Server.work.log_time(@id, task_id, hours, today, "")
}

// With no `asks_for`, the rest is held with the request that waits.
pub fn Crew.running_past(self, task_id: Str, hours: Amount, asks_for: Amount?) -> ExportCall<()> {
  asking = asks_for.map(it => NewRequest { hours: it, left_to_do: "The rest" })
  Server.work.log_past_ceiling(@id, task_id, @offer(task_id), hours, today, "Loft", asking)
}

pub fn Crew.held(self, task_id: Str) -> Hours {
  (@card(task_id).standing.request else return 0.0).held?.hours else 0.0
}

// Gives each row of the timesheet, as in "bo 2 h unfunded", with the latest first.
pub fn Crew.timesheet(self) -> List<Text> {
  rows = @ann.send(Server.work.timesheet(@id))
  rows.map(it => "{it.person} {in_hours(it.hours)}{if it.is_unfunded { " unfunded" } else { "" }}")
}

// Gives the newest line first, as Cy reads it on the task's sheet.
pub fn Crew.history(self, task_id: Str) -> List<Text> {
  @open(@cy, "board/{task_id}").texts(css(".history p"))
}

pub fn Crew.entries(self, task_id: Str) -> List<LoggedTime> {
  @ann.send(Server.work.entries(@id, task_id))
}

pub fn as_seen(entry: LoggedTime) -> Seen<EntryHours> {
  Seen.of(EntryHours { id: entry.id, hours: entry.hours })
}

// This and `lowering` are for the first entry on the task's sheet.
pub fn Crew.taking_back(self, task_id: Str) -> ExportCall<()> {
  Server.work.take_back(@id, as_seen(@entries(task_id)[0]))
}

pub fn Crew.lowering(self, task_id: Str, hours: Amount) -> ExportCall<()> {
  Server.work.lower(@id, as_seen(@entries(task_id)[0]), hours)
}

pub fn Crew.card(self, task_id: Str) -> Card { @ann.send(Server.board.card(@id, task_id)) }

pub fn Crew.reserve(self) -> Hours { @ann.send(Server.projects.one(@id)).budget.reserve }

pub fn Crew.figures(self) -> Text {
  Budget { spent, allotted, reserve, .. } = @ann.send(Server.projects.one(@id)).budget
  "{in_hours(spent)} spent, {in_hours(allotted)} allotted, {in_hours(reserve)} in reserve"
}

pub fn Crew.open(self, person: TestClient, section: Str) -> BrowserTab {
  person.open_tab("/projects/{@id}/{section}")
}

// Returns what the server says in refusing a call, or "" if it's accepted.
pub fn refusal<T: Owned>(person: TestClient, call: ExportCall<T>) -> Text {
  _ = person.send(call) catch error { return error.message }
  ""
}

// Returns how wide or tall each of these bars is drawn.
pub fn sizes(tab: BrowserTab, selectors: [Str]) -> List<Text> {
  selectors.map(selector => {
    style = tab.attribute(css(selector), "style") else ""
    Text((style.cut(':').1 else "").replace(";", "").trim())
  })
}
