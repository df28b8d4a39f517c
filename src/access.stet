// Who may see and do what. Queries and mutations get their rows from these functions, and don't
// test the user themselves.
import calls
import server/backend { Request, Tx, User }
import server/members { Members }
import server/private_rows { Private, Reader }
import server/store
import ./account
import ./addresses
import ./entry { Entry }
import ./event { Event }
import ./lookup { project_in, task_in }
import ./project { Project }
import ./state { database, Key, State, TaskIndexes }
import ./sums
import ./task { Task }

// Someone who is on a project's team. Only this module can make one, so no export skips the check.
pub check Teammate { reader: Reader, pub readonly id: Text }

const no_such_project = "There's no such project, or you aren't on its team."

pub fn teammate(db: State, user: User, project_id: Str) -> Teammate {
  claim succeeds == db.seats.has((project_id, user.id))
  claim if succeeds { result.reader.owner == project_id and result.id == user.id }

  if not db.seats.has((project_id, user.id)) { fail calls.not_found(no_such_project) }
  Teammate { reader: private_rows.read_as(project_id), id: user.id }
}

pub fn project_ids(db: State, user: User) -> List<Text> {
  db.seats.all_with_key(it => it.person, user.id).keys().map(key => key.0)
}

pub fn Teammate.project_id(self) -> Str { @reader.owner }

pub fn Teammate.project(self, db: State) -> Project {
  stored = db.projects.get(@project_id()) else fail calls.not_found(no_such_project)
  stored.read(@reader) else fail calls.not_found(no_such_project)
}

pub fn Teammate.key(self, id: Str) -> Key { (@project_id(), id) }

const no_such_task = "There's no such task."

pub fn Teammate.task(self, db: State, id: Str) -> Task {
  stored = db.tasks.get(@key(id)) else fail calls.not_found(no_such_task)
  stored.read(@reader) else fail calls.not_found(no_such_task)
}

// The project's tasks, with their ids, oldest first.
pub fn Teammate.tasks(self, db: State) -> List<(Text, Task)> {
  claim sums.lists(result, db.tasks.contents(), @project_id())

  var found = List<(Text, Task)>()
  for row in db.tasks.all().under(@project_id()) {
    invariant every (id, listed) in found {
      identical(task_in(db, @project_id(), id), some(listed))
        and not _rest.rows_left().has((@project_id(), id))
    }

    invariant every id: Text {
      task_in(db, @project_id(), id) is none
        or _rest.rows_left().has((@project_id(), id))
        or any item in found { item.0 == id }
    }

    invariant every j in 0..found.size {
      every i in 0..j { found[i].0 != found[j].0 }
    }

    if row.value().read(@reader) is some(contents) { found.push((row.key().1, contents)) }
  }

  found
}

// This is for going through more rows than could be listed. It gives none for another project's.
pub fn Teammate.look_inside<T>(self, stored: Private<T>) -> read T? {
  from stored

  stored.read(@reader)
}

// The oldest few of some tasks, with their ids, and how many `more` there are.
pub data FirstTasks { tasks: List<(Text, Task)> = [], more: Int = 0 }

fn Teammate.first_tasks<I: store.SavedKey>(
  self,
  db: State,
  by: pure fn(TaskIndexes) -> store.Index<I>,
  key: I,
  at_most: Size,
) -> FirstTasks {
  tasks = db.tasks.all_with_key(by, key).limit(at_most).map(row => @with_id(row.key(), row.value()))
  FirstTasks { more: db.tasks.count_by(by, key) - tasks.size, tasks }
}

pub fn Teammate.requests_to_answer(self, db: State, at_most: Size) -> FirstTasks {
  if not @is_lead(db) { return FirstTasks {} }
  @first_tasks(db, it => it.asking, Text(@project_id()), at_most)
}

// This leaves out any that have a request for them to answer.
pub fn Teammate.own_open_tasks(self, db: State, at_most: Size) -> FirstTasks {
  if @is_lead(db) {
    return @first_tasks(db, it => it.not_asking, @key(@id), at_most)
  }

  @first_tasks(db, it => it.open, @key(@id), at_most)
}

fn Teammate.with_id<T: Copy>(self, key: Key, stored: Private<T>) -> (Text, T) {
  (key.1, stored.read(@reader) else panic("a row is saved under the project that owns it"))
}

// Gives the oldest first.
pub fn Teammate.entries(self, db: State) -> List<(Text, Entry)> {
  db.entries.all().under(@project_id()).map(row => @with_id(row.key(), row.value()))
}

// Gives the latest day first.
pub fn Teammate.latest_entries(
  self,
  db: State,
  task_id: Str,
  at_most: Size,
) -> List<(Text, Entry)> {
  latest = db.entries.all_by(it => it.task).under(@key(task_id)).reversed().limit(at_most)
  latest.map(row => @with_id(row.key(), row.value()))
}

// Gives the newest first.
pub fn Teammate.latest_events(self, db: State, task_id: Str, at_most: Size) -> List<(Text, Event)> {
  latest = db.events.all_with_key(it => it.task, @key(task_id)).reversed().limit(at_most)
  latest.map(row => @with_id(row.key(), row.value()))
}

// Gives the task's latest request, or any answer that came after it.
pub fn Teammate.latest_exchange(self, db: State, task_id: Str) -> (Text, Event)? {
  latest = db.events.all_with_key(it => it.exchanges, @key(task_id)).reversed().limit(1)
  latest.map(row => @with_id(row.key(), row.value())).first()
}

// Gives the events that moved the reserve, oldest first.
pub fn Teammate.moves(self, db: State) -> List<(Text, Event)> {
  db.events.all_with_key(it => it.moves, @project_id()).map(row => @with_id(row.key(), row.value()))
}

// An open task is free again once its worker has left the team.
pub fn Teammate.worker_of(self, db: State, task: Task) -> Text? {
  worker_id = try task.worker_id
  if task.is_closed() or db.seats.has(@key(worker_id)) { worker_id } else { none }
}

// ## What each teammate may do

pub table LeadAction | refusal: Str {
  edit_project       | "Only the lead can edit the project."
  manage_team        | "Only the lead can change the team."
  plan               | "Only the lead can add or edit a task."
  grant              | "Only the lead can grant more time."
  decline            | "Only the lead can decline a request."
  drop               | "Only the lead can drop a task."
  reopen             | "Only the lead can reopen a task."
  lower_time         | "Only the lead can lower an entry."
}

pub fn Teammate.is_lead(self, db: State) -> Bool { @project(db).lead_id == @id }

pub fn Teammate.permit(self, db: State, action: LeadAction) {
  if not @is_lead(db) { fail calls.forbidden(action.refusal) }
}

pub fn Teammate.permit_removing(self, db: State, person_id: Str) {
  if person_id != @id { return @permit(db, :manage_team) }
  if @is_lead(db) {
    fail calls.invalid("Make someone else the lead before you leave.")
  }
}

pub fn Teammate.task_to_decide(self, db: State, id: Str, action: LeadAction) -> Task {
  @permit(db, action)
  @task(db, id)
}

pub fn Teammate.may_work_on(self, db: State, task: Task) -> Bool {
  task.worker_id == @id or @is_lead(db)
}

pub fn Teammate.task_to_work_on(self, db: State, id: Str) -> Task {
  task = @task(db, id)
  if not @may_work_on(db, task) { fail calls.forbidden("That isn't your task.") }
  task
}

pub fn Teammate.may_take_back_as_worker(self, entry: Entry, task: Task) -> Bool {
  entry.worker_id == @id and task.worker_id == @id and not task.is_closed()
}

pub fn Teammate.entry_to_take_back(self, db: State, id: Str) -> Entry {
  gone = "That time has already been taken back."
  stored = db.entries.get(@key(id)) else fail calls.not_found(gone)
  entry = stored.read(@reader) else fail calls.not_found(gone)
  if @is_lead(db) { return entry }
  if entry.worker_id != @id {
    fail calls.forbidden("Only the lead or whoever logged that time can take it back.")
  }

  @task_to_work_on(db, entry.task_id).check_open()
  entry
}

// ## The team, and invitations to it

pub fn Teammate.team_ids(self, db: State) -> List<Text> {
  db.seats.all().under(@project_id()).keys().map(key => key.1)
}

pub fn Teammate.check_on_team(self, db: State, person_id: Str) {
  if not db.seats.has(@key(person_id)) { fail calls.invalid("They aren't on the team.") }
}

// Someone keeps their seat when their account is disabled.
pub fn Teammate.check_may_lead(self, db: State, tx: Tx, person_id: Str) {
  @check_on_team(db, person_id)
  if tx.members.get(person_id)?.disabled == true {
    fail calls.invalid("Their account is disabled, so they can't lead.")
  }
}

// Gives none to anyone but the lead.
pub fn Teammate.address_of(self, db: State, accounts: Members, teammate_id: Str) -> Text? {
  if @is_lead(db) { accounts.get(teammate_id)?.name } else { none }
}

// Where mail about a project may go. Someone who has left its team, or can't sign in, sees nothing
// of it, and so is mailed nothing.
pub fn mailing_address(db: State, accounts: Members, project_id: Str, person_id: Str) -> Text? {
  claim if result is some(address) {
    db.seats.has((project_id, person_id))
      and accounts.get(person_id) is some(account)
      and not account.disabled
      and account.name == address
  }

  member = try accounts.get(person_id)
  if db.seats.has((project_id, person_id)) and not member.disabled { member.name } else { none }
}

pub fn Teammate.invited_addresses(self, db: State) -> List<Text> {
  if not @is_lead(db) { return [] }
  db.invitations.all().under(@project_id()).keys().map(key => key.1)
}

// This is all that someone sees of a project until they accept.
pub data Invitation { key project_id: Text, title: Text, lead: Text, lead_address: Text }

spec fn Invitation.has_the_leads_address(self, db: State, accounts: Members) -> Bool {
  project_in(db, @project_id) is some(saved)
    and @lead_address == (accounts.get(saved.lead_id)?.name else "")
}

// An address is confirmed by mail before anyone signs in with it, so it can be trusted here.
pub fn invitations(user: User, request: Request, at_most: Size) -> List<Invitation> {
  accounts = database.members()
  address = addresses.invitation_key_of_user(accounts, user.id)
  database.read(request, db => latest_invitations(db, accounts, address, at_most))
}

// Any stranger can send invitations. The newest come first, so that a real one isn't buried under
// an earlier flood.
fn latest_invitations(
  db: State,
  accounts: Members,
  address: Str,
  at_most: Size,
) -> List<Invitation> {
  // This looks inside projects without a seat, so it says which.
  claim every shown in result { db.invitations.has((shown.project_id, address)) }
  claim every shown in result { shown.has_the_leads_address(db, accounts) }

  keys = db.invitations.all_by(it => it.address).under(address).reversed().limit(at_most).keys()
  prove every key in keys { db.invitations.has(key) }
  prove every key in keys { key.1 == address }
  keys.filter_map(key => invitation_to(db, accounts, key.0))
}

fn invitation_to(db: State, accounts: Members, project_id: Str) -> Invitation? {
  claim if result is some(shown) {
    shown.project_id == project_id and shown.has_the_leads_address(db, accounts)
  }

  stored = try db.projects.get(project_id)
  Project { details, lead_id, .. } = try stored.read(private_rows.read_as(project_id))
  Invitation {
    project_id,
    title: details.title,
    lead: account.name_of(db, lead_id),
    lead_address: accounts.get(lead_id)?.name else "",
  }
}

pub fn own_invitation(db: State, tx: Tx, project_id: Str) -> Key {
  key: Key = (project_id, addresses.invitation_key_of_user(tx.members, tx.user_id))
  if not db.invitations.has(key) { fail calls.not_found("That invitation is no longer open.") }
  key
}
