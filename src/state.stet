// What the server saves, and the rules that it follows. Rows are held in memory, and each change is
// synced to a log on disk before the reply is sent.
import time
import server/members
import server/private_rows { Private }
import server/saved_state
import server/store
import ./entry { Entry }
import ./event { Event }
import ./project { Project }
import ./roles { Role }
import ./rules
import ./sums
import ./task { Task }

// A form shows the message that follows each `where`.
pub type UserName = Text
  where not it.is_blank() and it.char_count() <= 100, "Enter a name of up to 100 characters."

// A project's id, and then the id of something in it.
pub type Key = (Text, Text)

// The owner of each private row is its project's id. access.stet says who may look inside.
pub type State {
  // By user id. A team sees these, and access.stet says who sees an email address.
  pub names: store.Table<Text, UserName> = store.Table(),

  pub projects: store.Table<Text, Private<Project>> = store.Table(),
  pub tasks: store.Table<Key, Private<Task>, store.InMemory, TaskIndexes> = store.Table(),
  pub entries: store.Table<Key, Private<Entry>, store.InMemory, EntryIndexes> = store.Table(),
  pub events: store.Table<Key, Private<Event>, store.InMemory, EventIndexes> = store.Table(),

  // When each person joined a team, by project and user id. The lead has a seat too.
  pub seats: store.Table<Key, Moment, store.InMemory, ByPerson> = store.Table(),

  // When each open invitation was made, by project and its address's `addresses.invitation_key`.
  pub invitations: store.Table<Key, Moment, store.InMemory, ByInvitee> = store.Table(),
}

pub State is store.Tables

// `asking` has the tasks on which a request waits, by project. The others are by project and
// worker: `open` has those that aren't closed, and `not_asking` has those of them with no request.
pub data TaskIndexes {
  asking: store.Index<Text>,
  open: store.Index<Key>,
  not_asking: store.Index<Key>,
}

pub TaskIndexes is store.Indexes<Key, Private<Task>> {
  fn add_keys(edit self, key: Key, stored: Private<Task>) {
    Task { worker_id, status, .. } = stored.read_for_index(@open)
    if status is :asking(_) { @asking.add(key.0) }
    worker = worker_id else return
    if status is :open | :asking(_) { @open.add((key.0, worker)) }
    if status is :open { @not_asking.add((key.0, worker)) }
  }
}

// By project, task and day.
pub data EntryIndexes { task: store.Index<(Text, Text, time.Date)> }

pub EntryIndexes is store.Indexes<Key, Private<Entry>> {
  fn add_keys(edit self, key: Key, stored: Private<Entry>) {
    Entry { task_id, day, .. } = stored.read_for_index(@task)
    @task.add((key.0, task_id, day))
  }
}

// `moves` has the events that moved the reserve, by project. `exchanges` has the requests and the
// lead's answers, by task.
pub data EventIndexes {
  task: store.Index<Key>,
  moves: store.Index<Text>,
  exchanges: store.Index<Key>,
}

pub EventIndexes is store.Indexes<Key, Private<Event>> {
  fn add_keys(edit self, key: Key, stored: Private<Event>) {
    Event { task_id, what, draw, .. } = stored.read_for_index(@task)
    @task.add((key.0, task_id))
    if draw != 0.0 { @moves.add(key.0) }
    if what is :asked(_) | :granted(_) | :declined | :dropped { @exchanges.add((key.0, task_id)) }
  }
}

pub data ByPerson { person: store.Index<Text> }

pub ByPerson is store.Indexes<Key, Moment> {
  fn add_keys(edit self, key: Key, _since: Moment) { @person.add(key.1) }
}

// By address, and then by when the invitation was made.
pub data ByInvitee { address: store.Index<(Text, Moment)> }

pub ByInvitee is store.Indexes<Key, Moment> {
  fn add_keys(edit self, key: Key, made: Moment) { @address.add((key.1, made)) }
}

pub const database = saved_state.Database<State>.new()

// Users sign in with an email address that they've shown is theirs. Their session is in a cookie.
pub const store_options: saved_state.Options = saved_state.Options {
  members: members.Options {
    token_transport: :cookie,
    names: :confirmed_emails,
    // Any admin can demote or disable the rest, so that one who leaves can be removed.
    top_role: Role.admin.rank(),
  },
}

pub State is saved_state.Stored {
  keeps_members = true
  keeps_jobs = true
  staff_role = Role.staff.rank()  // The lowest rank for an export that takes `Staff`.

  // This runs after every change, and if a rule is broken, nothing is saved. Each `proved require`
  // also has `stet prove` show that no mutation can break that rule.
  fn rules(before: State, after: State, edit tx: saved_state.Tx) {
    only_own_name = after.names.all_changes(before.names, (id, _, _) => id == tx.user_id)
    tx.guard_rule(
      "only staff can set someone else's name",
      only_own_name or tx.role >= Role.staff.rank(),
    )

    kept_project = tx.keeps_rule(
      "only the lead renames a project or hands it over",
      rules.only_the_lead_changes_a_project(before, after, tx.user_id),
    )
    proved require kept_project

    kept_heirs = tx.keeps_rule(
      "a project isn't handed to a disabled account",
      rules.new_leads_can_sign_in(before, after, tx),
    )
    proved require kept_heirs

    kept_inviting =
      tx.keeps_rule("only the lead invites", rules.only_the_lead_invites(before, after, tx.user_id))
    proved require kept_inviting

    kept_invitations = tx.keeps_rule(
      "only the lead or whoever was invited ends an invitation",
      rules.nobody_else_ends_an_invitation(before, after, tx),
    )
    proved require kept_invitations

    kept_joining = tx.keeps_rule(
      "nobody joins a team without an invitation",
      rules.joining_takes_an_invitation(before, after, tx),
    )
    proved require kept_joining

    kept_removing = tx.keeps_rule(
      "only the lead removes someone else",
      rules.only_the_lead_removes_others(before, after, tx.user_id),
    )
    proved require kept_removing

    kept_total =
      tx.keeps_rule("a project's total never changes", rules.totals_are_fixed(before, after))
    proved require kept_total

    kept_reserve = tx.keeps_rule(
      "only the lead takes hours from the reserve",
      rules.only_the_lead_draws(before, after, tx.user_id),
    )
    proved require kept_reserve

    kept_decisions = tx.keeps_rule(
      "only the lead adds a task, moves its ceiling, drops it or reopens it",
      rules.only_the_lead_decides(before, after, tx.user_id),
    )
    proved require kept_decisions

    kept_ceilings = tx.keeps_rule(
      "once time is logged, a ceiling moves only when a request is granted",
      rules.grants_answer_requests(before, after),
    )
    proved require kept_ceilings

    kept_own_tasks = tx.keeps_rule(
      "a worker changes only their own task, or takes a free one",
      rules.workers_keep_to_their_tasks(before, after, tx.user_id),
    )
    proved require kept_own_tasks

    kept_details = tx.keeps_rule(
      "only the lead renames a task or gives it to someone else",
      rules.only_the_lead_edits_a_task(before, after, tx.user_id),
    )
    proved require kept_details

    kept_workers = tx.keeps_rule(
      "a task is given only to someone on the team",
      rules.new_workers_have_seats(before, after),
    )
    proved require kept_workers

    kept_absent = tx.keeps_rule(
      "a worker who is off the team loses a task only to another",
      rules.absent_workers_are_only_replaced(before, after),
    )
    proved require kept_absent

    kept_own_time = tx.keeps_rule(
      "only the lead changes another's time, and only downward",
      rules.time_is_ones_own_or_lowered(before, after, tx.user_id),
    )
    proved require kept_own_time

    kept_open_tasks = tx.keeps_rule(
      "logged time changes only on one's own open task, or by the lead's correction",
      rules.time_is_on_an_open_task(before, after, tx.user_id),
    )
    proved require kept_open_tasks

    kept_waiting = tx.keeps_rule(
      "nothing is lowered or taken back while a request waits",
      rules.entries_stay_while_a_request_waits(before, after),
    )
    proved require kept_waiting

    kept_days = tx.keeps_rule(
      "no time is logged for a day before 2000",
      rules.new_days_are_from_2000(before, after),
    )
    proved require kept_days

    kept_holder = tx.keeps_rule(
      "time is held only in one's own name, and doesn't change while it's held",
      rules.held_time_is_ones_own(before, after, tx.user_id),
    )
    proved require kept_holder

    kept_held_hours = tx.keeps_rule(
      "a grant pays for held time first, and just what isn't paid becomes unfunded",
      rules.held_time_is_paid_or_unfunded(before, after),
    )
    proved require kept_held_hours

    kept_held_details = tx.keeps_rule(
      "held time keeps its person, day and note",
      rules.held_time_keeps_its_person_and_day(before, after),
    )
    proved require kept_held_details

    kept_unfunded = tx.keeps_rule(
      "unfunded time never becomes spent, nor spent time unfunded",
      rules.unfunded_time_stays_unfunded(before, after),
    )
    proved require kept_unfunded

    kept_history = tx.keeps_rule(
      "history is never rewritten",
      after.events.all_old_rows(before.events, _ => false),
    )
    proved require kept_history

    kept_names = tx.keeps_rule(
      "a line of history is added by a teammate, in their own name and at that time",
      rules.lines_are_signed(before, after, tx),
    )
    proved require kept_names

    kept_declining = tx.keeps_rule(
      "only the lead declines a request, and says why",
      rules.only_the_lead_declines(before, after, tx.user_id),
    )
    proved require kept_declining

    kept_truth = tx.keeps_rule(
      "a line of history says what has just happened to its task",
      rules.lines_are_true(before, after),
    )
    proved require kept_truth

    kept_lines = tx.keeps_rule(
      "each step of a task gets a line of history",
      rules.steps_have_lines(before, after),
    )
    proved require kept_lines

    kept_once = tx.keeps_rule("no step is told twice", rules.no_step_is_told_twice(before, after))
    proved require kept_once

    kept_whose = tx.keeps_rule(
      "the history says whose time came off, and how much",
      rules.lines_say_whose_time(before, after, tx.user_id),
    )
    proved require kept_whose
  }

  // These are proved too, and a new release also tests them on the rows that it starts with.
  fn invariants(before: State, after: State, edit checks: saved_state.Checks) {
    hours_add_up = rules.hours_add_up(before, after)
    kept_sum = checks.keeps_rule(
      "hours spent, hours allotted and the reserve add up to the total",
      hours_add_up,
    )
    proved require kept_sum

    kept_above_zero = checks.keeps_rule(
      "the reserve is never below zero",
      rules.no_reserve_is_overdrawn(before, after),
    )
    proved require kept_above_zero

    entries_add_up = after.entries.totals_match(
      before.entries,
      key: entry => rules.task_key(entry),
      amount: entry => rules.logged(entry),
      totals: after.tasks,
      totals_before: before.tasks,
      total: task => rules.spent(task),
    )
    kept_entries =
      checks.keeps_rule("a task's spent hours are the time that's logged on it", entries_add_up)
    proved require kept_entries

    unfunded_adds_up = after.entries.totals_match(
      before.entries,
      key: entry => rules.task_key(entry),
      amount: entry => rules.left_unfunded(entry),
      totals: after.tasks,
      totals_before: before.tasks,
      total: task => rules.unfunded(task),
    )
    kept_unfunded = checks.keeps_rule(
      "a task's unfunded hours are those of its unfunded entries",
      unfunded_adds_up,
    )
    proved require kept_unfunded

    draws_add_up = after.events.totals_match(
      before.events,
      key: event => event.owner,
      amount: event => rules.drawn(event),
      totals: after.projects,
      totals_before: before.projects,
      total: project => rules.outside_reserve(project),
    )
    kept_draws = checks.keeps_rule(
      "the history accounts for every hour that has left the reserve",
      draws_add_up,
    )
    proved require kept_draws

    task_draws_add_up = after.events.totals_match(
      before.events,
      key: event => rules.subject_key(event),
      amount: event => rules.drawn(event),
      totals: after.tasks,
      totals_before: before.tasks,
      total: task => rules.spent_and_allotted(task),
    )
    kept_task_draws = checks.keeps_rule(
      "a task's own history accounts for every hour that it holds",
      task_draws_add_up,
    )
    proved require kept_task_draws

    grants_add_up = after.events.totals_match(
      before.events,
      key: event => rules.subject_key(event),
      amount: event => rules.granted(event),
      totals: after.tasks,
      totals_before: before.tasks,
      total: task => rules.above_plan(task),
    )
    kept_grants = checks.keeps_rule(
      "a task's ceiling is its plan plus the grants in its history",
      grants_add_up,
    )
    proved require kept_grants

    kept_leads =
      checks.keeps_rule("a project's lead is on its team", rules.leads_have_seats(before, after))
    proved require kept_leads

    are_filed = rules.rows_are_under_their_owners(before, after)
    kept_owners = checks.keeps_rule("each row is saved under the project that owns it", are_filed)
    proved require kept_owners

    // Testing what has changed comes to the same as testing every row, so queries may rely on it.
    // This step comes last, since it would slow the proof of any rule below it.
    prove if are_filed
        and after.tasks.has_same_origin(before.tasks)
        and sums.are_under_their_owners(before.tasks.contents()) {
      sums.are_under_their_owners(after.tasks.contents())
    }

    proved require if rules.is_valid(before) and checks.have_passed() { rules.is_valid(after) }
  }
}

pub fn State.add_project(edit self, id: Str, take project: Project) {
  @projects.insert(id, Private(id, project))
}

pub fn State.put_project(edit self, id: Str, take project: Project) {
  @projects.put(id, Private(id, project))
}
