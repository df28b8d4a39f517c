// What each of the store's rules means. state.stet lists them, and has them proved. Only the key of
// an address is shared with access.stet, so any other slip in one is caught by the other.
import server/private_rows { Private }
import server/saved_state { Tx }
import ../share/request { HeldTime, Request }
import ./addresses
import ./entry { Entry }
import ./event { Event, Happening }
import ./project { Project }
import ./state { Key, State }
import ./sums
import ./task { Status, Task }

// This can only be reached from the store's rules, as main.stet claims.
fn inside<T: Copy>(stored: Private<T>) -> T {
  stored.read(private_rows.read_as(stored.owner)) else never
}

fn leads(db: State, user_id: Str, project_id: Str) -> Bool {
  db.projects.get(project_id) is some(stored) and inside(stored).lead_id == user_id
}

// The sums go by each row's owner, and the screens go by its key, so those have to agree.
pub fn rows_are_under_their_owners(before: State, after: State) -> Bool {
  after.projects.all_changes(before.projects, (id, _, now) => is_owned_by(now, id))
    and after.tasks.all_changes(before.tasks, (key, _, now) => is_owned_by(now, key.0))
    and after.entries.all_changes(before.entries, (key, _, now) => is_owned_by(now, key.0))
    and after.events.all_changes(before.events, (key, _, now) => is_owned_by(now, key.0))
}

fn is_owned_by<T>(row: Private<T>?, project_id: Str) -> Bool {
  (row else return true).owner == project_id
}

// ## Teams

pub fn only_the_lead_changes_a_project(before: State, after: State, user_id: Str) -> Bool {
  after.projects.all_changes(before.projects, (_, was, now) => {
    later = inside(now else return false)
    earlier = inside(was else return later.lead_id == user_id)
    earlier.lead_id == user_id
      or (later.lead_id == earlier.lead_id and later.details == earlier.details)
  })
}

// Only the new lead could hand it back, so the project would be left with nobody to grant hours.
pub fn new_leads_can_sign_in(before: State, after: State, tx: Tx) -> Bool {
  after.projects.all_changes(before.projects, (_, was, now) => {
    (earlier, later) = (inside(was else return true), inside(now else return true))
    later.lead_id == earlier.lead_id or tx.members.get(later.lead_id)?.disabled != true
  })
}

pub fn only_the_lead_invites(before: State, after: State, user_id: Str) -> Bool {
  after.invitations.all_changes(before.invitations, (key, _, now) => {
    now is none or leads(before, user_id, key.0)
  })
}

fn address_of(tx: Tx) -> Text {
  addresses.invitation_key(tx.members.get(tx.user_id)?.name else "")
}

pub fn nobody_else_ends_an_invitation(before: State, after: State, tx: Tx) -> Bool {
  address = address_of(tx)
  after.invitations.all_changes(before.invitations, (key, _, now) => {
    now is not none or key.1 == address or leads(before, tx.user_id, key.0)
  })
}

// Joining uses the invitation up, or someone who is removed could come back.
// Whoever starts a project needs no invitation to it.
pub fn joining_takes_an_invitation(before: State, after: State, tx: Tx) -> Bool {
  address = address_of(tx)
  after.seats.all_changes(before.seats, (key, _, now) => {
    invitation: Key = (key.0, address)
    may_join = (before.invitations.has(invitation) and not after.invitations.has(invitation))
      or (not before.projects.has(key.0) and leads(after, tx.user_id, key.0))
    now is none or (key.1 == tx.user_id and may_join)
  })
}

pub fn only_the_lead_removes_others(before: State, after: State, user_id: Str) -> Bool {
  after.seats.all_changes(before.seats, (key, _, now) => {
    now is not none or key.1 == user_id or leads(before, user_id, key.0)
  })
}

// This could be broken by naming a lead, or by removing a seat.
pub fn leads_have_seats(before: State, after: State) -> Bool {
  new_leads_have_seats = after.projects.all_changes(before.projects, (id, _, now) => {
    lead_id = inside(now else return true).lead_id
    leads(before, lead_id, id) or after.seats.has((id, lead_id))
  })

  leads_keep_seats = after.seats.all_changes(before.seats, (key, _, now) => {
    now is not none or not leads(after, key.1, key.0)
  })

  new_leads_have_seats and leads_keep_seats
}

// ## Hours

pub fn hours_add_up(before: State, after: State) -> Bool {
  // Testing what has changed comes to the same as testing every row. Here that's proved once, and
  // not again for each mutation.
  claim if result
      and after.tasks.has_same_origin(before.tasks)
      and after.projects.has_same_origin(before.projects) {
    every id: Text { unaccounted(after, id) == unaccounted(before, id) }
  }

  after.tasks.totals_match(
    before.tasks,
    key: task => task.owner,
    amount: task => spent_and_allotted(task),
    totals: after.projects,
    totals_before: before.projects,
    total: project => outside_reserve(project),
  )
}

pub fn totals_are_fixed(before: State, after: State) -> Bool {
  after.projects.all_changes(before.projects, (_, was, now) => {
    earlier = was else return true
    now is some(later) and inside(later).total == inside(earlier).total
  })
}

pub fn only_the_lead_draws(before: State, after: State, user_id: Str) -> Bool {
  after.projects.all_changes(before.projects, (_, was, now) => {
    (earlier, later) = (inside(was else return true), inside(now else return false))
    later.reserve >= earlier.reserve or earlier.lead_id == user_id
  })
}

pub fn no_reserve_is_overdrawn(before: State, after: State) -> Bool {
  after.projects.all_new_values(
    before.projects,
    stored => inside(stored).reserve,
    left => left >= 0.0,
  )
}

// ## Tasks

pub fn only_the_lead_decides(before: State, after: State, user_id: Str) -> Bool {
  after.tasks.all_changes(before.tasks, (key, was, now) => {
    if leads(before, user_id, key.0) { return true }
    (earlier, later) = (inside(was else return false), inside(now else return false))
    later.ceiling == earlier.ceiling
      and later.planned == earlier.planned
      and later.status is not :dropped
      and earlier.status is not (:finished | :dropped)
  })
}

// The grant also ends the request, so no request is granted twice.
pub fn grants_answer_requests(before: State, after: State) -> Bool {
  after.tasks.all_changes(before.tasks, (_, was, now) => {
    (earlier, later) = (inside(was else return true), inside(now else return false))
    is_grant =
      earlier.status is :asking(_) and later.status is :open and later.ceiling > earlier.ceiling
    earlier.spent == 0.0 or later.ceiling == earlier.ceiling or is_grant
  })
}

pub fn workers_keep_to_their_tasks(before: State, after: State, user_id: Str) -> Bool {
  after.tasks.all_changes(before.tasks, (key, was, now) => {
    if not before.seats.has((key.0, user_id)) { return false }
    if leads(before, user_id, key.0) { return true }
    (earlier, later) = (inside(was else return false), inside(now else return false))
    is_taken = earlier.worker_id is some(worker_id) and before.seats.has((key.0, worker_id))
    earlier.worker_id == user_id or (not is_taken and later.worker_id == user_id)
  })
}

// The rule above says when a worker may make a task their own.
pub fn only_the_lead_edits_a_task(before: State, after: State, user_id: Str) -> Bool {
  after.tasks.all_changes(before.tasks, (key, was, now) => {
    if leads(before, user_id, key.0) { return true }
    (earlier, later) = (inside(was else return false), inside(now else return false))
    later.details == earlier.details
      and (later.worker_id == earlier.worker_id or later.worker_id == user_id)
  })
}

// A worker who leaves the team stays on the task's row, so this only tests a new one.
pub fn new_workers_have_seats(before: State, after: State) -> Bool {
  after.tasks.all_changes(before.tasks, (key, was, now) => {
    worker_id = inside(now else return true).worker_id else return true
    (was is some(earlier) and inside(earlier).worker_id == worker_id)
      or after.seats.has((key.0, worker_id))
  })
}

// The task is theirs again if they rejoin, so it may go to someone else, but not to nobody.
pub fn absent_workers_are_only_replaced(before: State, after: State) -> Bool {
  after.tasks.all_changes(before.tasks, (key, was, now) => {
    worker_id = inside(was else return true).worker_id else return true
    before.seats.has((key.0, worker_id)) or inside(now else return true).worker_id is not none
  })
}

// ## Logged time

pub fn time_is_ones_own_or_lowered(before: State, after: State, user_id: Str) -> Bool {
  after.entries.all_changes(before.entries, (key, was, now) => {
    (is_logged_by(user_id, was) and is_logged_by(user_id, now))
      or (leads(before, user_id, key.0) and is_lowered(was, now))
      or (was is none and now is some(added) and was_held(before, key.0, inside(added)))
  })
}

fn is_logged_by(user_id: Str, entry: Private<Entry>?) -> Bool {
  inside(entry else return true).worker_id == user_id
}

// Whether the entry is gone, or has fewer hours and is otherwise as it was.
fn is_lowered(was: Private<Entry>?, now: Private<Entry>?) -> Bool {
  (earlier, later) = (inside(was else return false), inside(now else return true))
  later.hours < earlier.hours and later == Entry { ..earlier, hours: later.hours }
}

// This skips a day that a change leaves alone, so an older entry can still be corrected.
pub fn new_days_are_from_2000(before: State, after: State) -> Bool {
  after.entries.all_new_values(
    before.entries,
    stored => inside(stored).day,
    day => day.year >= 2000,
  )
}

// The rules on tasks miss an edit that leaves a task's sum alone, such as a new day for an entry.
pub fn time_is_on_an_open_task(before: State, after: State, user_id: Str) -> Bool {
  after.entries.all_changes(before.entries, (key, was, now) => {
    (may_log(before, user_id, key.0, was) and may_log(before, user_id, key.0, now))
      or (leads(before, user_id, key.0) and is_lowered(was, now))
  })
}

fn may_log(db: State, user_id: Str, project_id: Str, entry: Private<Entry>?) -> Bool {
  task_id = inside(entry else return true).task_id
  task = inside(db.tasks.get((project_id, task_id)) else return false)
  task.status is :open | :asking(_)
    and db.seats.has((project_id, user_id))
    and (task.worker_id == user_id or leads(db, user_id, project_id))
}

pub fn entries_stay_while_a_request_waits(before: State, after: State) -> Bool {
  after.entries.all_changes(before.entries, (key, was, _) => {
    task_id = inside(was else return true).task_id
    inside(before.tasks.get((key.0, task_id)) else return false).status is not :asking(_)
  })
}

// ## Held and unfunded time

fn held_on(task: Task) -> HeldTime? {
  if task.status is :asking(request) { request.held } else { none }
}

fn held_for(db: State, project_id: Str, entry: Entry) -> HeldTime? {
  held_on(inside(try db.tasks.get((project_id, entry.task_id))))
}

fn was_held(before: State, project_id: Str, entry: Entry) -> Bool {
  held = held_for(before, project_id, entry) else return false
  entry.worker_id == held.worker_id and entry.day == held.day and entry.note == held.note
}

pub fn held_time_is_ones_own(before: State, after: State, user_id: Str) -> Bool {
  after.tasks.all_changes(before.tasks, (_, was, now) => {
    held = held_on(inside(now else return true)) else return true
    earlier = held_on(inside(was else return false)) else return held.worker_id == user_id
    held == earlier
  })
}

// Only the lead's grant raises the ceiling of such a task, so nothing else pays.
pub fn held_time_is_paid_or_unfunded(before: State, after: State) -> Bool {
  after.tasks.all_changes(before.tasks, (_, was, now) => {
    (earlier, later) = (inside(was else return true), inside(now else return false))
    held = held_on(earlier) else return later.unfunded <= earlier.unfunded
    released = if held_on(later) is none { held.hours.units } else { 0 }
    paid = min(released, later.ceiling.units - earlier.ceiling.units)
    later.spent.units - earlier.spent.units == paid
      and later.unfunded.units - earlier.unfunded.units == released - paid
  })
}

// The invariants tie a task's totals to its entries. This says whose those are.
pub fn held_time_keeps_its_person_and_day(before: State, after: State) -> Bool {
  after.entries.all_changes(before.entries, (key, was, now) => {
    entry = inside(now else return true)
    was is not none or held_for(before, key.0, entry) is none or was_held(before, key.0, entry)
  })
}

pub fn unfunded_time_stays_unfunded(before: State, after: State) -> Bool {
  after.entries.all_changes(before.entries, (_, was, now) => {
    inside(was else return true).is_unfunded == inside(now else return true).is_unfunded
  })
}

// ## History
// The rules above say who may take each step. These tie each step to a line in that person's name.

pub fn lines_are_signed(before: State, after: State, tx: Tx) -> Bool {
  after.events.all_changes(before.events, (key, _, now) => {
    line = inside(now else return true)
    if line.what is :asked(request) and (request.asker_id != tx.user_id or request.at != tx.now) {
      return false
    }

    line.person_id == tx.user_id and line.at == tx.now and before.seats.has((key.0, tx.user_id))
  })
}

// To the task, a decline is the same as a withdrawal, so this goes by the line.
pub fn only_the_lead_declines(before: State, after: State, user_id: Str) -> Bool {
  after.events.all_changes(before.events, (key, _, now) => {
    line = inside(now else return true)
    line.what is not :declined or (leads(before, user_id, key.0) and not line.reason.is_blank())
  })
}

pub fn lines_are_true(before: State, after: State) -> Bool {
  after.events.all_changes(before.events, (key, _, now) => {
    line = inside(now else return true)
    later = inside(after.tasks.get((key.0, line.task_id)) else return false)
    match before.tasks.get((key.0, line.task_id)) {
      some(earlier) => describes(line, inside(earlier), later)
      none => line.what == :planned(later.ceiling)
        and later.status is :open
        and line.settled is none
        and not line.is_unfunded
    }
  })
}

// The invariants see to a line's draw, and to a task's plan.
fn describes(line: Event, earlier: Task, later: Task) -> Bool {
  what = line.what
  fits_ceiling = match what {
    :granted(hours) => later.ceiling == earlier.ceiling + hours
    :replanned(hours) => {
      is_untouched = earlier.spent == 0.0 and earlier.ceiling == earlier.planned
      is_untouched and later.ceiling == hours and hours != earlier.ceiling
    }
    else => later.ceiling == earlier.ceiling
  }

  more_spent = later.spent.units - earlier.spent.units
  more_unfunded = later.unfunded.units - earlier.unfunded.units
  (marked, other) = if line.is_unfunded {
    (more_unfunded, more_spent)
  } else {
    (more_spent, more_unfunded)
  }

  fits_hours = match what {
    :took_back(hours) => marked == -hours.units and other == 0
    :corrected(correction) => marked == -correction.hours.units and other == 0
    else => more_spent >= 0 and more_unfunded >= 0 and not line.is_unfunded
  }

  fits_held = match (held_on(earlier), line.settled) {
    (some(held), some(settled)) => settled.worker_id == held.worker_id
      and settled.paid.units == more_spent
      and settled.unfunded.units == more_unfunded
    (none, none) => true
    else => false
  }

  fits_ceiling
    and fits_hours
    and fits_held
    and (what is not :asked(_) or later.spent > 0.0)
    and fits_status(what, earlier.status, later.status)
}

fn adds_held_time(held: HeldTime, was: Request, now: Request) -> Bool {
  was.held is none and now.held == held and Request { ..now, held: none } == was
}

table fits_status(what: Happening, earlier: Status, later: Status) -> Bool {
  :replanned(_) or :took_back(_)        | :open                 | :open            => true
  :asked(request)                       | :open                 | :asking(waiting) => request == waiting
  :held(held)                           | :asking(was)          | :asking(now)     => adds_held_time(held, was, now)
  :withdrew or :declined or :granted(_) | :asking(_)            | :open            => true
  :finished                             | :open or :asking(_)   | :finished        => true
  :dropped                              | :open or :asking(_)   | :dropped         => true
  :corrected(_)                         | :open                 | :open            => true
  :corrected(_)                         | :finished             | :finished        => true
  :corrected(_)                         | :dropped              | :dropped         => true
  :reopened                             | :finished or :dropped | :open            => true
  _                                     | _                     | _                => false
}

// Logging time that fits isn't a step, and nor is a change of a task's title or worker.
pub fn steps_have_lines(before: State, after: State) -> Bool {
  tasks_have_lines = after.tasks.all_changes(before.tasks, (key, was, now) => {
    not is_step(was, now) or has_new_line(before, after, key)
  })

  tasks_have_lines
    and after.entries.all_old_rows(
      before.entries,
      entry => has_new_line(before, after, task_key(entry)),
    )
}

fn is_step(was: Private<Task>?, now: Private<Task>?) -> Bool {
  (earlier, later) = (inside(was else return true), inside(now else return true))
  later.status != earlier.status
    or later.ceiling != earlier.ceiling
    or later.spent < earlier.spent
    or later.unfunded != earlier.unfunded
}

fn has_new_line(before: State, after: State, task: Key) -> Bool {
  // The search below gives the same answer for this usual case, but a proof can't follow it.
  is_only_subject = after.events.size() > before.events.size()
    and after.events.all_changes(before.events, (_, _, line) => is_about(line, task))

  is_only_subject
    or not after.events.all_changes(before.events, (_, _, line) => not is_about(line, task))
}

fn is_about(line: Private<Event>?, task: Key) -> Bool {
  subject_key(line else return false) == task
}

pub fn no_step_is_told_twice(before: State, after: State) -> Bool {
  after.events.all_changes(before.events, (key, _, line) => {
    subject = subject_key(line else return true)
    after.events.all_changes(before.events, (other_key, _, other) => {
      other_key == key or not is_about(other, subject)
    })
  })
}

// The rules above give such a task exactly one new line. This says which.
pub fn lines_say_whose_time(before: State, after: State, user_id: Str) -> Bool {
  after.entries.all_changes(before.entries, (key, was, now) => {
    entry = inside(was else return true)
    left = if now is some(later) { inside(later).hours } else { 0.0 }
    after.events.all_changes(before.events, (_, _, line) => {
      if not is_about(line, (key.0, entry.task_id)) { return true }
      match inside(line else return true).what {
        :took_back(hours) => entry.worker_id == user_id and now is none and hours == entry.hours
        :corrected(correction) => leads(before, user_id, key.0)
          and correction.worker_id == entry.worker_id
          and correction.hours == entry.hours - left
        else => false
      }
    })
  })
}

// ## What the invariants add up, in hundredths of an hour
// A proof can't follow a sum whose terms might panic, so these don't use `inside`.

pub fn outside_reserve(stored: Private<Project>) -> Int {
  project = stored.read(private_rows.read_as(stored.owner)) else return 0
  project.total.units - project.reserve.units
}

// A closed task has nothing allotted, so the sum only holds if the rest is back in the reserve.
pub fn spent_and_allotted(stored: Private<Task>) -> Int {
  task = stored.read(private_rows.read_as(stored.owner)) else return 0
  if task.status is :finished | :dropped { task.spent.units } else { task.ceiling.units }
}

pub fn spent(stored: Private<Task>) -> Int {
  task = stored.read(private_rows.read_as(stored.owner)) else return 0
  task.spent.units
}

pub fn logged(stored: Private<Entry>) -> Int {
  entry = stored.read(private_rows.read_as(stored.owner)) else return 0
  if entry.is_unfunded { 0 } else { entry.hours.units }
}

pub fn unfunded(stored: Private<Task>) -> Int {
  task = stored.read(private_rows.read_as(stored.owner)) else return 0
  task.unfunded.units
}

pub fn left_unfunded(stored: Private<Entry>) -> Int {
  entry = stored.read(private_rows.read_as(stored.owner)) else return 0
  if entry.is_unfunded { entry.hours.units } else { 0 }
}

pub fn task_key(stored: Private<Entry>) -> Key {
  (stored.owner, stored.read(private_rows.read_as(stored.owner))?.task_id else "")
}

pub fn drawn(stored: Private<Event>) -> Int {
  event = stored.read(private_rows.read_as(stored.owner)) else return 0
  event.draw.units
}

pub fn granted(stored: Private<Event>) -> Int {
  event = stored.read(private_rows.read_as(stored.owner)) else return 0
  if event.what is :granted(hours) { hours.units } else { 0 }
}

// This is what the chart shows as a task's grants.
pub fn above_plan(stored: Private<Task>) -> Int {
  task = stored.read(private_rows.read_as(stored.owner)) else return 0
  task.ceiling.units - task.planned.units
}

pub fn subject_key(stored: Private<Event>) -> Key {
  (stored.owner, stored.read(private_rows.read_as(stored.owner))?.task_id else "")
}

// ## What a query's claims may suppose
// The invariants only look at what has changed. state.stet proves that they keep this true of all
// the rows.

pub spec fn is_valid(db: State) -> Bool {
  sums.are_under_their_owners(db.tasks.contents()) and every id: Text { unaccounted(db, id) == 0 }
}

// The hours that have left a project's reserve, and that none of its tasks holds.
pub spec fn unaccounted(db: State, project_id: Str) -> Int {
  taken = if db.projects.row(project_id) is some(stored) { outside_reserve(stored) } else { 0 }
  taken - db.tasks.sum(row => if row.owner == project_id { spent_and_allotted(row) } else { 0 })
}

pub proof fn new_state_is_valid() { claim is_valid(State {}) }
