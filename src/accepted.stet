// A server that refused everything would keep all of the store's rules. So this proves that fair
// calls are accepted, and save what was typed. Nothing calls this code.
//
// The claims aren't on the mutations themselves, where they would hide their edits from the proofs
// of the store's rules. The only panics that are allowed are the store's own, for a new id that's
// already in use or an index key of the wrong type. An answer also queues its email, so it's
// allowed the store's checks of its own tables that the library's queue reaches.
import bytes
import calls { Seen }
import time
import server/backend { Tx, User }
import server/store
import ../share/card { Plan, Question, Standing }
import ../share/hours { Amount, Hours }
import ../share/offer { Offer }
import ../share/request { LeftToDo }
import ../share/texts { Note }
import ./board
import ./decisions
import ./entry { Entry }
import ./event { Reason }
import ./lookup { entry_in, project_in, task_in }
import ./planning
import ./project { Project }
import ./state { State }
import ./task { Task }
import ./work { EntryHours, NewRequest }

// The rows that a call is about, as they are before it.
pub data Rows { project_id: Text, project: Project, task_id: Text, task: Task }

// The last condition follows from the store's rules.
spec fn Rows.are_open_to(self, user: User, db: State) -> Bool {
  db.seats.has((@project_id, user.id))
    and identical(project_in(db, @project_id), some(@project))
    and identical(task_in(db, @project_id, @task_id), some(@task))
    and 0.0 <= @project.reserve <= @project.total - @task.committed()
}

spec fn Rows.are_as(self, seen: Seen<Standing>) -> Bool {
  seen.value == board.standing_of(@task_id, @task)
}

// This says nothing of the spent hours, which may have grown since.
spec fn Rows.have_the_request(self, seen: Seen<Question>) -> Bool {
  seen.value == Question { id: @task_id, request: @task.request(), revision: @task.revision }
}

spec fn Rows.held_hours(self) -> Hours {
  if @task.status is :asking(request) and request.held is some(held) { held.hours } else { 0.0 }
}

// It would take 90 billion of the largest entries to make this false.
spec fn Rows.can_count_more_unfunded(self) -> Bool {
  @task.unfunded.units + @held_hours().units <= Int.max_value()
}

spec fn Rows.have_settled(self, db: State, paid: Hours) -> Bool {
  task_in(db, @project_id, @task_id) is some(task)
    and task.status is not :asking(_)
    and task.spent == @task.spent + paid
    and task.unfunded == @task.unfunded + @held_hours() - paid
}

pub fn the_lead_grants_what_the_reserve_can_pay(
  user: User,
  edit db: State,
  edit tx: Tx,
  rows: Rows,
  seen: Seen<Question>,
  hours: Amount,
  reason: Note,
) {
  proved require rows.are_open_to(user, db) and rows.have_the_request(seen)
  proved require rows.can_count_more_unfunded()
  proved require rows.project.lead_id == user.id
  proved require rows.task.status is :asking(_) and hours <= rows.project.reserve
  claim succeeds
  claim never panics except [
    store.panic_key_is_taken,
    store.panic_key_has_wrong_type,
    store.panic_missing_row,
    store.panic_too_many_rows,
    store.stop_on_bad_row,
    store.panic_no_open_store,
    snap.check_all_applied,
    snap.Leaf.check_counts,
    bytes.slipped,
  ]
  claim project_in(db, rows.project_id)?.reserve == rows.project.reserve - hours
  claim task_in(db, rows.project_id, rows.task_id)?.ceiling == rows.task.ceiling + hours
  claim rows.have_settled(db, min(hours, rows.held_hours()))

  prove task_in(db, rows.project_id, seen.value.id) is some(task)
    and task.unfunded.units + task.held_hours().units <= Int.max_value()
  prove task_in(db, rows.project_id, seen.value.id) is some(task)
    and task.committed() == rows.task.ceiling
    and task.ceiling == rows.task.ceiling
  decisions.grant(user, edit db, edit tx, rows.project_id, seen, hours, reason: reason)
}

pub fn the_lead_declines_a_request_and_the_task_stays_open(
  user: User,
  edit db: State,
  edit tx: Tx,
  rows: Rows,
  seen: Seen<Question>,
  reason: Reason,
) {
  proved require rows.are_open_to(user, db) and rows.have_the_request(seen)
  proved require rows.can_count_more_unfunded()
  proved require rows.project.lead_id == user.id and rows.task.status is :asking(_)
  claim succeeds
  claim never panics except [
    store.panic_key_is_taken,
    store.panic_key_has_wrong_type,
    store.panic_missing_row,
    store.panic_too_many_rows,
    store.stop_on_bad_row,
    store.panic_no_open_store,
    snap.check_all_applied,
    snap.Leaf.check_counts,
    bytes.slipped,
  ]
  claim project_in(db, rows.project_id)?.reserve == rows.project.reserve
  claim task_in(db, rows.project_id, rows.task_id)?.status is some(:open)
  claim rows.have_settled(db, 0.0)

  prove task_in(db, rows.project_id, seen.value.id) is some(task)
    and task.unfunded.units + task.held_hours().units <= Int.max_value()
  decisions.decline(user, edit db, edit tx, rows.project_id, seen, reason)
}

pub fn the_lead_drops_a_task_and_its_hours_go_back(
  user: User,
  edit db: State,
  edit tx: Tx,
  rows: Rows,
  seen: Seen<Standing>,
  reason: Note,
) {
  proved require rows.are_open_to(user, db) and rows.are_as(seen)
  proved require rows.can_count_more_unfunded()
  proved require rows.project.lead_id == user.id
  proved require rows.task.status is :open | :asking(_)
  claim succeeds
  claim never panics except [
    store.panic_key_is_taken,
    store.panic_key_has_wrong_type,
    store.panic_missing_row,
    store.panic_too_many_rows,
    store.stop_on_bad_row,
    store.panic_no_open_store,
    snap.check_all_applied,
    snap.Leaf.check_counts,
    bytes.slipped,
  ]
  claim project_in(db, rows.project_id)?.reserve
    == rows.project.reserve + rows.task.ceiling - rows.task.spent
  claim task_in(db, rows.project_id, rows.task_id)?.status is some(:dropped)

  decisions.drop_task(user, edit db, edit tx, rows.project_id, seen, reason: reason)
}

pub fn a_worker_finishes_a_task_and_its_hours_go_back(
  user: User,
  edit db: State,
  edit tx: Tx,
  rows: Rows,
  seen: Seen<Standing>,
) {
  proved require rows.are_open_to(user, db) and rows.are_as(seen)
  proved require rows.can_count_more_unfunded()
  proved require rows.task.worker_id == user.id or rows.project.lead_id == user.id
  proved require rows.task.status is :open | :asking(_)
  claim succeeds
  claim never panics except [store.panic_key_is_taken, store.panic_key_has_wrong_type]
  claim project_in(db, rows.project_id)?.reserve
    == rows.project.reserve + rows.task.ceiling - rows.task.spent
  claim task_in(db, rows.project_id, rows.task_id)?.status is some(:finished)

  decisions.finish(user, edit db, edit tx, rows.project_id, seen)
}

pub fn a_worker_asks_once_time_is_logged(
  user: User,
  edit db: State,
  edit tx: Tx,
  rows: Rows,
  hours: Amount,
  left_to_do: LeftToDo,
) {
  proved require rows.are_open_to(user, db)
  proved require rows.task.worker_id == user.id or rows.project.lead_id == user.id
  proved require rows.task.status is :open and rows.task.spent > 0.0
  claim succeeds
  claim never panics except [store.panic_key_is_taken, store.panic_key_has_wrong_type]
  claim task_in(db, rows.project_id, rows.task_id)?.status is some(:asking(request))
    and request.hours == hours
    and request.left_to_do == left_to_do

  decisions.ask(user, edit db, edit tx, rows.project_id, rows.task_id, hours, left_to_do)
}

pub fn a_worker_logs_time_that_fits(
  user: User,
  edit db: State,
  edit tx: Tx,
  rows: Rows,
  hours: Amount,
  day: time.Date,
  note: Note,
) {
  proved require rows.are_open_to(user, db)
  proved require rows.task.worker_id == user.id or rows.project.lead_id == user.id
  proved require rows.task.status is :open | :asking(_)
  proved require rows.task.spent + hours <= rows.task.ceiling
  proved require work.check_day(day, tx.now) succeeds
  claim succeeds
  claim never panics except [store.panic_key_is_taken, store.panic_key_has_wrong_type]
  claim task_in(db, rows.project_id, rows.task_id)?.spent == rows.task.spent + hours

  work.log_time(user, edit db, edit tx, rows.project_id, rows.task_id, hours, day, note)
}

pub fn a_worker_logs_what_fits_and_the_rest_is_held(
  user: User,
  edit db: State,
  edit tx: Tx,
  rows: Rows,
  offered: Seen<Offer>,
  hours: Amount,
  day: time.Date,
  note: Note,
  asking: NewRequest?,
) {
  spec rest = rows.task.spent + hours - rows.task.ceiling
  proved require rows.are_open_to(user, db) and offered.value == work.offer_on(rows.task)
  proved require rows.task.worker_id == user.id or rows.project.lead_id == user.id
  proved require rows.task.spent < rows.task.ceiling and rest > 0.0
  proved require match asking {
    some(new) => rows.task.status is :open and rest <= new.hours
    none => rows.task.status is :asking(waiting) and rest <= waiting.hours
  }

  proved require work.check_day(day, tx.now) succeeds
  claim succeeds
  claim never panics except [store.panic_key_is_taken, store.panic_key_has_wrong_type]
  claim project_in(db, rows.project_id)?.reserve == rows.project.reserve
  claim task_in(db, rows.project_id, rows.task_id) is some(task)
    and task.spent == rows.task.ceiling
    and task.status is :asking(request)
    and request.held is some(held)
    and held.hours == rest
    and held.worker_id == user.id
    and held.day == day
    and held.note == note

  work.log_past_ceiling(
    user,
    edit db,
    edit tx,
    rows.project_id,
    rows.task_id,
    offered,
    hours,
    day,
    note,
    asking,
  )
}

// Whatever has happened to the task since the offer was made.
pub fn an_entry_past_the_ceiling_is_saved_only_as_offered(
  user: User,
  edit db: State,
  edit tx: Tx,
  rows: Rows,
  offered: Seen<Offer>,
  hours: Amount,
  day: time.Date,
  note: Note,
  asking: NewRequest?,
) {
  proved require rows.are_open_to(user, db)
  claim if succeeds {
    task_in(db, rows.project_id, rows.task_id) is some(task)
      and task.spent == rows.task.spent + offered.value.fits
      and task.status is :asking(request)
      and request.held?.hours == hours - offered.value.fits
  }

  claim if succeeds {
    task_in(db, rows.project_id, rows.task_id)?.status is some(:asking(request))
      and match (offered.value.request, asking) {
        (some(shown), none) => request.at == shown.at and request.hours == shown.hours
        (none, some(typed)) => request.asker_id == user.id
          and request.hours == typed.hours
          and request.left_to_do == typed.left_to_do
        else => false
      }
  }

  work.log_past_ceiling(
    user,
    edit db,
    edit tx,
    rows.project_id,
    rows.task_id,
    offered,
    hours,
    day,
    note,
    asking,
  )
  prove offered.value.fits == rows.task.ceiling - rows.task.spent
}

// Whoever logged the entry, and whether or not its task is closed. The last condition follows from
// the store's rules.
spec fn Rows.let_the_lead_correct(
  self,
  user: User,
  db: State,
  entry: Entry,
  seen: Seen<EntryHours>,
) -> Bool {
  @are_open_to(user, db)
    and @project.lead_id == user.id
    and @task.status is not :asking(_)
    and identical(entry_in(db, @project_id, seen.value.id), some(entry))
    and entry.task_id == @task_id
    and entry.hours == seen.value.hours
    and entry.hours <= (if entry.is_unfunded { @task.unfunded } else { @task.spent })
}

// An open task keeps the hours, and a closed one stays closed and returns them. Unfunded
// hours move none of the figures.
spec fn Rows.have_lost(self, db: State, entry: Entry, hours: Hours) -> Bool {
  spent: Hours = if entry.is_unfunded { 0.0 } else { hours }
  task_in(db, @project_id, @task_id) is some(task)
    and task.spent == @task.spent - spent
    and task.unfunded == @task.unfunded - (hours - spent)
    and task.ceiling == @task.ceiling
    and identical(task.status, @task.status)
    and project_in(db, @project_id) is some(project)
    and project.reserve
      == if @task.status is :open { @project.reserve } else { @project.reserve + spent }
}

pub fn the_lead_takes_back_any_entry(
  user: User,
  edit db: State,
  edit tx: Tx,
  rows: Rows,
  entry: Entry,
  seen: Seen<EntryHours>,
) {
  proved require rows.let_the_lead_correct(user, db, entry, seen)
  claim succeeds
  claim never panics except [store.panic_key_is_taken, store.panic_key_has_wrong_type]
  claim entry_in(db, rows.project_id, seen.value.id) is none
  claim rows.have_lost(db, entry, entry.hours)

  prove entry_in(db, rows.project_id, seen.value.id) is some(saved)
    and task_in(db, rows.project_id, saved.task_id) is some(task)
    and saved.hours == entry.hours
    and saved.is_unfunded == entry.is_unfunded
    and task.spent == rows.task.spent
    and task.unfunded == rows.task.unfunded
    and task.committed() == rows.task.committed()
  work.take_back(user, edit db, edit tx, rows.project_id, seen)
}

pub fn the_lead_lowers_any_entry(
  user: User,
  edit db: State,
  edit tx: Tx,
  rows: Rows,
  entry: Entry,
  seen: Seen<EntryHours>,
  hours: Amount,
) {
  proved require rows.let_the_lead_correct(user, db, entry, seen) and hours < entry.hours
  claim succeeds
  claim never panics except [store.panic_key_is_taken, store.panic_key_has_wrong_type]
  claim entry_in(db, rows.project_id, seen.value.id) == Entry { ..entry, hours }
  claim rows.have_lost(db, entry, entry.hours - hours)

  prove entry_in(db, rows.project_id, seen.value.id) is some(saved)
    and task_in(db, rows.project_id, saved.task_id) is some(task)
    and saved.hours == entry.hours
    and saved.is_unfunded == entry.is_unfunded
    and identical(task.status, rows.task.status)
    and task.is_closed() == (rows.task.status is not :open)
  work.lower(user, edit db, edit tx, rows.project_id, seen, hours)
  prove entry_in(db, rows.project_id, seen.value.id) is some(lowered)
    and lowered.hours == hours
    and lowered.task_id == entry.task_id
    and lowered.worker_id == entry.worker_id
    and lowered.day == entry.day
    and lowered.note == entry.note
    and lowered.is_unfunded == entry.is_unfunded
  prove task_in(db, rows.project_id, rows.task_id) is some(task)
    and identical(task.status, rows.task.status)
}

pub fn the_lead_plans_what_the_reserve_can_pay(
  user: User,
  edit db: State,
  edit tx: Tx,
  project_id: Text,
  plan: Plan,
) -> Text {
  proved require db.seats.has((project_id, user.id))
  proved require project_in(db, project_id) is some(saved)
    and saved.lead_id == user.id
    and plan.hours <= saved.reserve
  proved require if plan.worker_id is some(worker_id) { db.seats.has((project_id, worker_id)) }
  claim succeeds and task_in(db, project_id, result)?.ceiling == plan.hours
  claim never panics except [store.panic_key_is_taken, store.panic_key_has_wrong_type]

  planning.add_task(user, edit db, edit tx, project_id, plan)
}
