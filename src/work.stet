// Logging time, holding what runs past a ceiling, and taking back or lowering what was logged by
// mistake.
import calls { Seen }
import time
import server/backend { Tx, User }
import server/private_rows { Private }
import ../share/hours { Amount, Hours, in_hours }
import ../share/lists { task_rows_at_a_time }
import ../share/offer { Offer, WaitingRequest }
import ../share/request { HeldTime, LeftToDo, Request }
import ../share/texts { Note }
import ./access { Teammate }
import ./account
import ./entry { Entry }
import ./event { Correction, Happening }
import ./ledger
import ./rules
import ./state { Key, State }
import ./task { Task }

pub data LoggedTime {
  key id: Text,
  day: time.Date,
  person: Text,
  task_id: Text,
  task_title: Text,
  note: Text,
  hours: Hours,
  is_unfunded: Bool,
  may_take_back: Bool,
}

// All that a decision about an entry rests on. Its hours are all that can change, and they only go
// down, so it never looks as it once did.
pub data EntryHours { key id: Text, hours: Hours }

fn logged_time(db: State, me: Teammate, is_lead: Bool, id: Str, entry: Entry) -> LoggedTime {
  task = me.task(db, entry.task_id)
  LoggedTime {
    id,
    day: entry.day,
    person: account.name_of(db, entry.worker_id),
    task_id: entry.task_id,
    task_title: task.details.title,
    note: entry.note,
    hours: entry.hours,
    is_unfunded: entry.is_unfunded,
    may_take_back: is_lead or me.may_take_back_as_worker(entry, task),
  }
}

// Gives the time logged on one task. The latest day comes first.
export query entries(
  user: User,
  db: State,
  project_id: Text,
  task_id: Text,
  at_most: Size = task_rows_at_a_time,
) -> List<LoggedTime> {
  me = access.teammate(db, user, project_id)
  (latest, is_lead) = (me.latest_entries(db, task_id, at_most), me.is_lead(db))
  latest.map(((id, entry)) => logged_time(db, me, is_lead, id, entry))
}

// Gives all the time logged on the project. The latest day comes first.
export query timesheet(user: User, db: State, project_id: Text) -> List<LoggedTime> {
  me = access.teammate(db, user, project_id)
  is_lead = me.is_lead(db)
  var found = me.entries(db).map(((id, entry)) => logged_time(db, me, is_lead, id, entry))
  found.sort_by(it => it.day)
  found.reverse()
  found
}

// No time zone is further ahead of UTC than this, so whatever is today for anyone is accepted.
const earliest_zone = 14h

pub fn check_day(day: time.Date, now: Moment) {
  if day.year < 2000 {
    fail calls.invalid("That day is before 2000. Check the year.", field: "day")
  }

  if day > time.date(now + earliest_zone) {
    fail calls.invalid("That day hasn't come yet.", field: "day")
  }
}

export mutation log_time(
  user: User,
  edit db: State,
  edit tx: Tx,
  project_id: Text,
  task_id: Text,
  hours: Amount,
  day: time.Date,
  note: Note,
) {
  me = access.teammate(db, user, project_id)
  var task = me.task_to_work_on(db, task_id)
  check_day(day, tx.now)
  task.spend(hours)
  ledger.save(edit db, me, task_id, task)
  prove has_spent_more(old db, db, me.key(task_id), hours)
  ledger.add_entry(edit db, edit tx, me, Entry { task_id, worker_id: me.id, hours, day, note })

  prove has_spent_more(old db, db, me.key(task_id), hours)
}

pub data NewRequest { hours: Amount, left_to_do: LeftToDo }

pub fn offer_on(task: Task) -> Offer {
  Offer {
    fits: task.allotted(),
    request: task.request().map(it => WaitingRequest { at: it.at, hours: it.hours }),
    revision: task.revision,
    unfunded: task.unfunded,
  }
}

fn check_as_offered(task: Task, offered: Seen<Offer>) {
  task.check_open()
  current = offer_on(task)
  if not offered.value.still_stands(current) {
    offered.check_unchanged(current, message: offered.value.what_changed(current))
  }
}

// Logs what fits, and holds the rest with the request that's `asking`, or else with the one that
// waits. If any of that is refused, none of it is saved.
export mutation log_past_ceiling(
  user: User,
  edit db: State,
  edit tx: Tx,
  project_id: Text,
  task_id: Text,
  offered: Seen<Offer>,
  hours: Amount,
  day: time.Date,
  note: Note,
  asking: NewRequest?,
) {
  me = access.teammate(db, user, project_id)
  var task = me.task_to_work_on(db, task_id)
  check_as_offered(task, offered)
  check_day(day, tx.now)
  fits = task.room()
  if hours <= fits {
    fail calls.invalid("That now fits under the ceiling, so log it as usual.")
  }

  task.spend(fits)
  if asking is some(new) {
    task.ask(Request { asker_id: me.id, at: tx.now, hours: new.hours, left_to_do: new.left_to_do })
  }

  held = HeldTime { worker_id: me.id, hours: hours - fits, day, note }
  request = task.hold(held)
  what: Happening = if asking is none { :held(held) } else { :asked(request) }
  ledger.record(edit db, edit tx, me, task_id, task, what)
  ledger.add_entry(edit db, edit tx, me, Entry {
    task_id,
    worker_id: me.id,
    hours: fits,
    day,
    note,
  })

  prove has_spent_more(old db, db, me.key(task_id), fits)
}

fn check_as_seen(entry: Entry, seen: Seen<EntryHours>) {
  seen.check_unchanged(
    EntryHours { id: seen.value.id, hours: entry.hours },
    message: "That entry has changed since you saw it. Have another look before you decide.",
  )
}

export mutation take_back(
  user: User,
  edit db: State,
  edit tx: Tx,
  project_id: Text,
  seen: Seen<EntryHours>,
) {
  me = access.teammate(db, user, project_id)
  id = seen.value.id
  entry = me.entry_to_take_back(db, id)
  check_as_seen(entry, seen)
  take_off_task(edit db, edit tx, me, entry, entry.hours)
  db.entries.remove(me.key(id))

  prove (old db).entries.row(me.key(id)) is some(removed)
    and rules.task_key(removed) == me.key(entry.task_id)
    and rules.logged(removed) + rules.left_unfunded(removed) == entry.hours.units
}

// The entry is left with `hours`, and keeps its person, day and note.
export mutation lower(
  user: User,
  edit db: State,
  edit tx: Tx,
  project_id: Text,
  seen: Seen<EntryHours>,
  hours: Amount,
) {
  me = access.teammate(db, user, project_id)
  me.permit(db, :lower_time)
  id = seen.value.id
  entry = me.entry_to_take_back(db, id)
  check_as_seen(entry, seen)
  if hours >= entry.hours {
    fail calls.invalid(
      "An entry can only be lowered. Enter less than {in_hours(entry.hours)}.",
      field: "hours",
    )
  }

  take_off_task(edit db, edit tx, me, entry, entry.hours - hours)
  db.entries.put(me.key(id), Private(project_id, Entry { ..entry, hours }))
}

// Takes some of an entry's hours off its task. The caller takes them off the entry.
inline fn take_off_task(edit db: State, edit tx: Tx, me: Teammate, entry: Entry, hours: Amount) {
  var task = me.task(db, entry.task_id)
  if entry.is_unfunded { task.take_back_unfunded(hours) } else { task.take_back(hours) }
  what: Happening = if me.is_lead(db) {
    :corrected(Correction { worker_id: entry.worker_id, hours })
  } else {
    :took_back(hours)
  }

  ledger.record(edit db, edit tx, me, entry.task_id, task, what)
}

// This shortens the proofs of the store's sums. It says how far each of the task's totals has
// moved.
spec fn has_spent_more(before: State, after: State, key: Key, hours: Hours) -> Bool {
  before.tasks.row(key) is some(was)
    and after.tasks.row(key) is some(now)
    and was.owner == key.0
    and now.owner == key.0
    and rules.spent(now) == rules.spent(was) + hours.units
    and rules.unfunded(now) == rules.unfunded(was)
    and rules.above_plan(now) == rules.above_plan(was)
    and rules.spent_and_allotted(now) == rules.spent_and_allotted(was)
}
