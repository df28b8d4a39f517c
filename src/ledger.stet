// Every change to a task is saved through here, and the reserve moves with it.
import calls
import server/backend { Tx }
import server/private_rows { Private }
import ../share/hours { Hours, in_hours }
import ../share/request { HeldTime }
import ../share/texts { Note }
import ./access { Teammate }
import ./entry { Entry }
import ./event { Event, Happening, Settlement }
import ./lookup { entry_in, event_in, project_in, task_in }
import ./rules
import ./state { State }
import ./task { Task }

pub fn add(edit db: State, edit tx: Tx, me: Teammate, id: Str, task: Task) {
  draw_on_reserve(edit db, me, task.committed())
  db.tasks.insert(me.key(id), Private(me.project_id(), task))
  add_event(edit db, edit tx, me, Event {
    task_id: id,
    person_id: me.id,
    at: tx.now,
    what: :planned(task.planned),
    draw: task.committed(),
  })

  // This shortens the proof that the reserve isn't overdrawn.
  prove db.projects.differs_only_at((old db).projects, me.project_id())
    and project_in(db, me.project_id()) is some(project)
    and project.reserve >= 0.0
}

// Saves the task, adds what happened to its history, and returns that line. A step that may end a
// request goes through `record_ending`. These are inline so that accepted.stet can prove that they
// don't panic.
pub inline fn record(
  edit db: State,
  edit tx: Tx,
  me: Teammate,
  id: Str,
  task: Task,
  what: Happening,
  reason: Note = "",
  settled: Settlement? = none,
) -> ignorable Event {
  // Only a grant takes the ceiling further from the plan.
  proved require if task_in(db, me.project_id(), id) is some(saved) {
    task.ceiling - task.planned
      == saved.ceiling - saved.planned + (if what is :granted(hours) { hours } else { 0.0 })
  }

  earlier = me.task(db, id)
  (draw, is_unfunded) = (task.committed() - earlier.committed(), task.unfunded < earlier.unfunded)
  draw_on_reserve(edit db, me, draw)
  save(edit db, me, id, Task { ..task, revision: tx.new_id() })
  line = Event {
    task_id: id,
    person_id: me.id,
    at: tx.now,
    what,
    draw,
    reason,
    settled,
    is_unfunded,
  }

  add_event(edit db, edit tx, me, line)

  // These shorten the proofs of the store's rules. They say just which rows have changed, and how.
  prove db.tasks.differs_only_at((old db).tasks, me.key(id))
  prove db.projects.differs_only_at((old db).projects, me.project_id())
  prove identical(db.seats, (old db).seats)
  prove task_in(db, me.project_id(), id) is some(now)
    and identical(now, Task { ..task, revision: now.revision })
  prove identical(task_in(old db, me.project_id(), id), some(earlier))
  prove project_in(old db, me.project_id()) is some(was)
    and project_in(db, me.project_id()) is some(now)
    and now.lead_id == was.lead_id
    and now.total == was.total
    and now.reserve == was.reserve - draw
    and now.reserve >= 0.0

  // These shorten the proofs of the store's sums. They say how far each total has moved.
  prove (old db).tasks.row(me.key(id)) is some(was)
    and db.tasks.row(me.key(id)) is some(now)
    and was.owner == me.project_id()
    and now.owner == me.project_id()
    and rules.spent_and_allotted(now) == rules.spent_and_allotted(was) + draw.units
    and rules.spent(was) == earlier.spent.units
    and rules.spent(now) == task.spent.units
    and rules.unfunded(was) == earlier.unfunded.units
    and rules.unfunded(now) == task.unfunded.units
    and rules.above_plan(now)
      == rules.above_plan(was) + (if what is :granted(hours) { hours.units } else { 0 })
  prove (old db).projects.row(me.project_id()) is some(was)
    and db.projects.row(me.project_id()) is some(now)
    and rules.outside_reserve(now) == rules.outside_reserve(was) + draw.units

  line
}

// Records a step that ends any request. Its held time becomes an entry for what was paid, and
// another for what wasn't.
pub inline fn record_ending(
  edit db: State,
  edit tx: Tx,
  me: Teammate,
  id: Str,
  task: Task,
  what: Happening,
  reason: Note = "",
) -> ignorable Event {
  // The spent and unfunded hours have grown by just what was held. The rest is for `record`.
  proved require if task_in(db, me.project_id(), id) is some(saved) {
    task.spent >= saved.spent
      and task.unfunded >= saved.unfunded
      and task.spent + task.unfunded == saved.spent + saved.unfunded + saved.held_hours()
      and task.ceiling - task.planned
        == saved.ceiling - saved.planned + (if what is :granted(hours) { hours } else { 0.0 })
  }

  earlier = me.task(db, id)
  held = earlier.held() else return record(edit db, edit tx, me, id, task, what, reason: reason)
  HeldTime { worker_id, day, note, .. } = held
  (paid, unfunded) = (task.spent - earlier.spent, task.unfunded - earlier.unfunded)
  settled = Settlement { worker_id, paid, unfunded }
  line = record(edit db, edit tx, me, id, task, what, reason: reason, settled: settled)

  if paid > 0.0 {
    add_entry(edit db, edit tx, me, Entry { task_id: id, worker_id, hours: paid, day, note })
  }

  if unfunded > 0.0 {
    add_entry(edit db, edit tx, me, Entry {
      task_id: id,
      worker_id,
      hours: unfunded,
      day,
      note,
      is_unfunded: true,
    })
  }

  line
}

// Saves the task's row, and nothing else. So its caller has either moved the reserve already, as
// `record` has, or is making a change that leaves the reserve alone, such as logging time.
pub fn save(edit db: State, me: Teammate, id: Str, task: Task) {
  db.tasks.put(me.key(id), Private(me.project_id(), task))
}

// The steps here and in `add_event` shorten the proofs of the store's rules, as those in `record`
// do.
pub fn add_entry(edit db: State, edit tx: Tx, me: Teammate, entry: Entry) {
  stored = Private(me.project_id(), entry)
  prove rules.task_key(stored) == me.key(entry.task_id)
    and rules.logged(stored) == (if entry.is_unfunded { 0 } else { entry.hours.units })
    and rules.left_unfunded(stored) == (if entry.is_unfunded { entry.hours.units } else { 0 })
  key = me.key(tx.new_id())
  db.entries.insert(key, stored)

  prove db.entries.differs_only_at((old db).entries, key)
    and (old db).entries.row(key) is none
    and identical(entry_in(db, key.0, key.1), some(entry))
}

fn add_event(edit db: State, edit tx: Tx, me: Teammate, event: Event) {
  stored = Private(me.project_id(), event)
  prove rules.subject_key(stored) == me.key(event.task_id)
    and rules.drawn(stored) == event.draw.units
    and rules.granted(stored) == (if event.what is :granted(hours) { hours.units } else { 0 })
  key = me.key(tx.new_id())
  db.events.insert(key, stored)

  prove db.events.differs_only_at((old db).events, key)
    and (old db).events.row(key) is none
    and identical(event_in(db, key.0, key.1), some(event))
}

// Hours below zero refill it. The store makes one change at a time, so of two grants that are sent
// together, the second finds what the first has left.
inline fn draw_on_reserve(edit db: State, me: Teammate, hours: Hours) {
  var project = me.project(db)
  if hours > project.reserve {
    fail calls.invalid(
      "That takes {in_hours(hours)}, and the reserve has {in_hours(project.reserve)}."
    )
  }

  project.reserve -= hours
  db.put_project(me.project_id(), project)
}
