// Every change to a task is saved through here, and the reserve moves with it.
import calls
import server/backend { Tx }
import server/private_rows { Private }
import ../share/hours { Amount, Hours, in_hours }
import ./access { Teammate }
import ./entry { Entry }
import ./event { Event, Happening, Settlement }
import ./project { Note }
import ./rules
import ./state { State }
import ./sums
import ./task { HeldTime, Task }

pub fn add(edit db: State, edit tx: Tx, me: Teammate, id: Str, task: Task) {
  draw_on_reserve(edit db, me, task.committed())
  db.tasks.insert(me.key(id), Private(me.project_id(), task))
  add_event(edit db, edit tx, me, Event {
    task_id: id,
    person_id: me.id,
    at: tx.now,
    what: :planned(task.planned),
    draw: task.committed(),
  })

  // This shortens the proof that the reserve isn't overdrawn.
  prove db.projects.differs_only_at((old db).projects, me.project_id())
    and sums.contents(db.projects.row(me.project_id()), me.project_id()) is some(project)
    and project.reserve >= 0.0
}

// Saves the task, settles any time that it held, and adds what happened to its history. This and
// `draw_on_reserve` are inline so that accepted.stet can prove that they don't panic.
pub inline fn record(
  edit db: State,
  edit tx: Tx,
  me: Teammate,
  id: Str,
  task: Task,
  what: Happening,
  reason: Note = "",
) {
  earlier = me.task(db, id)
  draw = task.committed() - earlier.committed()
  draw_on_reserve(edit db, me, draw)
  save(edit db, me, id, Task { ..task, revision: tx.new_id() })

  // While time is held, the only steps that can be taken are those that end its request.
  settled = if earlier.held() is some(held) {
    settle(edit db, edit tx, me, id, held, task.spent - earlier.spent)
  } else {
    none
  }

  is_unfunded = task.unfunded < earlier.unfunded
  add_event(edit db, edit tx, me, Event {
    task_id: id,
    person_id: me.id,
    at: tx.now,
    what,
    draw,
    reason,
    settled,
    is_unfunded,
  })
}

// This is only for a change that leaves the reserve alone, such as logging time.
pub fn save(edit db: State, me: Teammate, id: Str, task: Task) {
  db.tasks.put(me.key(id), Private(me.project_id(), task))
}

// Held time becomes an entry for what was paid, and another for what wasn't.
inline fn settle(
  edit db: State,
  edit tx: Tx,
  me: Teammate,
  task_id: Str,
  held: HeldTime,
  paid: Hours,
) -> Settlement {
  HeldTime { worker_id, day, note, .. } = held
  unfunded = held.hours - paid
  if paid > 0.0 {
    add_entry(edit db, edit tx, me, Entry { task_id, worker_id, hours: paid, day, note })
  }

  if unfunded > 0.0 {
    add_entry(edit db, edit tx, me, Entry {
      task_id,
      worker_id,
      hours: unfunded,
      day,
      note,
      is_unfunded: true,
    })
  }

  Settlement { worker_id, paid, unfunded }
}

pub fn add_entry(edit db: State, edit tx: Tx, me: Teammate, entry: Entry) {
  stored = Private(me.project_id(), entry)
  db.entries.insert(me.key(tx.new_id()), stored)
}

fn add_event(edit db: State, edit tx: Tx, me: Teammate, event: Event) {
  db.events.insert(me.key(tx.new_id()), Private(me.project_id(), event))
}

// Hours below zero refill it. The store makes one change at a time, so of two grants that are sent
// together, the second finds what the first has left.
inline fn draw_on_reserve(edit db: State, me: Teammate, hours: Hours) {
  var project = me.project(db)
  if hours > project.reserve {
    fail calls.invalid(
      "That takes {in_hours(hours)}, and the reserve has {in_hours(project.reserve)}."
    )
  }

  project.reserve -= hours
  db.put_project(me.project_id(), project)
}
