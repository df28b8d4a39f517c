// Every change to a task is saved through here, and the reserve moves with it.
import calls
import server/backend { Tx }
import server/private_rows { Private }
import ../share/hours { Hours, in_hours }
import ./access { Teammate }
import ./event { Draw, Event, Happening }
import ./project { Note }
import ./rules
import ./state { State }
import ./sums
import ./task { Task }

pub fn add(edit db: State, edit tx: Tx, me: Teammate, id: Str, task: Task) {
  draw_on_reserve(edit db, me, task.committed())
  db.tasks.insert(me.key(id), Private(me.project_id(), task))
  add_event(edit db, edit tx, me, id, :planned(task.planned), task.committed(), "")

  // This shortens the proof that the reserve isn't overdrawn.
  prove db.projects.differs_only_at((old db).projects, me.project_id())
    and sums.contents(db.projects.row(me.project_id()), me.project_id()) is some(project)
    and project.reserve >= 0.0
}

// Saves the task, and adds what happened to its history. This and `draw_on_reserve` are inline so
// that accepted.stet can prove that they don't panic.
pub inline fn record(
  edit db: State,
  edit tx: Tx,
  me: Teammate,
  id: Str,
  task: Task,
  what: Happening,
  reason: Note = "",
) {
  // Only taking time back moves the spent hours, and only a grant takes the ceiling further from
  // the plan.
  proved require if sums.contents(db.tasks.row(me.key(id)), me.project_id()) is some(saved) {
    task.spent == saved.spent - hours_taken_off(what)
      and task.ceiling - task.planned
        == saved.ceiling - saved.planned + (if what is :granted(hours) { hours } else { 0.0 })
  }

  draw = task.committed() - me.task(db, id).committed()
  draw_on_reserve(edit db, me, draw)
  save(edit db, me, id, Task { ..task, revision: tx.new_id() })
  add_event(edit db, edit tx, me, id, what, draw, reason)

  // These shorten the proofs of the store's sums. They say how far each total has moved.
  prove (old db).tasks.row(me.key(id)) is some(was)
    and db.tasks.row(me.key(id)) is some(now)
    and was.owner == me.project_id()
    and now.owner == me.project_id()
    and rules.spent_and_allotted(now) == rules.spent_and_allotted(was) + draw.units
    and rules.spent(now) == rules.spent(was) - hours_taken_off(what).units
    and rules.above_plan(now)
      == rules.above_plan(was) + (if what is :granted(hours) { hours.units } else { 0 })
  prove (old db).projects.row(me.project_id()) is some(was)
    and db.projects.row(me.project_id()) is some(now)
    and rules.outside_reserve(now) == rules.outside_reserve(was) + draw.units
}

spec fn hours_taken_off(what: Happening) -> Hours {
  match what {
    :took_back(hours) => hours
    :corrected(correction) => correction.hours
    else => 0.0
  }
}

// This is only for a change that leaves the reserve alone, such as logging time.
pub fn save(edit db: State, me: Teammate, id: Str, task: Task) {
  db.tasks.put(me.key(id), Private(me.project_id(), task))
}

fn add_event(
  edit db: State,
  edit tx: Tx,
  me: Teammate,
  task_id: Str,
  what: Happening,
  draw: Draw,
  reason: Note,
) {
  event = Event { task_id, person_id: me.id, at: tx.now, what, draw, reason }
  db.events.insert(me.key(tx.new_id()), Private(me.project_id(), event))
}

// Hours below zero refill it. The store makes one change at a time, so of two grants that are sent
// together, the second finds what the first has left.
inline fn draw_on_reserve(edit db: State, me: Teammate, hours: Hours) {
  var project = me.project(db)
  if hours > project.reserve {
    fail calls.invalid(
      "That takes {in_hours(hours)}, and the reserve has {in_hours(project.reserve)}."
    )
  }

  project.reserve -= hours
  db.put_project(me.project_id(), project)
}
