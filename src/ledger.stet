// Every change to a task is saved through here, and the reserve moves with it.
import calls
import server/private_rows { Private }
import ../share/hours { Hours, in_hours }
import ./access { Teammate }
import ./state { State }
import ./task { Task }

pub fn add(edit db: State, me: Teammate, id: Str, task: Task) {
  draw_on_reserve(edit db, me, task.held())
  db.tasks.insert(me.key(id), Private(me.project_id(), task))
}

pub fn save(edit db: State, me: Teammate, id: Str, task: Task) {
  draw_on_reserve(edit db, me, task.held() - me.task(db, id).held())
  db.tasks.put(me.key(id), Private(me.project_id(), task))
}

// Hours below zero refill it. The store makes one change at a time, so of two grants that are sent
// together, the second finds what the first has left.
fn draw_on_reserve(edit db: State, me: Teammate, hours: Hours) {
  var project = me.project(db)
  if hours > project.reserve {
    fail calls.invalid(
      "That takes {in_hours(hours)}, and the reserve has {in_hours(project.reserve)}."
    )
  }

  project.reserve -= hours
  db.put_project(me.project_id(), project)
}
