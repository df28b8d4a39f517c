// Which tasks have drained or refilled a project's reserve, and how it got to where it is.
import server/backend { User }
import ../share/hours { Hours }
import ./access { Teammate }
import ./account
import ./event { Happening }
import ./state { State }
import ./task { Task }

pub data Effect { key task_id: Text, title: Text, drained: Hours, refilled: Hours }

// One move of the reserve. `level` is what it had afterward.
pub data Move {
  key id: Text,
  at: Moment,
  person: Text,
  task_title: Text,
  what: Happening,
  change: Hours,
  level: Hours,
}

// `effects` begins with the largest drain, and `moves` with the oldest.
pub data Report { planned: Hours, effects: List<Effect>, moves: List<Move> }

fn effect_of(task_id: Str, task: Task) -> Effect {
  // The chart explains all of the difference between a task's plan and what it holds now.
  claim task.held() == task.planned + result.drained - result.refilled
  claim result.drained >= 0.0 and result.refilled >= 0.0
  claim if task.status is :open | :asking(_) { result.refilled == 0.0 }

  Effect {
    task_id,
    title: task.details.title,
    drained: task.ceiling - task.planned,
    refilled: if task.is_closed() { task.ceiling - task.spent } else { 0.0 },
  }
}

fn moves_of(db: State, me: Teammate) -> List<Move> {
  var moves = List<Move>(), level: Hours = me.project(db).total
  for (id, event) in me.events(db) {
    if event.draw == 0.0 { continue }
    level -= event.draw
    moves.push(Move {
      id,
      at: event.at,
      person: account.name_of(db, event.person_id),
      task_title: me.task(db, event.task_id).details.title,
      what: event.what,
      change: -event.draw,
      level,
    })
  }

  moves
}

export query report(user: User, db: State, project_id: Text) -> Report {
  me = access.teammate(db, user, project_id)
  tasks = me.tasks(db)
  var effects = tasks.map(((id, task)) => effect_of(id, task))
  effects.retain(it => it.drained > 0.0 or it.refilled > 0.0)
  effects.sort_by(it => it.refilled - it.drained)

  planned = Hours.units(tasks.sum(((_, task)) => task.planned.units))
  Report { planned, effects, moves: moves_of(db, me) }
}
