// Which tasks have drained or refilled a project's reserve, and how it got to where it is.
import server/backend { User }
import ../share/hours { Hours }
import ./access { Teammate }
import ./account
import ./budget { allotted_to, every_hour_is_counted, spent_on }
import ./event { Happening }
import ./history
import ./lookup { project_in, task_in }
import ./rules
import ./state { State }
import ./sums
import ./task { Task }

pub data Effect { key task_id: Text, title: Text, drained: Hours, refilled: Hours }

// One move of the reserve. `level` is what it had afterward.
pub data Move {
  key id: Text,
  at: Moment,
  person: Text,
  task_title: Text,
  what: Happening,
  whose_time: Text,
  change: Hours,
  level: Hours,
}

// `effects` begins with the largest drain, and `moves` with the oldest.
pub data Report { planned: Hours, effects: List<Effect>, moves: List<Move> }

// A rule of the store ties this to the grants in the task's history.
spec fn granted_to(task: Task) -> Int { task.ceiling.units - task.planned.units }

spec fn returned_by(task: Task) -> Int {
  if task.status is :finished | :dropped { task.ceiling.units - task.spent.units } else { 0 }
}

spec fn Effect.is_true_of(self, task: Task) -> Bool {
  @title == task.details.title
    and @drained.units == granted_to(task)
    and @refilled.units == returned_by(task)
}

fn effect_of(task_id: Str, task: Task) -> Effect {
  // The chart explains all of the difference between a task's plan and what it holds now.
  claim task.committed() == task.planned + result.drained - result.refilled
  claim result.drained >= 0.0 and result.refilled >= 0.0
  claim if task.status is :open | :asking(_) { result.refilled == 0.0 }
  claim result.task_id == task_id and result.is_true_of(task)

  Effect {
    task_id,
    title: task.details.title,
    drained: task.ceiling - task.planned,
    refilled: if task.is_closed() { task.ceiling - task.spent } else { 0.0 },
  }
}

spec fn net_of(effect: Effect) -> Int { effect.refilled.units - effect.drained.units }

fn effects_of(tasks: [(Text, Task)]) -> List<Effect> {
  claim every effect in result {
    any (id, task) in tasks { effect.task_id == id and effect.is_true_of(task) }
  }

  claim every (id, task) in tasks {
    granted_to(task) + returned_by(task) == 0 or any effect in result { effect.task_id == id }
  }

  claim result.sum(net_of) == tasks.sum(row => returned_by(row.1) - granted_to(row.1))

  var effects = tasks.map(((id, task)) => effect_of(id, task))
  effects.retain(it => it.drained > 0.0 or it.refilled > 0.0)
  effects.sort_by(it => it.refilled - it.drained)
  effects
}

fn moves_of(db: State, me: Teammate) -> List<Move> {
  claim if succeeds { project_in(db, me.project_id()) is not none }

  var moves = List<Move>(), level: Hours = me.project(db).total
  for (id, event) in me.moves(db) {
    level -= event.draw
    moves.push(Move {
      id,
      at: event.at,
      person: account.name_of(db, event.person_id),
      task_title: me.task(db, event.task_id).details.title,
      what: event.what,
      whose_time: history.whose_time(db, event),
      change: -event.draw,
      level,
    })
  }

  moves
}

export query report(user: User, db: State, project_id: Text) -> Report {
  // Each bar of the chart is true of its task, and no task that drained or refilled is left out.
  claim if succeeds {
    every effect in result.effects {
      task_in(db, project_id, effect.task_id) is some(task) and effect.is_true_of(task)
    }
  }

  claim if succeeds {
    every id: Text {
      if task_in(db, project_id, id) is some(task) and granted_to(task) + returned_by(task) > 0 {
        any effect in result.effects { effect.task_id == id }
      }
    }
  }

  // The plans and the bars together lead from the project's total to its reserve.
  claim if succeeds and rules.is_valid(db) {
    project_in(db, project_id) is some(saved)
      and saved.total.units - result.planned.units + result.effects.sum(net_of)
        == saved.reserve.units
  }

  me = access.teammate(db, user, project_id)
  tasks = me.tasks(db)
  proof if rules.is_valid(db) {
    every_hour_is_counted(db, project_id)
    sums.list_has_the_total(tasks, db.tasks.contents(), project_id, spent_on)
    sums.list_has_the_total(tasks, db.tasks.contents(), project_id, allotted_to)
  }

  planned = Hours.units(tasks.sum(((_, task)) => task.planned.units))
  Report { planned, effects: effects_of(tasks), moves: moves_of(db, me) }
}
