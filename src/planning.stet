// Dividing a project's hours among tasks, and deciding who does each.
import calls { Edit }
import server/backend { Tx, User }
import ../share/card { Plan }
import ./access { Teammate }
import ./ledger
import ./project { Details }
import ./state { State }
import ./task { Task }

pub fn plan_of(db: State, me: Teammate, task: Task) -> Plan {
  Details { title, description } = task.details
  Plan { title, description, hours: task.planned, worker_id: me.worker_of(db, task) }
}

// Returns the task's id.
export mutation add_task(
  user: User,
  edit db: State,
  edit tx: Tx,
  project_id: Text,
  plan: Plan,
) -> Text {
  me = access.teammate(db, user, project_id)
  me.permit(db, :plan)
  Plan { title, description, hours, worker_id } = plan
  if worker_id is some(worker) { me.check_on_team(db, worker) }

  id = tx.new_id()
  task = Task { details: Details { title, description }, worker_id, planned: hours, ceiling: hours }
  ledger.add(edit db, edit tx, me, id, task)
  id
}

export mutation edit_task(
  user: User,
  edit db: State,
  edit tx: Tx,
  project_id: Text,
  id: Text,
  change: Edit<Plan>,
) -> Plan {
  me = access.teammate(db, user, project_id)
  var task = me.task_to_decide(db, id, :plan)
  task.check_open()
  plan = change.over(plan_of(db, me, task))
  if plan.worker_id is some(worker) { me.check_on_team(db, worker) }

  task.details = Details { title: plan.title, description: plan.description }

  // A plan shows nobody in place of a worker who is off the team, so that's no choice of the
  // lead's.
  if plan.worker_id != me.worker_of(db, task) { task.worker_id = plan.worker_id }
  if plan.hours == task.planned {
    ledger.save(edit db, me, id, task)
  } else {
    task.replan(plan.hours)
    ledger.record(edit db, edit tx, me, id, task, :replanned(plan.hours))
  }

  plan
}

export mutation take_task(user: User, edit db: State, project_id: Text, id: Text) {
  me = access.teammate(db, user, project_id)
  var task = me.task(db, id)
  task.check_open()
  if me.worker_of(db, task) is not none { fail calls.invalid("Someone already has that task.") }

  task.worker_id = me.id
  ledger.save(edit db, me, id, task)
}
