// A project's tasks, as the page shows them.
import server/backend { User }
import ../share/card { Card, Question, Stage, Standing }
import ../share/lists { home_tasks_per_project }
import ./access { Teammate }
import ./account
import ./planning { plan_of }
import ./state { State }
import ./task { Task }

fn stage_of(task: Task) -> Stage {
  match task.status {
    :open if not task.has_begun() => :to_do
    :open | :asking(_) if task.spent < task.ceiling => :in_progress
    :open => :stopped
    :asking(_) => :asking
    :finished => :finished
    :dropped => :dropped
  }
}

pub fn standing_of(id: Str, task: Task) -> Standing {
  Standing {
    id,
    stage: stage_of(task),
    spent: task.spent,
    ceiling: task.ceiling,
    request: task.request(),
    revision: task.revision,
  }
}

pub fn question_of(id: Str, task: Task) -> Question {
  Question { id, request: task.request(), revision: task.revision }
}

fn card_of(db: State, me: Teammate, id: Str, task: Task) -> Card {
  worker_id = me.worker_of(db, task)
  Card {
    id,
    project_id: me.project_id(),
    plan: plan_of(db, me, task),
    standing: standing_of(id, task),
    allotted: task.allotted(),
    unfunded: task.unfunded,
    worker: worker_id.map(it => account.name_of(db, it)),
    asker: task.request().map(it => account.name_of(db, it.asker_id)),
    whose_held_time: task.held().map(it => account.name_of(db, it.worker_id)),
    is_mine: worker_id == me.id,
    is_my_request: task.request()?.asker_id == me.id,
    may_take: worker_id is none and not task.is_closed(),
    may_work: me.may_work_on(db, task),
  }
}

// Gives the oldest first.
export query cards(user: User, db: State, project_id: Text) -> List<Card> {
  me = access.teammate(db, user, project_id)
  me.tasks(db).map(((id, task)) => card_of(db, me, id, task))
}

export query card(user: User, db: State, project_id: Text, id: Text) -> Card {
  me = access.teammate(db, user, project_id)
  card_of(db, me, id, me.task(db, id))
}

// How many of a project's tasks a list leaves out.
pub data More { key project_id: Text, count: Int }

// What's waiting for someone, in all of their projects. `requests` are those that they can answer.
pub data Desk {
  requests: List<Card> = [],
  own_tasks: List<Card> = [],
  more_requests: List<More> = [],
  more_own_tasks: List<More> = [],
}

spec fn Desk.is_from_teams_of(self, user: User, db: State) -> Bool {
  (every shown in @requests { db.seats.has((shown.project_id, user.id)) })
    and (every shown in @own_tasks { db.seats.has((shown.project_id, user.id)) })
    and (every shown in @more_requests { db.seats.has((shown.project_id, user.id)) })
    and every shown in @more_own_tasks { db.seats.has((shown.project_id, user.id)) }
}

export query desk(user: User, db: State) -> Desk {
  claim if succeeds { result.is_from_teams_of(user, db) }

  var found = Desk {}
  for project_id in access.project_ids(db, user) {
    invariant found.is_from_teams_of(user, db)

    me = access.teammate(db, user, project_id)
    requests = me.requests_to_answer(db, home_tasks_per_project)
    found.requests += requests.tasks.map(((id, task)) => card_of(db, me, id, task))
    if requests.more > 0 {
      found.more_requests.push(More { project_id, count: requests.more })
    }

    own = me.own_open_tasks(db, home_tasks_per_project)
    found.own_tasks += own.tasks.map(((id, task)) => card_of(db, me, id, task))
    if own.more > 0 {
      found.more_own_tasks.push(More { project_id, count: own.more })
    }
  }

  found
}
