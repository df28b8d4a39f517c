// Starting a project, describing it, and listing one's own.
import calls { Edit }
import server/backend { Tx, User }
import ../share/hours { Amount, Hours }
import ./access { TaskTotals, Teammate }
import ./account
import ./lookup { project_in }
import ./project { Details, Project }
import ./rules
import ./state { State }
import ./sums
import ./task { Task }

pub data Budget { total: Hours, spent: Hours, allotted: Hours, reserve: Hours }

// `unfunded` hours are no part of the budget.
pub data Overview {
  key id: Text,
  details: Details,
  lead: Text,
  is_lead: Bool,
  budget: Budget,
  unfunded: Hours,
}

// The four figures add up, and each is what's saved for this project, or a sum over all its tasks.
spec fn Budget.is_right(self, db: State, project_id: Str) -> Bool {
  @spent + @allotted + @reserve == @total
    and project_in(db, project_id) is some(saved)
    and @total == saved.total
    and @reserve == saved.reserve
    and @spent.units == sums.total(db.tasks, project_id, spent_on)
    and @allotted.units == sums.total(db.tasks, project_id, allotted_to)
}

pub spec fn spent_on(task: Task) -> Int { task.spent.units }

pub spec fn allotted_to(task: Task) -> Int {
  if task.status is :finished | :dropped { 0 } else { task.ceiling.units - task.spent.units }
}

proof fn every_hour_is_counted(db: State, project_id: Str) {
  require rules.is_valid(db)
  claim if project_in(db, project_id) is some(saved) {
    sums.total(db.tasks, project_id, spent_on) + sums.total(db.tasks, project_id, allotted_to)
      == saved.total.units - saved.reserve.units
  }

  prove rules.unaccounted(db, project_id) == 0
  prove sums.total(db.tasks, project_id, spent_on) + sums.total(db.tasks, project_id, allotted_to)
    == db.tasks.sum(row => if row.owner == project_id { rules.spent_and_allotted(row) } else { 0 })
}

fn overview_for(db: State, me: Teammate) -> Overview {
  claim if succeeds and rules.is_valid(db) {
    result.id == me.project_id() and result.budget.is_right(db, result.id)
  }

  Project { details, lead_id, total, reserve } = me.project(db)
  TaskTotals { spent, allotted, unfunded } = me.totals(db)
  proof if rules.is_valid(db) { every_hour_is_counted(db, me.project_id()) }

  Overview {
    id: me.project_id(),
    details,
    lead: account.name_of(db, lead_id),
    is_lead: me.is_lead(db),
    budget: Budget { total, spent, allotted, reserve },
    unfunded,
  }
}

// Gives the newest first.
export query mine(user: User, db: State) -> List<Overview> {
  claim if succeeds {
    every shown in result { db.seats.has((shown.id, user.id)) }
  }

  claim if succeeds and rules.is_valid(db) {
    every shown in result { shown.budget.is_right(db, shown.id) }
  }

  access.project_ids(db, user).reversed().map(id => overview_for(db, access.teammate(db, user, id)))
}

export query one(user: User, db: State, project_id: Text) -> Overview {
  claim if succeeds and rules.is_valid(db) { result.budget.is_right(db, project_id) }

  overview_for(db, access.teammate(db, user, project_id))
}

// Every hour begins in the reserve. Returns the project's id.
export mutation start(
  user: User,
  edit db: State,
  edit tx: Tx,
  details: Details,
  total: Amount,
) -> Text {
  id = tx.new_id()
  db.add_project(id, Project { details, lead_id: user.id, total, reserve: total })
  db.seats.insert((id, user.id), tx.now)
  id
}

export mutation describe(
  user: User,
  edit db: State,
  project_id: Text,
  change: Edit<Details>,
) -> Details {
  me = access.teammate(db, user, project_id)
  me.permit(db, :edit_project)
  saved = me.project(db)
  details = change.over(saved.details)
  db.put_project(project_id, Project { ..saved, details })
  details
}
