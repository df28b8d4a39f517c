// Starting a project, describing it, and listing one's own.
import calls { Edit }
import server/backend { Tx, User }
import ../share/hours { Amount, Hours }
import ./access { Teammate }
import ./account
import ./budget { Budget, TaskTotals, every_hour_is_counted, totals_of }
import ./project { Details, Project }
import ./rules
import ./state { State }

// `unfunded` hours are no part of the budget.
pub data Overview {
  key id: Text,
  details: Details,
  lead: Text,
  is_lead: Bool,
  budget: Budget,
  unfunded: Hours,
}

fn overview_for(db: State, me: Teammate) -> Overview {
  claim if succeeds and rules.is_valid(db) {
    result.id == me.project_id() and result.budget.is_right(db, result.id)
  }

  Project { details, lead_id, total, reserve } = me.project(db)
  TaskTotals { spent, allotted, unfunded } = totals_of(db, me)
  proof if rules.is_valid(db) { every_hour_is_counted(db, me.project_id()) }

  Overview {
    id: me.project_id(),
    details,
    lead: account.name_of(db, lead_id),
    is_lead: me.is_lead(db),
    budget: Budget { total, spent, allotted, reserve },
    unfunded,
  }
}

// Gives the newest first.
export query mine(user: User, db: State) -> List<Overview> {
  claim if succeeds {
    every shown in result { db.seats.has((shown.id, user.id)) }
  }

  claim if succeeds and rules.is_valid(db) {
    every shown in result { shown.budget.is_right(db, shown.id) }
  }

  access.project_ids(db, user).reversed().map(id => overview_for(db, access.teammate(db, user, id)))
}

export query one(user: User, db: State, project_id: Text) -> Overview {
  claim if succeeds and rules.is_valid(db) { result.budget.is_right(db, project_id) }

  overview_for(db, access.teammate(db, user, project_id))
}

// Every hour begins in the reserve. Returns the project's id.
export mutation start(
  user: User,
  edit db: State,
  edit tx: Tx,
  details: Details,
  total: Amount,
) -> Text {
  id = tx.new_id()
  db.add_project(id, Project { details, lead_id: user.id, total, reserve: total })
  db.seats.insert((id, user.id), tx.now)
  id
}

export mutation describe(
  user: User,
  edit db: State,
  project_id: Text,
  change: Edit<Details>,
) -> Details {
  me = access.teammate(db, user, project_id)
  me.permit(db, :edit_project)
  saved = me.project(db)
  details = change.over(saved.details)
  db.put_project(project_id, Project { ..saved, details })
  details
}
