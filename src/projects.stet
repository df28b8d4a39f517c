// Starting a project, describing it, and listing one's own.
import calls { Edit }
import server/backend { Tx, User }
import ../share/hours { Amount, Hours }
import ./access { Teammate }
import ./account
import ./project { Details, Project }
import ./state { State }

pub data Budget { total: Hours, spent: Hours, allotted: Hours, reserve: Hours }
pub data Overview { key id: Text, details: Details, lead: Text, is_lead: Bool, budget: Budget }

fn overview_for(db: State, me: Teammate) -> Overview {
  Project { details, lead_id, total, reserve } = me.project(db)
  tasks = me.tasks(db)
  spent = tasks.sum(((_, task)) => task.spent)
  allotted = tasks.sum(((_, task)) => task.allotted())
  Overview {
    id: me.project_id(),
    details,
    lead: account.name_of(db, lead_id),
    is_lead: me.is_lead(db),
    budget: Budget { total, spent, allotted, reserve },
  }
}

// Gives the newest first.
export query mine(user: User, db: State) -> List<Overview> {
  access.project_ids(db, user).reversed().map(id => overview_for(db, access.teammate(db, user, id)))
}

export query one(user: User, db: State, project_id: Text) -> Overview {
  overview_for(db, access.teammate(db, user, project_id))
}

// Every hour begins in the reserve. Returns the project's id.
export mutation start(
  user: User,
  edit db: State,
  edit tx: Tx,
  details: Details,
  total: Amount,
) -> Text {
  id = tx.new_id()
  db.add_project(id, Project { details, lead_id: user.id, total, reserve: total })
  db.seats.insert((id, user.id), tx.now)
  id
}

export mutation describe(
  user: User,
  edit db: State,
  project_id: Text,
  change: Edit<Details>,
) -> Details {
  me = access.teammate(db, user, project_id)
  me.permit(db, :edit_project)
  saved = me.project(db)
  details = change.over(saved.details)
  db.put_project(project_id, Project { ..saved, details })
  details
}
