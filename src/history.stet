// What has happened to a task.
import server/backend { User }
import ../share/hours { Hours }
import ./access
import ./account
import ./event { Happening }
import ./state { State }

pub data Line { key id: Text, person: Text, at: Moment, what: Happening, reserve_change: Hours }

// Gives the newest first.
export query of_task(user: User, db: State, project_id: Text, task_id: Text) -> List<Line> {
  events = access.teammate(db, user, project_id).events(db)
  events.filter(((_, event)) => event.task_id == task_id).reversed().map(((id, event)) => Line {
    id,
    person: account.name_of(db, event.person_id),
    at: event.at,
    what: event.what,
    reserve_change: -event.draw,
  })
}
