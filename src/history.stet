// What has happened to a task.
import server/backend { User }
import ../share/hours { Hours }
import ../share/lists { task_rows_at_a_time }
import ./access
import ./account
import ./event { Happening }
import ./state { State }

pub data Line {
  key id: Text,
  person: Text,
  at: Moment,
  what: Happening,
  whose_time: Text,
  reserve_change: Hours,
}

// Names the worker whose time was corrected, and is empty for any other step.
pub fn whose_time(db: State, what: Happening) -> Text {
  if what is :corrected(correction) { account.name_of(db, correction.worker_id) } else { "" }
}

// Gives the newest first.
export query of_task(
  user: User,
  db: State,
  project_id: Text,
  task_id: Text,
  at_most: Size = task_rows_at_a_time,
) -> List<Line> {
  events = access.teammate(db, user, project_id).latest_events(db, task_id, at_most)
  events.map(((id, event)) => Line {
    id,
    person: account.name_of(db, event.person_id),
    at: event.at,
    what: event.what,
    whose_time: whose_time(db, event.what),
    reserve_change: -event.draw,
  })
}
