// What has happened to a task.
import server/backend { User }
import ../share/hours { Hours }
import ../share/lists { task_rows_at_a_time }
import ./access
import ./account
import ./event { Event, Happening, Settlement }
import ./state { State }

pub data Line {
  key id: Text,
  person: Text,
  is_mine: Bool,
  at: Moment,
  what: Happening,
  whose_time: Text,
  reason: Text,
  settled: Settlement?,
  is_unfunded: Bool,
  reserve_change: Hours,
}

// Names the worker whose time was corrected, held or settled, and is empty if nobody's was.
pub fn whose_time(db: State, event: Event) -> Text {
  worker_id: Text? = match event.what {
    :corrected(correction) => correction.worker_id
    :held(held) => held.worker_id
    :asked(request) => request.held?.worker_id
    else => event.settled?.worker_id
  }

  account.name_of(db, worker_id else return "")
}

fn line_of(db: State, user: User, id: Str, event: Event) -> Line {
  Line {
    id,
    person: account.name_of(db, event.person_id),
    is_mine: event.person_id == user.id,
    at: event.at,
    what: event.what,
    whose_time: whose_time(db, event),
    reason: event.reason,
    settled: event.settled,
    is_unfunded: event.is_unfunded,
    reserve_change: -event.draw,
  }
}

// Gives the newest first.
export query of_task(
  user: User,
  db: State,
  project_id: Text,
  task_id: Text,
  at_most: Size = task_rows_at_a_time,
) -> List<Line> {
  events = access.teammate(db, user, project_id).latest_events(db, task_id, at_most)
  events.map(((id, event)) => line_of(db, user, id, event))
}

// Gives the lead's latest grant, decline or drop, unless a request has been made since.
export query latest_answer(user: User, db: State, project_id: Text, task_id: Text) -> Line? {
  (id, event) = try access.teammate(db, user, project_id).latest_exchange(db, task_id)
  if event.what is :asked(_) { none } else { line_of(db, user, id, event) }
}
