// For proofs alone. Each of these gives a project's row as it's saved, whoever is asking, and none
// if there's no such row or it's another project's.
import server/private_rows { Private }
import ./entry { Entry }
import ./event { Event }
import ./project { Project }
import ./state { State }
import ./task { Task }

pub spec fn contents<T: Copy>(stored: Private<T>?, project_id: Str) -> T? {
  (try stored).read(private_rows.read_as(project_id))
}

pub spec fn project_in(db: State, id: Str) -> Project? { contents(db.projects.row(id), id) }

pub spec fn task_in(db: State, project_id: Str, id: Str) -> Task? {
  contents(db.tasks.row((project_id, id)), project_id)
}

pub spec fn entry_in(db: State, project_id: Str, id: Str) -> Entry? {
  contents(db.entries.row((project_id, id)), project_id)
}

pub spec fn event_in(db: State, project_id: Str, id: Str) -> Event? {
  contents(db.events.row((project_id, id)), project_id)
}
