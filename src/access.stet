// Who may see and do what. Queries and mutations get their rows from these functions, and don't
// test the user themselves.
import calls
import server/backend { User }
import server/private_rows { Reader }
import ./project { Project }
import ./state { State }

// Someone who is on a project's team. Only this module can make one, so no export skips the check.
pub check Teammate { reader: Reader, pub readonly id: Text }

const no_such_project = "There's no such project, or you aren't on its team."

pub fn teammate(db: State, user: User, project_id: Str) -> Teammate {
  claim succeeds == db.seats.has((project_id, user.id))
  claim if succeeds { result.reader.owner == project_id and result.id == user.id }

  if not db.seats.has((project_id, user.id)) { fail calls.not_found(no_such_project) }
  Teammate { reader: private_rows.read_as(project_id), id: user.id }
}

pub fn project_ids(db: State, user: User) -> List<Text> {
  db.seats.all_with_key(it => it.person, user.id).keys().map(key => key.0)
}

pub fn Teammate.project_id(self) -> Str { @reader.owner }

pub fn Teammate.project(self, db: State) -> Project {
  stored = db.projects.get(@project_id()) else fail calls.not_found(no_such_project)
  stored.read(@reader) else fail calls.not_found(no_such_project)
}
