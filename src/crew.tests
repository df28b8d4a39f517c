// The people and the project that most scenes begin with.
import calls { ExportCall }
import email { Email }
import test_tabs { BrowserTab }
import server/scenarios { TestClient }
import ./account { joined }
import ./project { Details }
import ./projects
import ./team

// Ann leads, and Bo and Cy work. `id` is the project's.
pub data Crew { id: Text, ann: TestClient, bo: TestClient, cy: TestClient }

// Starts a project of 100 hours.
pub fn Crew.new() -> Crew {
  (ann, bo, cy) = (joined("ann"), joined("bo"), joined("cy"))
  id = ann.send(Server.projects.start(Details { title: "Museum site" }, 100.0))
  add_to_team(ann, id, bo, "bo")
  add_to_team(ann, id, cy, "cy")
  Crew { id, ann, bo, cy }
}

pub fn address_of(name: Str) -> Email { Email.read("{name}@example.com") else panic("a bad name") }

pub fn add_to_team(lead: TestClient, project_id: Str, person: TestClient, name: Str) {
  lead.send(Server.team.invite(project_id, address_of(name)))
  person.send(Server.team.accept(project_id))
}

pub fn Crew.id_of(self, name: Str) -> Text {
  members = @ann.send(Server.team.list(@id)).members
  copy (members.first_where(it => it.name == name) else panic("not on the team")).id
}

pub fn Crew.open(self, person: TestClient, section: Str) -> BrowserTab {
  person.open_tab("/projects/{@id}/{section}")
}

// Returns what the server says in refusing a call, or "" if it's accepted.
pub fn refusal<T: Owned>(person: TestClient, call: ExportCall<T>) -> Text {
  _ = person.send(call) catch error { return error.message }
  ""
}
