// Rows that someone else can pile up on the lead. home.tests tries each pile on the home screen.
// slow/floods.py does this at full size, where it also shows that the server doesn't read them all.
import test_tabs
import server/scenarios { TestClient }
import ./account { joined }
import ./crew { Crew, address_of, today }
import ./decisions
import ./main { play }
import ./project { Details }
import ./projects
import ./team
import ./work

with scenarios, test_tabs

pub type Pile = requests | entries | invitations | own_tasks | asking_tasks

// Returns a task on which Bo can add to the pile.
pub fn Pile.prepare(self, crew: Crew) -> Text {
  task_id = crew.add("Design", 1.0)
  if self is :requests { crew.bo.send(crew.logging(task_id, 1.0)) }
  task_id
}

pub fn Pile.add(self, crew: Crew, task_id: Str, stranger: TestClient, text: Str) {
  match self {
    :requests => {
      crew.bo.send(Server.decisions.ask(crew.id, task_id, 1.0, text))
      crew.bo.send(crew.withdrawing(task_id))
    }
    :entries => crew.bo.send(Server.work.log_time(crew.id, task_id, 0.01, today, text))
    :own_tasks => _ = crew.add(text, 0.01, worker: "ann")
    :asking_tasks => _ = crew.add_asking(text, 0.01)
    :invitations => {
      project_id = stranger.send(Server.projects.start(Details { title: text }, 1.0))
      stranger.send(Server.team.invite(project_id, address_of("ann")))
    }
  }
}

// This leaves out the timesheet and the board, which are meant to have every entry and every task.
test "the lead's screens are sent only the newest rows of a pile" {
  set_time_limit(2m)
  play(() => {
    (crew, stranger) = (Crew(), joined("mal"))
    pile = each(Pile.requests, Pile.entries, Pile.invitations)
    task_id = pile.prepare(crew)
    for i in 0..60 {
      pile.add(crew, task_id, stranger, if i < 30 { "An older row" } else { "A newer row" })
    }

    ann = crew.ann.open_tab("/")
    for section in ["board", "board/{task_id}", "reserve", "team"] {
      ann.visit("/projects/{crew.id}/{section}")
    }

    expect ann.received_text().contains("A newer row")
    expect not ann.received_text().contains("An older row")
  })
}
