// Scenes run the real main on a simulated network, disk and clock.
import test_tabs { css }
import server/scenarios { TestClient }
import ../share/card { Plan }
import ./account { joined, joined_at, sign_in_by_form }
import ./crew { Crew, add_to_team, address_of, today }
import ./decisions
import ./planning
import ./project { Details }
import ./projects
import ./team
import ./work { NewRequest }

// These add an admin, and send mail to a relay whose calls a scene can read.
pub fn usual_settings() -> List<Text> {
  [
    "ADMIN_EMAIL=admin@example.com",
    "ADMIN_PASSWORD=a-password",
    "SMTP={scenarios.mail_relay_address("smtp")}",
    "MAIL_FROM=app@example.com",
    "SITE_URL=https://app.example",
  ]
}

// Starts the server and runs a scene.
pub fn play(scene: fn()) {
  scenarios.run(main, settings: usual_settings().map(it => it[..]), scene)
}

// ## Rows that someone else can pile up on the lead
// slow/floods.py does this at full size, where it also shows that the server doesn't read them all.

type Pile = requests | entries | invitations | own_tasks | asking_tasks

// Returns a task on which Bo can add to the pile.
fn Pile.prepare(self, crew: Crew) -> Text {
  task_id = crew.add("Design", 1.0)
  if self is :requests { crew.bo.send(crew.logging(task_id, 1.0)) }
  task_id
}

fn Pile.add(self, crew: Crew, task_id: Str, stranger: TestClient, text: Str) {
  match self {
    :requests => {
      crew.bo.send(Server.decisions.ask(crew.id, task_id, 1.0, text))
      crew.bo.send(crew.withdrawing(task_id))
    }
    :entries => crew.bo.send(Server.work.log_time(crew.id, task_id, 0.01, today, text))
    :own_tasks => _ = crew.add(text, 0.01, worker: "ann")
    :asking_tasks => _ = crew.add_asking(text, 0.01)
    :invitations => {
      project_id = stranger.send(Server.projects.start(Details { title: text }, 1.0))
      stranger.send(Server.team.invite(project_id, address_of("ann")))
    }
  }
}

test "what the home screen is sent stops growing, whatever is piled up" with scenarios, test_tabs {
  set_time_limit(2m)
  play(() => {
    (crew, stranger) = (Crew(), joined("mal"))
    pile = Pile.all[each(0..Pile.all.size)]
    task_id = pile.prepare(crew)
    var rows_sent = List<Int>()
    for browser in ["earlier", "later"] {
      for _ in 0..30 { pile.add(crew, task_id, stranger, "A row") }
      ann = test_tabs.open_tab("/", browser: browser)
      sign_in_by_form(ann, "ann", "a-password")
      expect ann.is_visible("Your projects")
      rows_sent.push(ann.received_text().split_text("A row").size)
      ann.close()
    }

    expect rows_sent[1] == rows_sent[0]
  })
}

// This leaves out the timesheet and the board, which are meant to have every entry and every task.
test "the lead's screens are sent only the newest rows of a pile" with scenarios, test_tabs {
  set_time_limit(2m)
  play(() => {
    (crew, stranger) = (Crew(), joined("mal"))
    pile = each(Pile.requests, Pile.entries, Pile.invitations)
    task_id = pile.prepare(crew)
    for i in 0..60 {
      pile.add(crew, task_id, stranger, if i < 30 { "An older row" } else { "A newer row" })
    }

    ann = crew.ann.open_tab("/")
    for section in ["board", "board/{task_id}", "reserve", "team"] {
      ann.visit("/projects/{crew.id}/{section}")
    }

    expect ann.received_text().contains("A newer row")
    expect not ann.received_text().contains("An older row")
  })
}

// ## Layout

test "the longest words that people can type stay inside a phone's window"
    with scenarios, test_tabs {
  set_time_limit(3m)
  play(() => {
    (name, title, note) = ("w".repeat(60), "W".repeat(100), "W".repeat(1000))
    (lead, invitee, namesake) =
      (joined(name), joined("di"), joined_at("{"n".repeat(60)}@example.com", name))
    id = lead.send(Server.projects.start(Details { title, description: note }, 1_000_000.0))
    crew = Crew { id, ann: lead, bo: lead, cy: lead }
    for address in ["di", "m".repeat(60)] { lead.send(Server.team.invite(id, address_of(address))) }
    plan = Plan { title, description: note, hours: 10.0, worker_id: crew.id_of(name) }
    task_id = lead.send(Server.planning.add_task(id, plan))
    add_to_team(lead, id, namesake, "n".repeat(60))
    asking = Server.decisions.ask(id, task_id, 1.0, note)
    lead.send(Server.work.log_time(id, task_id, 10.0, today, note))
    lead.send(asking)
    lead.send(crew.granting(task_id, 1.0))
    lead.send(crew.lowering(task_id, 9.0))
    more = NewRequest { hours: 999_999.99, left_to_do: note }
    lead.send(
      Server.work.log_past_ceiling(id, task_id, crew.offer(task_id), 999_999.99, today, note, more)
    )
    lead.send(Server.decisions.grant(id, crew.question(task_id), 0.01, reason: note))
    lead.send(asking)
    lead.send(Server.decisions.grant(id, crew.question(task_id), 1.0, reason: note))
    other_id = lead.send(Server.planning.add_task(id, plan))
    lead.send(
      Server.work.log_past_ceiling(
        id,
        other_id,
        crew.offer(other_id),
        999_999.99,
        today,
        note,
        more,
      )
    )

    var screens: List<(TestClient, Text)> = [(invitee, "/"), (copy lead, "/")]
    for section in [
      "board",
      "board/{task_id}",
      "board/{other_id}",
      "reserve",
      "timesheet",
      "team",
    ] {
      screens.push((copy lead, "/projects/{id}/{section}"))
    }

    for (person, address) in screens {
      tab = person.open_tab(address)
      tab.resize(390, 800)
      expect (address, tab.overflows_horizontally(css("html, dialog, .card, .members small")))
        == (address, false)
      tab.close()
    }

    for (section, button) in [
      ("team", css("button", text: "Make lead")),
      ("board/{task_id}", "Edit task"),
      ("board/{task_id}", "Lower 9 h"),
      ("board/{task_id}", "Take back 9 h"),
      ("board/{task_id}", "Ask for more ahead of the ceiling"),
      ("board/{other_id}", "Withdraw the request"),
      ("board/{other_id}", "Drop task"),
    ] {
      tab = crew.open(lead, section)
      tab.resize(390, 800)
      tab.click(button)
      expect (button, tab.overflows_horizontally(css("html, dialog"))) == (button, false)
      tab.close()
    }
  })
}
