// Whatever people type stays inside the window. These need Chromium.
import test_tabs { css }
import server/scenarios { TestClient }
import ../share/card { Plan }
import ./account { joined, joined_at }
import ./crew { Crew, add_to_team, address_of, today }
import ./decisions
import ./main { play }
import ./planning
import ./project { Details }
import ./projects
import ./team
import ./work { NewRequest }

with scenarios, test_tabs

test "the longest words that people can type stay inside a phone's window" {
  set_time_limit(3m)
  play(() => {
    (name, title, note) = ("w".repeat(60), "W".repeat(100), "W".repeat(1000))
    (lead, invitee, namesake) =
      (joined(name), joined("di"), joined_at("{"n".repeat(60)}@example.com", name))
    id = lead.send(Server.projects.start(Details { title, description: note }, 1_000_000.0))
    crew = Crew { id, ann: lead, bo: lead, cy: lead }
    for address in ["di", "m".repeat(60)] { lead.send(Server.team.invite(id, address_of(address))) }
    plan = Plan { title, description: note, hours: 10.0, worker_id: crew.id_of(name) }
    task_id = lead.send(Server.planning.add_task(id, plan))
    add_to_team(lead, id, namesake, "n".repeat(60))
    asking = Server.decisions.ask(id, task_id, 1.0, note)
    lead.send(Server.work.log_time(id, task_id, 10.0, today, note))
    lead.send(asking)
    lead.send(crew.granting(task_id, 1.0))
    lead.send(crew.lowering(task_id, 9.0))
    more = NewRequest { hours: 999_999.99, left_to_do: note }
    lead.send(
      Server.work.log_past_ceiling(id, task_id, crew.offer(task_id), 999_999.99, today, note, more)
    )
    lead.send(Server.decisions.grant(id, crew.question(task_id), 0.01, reason: note))
    lead.send(asking)
    lead.send(Server.decisions.grant(id, crew.question(task_id), 1.0, reason: note))
    other_id = lead.send(Server.planning.add_task(id, plan))
    lead.send(
      Server.work.log_past_ceiling(
        id,
        other_id,
        crew.offer(other_id),
        999_999.99,
        today,
        note,
        more,
      )
    )

    var screens: List<(TestClient, Text)> = [(invitee, "/"), (copy lead, "/")]
    for section in [
      "board",
      "board/{task_id}",
      "board/{other_id}",
      "reserve",
      "timesheet",
      "team",
    ] {
      screens.push((copy lead, "/projects/{id}/{section}"))
    }

    for (person, address) in screens {
      tab = person.open_tab(address)
      tab.resize(390, 800)
      expect (address, tab.overflows_horizontally(css("html, dialog, .card, .members small")))
        == (address, false)
      tab.close()
    }

    for (section, button) in [
      ("team", css("button", text: "Make lead")),
      ("board/{task_id}", "Edit task"),
      ("board/{task_id}", "Lower 9 h"),
      ("board/{task_id}", "Take back 9 h"),
      ("board/{task_id}", "Ask for more ahead of the ceiling"),
      ("board/{other_id}", "Withdraw the request"),
      ("board/{other_id}", "Drop task"),
    ] {
      tab = crew.open(lead, section)
      tab.resize(390, 800)
      tab.click(button)
      expect (button, tab.overflows_horizontally(css("html, dialog"))) == (button, false)
      tab.close()
    }
  })
}

test "an invitation with one long word for a title stays inside the window" {
  play(() => {
    (ann, di) = (joined("ann"), joined("di"))
    id = ann.send(Server.projects.start(Details { title: "W".repeat(100) }, 1.0))
    ann.send(Server.team.invite(id, address_of("di")))
    expect not di.open_tab("/").overflows_horizontally(css("html"))
  })
}
