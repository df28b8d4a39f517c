// Adding and editing a task, and who its worker is.
import test_tabs
import server/scenarios
import ./crew { Crew, add_to_team, refusal }
import ./main { play }
import ./board

with scenarios

test "a task's hours come out of the reserve, which can be emptied but not overdrawn" {
  play(() => {
    crew = Crew()
    _ = crew.add("Design", 60.5)
    expect crew.figures() == "0 h spent, 60.5 h allotted, 39.5 h in reserve"
    expect refusal(crew.ann, Server.planning.add_task(crew.id, Plan {
      title: "Build",
      hours: 39.51,
    })) == "That takes 39.51 h, and the reserve has 39.5 h."

    _ = crew.add("Build", 39.5)
    expect crew.figures() == "0 h spent, 100 h allotted, 0 h in reserve"
  })
}

test "only the lead plans, and can move a ceiling either way before work begins" {
  play(() => {
    crew = Crew()
    id = crew.add("Design", 60.0)
    shrinking = crew.editing(id, plan => { plan.hours = 6.0 })
    smaller = Plan { ..crew.card(id).plan, hours: 6.0 }
    only_lead = "Only the lead can add or edit a task."
    expect refusal(crew.bo, shrinking) == only_lead
    expect refusal(crew.bo, Server.planning.add_task(crew.id, smaller)) == only_lead

    _ = crew.ann.send(shrinking)
    expect crew.figures() == "0 h spent, 6 h allotted, 94 h in reserve"
    expect refusal(crew.ann, crew.editing(id, plan => { plan.hours = 101.0 }))
      == "That takes 95 h, and the reserve has 94 h."
  })
}

test "a task can't be taken from its worker until they've left the team" {
  play(() => {
    crew = Crew()
    id = crew.add("Design", 10.0)
    bos_plan = crew.card(id).plan
    taking = Server.planning.take_task(crew.id, id)
    expect refusal(crew.cy, taking) == "Someone already has that task."

    crew.ann.send(crew.removing("bo"))
    expect crew.card(id).worker is none
    expect refusal(crew.ann, Server.planning.add_task(crew.id, bos_plan))
      == "They aren't on the team."
    crew.cy.send(taking)
    expect crew.card(id).worker == "cy"
  })
}

test "no edit takes a task from a worker who is off the team, unless it goes to someone else"
    with test_tabs {
  play(() => {
    crew = Crew()
    (insulation, signage) = (crew.add_nearly_spent(), crew.add("Signage", 5.0))
    crew.bo.send(crew.removing("bo"))
    ann = crew.open(crew.ann, "board/{insulation}")
    ann.click("Edit task")
    ann.type("Title", "Loft")
    ann.click("Save")

    ann.visit("/projects/{crew.id}/board/{signage}")
    ann.click("Edit task")
    ann.type("Description", "For the foyer")
    ann.type("Ceiling in hours", "6")
    fate = each("left alone", "given to cy", "taken by cy")
    if fate == "given to cy" { ann.type("Worker", "cy") }
    ann.click("Save")
    if fate == "taken by cy" { crew.cy.send(Server.planning.take_task(crew.id, signage)) }

    add_to_team(crew.ann, crew.id, crew.bo, "bo")
    expect refusal(crew.bo, crew.logging(insulation, 1.0)) == ""
    cards = crew.ann.send(Server.board.cards(crew.id))
    expect cards.map(it => "{it.plan.title} {it.plan.hours} {it.worker else ""}")
      == ["Loft 10.00 bo", "Signage 6.00 {if fate == "left alone" { "bo" } else { "cy" }}"]
  })
}
