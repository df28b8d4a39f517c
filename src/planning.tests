import server/scenarios
import ./crew { Crew, refusal }
import ./main { play }
import ./team

with scenarios

test "a task's hours come out of the reserve, which can be emptied but not overdrawn" {
  play(() => {
    crew = Crew()
    _ = crew.add("Design", 60.5)
    expect crew.figures() == "0 h spent, 60.5 h allotted, 39.5 h in reserve"
    expect refusal(crew.ann, Server.planning.add_task(crew.id, Plan {
      title: "Build",
      hours: 39.51,
    })) == "That takes 39.51 h, and the reserve has 39.5 h."

    _ = crew.add("Build", 39.5)
    expect crew.figures() == "0 h spent, 100 h allotted, 0 h in reserve"
  })
}

test "only the lead plans, and can move a ceiling either way before work begins" {
  play(() => {
    crew = Crew()
    id = crew.add("Design", 60.0)
    plan = crew.card(id).plan
    smaller = Plan { ..plan, hours: 6.0 }
    shrinking = Server.planning.edit_task(crew.id, id, Edit.of(plan, smaller))
    only_lead = "Only the lead can add or edit a task."
    expect refusal(crew.bo, shrinking) == only_lead
    expect refusal(crew.bo, Server.planning.add_task(crew.id, smaller)) == only_lead

    _ = crew.ann.send(shrinking)
    expect crew.figures() == "0 h spent, 6 h allotted, 94 h in reserve"
    too_large = Edit.of(smaller, Plan { ..plan, hours: 101.0 })
    expect refusal(crew.ann, Server.planning.edit_task(crew.id, id, too_large))
      == "That takes 95 h, and the reserve has 94 h."
  })
}

test "a task can't be taken from its worker until they've left the team" {
  play(() => {
    crew = Crew()
    id = crew.add("Design", 10.0)
    bos_plan = crew.card(id).plan
    taking = Server.planning.take_task(crew.id, id)
    expect refusal(crew.cy, taking) == "Someone already has that task."

    crew.ann.send(Server.team.remove(crew.id, crew.id_of("bo")))
    expect crew.card(id).worker is none
    expect refusal(crew.ann, Server.planning.add_task(crew.id, bos_plan))
      == "They aren't on the team."
    crew.cy.send(taking)
    expect crew.card(id).worker == "cy"
  })
}
