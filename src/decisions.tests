import server/scenarios
import ./crew { Crew, refusal }
import ./main { play }
import ./work

with scenarios

pub const has_changed =
  "This task has changed since you saw it. Have another look before you decide."

test "an overrun is paid from the reserve, which an early finish has refilled" {
  play(() => {
    crew = Crew()
    (design, build) = (crew.add("Design", 60.0), crew.add_asking("Build", 38.0, asks_for: 9.0))
    expect refusal(crew.ann, crew.granting(build, 9.0))
      == "That takes 9 h, and the reserve has 2 h."

    crew.bo.send(crew.logging(design, 45.5))
    crew.bo.send(Server.decisions.finish(crew.id, crew.seen(design)))
    expect crew.figures() == "83.5 h spent, 0 h allotted, 16.5 h in reserve"
    crew.ann.send(crew.granting(build, 6.0))
    crew.bo.send(crew.logging(build, 1.0))
    expect crew.figures() == "84.5 h spent, 5 h allotted, 10.5 h in reserve"
    crew.ann.send(crew.dropping(build))
    expect crew.figures() == "84.5 h spent, 0 h allotted, 15.5 h in reserve"
  })
}

test "a request is made at the ceiling, once, by the task's worker" {
  play(() => {
    crew = Crew()
    id = crew.add("Design", 10.0)
    asking = Server.decisions.ask(crew.id, id, 3.0, "The footer")
    crew.bo.send(crew.logging(id, 9.5))
    expect refusal(crew.bo, asking)
      == "There's still 0.5 h under the ceiling. Ask once that's used."
    crew.bo.send(crew.logging(id, 0.5))
    expect refusal(crew.ann, crew.granting(id, 3.0)) == "No request is waiting on that task."
    expect refusal(crew.cy, asking) == "That isn't your task."
    crew.bo.send(asking)
    expect refusal(crew.bo, asking) == "A request is already waiting on that task."

    taking_back =
      Server.work.take_back(crew.id, crew.bo.send(Server.work.entries(crew.id, id))[0].id)
    expect refusal(crew.bo, taking_back) == "Withdraw the request for more hours first."
    crew.bo.send(Server.decisions.withdraw(crew.id, crew.seen(id)))
    crew.bo.send(taking_back)
  })
}

test "only the lead grants, drops or reopens, and nobody closes another worker's task" {
  play(() => {
    crew = Crew()
    id = crew.add_asking("Design", 10.0)
    expect refusal(crew.bo, crew.granting(id, 1.0)) == "Only the lead can grant more time."
    expect refusal(crew.bo, crew.dropping(id)) == "Only the lead can drop a task."
    expect refusal(crew.cy, Server.decisions.withdraw(crew.id, crew.seen(id)))
      == "That isn't your task."
    expect refusal(crew.cy, Server.decisions.finish(crew.id, crew.seen(id)))
      == "That isn't your task."
    crew.bo.send(Server.decisions.finish(crew.id, crew.seen(id)))
    expect refusal(crew.bo, Server.decisions.reopen(crew.id, crew.seen(id)))
      == "Only the lead can reopen a task."
  })
}

test "a grant is refused if the request isn't the one that the lead read" {
  play(() => {
    crew = Crew()
    id = crew.add_asking("Design", 10.0)
    late_grant = crew.granting(id, 5.0)
    crew.bo.send(Server.decisions.withdraw(crew.id, crew.seen(id)))
    crew.bo.send(Server.decisions.ask(crew.id, id, 5.0, "Start over"))
    expect refusal(crew.ann, late_grant) == has_changed
  })
}

test "the largest grant that can be typed is refused in words" {
  play(() => {
    crew = Crew()
    id = crew.add_asking("Design", 10.0)
    expect refusal(crew.ann, crew.granting(id, 1_000_000.0)) == "That's more than the reserve has."
  })
}

test "a closed task returns its hours once, and is reopened only if the reserve still has them" {
  play(() => {
    crew = Crew()
    id = crew.add("Design", 10.0)
    crew.bo.send(crew.logging(id, 4.0))
    crew.ann.send(crew.dropping(id))
    entry_id = crew.bo.send(Server.work.entries(crew.id, id))[0].id
    for call in [
      crew.dropping(id),
      crew.logging(id, 1.0),
      Server.work.take_back(crew.id, entry_id),
      Server.decisions.finish(crew.id, crew.seen(id)),
      Server.decisions.ask(crew.id, id, 1.0, "More"),
    ] {
      expect [refusal(crew.ann, call), refusal(crew.bo, call)].has("That task has been dropped.")
    }

    expect crew.figures() == "4 h spent, 0 h allotted, 96 h in reserve"
    large = crew.add("Build", 91.0)
    reopening = Server.decisions.reopen(crew.id, crew.seen(id))
    expect refusal(crew.ann, reopening) == "That takes 6 h, and the reserve has 5 h."
    crew.ann.send(crew.dropping(large))
    crew.ann.send(reopening)
    expect crew.figures() == "4 h spent, 6 h allotted, 90 h in reserve"
  })
}
