// A task's history, and how much of it and of its entries a sheet shows.
import test_tabs { css }
import server/scenarios
import ./crew { Crew, today }
import ./decisions
import ./main { play }
import ./work

test "a task's history says who did what, and how each step moved the reserve"
    with scenarios, test_tabs {
  play(() => {
    crew = Crew()
    (id, _) = (crew.add("Design", 8.0), crew.add_asking("Build", 3.0))
    crew.edit_plan(id, plan => { plan.hours = 10.0 })
    crew.bo.send(crew.logging(id, 10.0))
    crew.bo.send(Server.decisions.ask(crew.id, id, 6.0, "The footer"))
    crew.ann.send(crew.granting(id, 4.0))
    crew.bo.send(crew.logging(id, 1.5))
    crew.bo.send(crew.logging(id, 2.0))
    crew.bo.send(crew.taking_back(id))
    crew.bo.send(crew.finishing(id))

    cy = crew.open(crew.cy, "board/{id}")
    expect cy.texts(css(".history p")) == [
      "bo finished it",
      "bo took back 2 h of logged time",
      "ann granted 4 h",
      "bo asked for 6 h",
      "ann changed the plan to 10 h",
      "ann planned 8 h",
    ]
    expect cy.texts(css(".history q")) == ["The footer"]
    expect cy.texts(css(".history .badge"))
      == ["Reserve +2.5 h", "Reserve −4 h", "Reserve −2 h", "Reserve −8 h"]
  })
}

test "a sheet begins with the latest 25 entries and lines, and has the rest on request"
    with scenarios, test_tabs {
  play(() => {
    crew = Crew()
    id = crew.add("Design", 10.0)
    for i in 0..27 {
      day = today.plus_days(-i) else panic("that's a date")
      crew.bo.send(Server.work.log_time(crew.id, id, 0.25, day, ""))
    }

    for _ in 0..13 {
      crew.ann.send(crew.dropping(id))
      crew.ann.send(crew.reopening(id))
    }

    bo = crew.open(crew.bo, "board/{id}")
    expect bo.texts(css(".entries small")).last() == "bo · Feb 5, 2027"
    expect bo.count(css(".history li")) == 25
    bo.type("Note", "Sketches")
    bo.click("Show earlier time")
    bo.click("Show earlier history")
    expect bo.texts(css(".entries small")).last() == "bo · Feb 3, 2027"
    expect bo.texts(css(".history p")).last() == "ann planned 10 h"
    expect not bo.screen().contains("Show earlier") and bo.value("Note") == "Sketches"

    // Typing that has been saved doesn't hold the sheet open.
    bo.type("Hours", "1")
    bo.click("Log time")
    bo.click("Close")
    expect bo.address() == "/projects/{crew.id}/board"
  })
}
