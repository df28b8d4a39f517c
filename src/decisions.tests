// Asking, granting, withdrawing, finishing, dropping and reopening. answers.tests has declining.
import test_tabs { css }
import server/scenarios { becomes_true, wait }
import ./crew { Crew, refusal, sizes, task_has_changed }
import ./main { play }

with scenarios

test "an overrun is paid from the reserve, which an early finish has refilled" {
  play(() => {
    crew = Crew()
    (design, build) = (crew.add("Design", 60.0), crew.add_asking("Build", 38.0, asks_for: 9.0))
    expect refusal(crew.ann, crew.granting(build, 9.0))
      == "That takes 9 h, and the reserve has 2 h."

    crew.bo.send(crew.logging(design, 45.5))
    crew.bo.send(crew.finishing(design))
    expect crew.figures() == "83.5 h spent, 0 h allotted, 16.5 h in reserve"
    crew.ann.send(crew.granting(build, 6.0))
    crew.bo.send(crew.logging(build, 1.0))
    expect crew.figures() == "84.5 h spent, 5 h allotted, 10.5 h in reserve"
    crew.ann.send(crew.dropping(build))
    expect crew.figures() == "84.5 h spent, 0 h allotted, 15.5 h in reserve"
  })
}

test "a request is made once time is logged, one at a time, by the task's worker" {
  play(() => {
    crew = Crew()
    id = crew.add("Design", 10.0)
    asking = Server.decisions.ask(crew.id, id, 3.0, "The footer")
    expect refusal(crew.bo, asking) == "Log some time on this task before you ask for more."
    crew.bo.send(crew.logging(id, each(0.01, 10.0)))
    expect refusal(crew.ann, crew.granting(id, 3.0)) == "No request is waiting on that task."
    expect refusal(crew.cy, asking) == "That isn't your task."
    crew.bo.send(asking)
    expect refusal(crew.bo, asking) == "A request is already waiting on that task."

    taking_back = crew.taking_back(id)
    expect refusal(crew.bo, taking_back)
      == "Nothing can be lowered or taken back while a request waits."
    crew.bo.send(crew.withdrawing(id))
    crew.bo.send(taking_back)
  })
}

test "only the lead grants, drops or reopens, and nobody closes another worker's task" {
  play(() => {
    crew = Crew()
    id = crew.add_asking("Design", 10.0)
    expect refusal(crew.bo, crew.granting(id, 1.0)) == "Only the lead can grant more time."
    expect refusal(crew.bo, crew.dropping(id)) == "Only the lead can drop a task."
    expect refusal(crew.cy, crew.withdrawing(id)) == "That isn't your task."
    expect refusal(crew.cy, crew.finishing(id)) == "That isn't your task."
    crew.bo.send(crew.finishing(id))
    expect refusal(crew.bo, crew.reopening(id)) == "Only the lead can reopen a task."
  })
}

test "a grant is refused if the request isn't the one that the lead read" {
  play(() => {
    crew = Crew()
    id = crew.add_asking("Design", 10.0)
    late_grant = crew.granting(id, 5.0)
    crew.bo.send(crew.withdrawing(id))
    crew.bo.send(Server.decisions.ask(crew.id, id, 5.0, "Start over"))
    expect refusal(crew.ann, late_grant) == task_has_changed
  })
}

test "a Finish that arrives late doesn't undo the lead's reopening" {
  play(() => {
    crew = Crew()
    id = crew.add("Design", 10.0)
    late_finish = crew.finishing(id)
    crew.bo.send(crew.finishing(id))
    crew.ann.send(crew.reopening(id))
    expect refusal(crew.bo, late_finish) == task_has_changed
  })
}

test "the largest grant that can be typed is refused in words" {
  play(() => {
    crew = Crew()
    id = crew.add_asking("Design", 10.0)
    expect refusal(crew.ann, crew.granting(id, 1_000_000.0)) == "That's more than the reserve has."
  })
}

test "a closed task returns its hours once, and is reopened only if the reserve still has them" {
  play(() => {
    crew = Crew()
    id = crew.add("Design", 10.0)
    crew.bo.send(crew.logging(id, 4.0))
    crew.ann.send(crew.dropping(id))
    for call in [
      crew.dropping(id),
      crew.logging(id, 1.0),
      crew.finishing(id),
      Server.decisions.ask(crew.id, id, 1.0, "More"),
    ] {
      expect [refusal(crew.ann, call), refusal(crew.bo, call)].has("That task has been dropped.")
    }

    expect refusal(crew.bo, crew.taking_back(id)) == "That task has been dropped."
    expect crew.figures() == "4 h spent, 0 h allotted, 96 h in reserve"
    large = crew.add("Build", 91.0)
    reopening = crew.reopening(id)
    expect refusal(crew.ann, reopening) == "That takes 6 h, and the reserve has 5 h."
    crew.ann.send(crew.dropping(large))
    crew.ann.send(reopening)
    expect crew.figures() == "4 h spent, 6 h allotted, 90 h in reserve"
  })
}

// ## Through the page

test "a worker has to say what's left, and sees the lead's grant arrive" with test_tabs {
  play(() => {
    crew = Crew()
    id = crew.add("Design", 12.0)
    crew.bo.send(crew.logging(id, 12.0))
    (ann, bo) = (crew.open(crew.ann, "board"), crew.open(crew.bo, "board/{id}"))
    bo.type("Hours needed", "6")
    bo.type("What's left to do?", "  ")
    bo.click("Ask for more")
    expect bo.is_visible("Say what's left to do, in up to 1,000 characters.")
    bo.type("What's left to do?", "The footer")
    bo.click("Ask for more")
    expect bo.is_visible("Work is stopped until ann grants hours or drops the task.")
    expect not bo.is_visible("Grant") and not bo.is_visible("Drop task")

    wait(2s)
    expect ann.texts(css(".lane-stopped .badge")) == ["Asks for 6 h"]
    ann.click(css(".task"))
    expect ann.is_visible("bo asks for 6 h more") and ann.is_visible("The footer")
    expect ann.value("Hours to grant") == "6" and ann.is_visible("The reserve has 88 h.")
    ann.type("Hours to grant", "4")
    ann.click("Grant")
    expect becomes_true(3s, () => bo.is_visible("Log time"))
    expect bo.texts(css("dialog .gauge p")) == ["12 h of 16 h", "4 h left"]
    expect sizes(bo, ["dialog .notch", ".parts .spent", ".parts .allotted"]) == ["75%", "12%", "4%"]
  })
}

test "a worker withdraws a request, and finishes another task early" with test_tabs {
  play(() => {
    crew = Crew()
    (design, build) = (crew.add_asking("Design", 10.0), crew.add("Build", 20.0))
    crew.bo.send(crew.logging(build, 12.5))
    bo = crew.open(crew.bo, "board/{design}")
    bo.click("Withdraw the request")
    expect bo.is_visible("Ask for more")

    bo.visit("/projects/{crew.id}/board/{build}")
    bo.click("Finish task")
    expect bo.is_visible("7.5 h will go back to the reserve.")
    bo.click("Finish it")
    expect bo.texts(css(".lane-closed .gauge p")) == ["12.5 h of 20 h", "7.5 h returned"]
    expect bo.texts(css(".budget dd")) == ["22.5 h", "0 h", "77.5 h", "100 h"]
    expect not bo.is_visible("Reopen")
  })
}

test "with an empty reserve the lead can only drop the task, and may reopen it" with test_tabs {
  play(() => {
    crew = Crew()
    ann = crew.open(crew.ann, "board/{crew.add_asking("Design", 100.0)}")
    expect ann.screen().contains("The reserve is empty.") and not ann.is_visible("Grant")
    ann.click("Drop task")
    ann.click("Drop it")
    expect ann.texts(css(".lane-closed .badge")) == ["Dropped"]
    ann.click("Reopen")
    ann.click("Reopen it")
    expect ann.texts(css(".lane-stopped .badge")) == ["At its ceiling"]
  })
}

test "the lead can withdraw a request that they made on a worker's task" with test_tabs {
  play(() => {
    crew = Crew()
    id = crew.add("Design", 10.0)
    crew.ann.send(crew.logging(id, 10.0))
    crew.ann.send(Server.decisions.ask(crew.id, id, 5.0, "The footer"))
    ann = crew.open(crew.ann, "board/{id}")
    expect ann.is_visible("Withdraw the request")
    ann.click("Withdraw the request")
    expect crew.card(id).standing.stage is :stopped
  })
}

test "Escape doesn't throw away what a worker has written about what's left" with test_tabs {
  play(() => {
    crew = Crew()
    id = crew.add("Design", 10.0)
    crew.bo.send(crew.logging(id, 10.0))
    bo = crew.open(crew.bo, "board/{id}")
    bo.type("What's left to do?", "The footer, and the map")
    bo.press("escape")
    expect bo.is_visible("Discard what you've typed?")
    bo.click("Keep typing")
    expect bo.value("What's left to do?") == "The footer, and the map"
  })
}
