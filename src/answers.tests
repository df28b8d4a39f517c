// Declining a request, and the reasons that the lead gives.
import test_tabs { css }
import server/scenarios { wait }
import ./crew { Crew, add_to_team, refusal }
import ./main { play }
import ./project { Details }
import ./projects
import ./reserve

with scenarios, test_tabs

test "only the lead declines, with a reason that the worker sees until they ask again" {
  play(() => {
    crew = Crew()
    id = crew.add_nearly_spent()
    charts = crew.ann.send(Server.reserve.report(crew.id))
    crew.bo.send(crew.asking(id, 5.0))
    crew.bo.send(crew.logging(id, 2.0))
    for worker in [copy crew.bo, copy crew.cy] {
      expect refusal(worker, crew.declining(id)) == "Only the lead can decline a request."
    }

    ann = crew.open(crew.ann, "board/{id}")
    expect not ann.is_visible("Withdraw the request")
    ann.click("Decline")
    for reason in ["  ", "x".repeat(1001)] {
      ann.type("Reason for declining", reason)
      ann.click("Decline it")
      expect ann.texts(css(".field-error")) == ["Say why, in up to 1,000 characters."]
    }

    ann.type("Reason for declining", "Leave out the loft")
    ann.click("Decline it")
    expect not ann.is_visible("Decline it") and crew.card(id).standing.stage is :stopped
    expect refusal(crew.ann, crew.declining(id)) == "No request is waiting on that task."
    expect crew.figures() == "10 h spent, 0 h allotted, 90 h in reserve"
    expect crew.ann.send(Server.reserve.report(crew.id)) == charts

    bo = crew.open(crew.bo, "board/{id}")
    answer: List<Text> = ["ann declined the request", "Leave out the loft"]
    expect bo.texts(css(".answer :is(p, q)")) == answer
    expect bo.texts(css(".history li:first-child :is(p, q)")) == answer
    bo.type("What's left to do?", "Only the eaves")
    bo.type("Hours needed", "1")
    bo.click("Ask for more")
    expect bo.count(css(".answer")) == 0
    bo.click("Withdraw the request")
    expect bo.count(css(".answer")) == 0 and bo.is_visible("Leave out the loft")
  })
}

test "a grant or a drop may have a reason, and the later one is at the top of the sheet" {
  play(() => {
    crew = Crew()
    id = crew.add_asking("Design", 10.0)
    (ann, bo) = (crew.open(crew.ann, "board/{id}"), crew.open(crew.bo, "board/{id}"))
    ann.type("Reason for the grant (optional)", "No more after this")
    ann.click("Grant")
    wait(2s)
    expect bo.texts(css(".answer :is(p, q)")) == ["ann granted 5 h", "No more after this"]

    ann.click("Drop task")
    ann.type("Reason (optional)", "The client has left")
    ann.click("Drop it")
    wait(2s)
    expect bo.texts(css(".answer :is(p, q)")) == ["ann dropped it", "The client has left"]
    expect not bo.screen().contains("reopened since")
    expect bo.texts(css(".history q"))
      == ["The client has left", "No more after this", "The rest of Design"]

    crew.ann.send(crew.reopening(id))
    wait(2s)
    expect bo.screen().contains("It has been reopened since.")
  })
}

test "the latest answer is shown however much history has followed it" {
  play(() => {
    crew = Crew()
    id = crew.add_asking("Design", 10.0)
    crew.ann.send(crew.granting(id, 5.0))
    for _ in 0..26 {
      crew.bo.send(crew.logging(id, 1.0))
      crew.bo.send(crew.taking_back(id))
    }

    expect crew.open(crew.cy, "board/{id}").texts(css(".answer :is(p, q)")) == ["ann granted 5 h"]
  })
}

test "the grant form counts and totals the other requests that wait in its project" {
  play(() => {
    crew = Crew()
    elsewhere = Crew {
      ..crew,
      id: crew.ann.send(Server.projects.start(Details { title: "Zoo" }, 50.0)),
    }

    add_to_team(crew.ann, elsewhere.id, crew.bo, "bo")
    _ = elsewhere.add_asking("Cages", 1.0)
    ann = crew.open(crew.ann, "board/{crew.add_asking("Design", 10.0)}")
    expect ann.texts(css(".others")) == ["No other request is waiting."]

    crew.bo.send(crew.asking(crew.add_nearly_spent(), 1.5))
    wait(2s)
    expect ann.texts(css(".others")) == ["1 other request is waiting, for 1.5 h."]
    crew.bo.send(crew.running_past(crew.add_nearly_spent(), 5.0, 4.0))
    wait(2s)
    expect ann.texts(css(".others")) == ["2 other requests are waiting, for 5.5 h, with 3 h held."]
    ann.click("Grant")
    expect crew.reserve() == 65.0
  })
}
