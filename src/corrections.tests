// The lead corrects time that was logged wrongly.
import tasks
import test_tabs { css }
import time
import server/scenarios
import ./crew { Crew, entry_has_changed, refusal }
import ./main { play }
import ./reserve
import ./work
import ./decisions

with scenarios, test_tabs

const january_4: time.Date = time.Date.parse("2027-01-04") else panic("that's a date")

// Bo has a task of 90 hours, and has logged 80 on it where he meant 8. Returns the task's id too.
fn mistyped() -> (Crew, Text) {
  crew = Crew()
  id = crew.add("Lighting", 90.0)
  crew.bo.send(Server.work.log_time(crew.id, id, 80.0, january_4, "Wiring"))
  (crew, id)
}

test "the lead takes back the time of someone who has left" {
  play(() => {
    (crew, id) = mistyped()
    crew.ann.send(crew.removing("bo"))
    crew.ann.send(crew.taking_back(id))
    expect crew.figures() == "0 h spent, 90 h allotted, 10 h in reserve"
    expect crew.history(id) == ["ann took 80 h off bo's time", "ann planned 90 h"]
  })
}

test "a lowered entry keeps its person, day and note, and an open task keeps the hours" {
  play(() => {
    (crew, id) = mistyped()
    crew.ann.send(crew.removing("bo"))
    charts = crew.ann.send(Server.reserve.report(crew.id))
    crew.ann.send(crew.lowering(id, 8.0))
    expect crew.figures() == "8 h spent, 82 h allotted, 10 h in reserve"
    expect crew.open(crew.cy, "timesheet").texts(css("tbody tr"))
      == ["Lighting Jan 4, 2027 bo Wiring 8.00"]
    expect crew.history(id) == ["ann took 72 h off bo's time", "ann planned 90 h"]
    expect crew.ann.send(Server.reserve.report(crew.id)) == charts
  })
}

test "a finished task stays finished, and the charts show the hours as its refill" {
  play(() => {
    (crew, id) = mistyped()
    crew.bo.send(crew.finishing(id))
    _ = crew.add("Sound", 20.0)
    crew.ann.send(crew.lowering(id, 8.0))
    expect crew.card(id).standing.stage is :finished
    expect crew.figures() == "8 h spent, 20 h allotted, 72 h in reserve"

    tab = crew.open(crew.cy, "reserve")
    expect tab.texts(css(".effects li")) == ["Lighting +82 h +82 h"]
    expect tab.texts(css(".moves .change")) == ["+10 h", "−20 h", "+72 h"]
    expect tab.attribute(css(".moves .refill:last-child"), "data-tip")
      == "Lighting: ann took 72 h off bo's time, leaving 72 h"
    expect refusal(crew.ann, crew.reopening(id)) == "That takes 82 h, and the reserve has 72 h."
  })
}

test "only the lead corrects an entry, only downward, and not while a request waits" {
  play(() => {
    (crew, id) = mistyped()
    Crew { ann, bo, cy, .. } = crew
    crew.edit_plan(id, plan => { plan.worker_id = crew.id_of("cy") })

    (card, entries, correction) = (crew.card(id), crew.entries(id), crew.lowering(id, 8.0))
    only_down = "An entry can only be lowered. Enter less than 80 h."
    expect refusal(ann, crew.lowering(id, 80.0)) == only_down
    expect refusal(ann, crew.lowering(id, 80.01)) == only_down
    expect refusal(cy, correction) == "Only the lead can lower an entry."
    expect refusal(cy, crew.taking_back(id))
      == "Only the lead or whoever logged that time can take it back."
    expect refusal(bo, crew.taking_back(id)) == "That isn't your task."
    expect crew.card(id) == card and crew.entries(id) == entries
    expect crew.history(id) == ["ann planned 90 h"]

    cy.send(crew.logging(id, 10.0))
    cy.send(Server.decisions.ask(crew.id, id, 5.0, "The rest"))
    expect refusal(ann, correction) == "Nothing can be lowered or taken back while a request waits."
    cy.send(crew.withdrawing(id))
    ann.send(correction)
    expect crew.figures() == "18 h spent, 72 h allotted, 10 h in reserve"
  })
}

test "nobody lowers or takes back an entry that has changed since they saw it" {
  play(() => {
    (crew, id) = mistyped()
    (lowering, taking_back) = (crew.lowering(id, 8.0), crew.taking_back(id))
    crew.ann.send(crew.lowering(id, 40.0))
    expect refusal(crew.ann, lowering) == entry_has_changed
    expect refusal(crew.ann, taking_back) == entry_has_changed
    expect refusal(crew.bo, taking_back) == entry_has_changed
    expect crew.entries(id)[0].hours == 40.0
    expect crew.history(id) == ["ann took 40 h off bo's time", "ann planned 90 h"]
  })
}

test "of two corrections and a taking back that are sent together, just one is made" {
  play(() => {
    (crew, id) = mistyped()
    sent = [
      (copy crew.ann, crew.lowering(id, 40.0)),
      (copy crew.ann, crew.lowering(id, 8.0)),
      (copy crew.bo, crew.taking_back(id)),
    ]
    outcomes = ["40 h spent, 50 h allotted", "8 h spent, 82 h allotted", "0 h spent, 90 h allotted"]
    simulate(only: [], () => {
      refusals = tasks.map_index(3, i => refusal(sent[i].0, sent[i].1))
      accepted = [0, 1, 2].filter(i => refusals[i] == "")
      expect accepted.map(i => "{outcomes[i]}, 10 h in reserve") == [crew.figures()]
    })
  })
}

// ## Through the page

test "time that the lead takes back from a dropped task refills the reserve" {
  play(() => {
    (crew, id) = mistyped()
    crew.ann.send(crew.dropping(id))
    ann = crew.open(crew.ann, "board/{id}")
    ann.click("Take back 80 h")
    expect ann.is_visible("This time of bo's will leave the timesheet, and go to the reserve.")
    ann.click("Take it back")
    expect ann.texts(css(".budget dd")) == ["0 h", "0 h", "100 h", "100 h"]
    expect ann.texts(css(".history .badge"))[0] == "Reserve +80 h"
    expect crew.card(id).standing.stage is :dropped
  })
}

test "the lead lowers an entry from the task's sheet, where a worker can't" {
  play(() => {
    (crew, id) = mistyped()
    (ann, bo) = (crew.open(crew.ann, "board/{id}"), crew.open(crew.bo, "board/{id}"))
    expect bo.is_visible("Take back 80 h") and not bo.is_visible("Lower 80 h")
    ann.click("Lower 80 h")
    expect ann.is_visible("bo logged 80 h for Jan 4, 2027.")
    expect ann.is_visible("The rest will be free for the task to use again.")
    ann.type("The right hours", "81")
    ann.click("Lower it")
    expect ann.texts(css(".field-error")) == ["An entry can only be lowered. Enter less than 80 h."]

    ann.type("The right hours", "8")
    ann.click("Lower it")
    expect not ann.is_visible("Lower it")
    expect ann.texts(css(".entries li")) == ["Wiring bo · Jan 4, 2027 8 h"]
    expect ann.texts(css("dialog .gauge p")) == ["8 h of 90 h", "82 h left"]
  })
}

test "a correction that was begun in one tab is refused after another is made in a second" {
  play(() => {
    (crew, id) = mistyped()
    (first, second) = (crew.open(crew.ann, "board/{id}"), crew.open(crew.ann, "board/{id}"))
    first.click("Lower 80 h")
    first.type("The right hours", "8")
    if each(false, true) { first.hide() }
    second.click("Lower 80 h")
    second.type("The right hours", "40")
    second.click("Lower it")
    scenarios.wait(each(0s, 3s))
    first.show()
    first.click("Lower it")
    expect first.screen().contains("has changed since")
    expect crew.entries(id)[0].hours == 40.0
    expect crew.history(id) == ["ann took 40 h off bo's time", "ann planned 90 h"]
  })
}
