// Someone else changes a task while an entry that would pass its ceiling is being typed or sent.
import test_tabs { BrowserTab, css }
import server/scenarios { wait }
import ./crew { Crew }
import ./main { play }

with scenarios, test_tabs

fn type_request(tab: BrowserTab) {
  tab.type("What's left to do?", "The eaves")
  tab.type("Hours needed", "6")
}

fn shows_request(tab: BrowserTab) -> Bool {
  tab.is_visible("What's left to do?")
    and (tab.value("What's left to do?"), tab.value("Hours needed")) == ("The eaves", "6")
}

// Returns Bo's tab, in which he has typed 5 h and a request.
fn typing_past(crew: Crew, task_id: Str) -> BrowserTab {
  bo = crew.open(crew.bo, "board/{task_id}")
  bo.type("Hours", "5")
  type_request(bo)
  bo
}

fn errors(tab: BrowserTab) -> Text { tab.texts(css(".form-error")).join(" ") }

// The press arrives after whatever `meanwhile` does.
fn press_slowly(tab: BrowserTab, button: Str, meanwhile: fn()) {
  tab.set_network(:late_request(5s))
  tab.click(button)
  meanwhile()
  tab.set_network(:ok)
  wait(10s)
}

test "a typed request stays, and nothing is held, when another is made first" {
  play(() => {
    crew = Crew()
    id = crew.add_nearly_spent()
    bo = typing_past(crew, id)
    crew.ann.send(crew.asking(id, 3.0))
    wait(2s)
    bo.click("Log 2 h and hold 3 h")
    expect crew.figures() == "8 h spent, 2 h allotted, 90 h in reserve" and crew.held(id) == 0.0
    expect errors(bo).starts_with("A request for 3 h has been made.")
    expect bo.value("Hours") == "5" and shows_request(bo)

    bo.click("Log 2 h and hold 3 h")
    expect crew.figures() == "10 h spent, 0 h allotted, 90 h in reserve"
    expect crew.held(id) == 3.0 and crew.card(id).asker == "ann"
  })
}

test "a typed request is saved at the first press if nobody has done anything" {
  play(() => {
    crew = Crew()
    id = crew.add_nearly_spent()
    bo = typing_past(crew, id)
    wait(2s)
    bo.click("Log 2 h and ask for more")
    expect crew.held(id) == 3.0 and crew.card(id).asker == "bo"
    expect crew.card(id).standing.request?.hours == 6.0
  })
}

test "a typed request stays, and nothing is logged, when the entry has come to fit" {
  play(() => {
    crew = Crew()
    id = crew.add_nearly_spent()
    bo = typing_past(crew, id)
    crew.ann.send(crew.lowering(id, 5.0))
    wait(2s)
    bo.click("Log time")
    expect crew.figures() == "5 h spent, 5 h allotted, 90 h in reserve"
    expect errors(bo).starts_with("Now 5 h fits under the ceiling, and not 2 h.")
    expect bo.value("Hours") == "5" and shows_request(bo)

    bo.click("Log time")
    expect crew.figures() == "10 h spent, 0 h allotted, 90 h in reserve"
    expect crew.card(id).standing.request is none
  })
}

test "a press that's on its way isn't held with a request that has replaced the one it was for" {
  play(() => {
    crew = Crew()
    id = crew.add_nearly_spent()
    crew.bo.send(crew.asking(id, 5.0))
    bo = crew.open(crew.bo, "board/{id}")
    bo.type("Hours", "5")
    press_slowly(bo, "Log 2 h and hold 3 h", () => {
      crew.ann.send(crew.declining(id))
      crew.ann.send(crew.asking(id, 3.0))
    })

    expect crew.figures() == "8 h spent, 2 h allotted, 90 h in reserve"
    expect errors(bo).starts_with("The request for 5 h has ended. A request for 3 h has been made.")
  })
}

test "a press that's on its way holds no more than its button said" {
  play(() => {
    crew = Crew()
    id = crew.add_nearly_spent()
    crew.bo.send(crew.asking(id, 5.0))
    bo = crew.open(crew.bo, "board/{id}")
    bo.type("Hours", "3")
    press_slowly(bo, "Log 2 h and hold 1 h", () => crew.ann.send(crew.logging(id, 1.5)))
    expect crew.figures() == "9.5 h spent, 0.5 h allotted, 90 h in reserve"
    expect errors(bo).starts_with("Now 0.5 h fits under the ceiling, and not 2 h.")

    bo.click("Log 0.5 h and hold 2.5 h")
    expect crew.timesheet() == ["bo 0.5 h", "ann 1.5 h", "bo 8 h"] and crew.held(id) == 2.5
  })
}
