// Someone else changes a task while an entry that would pass its ceiling is being typed or sent.
import test_tabs { BrowserTab, css }
import server/scenarios { wait }
import ../share/hours { Hours, in_hours }
import ./crew { Crew, refusal }
import ./main { play }

with scenarios, test_tabs

fn type_request(tab: BrowserTab) {
  tab.type("What's left to do?", "The eaves")
  tab.type("Hours needed", "6")
}

fn shows_request(tab: BrowserTab) -> Bool {
  tab.is_visible("What's left to do?")
    and (tab.value("What's left to do?"), tab.value("Hours needed")) == ("The eaves", "6")
}

// Returns Bo's tab, in which he has typed 5 h and a request.
fn typing_past(crew: Crew, task_id: Str) -> BrowserTab {
  bo = crew.open(crew.bo, "board/{task_id}")
  bo.type("Hours", "5")
  type_request(bo)
  bo
}

fn errors(tab: BrowserTab) -> Text { tab.texts(css(".form-error")).join(" ") }

// The press arrives after whatever `meanwhile` does.
fn press_slowly(tab: BrowserTab, button: Str, meanwhile: fn()) {
  tab.set_network(:late_request(5s))
  tab.click(button)
  meanwhile()
  tab.set_network(:ok)
  wait(10s)
}

test "a typed request stays, and nothing is held, when another is made first" {
  play(() => {
    crew = Crew()
    id = crew.add_nearly_spent()
    bo = typing_past(crew, id)
    crew.ann.send(crew.asking(id, 3.0))
    wait(2s)
    bo.click("Log 2 h and hold 3 h")
    expect crew.figures() == "8 h spent, 2 h allotted, 90 h in reserve" and crew.held(id) == 0.0
    expect errors(bo).starts_with("A request for 3 h has been made.")
    expect bo.value("Hours") == "5" and shows_request(bo)

    bo.click("Log 2 h and hold 3 h")
    expect crew.figures() == "10 h spent, 0 h allotted, 90 h in reserve"
    expect crew.held(id) == 3.0 and crew.card(id).asker == "ann"
  })
}

test "a typed request is saved at the first press if nobody has done anything" {
  play(() => {
    crew = Crew()
    id = crew.add_nearly_spent()
    bo = typing_past(crew, id)
    wait(2s)
    bo.click("Log 2 h and ask for more")
    expect crew.held(id) == 3.0 and crew.card(id).asker == "bo"
    expect crew.card(id).standing.request?.hours == 6.0
  })
}

test "a typed request stays, and nothing is logged, when the entry has come to fit" {
  play(() => {
    crew = Crew()
    id = crew.add_nearly_spent()
    bo = typing_past(crew, id)
    crew.ann.send(crew.lowering(id, 5.0))
    wait(2s)
    bo.click("Log time")
    expect crew.figures() == "5 h spent, 5 h allotted, 90 h in reserve"
    expect errors(bo).starts_with("Now 5 h fits under the ceiling, and not 2 h.")
    expect bo.value("Hours") == "5" and shows_request(bo)

    bo.click("Log time")
    expect crew.figures() == "10 h spent, 0 h allotted, 90 h in reserve"
    expect crew.card(id).standing.request is none
  })
}

test "a press that's on its way isn't held with a request that has replaced the one it was for" {
  play(() => {
    crew = Crew()
    id = crew.add_nearly_spent()
    crew.bo.send(crew.asking(id, 5.0))
    bo = crew.open(crew.bo, "board/{id}")
    bo.type("Hours", "5")
    press_slowly(bo, "Log 2 h and hold 3 h", () => {
      crew.ann.send(crew.declining(id))
      crew.ann.send(crew.asking(id, 3.0))
    })

    expect crew.figures() == "8 h spent, 2 h allotted, 90 h in reserve"
    expect errors(bo).starts_with("The request for 5 h has ended. A request for 3 h has been made.")
  })
}

test "a press that's on its way holds no more than its button said" {
  play(() => {
    crew = Crew()
    id = crew.add_nearly_spent()
    crew.bo.send(crew.asking(id, 5.0))
    bo = crew.open(crew.bo, "board/{id}")
    bo.type("Hours", "3")
    press_slowly(bo, "Log 2 h and hold 1 h", () => crew.ann.send(crew.logging(id, 1.5)))
    expect crew.figures() == "9.5 h spent, 0.5 h allotted, 90 h in reserve"
    expect errors(bo).starts_with("Now 0.5 h fits under the ceiling, and not 2 h.")

    bo.click("Log 0.5 h and hold 2.5 h")
    expect crew.timesheet() == ["bo 0.5 h", "ann 1.5 h", "bo 8 h"] and crew.held(id) == 2.5
  })
}

test "each change stops one press, even one that finds a new request's fields blank" {
  play(() => {
    crew = Crew()
    id = crew.add_nearly_spent()
    crew.bo.send(crew.asking(id, 5.0))
    bo = crew.open(crew.bo, "board/{id}")
    bo.type("Hours", "5")
    crew.ann.send(crew.declining(id))
    wait(2s)
    bo.click("Log 2 h and ask for more")
    expect errors(bo) == "The request for 5 h has ended. Nothing was saved, so have another look."

    type_request(bo)
    crew.ann.send(crew.asking(id, 1.0))
    crew.ann.send(crew.withdrawing(id))
    wait(2s)
    bo.click("Log 2 h and ask for more")
    expect errors(bo).starts_with("A request has come and gone") and crew.held(id) == 0.0
    bo.click("Log 2 h and ask for more")
    expect crew.held(id) == 3.0
  })
}

test "one's own step stops no press, and nor does the lead's lowering of unfunded time" {
  play(() => {
    crew = Crew()
    id = crew.add_nearly_spent()
    crew.bo.send(crew.running_past(id, 4.0, 2.0))
    crew.ann.send(crew.declining(id))
    crew.bo.send(crew.asking(id, 2.0))
    crew.ann.send(crew.granting(id, 2.0))
    crew.bo.send(crew.asking(id, 1.0))
    bo = crew.open(crew.bo, "board/{id}")
    bo.type("Hours", "5")
    bo.click("Withdraw the request")
    type_request(bo)
    crew.ann.send(crew.lowering(id, 1.0))
    wait(each(0s, 2s))
    bo.click("Log 2 h and ask for more")
    expect crew.held(id) == 3.0 and crew.card(id).unfunded == 1.0
  })
}

test "an entry that never passed the ceiling is saved at the first press, whatever has changed" {
  play(() => {
    crew = Crew()
    id = crew.add_nearly_spent()
    bo = crew.open(crew.bo, "board/{id}")
    bo.type("Hours", "1")
    crew.ann.send(crew.asking(id, 3.0))
    crew.ann.send(crew.logging(id, 0.5))
    wait(2s)
    bo.click("Log time")
    expect crew.figures() == "9.5 h spent, 0.5 h allotted, 90 h in reserve"
  })
}

test "another's request stops one press, even if it's one's own withdrawal that ended it" {
  play(() => {
    crew = Crew()
    id = crew.add_nearly_spent()
    bo = typing_past(crew, id)
    crew.ann.send(crew.asking(id, 3.0))
    wait(2s)
    bo.click("Withdraw the request")
    wait(2s)
    bo.click("Log 2 h and ask for more")
    expect errors(bo)
      == "A request has come and gone, or the hours have changed and changed back. Nothing was saved, so have another look."
    expect crew.figures() == "8 h spent, 2 h allotted, 90 h in reserve"

    bo.click("Log 2 h and ask for more")
    expect crew.figures() == "10 h spent, 0 h allotted, 90 h in reserve"
    expect crew.held(id) == 3.0 and crew.card(id).asker == "bo"
    expect crew.card(id).standing.request?.hours == 6.0
  })
}

test "someone whose time is held with another's request is told that their own isn't sent" {
  play(() => {
    crew = Crew()
    id = crew.add_nearly_spent()
    bo = typing_past(crew, id)
    crew.ann.send(crew.asking(id, 3.0))
    wait(2s)
    expect bo.texts(css(".unsent"))
      == ["The request that you've typed won't be sent, since one is already waiting."]
    bo.click("Log 2 h and hold 3 h")
    wait(1s)
    bo.click("Log 2 h and hold 3 h")
    expect crew.figures() == "10 h spent, 0 h allotted, 90 h in reserve"
    expect bo.is_visible("Your time was saved, and your request wasn't sent.")
  })
}

test "someone who retypes their hours so that they fit is told that their request isn't sent" {
  play(() => {
    crew = Crew()
    id = crew.add_nearly_spent()
    bo = typing_past(crew, id)
    bo.type("Hours", "1")
    expect shows_request(bo)
    expect bo.texts(css(".unsent"))
      == ["The request that you've typed won't be sent, since this entry doesn't pass the ceiling."]
    bo.click("Log time")
    expect bo.is_visible("Your time was saved, and your request wasn't sent.")
    expect crew.timesheet() == ["bo 1 h", "bo 8 h"] and not bo.is_visible("Hours needed")
  })
}

test "what was typed is quoted if nothing fits any longer, which takes the form away" {
  play(() => {
    crew = Crew()
    id = crew.add_nearly_spent()
    bo = typing_past(crew, id)
    call = each(crew.logging(id, 2.0), crew.running_past(id, 3.0, 1.0), crew.dropping(id))
    if each(false, true) {
      press_slowly(bo, "Log 2 h and ask for more", () => crew.ann.send(call))
      expect bo.screen().contains("Now 0 h fits") or bo.screen().contains("has been dropped.")
    } else {
      crew.ann.send(call)
      wait(2s)
    }

    expect bo.screen().contains("5 2027-03-01 The eaves 6")
    expect crew.timesheet().count(it => it.starts_with("bo")) == 1
  })
}

// ## Whatever the lead does meanwhile

type Change = ask | withdraw | decline | grant | log | lower | take_back | rename
type Changes = List<Change> where it.size <= 3

// The page sends a late press again within seconds, so there are no pauses while one is on its way.
type Timing = each_is_drawn | just_before_the_press | while_it_is_on_its_way

// Returns whether it made or ended a request, or changed how much fits. Some time always fits.
fn Change.make(self, crew: Crew, id: Str) -> Bool {
  if self is :rename {
    crew.edit_plan(id, plan => { plan.title = "Loft" })
    return false
  }

  if self is :lower | :take_back and crew.entries(id).is_empty() { return false }
  call = match self {
    :ask => crew.asking(id, 7.0)
    :withdraw => crew.withdrawing(id)
    :decline => crew.declining(id)
    :grant => crew.granting(id, 1.0)
    :log => crew.logging(id, 0.5)
    :lower => crew.lowering(id, 6.5)
    else => crew.taking_back(id)
  }

  refusal(crew.ann, call) == ""
}

fn button_on(tab: BrowserTab) -> Text { copy tab.texts(css("#log-time footer button"))[0] }

// Words what a press has saved as its button would have.
fn what_was_saved(crew: Crew, id: Str, spent_before: Hours) -> Text {
  standing = crew.card(id).standing
  logged = standing.spent - spent_before
  if logged + crew.held(id) != 5.0 { return "Not the 5 h that were typed" }
  if logged == 5.0 { return "Log time" }
  if standing.request is some(request)
      and (request.left_to_do, request.hours) == ("The eaves", 6.0) {
    return "Log {in_hours(logged)} and ask for more"
  }

  "Log {in_hours(logged)} and hold {in_hours(crew.held(id))}"
}

test "a press after any change to its offer saves nothing, and any other does what its button says" (
  has_asked: Bool,
  changes: Changes,
  timing: Timing,
) {
  set_time_limit(5m)
  play(() => {
    crew = Crew()
    id = crew.add_nearly_spent()
    if has_asked { crew.bo.send(crew.asking(id, 5.0)) }
    bo = crew.open(crew.bo, "board/{id}")
    bo.type("Hours", "5")
    if not has_asked { type_request(bo) }

    var button = button_on(bo), is_outdated = false
    is_on_its_way = timing is :while_it_is_on_its_way
    if is_on_its_way {
      bo.set_network(:late_request(10s))
      bo.click(button)
    }

    for change in changes {
      if change.make(crew, id) { is_outdated = true }
      if timing is :each_is_drawn { wait(2s) }
    }

    (earlier, rows) = (crew.card(id).standing, crew.timesheet())
    if is_on_its_way { bo.set_network(:ok) } else { bo.click(button_on(bo)) }
    wait(15s)
    if is_outdated {
      expect crew.card(id).standing == earlier and crew.timesheet() == rows
      expect errors(bo) != "" and bo.value("Hours") == "5" and (has_asked or shows_request(bo))
      button = button_on(bo)
      if has_asked and button.ends_with("ask for more") { type_request(bo) }
      bo.click(button)
    }

    expect what_was_saved(crew, id, earlier.spent) == button
  })
}
