// Logging time under the ceiling, its day, and the timesheet.
import test_tabs { BrowserTab, css }
import server/backend
import server/saved_state
import server/scenarios { TestClient }
import ../share/card { Plan }
import ./crew { Crew, as_seen, refusal, today, sizes }
import ./main { play }
import ./planning
import ./project { Details }
import ./projects

with scenarios

test "time can be logged up to the ceiling, and not a hundredth past it" {
  play(() => {
    crew = Crew()
    id = crew.add("Design", 10.0)
    crew.bo.send(crew.logging(id, 7.25))
    expect crew.figures() == "7.25 h spent, 2.75 h allotted, 90 h in reserve"
    expect refusal(crew.bo, crew.logging(id, 2.76))
      == "Only 2.75 h is left under the ceiling. The rest has to be held with a request."

    crew.bo.send(crew.logging(id, 2.75))
    expect crew.card(id).standing.stage is :stopped
    expect refusal(each(copy crew.bo, copy crew.ann), crew.logging(id, 0.01))
      == "This task has reached its ceiling. Stop, and ask for more."
  })
}

test "time is logged only on one's own task, and not for a day that hasn't come" {
  play(() => {
    crew = Crew()
    id = crew.add("Design", 10.0)
    expect refusal(crew.cy, crew.logging(id, 1.0)) == "That isn't your task."
    tomorrow = today.plus_days(1) else panic("that's a date")
    logging = Server.work.log_time(crew.id, id, 1.0, tomorrow, "")
    expect refusal(crew.bo, logging) == "That day hasn't come yet."

    // At 10:00 UTC, it's tomorrow in Kiribati.
    scenarios.wait(1h)
    crew.bo.send(logging)
  })
}

test "time in the year 27 is refused" {
  play(() => {
    crew = Crew()
    day = time.Date.parse("0027-01-04") else panic("that's a date")
    logging = Server.work.log_time(crew.id, crew.add("Design", 10.0), 1.0, day, "")
    expect refusal(crew.bo, logging) == "That day is before 2000. Check the year."
  })
}

// No call can save such an entry now, so this calls the exports on a State of its own.
test "an entry that's already saved for the year 27 shows, and can be lowered or taken back" {
  (ann, day) = (backend.fake_user("ann"), time.Date.parse("0027-01-04") else panic("that's a date"))
  var db = State {}
  var tx =
    saved_state.fake_tx("ann", time.parse("2027-03-01T09:00:00Z") else panic("that's a time"))
  id = projects.start(ann, edit db, edit tx, Details { title: "Museum site" }, 100.0)
  task_id = planning.add_task(ann, edit db, edit tx, id, Plan { title: "Design", hours: 90.0 })
  log_time(ann, edit db, edit tx, id, task_id, 80.0, today, "")
  key: Key = (id, timesheet(ann, db, id)[0].id)
  db.entries.put(key, Private(id, Entry { task_id, worker_id: "bo", hours: 80.0, day, note: "" }))

  lower(ann, edit db, edit tx, id, as_seen(entries(ann, db, id, task_id)[0]), 8.0)
  expect timesheet(ann, db, id).map(it => "{it.day} {it.hours}") == ["0027-01-04 8.00"]
  take_back(ann, edit db, edit tx, id, as_seen(entries(ann, db, id, task_id)[0]))
  expect timesheet(ann, db, id).is_empty()
}

test "a worker takes back only their own time, and only once" {
  play(() => {
    crew = Crew()
    id = crew.add("Design", 10.0)
    crew.bo.send(crew.logging(id, 2.0))
    crew.bo.send(crew.logging(id, 8.0))
    taking_back = crew.taking_back(id)
    expect refusal(crew.cy, taking_back)
      == "Only the lead or whoever logged that time can take it back."
    crew.bo.send(taking_back)
    expect refusal(crew.bo, taking_back) == "That time has already been taken back."
    expect crew.figures() == "2 h spent, 8 h allotted, 90 h in reserve"
  })
}

test "once time is logged, the lead can't edit the ceiling" {
  play(() => {
    crew = Crew()
    id = crew.add("Design", 10.0)
    change = crew.editing(id, plan => { plan.hours = each(1.0, 20.0) })
    crew.bo.send(crew.logging(id, 2.0))
    expect refusal(crew.ann, change) == "Work has begun, so only a grant can move this ceiling."
  })
}

// ## Through the page

test "a worker logs time, is stopped at the ceiling, and takes a mistake back" with test_tabs {
  play(() => {
    crew = Crew()
    id = crew.add("Design", 10.0)
    crew.bo.send(crew.logging(crew.add("Build", 5.0), 1.0))
    bo = crew.open(crew.bo, "board/{id}")
    bo.type("Hours", "2.5")
    bo.type("Day", "2027-02-26")
    bo.type("Note", "Sketches")
    bo.click("Log time")
    expect bo.texts(css(".entries li")) == ["Sketches bo · Feb 26, 2027 2.5 h"]
    expect bo.texts(css("dialog .gauge p")) == ["2.5 h of 10 h", "7.5 h left"]
    expect sizes(bo, ["dialog .used"]) == ["25%"]

    bo.type("Hours", "8")
    expect bo.is_visible("Log 7.5 h and ask for more") and not bo.is_visible("Log time")
    bo.click("All 7.5 h")
    bo.click("Log time")
    expect bo.texts(css(".lane-stopped h3")) == ["Design"] and not bo.is_visible("Log time")

    bo.click("Take back 7.5 h")
    bo.click("Take it back")
    expect bo.texts(css(".lane-in_progress h3")) == ["Design", "Build"]

    cy = crew.open(crew.cy, "board/{id}")
    expect not cy.is_visible("Log time") and not cy.is_visible("Take back 2.5 h")
  })
}

test "a worker who mistypes the year is told to check it, at the day's field" with test_tabs {
  play(() => {
    crew = Crew()
    bo = crew.open(crew.bo, "board/{crew.add("Design", 10.0)}")
    bo.type("Hours", "2")
    for day in ["1999-12-31", "0027-01-04"] {
      bo.type("Day", day)
      bo.click("Log time")
      expect bo.texts(css(".entries li")).is_empty()
      expect bo.texts(css(".field-error")) == ["That day is before 2000. Check the year."]
      expect bo.attribute("Day", "aria-invalid") == "true"
    }

    bo.type("Day", "2000-01-01")
    bo.click("Log time")
    expect bo.texts(css(".entries li")) == ["bo · Jan 1, 2000 2 h"]
  })
}

test "the timesheet has the latest day first, and totals the rows that match" with test_tabs {
  play(() => {
    crew = Crew()
    tab = crew.open(crew.ann, "timesheet")
    expect tab.is_visible("No time has been logged yet.")

    (design, build) = (crew.add("Design", 10.0), crew.add("Build", 10.0, worker: "cy"))
    last_friday = today.plus_days(-3) else panic("that's a date")
    crew.bo.send(crew.logging(design, 2.5))
    crew.cy.send(crew.logging(build, 4.0))
    crew.bo.send(Server.work.log_time(crew.id, design, 0.75, last_friday, "Sketches"))
    tab.reload()
    expect tab.texts(css("tbody tr")) == [
      "Build Mar 1, 2027 cy 4.00",
      "Design Mar 1, 2027 bo 2.50",
      "Design Feb 26, 2027 bo Sketches 0.75",
    ]
    expect tab.is_visible("Total: 7.25 h")
    tab.type("Search", "design")
    scenarios.wait(1s)
    expect tab.is_visible("Total: 3.25 h")
  })
}

test "a sheet that was left open overnight logs time on the new day" with test_tabs {
  play(() => {
    crew = Crew()
    bo = crew.open(crew.bo, "board/{crew.add("Design", 10.0)}")
    bo.hide()
    scenarios.wait(24h, jumps: 10)
    bo.show()
    bo.type("Hours", "2")
    bo.click("Log time")
    expect bo.texts(css(".entries li")) == ["bo · Mar 2, 2027 2 h"]
  })
}

// A scene begins an hour before midnight in the last two zones.
test "time is logged on the worker's own today, unless they've chosen a day" with test_tabs {
  set_time_limit(2m)
  play(() => {
    crew = Crew()
    id = crew.add("Design", 10.0)
    (zone, offset) = each(("UTC", 0h), ("Pacific/Kiritimati", 14h), ("Pacific/Honolulu", -10h))
    crew.open(crew.bo, "board").close()  // This signs their browser in.
    bo = test_tabs.open_blank_tab(browser: "bo")
    bo.set_time_zone(zone)
    bo.visit("/projects/{crew.id}/board/{id}")

    chosen = each(none, today.plus_days(-7))
    if chosen is some(day) { bo.type("Day", "{day}") }
    (absence, is_hidden) = each((0h, false), (62m, false), (62m, true), (16h, true))
    if is_hidden { bo.hide() }
    scenarios.wait(absence, jumps: 10)
    bo.show()

    // The second entry follows the form's reset.
    for _ in 0..2 {
      bo.type("Hours", "1")
      bo.click("Log time")
      scenarios.wait(1s)
    }

    local_today = time.date(Clock.now() + offset)
    days = crew.bo.send(Server.work.entries(crew.id, id)).map(it => it.day)
    expect days == [local_today, chosen else local_today]
  })
}

// ## An entry that comes back

test "an entry that comes back after a reload on the next day is saved for its own" with test_tabs {
  play(() => {
    crew = Crew()
    id = crew.add_nearly_spent()
    bo = crew.open(crew.bo, "board/{id}")
    bo.type("Hours", "1")
    bo.type("Note", "Monday work")
    bo.hide()
    scenarios.wait(16h, jumps: 10)
    bo.show()
    bo.reload()
    expect (bo.value("Hours"), bo.value("Note")) == ("1", "Monday work")
    expect bo.value("Day") == "2027-03-01"

    bo.click("Log time")
    expect bo.texts(css(".entries li"))[0] == "Monday work bo · Mar 1, 2027 1 h"
    expect crew.figures() == "9 h spent, 1 h allotted, 90 h in reserve"
    expect bo.value("Day") == "2027-03-02"
  })
}

type Beginning = hours | note | usual_amount | day_changed_back | another_day | emptied
type Absence = reload | two_reloads | back | link | closed_tab

fn Beginning.enter(self, tab: BrowserTab) {
  match self {
    :hours => tab.type("Hours", "1")
    :note => tab.type("Note", "Monday work")
    :usual_amount => tab.click("0.5 h")
    :day_changed_back | :another_day => {
      tab.type("Day", "2027-02-26")
      tab.type("Hours", "1")
      if self is :day_changed_back { tab.type("Day", "2027-03-01") }
    }
    :emptied => {
      tab.type("Hours", "1")
      tab.type("Hours", "")
    }
  }
}

// Leaves the sheet for sixteen hours, and returns the tab in which it's open again.
fn Absence.spend(self, person: TestClient, tab: BrowserTab) -> BrowserTab {
  address = tab.address()
  scenarios.wait(2s)
  if self is :back { tab.back() }
  if self is :link { tab.visit("/") }
  if self is :closed_tab { tab.close() } else { tab.hide() }
  scenarios.wait(16h, jumps: 1)
  if self is :closed_tab { return person.open_tab(address) }

  tab.show()
  match self {
    :back => tab.forward()
    :link => tab.visit(address)
    else => tab.reload()
  }

  scenarios.wait(2s)
  if self is :two_reloads { tab.reload() }
  copy tab
}

fn entry_in(tab: BrowserTab) -> List<Text> { ["Hours", "Day", "Note"].map(it => tab.value(it)) }

test "however an entry was begun and left, it comes back whole, and an empty form has today"
    with test_tabs {
  set_time_limit(5m)
  play(() => {
    crew = Crew()
    _ = crew.add_nearly_spent()
    bo = crew.open(crew.bo, "board")
    bo.click(css(".task"))
    beginning = Beginning.all[each(0..Beginning.all.size)]
    beginning.enter(bo)
    (absence, entry) = (Absence.all[each(0..Absence.all.size)], entry_in(bo))
    later = absence.spend(crew.bo, bo)

    // After a link, the page only quotes what was typed.
    if absence is :link and beginning is not :emptied {
      expect entry.all(it => later.has_text(css("#notices"), it))
    }

    is_empty = absence is :link or beginning is :emptied
    for _ in 0..2 {
      expect entry_in(later) == if is_empty { ["", "2027-03-02", ""] } else { copy entry }
      scenarios.wait(30s)
    }
  })
}
