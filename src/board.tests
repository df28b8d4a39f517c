// The board, the lead's forms for a task, and closing a form that has typing in it.
import test_tabs { BrowserTab, css }
import server/scenarios
import ../share/hours { Hours }
import ./crew { Crew, sizes }
import ./main { play }

with scenarios, test_tabs

test "the lead divides the hours, and is told when there aren't enough" {
  play(() => {
    crew = Crew()
    ann = crew.open(crew.ann, "board")
    expect ann.is_visible("No tasks yet")
    ann.click("New task")
    ann.type("Title", "Design")
    ann.type("Ceiling in hours", "120")
    ann.type("Worker", "bo")
    ann.click("Add task")
    expect ann.is_visible("That takes 120 h, and the reserve has 100 h.")

    ann.type("Ceiling in hours", "12.5")
    ann.click("Add task")
    expect ann.texts(css(".lane-to_do .gauge p")) == ["0 h of 12.5 h", "12.5 h left"]
    expect ann.texts(css(".worker span:last-child")) == ["bo"]
    expect ann.texts(css(".budget dl div"))
      == ["Spent 0 h", "Allotted 12.5 h", "Reserve 87.5 h", "Total 100 h"]

    ann.click(css(".task"))
    ann.click("Edit task")
    ann.type("Ceiling in hours", "20")
    ann.click("Save")
    expect sizes(ann, [".parts .spent", ".parts .allotted", ".parts .reserve"])
      == ["0%", "20%", "80%"]
  })
}

test "a worker takes a free task, and narrows the board to their own" {
  play(() => {
    crew = Crew()
    _ = (crew.add("Design", 10.0), crew.add("Build", 10.0, worker: "cy"))
    free_id =
      crew.ann.send(Server.planning.add_task(crew.id, card.Plan { title: "Test", hours: 5.0 }))
    bo = crew.open(crew.bo, "board/{free_id}")
    expect not bo.is_visible("Edit task") and not bo.is_visible("New task")
    bo.click("Take this task")
    bo.click("Close")
    bo.click("Mine")
    expect bo.texts(css(".task h3")) == ["Design", "Test"]
    bo.type("Search tasks", "des")
    expect bo.texts(css(".task h3")) == ["Design"]
  })
}

test "a search finds a task by its worker, and a column that it empties says so" {
  play(() => {
    crew = Crew()
    _ = (crew.add_nearly_spent(), crew.add("Signage", 5.0, worker: "cy"))
    ann = crew.open(crew.ann, "board")
    ann.type("Search tasks", "cy")
    expect ann.texts(css(".task h3")) == ["Signage"]
    expect ann.texts(css(".lane-in_progress p")) == ["Nothing here matches."]
  })
}

test "an edit can still be saved if work begins after a new ceiling was typed" {
  play(() => {
    crew = Crew()
    id = crew.add("Design", 10.0)
    ann = crew.open(crew.ann, "board/{id}")
    ann.click("Edit task")
    ann.type("Title", "Design and test")
    ann.type("Ceiling in hours", "20")
    crew.bo.send(crew.logging(id, 1.0))
    scenarios.wait(2s)
    expect ann.value("Planned hours") == "10.00"
    ann.click("Save")
    expect crew.card(id).plan.title == "Design and test"
  })
}

test "whatever a worker does while the lead is typing, the form can be saved as it reads" {
  play(() => {
    crew = Crew()
    id = crew.add("Design", 10.0)
    ann = crew.open(crew.ann, "board/{id}")
    ann.click("Edit task")
    ann.type("Title", "Design and test")
    ann.type("Ceiling in hours", each("10", "20", "5", ""))
    crew.bo.send(crew.logging(id, each(1.0, 10.0)))
    scenarios.wait(2s)
    match each("nothing more", "take it back", "leave") {
      "take it back" => crew.bo.send(crew.taking_back(id))
      "leave" => crew.bo.send(crew.removing("bo"))
      else => {}
    }

    scenarios.wait(2s)
    hours_shown = ann.value(css("dialog[aria-label='Edit the task'] [inputmode=decimal]"))

    // The first press may be stopped, to point out what has changed.
    for _ in 0..2 {
      if ann.is_visible("Save") { ann.click("Save") }
      scenarios.wait(1s)
    }

    saved = crew.card(id).plan
    expect saved.title == "Design and test" and Hours.read(hours_shown) == saved.hours
  })
}

// Each form that's in a dialog or a sheet. `button` opens it, if the screen doesn't.
table Form     | button: Str                         | field: Str {
  new_project  | "New project"                       | "Description"
  edit_project | "Edit project"                      | "Description"
  new_task     | "New task"                          | "Description"
  edit_task    | "Edit task"                         | "Description"
  log_time     | ""                                  | "Note"
  ask          | ""                                  | "What's left to do?"
  ask_ahead    | "Ask for more ahead of the ceiling" | "What's left to do?"
  grant        | ""                                  | "Hours to grant"
  decline      | "Decline"                           | "Reason for declining"
  drop         | "Drop task"                         | "Reason (optional)"
  lower        | "Lower 1 h"                         | "The right hours"
}

fn open_form(crew: Crew, wanted: Form) -> BrowserTab {
  id = if wanted is :grant | :decline {
    crew.add_asking("Design", 10.0)
  } else {
    crew.add("Design", 10.0)
  }

  if wanted is :edit_task | :ask_ahead | :lower { crew.bo.send(crew.logging(id, 1.0)) }
  if wanted is :ask { crew.bo.send(crew.logging(id, 10.0)) }
  tab = match wanted {
    :new_project => crew.ann.open_tab("/")
    :edit_project | :new_task => crew.open(crew.ann, "board")
    else => crew.open(crew.ann, "board/{id}")
  }

  if not wanted.button.is_empty() { tab.click(wanted.button) }
  tab
}

test "closing a dialog or a sheet asks first, if and only if typing would be lost" {
  play(() => {
    wanted = Form.all[each(0..Form.all.size)]
    tab = open_form(Crew(), wanted)
    if each(true, false) {
      tab.type(wanted.field, "7")
      tab.press("escape")
      expect tab.is_visible("Discard what you've typed?")
      tab.click("Keep typing")
      expect tab.value(wanted.field) == "7"
      tab.press("escape")
      tab.click("Discard it")
    } else {
      tab.press("escape")
    }

    expect not tab.is_visible(wanted.field) and not tab.is_visible("Discard it")
  })
}
