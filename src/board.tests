import test_tabs { BrowserTab, css }
import server/scenarios
import ../share/hours { Hours }
import ./account { joined }
import ./crew { Crew, add_to_team, sizes }
import ./main { play }
import ./project { Details }
import ./projects
import ./team

with scenarios, test_tabs

test "the lead divides the hours, and is told when there aren't enough" {
  play(() => {
    crew = Crew()
    ann = crew.open(crew.ann, "board")
    expect ann.is_visible("No tasks yet")
    ann.click("New task")
    ann.type("Title", "Design")
    ann.type("Ceiling in hours", "120")
    ann.type("Worker", "bo")
    ann.click("Add task")
    expect ann.is_visible("That takes 120 h, and the reserve has 100 h.")

    ann.type("Ceiling in hours", "12.5")
    ann.click("Add task")
    expect ann.texts(css(".lane-to_do .gauge p")) == ["0 h of 12.5 h", "12.5 h left"]
    expect ann.texts(css(".worker span:last-child")) == ["bo"]
    expect ann.texts(css(".budget dl div"))
      == ["Spent 0 h", "Allotted 12.5 h", "Reserve 87.5 h", "Total 100 h"]

    ann.click(css(".task"))
    ann.click("Edit task")
    ann.type("Ceiling in hours", "20")
    ann.click("Save")
    expect sizes(ann, [".parts .spent", ".parts .allotted", ".parts .reserve"])
      == ["0%", "20%", "80%"]
  })
}

test "a worker takes a free task, and narrows the board to their own" {
  play(() => {
    crew = Crew()
    _ = (crew.add("Design", 10.0), crew.add("Build", 10.0, worker: "cy"))
    free_id =
      crew.ann.send(Server.planning.add_task(crew.id, card.Plan { title: "Test", hours: 5.0 }))
    bo = crew.open(crew.bo, "board/{free_id}")
    expect not bo.is_visible("Edit task") and not bo.is_visible("New task")
    bo.click("Take this task")
    bo.click("Close")
    bo.click("Mine")
    expect bo.texts(css(".task h3")) == ["Design", "Test"]
    bo.type("Search tasks", "des")
    expect bo.texts(css(".task h3")) == ["Design"]
  })
}

test "a search finds a task by its worker, and a column that it empties says so" {
  play(() => {
    crew = Crew()
    _ = (crew.add_nearly_spent(), crew.add("Signage", 5.0, worker: "cy"))
    ann = crew.open(crew.ann, "board")
    ann.type("Search tasks", "cy")
    expect ann.texts(css(".task h3")) == ["Signage"]
    expect ann.texts(css(".lane-in_progress p")) == ["Nothing here matches."]
  })
}

test "the home screen has the requests that one can answer, and one's own open tasks" {
  play(() => {
    crew = Crew()
    _ = (
      crew.add_asking("Design", 10.0),
      crew.add("Build", 20.0),
      crew.add("Review", 3.0, worker: "ann"),
    )
    crew.ann.send(crew.dropping(crew.add("Search", 5.0)))
    (ann, bo) = (crew.ann.open_tab("/"), crew.bo.open_tab("/"))
    expect ann.texts(css(".requests h3")) == ["Design"] and ann.is_visible("The rest of Design")
    expect ann.texts(css(".own-tasks h3")) == ["Review"]
    expect bo.count(css(".requests")) == 0
    expect bo.texts(css(".own-tasks h3")) == ["Design", "Build"]
    expect bo.texts(css(".project-card dd")) == ["10 h", "23 h", "67 h"]
  })
}

test "the home screen has a project's first 25 requests, and says how many more wait" {
  play(() => {
    crew = Crew()
    ids = List.filled_by(26, i => crew.add_asking("Room {i + 1}", 1.0))
    ann = crew.ann.open_tab("/")
    expect ann.texts(css(".requests h3")) == List.filled_by(25, i => "Room {i + 1}")
    expect ann.texts(css(".requests .more")) == ["Museum site has 1 more. Open its board"]
    expect ann.attribute(css(".more a"), "href") == "/projects/{crew.id}/board"

    crew.ann.send(crew.granting(ids[0], 1.0))
    scenarios.wait(2s)
    expect ann.texts(css(".requests h3")) == List.filled_by(25, i => "Room {i + 2}")
    expect ann.count(css(".more")) == 0
  })
}

test "each project has its own 25 places among one's tasks, and a request that one can answer takes none" {
  set_time_limit(2m)
  play(() => {
    crew = Crew()
    _ = crew.add_asking("Insulation", 10.0)
    mal = joined("mal")
    id = mal.send(Server.projects.start(Details { title: "Crowded" }, 100.0))
    add_to_team(mal, id, crew.bo, "bo")
    other = Crew { ..crew, id, ann: mal }
    mal.send(other.dropping(other.add("Dropped", 1.0)))
    _ = (other.add("Hers", 1.0, worker: "mal"), other.add_asking("Asking", 1.0))
    (count, is_lead) = (each(24, 25, 27), each(false, true))
    for i in 0..count { _ = other.add("Room {i}", 1.0) }
    if is_lead {
      mal.send(Server.team.hand_over(id, other.id_of("bo")))
      mal.send(other.removing("mal"))
    }

    var his = List.filled_by(count, i => "Room {i}")
    if not is_lead { his.insert(0, "Asking") }
    bo = crew.bo.open_tab("/")
    expect bo.texts(css(".project-card h3")) == ["Crowded", "Museum site"]
    expect bo.texts(css(".own-tasks h3")) == [Text("Insulation")] + his[..min(his.size, 25)]
    expect bo.texts(css(".more"))
      == if his.size > 25 { ["Crowded has {his.size - 25} more. Open its board"] } else { [] }
    expect bo.count(css(".requests h3")) == if is_lead { 1 } else { 0 }
  })
}

test "an edit can still be saved if work begins after a new ceiling was typed" {
  play(() => {
    crew = Crew()
    id = crew.add("Design", 10.0)
    ann = crew.open(crew.ann, "board/{id}")
    ann.click("Edit task")
    ann.type("Title", "Design and test")
    ann.type("Ceiling in hours", "20")
    crew.bo.send(crew.logging(id, 1.0))
    scenarios.wait(2s)
    expect ann.value("Planned hours") == "10.00"
    ann.click("Save")
    expect crew.card(id).plan.title == "Design and test"
  })
}

test "whatever a worker does while the lead is typing, the form can be saved as it reads" {
  play(() => {
    crew = Crew()
    id = crew.add("Design", 10.0)
    ann = crew.open(crew.ann, "board/{id}")
    ann.click("Edit task")
    ann.type("Title", "Design and test")
    ann.type("Ceiling in hours", each("10", "20", "5", ""))
    crew.bo.send(crew.logging(id, each(1.0, 10.0)))
    scenarios.wait(2s)
    match each("nothing more", "take it back", "leave") {
      "take it back" => crew.bo.send(crew.taking_back(id))
      "leave" => crew.bo.send(crew.removing("bo"))
      else => {}
    }

    scenarios.wait(2s)
    hours_shown = ann.value(css("dialog[aria-label='Edit the task'] [inputmode=decimal]"))

    // The first press may be stopped, to point out what has changed.
    for _ in 0..2 {
      if ann.is_visible("Save") { ann.click("Save") }
      scenarios.wait(1s)
    }

    saved = crew.card(id).plan
    expect saved.title == "Design and test" and Hours.read(hours_shown) == saved.hours
  })
}

// Each form that's in a dialog or a sheet. `button` opens it, if the screen doesn't.
table Form     | button: Str                         | field: Str {
  new_project  | "New project"                       | "Description"
  edit_project | "Edit project"                      | "Description"
  new_task     | "New task"                          | "Description"
  edit_task    | "Edit task"                         | "Description"
  log_time     | ""                                  | "Note"
  ask          | ""                                  | "What's left to do?"
  ask_ahead    | "Ask for more ahead of the ceiling" | "What's left to do?"
  grant        | ""                                  | "Hours to grant"
  decline      | "Decline"                           | "Reason for declining"
  drop         | "Drop task"                         | "Reason (optional)"
  lower        | "Lower 1 h"                         | "The right hours"
}

fn open_form(crew: Crew, wanted: Form) -> BrowserTab {
  id = if wanted is :grant | :decline {
    crew.add_asking("Design", 10.0)
  } else {
    crew.add("Design", 10.0)
  }

  if wanted is :edit_task | :ask_ahead | :lower { crew.bo.send(crew.logging(id, 1.0)) }
  if wanted is :ask { crew.bo.send(crew.logging(id, 10.0)) }
  tab = match wanted {
    :new_project => crew.ann.open_tab("/")
    :edit_project | :new_task => crew.open(crew.ann, "board")
    else => crew.open(crew.ann, "board/{id}")
  }

  if not wanted.button.is_empty() { tab.click(wanted.button) }
  tab
}

test "closing a dialog or a sheet asks first, if and only if typing would be lost" {
  play(() => {
    wanted = Form.all[each(0..Form.all.size)]
    tab = open_form(Crew(), wanted)
    if each(true, false) {
      tab.type(wanted.field, "7")
      tab.press("escape")
      expect tab.is_visible("Discard what you've typed?")
      tab.click("Keep typing")
      expect tab.value(wanted.field) == "7"
      tab.press("escape")
      tab.click("Discard it")
    } else {
      tab.press("escape")
    }

    expect not tab.is_visible(wanted.field) and not tab.is_visible("Discard it")
  })
}
