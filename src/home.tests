// The home screen's projects and tasks. team.tests has its invitations.
import test_tabs { css }
import server/scenarios
import ./account { joined, sign_in_by_form }
import ./crew { Crew, add_to_team }
import ./main { play }
import ./piles { Pile }
import ./project { Details }
import ./projects
import ./team

with scenarios, test_tabs

test "the home screen has the requests that one can answer, and one's own open tasks" {
  play(() => {
    crew = Crew()
    _ = (
      crew.add_asking("Design", 10.0),
      crew.add("Build", 20.0),
      crew.add("Review", 3.0, worker: "ann"),
    )
    crew.ann.send(crew.dropping(crew.add("Search", 5.0)))
    (ann, bo) = (crew.ann.open_tab("/"), crew.bo.open_tab("/"))
    expect ann.texts(css(".requests h3")) == ["Design"] and ann.is_visible("The rest of Design")
    expect ann.texts(css(".own-tasks h3")) == ["Review"]
    expect bo.count(css(".requests")) == 0
    expect bo.texts(css(".own-tasks h3")) == ["Design", "Build"]
    expect bo.texts(css(".project-card dd")) == ["10 h", "23 h", "67 h"]
  })
}

test "the home screen has a project's first 25 requests, and says how many more wait" {
  play(() => {
    crew = Crew()
    ids = List.filled_by(26, i => crew.add_asking("Room {i + 1}", 1.0))
    ann = crew.ann.open_tab("/")
    expect ann.texts(css(".requests h3")) == List.filled_by(25, i => "Room {i + 1}")
    expect ann.texts(css(".requests .more")) == ["Museum site has 1 more. Open its board"]
    expect ann.attribute(css(".more a"), "href") == "/projects/{crew.id}/board"

    crew.ann.send(crew.granting(ids[0], 1.0))
    scenarios.wait(2s)
    expect ann.texts(css(".requests h3")) == List.filled_by(25, i => "Room {i + 2}")
    expect ann.count(css(".more")) == 0
  })
}

test "each project has its own 25 places among one's tasks, and a request that one can answer takes none" {
  set_time_limit(2m)
  play(() => {
    crew = Crew()
    _ = crew.add_asking("Insulation", 10.0)
    mal = joined("mal")
    id = mal.send(Server.projects.start(Details { title: "Crowded" }, 100.0))
    add_to_team(mal, id, crew.bo, "bo")
    other = Crew { ..crew, id, ann: mal }
    mal.send(other.dropping(other.add("Dropped", 1.0)))
    _ = (other.add("Hers", 1.0, worker: "mal"), other.add_asking("Asking", 1.0))
    (count, is_lead) = (each(24, 25, 27), each(false, true))
    for i in 0..count { _ = other.add("Room {i}", 1.0) }
    if is_lead {
      mal.send(Server.team.hand_over(id, other.id_of("bo")))
      mal.send(other.removing("mal"))
    }

    var his = List.filled_by(count, i => "Room {i}")
    if not is_lead { his.insert(0, "Asking") }
    bo = crew.bo.open_tab("/")
    expect bo.texts(css(".project-card h3")) == ["Crowded", "Museum site"]
    expect bo.texts(css(".own-tasks h3")) == [Text("Insulation")] + his[..min(his.size, 25)]
    expect bo.texts(css(".more"))
      == if his.size > 25 { ["Crowded has {his.size - 25} more. Open its board"] } else { [] }
    expect bo.count(css(".requests h3")) == if is_lead { 1 } else { 0 }
  })
}

test "what the home screen is sent stops growing, whatever is piled up" {
  set_time_limit(2m)
  play(() => {
    (crew, stranger) = (Crew(), joined("mal"))
    pile = Pile.all[each(0..Pile.all.size)]
    task_id = pile.prepare(crew)
    var rows_sent = List<Int>()
    for browser in ["earlier", "later"] {
      for _ in 0..30 { pile.add(crew, task_id, stranger, "A row") }
      ann = test_tabs.open_tab("/", browser: browser)
      sign_in_by_form(ann, "ann", "a-password")
      expect ann.is_visible("Your projects")
      rows_sent.push(ann.received_text().split_text("A row").size)
      ann.close()
    }

    expect rows_sent[1] == rows_sent[0]
  })
}
