// What happens to the hours when people act at once, or the network or the server fails.
import tasks
import test_tabs { css }
import server/scenarios { becomes_true, kill, start, wait }
import ../share/hours { Hours }
import ./crew { Crew, refusal, task_has_changed }
import ./decisions
import ./main { play }

with scenarios

test "of three grants made together, only those that the reserve can pay are made" {
  play(() => {
    crew = Crew()
    grants = ["A", "B", "C"].map(title => crew.granting(crew.add_asking(title, 30.0), 4.0))
    simulate(only: [], () => {
      refusals = tasks.map_index(3, i => refusal(crew.ann, grants[i]))
      expect refusals.sorted() == ["", "", "That takes 4 h, and the reserve has 2 h."]
    })

    expect crew.figures() == "90 h spent, 8 h allotted, 2 h in reserve"
  })
}

test "a request that's granted from two devices at once is paid once" {
  play(() => {
    crew = Crew()
    grant = crew.granting(crew.add_asking("Design", 30.0), 4.0)
    simulate(only: [], () => {
      expect tasks.map_index(2, _ => refusal(crew.ann, grant)).sorted() == ["", task_has_changed]
    })

    expect crew.figures() == "30 h spent, 4 h allotted, 66 h in reserve"
  })
}

test "two people who log time together can't pass the ceiling" {
  play(() => {
    crew = Crew()
    (logging, people) = (crew.logging(crew.add("Design", 5.0), 3.0), [copy crew.ann, copy crew.bo])
    simulate(only: [], () => {
      expect tasks.map_index(2, i => refusal(people[i], logging)).count(it => it == "") == 1
    })

    expect crew.figures() == "3 h spent, 2 h allotted, 95 h in reserve"
  })
}

test "a grant is paid once, even if the server crashes or its disk fails" {
  set_time_limit(2m)
  play(() => {
    crew = Crew()
    grant = crew.granting(crew.add_asking("Design", 30.0), 4.0)
    same_call = crew.ann.with_header("idempotency-key", "the-grant")
    _ = simulate(() => same_call.post_call(grant))
    same_call.send(grant)
    kill()
    start([])
    expect crew.figures() == "30 h spent, 4 h allotted, 66 h in reserve"
  })
}

test "time is logged once, whatever the network does" with test_tabs {
  play(() => {
    crew = Crew()
    bo = crew.open(crew.bo, "board/{crew.add("Design", 10.0)}")
    bo.type("Hours", "2")
    bo.set_network(each(:lost_request(1), :lost_reply(1), :repeat(5s)))
    bo.click("Log time")
    wait(45s)
    expect bo.texts(css(".budget dd")) == ["2 h", "8 h", "90 h", "100 h"]
  })
}

test "a slow grant that another has overtaken is refused, and the lead is told why" with test_tabs {
  play(() => {
    crew = Crew()
    (design, build) = (crew.add_asking("Design", 50.0), crew.add_asking("Build", 44.0))
    ann = crew.open(crew.ann, "board/{design}")
    ann.set_network(:late_request(2s))
    ann.click("Grant")
    crew.ann.send(crew.granting(build, 5.0))
    expect becomes_true(10s, () => ann.is_visible("That takes 5 h, and the reserve has 1 h."))
    expect crew.figures() == "94 h spent, 5 h allotted, 1 h in reserve"
  })
}

test "a task isn't dropped unseen if time was logged while the lead was confirming" with test_tabs {
  play(() => {
    crew = Crew()
    id = crew.add("Design", 10.0)
    ann = crew.open(crew.ann, "board/{id}")
    ann.click("Drop task")
    crew.bo.send(crew.logging(id, 9.0))
    wait(3s)
    ann.click("Drop it")
    expect ann.screen().contains("has changed since")
    expect crew.card(id).standing.stage is :in_progress
  })
}

test "a grant doesn't grow unseen when another task refills the reserve" with test_tabs {
  play(() => {
    crew = Crew()
    (design, build) = (crew.add("Design", 60.0), crew.add_asking("Build", 38.0, asks_for: 30.0))
    ann = crew.open(crew.ann, "board/{build}")
    expect ann.value("Hours to grant") == "2"
    crew.bo.send(crew.finishing(design))
    wait(1s)
    ann.click("Grant")
    expect crew.card(build).standing.ceiling == 40.0
  })
}

// The request is for 30 hours, and the reserve begins with less or more than that.
test "however the reserve moves, Grant pays what the lead read, or nothing" with test_tabs {
  play(() => {
    crew = Crew()
    (small, large) = (crew.add("Search", 5.0), crew.add("Design", each(40.0, 70.0)))
    (build, other) = (crew.add_asking("Build", 10.0, asks_for: 30.0), crew.add_asking("Test", 5.0))
    ann = crew.open(crew.ann, "board/{build}")
    offered = Hours.read(ann.value("Hours to grant")) else panic("it's a number")
    match each("refill a little", "refill a lot", "drain a little", "drain to 1 h") {
      "refill a little" => crew.ann.send(crew.dropping(small))
      "refill a lot" => crew.ann.send(crew.dropping(large))
      "drain a little" => crew.ann.send(crew.granting(other, 1.0))
      else => _ = crew.add("Launch", crew.reserve() - 1.0)
    }

    paid = if offered <= crew.reserve() { offered } else { 0.0 }
    wait(1s)
    ann.click("Grant")
    expect crew.card(build).standing.ceiling == 10.0 + paid
  })
}

test "a request that replaces the one on the lead's screen takes a second press" with test_tabs {
  play(() => {
    crew = Crew()
    id = crew.add_asking("Design", 10.0)
    ann = crew.open(crew.ann, "board/{id}")
    crew.bo.send(crew.withdrawing(id))
    wait(each(0s, 2s))
    crew.bo.send(Server.decisions.ask(crew.id, id, 50.0, "Start over"))
    wait(2s)
    ann.click("Grant")
    expect crew.card(id).standing.stage is :asking and ann.value("Hours to grant") == "50"
    wait(1s)
    ann.click("Grant")
    expect crew.card(id).standing.ceiling == 60.0
  })
}
