// Asking for more hours before the ceiling is reached.
import test_tabs { css }
import server/scenarios { wait }
import ./crew { Crew, refusal, task_has_changed }
import ./main { play }

with scenarios, test_tabs

test "a worker asks ahead and works on, and the grant adds to the ceiling" {
  play(() => {
    crew = Crew()
    id = crew.add_nearly_spent()
    bo = crew.open(crew.bo, "board/{id}")
    bo.click("Ask for more ahead of the ceiling")
    bo.type("What's left to do?", "The loft")
    bo.type("Hours needed", "5")
    bo.click("Ask for more")
    expect bo.texts(css(".lane-in_progress :is(q, .badge)")) == ["The loft", "Asks for 5 h"]
    expect bo.is_visible("Work can go on up to the ceiling while ann decides.")
    expect refusal(crew.bo, crew.asking(id, 1.0)) == "A request is already waiting on that task."

    ann = crew.ann.open_tab("/")
    expect ann.texts(css(".requests :is(q, .badge)")) == ["The loft", "Asks for 5 h"]
    ann.click(css(".requests .task"))
    bo.type("Hours", "1")
    bo.click("Log time")
    wait(each(0s, 3s))
    ann.click("Grant")
    expect crew.card(id).standing.ceiling == 15.0
    expect crew.figures() == "9 h spent, 6 h allotted, 85 h in reserve"
    expect crew.open(crew.cy, "reserve").texts(css(".effects .drained .bar")) == ["−5 h"]
  })
}

test "a card that's asking moves to Stop and ask at its ceiling, and takes no more time" {
  play(() => {
    crew = Crew()
    id = crew.add_nearly_spent()
    crew.bo.send(crew.asking(id, 5.0))
    crew.bo.send(crew.logging(id, 2.0))
    expect crew.open(crew.bo, "board").texts(css(".lane-stopped .badge")) == ["Asks for 5 h"]
    expect refusal(crew.bo, crew.logging(id, 0.25))
      == "This task has reached its ceiling. Stop, and ask for more."
  })
}

test "time that's logged under the ceiling outdates a drop, but not an answer or a withdrawal" {
  play(() => {
    crew = Crew()
    id = crew.add_nearly_spent()
    crew.bo.send(crew.asking(id, 5.0))
    dropping = crew.dropping(id)
    answer = each(crew.granting(id, 5.0), crew.declining(id), crew.withdrawing(id))
    crew.bo.send(crew.logging(id, each(1.0, 2.0)))
    expect refusal(crew.ann, dropping) == task_has_changed
    expect refusal(crew.ann, answer) == ""
  })
}

test "the sheet says that nothing can be lowered or taken back while a request waits" {
  play(() => {
    crew = Crew()
    id = crew.add_nearly_spent()
    locked = "Nothing can be lowered or taken back while a request waits."
    ann = crew.open(crew.ann, "board/{id}")
    expect not ann.is_visible(locked) and ann.count(css(".entries button")) == 2
    crew.bo.send(crew.asking(id, 5.0))
    wait(2s)
    expect ann.is_visible(locked) and ann.count(css(".entries button")) == 0
    expect refusal(crew.ann, crew.lowering(id, 1.0)) == locked
    expect refusal(crew.bo, crew.taking_back(id)) == locked
  })
}
