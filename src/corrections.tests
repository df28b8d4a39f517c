// The lead corrects time that was logged wrongly.
import test_tabs { css }
import time
import server/scenarios
import ./crew { Crew }
import ./main { play }
import ./team
import ./work

with scenarios, test_tabs

const january_4: time.Date = time.Date.parse("2027-01-04") else panic("that's a date")

// Bo has a task of 90 hours, and has logged 80 on it where he meant 8. Returns the task's id too.
fn mistyped() -> (Crew, Text) {
  crew = Crew()
  id = crew.add("Lighting", 90.0)
  crew.bo.send(Server.work.log_time(crew.id, id, 80.0, january_4, "Wiring"))
  (crew, id)
}

// Gives the newest line first, as a worker reads it.
fn history_of(crew: Crew, task_id: Str) -> List<Text> {
  crew.open(crew.cy, "board/{task_id}").texts(css(".history p"))
}

test "the lead takes back the time of someone who has left" {
  play(() => {
    (crew, id) = mistyped()
    crew.ann.send(Server.team.remove(crew.id, crew.id_of("bo")))
    entry_id = crew.ann.send(Server.work.entries(crew.id, id))[0].id
    crew.ann.send(Server.work.take_back(crew.id, entry_id))
    expect crew.figures() == "0 h spent, 90 h allotted, 10 h in reserve"
    expect history_of(crew, id) == ["ann took 80 h off bo's time", "ann planned 90 h"]
  })
}

test "time that the lead takes back from a dropped task refills the reserve" {
  play(() => {
    (crew, id) = mistyped()
    crew.ann.send(crew.dropping(id))
    ann = crew.open(crew.ann, "board/{id}")
    ann.click("Take back 80 h")
    expect ann.is_visible("This time of bo's will leave the timesheet, and go to the reserve.")
    ann.click("Take it back")
    expect ann.texts(css(".budget dd")) == ["0 h", "0 h", "100 h", "100 h"]
    expect ann.texts(css(".history .badge"))[0] == "Reserve +80 h"
    expect crew.card(id).standing.stage is :dropped
  })
}
