// The lead corrects time that was logged wrongly.
import time
import server/scenarios
import ./crew { Crew }
import ./main { play }
import ./team
import ./work

with scenarios

const january_4: time.Date = time.Date.parse("2027-01-04") else panic("that's a date")

// Bo has a task of 90 hours, and has logged 80 on it where he meant 8. Returns the task's id too.
fn mistyped() -> (Crew, Text) {
  crew = Crew()
  id = crew.add("Lighting", 90.0)
  crew.bo.send(Server.work.log_time(crew.id, id, 80.0, january_4, "Wiring"))
  (crew, id)
}

test "the lead takes back the time of someone who has left" {
  play(() => {
    (crew, id) = mistyped()
    crew.ann.send(Server.team.remove(crew.id, crew.id_of("bo")))
    entry_id = crew.ann.send(Server.work.entries(crew.id, id))[0].id
    crew.ann.send(Server.work.take_back(crew.id, entry_id))
    expect crew.figures() == "0 h spent, 90 h allotted, 10 h in reserve"
  })
}
