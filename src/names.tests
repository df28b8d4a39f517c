// Telling people apart by their addresses, and keeping those from everyone who needn't see them.
import test_tabs { css }
import server/scenarios
import ./account { joined_at }
import ./crew { Crew, add_to_team }
import ./main { play }

with scenarios, test_tabs

test "the lead can tell which Sam they're handing the project to" {
  play(() => {
    crew = Crew()
    for mailbox in ["sam.hill", "sam.ortiz"] {
      add_to_team(crew.ann, crew.id, joined_at("{mailbox}@example.com", "Sam"), mailbox)
    }

    ann = crew.open(crew.ann, "team")
    ann.click(css(".members li:nth-child(3) button", text: "Make lead"))
    expect ann.texts(css("dialog h2")) == ["Make Sam (sam.ortiz@example.com) the lead?"]
  })
}
