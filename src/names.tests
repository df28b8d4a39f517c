// Telling people apart by their addresses, and keeping those from everyone who needn't see them.
import test_tabs { css }
import unicode
import server/scenarios
import ./account { joined_at }
import ./crew { Crew, add_to_team, address_of }
import ./main { play }
import ./project { Details }
import ./projects
import ./team

with scenarios, test_tabs

test "the lead can tell which Sam they're handing the project to" {
  play(() => {
    crew = Crew()
    for mailbox in ["sam.hill", "sam.ortiz"] {
      add_to_team(crew.ann, crew.id, joined_at("{mailbox}@example.com", "Sam"), mailbox)
    }

    ann = crew.open(crew.ann, "team")
    ann.click(css(".members li:nth-child(3) button", text: "Make lead"))
    expect ann.texts(css("dialog h2")) == ["Make Sam (sam.ortiz@example.com) the lead?"]
  })
}

fn look_different(texts: [Text]) -> Bool {
  Set.of(texts.map(it => unicode.nfc(unicode.lower(it)))).size == texts.size
}

test "wherever someone chooses between people, no two look the same" {
  set_time_limit(2m)
  play(() => {
    crew = Crew()
    (first, second) = each(
      ("Sam", "Sam"),
      ("Sam", "sam "),
      ("Sam Hill", "Sam  Hill"),
      ("Zoë", "Zoe\u{308}"),
      ("ann", "bo"),
    )

    for (mailbox, name) in [("one", first), ("two", second)] {
      person = joined_at("{mailbox}@example.com", name)
      add_to_team(crew.ann, crew.id, person, mailbox)
      own_id = person.send(Server.projects.start(Details { title: "Zoo" }, 1.0))
      person.send(Server.team.invite(own_id, address_of("ann")))
    }

    ann = crew.ann.open_tab("/")
    invitations = ann.texts(css(".invitation p"))
    expect invitations.size == 2 and look_different(invitations)

    ann.visit("/projects/{crew.id}/board")
    ann.click("New task")
    workers = ann.texts(css("option"))
    expect workers.size == 6 and look_different(workers)

    ann.visit("/projects/{crew.id}/team")
    expect look_different(ann.texts(css(".members li > div")))
    var labels = List<Text>(), questions = List<Text>()
    for row in 2..=5 {
      for words in ["Make lead", "Remove"] {
        button = css(".members li:nth-child({row}) button", text: words)
        labels.push(ann.name_of(button))
        ann.click(button)
        questions.extend(ann.texts(css("dialog h2")))
        ann.press("escape")
      }
    }

    expect questions.size == 8 and look_different(questions) and look_different(labels)
  })
}

test "the lead is sent the team's addresses, and an invitation shows only the lead's" {
  play(() => {
    crew = Crew()
    (hill, ortiz) =
      (joined_at("sam.hill@example.com", "Sam"), joined_at("sam.ortiz@example.com", "Sam"))
    for (sam, mailbox) in [(copy hill, "sam.hill"), (copy ortiz, "sam.ortiz")] {
      crew.ann.send(Server.team.invite(crew.id, address_of(mailbox)))
      home = sam.open_tab("/")
      expect home.texts(css(".invitation p"))
        == ["ann (ann@example.com) invited you to Museum site"]
      home.click("Join Museum site")
    }

    for sam in [copy hill, copy ortiz] {
      tab = crew.open(sam, "team")
      expect not tab.screen().contains("@")

      // This includes all that their browser was sent while they were invited.
      expect not tab.received_text().replace("ann@example.com", "").contains("@example.com")
    }

    ann = crew.open(crew.ann, "board")
    ann.click("New task")
    expect ann.texts(css("option")) == [
      "Whoever takes it",
      "ann",
      "bo",
      "cy",
      "Sam (sam.hill@example.com)",
      "Sam (sam.ortiz@example.com)",
    ]

    ann.visit("/projects/{crew.id}/team")
    expect ann.texts(css(".members small")) == [
      "Lead · ann@example.com",
      "Worker · sam.hill@example.com",
      "Worker · sam.ortiz@example.com",
      "Worker · bo@example.com",
      "Worker · cy@example.com",
    ]
    ann.click("Remove bo")
    expect ann.is_visible("Remove bo (bo@example.com)?")
    ann.press("escape")
    ann.click("Make Sam (sam.hill@example.com) the lead")
    expect ann.is_visible("Make Sam (sam.hill@example.com) the lead?")
    ann.click("Hand over")
    expect not ann.screen().contains("@")
    expect crew.ann.send(Server.team.list(crew.id)).members.all(it => it.address is none)
    expect hill.send(Server.team.list(crew.id)).members.filter_map(it => it.address).size == 5
  })
}
