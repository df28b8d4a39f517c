// Inviting, joining, leaving and handing over, and a lead whose account is disabled.
import test_tabs { css }
import server/scenarios { becomes_true }
import ./account { joined, signed_in }
import ./crew { Crew, address_of, refusal }
import ./main { play }
import ./people
import ./project { Details }
import ./projects

with scenarios

const not_open = "That invitation is no longer open."
const not_on_team = "There's no such project, or you aren't on its team."

test "an invitation waits for its address to join, however it's spelled, and works for no other" {
  play(() => {
    Crew { id, ann, .. } = Crew()
    ann.send(Server.team.invite(id, address_of("dI")))
    (di, mal) = (joined("Di"), joined("mal"))
    expect mal.send(Server.team.my_invitations()).is_empty()
    expect refusal(mal, Server.team.accept(id)) == not_open
    expect di.send(Server.team.my_invitations()) == [
      Invitation {
        project_id: id,
        title: "Museum site",
        lead: "ann",
        lead_address: "ann@example.com",
      },
    ]
    expect refusal(di, Server.team.list(id)) == not_on_team

    di.send(Server.team.accept(id))
    expect di.send(Server.team.list(id)).members.size == 4
    expect refusal(ann, Server.team.invite(id, address_of("DI"))) == "They're already on the team."
  })
}

test "an invitation ends when it's declined or withdrawn, or the lead hands over" {
  play(() => {
    (crew, di) = (Crew(), joined("di"))
    crew.ann.send(Server.team.invite(crew.id, address_of("di")))
    expect crew.ann.send(Server.team.list(crew.id)).invited == ["di@example.com"]
    expect crew.bo.send(Server.team.list(crew.id)).invited.is_empty()
    match each("decline", "withdraw", "hand over") {
      "decline" => di.send(Server.team.decline(crew.id))
      "withdraw" => crew.ann.send(Server.team.uninvite(crew.id, "di@example.com"))
      else => crew.ann.send(Server.team.hand_over(crew.id, crew.id_of("bo")))
    }

    expect refusal(di, Server.team.accept(crew.id)) == not_open
  })
}

test "someone who is removed sees nothing more, and can't come back" {
  play(() => {
    crew = Crew()
    bo_id = crew.id_of("bo")
    crew.ann.send(crew.removing("bo"))
    expect refusal(crew.bo, Server.team.list(crew.id)) == not_on_team
    expect refusal(crew.bo, Server.team.accept(crew.id)) == not_open
    expect refusal(crew.ann, Server.team.hand_over(crew.id, bo_id)) == "They aren't on the team."
  })
}

test "a worker can't change the team, and the lead can't leave before handing over" {
  play(() => {
    crew = Crew()
    Crew { id, ann, bo, .. } = crew
    (ann_id, bo_id) = (crew.id_of("ann"), crew.id_of("bo"))
    only_lead = "Only the lead can change the team."
    expect refusal(bo, Server.team.invite(id, address_of("di"))) == only_lead
    expect refusal(bo, Server.team.uninvite(id, "di@example.com")) == only_lead
    expect refusal(bo, crew.removing("cy")) == only_lead
    expect refusal(bo, Server.team.hand_over(id, bo_id)) == only_lead
    expect refusal(ann, crew.removing("ann")) == "Make someone else the lead before you leave."

    ann.send(Server.team.hand_over(id, bo_id))
    expect refusal(ann, Server.team.hand_over(id, ann_id)) == only_lead
    ann.send(crew.removing("ann"))
  })
}

test "a project isn't handed to someone whose account is disabled" {
  play(() => {
    (crew, admin) = (Crew(), signed_in("admin"))
    bo_id = crew.id_of("bo")
    admin.send(Server.people.set_disabled(bo_id, true))
    expect refusal(crew.ann, Server.team.hand_over(crew.id, bo_id))
      == "Their account is disabled, so they can't lead."

    admin.send(Server.people.set_disabled(bo_id, false))
    crew.ann.send(Server.team.hand_over(crew.id, bo_id))
  })
}

// ## Through the page

test "the lead invites someone, who joins and later leaves" with test_tabs {
  play(() => {
    crew = Crew()
    (ann, di) = (crew.open(crew.ann, "team"), joined("di").open_tab("/"))
    ann.type("Their email", "di@example.com")
    ann.click("Invite")
    expect ann.is_visible("Withdraw di@example.com")
    expect becomes_true(5s, () => di.is_visible("ann (ann@example.com) invited you to Museum site"))
    scenarios.wait(1s)
    di.click("Join Museum site")
    di.visit("/projects/{crew.id}/team")
    expect di.texts(css(".members li > div"))
      == ["ann Lead", "bo Worker", "cy Worker", "di (you) Worker"]
    expect di.texts(css(".members button")) == ["Leave"] and not di.is_visible("Invite")

    di.click("Leave")
    di.click("Leave it")
    expect becomes_true(3s, () => di.is_visible("No projects yet"))
  })
}

test "the lead removes someone, whose open page is cleared, and then hands over" with test_tabs {
  play(() => {
    crew = Crew()
    (ann, cy) = (crew.open(crew.ann, "team"), crew.open(crew.cy, "team"))
    ann.click("Remove cy")
    ann.click("Remove them")
    expect becomes_true(3s, () => cy.is_visible(not_on_team))
    expect not cy.screen().contains("Museum")

    ann.click("Make bo the lead")
    ann.click("Hand over")
    expect ann.texts(css(".members li > div")) == ["bo Lead", "ann (you) Worker"]
  })
}

const notice = "The lead's account is disabled. Nobody can grant hours until staff enable it again."

test "a worker whose request waits on a disabled lead is told so" with test_tabs {
  play(() => {
    (crew, admin) = (Crew(), signed_in("admin"))
    (id, ann_id) = (crew.add_asking("Design", 10.0), crew.id_of("ann"))
    grant = crew.granting(id, 5.0)
    admin.send(Server.people.set_disabled(ann_id, true))
    expect crew.open(crew.bo, "board").is_visible(notice)
    expect refusal(crew.bo, grant) == "Only the lead can grant more time."

    admin.send(Server.people.set_disabled(ann_id, false))
    expect not crew.open(crew.bo, "board").is_visible(notice)
    signed_in("ann").send(grant)
  })
}

// A task's sheet covers the whole page on a phone, so it has to say this itself.
test "each of a project's screens has the notice just while its present lead is disabled"
    with test_tabs {
  set_time_limit(2m)
  play(() => {
    (crew, admin) = (Crew(), signed_in("admin"))
    id = crew.add_asking("Design", 10.0)
    (lead, disabled) = (each("ann", "cy"), each("ann", "cy"))
    disabled_id = crew.id_of(disabled)
    crew.ann.send(Server.team.hand_over(crew.id, crew.id_of(lead)))
    tabs = ["board", "reserve", "timesheet", "team"].map(it => crew.open(crew.bo, it))
    sheet = crew.open(crew.bo, "board/{id}")
    for is_disabled in [true, false] {
      admin.send(Server.people.set_disabled(disabled_id, is_disabled))
      scenarios.wait(5s)
      expected: List<Text> = if is_disabled and disabled == lead { [notice] } else { [] }
      for tab in tabs { expect tab.texts(css("main .alert")) == expected }
      expect sheet.texts(css("dialog .alert")) == expected
    }
  })
}

test "the newest five invitations come first, and inviting again brings one up" with test_tabs {
  play(() => {
    (crew, di) = (Crew(), joined("di"))
    crew.ann.send(Server.team.invite(crew.id, address_of("di")))
    for title in ["A", "B", "C", "D", "E", "F"] {
      id = crew.cy.send(Server.projects.start(Details { title }, 1.0))
      crew.cy.send(Server.team.invite(id, address_of("di")))
    }

    tab = di.open_tab("/")
    expect tab.texts(css(".invitation strong")) == ["F", "E", "D", "C", "B"]
    crew.ann.send(Server.team.invite(crew.id, address_of("di")))
    tab.reload()
    tab.click("Show earlier invitations")
    expect tab.texts(css(".invitation strong")) == ["Museum site", "F", "E", "D", "C", "B", "A"]
    expect not tab.is_visible("Show earlier invitations")
  })
}
