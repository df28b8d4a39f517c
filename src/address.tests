import test_tabs { css }
import server/scenarios
import ./account { joined_at }
import ./crew { Crew }
import ./main { play }
import ./team

with scenarios, test_tabs

test "an address with an accent or a slash is invited, and accepts" {
  play(() => {
    crew = Crew()
    ann = crew.open(crew.ann, "team")
    for address in ["a/b@example.com", "josé@example.com"] {
      person = joined_at(address, "Di")
      ann.type("Their email", address)
      ann.click("Invite")
      expect ann.texts(css(".field-error")) == []
      person.open_tab("/").click("Join Museum site")
      expect crew.ann.send(Server.team.list(crew.id)).members.any(it => it.address == address)
    }

    ann.type("Their email", "not an address")
    ann.click("Invite")
    expect ann.count(css(".field-error")) == 1
    expect crew.ann.send(Server.team.list(crew.id)).invited.is_empty()
  })
}
