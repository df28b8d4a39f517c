// Starting and renaming a project.
import test_tabs { css, open_tab }
import server/scenarios { becomes_true }
import ./account { join_by_form, joined }
import ./crew { Crew, refusal }
import ./main { play }

with scenarios

test "someone joins and starts a project, which nobody else sees" with test_tabs {
  play(() => {
    tab = open_tab("/")
    join_by_form(tab, "ann@example.com", "ann")
    expect tab.is_visible("No projects yet")
    tab.click("New project")
    tab.type("Title", "Museum site")
    tab.type("Total hours", "0")
    tab.click("Start project")
    expect tab.is_visible("Enter a number of hours above 0, and up to a million.")

    tab.type("Total hours", "120.5")
    tab.click("Start project")
    tab.visit("/")
    expect tab.texts(css(".project-card h3")) == ["Museum site"]
    expect tab.is_visible("120.5 h in all · You lead")
    expect joined("bo").send(Server.projects.mine()).is_empty()
  })
}

test "only the lead renames a project, and the team sees it at once" with test_tabs {
  play(() => {
    crew = Crew()
    (ann, bo) = (crew.open(crew.ann, "team"), crew.open(crew.bo, "team"))
    ann.click("Edit project")
    ann.type("Title", "Gallery site")
    ann.click("Save")
    expect becomes_true(3s, () => bo.texts(css("h1")) == ["Gallery site"])
    expect not bo.is_visible("Edit project")

    change = Edit.of(Details { title: "Gallery site" }, Details { title: "Mine" })
    expect refusal(crew.bo, Server.projects.describe(crew.id, change))
      == "Only the lead can edit the project."
  })
}
