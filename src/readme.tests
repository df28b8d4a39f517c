// The example in README.md, step by step.
import test_tabs { BrowserTab, css, open_tab }
import server/scenarios { checkpoint, wait }
import ./account { join_by_form }
import ./answer_mail { emails }
import ./main { play }

with scenarios, test_tabs

// Gives the hours spent, allotted and in reserve, once the latest change has been drawn.
fn figures_on(tab: BrowserTab) -> Text {
  wait(2s)
  tab.texts(css(".budget dd"))[..3].join(", ")
}

fn open_task(tab: BrowserTab, title: Str) { tab.click(css(".task h3", text: title)) }

test "the example in README.md gives the figures that it shows" {
  play(() => {
    (ann, bo) = (open_tab("/"), open_tab("/", browser: "private"))
    join_by_form(ann, "ann@example.com", "Ann")
    join_by_form(bo, "bo@example.com", "Bo")
    since = checkpoint()

    ann.click("New project")
    ann.type("Title", "Museum site")
    ann.type("Total hours", "100")
    ann.click("Start project")
    expect figures_on(ann) == "0 h, 0 h, 100 h"

    ann.click(css("[role=tab]", text: "Team"))
    ann.type("Their email", "bo@example.com")
    ann.click("Invite")
    wait(5s)
    bo.click("Join Museum site")
    bo.click(css(".project-card"))

    ann.click(css("[role=tab]", text: "Board"))
    for (title, ceiling) in [("Insulation", "10"), ("Signage", "20")] {
      ann.click("New task")
      ann.type("Title", title)
      ann.type("Ceiling in hours", ceiling)
      ann.type("Worker", "Bo")
      ann.click("Add task")
    }

    expect figures_on(ann) == "0 h, 30 h, 70 h"

    open_task(bo, "Insulation")
    bo.type("Hours", "8")
    bo.click("Log time")
    expect figures_on(ann) == "8 h, 22 h, 70 h"

    bo.type("Hours", "5")
    bo.type("What's left to do?", "The eaves")
    bo.type("Hours needed", "6")
    bo.click("Log 2 h and ask for more")
    expect figures_on(ann) == "10 h, 20 h, 70 h" and bo.is_visible("3 h held")

    open_task(ann, "Insulation")
    ann.click("Grant")
    expect figures_on(ann) == "13 h, 23 h, 64 h"
    expect bo.texts(css("dialog .gauge p")) == ["13 h of 16 h", "3 h left"]
    expect emails(since) == ["bo@example.com, Granted: Insulation"]

    bo.click("Close")
    open_task(bo, "Signage")
    bo.type("Hours", "12")
    bo.click("Log time")
    expect figures_on(ann) == "25 h, 11 h, 64 h"

    bo.click("Finish task")
    bo.click("Finish it")
    expect figures_on(ann) == "25 h, 3 h, 72 h"

    ann.click("Close")
    ann.click(css("[role=tab]", text: "Reserve"))
    expect ann.texts(css(".effects li")) == ["Insulation −6 h −6 h", "Signage +8 h +8 h"]
  })
}
