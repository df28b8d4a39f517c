// The two charts of the reserve.
import test_tabs { BrowserTab, css }
import server/scenarios
import ./crew { Crew, sizes }
import ./main { play }

with scenarios, test_tabs

// Of 100 hours, 65 are planned. Then:
// - Design is planned at 20, and finishes at 15.
// - Build is planned at 10, and is granted 8.
// - Search is planned at 5, is granted 4, and is dropped at 8.
// - Launch is planned at 30, and has only used 2 so far, which refills nothing.
fn eventful_project() -> Crew {
  crew = Crew()
  (design, build) = (crew.add("Design", 20.0), crew.add_asking("Build", 10.0))
  (search, launch) = (crew.add_asking("Search", 5.0), crew.add("Launch", 30.0))
  crew.bo.send(crew.logging(design, 15.0))
  crew.bo.send(crew.finishing(design))
  crew.ann.send(crew.granting(build, 8.0))
  crew.ann.send(crew.granting(search, 4.0))
  crew.bo.send(crew.logging(search, 3.0))
  crew.ann.send(crew.dropping(search))
  crew.bo.send(crew.logging(launch, 2.0))
  crew
}

test "the chart shows what each task drained and refilled, to one scale" {
  play(() => {
    crew = eventful_project()
    tab = crew.open(crew.cy, "board")
    tab.click(css("[role=tab]", text: "Reserve"))
    expect tab.texts(css(".stats dd")) == ["100 h", "−65 h", "−12 h", "+6 h", "29 h"]
    expect tab.texts(css(".effects li a")) == ["Build", "Search", "Design"]
    expect tab.texts(css(".effects .drained .bar")) == ["−8 h", "−4 h"]
    expect tab.texts(css(".effects .refilled .bar")) == ["+1 h", "+5 h"]
    expect tab.texts(css(".effects li .net")) == ["−8 h", "−3 h", "+5 h"]
    expect sizes(tab, ["li:nth-child(1) .drained .bar", "li:nth-child(2) .drained .bar"])
      == ["100%", "50%"]
    expect sizes(tab, ["li:nth-child(2) .refilled .bar", "li:nth-child(3) .refilled .bar"])
      == ["12.5%", "62.5%"]
  })
}

test "the waterfall follows the reserve through each move" {
  play(() => {
    crew = eventful_project()
    tab = crew.open(crew.cy, "reserve")
    expect tab.texts(css(".moves .change")) == ["+5 h", "−8 h", "−4 h", "+1 h"]
    expect tab.texts(css(".moves .level")) == ["40 h left", "32 h left", "28 h left", "29 h left"]
    expect tab.texts(css(".moves .drain p")) == ["Build", "Search"]
    expect tab.texts(css(".moves .axis span")) == ["40 h", "0 h"]
    expect sizes(tab, [".moves li:nth-child(1) .bar", ".moves li:nth-child(1) .below"])
      == ["12.5%", "87.5%"]
    expect sizes(tab, [".moves li:nth-child(3) .bar", ".moves li:nth-child(3) .below"])
      == ["10%", "70%"]
    expect tab.attribute(css(".moves li:last-child"), "data-tip")
      == "Search: ann dropped it, leaving 29 h"

    tab.click("From the start")
    expect tab.texts(css(".moves .plan .change")) == ["−20 h", "−10 h", "−5 h", "−30 h"]
    expect tab.texts(css(".moves .axis span")) == ["100 h", "0 h"]
  })
}

fn is_in_sight(tab: BrowserTab, step: Str) -> Bool {
  (window, box) =
    (tab.bounding_box(css(".moves .steps")), tab.bounding_box(css(".moves li:{step}")))
  window.x - 1.0 <= box.x and box.x + box.width <= window.x + window.width + 1.0
}

test "on a phone, the waterfall opens on the latest steps, and scrolls back to the first" {
  set_time_limit(2m)
  play(() => {
    crew = eventful_project()
    for _ in 0..4 {
      crew.ann.send(crew.dropping(crew.add("A task with a long title", 1.0)))
    }

    tab = crew.open(crew.cy, "board")
    tab.resize(390, 800)
    tab.click(css("[role=tab]", text: "Reserve"))
    expect is_in_sight(tab, "last-child") and not is_in_sight(tab, "first-child")
    tab.click("From the start")
    expect is_in_sight(tab, "last-child")
    tab.scroll_by(css(".moves .steps"), -5000.0, 0.0)
    expect is_in_sight(tab, "first-child")
  })
}

test "the figures still add up when returned hours are planned again" {
  play(() => {
    crew = Crew()
    tab = crew.open(crew.bo, "reserve")
    expect tab.is_visible("No task has been granted hours, or has returned any.")
    expect tab.texts(css(".stats dd")) == ["100 h", "0 h", "0 h", "0 h", "100 h"]

    crew.ann.send(crew.dropping(crew.add("Design", 80.0)))
    _ = crew.add("Build", 70.0)
    tab.reload()
    expect tab.texts(css(".stats dd")) == ["100 h", "−150 h", "0 h", "+80 h", "30 h"]
  })
}
