// Time that runs past a ceiling is held, and is then paid or left unfunded.
import tasks
import test_tabs { css }
import server/scenarios { checkpoint, kill, start, wait }
import ./answer_mail { emails }
import ./crew { Crew, refusal, task_has_changed, today }
import ./main { play }
import ./reserve
import ./work

with scenarios, test_tabs

test "a grant pays for held time in its worker's name, even if they've left" {
  play(() => {
    crew = Crew()
    id = crew.add_nearly_spent()
    expect refusal(crew.bo, crew.running_past(id, 3.0, 0.5))
      == "That would hold 1 h, and the request asks for only 0.5 h."
    expect crew.figures() == "8 h spent, 2 h allotted, 90 h in reserve"
    expect crew.card(id).standing.request is none

    crew.bo.send(crew.running_past(id, 3.0, 4.0))
    expect crew.figures() == "10 h spent, 0 h allotted, 90 h in reserve" and crew.held(id) == 1.0
    crew.ann.send(crew.removing("bo"))
    crew.ann.send(crew.granting(id, 4.0))
    expect crew.figures() == "11 h spent, 3 h allotted, 86 h in reserve"
    expect crew.timesheet() == ["bo 1 h", "bo 2 h", "bo 8 h"]
    expect crew.history(id) == [
      "ann granted 4 h",
      "1 h of bo's held time was paid.",
      "bo asked for 4 h",
      "1 h of bo's time was held with the request.",
      "ann planned 10 h",
    ]
  })
}

test "what a grant doesn't pay for is unfunded for good, until its worker takes it back" {
  play(() => {
    crew = Crew()
    id = crew.add_nearly_spent()
    crew.bo.send(crew.running_past(id, 5.0, 4.0))
    crew.ann.send(crew.granting(id, 1.0))
    expect crew.figures() == "11 h spent, 0 h allotted, 89 h in reserve"
    expect crew.history(id)[1] == "1 h of bo's held time was paid, and 2 h was left unfunded."

    crew.bo.send(crew.asking(id, 6.0))
    expect refusal(crew.bo, crew.taking_back(id))
      == "Nothing can be lowered or taken back while a request waits."
    crew.ann.send(crew.granting(id, 6.0))
    expect crew.figures() == "11 h spent, 6 h allotted, 83 h in reserve"
    expect crew.timesheet() == ["bo 2 h unfunded", "bo 1 h", "bo 2 h", "bo 8 h"]

    expect refusal(crew.cy, crew.taking_back(id))
      == "Only the lead or whoever logged that time can take it back."
    crew.bo.send(crew.taking_back(id))
    expect crew.figures() == "11 h spent, 6 h allotted, 83 h in reserve"
    expect crew.timesheet() == ["bo 1 h", "bo 2 h", "bo 8 h"] and crew.card(id).unfunded == 0.0
    expect crew.history(id)[..2] == ["bo took back 2 h of logged time", "That time was unfunded."]
  })
}

test "time that's held with a waiting request outdates an answer, and a drop leaves it unfunded" {
  play(() => {
    crew = Crew()
    id = crew.add_nearly_spent()
    crew.bo.send(crew.asking(id, 5.0))
    answers = [crew.granting(id, 5.0), crew.declining(id), crew.withdrawing(id)]
    expect refusal(crew.bo, crew.running_past(id, 7.01, none))
      == "That would hold 5.01 h, and the request asks for only 5 h."
    expect crew.timesheet() == ["bo 8 h"]
    crew.bo.send(crew.running_past(id, 7.0, none))
    expect crew.timesheet() == ["bo 2 h", "bo 8 h"] and crew.held(id) == 5.0
    for answer in answers { expect refusal(crew.ann, answer) == task_has_changed }

    crew.ann.send(crew.dropping(id))
    charts = crew.ann.send(Server.reserve.report(crew.id))
    expect crew.figures() == "10 h spent, 0 h allotted, 90 h in reserve"
    expect crew.timesheet() == ["bo 5 h unfunded", "bo 2 h", "bo 8 h"]
    crew.ann.send(crew.lowering(id, 1.0))
    expect crew.figures() == "10 h spent, 0 h allotted, 90 h in reserve"
    expect crew.ann.send(Server.reserve.report(crew.id)) == charts
    expect crew.history(id) == [
      "ann took 4 h off bo's time",
      "That time was unfunded.",
      "ann dropped it",
      "5 h of bo's held time was left unfunded.",
      "bo ran past the ceiling",
      "5 h of bo's time was held with the request.",
      "bo asked for 5 h",
      "ann planned 10 h",
    ]

    crew.ann.send(crew.reopening(id))
    expect crew.timesheet() == ["bo 1 h unfunded", "bo 2 h", "bo 8 h"]
  })
}

test "withdrawing, finishing and declining each leave held time unfunded" {
  play(() => {
    crew = Crew()
    id = crew.add_nearly_spent()
    crew.bo.send(crew.running_past(id, 3.0, 4.0))
    match each("withdraw", "finish", "decline") {
      "withdraw" => crew.bo.send(crew.withdrawing(id))
      "finish" => crew.bo.send(crew.finishing(id))
      else => crew.ann.send(crew.declining(id))
    }

    expect crew.figures() == "10 h spent, 0 h allotted, 90 h in reserve" and crew.held(id) == 0.0
    expect crew.timesheet() == ["bo 1 h unfunded", "bo 2 h", "bo 8 h"]
  })
}

test "held time stays its worker's, and nobody is emailed, if another withdraws or finishes" {
  play(() => {
    crew = Crew()
    (id, since) = (crew.add_nearly_spent(), checkpoint())
    crew.bo.send(crew.running_past(id, 5.0, 6.0))
    ending = each("cy withdrew the request", "ann finished it")
    if ending == "ann finished it" {
      crew.ann.send(crew.finishing(id))
    } else {
      crew.edit_plan(id, plan => { plan.worker_id = crew.id_of("cy") })
      crew.cy.send(crew.withdrawing(id))
    }

    expect crew.figures() == "10 h spent, 0 h allotted, 90 h in reserve"
    expect crew.timesheet() == ["bo 3 h unfunded", "bo 2 h", "bo 8 h"]
    expect crew.history(id)[..2] == [ending, "3 h of bo's held time was left unfunded."]
    expect emails(since) == []
  })
}

test "an entry past the ceiling is refused whole unless all of it can be saved as it was offered" {
  play(() => {
    crew = Crew()
    id = crew.add_nearly_spent()
    expect refusal(crew.cy, crew.running_past(id, 3.0, 4.0)) == "That isn't your task."
    expect refusal(crew.bo, crew.running_past(id, 3.0, none))
      == "No request is waiting on that task."
    expect refusal(crew.bo, crew.running_past(id, 2.0, 4.0))
      == "That now fits under the ceiling, so log it as usual."

    crew.bo.send(crew.asking(id, 5.0))
    expect refusal(crew.bo, crew.running_past(id, 3.0, 4.0))
      == "A request is already waiting on that task."
    next_week = today.plus_days(7) else panic("that's a date")
    too_early = Server.work.log_past_ceiling(crew.id, id, crew.offer(id), 3.0, next_week, "", none)
    expect refusal(crew.bo, too_early) == "That day hasn't come yet."
    expect crew.timesheet() == ["bo 8 h"]

    crew.bo.send(crew.logging(id, 2.0))
    expect refusal(crew.bo, crew.running_past(id, 1.0, none))
      == "This task has reached its ceiling. Stop, and ask for more."
  })
}

// ## Through the page

test "the page keeps an entry that's too long, and offers to log what fits and ask for more" {
  play(() => {
    crew = Crew()
    id = crew.add_nearly_spent()
    bo = crew.open(crew.bo, "board/{id}")
    bo.type("Hours", "3")
    bo.type("Day", "2027-01-04")
    bo.type("Note", "Loft")
    bo.type("What's left to do?", "The eaves")
    bo.type("Hours needed", "0.5")
    bo.type("Hours", "")
    bo.type("Hours", "3")
    if each(false, true) {
      wait(2s)
      bo.reload()
    }

    expect bo.texts(css(".overrun")) == [
      "Only 2 h fits under the ceiling. The other 1 h will be held with your request. Any that isn't granted becomes unfunded.",
    ]
    bo.click("Log 2 h and ask for more")
    expect bo.is_visible("That would hold 1 h, and the request asks for only 0.5 h.")
    expect bo.texts(css(".budget dd")) == ["8 h", "2 h", "90 h", "100 h"]

    bo.type("Hours needed", "4")
    bo.click("Log 2 h and ask for more")
    expect bo.texts(css(".budget dd")) == ["10 h", "0 h", "90 h", "100 h"]
    expect bo.texts(css(".held :is(strong, small)")) == ["1 h held", "bo · Jan 4, 2027 · Loft"]
    expect bo.texts(css(".lane-stopped .badge")) == ["Asks for 4 h · 1 h held"]

    crew.ann.send(crew.removing("bo"))
    ann = crew.ann.open_tab("/")
    expect ann.texts(css(".requests .badge")) == ["Asks for 4 h · 1 h held"]
    ann.click(css(".requests .task"))
    ann.click("Grant")
    expect crew.open(crew.cy, "timesheet").texts(css("tbody tr")) == [
      "Insulation Mar 1, 2027 bo 8.00",
      "Insulation Jan 4, 2027 bo Loft 1.00",
      "Insulation Jan 4, 2027 bo Loft 2.00",
    ]
  })
}

test "hours that are typed with a decimal comma get the same offer" {
  play(() => {
    crew = Crew()
    id = crew.add_nearly_spent()
    crew.open(crew.bo, "board").close()  // This signs their browser in.
    bo = test_tabs.open_blank_tab(browser: "bo")
    bo.set_language("de")
    bo.visit("/projects/{crew.id}/board/{id}")
    bo.type("Hours", "3,5")
    bo.click("Log time")
    bo.type("What's left to do?", "The eaves")
    bo.type("Hours needed", "1,5")
    bo.click("Log 2 h and ask for more")
    expect crew.held(id) == 1.5
  })
}

test "an entry that has just stopped fitting is kept, and gets the same offer" {
  play(() => {
    crew = Crew()
    id = crew.add_nearly_spent()
    bo = crew.open(crew.bo, "board/{id}")
    bo.type("Hours", "2")
    bo.set_network(:late_request(2s))
    bo.click("Log time")
    crew.ann.send(crew.logging(id, 0.5))
    bo.set_network(:ok)
    wait(10s)
    expect bo.value("Hours") == "2" and bo.is_visible("Log 1.5 h and ask for more")
    expect crew.timesheet() == ["ann 0.5 h", "bo 8 h"]
  })
}

test "time is held with the request that waits, and stops a grant from a form that was open" {
  play(() => {
    crew = Crew()
    id = crew.add_nearly_spent()
    crew.bo.send(crew.asking(id, 5.0))
    (ann, bo) = (crew.open(crew.ann, "board/{id}"), crew.open(crew.bo, "board/{id}"))
    bo.type("Hours", "7.01")
    expect bo.screen().contains("The other 5.01 h can't be held")
    bo.click("Log 2 h and hold 5.01 h")
    expect crew.timesheet() == ["bo 8 h"]
    bo.type("Hours", "7")
    bo.click("Log 2 h and hold 5 h")
    wait(each(0s, 3s))
    ann.click("Grant")
    expect ann.screen().contains("has changed since") and crew.held(id) == 5.0
    expect ann.texts(css(".held strong")) == ["5 h held"]
  })
}

test "the lead is told when all of a grant has paid for held time" {
  play(() => {
    crew = Crew()
    id = crew.add_nearly_spent()
    crew.bo.send(crew.running_past(id, 5.0, 6.0))
    ann = crew.open(crew.ann, "board/{id}")
    ann.type("Hours to grant", "3")
    ann.click("Grant")
    expect ann.is_visible("Granted. It all paid for held time.")
    expect crew.figures() == "13 h spent, 0 h allotted, 87 h in reserve"
    card = crew.card(id)
    expect card.standing.stage is :stopped and card.standing.request is none
    expect card.unfunded == 0.0
  })
}

// Each way to end a request that doesn't pay for it all.
table Ending | button: Str            | confirms: Str | left: Str {
  grant      | "Grant"                | "Grant it"    | "2 h"
  decline    | "Decline"              | "Decline it"  | "3 h"
  drop       | "Drop task"            | "Drop it"     | "3 h"
  withdraw   | "Withdraw the request" | "Withdraw it" | "3 h"
  finish     | "Finish task"          | "Finish it"   | "3 h"
}

test "the page warns before anything leaves held time unfunded" {
  play(() => {
    crew = Crew()
    id = crew.add_nearly_spent()
    crew.bo.send(crew.running_past(id, 5.0, 4.0))
    ending = Ending.all[each(0..Ending.all.size)]
    tab = crew.open(if ending is :withdraw | :finish { crew.bo } else { crew.ann }, "board/{id}")
    if ending is :grant { tab.type("Hours to grant", "1") }
    tab.click(ending.button)
    tab.click("Cancel")
    expect crew.held(id) == 3.0

    tab.click(ending.button)
    expect tab.is_visible(
      "This leaves {ending.left} of bo's held time unfunded. No later grant will pay for it."
    )
    if ending is :decline { tab.type("Reason for declining", "No") }
    tab.click(ending.confirms)
    expect crew.timesheet()[0] == "bo {ending.left} unfunded"
  })
}

test "unfunded time is marked and totaled apart, and is lowered or taken back as an entry is" {
  play(() => {
    crew = Crew()
    (id, other) = (crew.add_nearly_spent(), crew.add("Roof", 1.0, worker: "cy"))
    crew.bo.send(crew.running_past(id, 5.0, 4.0))
    sheet = crew.open(crew.cy, "timesheet")
    expect sheet.is_visible("Total: 10 h") and sheet.count(css(".unfunded-total")) == 0
    crew.ann.send(crew.granting(id, 1.0))
    wait(2s)
    expect sheet.is_visible("Total: 11 h spent, and 2 h unfunded")
    expect sheet.texts(css("tbody tr"))[..2]
      == ["Insulation Mar 1, 2027 bo Loft Unfunded 2.00", "Insulation Mar 1, 2027 bo Loft 1.00"]

    crew.cy.send(crew.running_past(other, 1.5, 1.0))
    crew.cy.send(crew.withdrawing(other))
    (ann, bo) = (crew.open(crew.ann, "board/{id}"), crew.open(crew.bo, "board/{id}"))
    expect ann.texts(css(".unfunded-total .badge")) == ["2.5 h unfunded"]
    expect ann.texts(css(".totals")) == ["11 h spent, and 2 h unfunded"]
    expect ann.texts(css(".entries li"))[..2]
      == ["Loft bo · Mar 1, 2027 Unfunded 2 h", "Loft bo · Mar 1, 2027 1 h"]
    figures = ann.texts(css(".budget dd"))
    expect figures == ["12 h", "0 h", "88 h", "100 h"]

    ann.click("Lower 2 h unfunded")
    expect ann.is_visible("The rest will no longer count as unfunded.")
    ann.type("The right hours", "0.75")
    ann.click("Lower it")
    expect ann.texts(css(".totals")) == ["11 h spent, and 0.75 h unfunded"]

    bo.reload()
    bo.click("Take back 0.75 h unfunded")
    bo.click("Take it back")
    expect bo.count(css(".totals")) == 0 and bo.texts(css(".budget dd")) == figures
    expect bo.texts(css(".unfunded-total .badge")) == ["0.5 h unfunded"]
  })
}

// ## Together

test "of two grants that the reserve can't both pay, one is made, and the other's time stays held" {
  play(() => {
    crew = Crew()
    ids = [crew.add_nearly_spent(), crew.add("Roof", 85.0, worker: "cy")]
    crew.cy.send(crew.logging(ids[1], 84.0))
    crew.bo.send(crew.running_past(ids[0], 6.0, 4.0))
    crew.cy.send(crew.running_past(ids[1], 5.0, 4.0))
    expect crew.figures() == "95 h spent, 0 h allotted, 5 h in reserve"

    for id in ids {
      expect crew.open(crew.ann, "board/{id}").texts(css(".others"))
        == ["1 other request is waiting, for 4 h, with 4 h held."]
    }

    grants = ids.map(id => crew.granting(id, 4.0))
    simulate(only: [], () => {
      refusals = tasks.map_index(2, i => refusal(crew.ann, grants[i]))
      expect refusals.sorted() == ["", "That takes 4 h, and the reserve has 1 h."]
    })

    held = ids.map(id => crew.held(id))
    expect held.sorted() == [0.0, 4.0]
    kill()
    start([])
    expect ids.map(id => crew.held(id)) == held
    expect crew.figures() == "99 h spent, 0 h allotted, 1 h in reserve"
  })
}

test "of a grant and two entries past the ceiling that are sent together, just one is made" {
  play(() => {
    crew = Crew()
    id = crew.add_nearly_spent()
    crew.bo.send(crew.asking(id, 5.0))
    sent = [
      (copy crew.ann, crew.granting(id, 5.0)),
      (copy crew.ann, crew.running_past(id, 3.0, none)),
      (copy crew.bo, crew.running_past(id, 4.0, none)),
    ]
    outcomes = ["8.00 spent, 0.00 held", "10.00 spent, 1.00 held", "10.00 spent, 2.00 held"]
    simulate(only: [], () => {
      refusals = tasks.map_index(3, i => refusal(sent[i].0, sent[i].1))
      accepted = [0, 1, 2].filter(i => refusals[i] == "")
      expect accepted.map(i => outcomes[i])
        == ["{crew.card(id).standing.spent} spent, {crew.held(id)} held"]
    })
  })
}

test "time is held once and paid once, even if the server crashes or its disk fails" {
  set_time_limit(2m)
  play(() => {
    crew = Crew()
    id = crew.add_nearly_spent()
    (bo, ann) = (
      crew.bo.with_header("idempotency-key", "entry"),
      crew.ann.with_header("idempotency-key", "grant"),
    )
    fails_at_grant = each(false, true)
    entry = crew.running_past(id, 5.0, 4.0)
    if not fails_at_grant { _ = simulate(() => bo.post_call(entry)) }
    bo.send(entry)
    grant = crew.granting(id, 1.0)
    if fails_at_grant { _ = simulate(() => ann.post_call(grant)) }
    ann.send(grant)
    kill()
    start([])
    expect crew.timesheet() == ["bo 2 h unfunded", "bo 1 h", "bo 2 h", "bo 8 h"]
  })
}
