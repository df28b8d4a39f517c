// Who is emailed an answer, and what they're told.
import tasks
import test_tabs { css, open_tab }
import server/scenarios { Checkpoint, checkpoint, kill, set_peer, start, stored_rows, wait }
import ./account { joined_at, sign_in_by_form, signed_in }
import ./crew { Crew, add_to_team, refusal, task_has_changed }
import ./decisions
import ./main { play, usual_settings }
import ./people
import ./team

with scenarios, test_tabs

// Bo has logged 8 of the task's 10 hours, and any mail after `since` is about an answer.
fn begin() -> (Crew, Text, Checkpoint) {
  crew = Crew()
  (crew, crew.add_nearly_spent(), checkpoint())
}

// Gives each email that has reached the relay, as in "bo@example.com, Granted: Insulation".
pub fn emails(since: Checkpoint) -> List<Text> {
  wait(5s)
  since.outgoing_calls("MAIL").map(it => "{it.text.words().list()[1]}, {it.header("subject")}")
}

// Gives the latest email's lines, other than blank ones and those for the link.
pub fn latest_text(since: Checkpoint) -> List<Text> {
  latest = since.outgoing_calls("MAIL").last() else panic("there's no email")
  lines = latest.body.lines().filter(it => not it.is_blank()).map(it => Text(it))
  lines[..lines.size - 2].map(it => copy it)
}

test "a grant is emailed to whoever asked, with a link that opens the task's sheet" {
  play(() => {
    (crew, id, since) = begin()
    crew.bo.send(crew.asking(id, 5.0))
    expect emails(since) == []
    crew.ann.send(Server.decisions.grant(crew.id, crew.question(id), 3.0, reason: "Skip the loft"))
    expect crew.figures() == "8 h spent, 5 h allotted, 87 h in reserve"
    expect emails(since) == ["bo@example.com, Granted: Insulation"]
    expect latest_text(since) == [
      "ann granted your request.",
      "Project: Museum site",
      "Task: Insulation",
      "Asked for: 5 h",
      "Granted: 3 h",
      "Left under the ceiling: 5 h",
      "Reason: Skip the loft",
    ]

    email = since.outgoing_calls("MAIL")[0]
    expect email.header("content-type").starts_with("text/plain")
    link = email.body.lines().last() else ""
    path = link.strip_prefix("https://app.example") else panic("the link leads elsewhere")
    signed_out = open_tab(path, browser: "phone")
    sign_in_by_form(signed_out, "bo", "a-password")
    for tab in [crew.bo.open_tab(path), signed_out] {
      expect tab.texts(css("dialog h2")) == ["Insulation"]
      expect tab.texts(css(".answer :is(p, q)")) == ["ann granted 3 h", "Skip the loft"]
    }
  })
}

test "the email says how much held time was paid, and how much wasn't" {
  play(() => {
    (crew, id, since) = begin()
    crew.bo.send(crew.running_past(id, 5.0, 4.0))
    crew.ann.send(crew.granting(id, 1.0))
    expect crew.figures() == "11 h spent, 0 h allotted, 89 h in reserve"
    expect emails(since) == ["bo@example.com, Granted: Insulation"]
    expect latest_text(since)[3..] == [
      "Asked for: 4 h",
      "Granted: 1 h",
      "Held time: 1 h paid, 2 h unfunded",
      "Left under the ceiling: 0 h",
    ]
  })
}

test "a decline is emailed, and so is a drop while a request waits" {
  play(() => {
    (crew, id, since) = begin()
    crew.bo.send(crew.running_past(id, 3.0, 4.0))
    crew.ann.send(crew.declining(id))
    expect emails(since) == ["bo@example.com, Declined: Insulation"]
    expect latest_text(since) == [
      "ann declined your request.",
      "Project: Museum site",
      "Task: Insulation",
      "Asked for: 4 h",
      "Held time: 0 h paid, 1 h unfunded",
      "Left under the ceiling: 0 h",
      "Reason: Leave out the loft",
    ]

    crew.bo.send(crew.asking(id, 2.0))
    crew.ann.send(crew.dropping(id))
    expect emails(since)[1..] == ["bo@example.com, Dropped: Insulation"]
    expect latest_text(since)
      == ["ann dropped the task.", "Project: Museum site", "Task: Insulation", "Asked for: 2 h"]
  })
}

test "a withdrawal, a finish, a drop with no request and the lead's own request aren't emailed" {
  play(() => {
    (crew, id, since) = begin()
    crew.bo.send(crew.asking(id, 5.0))
    crew.bo.send(crew.withdrawing(id))
    crew.bo.send(crew.asking(id, 5.0))
    crew.bo.send(crew.finishing(id))
    crew.ann.send(crew.reopening(id))
    crew.ann.send(crew.asking(id, 1.0))
    crew.ann.send(crew.granting(id, 1.0))
    crew.ann.send(crew.dropping(id))
    expect crew.figures() == "8 h spent, 0 h allotted, 92 h in reserve"
    expect emails(since) == []
  })
}

test "the email goes to whoever asked, though the task is now another's" {
  play(() => {
    (crew, id, since) = begin()
    crew.bo.send(crew.asking(id, 5.0))
    crew.edit_plan(id, plan => { plan.worker_id = crew.id_of("cy") })
    crew.ann.send(crew.granting(id, 5.0))
    expect emails(since) == ["bo@example.com, Granted: Insulation"]
  })
}

test "after a handover the old lead is emailed an answer, and the new one isn't sent their own" {
  play(() => {
    (crew, id, since) = begin()
    bos = crew.add_asking("Design", 1.0)
    crew.ann.send(crew.asking(id, 5.0))
    crew.ann.send(Server.team.hand_over(crew.id, crew.id_of("bo")))
    for task_id in [bos, id] { crew.bo.send(crew.granting(task_id, 1.0)) }
    expect emails(since) == ["ann@example.com, Granted: Insulation"]
    expect latest_text(since)[0] == "bo granted your request."
  })
}

test "a refused grant isn't emailed, and of two that are sent together just one is" {
  play(() => {
    (crew, id, since) = begin()
    crew.bo.send(crew.asking(id, 5.0))
    expect refusal(crew.ann, crew.granting(id, 91.0))
      == "That takes 91 h, and the reserve has 90 h."
    expect emails(since) == []

    grant = crew.granting(id, 5.0)
    simulate(only: [], () => {
      expect tasks.map_index(2, _ => refusal(crew.ann, grant)).sorted() == ["", task_has_changed]
    })

    expect crew.figures() == "8 h spent, 7 h allotted, 85 h in reserve"
    expect emails(since) == ["bo@example.com, Granted: Insulation"]
  })
}

test "an email arrives whatever is in its title and its reason" {
  play(() => {
    (crew, id, since) = begin()
    crew.edit_plan(id, plan => { plan.title = "Café\r\nBcc: cy@example.com\u{0}=?utf-8?q?x?=" })
    crew.bo.send(crew.asking(id, 5.0))
    reason = "One\r\n.\r\nTwo\rThree\u{0}{"😀".repeat(900)}"
    crew.ann.send(Server.decisions.decline(crew.id, crew.question(id), reason))
    expect emails(since) == ["bo@example.com, Declined: Café Bcc: cy@example.com =?utf-8?q?x?="]
    expect latest_text(since).has(".")
      and latest_text(since).any(it => it.contains("😀".repeat(900)))
  })
}

test "an email goes to an address that has an accent" {
  play(() => {
    address = each("josé@example.com", "jo@müller.de")
    crew = Crew { ..Crew(), bo: joined_at(address, "Jo") }
    crew.ann.send(Server.team.invite(crew.id, address))
    crew.bo.send(Server.team.accept(crew.id))
    (id, since) = (crew.add("Design", 1.0, worker: "Jo"), checkpoint())
    crew.bo.send(crew.running_past(id, 2.0, 1.0))
    crew.ann.send(crew.granting(id, 1.0))
    expect emails(since) == ["{address.replace("müller", "xn--mller-kva")}, Granted: Design"]
  })
}

// ## Only the team is told anything

type Exit = removed | left | disabled

fn Exit.take_out_bo(self, crew: Crew) {
  match self {
    :removed => crew.ann.send(crew.removing("bo"))
    :left => crew.bo.send(crew.removing("bo"))
    :disabled => signed_in("admin").send(Server.people.set_disabled(crew.id_of("bo"), true))
  }
}

test "someone who is off the team or disabled isn't emailed, and the answer is saved" {
  play(() => {
    (crew, id, since) = begin()
    crew.bo.send(crew.asking(id, 5.0))
    each(Exit.removed, Exit.left, Exit.disabled).take_out_bo(crew)
    crew.ann.send(crew.granting(id, 5.0))
    wait(1h)
    expect crew.figures() == "8 h spent, 7 h allotted, 85 h in reserve"
    expect emails(since) == []
  })
}

// A scene's relay only stalls once it has the mail, so test/slow_relay.py has one that stalls
// before.
test "an email that's held up doesn't go to someone who has since left or been disabled" {
  play(() => {
    (crew, id, since) = begin()
    crew.bo.send(crew.asking(id, 5.0))
    set_peer("smtp", :down)
    crew.ann.send(crew.granting(id, 5.0))
    wait(1s)
    each(Exit.removed, Exit.left, Exit.disabled).take_out_bo(crew)
    set_peer("smtp", :ok)
    wait(1h)
    expect emails(since) == []
  })
}

test "someone who has left and rejoined is emailed the answer" {
  play(() => {
    (crew, id, since) = begin()
    crew.bo.send(crew.asking(id, 5.0))
    Exit.left.take_out_bo(crew)
    add_to_team(crew.ann, crew.id, crew.bo, "bo")
    crew.ann.send(crew.granting(id, 5.0))
    expect emails(since) == ["bo@example.com, Granted: Insulation"]
  })
}

// ## Trouble with mail

test "while the relay is down an answer is saved, and its email goes once, after a restart" {
  play(() => {
    (crew, id, since) = begin()
    set_peer("smtp", :down)
    crew.bo.send(crew.asking(id, 5.0))
    crew.ann.with_timeout(1s).send(crew.granting(id, 5.0))
    crew.bo.send(crew.logging(id, 1.0))
    expect crew.figures() == "9 h spent, 6 h allotted, 85 h in reserve"
    crew.edit_plan(id, plan => { plan.title = "Renamed" })

    // A queue usually gives up after three days.
    wait(each(1m, 240h))
    if each(true, false) { kill() }
    start([])
    set_peer("smtp", :ok)
    wait(11m)
    expect emails(since) == ["bo@example.com, Granted: Insulation"]
    expect latest_text(since)[4..] == ["Granted: 5 h", "Left under the ceiling: 7 h"]

    start([])
    wait(1h)
    expect emails(since).size == 1
  })
}

test "an email that the relay refuses is tried until it's taken, under the same id" {
  play(() => {
    (crew, id, since) = begin()
    crew.bo.send(crew.asking(id, 5.0))
    set_peer("smtp", :status(each(451, 550)))
    crew.ann.send(crew.granting(id, 5.0))
    wait(1h)
    expect stored_rows("kit_jobs").size == 1

    recovered = checkpoint()
    set_peer("smtp", :ok)
    wait(11m)
    expect emails(recovered) == ["bo@example.com, Granted: Insulation"]
    expect Set.of(since.outgoing_calls("MAIL").map(it => it.header("message-id"))).size == 1
  })
}

test "with no way to send mail an answer is saved and never emailed, and earlier emails wait" {
  play(() => {
    (crew, id, since) = begin()
    set_peer("smtp", :down)
    crew.bo.send(crew.asking(id, 5.0))
    crew.ann.send(crew.declining(id))
    wait(1s)

    start([each("SMTP=", "MAIL_FROM=", "SITE_URL=")])
    set_peer("smtp", :ok)
    crew.bo.send(crew.asking(id, 5.0))
    crew.ann.send(crew.granting(id, 5.0))
    expect crew.figures() == "8 h spent, 7 h allotted, 85 h in reserve"
    expect emails(since) == []

    start(usual_settings())
    wait(1h)
    expect emails(since) == ["bo@example.com, Declined: Insulation"]
  })
}

test "whatever fails, a grant is emailed if and only if it was saved" {
  set_time_limit(5m)
  play(() => {
    (crew, id, since) = begin()
    crew.bo.send(crew.asking(id, 5.0))
    grant = crew.granting(id, 5.0)
    simulate(() => {
      _ = crew.ann.post_call(grant)
      wait(1s)  // The server sends the email in this time.
    })

    wait(1h)
    is_saved = crew.reserve() == 85.0
    expect emails(since).all(it => it == "bo@example.com, Granted: Insulation")

    // A copy has the same id, by which a mailbox hides it.
    ids = Set.of(since.outgoing_calls("MAIL").map(it => it.header("message-id")))
    expect ids.size == if is_saved { 1 } else { 0 }
  })
}
