// The wording of an answer's email.
import smtp

const site: Href = "https://app.example"

const sample: Notice = Notice {
  asker_id: "bo",
  project_id: "p",
  project_title: "Museum site",
  task_id: "t",
  task_title: "Insulation",
  lead_name: "Ann",
  asked_for: 4.0,
  answer: :granted(1.25),
  reason: "Skip the loft.\nAnd the shed.",
  held: HeldOutcome { paid: 1.25, unfunded: 1.75 },
  left: 0.0,
}

test "a grant's email has every part" {
  expect sample.subject() == "Granted: Insulation"
  expect sample.body(site) == """
    Ann granted your request.

    Project: Museum site
    Task: Insulation
    Asked for: 4 h
    Granted: 1.25 h
    Held time: 1.25 h paid, 1.75 h unfunded
    Left under the ceiling: 0 h

    Reason: Skip the loft.
    And the shed.

    Open the task:
    https://app.example/projects/p/board/t

    """
}

test "a drop's email says nothing of hours left, a blank reason, or time that wasn't held" {
  dropped = Notice { ..sample, answer: :dropped, reason: each("", " \n"), held: none }
  expect dropped.subject() == "Dropped: Insulation"
  expect dropped.body(site) == """
    Ann dropped the task.

    Project: Museum site
    Task: Insulation
    Asked for: 4 h

    Open the task:
    https://app.example/projects/p/board/t

    """
}

test "a title or a name is put on one line, and is otherwise as it was typed" {
  gap = each("\n", "\r\n", "\t", "\u{0}", "\u{7f}", "\u{85}", "\u{2028}", "\u{2029}")
  typed: Text = "Café  roof{gap}Bcc: mal"
  broken = Notice { ..sample, project_title: typed, task_title: typed, lead_name: typed }
  mended: Text = "Café  roof Bcc: mal"
  expect broken.subject() == "Granted: {mended}"
  expect broken.body(site)
    == Notice { ..sample, project_title: mended, task_title: mended, lead_name: mended }.body(site)
}

test "any notice can be saved, and makes a mail that can be sent" (notice: Notice) {
  expect json.decode<Notice>(json.encode(notice)) == notice

  address = smtp.Address.parse("bo@example.com") else panic("that's an address")
  mailbox = smtp.Mailbox { name: "", address }
  smtp.Mail {
    sender: mailbox,
    to: [mailbox],
    subject: notice.subject(),
    text: notice.body(site),
  }.validate()
}
