// What someone is told when the lead answers their request. It's saved until it has been emailed,
// so it says how things stood at the answer, however late that is.
import json { Json }
import unicode
import ../share/hours { Amount, Hours, in_hours }

pub type Answer = granted(Amount) | declined | dropped

pub data HeldOutcome { paid: Hours, unfunded: Hours }

// `held` is none if no time was held, and `left` is what the task may still use.
pub data Notice {
  asker_id: Text,
  project_id: Text,
  project_title: Text,
  task_id: Text,
  task_title: Text,
  lead_name: Text,
  asked_for: Amount,
  answer: Answer,
  reason: Text,
  held: HeldOutcome?,
  left: Hours,
}

pub Notice is Json { is_saved = true }

table Answer.heading(self) -> Str {
  :granted(_) => "Granted"
  :declined   => "Declined"
  :dropped    => "Dropped"
}

table Answer.deed(self) -> Str {
  :granted(_) => "granted your request"
  :declined   => "declined your request"
  :dropped    => "dropped the task"
}

pub fn Notice.subject(self) -> Text { "{@answer.heading()}: {on_one_line(@task_title)}" }

pub fn Notice.body(self, site_url: Href) -> Text {
  var lines: List<Text> = [
    "{on_one_line(@lead_name)} {@answer.deed()}.",
    "",
    "Project: {on_one_line(@project_title)}",
    "Task: {on_one_line(@task_title)}",
    "Asked for: {in_hours(@asked_for)}",
  ]

  if @answer is :granted(hours) { lines.push("Granted: {in_hours(hours)}") }
  if @held is some(HeldOutcome { paid, unfunded }) {
    lines.push("Held time: {in_hours(paid)} paid, {in_hours(unfunded)} unfunded")
  }

  if @answer is not :dropped { lines.push("Left under the ceiling: {in_hours(@left)}") }
  if not @reason.is_blank() { lines.push("\nReason: {@reason}") }

  link: Href = "{site_url}/projects/{@project_id}/board/{@task_id}"
  "{lines.join("\n")}\n\nOpen the task:\n{link}\n"
}

// A title or a name may have any character, and a mail with a control character in its subject
// can't be sent.
fn on_one_line(text: Str) -> Text {
  parts = unicode.split_where(
    text,
    letter => unicode.category(letter) is :control | :line_separator | :paragraph_separator,
  )

  parts.filter(part => not part.is_empty()).join(" ")
}
