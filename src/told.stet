// What it means for an email to tell of an answer, which `answer_mail.queue` claims, and proofs
// that each answer calls that with the request that it ended. Nothing runs this code.
import calls { Seen }
import server/backend { Tx, User }
import ../share/card { Question, Standing }
import ../share/hours { Amount }
import ../share/request { Request }
import ../share/texts { Note }
import ./answer_mail
import ./decisions
import ./event { Event, Reason }
import ./lookup { event_in, project_in, task_in }
import ./notice { Notice }
import ./state { Key, State }
import ./task { Task }

pub spec fn is_in_the_history(line: Event, db: State, project_id: Str) -> Bool {
  any id: Text { identical(event_in(db, project_id, id), some(line)) }
}

pub spec fn is_saved(task: Task, db: State, key: Key) -> Bool {
  task_in(db, key.0, key.1) is some(saved)
    and identical(saved, Task { ..task, revision: saved.revision })
}

pub spec fn is_owed(waiting: Request?, line: Event) -> Bool {
  line.what is :granted(_) | :declined | :dropped
    and waiting is some(request)
    and request.asker_id != line.person_id
}

pub spec fn is_for_whoever_asked(notice: Notice, waiting: Request?) -> Bool {
  waiting is some(request)
    and notice.asker_id == request.asker_id
    and notice.asked_for == request.hours
}

pub spec fn agrees_with(notice: Notice, line: Event, db: State) -> Bool {
  has_the_answer = match notice.answer {
    :granted(hours) => line.what is :granted(saved) and saved == hours
    :declined => line.what is :declined
    :dropped => line.what is :dropped
  }

  has_the_held_time = match (notice.held, line.settled) {
    (some(held), some(settled)) => held.paid == settled.paid and held.unfunded == settled.unfunded
    (none, none) => true
    else => false
  }

  has_the_answer
    and has_the_held_time
    and notice.task_id == line.task_id
    and notice.reason == line.reason
    and notice.lead_name == (db.names.row(line.person_id) else "")
}

pub spec fn has_what_the_answer_left(notice: Notice, db: State) -> Bool {
  project_in(db, notice.project_id) is some(project)
    and notice.project_title == project.details.title
    and task_in(db, notice.project_id, notice.task_id) is some(task)
    and notice.task_title == task.details.title
    and (task.status is :finished | :dropped or notice.left == task.ceiling - task.spent)
}

spec fn was_waiting(waiting: Request?, before: State, key: Key) -> Bool {
  task_in(before, key.0, key.1) is some(task)
    and identical(waiting, if task.status is :asking(request) { some(request) } else { none })
}

pub fn a_grant_is_told_once(
  user: User,
  edit db: State,
  edit tx: Tx,
  project_id: Text,
  seen: Seen<Question>,
  hours: Amount,
  reason: Note,
) {
  claim if succeeds { answer_mail.queue.calls.size == 1 }
  claim before answer_mail.queue(_, _, lead, waiting, line) {
    lead.project_id() == project_id
      and was_waiting(waiting, old db, (project_id, seen.value.id))
      and line.task_id == seen.value.id
      and line.person_id == user.id
      and line.what == :granted(hours)
      and line.reason == reason
  }

  decisions.grant(user, edit db, edit tx, project_id, seen, hours, reason: reason)
}

pub fn a_decline_is_told_once(
  user: User,
  edit db: State,
  edit tx: Tx,
  project_id: Text,
  seen: Seen<Question>,
  reason: Reason,
) {
  claim if succeeds { answer_mail.queue.calls.size == 1 }
  claim before answer_mail.queue(_, _, lead, waiting, line) {
    lead.project_id() == project_id
      and was_waiting(waiting, old db, (project_id, seen.value.id))
      and line.task_id == seen.value.id
      and line.person_id == user.id
      and line.what is :declined
      and line.reason == reason
  }

  decisions.decline(user, edit db, edit tx, project_id, seen, reason)
}

pub fn a_drop_is_told_once(
  user: User,
  edit db: State,
  edit tx: Tx,
  project_id: Text,
  seen: Seen<Standing>,
  reason: Note,
) {
  claim if succeeds { answer_mail.queue.calls.size == 1 }
  claim before answer_mail.queue(_, _, lead, waiting, line) {
    lead.project_id() == project_id
      and was_waiting(waiting, old db, (project_id, seen.value.id))
      and line.task_id == seen.value.id
      and line.person_id == user.id
      and line.what is :dropped
      and line.reason == reason
  }

  decisions.drop_task(user, edit db, edit tx, project_id, seen, reason: reason)
}
