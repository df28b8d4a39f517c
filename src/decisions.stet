// Asking for more hours, answering, and closing a task.
import calls { Seen }
import server/backend { Tx, User }
import ../share/card { Question, Standing }
import ../share/hours { Amount }
import ../share/request { LeftToDo, Request }
import ../share/texts { Note }
import ./access
import ./answer_mail
import ./board
import ./event { Reason }
import ./ledger
import ./state { State }
import ./task { Task }

const out_of_date = "This task has changed since you saw it. Have another look before you decide."

// These only compare what the browser sent. The saved task says what's allowed.
fn check_as_seen(task: Task, seen: Seen<Standing>) {
  seen.check_unchanged(board.standing_of(seen.value.id, task), message: out_of_date)
}

fn check_request_as_seen(task: Task, seen: Seen<Question>) {
  seen.check_unchanged(board.question_of(seen.value.id, task), message: out_of_date)
}

export mutation ask(
  user: User,
  edit db: State,
  edit tx: Tx,
  project_id: Text,
  task_id: Text,
  hours: Amount,
  left_to_do: LeftToDo,
) {
  me = access.teammate(db, user, project_id)
  var task = me.task_to_work_on(db, task_id)
  request = Request { asker_id: me.id, at: tx.now, hours, left_to_do }
  task.ask(request)
  ledger.record(edit db, edit tx, me, task_id, task, :asked(request))
}

export mutation withdraw(
  user: User,
  edit db: State,
  edit tx: Tx,
  project_id: Text,
  seen: Seen<Question>,
) {
  me = access.teammate(db, user, project_id)
  var task = me.task_to_work_on(db, seen.value.id)
  check_request_as_seen(task, seen)
  task.end_request()
  ledger.record_ending(edit db, edit tx, me, seen.value.id, task, :withdrew)
}

// The lead may grant more or less than was asked for.
export mutation grant(
  user: User,
  edit db: State,
  edit tx: Tx,
  project_id: Text,
  seen: Seen<Question>,
  hours: Amount,
  reason: Note = "",
) {
  me = access.teammate(db, user, project_id)
  var task = me.task_to_decide(db, seen.value.id, :grant)
  check_request_as_seen(task, seen)
  request = task.request()
  task.grant(hours)
  line =
    ledger.record_ending(edit db, edit tx, me, seen.value.id, task, :granted(hours), reason: reason)
  answer_mail.queue(db, edit tx, me, request, line, task)
}

export mutation decline(
  user: User,
  edit db: State,
  edit tx: Tx,
  project_id: Text,
  seen: Seen<Question>,
  reason: Reason,
) {
  me = access.teammate(db, user, project_id)
  var task = me.task_to_decide(db, seen.value.id, :decline)
  check_request_as_seen(task, seen)
  request = task.request()
  task.end_request()
  line = ledger.record_ending(edit db, edit tx, me, seen.value.id, task, :declined, reason: reason)
  answer_mail.queue(db, edit tx, me, request, line, task)
}

export mutation finish(
  user: User,
  edit db: State,
  edit tx: Tx,
  project_id: Text,
  seen: Seen<Standing>,
) {
  me = access.teammate(db, user, project_id)
  var task = me.task_to_work_on(db, seen.value.id)
  check_as_seen(task, seen)
  task.finish()
  ledger.record_ending(edit db, edit tx, me, seen.value.id, task, :finished)
}

export mutation drop_task(
  user: User,
  edit db: State,
  edit tx: Tx,
  project_id: Text,
  seen: Seen<Standing>,
  reason: Note = "",
) {
  me = access.teammate(db, user, project_id)
  var task = me.task_to_decide(db, seen.value.id, :drop)
  check_as_seen(task, seen)
  request = task.request()
  task.give_up()
  line = ledger.record_ending(edit db, edit tx, me, seen.value.id, task, :dropped, reason: reason)
  answer_mail.queue(db, edit tx, me, request, line, task)
}

// The task takes back the hours that it returned, so the reserve has to have them still.
export mutation reopen(
  user: User,
  edit db: State,
  edit tx: Tx,
  project_id: Text,
  seen: Seen<Standing>,
) {
  me = access.teammate(db, user, project_id)
  var task = me.task_to_decide(db, seen.value.id, :reopen)
  check_as_seen(task, seen)
  task.reopen()
  ledger.record(edit db, edit tx, me, seen.value.id, task, :reopened)
}
