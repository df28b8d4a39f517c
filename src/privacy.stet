// Proves that a project tells an outsider nothing. Nothing calls this code.
import calls { CallError, Edit, Seen }
import time
import server/backend { Tx, User }
import ../share/card { Plan, Question, Standing }
import ../share/hours { Amount }
import ../share/offer { Offer }
import ../share/request { LeftToDo }
import ../share/texts { Note }
import ./board
import ./decisions
import ./event { Reason }
import ./history
import ./planning
import ./project { Details }
import ./projects
import ./reserve
import ./state { State }
import ./team
import ./work { EntryHours, NewRequest }

// Every export that takes a project's id, with its other parameters. Add a case for each new one.
// This leaves out the two that answer an invitation, which are meant for outsiders.
pub type Call =
  | overview
  | cards
  | card(Text)
  | history(Text, Size)
  | latest_answer(Text)
  | report
  | entries(Text, Size)
  | timesheet
  | team
  | lead_is_disabled
  | describe(Edit<Details>)
  | add_task(Plan)
  | edit_task(Text, Edit<Plan>)
  | take_task(Text)
  | log_time(Text, Amount, time.Date, Note)
  | log_past_ceiling(Text, Seen<Offer>, Amount, time.Date, Note, NewRequest?)
  | take_back(Seen<EntryHours>)
  | lower(Seen<EntryHours>, Amount)
  | ask(Text, Amount, LeftToDo)
  | withdraw(Seen<Question>)
  | grant(Seen<Question>, Amount, Note)
  | decline(Seen<Question>, Reason)
  | finish(Seen<Standing>)
  | drop_task(Seen<Standing>, Note)
  | reopen(Seen<Standing>)
  | invite(Text)
  | uninvite(Text)
  | remove(Text)
  | hand_over(Text)

fn make(user: User, edit db: State, edit tx: Tx, id: Text, call: Call) {
  match call {
    :overview => _ = projects.one(user, db, id)
    :cards => _ = board.cards(user, db, id)
    :card(task_id) => _ = board.card(user, db, id, task_id)
    :history(task_id, at_most) => _ = history.of_task(user, db, id, task_id, at_most)
    :latest_answer(task_id) => _ = history.latest_answer(user, db, id, task_id)
    :report => _ = reserve.report(user, db, id)
    :entries(task_id, at_most) => _ = work.entries(user, db, id, task_id, at_most)
    :timesheet => _ = work.timesheet(user, db, id)
    :team => _ = team.team_of(user, db, tx.members, id)
    :lead_is_disabled => _ = team.has_disabled_lead(user, db, tx.members, id)
    :describe(change) => _ = projects.describe(user, edit db, id, change)
    :add_task(plan) => _ = planning.add_task(user, edit db, edit tx, id, plan)
    :edit_task(task_id, change) =>
      _ = planning.edit_task(user, edit db, edit tx, id, task_id, change)
    :take_task(task_id) => planning.take_task(user, edit db, id, task_id)
    :log_time(task_id, hours, day, note) =>
      work.log_time(user, edit db, edit tx, id, task_id, hours, day, note)
    :log_past_ceiling(task_id, offered, hours, day, note, asking) =>
      work.log_past_ceiling(user, edit db, edit tx, id, task_id, offered, hours, day, note, asking)
    :take_back(seen) => work.take_back(user, edit db, edit tx, id, seen)
    :lower(seen, hours) => work.lower(user, edit db, edit tx, id, seen, hours)
    :ask(task_id, hours, left) => decisions.ask(user, edit db, edit tx, id, task_id, hours, left)
    :withdraw(seen) => decisions.withdraw(user, edit db, edit tx, id, seen)
    :grant(seen, hours, reason) =>
      decisions.grant(user, edit db, edit tx, id, seen, hours, reason: reason)
    :decline(seen, reason) => decisions.decline(user, edit db, edit tx, id, seen, reason)
    :finish(seen) => decisions.finish(user, edit db, edit tx, id, seen)
    :drop_task(seen, reason) =>
      decisions.drop_task(user, edit db, edit tx, id, seen, reason: reason)
    :reopen(seen) => decisions.reopen(user, edit db, edit tx, id, seen)
    :invite(to) => team.invite(user, edit db, edit tx, id, to)
    :uninvite(address) => team.uninvite(user, edit db, id, address)
    :remove(person_id) => team.remove(user, edit db, id, person_id)
    :hand_over(person_id) => team.hand_over(user, edit db, edit tx, id, person_id)
  }
}

// Whatever is saved, and whatever their role, someone who isn't on a team gets one fixed refusal
// and changes nothing. So they can't even tell whether the project exists.
pub fn an_outsider_is_always_told_the_same(
  user: User,
  edit db: State,
  edit tx: Tx,
  project_id: Text,
  call: Call,
) -> ProofOnly<Bool> fails nothing {
  claim result

  if db.seats.has((project_id, user.id)) { return proof_only(true) }
  expected: CallError = calls.not_found("There's no such project, or you aren't on its team.")
  make(user, edit db, edit tx, project_id, call) catch failure {
    return proof_only(
      failure is CallError(refusal) and identical(refusal, expected) and identical(db, old db)
    )
  }

  proof_only(false)
}
