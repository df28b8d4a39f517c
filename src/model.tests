// Runs generated steps on the real server and on a plain model of NOTES.md, and compares them after
// each. The model shares no code with the server.
import calls { Edit, ExportCall, Seen }
import test_tabs { css }
import server/scenarios { Checkpoint, TestClient, checkpoint, kill, start, wait }
import ../share/card { Plan, Standing }
import ../share/hours { Amount, Hours, in_hours }
import ./board
import ./budget { Budget }
import ./crew { Crew, as_seen, refusal, task_has_changed }
import ./decisions
import ./history
import ./main { play }
import ./planning
import ./projects
import ./reserve
import ./team
import ./work { EntryHours }

type Person = ann | bo | cy

// Hours are chosen beside the limit that applies, so that runs often reach it.
type Portion = a_hundredth | half | the_limit | just_over

type Deed =
  | add(Portion, Person?)
  | replan(Portion)
  | assign(Person?)
  | take_task
  | log(Portion)
  | run_past(by: Portion, is_asking: Bool)
  | take_back
  | lower(Portion)
  | ask
  | withdraw
  | decline
  | grant(Portion)
  | finish
  | give_up
  | reopen
  | hand_over(Person)
  | bo_leaves
  | bo_rejoins
  | restart

type TaskChoice = Int where 0 <= it <= 4

// If `by` is none, the lead does it.
data Step { deed: Deed, by: Person?, task: TaskChoice }
type Steps = List<Step> where it.size <= 24

fn Portion.of_limit(self, limit: Hours) -> Amount {
  hundredths = match self {
    :a_hundredth => 1
    :half => limit.units / 2
    :the_limit => limit.units
    :just_over => limit.units + 1
  }

  Hours.units(max(hundredths, 1))
}

// ## The model

// Every request is for this much.
const asked_for: Amount = 1.0

data Time { person: Person, hours: Hours, is_unfunded: Bool = false }

data Job {
  worker: Person?,
  planned: Hours,
  granted: Hours = 0.0,
  logged: List<Time> = [],
  held: Time? = none,
  asker: Person? = none,
  is_closed: Bool = false,
  signatures: List<Text> = [],               // who is named by each line of its history
  settled: List<(Text, Hours, Hours)> = [],  // whose held time was paid, and left unfunded
  corrections: List<(Text, Hours)> = [],     // whose time the lead took hours off, and how many
}

fn Job.is_asking(self) -> Bool { @asker is not none }
fn Job.spent(self) -> Hours { @logged.filter(it => not it.is_unfunded).sum(it => it.hours) }
fn Job.unfunded(self) -> Hours { @logged.filter(it => it.is_unfunded).sum(it => it.hours) }
fn Job.unused(self) -> Hours { @planned + @granted - @spent() }

fn Job.returned(self) -> Hours {
  if @is_closed { @unused() } else { 0.0 }
}

// `facts` has the lines of its text that give hours, and `task` is the one that it links to.
data Email { to: Text, subject: Text, from_lead: Text, facts: List<Text>, task: Int }

// `levels` has the reserve after each of its moves.
data Model {
  lead: Person = :ann,
  away: Person? = none,
  jobs: List<Job> = [],
  levels: List<Hours> = [],
  emails: List<Email> = [],
}

fn Model.budget(self) -> Budget {
  spent = @jobs.sum(it => it.spent())
  allotted = @jobs.sum(it => it.unused() - it.returned())
  Budget { total: 100.0, spent, allotted, reserve: 100.0 - spent - allotted }
}

// An open task is free to take while its worker is off the team.
fn Model.worker_of(self, job: Job) -> Person? {
  if job.worker == @away and not job.is_closed { none } else { job.worker }
}

fn Model.hours_for(self, deed: Deed, at: Int) -> Amount {
  match deed {
    :add(portion, _) | :grant(portion) => portion.of_limit(@budget().reserve)
    :run_past(portion, _) => @jobs[at].unused() + portion.of_limit(asked_for)
    :replan(portion) => portion.of_limit(@budget().reserve + @jobs[at].planned)
    :log(portion) => portion.of_limit(@jobs[at].unused())
    :lower(portion) => portion.of_limit((@jobs[at].logged.last()?.hours else 0.0) - 0.01)
    else => asked_for
  }
}

fn Model.allows(self, person: Person, deed: Deed, at: Int, hours: Hours) -> Bool {
  (is_lead, left) = (person == @lead, @budget().reserve)
  if deed is :restart { return true }
  if deed is :bo_leaves { return @away is none and @lead != :bo }
  if deed is :bo_rejoins { return @away is not none }
  if @away == person { return false }
  if deed is :add(_, some(named)) | :assign(some(named)) | :hand_over(named) and @away == named {
    return false
  }

  if deed is :add(_, _) { return is_lead and hours <= left }

  job = @jobs[at]
  may_decide = is_lead and not job.is_closed
  may_work = (is_lead or job.worker == person) and not job.is_closed
  may_correct = is_lead and not job.logged.is_empty()
  is_untouched = job.spent() == 0.0 and job.granted == 0.0
  match deed {
    :replan(_) =>
      may_decide and (hours == job.planned or (is_untouched and hours - job.planned <= left))
    :assign(_) | :give_up => may_decide
    :take_task => @worker_of(job) is none and not job.is_closed
    :log(_) => may_work and hours <= job.unused()
    :run_past(_, is_asking) => may_work
      and is_asking != job.is_asking()
      and 0.0 < job.unused()
      and hours - job.unused() <= asked_for
    :take_back =>
      not job.is_asking() and (may_correct or (may_work and job.logged.last()?.person == person))
    :lower(_) => is_lead and not job.is_asking() and hours < (job.logged.last()?.hours else 0.0)
    :ask => may_work and not job.is_asking() and job.spent() > 0.0
    :withdraw => may_work and job.is_asking()
    :decline => may_decide and job.is_asking()
    :grant(_) => may_decide and job.is_asking() and hours <= left
    :finish => may_work
    :reopen => is_lead and job.is_closed and job.unused() <= left
    :add(_, _) | :hand_over(_) => is_lead
    :bo_leaves | :bo_rejoins | :restart => panic("that isn't done to a task")
  }
}

fn Model.apply(edit self, person: Person, deed: Deed, at: Int, hours: Hours) {
  level = @budget().reserve
  match deed {
    :add(_, worker) => @jobs.push(Job { worker, planned: hours, signatures: [person.name] })
    :hand_over(heir) => @lead = heir
    :bo_leaves => @away = :bo
    :bo_rejoins => @away = none
    :assign(none) if @worker_of(@jobs[at]) is none => {}  // The lead has chosen no other worker.
    :restart => {}
    else => {
      if person == @lead { @jobs[at].note_any_correction(deed, hours) }
      @note_any_email(deed, at, hours)
      @jobs[at].apply(person, deed, hours)
    }
  }

  if @budget().reserve != level { @levels.push(@budget().reserve) }
}

fn Model.note_any_email(edit self, deed: Deed, at: Int, hours: Hours) {
  job = copy @jobs[at]
  asker = job.asker else return
  if asker == @lead or @away == asker or deed is not (:grant(_) | :decline | :give_up) { return }

  granted: Hours = if deed is :grant(_) { hours } else { 0.0 }
  paid = min(job.held?.hours else 0.0, granted)
  var facts: List<Text> = ["Asked for: {in_hours(asked_for)}"]
  if granted > 0.0 { facts.push("Granted: {in_hours(granted)}") }
  if job.held is some(held) {
    facts.push("Held time: {in_hours(paid)} paid, {in_hours(held.hours - paid)} unfunded")
  }

  if deed is not :give_up {
    facts.push("Left under the ceiling: {in_hours(job.unused() + granted - paid)}")
  }

  heading = if deed is :grant(_) {
    "Granted"
  } else if deed is :decline {
    "Declined"
  } else {
    "Dropped"
  }

  @emails.push(Email {
    to: "{asker.name}@example.com",
    subject: "{heading}: Design",
    from_lead: @lead.name,
    facts,
    task: at,
  })
}

fn Job.note_any_correction(edit self, deed: Deed, hours: Hours) {
  latest = @logged.last() else return
  if deed is :take_back { @corrections.push((latest.person.name, latest.hours)) }
  if deed is :lower(_) {
    @corrections.push((latest.person.name, latest.hours - hours))
  }
}

fn Job.end_request(edit self, granted: Hours) {
  (@asker, @granted) = (none, @granted + granted)
  Time { person, hours, .. } = @held.take() else return
  paid = min(hours, granted)
  if paid > 0.0 { @logged.push(Time { person, hours: paid }) }
  if paid < hours {
    @logged.push(Time { person, hours: hours - paid, is_unfunded: true })
  }

  @settled.push((person.name, paid, hours - paid))
}

fn Job.apply(edit self, person: Person, deed: Deed, hours: Hours) {
  is_silent =
    deed is :assign(_) | :take_task | :log(_) or (deed is :replan(_) and hours == @planned)
  if not is_silent { @signatures.push(person.name) }
  match deed {
    :replan(_) => @planned = hours
    :assign(worker) => @worker = worker
    :take_task => @worker = person
    :log(_) => @logged.push(Time { person, hours })
    :run_past(_, _) => {
      fits = @unused()
      @logged.push(Time { person, hours: fits })
      (@held, @asker) = (Time { person, hours: hours - fits }, @asker else person)
    }
    :take_back => _ = @logged.pop()
    :lower(_) => @logged[@logged.size - 1].hours = hours
    :ask => @asker = person
    :withdraw | :decline => @end_request(0.0)
    :grant(_) => @end_request(hours)
    :finish | :give_up => {
      @end_request(0.0)
      @is_closed = true
    }
    :reopen => @is_closed = false
    :add(_, _) | :hand_over(_) | :bo_leaves | :bo_rejoins | :restart =>
      panic("that isn't done to a task")
  }
}

// ## The server

data Run { crew: Crew, ids: List<Text>, since: Checkpoint, model: Model = Model {} }

fn Run.new() -> Run {
  crew = Crew()
  Run { crew, ids: Person.all.map(it => crew.id_of(it.name)), since: checkpoint() }
}

fn Run.client_of(self, person: Person) -> TestClient {
  [copy @crew.ann, copy @crew.bo, copy @crew.cy][Int(person)]
}

// A panic or a broken rule of the store doesn't count as a refusal.
fn is_accepted<T: Owned>(client: TestClient, call: ExportCall<T>) -> Bool {
  _ = client.send(call) catch error {
    expect error.kind is :invalid | :forbidden | :not_found
    return false
  }

  true
}

fn Run.latest_entry(self, task_id: Str) -> Seen<EntryHours> {
  @crew.entries(task_id).first().map(it => as_seen(it))
    else Seen.of(EntryHours { id: "none", hours: 1.0 })
}

// Whether he's emailed depends on where he is when it's sent, so that's waited for.
fn Run.move_bo(self, deed: Deed) -> Bool {
  wait(1m)
  (id, lead) = (copy @crew.id, @client_of(@model.lead))
  if deed is :bo_leaves {
    return is_accepted(@crew.bo, Server.team.remove(id, @ids[1]))
  }

  is_accepted(lead, Server.team.invite(id, "bo@example.com"))
    and is_accepted(@crew.bo, Server.team.accept(id))
}

fn Run.send(self, person: Person, deed: Deed, at: Int, hours: Amount) -> Bool {
  Crew { id, ann, .. } = @crew
  client = @client_of(person)
  if deed is :add(_, worker) {
    added = Plan { title: "Design", hours, worker_id: worker.map(it => @ids[Int(it)]) }
    return is_accepted(client, Server.planning.add_task(id, added))
  }

  card = ann.send(Server.board.cards(id))[at]
  var plan = copy card.plan
  if deed is :replan(_) { plan.hours = hours }
  if deed is :assign(worker) { plan.worker_id = worker.map(it => @ids[Int(it)]) }
  call = match deed {
    :add(_, _) | :replan(_) | :assign(_) => {
      return is_accepted(client, Server.planning.edit_task(id, card.id, Edit.of(card.plan, plan)))
    }
    :take_task => Server.planning.take_task(id, card.id)
    :log(_) => @crew.logging(card.id, hours)
    :run_past(_, is_asking) =>
      @crew.running_past(card.id, hours, if is_asking { asked_for } else { none })
    :take_back => Server.work.take_back(id, @latest_entry(card.id))
    :lower(_) => Server.work.lower(id, @latest_entry(card.id), hours)
    :ask => Server.decisions.ask(id, card.id, hours, "The rest")
    :withdraw => @crew.withdrawing(card.id)
    :decline => @crew.declining(card.id)
    :grant(_) => @crew.granting(card.id, hours)
    :finish => @crew.finishing(card.id)
    :give_up => @crew.dropping(card.id)
    :reopen => @crew.reopening(card.id)
    :hand_over(heir) => Server.team.hand_over(id, @ids[Int(heir)])
    :bo_leaves | :bo_rejoins => return @move_bo(deed)
    :restart => {
      kill()
      start([])
      return true
    }
  }

  is_accepted(client, call)
}

// Returns who took the step and for how many hours, if it was accepted.
fn Run.take_step(edit self, step: Step) -> (Person, Hours)? {
  (person, at) = (step.by else @model.lead, step.task % max(@model.jobs.size, 1))
  hours = @model.hours_for(step.deed, at)
  is_allowed = @model.allows(person, step.deed, at, hours)
  expect @send(person, step.deed, at, hours) == is_allowed
  if is_allowed { @model.apply(person, step.deed, at, hours) }
  expect @crew.cy.send(Server.projects.one(@crew.id)).budget == @model.budget()
  if is_allowed { (person, hours) } else { none }
}

fn Run.compare_screens(self) {
  Crew { id, cy, .. } = @crew
  (report, cards) = (cy.send(Server.reserve.report(id)), cy.send(Server.board.cards(id)))
  expect report.moves.map(it => it.level) == @model.levels
  expect report.moves.sum(it => it.change) == @model.budget().reserve - 100.0
  expect report.planned == @model.jobs.sum(it => it.planned)
  expect cy.send(Server.projects.one(id)).unfunded == @model.jobs.sum(it => it.unfunded())
  expect cards.size == @model.jobs.size
  for at, job in @model.jobs {
    card = cards[at]
    effect = report.effects.first_where(it => it.task_id == card.id)
    expect (effect?.drained else 0.0, effect?.refilled else 0.0) == (job.granted, job.returned())
    expect (card.standing.spent, card.allotted) == (job.spent(), job.unused() - job.returned())
    expect (@crew.held(card.id), card.unfunded) == (job.held?.hours else 0.0, job.unfunded())
    expect card.whose_held_time == job.held.map(it => Text(it.person.name))
    expect card.worker == @model.worker_of(job).map(it => Text(it.name))

    lines = cy.send(Server.history.of_task(id, card.id, 100)).reversed()
    expect lines.map(it => it.person) == job.signatures
    corrections = lines.filter_map(line => if line.what is :corrected(correction) {
      (line.whose_time, Hours(correction.hours))
    } else {
      none
    })

    expect corrections == job.corrections
    settled = lines.filter_map(
      line => line.settled.map(it => (line.whose_time, Hours(it.paid), Hours(it.unfunded)))
    )
    expect settled == job.settled
    entries = cy.send(Server.work.entries(id, card.id, 100)).reversed()
    expect entries.map(it => (it.person, it.hours, it.is_unfunded))
      == job.logged.map(it => (Text(it.person.name), it.hours, it.is_unfunded))
  }
}

// Emails come in any order, and a restart may cut the sending of one short. Its copy has the same
// id.
fn Run.compare_emails(self) {
  wait(1m)
  task_ids = @crew.cy.send(Server.board.cards(@crew.id)).map(it => copy it.id)
  received = Map.of(@since.outgoing_calls("MAIL"), it => (it.header("message-id"), copy it))
  emails = received.values().map(it => Email {
    to: it.text.words().list()[1],
    subject: it.header("subject"),
    from_lead: it.body.cut(' ').0,
    facts: it.body.lines().filter(line => line.contains(" h")).map(line => Text(line)),
    task: task_ids.find_where(id => it.contains("/board/{id}")) else panic("it links to no task"),
  })

  expect emails.size == @model.emails.size
  for email in @model.emails {
    expect (email, emails.count(it => it == email))
      == (email, @model.emails.count(it => it == email))
  }
}

// This leaves a task that's asking, one that's half done, a free one, and one that has both
// unfunded and held time.
const opening: List<Step> = [
  Step { deed: :add(:half, :bo), by: none, task: 0 },
  Step { deed: :add(:half, :cy), by: none, task: 0 },
  Step { deed: :add(:half, none), by: none, task: 0 },
  Step { deed: :log(:the_limit), by: :bo, task: 0 },
  Step { deed: :ask, by: :bo, task: 0 },
  Step { deed: :log(:half), by: :cy, task: 1 },
  Step { deed: :add(:half, :bo), by: none, task: 0 },
  Step { deed: :run_past(:the_limit, true), by: :bo, task: 3 },
  Step { deed: :grant(:a_hundredth), by: none, task: 3 },
  Step { deed: :ask, by: :bo, task: 3 },
  Step { deed: :grant(:half), by: none, task: 3 },
  Step { deed: :run_past(:half, true), by: :bo, task: 3 },
]

fn compare(steps: [Step]) {
  play(() => {
    var run = Run()
    for step in opening + steps { _ = run.take_step(step) }
    run.compare_screens()
    _ = run.take_step(Step { deed: :bo_rejoins, by: none, task: 0 })
    run.compare_screens()
    run.compare_emails()
  })
}

test "the server agrees with a plain model" (steps: Steps) with scenarios {
  set_time_limit(5m)
  compare(steps)
}

test "whatever has happened, the lead can take back every hour that's logged" (steps: Steps)
    with scenarios {
  set_time_limit(5m)
  play(() => {
    var run = Run()
    for step in opening + steps { _ = run.take_step(step) }
    lead = run.client_of(run.model.lead)
    for card in lead.send(Server.board.cards(run.crew.id)) {
      if card.standing.request is not none { lead.send(run.crew.withdrawing(card.id)) }
    }

    for entry in lead.send(Server.work.timesheet(run.crew.id)) {
      expect refusal(lead, Server.work.take_back(run.crew.id, as_seen(entry))) == ""
    }

    expect lead.send(Server.projects.one(run.crew.id)).budget.spent == 0.0
    expect lead.send(Server.board.cards(run.crew.id)).all(it => it.unfunded == 0.0)
  })
}

// This doesn't ask the model where an hour should be, but only that it's somewhere.
test "no accepted hour is lost, counted twice or put in another's name" (steps: Steps)
    with scenarios {
  set_time_limit(5m)
  play(() => {
    var run = Run(), entered: List<Hours> = [0.0, 0.0, 0.0]
    Crew { id, ann, .. } = copy run.crew
    for step in opening + steps.filter(it => it.deed is not (:take_back | :lower(_))) {
      (person, hours) = run.take_step(step) else continue
      if step.deed is :log(_) | :run_past(_, _) { entered[Int(person)] += hours }
    }

    (rows, cards) = (ann.send(Server.work.timesheet(id)), ann.send(Server.board.cards(id)))
    for person in Person.all {
      held = cards.filter(it => it.whose_held_time == person.name).sum(it => run.crew.held(it.id))
      expect rows.filter(it => it.person == person.name).sum(it => it.hours) + held
        == entered[Int(person)]
    }
  })
}

// A drop suits any open task, and a reopening any other, so only its age can stop one of these.
test "no decision is taken on a task as it was before a step" (steps: Steps) with scenarios {
  set_time_limit(5m)
  play(() => {
    var run = Run(), outdated = Map<Int, List<Seen<Standing>>>()
    Crew { id, ann, .. } = copy run.crew
    for step in opening + steps {
      (earlier, cards) = (copy run.model.jobs, ann.send(Server.board.cards(id)))
      _ = run.take_step(step)
      for at, was in earlier {
        job = run.model.jobs[at]
        if (job.signatures, job.logged) == (was.signatures, was.logged) { continue }
        edit sightings = outdated.get_or_insert(at, [])
        sightings.push(Seen.of(cards[at].standing))
        for seen in sightings {
          call = if job.is_closed {
            Server.decisions.reopen(id, seen)
          } else {
            Server.decisions.drop_task(id, seen)
          }

          expect refusal(run.client_of(run.model.lead), call) == task_has_changed
        }
      }
    }
  })
}

// ## The page

const buttons: List<(Text, Deed)> = [
  ("Edit task", :assign(none)),
  ("Take this task", :take_task),
  ("Log time", :log(:a_hundredth)),
  ("Ask for more", :ask),
  ("Withdraw the request", :withdraw),
  ("Decline", :decline),
  ("Grant", :grant(:a_hundredth)),
  ("Finish task", :finish),
  ("Drop task", :give_up),
  ("Reopen", :reopen),
]

// These take one task through every stage.
const life: List<Deed> = [
  :log(:half), :ask, :withdraw, :log(:the_limit), :ask, :grant(:half), :finish, :reopen, :give_up,
]

test "at each stage, a task's sheet offers someone just what the model allows them"
    with scenarios, test_tabs {
  set_time_limit(2m)
  play(() => {
    var run = Run()
    person = each(Person.ann, Person.bo)
    worker: Person? = each(some(Person.ann), some(Person.bo), none)
    _ = run.take_step(Step { deed: :add(:half, worker), by: none, task: 0 })
    task_id = copy run.crew.ann.send(Server.board.cards(run.crew.id))[0].id
    asker = worker else Person.ann
    for deed in life[..each(0..=life.size)] {
      _ = run.take_step(Step { deed, by: if deed is :ask { asker } else { none }, task: 0 })
    }

    tab = run.crew.open(run.client_of(person), "board/{task_id}")
    for (label, deed) in buttons {
      // Ahead of the ceiling, the button for asking has a longer label.
      is_offered = tab.count(css("button", showing: label)) > 0 or tab.is_visible(label)

      // The lead is offered one of these two, by whose request it is.
      is_left_out = person == :ann
        and deed == if asker == :ann { Deed.decline } else { Deed.withdraw }
      expect (label, is_offered)
        == (label, run.model.allows(person, deed, 0, 0.01) and not is_left_out)
    }

    for (label, deed) in [("Take back", Deed.take_back), ("Lower", Deed.lower(:a_hundredth))] {
      is_offered = tab.count(css("[data-tip='{label}']")) > 0
      expect (label, is_offered) == (label, run.model.allows(person, deed, 0, 0.01))
    }
  })
}
