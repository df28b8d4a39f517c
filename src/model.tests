// Runs generated steps on the real server and on a plain model of NOTES.md, and compares them after
// each. The model shares no code with the server.
import calls { Edit, ExportCall, Seen }
import test_tabs { css }
import server/scenarios { TestClient, kill, start }
import ../share/hours { Amount, Hours }
import ./board { Standing }
import ./crew { Crew, as_seen, refusal }
import ./decisions { has_changed }
import ./history
import ./main { play }
import ./planning { Plan }
import ./projects { Budget }
import ./reserve
import ./team
import ./work { EntryHours }

type Person = ann | bo | cy

// Hours are chosen beside the limit that applies, so that runs often reach it.
type Portion = a_hundredth | half | the_limit | just_over

type Deed =
  | add(Portion, Person?)
  | replan(Portion)
  | assign(Person?)
  | take_task
  | log(Portion)
  | take_back
  | lower(Portion)
  | ask
  | withdraw
  | decline
  | grant(Portion)
  | finish
  | give_up
  | reopen
  | hand_over(Person)
  | restart

type TaskChoice = Int where 0 <= it <= 3

// If `by` is none, the lead does it.
data Step { deed: Deed, by: Person?, task: TaskChoice }
type Steps = List<Step> where it.size <= 24

fn Portion.of_limit(self, limit: Hours) -> Amount {
  hundredths = match self {
    :a_hundredth => 1
    :half => limit.units / 2
    :the_limit => limit.units
    :just_over => limit.units + 1
  }

  Hours.units(max(hundredths, 1))
}

// ## The model

data Job {
  worker: Person?,
  planned: Hours,
  granted: Hours = 0.0,
  logged: List<(Person, Hours)> = [],
  is_asking: Bool = false,
  is_closed: Bool = false,
  signatures: List<Text> = [],            // who is named by each line of its history
  corrections: List<(Text, Hours)> = [],  // whose time the lead took hours off, and how many
}

fn Job.spent(self) -> Hours { @logged.sum(it => it.1) }
fn Job.unused(self) -> Hours { @planned + @granted - @spent() }

fn Job.returned(self) -> Hours {
  if @is_closed { @unused() } else { 0.0 }
}

// `levels` has the reserve after each of its moves.
data Model { lead: Person = :ann, jobs: List<Job> = [], levels: List<Hours> = [] }

fn Model.budget(self) -> Budget {
  spent = @jobs.sum(it => it.spent())
  allotted = @jobs.sum(it => it.unused() - it.returned())
  Budget { total: 100.0, spent, allotted, reserve: 100.0 - spent - allotted }
}

fn Model.hours_for(self, deed: Deed, at: Int) -> Amount {
  match deed {
    :add(portion, _) | :grant(portion) => portion.of_limit(@budget().reserve)
    :replan(portion) => portion.of_limit(@budget().reserve + @jobs[at].planned)
    :log(portion) => portion.of_limit(@jobs[at].unused())
    :lower(portion) => portion.of_limit((@jobs[at].logged.last()?.1 else 0.0) - 0.01)
    else => 1.0
  }
}

fn Model.allows(self, person: Person, deed: Deed, at: Int, hours: Hours) -> Bool {
  (is_lead, left) = (person == @lead, @budget().reserve)
  if deed is :add(_, _) { return is_lead and hours <= left }

  job = @jobs[at]
  may_decide = is_lead and not job.is_closed
  may_work = (is_lead or job.worker == person) and not job.is_closed
  may_correct = is_lead and not job.logged.is_empty()
  is_untouched = job.logged.is_empty() and job.granted == 0.0
  match deed {
    :replan(_) =>
      may_decide and (hours == job.planned or (is_untouched and hours - job.planned <= left))
    :assign(_) | :give_up => may_decide
    :take_task => job.worker is none and not job.is_closed
    :log(_) => may_work and hours <= job.unused()
    :take_back =>
      not job.is_asking and (may_correct or (may_work and job.logged.last()?.0 == person))
    :lower(_) => is_lead and not job.is_asking and hours < (job.logged.last()?.1 else 0.0)
    :ask => may_work and not job.is_asking and not job.logged.is_empty()
    :withdraw => may_work and job.is_asking
    :decline => may_decide and job.is_asking
    :grant(_) => may_decide and job.is_asking and hours <= left
    :finish => may_work
    :reopen => is_lead and job.is_closed and job.unused() <= left
    :add(_, _) | :hand_over(_) => is_lead
    :restart => true
  }
}

fn Model.apply(edit self, person: Person, deed: Deed, at: Int, hours: Hours) {
  level = @budget().reserve
  match deed {
    :add(_, worker) => @jobs.push(Job { worker, planned: hours, signatures: [person.name] })
    :hand_over(heir) => @lead = heir
    :restart => {}
    else => {
      if person == @lead { @jobs[at].note_any_correction(deed, hours) }
      @jobs[at].apply(person, deed, hours)
    }
  }

  if @budget().reserve != level { @levels.push(@budget().reserve) }
}

fn Job.note_any_correction(edit self, deed: Deed, hours: Hours) {
  (worker, logged) = @logged.last() else return
  if deed is :take_back { @corrections.push((worker.name, logged)) }
  if deed is :lower(_) { @corrections.push((worker.name, logged - hours)) }
}

fn Job.apply(edit self, person: Person, deed: Deed, hours: Hours) {
  is_silent =
    deed is :assign(_) | :take_task | :log(_) or (deed is :replan(_) and hours == @planned)
  if not is_silent { @signatures.push(person.name) }
  match deed {
    :replan(_) => @planned = hours
    :assign(worker) => @worker = worker
    :take_task => @worker = person
    :log(_) => @logged.push((person, hours))
    :take_back => _ = @logged.pop()
    :lower(_) => @logged[@logged.size - 1].1 = hours
    :ask => @is_asking = true
    :withdraw | :decline => @is_asking = false
    :grant(_) => (@granted, @is_asking) = (@granted + hours, false)
    :finish | :give_up => (@is_closed, @is_asking) = (true, false)
    :reopen => @is_closed = false
    :add(_, _) | :hand_over(_) | :restart => panic("that isn't done to a task")
  }
}

// ## The server

data Run { crew: Crew, ids: List<Text>, model: Model = Model {} }

fn Run.new() -> Run {
  crew = Crew()
  Run { crew, ids: Person.all.map(it => crew.id_of(it.name)) }
}

fn Run.client_of(self, person: Person) -> TestClient {
  [copy @crew.ann, copy @crew.bo, copy @crew.cy][Int(person)]
}

// A panic or a broken rule of the store doesn't count as a refusal.
fn is_accepted<T: Owned>(client: TestClient, call: ExportCall<T>) -> Bool {
  _ = client.send(call) catch error {
    expect error.kind is :invalid | :forbidden | :not_found
    return false
  }

  true
}

fn Run.latest_entry(self, task_id: Str) -> Seen<EntryHours> {
  @crew.entries(task_id).first().map(it => as_seen(it))
    else Seen.of(EntryHours { id: "none", hours: 1.0 })
}

fn Run.send(self, person: Person, deed: Deed, at: Int, hours: Amount) -> Bool {
  Crew { id, ann, .. } = @crew
  client = @client_of(person)
  if deed is :add(_, worker) {
    added = Plan { title: "Design", hours, worker_id: worker.map(it => @ids[Int(it)]) }
    return is_accepted(client, Server.planning.add_task(id, added))
  }

  card = ann.send(Server.board.cards(id))[at]
  var plan = copy card.plan
  if deed is :replan(_) { plan.hours = hours }
  if deed is :assign(worker) { plan.worker_id = worker.map(it => @ids[Int(it)]) }
  call = match deed {
    :add(_, _) | :replan(_) | :assign(_) => {
      return is_accepted(client, Server.planning.edit_task(id, card.id, Edit.of(card.plan, plan)))
    }
    :take_task => Server.planning.take_task(id, card.id)
    :log(_) => @crew.logging(card.id, hours)
    :take_back => Server.work.take_back(id, @latest_entry(card.id))
    :lower(_) => Server.work.lower(id, @latest_entry(card.id), hours)
    :ask => Server.decisions.ask(id, card.id, hours, "The rest")
    :withdraw => @crew.withdrawing(card.id)
    :decline => @crew.declining(card.id)
    :grant(_) => @crew.granting(card.id, hours)
    :finish => Server.decisions.finish(id, @crew.seen(card.id))
    :give_up => @crew.dropping(card.id)
    :reopen => Server.decisions.reopen(id, @crew.seen(card.id))
    :hand_over(heir) => Server.team.hand_over(id, @ids[Int(heir)])
    :restart => {
      kill()
      start([])
      return true
    }
  }

  is_accepted(client, call)
}

fn Run.take_step(edit self, step: Step) {
  (person, at) = (step.by else @model.lead, step.task % max(@model.jobs.size, 1))
  hours = @model.hours_for(step.deed, at)
  is_allowed = @model.allows(person, step.deed, at, hours)
  expect @send(person, step.deed, at, hours) == is_allowed
  if is_allowed { @model.apply(person, step.deed, at, hours) }
  expect @crew.cy.send(Server.projects.one(@crew.id)).budget == @model.budget()
}

fn Run.compare_screens(self) {
  Crew { id, cy, .. } = @crew
  (report, cards) = (cy.send(Server.reserve.report(id)), cy.send(Server.board.cards(id)))
  expect report.moves.map(it => it.level) == @model.levels
  expect report.moves.sum(it => it.change) == @model.budget().reserve - 100.0
  expect report.planned == @model.jobs.sum(it => it.planned)
  expect cards.size == @model.jobs.size
  for at, job in @model.jobs {
    card = cards[at]
    effect = report.effects.first_where(it => it.task_id == card.id)
    expect (effect?.drained else 0.0, effect?.refilled else 0.0) == (job.granted, job.returned())
    expect (card.standing.spent, card.allotted) == (job.spent(), job.unused() - job.returned())
    expect card.worker == job.worker.map(it => Text(it.name))

    lines = cy.send(Server.history.of_task(id, card.id, 100)).reversed()
    expect lines.map(it => it.person) == job.signatures
    corrections = lines.filter_map(line => if line.what is :corrected(correction) {
      (line.whose_time, Hours(correction.hours))
    } else {
      none
    })

    expect corrections == job.corrections
    entries = cy.send(Server.work.entries(id, card.id, 100)).reversed()
    expect entries.map(it => (it.person, it.hours)) == job.logged.map(it => (Text(it.0.name), it.1))
  }
}

// This leaves a task that's asking, one that's half done, and a free one.
const opening: List<Step> = [
  Step { deed: :add(:half, :bo), by: none, task: 0 },
  Step { deed: :add(:half, :cy), by: none, task: 0 },
  Step { deed: :add(:half, none), by: none, task: 0 },
  Step { deed: :log(:the_limit), by: :bo, task: 0 },
  Step { deed: :ask, by: :bo, task: 0 },
  Step { deed: :log(:half), by: :cy, task: 1 },
]

fn compare(steps: [Step]) {
  play(() => {
    var run = Run()
    for step in opening + steps { run.take_step(step) }
    run.compare_screens()
  })
}

test "the server agrees with a plain model" (steps: Steps) with scenarios {
  set_time_limit(5m)
  compare(steps)
}

test "whatever has happened, the lead can take back every hour that's logged" (steps: Steps)
    with scenarios {
  set_time_limit(5m)
  play(() => {
    var run = Run()
    for step in opening + steps { run.take_step(step) }
    lead = run.client_of(run.model.lead)
    for card in lead.send(Server.board.cards(run.crew.id)) {
      if card.standing.request is not none { lead.send(run.crew.withdrawing(card.id)) }
    }

    for entry in lead.send(Server.work.timesheet(run.crew.id)) {
      expect refusal(lead, Server.work.take_back(run.crew.id, as_seen(entry))) == ""
    }

    expect lead.send(Server.projects.one(run.crew.id)).budget.spent == 0.0
  })
}

// A drop suits any open task, and a reopening any other, so only its age can stop one of these.
test "no decision is taken on a task as it was before a step" (steps: Steps) with scenarios {
  set_time_limit(5m)
  play(() => {
    var run = Run(), outdated = Map<Int, List<Seen<Standing>>>()
    Crew { id, ann, .. } = copy run.crew
    for step in opening + steps {
      (earlier, cards) = (copy run.model.jobs, ann.send(Server.board.cards(id)))
      run.take_step(step)
      for at, was in earlier {
        job = run.model.jobs[at]
        if (job.signatures, job.logged) == (was.signatures, was.logged) { continue }
        edit sightings = outdated.get_or_insert(at, [])
        sightings.push(Seen.of(cards[at].standing))
        for seen in sightings {
          call = if job.is_closed {
            Server.decisions.reopen(id, seen)
          } else {
            Server.decisions.drop_task(id, seen)
          }

          expect refusal(run.client_of(run.model.lead), call) == has_changed
        }
      }
    }
  })
}

// ## The page

const buttons: List<(Text, Deed)> = [
  ("Edit task", :assign(none)),
  ("Take this task", :take_task),
  ("Log time", :log(:a_hundredth)),
  ("Ask for more", :ask),
  ("Withdraw the request", :withdraw),
  ("Decline", :decline),
  ("Grant", :grant(:a_hundredth)),
  ("Finish task", :finish),
  ("Drop task", :give_up),
  ("Reopen", :reopen),
]

// These take one task through every stage.
const life: List<Deed> = [
  :log(:half), :ask, :withdraw, :log(:the_limit), :ask, :grant(:half), :finish, :reopen, :give_up,
]

test "at each stage, a task's sheet offers someone just what the model allows them"
    with scenarios, test_tabs {
  set_time_limit(2m)
  play(() => {
    var run = Run()
    person = each(Person.ann, Person.bo)
    worker: Person? = each(some(Person.ann), some(Person.bo), none)
    run.take_step(Step { deed: :add(:half, worker), by: none, task: 0 })
    task_id = copy run.crew.ann.send(Server.board.cards(run.crew.id))[0].id
    asker = worker else Person.ann
    for deed in life[..each(0..=life.size)] {
      run.take_step(Step { deed, by: if deed is :ask { asker } else { none }, task: 0 })
    }

    tab = run.crew.open(run.client_of(person), "board/{task_id}")
    for (label, deed) in buttons {
      is_offered = tab.count(css("button", showing: label)) > 0 or tab.is_visible(label)

      // The lead is offered one of these two, by whose request it is.
      is_left_out = person == :ann
        and deed == if asker == :ann { Deed.decline } else { Deed.withdraw }
      expect (label, is_offered)
        == (label, run.model.allows(person, deed, 0, 0.01) and not is_left_out)
    }

    for (label, deed) in [("Take back", Deed.take_back), ("Lower", Deed.lower(:a_hundredth))] {
      is_offered = tab.count(css("[data-tip='{label}']")) > 0
      expect (label, is_offered) == (label, run.model.allows(person, deed, 0, 0.01))
    }
  })
}
