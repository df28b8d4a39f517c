// One task in full, in a sheet over the board.
import icons { Icon }
import router
import widgets/dialog
import ../../share/lists { task_rows_at_a_time }
import ../../src/board
import ../../src/history
import ../../src/planning
import ../../src/projects
import ../../src/team
import ../../src/work
import ./board_screen { Board }
import ./decision_panels { AskAhead, AskForm, ClosingButtons, RequestPanel }
import ./entry_list { EntryList }
import ./form_parts { may_close }
import ./lead_notice { DisabledLeadNotice }
import ./log_time_form { LogTimeForm }
import ./plan_forms { TaskEditor }
import ./task_card { Gauge, StageBadge, Worker }
import ./task_history { LatestAnswer, TaskHistory }

view TaskSheet(
  project_id: Text,
  id: Text,
  edit max_entries: Size = task_rows_at_a_time,
  edit max_lines: Size = task_rows_at_a_time,
) at "/projects/{project_id}/board/{id}" in Board {
  live overview = await Server.projects.one(project_id)
  live lead_is_disabled = await Server.team.lead_is_disabled(project_id)
  live card = await Server.board.card(project_id, id)
  live cards = await Server.board.cards(project_id)
  live entries = await Server.work.entries(project_id, id, @max_entries)
  live lines = await Server.history.of_task(project_id, id, @max_lines)
  live answer = await Server.history.latest_answer(project_id, id)
  var is_editing = false

  fn close() {
    if await may_close(["log-time", "ask", "grant"]) {
      router.return_to("/projects/{project_id}/board")
    }
  }

  <title>"{@card.plan.title} · Stop and Ask"</title>
  <dialog.Sheet class="task-sheet" side={:right} aria-label="Task" on.close={await close()}>
    <div class="stack">
      <header>
        <h2>{@card.plan.title}</h2>
        <div class="row">
          if @overview.is_lead and @card.standing.stage is not (:finished | :dropped) {
            <button class="ghost icon" aria-label="Edit task" on.click={@is_editing = true}>
              <Icon name={icons.pencil}/>
            </button>
          }
          <button class="ghost icon" aria-label="Close" autofocus on.click={await close()}>
            <Icon name={icons.x}/>
          </button>
        </div>
      </header>
      if @answer is some(line) {
        <LatestAnswer line={line} is_dropped={@card.standing.stage is :dropped}/>
      }
      <div class="row">
        <Worker card={@card}/>
        if @card.may_take {
          <button class="small" on.click={await Server.planning.take_task(project_id, id)}>
            "Take this task"
          </button>
        }
        <StageBadge card={@card}/>
      </div>
      if not @card.plan.description.is_blank() { <p class="written">{@card.plan.description}</p> }
      <Gauge card={@card}/>
      if @lead_is_disabled { <DisabledLeadNotice/> }
      <RequestPanel key={id} card={@card} cards={@cards} overview={@overview}/>
      if @card.may_work and @card.standing.stage is :stopped {
        <AskForm card={@card}/>
      } else if @card.may_work and @card.allotted > 0.0 {
        <LogTimeForm card={@card} latest_line={@lines.first()}/>
      }
      if @card.may_work and @card.standing.request is none { <AskAhead card={@card}/> }
      <ClosingButtons key={id} card={@card} is_lead={@overview.is_lead}/>
      if not @entries.is_empty() {
        <EntryList card={@card} is_lead={@overview.is_lead} entries={@entries}/>
      }
      if @entries.size >= @max_entries {
        <button class="link" on.click={@max_entries += task_rows_at_a_time}>
          "Show earlier time"
        </button>
      }
      <TaskHistory lines={@lines}/>
      if @lines.size >= @max_lines {
        <button class="link" on.click={@max_lines += task_rows_at_a_time}>
          "Show earlier history"
        </button>
      }
    </div>
  </dialog.Sheet>
  if @is_editing {
    <TaskEditor key={id} card={@card} overview={@overview} on.close={@is_editing = false}/>
  }
}
