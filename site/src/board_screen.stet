// A project's tasks, in a column for each stage.
import icons { Icon }
import text_search
import ../../share/card { Card, Stage }
import ../../src/board
import ../../src/projects
import ./plan_forms { NewTaskDialog }
import ./project_layout { ProjectLayout }
import ./task_card { TaskCard }

table Lane    | title: Str     | when_empty: Str {
  to_do       | "To do"        | "Nothing is waiting to begin."
  in_progress | "In progress"  | "A task moves here once time is logged."
  stopped     | "Stop and ask" | "Nothing is at its ceiling."
  closed      | "Closed"       | "Nothing is finished or dropped."
}

table lane_for(stage: Stage) -> Lane {
  :to_do                => :to_do
  :in_progress          => :in_progress
  :stopped or :asking   => :stopped
  :finished or :dropped => :closed
}

// The board is a layout, so that it stays in place behind a task's sheet.
pub view Board(
  project_id: Text,
  children: view(),
) at "/projects/{project_id}/board" in ProjectLayout {
  live overview = await Server.projects.one(project_id)
  live cards = await Server.board.cards(project_id)
  var search = ""
  var only_mine = false
  var is_adding = false
  live shown = @cards.filter(card => {
    (card.is_mine or not @only_mine)
      and text_search.contains("{card.plan.title} {card.worker else ""}", @search)
  })

  <div class="row tools">
    <input type="search" aria-label="Search tasks" placeholder="Search" value={edit @search}/>
    <label><input type="checkbox" role="switch" checked={edit @only_mine}/>"Mine"</label>
    if @overview.is_lead {
      <button class="primary end" on.click={@is_adding = true}>
        <Icon name={icons.plus}/>"New task"
      </button>
    }
  </div>
  if @cards.is_empty() {
    <div class="empty">
      <h2>"No tasks yet"</h2>
      <p>"Every hour is in the reserve until the lead gives it to a task."</p>
    </div>
  } else {
    <div class="lanes">
      for lane in Lane.all key lane {
        <LaneColumn
          lane={lane}
          cards={@shown.filter(card => lane_for(card.standing.stage) == lane)}
          is_filtered={@shown.size < @cards.size}
        />
      }
    </div>
  }
  if @is_adding {
    <NewTaskDialog overview={@overview} on.close={@is_adding = false}/>
  }
  children()
}

view NoTaskOpen(project_id: Text) at "/projects/{project_id}/board" in Board {}

view LaneColumn(lane: Lane, cards: List<Card>, is_filtered: Bool) {
  <section class="lane lane-{lane.name}" class.vacant={cards.is_empty()}>
    <h2>{lane.title} " " <span>{cards.size}</span></h2>
    for card in cards { <TaskCard card={card}/> }
    if cards.is_empty() {
      <p class="muted">
        if is_filtered { "Nothing here matches." } else { {lane.when_empty} }
      </p>
    }
  </section>
}
