// The lead's forms for adding a task and editing one.
import editing { Draft }
import ../../share/card { Card, Plan }
import ../../share/hours { in_hours }
import ../../src/planning
import ../../src/projects { Overview }
import ../../src/team
import ./form_parts { FormButtons, FormDialog, HoursField, NoteField }
import ./layout { Field }
import ./member_names { distinct_name }

pub view NewTaskDialog(overview: Overview, on.close) {
  var draft = Draft<Plan>.blank()

  <FormDialog title="Add a task" form_id="new-task" on.close={on.close()}>
    <form
      id="new-task"
      edits={edit @draft}
      key={overview.id}
      on.submit={
        _ = await Server.planning.add_task(overview.id, form)
        on.close()
      }
    >
      <PlanFields plan={edit @draft} overview={overview}/>
      <FormButtons submit="Add task" on.cancel={on.close()}/>
    </form>
  </FormDialog>
}

pub view TaskEditor(card: Card, overview: Overview, on.close) {
  var draft = Draft.of(card.plan)
  live has_begun = card.standing.stage != :to_do

  // A field keeps what was typed in it when it's locked, and the server would refuse that.
  task restore_locked_hours {
    run while @has_begun

    @draft.hours.set(card.plan.hours)
  }

  <FormDialog title="Edit the task" form_id="edit-task" on.close={on.close()}>
    <form
      id="edit-task"
      edits={edit @draft}
      key={card.id}
      on.submit={
        await Server.planning.edit_task(card.project_id, card.id, form)
        on.close()
      }
    >
      <PlanFields plan={edit @draft} overview={overview} has_begun={@has_begun}/>
      <FormButtons submit="Save" on.cancel={on.close()}/>
    </form>
  </FormDialog>
}

view PlanFields(edit plan: Draft<Plan>, overview: Overview, has_begun: Bool = false) {
  live everyone = Server.team.list(overview.id)

  <Field label="Title" value={edit @plan.title} required autofocus autocomplete="off"/>
  <NoteField label="Description" value={edit @plan.description}/>
  <div class="field-pair">
    if has_begun {
      <HoursField
        label="Planned hours"
        hint="Work has begun, so this is fixed."
        value={edit @plan.hours}
        disabled
      />
    } else {
      <HoursField
        label="Ceiling in hours"
        hint="The reserve has {in_hours(overview.budget.reserve)}."
        value={edit @plan.hours}
      />
    }
    if @everyone is some(loaded) {
      <label>
        "Worker"
        <select value={edit @plan.worker_id}>
          <option value="">"Whoever takes it"</option>
          for member in loaded.members {
            <option value={member.id}>{distinct_name(member)}</option>
          }
        </select>
      </label>
    }
  </div>
}
