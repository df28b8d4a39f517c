// What goes around each of a project's screens.
import editing { Draft }
import icons { Icon }
import router
import widgets/tabs
import ../../share/hours { in_hours }
import ../../src/projects { Overview }
import ../../src/team
import ./budget_bar { BudgetBar }
import ./form_parts { FormButtons, FormDialog, NoteField }
import ./layout { Field, Shell }
import ./lead_notice { DisabledLeadNotice }

table Section | label: Str {
  board       | "Board"
  reserve     | "Reserve"
  timesheet   | "Timesheet"
  team        | "Team"
}

pub view ProjectLayout(project_id: Text, children: view()) at "/projects/{project_id}" in Shell {
  live overview = await Server.projects.one(project_id)
  live lead_is_disabled = await Server.team.lead_is_disabled(project_id)
  live section = Section.from_name(router.segments().get(2) else "") else Section.board
  var is_editing = false

  <title>"{@overview.details.title} · Stop and Ask"</title>
  <main class="project">
    <a class="back" href="/"><Icon name={icons.arrow_left}/>"All projects"</a>
    <header>
      <hgroup>
        <h1>{@overview.details.title}</h1>
        <p>{@overview.details.description}</p>
      </hgroup>
      if @overview.is_lead {
        <button class="ghost icon" aria-label="Edit project" on.click={@is_editing = true}>
          <Icon name={icons.pencil}/>
        </button>
      } else {
        <span class="badge wide-only">"Led by {@overview.lead}"</span>
      }
    </header>
    if @lead_is_disabled { <DisabledLeadNotice/> }
    <BudgetBar budget={@overview.budget} is_large={true}/>
    if @overview.unfunded > 0.0 {
      <p class="unfunded-total">
        <span class="badge danger">"{in_hours(@overview.unfunded)} unfunded"</span>
        <small class="muted">"Worked past a ceiling, and in none of these figures."</small>
      </p>
    }
    <tabs.Tabs
      id="sections"
      aria-label="Sections"
      items={Section.all}
      selected={@section}
      on.select={router.push("/projects/{project_id}/{value.name}")}
    >
      view label(tab) { {tab.label} }
    </tabs.Tabs>
    <tabs.Panel id="sections">children()</tabs.Panel>
  </main>
  if @is_editing {
    <ProjectEditor key={project_id} overview={@overview} on.close={@is_editing = false}/>
  }
}

view ProjectEditor(overview: Overview, on.close) {
  var draft = Draft.of(overview.details)

  <FormDialog title="Edit the project" form_id="edit-project" on.close={on.close()}>
    <form
      id="edit-project"
      edits={edit @draft}
      key={overview.id}
      on.submit={
        await Server.projects.describe(overview.id, form)
        on.close()
      }
    >
      <Field label="Title" value={edit @draft.title} required autofocus/>
      <NoteField label="Description" value={edit @draft.description}/>
      <FormButtons submit="Save" on.cancel={on.close()}/>
    </form>
  </FormDialog>
}
