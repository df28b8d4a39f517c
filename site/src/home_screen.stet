// The first screen, with someone's projects.
import icons { Icon }
import ../../share/hours { in_hours }
import ../../src/projects { Overview }
import ./form_parts { FormButtons, FormDialog, HoursField, NoteField }
import ./layout { Field, Shell }

view HomeScreen() at "/" in Shell {
  live overviews = await Server.projects.mine()
  var is_starting = false

  <main class="flow">
    <header>
      <h1>"Your projects"</h1>
      <button class="primary" on.click={@is_starting = true}>
        <Icon name={icons.plus}/>"New project"
      </button>
    </header>
    if @overviews.is_empty() {
      <div class="empty">
        <h2>"No projects yet"</h2>
        <p>"Start one of your own, or ask a lead to invite the address that you signed in with."</p>
      </div>
    } else {
      <div class="projects">
        for overview in @overviews { <ProjectCard overview={overview}/> }
      </div>
    }
  </main>
  if @is_starting { <NewProjectDialog on.close={@is_starting = false}/> }
}

view ProjectCard(overview: Overview) {
  live leader = if overview.is_lead { "You lead" } else { "Led by {overview.lead}" }

  <a class="card stack project-card" href="/">
    <div>
      <h3>{overview.details.title}</h3>
      <small class="muted">"{in_hours(overview.total)} in all · {@leader}"</small>
    </div>
  </a>
}

view NewProjectDialog(on.close) {
  <FormDialog title="Start a project" on.close={on.close()}>
    <form
      on.submit={
        _ = await Server.projects.start(form)
        on.close()
      }
    >
      <Field label="Title" name="title" required autofocus autocomplete="off"/>
      <NoteField label="Description" name="description"/>
      <HoursField
        label="Total hours"
        name="total"
        hint="This can't be changed later. Whatever you don't give to a task is the reserve."
      />
      <FormButtons submit="Start project" on.cancel={on.close()}/>
    </form>
  </FormDialog>
}
