// The first screen, with someone's projects and whatever is waiting for them.
import icons { Icon }
import router
import ../../share/card { Card }
import ../../share/hours { in_hours }
import ../../share/lists { invitations_at_a_time }
import ../../src/board { More }
import ../../src/projects { Overview }
import ../../src/team { Invitation }
import ./budget_bar { BudgetBar }
import ./form_parts { FormButtons, FormDialog, HoursField, NoteField }
import ./layout { Field, Shell }
import ./task_card { TaskCard }

view HomeScreen(edit max_invitations: Size = invitations_at_a_time) at "/" in Shell {
  live overviews = await Server.projects.mine()
  live invitations = await Server.team.my_invitations(@max_invitations)
  live desk = await Server.board.desk()
  var is_starting = false

  <main class="flow">
    <header>
      <h1>"Your projects"</h1>
      <button class="primary" on.click={@is_starting = true}>
        <Icon name={icons.plus}/>"New project"
      </button>
    </header>
    for invitation in @invitations { <InvitationCard invitation={invitation}/> }
    if @invitations.size >= @max_invitations {
      <button class="link" on.click={@max_invitations += invitations_at_a_time}>
        "Show earlier invitations"
      </button>
    }
    if @overviews.is_empty() {
      <div class="empty">
        <h2>"No projects yet"</h2>
        <p>"Start one of your own, or ask a lead to invite the address that you signed in with."</p>
      </div>
    } else {
      <div class="cards">
        for overview in @overviews { <ProjectCard overview={overview}/> }
      </div>
    }
    <Tasks
      class="requests"
      title="Waiting for your answer"
      cards={@desk.requests}
      more={@desk.more_requests}
      overviews={@overviews}
    />
    <Tasks
      class="own-tasks"
      title="Your tasks"
      cards={@desk.own_tasks}
      more={@desk.more_own_tasks}
      overviews={@overviews}
    />
  </main>
  if @is_starting { <NewProjectDialog on.close={@is_starting = false}/> }
}

view Tasks(title: Str, cards: List<Card>, more: List<More>, overviews: List<Overview>, ...section) {
  if cards.is_empty() { return }
  <section ...>
    <h2>{title}</h2>
    <div class="cards">
      for card in cards {
        overview = overviews.first_where(it => it.id == card.project_id) else continue
        <TaskCard card={card} project_title={overview.details.title}/>
      }
    </div>
    for rest in more {
      overview = overviews.first_where(it => it.id == rest.project_id) else continue
      <p class="more written">
        "{overview.details.title} has {rest.count.with_commas()} more. "
        <a href="/projects/{rest.project_id}/board">"Open its board"</a>
      </p>
    }
  </section>
}

view InvitationCard(invitation: Invitation) {
  Invitation { project_id, title, lead, lead_address } = invitation

  <div class="card row invitation">
    <Icon name={icons.mail}/>
    <p>"{lead} ({lead_address}) invited you to " <strong>{title}</strong></p>
    <button
      class="ghost end"
      aria-label="Decline {title}"
      on.click={await Server.team.decline(project_id)}
    >
      "Decline"
    </button>
    <button aria-label="Join {title}" on.click={await Server.team.accept(project_id)}>
      "Join"
    </button>
  </div>
}

view ProjectCard(overview: Overview) {
  live leader = if overview.is_lead { "You lead" } else { "Led by {overview.lead}" }

  <a class="card stack project-card" href="/projects/{overview.id}/board">
    <div>
      <h3>{overview.details.title}</h3>
      <small class="muted">"{in_hours(overview.budget.total)} in all · {@leader}"</small>
    </div>
    <BudgetBar budget={overview.budget}/>
  </a>
}

view NewProjectDialog(on.close) {
  <FormDialog title="Start a project" form_id="new-project" on.close={on.close()}>
    <form
      id="new-project"
      on.submit={
        id = await Server.projects.start(form)
        router.push("/projects/{id}/board")
      }
    >
      <Field label="Title" name="title" required autofocus autocomplete="off"/>
      <NoteField label="Description" name="description"/>
      <HoursField
        label="Total hours"
        name="total"
        hint="This can't be changed later. Whatever you don't give to a task is the reserve."
      />
      <FormButtons submit="Start project" on.cancel={on.close()}/>
    </form>
  </FormDialog>
}
