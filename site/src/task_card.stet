// A task in a few lines, which links to the rest of it.
import avatar { Avatar }
import ../../share/card { Card }
import ../../share/hours { in_hours }
import ./budget_bar { percent }

pub view TaskCard(card: Card, project_title: Str = "") {
  <a
    class="card task {card.standing.stage.name}"
    href="/projects/{card.project_id}/board/{card.id}"
  >
    <div>
      <h3>{card.plan.title}</h3>
      if not project_title.is_empty() { <small class="muted">{project_title}</small> }
    </div>
    if card.standing.request is some(request) { <q>{request.left_to_do}</q> }
    <Gauge card={card}/>
    <div class="row byline">
      <Worker card={card}/>
      <StageBadge card={card}/>
    </div>
  </a>
}

pub view Worker(card: Card) {
  <span class="worker">
    if card.worker is some(name) {
      <Avatar name={name} aria-hidden="true"/>
      <span>{name}</span>
    } else {
      <span>"Unassigned"</span>
    }
  </span>
}

pub view StageBadge(card: Card) {
  match card.standing.stage {
    :to_do | :in_progress | :asking => if card.standing.request is some(request) {
      <span class="badge warning">
        "Asks for {in_hours(request.hours)}"
        if request.held is some(held) { " · {in_hours(held.hours)} held" }
      </span>
    }
    :stopped => <span class="badge danger">"At its ceiling"</span>
    :finished => <span class="badge success">"Finished"</span>
    :dropped => <span class="badge">"Dropped"</span>
  }
}

// The whole width is the ceiling. If that has been raised, a notch shows where it was planned.
pub view Gauge(card: Card) {
  (spent, ceiling) = (card.standing.spent, card.standing.ceiling)

  <div class="gauge {card.standing.stage.name}">
    <div class="track" aria-hidden="true">
      <span class="used" style.width="{percent(spent, ceiling)}%"></span>
      if card.plan.hours < ceiling {
        <span class="notch" style.width="{percent(card.plan.hours, ceiling)}%"></span>
      }
    </div>
    <p>"{in_hours(spent)} of {in_hours(ceiling)}"</p>
    if card.standing.stage is :finished | :dropped {
      <p>"{in_hours(ceiling - spent)} returned"</p>
    } else {
      <p>"{in_hours(card.allotted)} left"</p>
    }
  </div>
}
