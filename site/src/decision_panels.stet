// The parts of a task's sheet that are for asking, granting and closing.
import calls
import icons { Icon }
import locale
import widgets/dialog
import widgets/relative_time { RelativeTime }
import widgets/toasts
import ../../share/card { Card }
import ../../share/hours { Amount, Hours, in_hours }
import ../../share/request { Request }
import ../../share/texts { Note }
import ../../src/decisions
import ../../src/event { Reason }
import ../../src/projects { Overview }
import ./form_parts { FormButtons, FormDialog, HoursField, NoteField }

pub view AskForm(card: Card) {
  <form
    id="ask"
    class="card callout stop"
    on.submit={await Server.decisions.ask(card.project_id, card.id, form)}
  >
    <div>
      <h3><Icon name={icons.hand}/>"Stop and ask"</h3>
      <p>
        "This task has used all of its {in_hours(card.standing.ceiling)}. If it isn't finished, ask the lead for more."
      </p>
    </div>
    <NoteField label="What's left to do?" name="left_to_do" required/>
    <div class="send">
      <HoursField label="Hours needed" name="hours"/>
      <button class="primary">"Ask for more"</button>
    </div>
  </form>
}

pub view AskAhead(card: Card) {
  var is_asking = false

  if card.standing.stage is :in_progress and card.standing.spent > 0.0 {
    <button class="link" on.click={@is_asking = true}>"Ask for more ahead of the ceiling"</button>
  }
  if @is_asking {
    <FormDialog title="Ask ahead" form_id="ask-ahead" on.close={@is_asking = false}>
      <form
        id="ask-ahead"
        on.submit={
          await Server.decisions.ask(card.project_id, card.id, form)
          @is_asking = false
        }
      >
        <p>
          "While the request waits, you can log the {in_hours(card.allotted)} that's left, but nothing can be lowered or taken back."
        </p>
        <NoteField label="What's left to do?" name="left_to_do" required autofocus/>
        <HoursField label="Hours needed" name="hours" hint="These would be added to the ceiling."/>
        <FormButtons submit="Ask for more" on.cancel={@is_asking = false}/>
      </form>
    </FormDialog>
  }
}

// Warns of the held time that would be left unpaid, if the request ended with this much granted.
fn unfunded_warning(card: Card, granted: Hours = 0.0) -> Text? {
  held = try (try card.standing.request).held
  if held.hours <= granted { return none }
  "This leaves {in_hours(held.hours - granted)} of {card.whose_held_time else ""}'s held time unfunded. No later grant will pay for it."
}

view UnfundedWarning(card: Card) {
  if unfunded_warning(card) is some(warning) { <p class="danger">{warning}</p> }
}

// This stays while there's no request, so that the decision notices when one replaces another.
pub view RequestPanel(card: Card, cards: List<Card>, overview: Overview) {
  live decision = calls.deciding_on(card.question())
  live reserve = overview.budget.reserve

  fn grant(hours: Amount, reason: Note) {
    warning = unfunded_warning(card, granted: hours)
    if warning is some(detail)
        and not await dialog.confirm(
          "Grant only {in_hours(hours)}?",
          detail: detail,
          accept: "Grant it",
        ) {
      return
    }

    leaves_room = hours > (card.standing.request?.held?.hours else 0.0)
    await Server.decisions.grant(card.project_id, @decision.seen, hours, reason: reason)
    toasts.show(
      if leaves_room { "Granted. Work can go on." } else { "Granted. It all paid for held time." },
      kind: :success,
    )
  }

  fn withdraw() {
    if unfunded_warning(card) is some(detail)
        and not await dialog.confirm(
          "Withdraw this request?",
          detail: detail,
          accept: "Withdraw it",
        ) {
      return
    }

    await Server.decisions.withdraw(card.project_id, @decision.seen)
  }

  request = card.standing.request else return

  <section class="card stack callout request">
    <div>
      <h3>
        <Icon name={icons.hourglass}/>"{card.asker else ""} asks for {in_hours(request.hours)} more"
      </h3>
      <small class="muted"><RelativeTime at={request.at} is_past={true}/></small>
    </div>
    <p class="written">{request.left_to_do}</p>
    if request.held is some(held) {
      <div class="held">
        <p><strong>"{in_hours(held.hours)} held"</strong>". A grant pays for this first."</p>
        <small class="written muted">
          "{card.whose_held_time else ""} · {locale.date(held.day)}"
          if not held.note.is_blank() { " · {held.note}" }
        </small>
      </div>
    }
    if not overview.is_lead and card.allotted > 0.0 {
      <p class="muted">"Work can go on up to the ceiling while {overview.lead} decides."</p>
    } else if not overview.is_lead {
      <p class="muted">"Work is stopped until {overview.lead} grants hours or drops the task."</p>
    } else if @reserve == 0.0 {
      <p class="danger">
        "The reserve is empty. Finishing or dropping another task may refill it."
      </p>
    } else {
      <GrantForm
        key={request.at}
        asked={request.hours}
        reserve={@reserve}
        others={cards.filter(it => it.id != card.id).filter_map(it => it.standing.request)}
        on.grant={await grant(value.0, value.1)}
      />
    }
    if overview.is_lead and not card.is_my_request {
      <DeclineButton
        card={card}
        on.decline={await Server.decisions.decline(card.project_id, @decision.seen, value)}
      />
    } else if card.may_work {
      <button class="link" on.click={await withdraw()}>"Withdraw the request"</button>
    }
  </section>
}

fn what_else_waits(others: [Request]) -> Text {
  if others.is_empty() { return "No other request is waiting." }
  (asked, held) =
    (others.sum(it => Hours(it.hours)), others.sum(it => Hours(it.held?.hours else 0.0)))
  waiting = "{others.size.with_noun("other request is", "other requests are")} waiting, for {in_hours(asked)}"
  if held == 0.0 { "{waiting}." } else { "{waiting}, with {in_hours(held)} held." }
}

view GrantForm(asked: Hours, reserve: Hours, others: List<Request>, on.grant: (Amount, Note)) {
  // This doesn't follow the reserve, or the amount could change just before the lead presses Grant.
  var offered = min(asked, reserve)

  fn grant(hours: Amount, reason: Note) { await on.grant((hours, reason)) }

  // allow(unchecked-edit): The amount is only a suggestion, and the grant carries what was seen.
  <form id="grant" on.submit={await grant(form)}>
    <NoteField label="Reason for the grant (optional)" name="reason"/>
    <div class="send">
      <HoursField
        label="Hours to grant"
        name="hours"
        value={@offered.text().without_trailing_zeros()}
        hint="The reserve has {in_hours(reserve)}."
      />
      <button class="primary">"Grant"</button>
    </div>
    <small class="muted others">{what_else_waits(others)}</small>
  </form>
}

view DeclineButton(card: Card, on.decline: Reason) {
  var is_declining = false

  fn decline(reason: Reason) { await on.decline(reason) }

  <button class="link" on.click={@is_declining = true}>"Decline"</button>
  if @is_declining {
    <FormDialog title="Decline this request?" form_id="decline" on.close={@is_declining = false}>
      <form id="decline" on.submit={await decline(form)}>
        <p>"The task stays open, with the ceiling that it has."</p>
        <UnfundedWarning card={card}/>
        <NoteField label="Reason for declining" name="reason" required autofocus/>
        <FormButtons submit="Decline it" on.cancel={@is_declining = false}/>
      </form>
    </FormDialog>
  }
}

fn what_returns(hours: Hours) -> Text {
  if hours == 0.0 {
    "It has no unused hours to return."
  } else {
    "{in_hours(hours)} will go back to the reserve."
  }
}

pub view ClosingButtons(card: Card, is_lead: Bool) {
  live decision = calls.deciding_on(card.standing)
  live unused = card.standing.ceiling - card.standing.spent
  var is_dropping = false

  fn finish() {
    if await dialog.confirm(
      "Finish this task?",
      detail: unfunded_warning(card) else what_returns(@unused),
      accept: "Finish it",
    ) {
      await Server.decisions.finish(card.project_id, @decision.seen)
    }
  }

  fn reopen() {
    detail = "It will take {in_hours(@unused)} back from the reserve."
    if await dialog.confirm("Reopen this task?", detail: detail, accept: "Reopen it") {
      await Server.decisions.reopen(card.project_id, @decision.seen)
    }
  }

  if card.standing.stage is :finished | :dropped {
    if is_lead {
      <div class="row">
        <button on.click={await reopen()}><Icon name={icons.rotate_ccw}/>"Reopen"</button>
      </div>
    }
  } else if card.may_work {
    <div class="row">
      <button on.click={await finish()}><Icon name={icons.check}/>"Finish task"</button>
      if is_lead {
        <button on.click={@is_dropping = true}><Icon name={icons.ban}/>"Drop task"</button>
      }
    </div>
  }
  if @is_dropping {
    <FormDialog title="Drop this task?" form_id="drop" on.close={@is_dropping = false}>
      <form
        id="drop"
        on.submit={
          await Server.decisions.drop_task(card.project_id, @decision.seen, form)
          @is_dropping = false
        }
      >
        <p>{what_returns(@unused)}</p>
        <UnfundedWarning card={card}/>
        <NoteField label="Reason (optional)" name="reason" autofocus/>
        <FormButtons submit="Drop it" is_destructive={true} on.cancel={@is_dropping = false}/>
      </form>
    </FormDialog>
  }
}
