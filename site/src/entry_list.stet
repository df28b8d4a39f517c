// The time that's logged on a task, with the buttons that correct it.
import calls
import icons { Icon }
import locale
import widgets/dialog
import ../../share/card { Card }
import ../../share/hours { in_hours }
import ../../src/work { EntryHours, LoggedTime }
import ./form_parts { FormButtons, FormDialog, HoursField }

pub view EntryList(card: Card, is_lead: Bool, entries: List<LoggedTime>) {
  <section>
    <h3>"Time logged"</h3>
    if card.unfunded > 0.0 {
      <p class="totals">
        "{in_hours(card.standing.spent)} spent, and {in_hours(card.unfunded)} unfunded"
      </p>
    }
    if card.standing.request is not none {
      <p class="muted">"Nothing can be lowered or taken back while a request waits."</p>
    }
    <ul class="list entries">
      for entry in entries {
        <EntryRow card={card} is_lead={is_lead} entry={entry}/>
      }
    </ul>
  </section>
}

view EntryRow(card: Card, is_lead: Bool, entry: LoggedTime) {
  live decision = calls.deciding_on(EntryHours { id: entry.id, hours: entry.hours })
  live outcome = if entry.is_unfunded {
    "no longer count as unfunded"
  } else if card.standing.stage is :finished | :dropped {
    "go to the reserve"
  } else {
    "be free for the task to use again"
  }

  live amount = "{in_hours(entry.hours)}{if entry.is_unfunded { " unfunded" } else { "" }}"
  live is_locked = card.standing.request is not none
  var is_lowering = false

  fn take_back() {
    detail = "This time of {entry.person}'s will leave the timesheet, and {@outcome}."
    if await dialog.confirm("Take back {@amount}?", detail: detail, accept: "Take it back") {
      await Server.work.take_back(card.project_id, @decision.seen)
    }
  }

  <li>
    <div>{entry.note} <small>"{entry.person} · {locale.date(entry.day)}"</small></div>
    if entry.is_unfunded { <span class="badge danger">"Unfunded"</span> }
    if is_lead and not @is_locked {
      <button
        class="ghost icon small"
        aria-label="Lower {@amount}"
        data-tip="Lower"
        on.click={@is_lowering = true}
      >
        <Icon name={icons.pencil}/>
      </button>
    }
    if entry.may_take_back and not @is_locked {
      <button
        class="ghost icon small"
        aria-label="Take back {@amount}"
        data-tip="Take back"
        on.click={await take_back()}
      >
        <Icon name={icons.undo_2}/>
      </button>
    }
    <strong class="number">{in_hours(entry.hours)}</strong>
    if @is_lowering {
      <FormDialog title="Lower this entry" form_id="lower" on.close={@is_lowering = false}>
        <form
          id="lower"
          key={entry.id}
          on.submit={
            await Server.work.lower(card.project_id, @decision.seen, form)
            @is_lowering = false
          }
        >
          <p class="written">
            "{entry.person} logged {in_hours(entry.hours)} for {locale.date(entry.day)}."
          </p>
          <HoursField
            label="The right hours"
            name="hours"
            hint="The rest will {@outcome}."
            autofocus
          />
          <FormButtons submit="Lower it" on.cancel={@is_lowering = false}/>
        </form>
      </FormDialog>
    }
  </li>
}
