// The parts of a task's sheet that are for logging time, and for correcting it.
import calls
import form_state
import icons { Icon }
import locale
import tab
import widgets/dialog
import ../../share/hours { Hours, in_hours }
import ../../src/board { Card }
import ../../src/work { EntryHours, LoggedTime }
import ./form_parts { FormButtons, FormDialog, HoursField }
import ./layout { Field }

const usual_amounts: List<Hours> = [0.25, 0.5, 1.0, 2.0, 4.0]

pub view LogTimeForm(card: Card) {
  var today = locale.local_date(Clock.now())

  // A sheet may stay open overnight. An entry that has been begun keeps the day that it shows.
  task follow_the_calendar {
    run while tab.visible and not form_state.is_dirty("log-time")

    loop {
      @today = locale.local_date(Clock.now())
      await sleep(10s)
    }
  }

  fn fill_in(hours: Hours) {
    await form_state.enter("log-time", "hours", hours.text().without_trailing_zeros())
  }

  <form
    id="log-time"
    class="card"
    on.submit={
      // allow(unchecked-edit): This only adds an entry, and today is just a suggestion.
      await Server.work.log_time(card.project_id, card.id, form)
      form.reset()
    }
  >
    <div class="field-pair">
      <HoursField label="Hours" name="hours" placeholder="1.5"/>
      // Without a `min`, the page would refuse the year 27 in other words than the server's.
      <Field label="Day" name="day" type="date" min="0001-01-01" value={@today} required/>
    </div>
    <div class="row">
      for hours in usual_amounts.filter(it => it < card.allotted) key hours.units {
        <button type="button" class="small" on.click={await fill_in(hours)}>
          {in_hours(hours)}
        </button>
      }
      <button type="button" class="small" on.click={await fill_in(card.allotted)}>
        "All {in_hours(card.allotted)}"
      </button>
    </div>
    <Field label="Note" name="note" placeholder="What did you do?" autocomplete="off"/>
    <footer><button class="primary">"Log time"</button></footer>
  </form>
}

pub view EntryList(card: Card, is_lead: Bool, entries: List<LoggedTime>) {
  <section>
    <h3>"Time logged"</h3>
    if card.standing.request is not none {
      <p class="muted">"Nothing can be lowered or taken back while a request waits."</p>
    }
    <ul class="list entries">
      for entry in entries {
        <EntryRow card={card} is_lead={is_lead} entry={entry}/>
      }
    </ul>
  </section>
}

view EntryRow(card: Card, is_lead: Bool, entry: LoggedTime) {
  live decision = calls.deciding_on(EntryHours { id: entry.id, hours: entry.hours })
  live outcome = if card.standing.stage is :finished | :dropped {
    "go to the reserve"
  } else {
    "be free for the task to use again"
  }

  live is_locked = card.standing.request is not none
  var is_lowering = false

  fn take_back() {
    detail = "This time of {entry.person}'s will leave the timesheet, and {@outcome}."
    if await dialog.confirm(
      "Take back {in_hours(entry.hours)}?",
      detail: detail,
      accept: "Take it back",
    ) {
      await Server.work.take_back(card.project_id, @decision.seen)
    }
  }

  <li>
    <div>{entry.note} <small>"{entry.person} · {locale.date(entry.day)}"</small></div>
    if is_lead and not @is_locked {
      <button
        class="ghost icon small"
        aria-label="Lower {in_hours(entry.hours)}"
        data-tip="Lower"
        on.click={@is_lowering = true}
      >
        <Icon name={icons.pencil}/>
      </button>
    }
    if entry.may_take_back and not @is_locked {
      <button
        class="ghost icon small"
        aria-label="Take back {in_hours(entry.hours)}"
        data-tip="Take back"
        on.click={await take_back()}
      >
        <Icon name={icons.undo_2}/>
      </button>
    }
    <strong class="number">{in_hours(entry.hours)}</strong>
    if @is_lowering {
      <FormDialog title="Lower this entry" form_id="lower" on.close={@is_lowering = false}>
        <form
          id="lower"
          key={entry.id}
          on.submit={
            await Server.work.lower(card.project_id, @decision.seen, form)
            @is_lowering = false
          }
        >
          <p class="written">
            "{entry.person} logged {in_hours(entry.hours)} for {locale.date(entry.day)}."
          </p>
          <HoursField
            label="The right hours"
            name="hours"
            hint="The rest will {@outcome}."
            autofocus
          />
          <FormButtons submit="Lower it" on.cancel={@is_lowering = false}/>
        </form>
      </FormDialog>
    }
  </li>
}
