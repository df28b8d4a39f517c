// The form on a task's sheet for logging time.
import form_state
import icons { Icon }
import locale
import tab
import time
import widgets/toasts
import ../../share/card { Card }
import ../../share/hours { Amount, Hours, in_hours }
import ../../share/texts { Note }
import ../../src/history { Line }
import ../../src/work { NewRequest }
import ./form_parts { HoursField, NoteField }
import ./layout { Field }
import ./stale_offer { guarding_offer }
import ./typed_entry { typed_entry }

// `latest_line` is the newest in the task's history.
pub view LogTimeForm(card: Card, latest_line: Line?) {
  live entry = typed_entry(card)
  live guard = guarding_offer(card, latest_line, @entry.hours)

  // Returns false if the entry passes the ceiling, and its offer has yet to be seen.
  fn save(hours: Amount, day: time.Date, note: Note, asking: NewRequest?) -> Bool {
    (was_offered, leaves_request) = (@entry.hours == hours, @entry.has_unsent_request)
    @entry.take_hours_from_form(hours)
    if hours <= card.allotted {
      await Server.work.log_time(card.project_id, card.id, hours, day, note)
    } else if was_offered {
      await @guard.log_past_ceiling(hours, day, note, asking)
    } else {
      return false
    }

    if leaves_request {
      toasts.show("Your time was saved, and your request wasn't sent.")
    }

    @entry.clear()
    @guard.forget_changes()
    true
  }

  // `novalidate` has a press say what changed before it complains of a blank field.
  // allow(unchecked-edit): This only adds an entry, and today is just a suggestion.
  <form
    id="log-time"
    class="card"
    novalidate={@guard.will_stop}
    on.submit={
      @guard.stop_if_changed()
      if await save(form) { form.reset() }
    }
  >
    <div class="field-pair">
      <HoursField label="Hours" name="hours" placeholder="1.5" on.input={@entry.type_hours(value)}/>
      <DayField has_begun={@entry.has_begun}/>
    </div>
    <UsualAmounts fits={card.allotted}/>
    <Field
      label="Note"
      name="note"
      placeholder="What did you do?"
      autocomplete="off"
      on.input={@entry.type_note(value)}
    />
    if @entry.overrun > 0.0 { <OverrunOffer card={card} overrun={@entry.overrun}/> }
    <RequestFields entry={@entry}/>
    <footer>
      <button class="primary">{what_a_press_does(card, @entry.overrun)}</button>
    </footer>
  </form>
}

fn what_a_press_does(card: Card, overrun: Hours) -> Text {
  if overrun == 0.0 {
    "Log time"
  } else if card.standing.request is none {
    "Log {in_hours(card.allotted)} and ask for more"
  } else {
    "Log {in_hours(card.allotted)} and hold {in_hours(overrun)}"
  }
}

const usual_amounts: List<Hours> = [0.25, 0.5, 1.0, 2.0, 4.0]

view UsualAmounts(fits: Hours) {
  fn fill_in(hours: Hours) {
    await form_state.enter("log-time", "hours", hours.text().without_trailing_zeros())
  }

  <div class="row">
    for hours in usual_amounts.filter(it => it < fits) key hours.units {
      <button type="button" class="small" on.click={await fill_in(hours)}>{in_hours(hours)}</button>
    }
    <button type="button" class="small" on.click={await fill_in(fits)}>
      "All {in_hours(fits)}"
    </button>
  </div>
}

// A request that has been typed stays in sight, even once it won't be sent.
view RequestFields(entry: typed_entry) {
  live least_to_ask = "Ask for at least the {in_hours(entry.overrun)} that will be held."

  if entry.has_unsent_request {
    <p class="alert unsent" role="status">
      "The request that you've typed won't be sent, since "
      if entry.overrun > 0.0 {
        "one is already waiting."
      } else {
        "this entry doesn't pass the ceiling."
      }
    </p>
  }
  <fieldset
    hidden={not (entry.is_asking or entry.has_unsent_request)}
    disabled={not entry.is_asking}
  >
    <NoteField
      label="What's left to do?"
      name="asking.left_to_do"
      required
      on.input={entry.type_left_to_do(value)}
    />
    <HoursField
      label="Hours needed"
      name="asking.hours"
      hint={if entry.is_asking { @least_to_ask } else { "" }}
      on.input={entry.type_hours_needed(value)}
    />
  </fieldset>
}

// The page brings back only what has been entered, and only into a field that has the same default
// as it had then. So the day that was suggested for an entry is entered too, in a hidden field.
view DayField(has_begun: Bool) {
  var today = locale.local_date(Clock.now())

  // This isn't a Date, since a field whose handler changes a record isn't brought back.
  var begun_on = ""
  live suggested: time.Date? = if @begun_on.is_empty() {
    @today
  } else {
    time.Date.parse(@begun_on)
  }

  // A sheet may stay open overnight. An entry that has been begun keeps the day that it shows.
  task follow_the_calendar {
    run while tab.visible and not form_state.is_dirty("log-time")

    loop {
      @today = locale.local_date(Clock.now())
      await sleep(10s)
    }
  }

  task keep_the_day {
    restart on has_begun

    @begun_on = if has_begun and @suggested is some(day) { "{day}" } else { "" }
    await form_state.enter("log-time", "begun_on", @begun_on)
  }

  // Without a `min`, the page would refuse the year 27 in other words than the server's.
  <Field label="Day" name="day" type="date" min="0001-01-01" value={@suggested} required/>
  <input hidden name="begun_on" aria-label="Begun on" on.input={@begun_on = value}/>
}

fn what_becomes_of(overrun: Hours, card: Card) -> Text {
  risk = "Any that isn't granted becomes unfunded."
  asked = (card.standing.request else return "will be held with your request. {risk}").hours
  if overrun <= asked {
    return "will be held with the request for {in_hours(asked)}. {risk}"
  }

  "can't be held, since the request is for only {in_hours(asked)}. Once that's withdrawn or answered, you can ask for more with this entry."
}

view OverrunOffer(card: Card, overrun: Hours) {
  <div class="alert warning overrun" role="status">
    <Icon name={icons.hand}/>
    <p>
      "Only {in_hours(card.allotted)} fits under the ceiling. "
      "The other {in_hours(overrun)} {what_becomes_of(overrun, card)}"
    </p>
  </div>
}
