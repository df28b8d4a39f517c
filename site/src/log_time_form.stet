// The form on a task's sheet for logging time.
import calls { Seen }
import form_state
import icons { Icon }
import locale
import tab
import time
import widgets/toasts
import ../../share/card { Card }
import ../../share/hours { Amount, Hours, in_hours }
import ../../share/offer { Offer }
import ../../share/texts { Note }
import ../../src/board
import ../../src/work { NewRequest }
import ./form_parts { HoursField, NoteField }
import ./layout { Field }

const usual_amounts: List<Hours> = [0.25, 0.5, 1.0, 2.0, 4.0]

pub view LogTimeForm(card: Card, is_latest_step_mine: Bool) {
  var typed: Hours? = none
  var has_hours = false
  var has_note = false
  var left_to_do = ""
  var needed = ""
  live offer = card.offer()
  var last_offer: Offer? = none

  // What was on offer until someone else changed it. The next press only says so.
  var outdated: Offer? = none

  // The hours of the entry that would pass the ceiling.
  live overrun: Hours = max(@typed else 0.0, card.allotted) - card.allotted
  live is_asking = @overrun > 0.0 and card.standing.request is none
  live least_to_ask = "Ask for at least the {in_hours(@overrun)} that will be held."
  live has_unsent_request = not @is_asking and not (@left_to_do.is_blank() and @needed.is_blank())

  task follow_the_offer {
    restart on @offer

    was = @last_offer else @offer
    @last_offer = @offer
    is_own_doing = is_latest_step_mine and @offer.revision != was.revision
    if (@typed else 0.0) > was.fits and not was.still_stands(@offer) and not is_own_doing {
      @outdated = @outdated else was
    }
  }

  fn fill_in(hours: Hours) {
    await form_state.enter("log-time", "hours", hours.text().without_trailing_zeros())
  }

  fn check_offer_stands() {
    was = @outdated.take() else return
    fail calls.invalid(was.what_changed(@offer))
  }

  // Returns false if the offer has yet to be seen, as for "3,5", which only the form can read.
  fn save(hours: Amount, day: time.Date, note: Note, asking: NewRequest?) -> Bool {
    was_read = @typed == hours
    leaves_request = @has_unsent_request
    @typed = hours
    if hours <= card.allotted {
      await Server.work.log_time(card.project_id, card.id, hours, day, note)
    } else if was_read {
      // allow(unchecked-edit): `outdated` stops a press after a refresh, and says what changed.
      offered = Seen.of(@offer)
      await Server.work.log_past_ceiling(
        card.project_id, card.id, offered, hours, day, note, asking,
      ) catch error {
        // The server has said what changed, so that mustn't stop another press once it's drawn.
        if error.code == "changed_elsewhere" {
          latest = await Server.board.card(card.project_id, card.id)
          (@last_offer, @outdated) = (latest.offer(), none)
        }

        fail error
      }
    } else {
      return false
    }

    if leaves_request {
      toasts.show("Your time was saved, and your request wasn't sent.")
    }

    (@typed, @outdated) = (none, none)
    (@has_hours, @has_note, @left_to_do, @needed) = (false, false, "", "")
    true
  }

  // `novalidate` has a press say what changed before it complains of a blank field.
  // allow(unchecked-edit): This only adds an entry, and today is just a suggestion.
  <form
    id="log-time"
    class="card"
    novalidate={@outdated is not none}
    on.submit={
      check_offer_stands()
      if await save(form) { form.reset() }
    }
  >
    <div class="field-pair">
      <HoursField
        label="Hours"
        name="hours"
        placeholder="1.5"
        on.input={(@typed, @has_hours) = (Hours.read(value), not value.is_empty())}
      />
      <DayField has_begun={@has_hours or @has_note or @has_unsent_request}/>
    </div>
    <div class="row">
      for hours in usual_amounts.filter(it => it < card.allotted) key hours.units {
        <button type="button" class="small" on.click={await fill_in(hours)}>
          {in_hours(hours)}
        </button>
      }
      <button type="button" class="small" on.click={await fill_in(card.allotted)}>
        "All {in_hours(card.allotted)}"
      </button>
    </div>
    <Field
      label="Note"
      name="note"
      placeholder="What did you do?"
      autocomplete="off"
      on.input={@has_note = not value.is_empty()}
    />
    if @overrun > 0.0 { <OverrunOffer card={card} overrun={@overrun}/> }

    if @has_unsent_request {
      <p class="alert unsent" role="status">
        "The request that you've typed won't be sent, since "
        if @overrun > 0.0 {
          "one is already waiting."
        } else {
          "this entry doesn't pass the ceiling."
        }
      </p>
    }
    <fieldset hidden={not (@is_asking or @has_unsent_request)} disabled={not @is_asking}>
      <NoteField
        label="What's left to do?"
        name="asking.left_to_do"
        required
        on.input={@left_to_do = value}
      />
      <HoursField
        label="Hours needed"
        name="asking.hours"
        hint={if @is_asking { @least_to_ask } else { "" }}
        on.input={@needed = value}
      />
    </fieldset>
    <footer>
      <button class="primary">
        if @overrun == 0.0 {
          "Log time"
        } else if @is_asking {
          "Log {in_hours(card.allotted)} and ask for more"
        } else {
          "Log {in_hours(card.allotted)} and hold {in_hours(@overrun)}"
        }
      </button>
    </footer>
  </form>
}

// The page brings back only what has been entered, and only into a field that has the same default
// as it had then. So the day that was suggested for an entry is entered too, in a hidden field.
view DayField(has_begun: Bool) {
  var today = locale.local_date(Clock.now())

  // This isn't a Date, since a field whose handler changes a record isn't brought back.
  var begun_on = ""
  live suggested: time.Date? = if @begun_on.is_empty() {
    @today
  } else {
    time.Date.parse(@begun_on)
  }

  // A sheet may stay open overnight. An entry that has been begun keeps the day that it shows.
  task follow_the_calendar {
    run while tab.visible and not form_state.is_dirty("log-time")

    loop {
      @today = locale.local_date(Clock.now())
      await sleep(10s)
    }
  }

  task keep_the_day {
    restart on has_begun

    @begun_on = if has_begun and @suggested is some(day) { "{day}" } else { "" }
    await form_state.enter("log-time", "begun_on", @begun_on)
  }

  // Without a `min`, the page would refuse the year 27 in other words than the server's.
  <Field label="Day" name="day" type="date" min="0001-01-01" value={@suggested} required/>
  <input hidden name="begun_on" aria-label="Begun on" on.input={@begun_on = value}/>
}

fn what_becomes_of(overrun: Hours, card: Card) -> Text {
  risk = "Any that isn't granted becomes unfunded."
  asked = (card.standing.request else return "will be held with your request. {risk}").hours
  if overrun <= asked {
    return "will be held with the request for {in_hours(asked)}. {risk}"
  }

  "can't be held, since the request is for only {in_hours(asked)}. Once that's withdrawn or answered, you can ask for more with this entry."
}

view OverrunOffer(card: Card, overrun: Hours) {
  <div class="alert warning overrun" role="status">
    <Icon name={icons.hand}/>
    <p>
      "Only {in_hours(card.allotted)} fits under the ceiling. "
      "The other {in_hours(overrun)} {what_becomes_of(overrun, card)}"
    </p>
  </div>
}
