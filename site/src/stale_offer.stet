// When a press of the form for logging time is stopped, because its offer has changed.
//
// Each change stops one press, which says what changed. If the page has drawn the change,
// `stop_if_changed` does that. If it hasn't yet, the server refuses `log_past_ceiling`.
import calls { Seen }
import time
import ../../share/card { Card }
import ../../share/hours { Amount, Hours }
import ../../share/offer { Offer }
import ../../share/texts { Note }
import ../../src/board
import ../../src/history { Line }
import ../../src/work { NewRequest }

// `latest_line` is the newest in the task's history, and `typed` is the hours in the form.
pub helper guarding_offer(card: Card, latest_line: Line?, typed: Hours) {
  live offer = card.offer()
  var last_offer: Offer? = none

  // What was on offer before the first change that the person hasn't been told of.
  var outdated: Offer? = none
  pub live will_stop = @outdated is not none

  task follow_the_offer {
    restart on @offer

    was = @last_offer else @offer
    @last_offer = @offer
    is_own_doing = @offer.revision != was.revision and took_latest_step(card, latest_line)
    if typed > was.fits and not was.still_stands(@offer) and not is_own_doing {
      @outdated = @outdated else was
    }
  }

  pub fn stop_if_changed() {
    was = @outdated.take() else return
    fail calls.invalid(was.what_changed(@offer))
  }

  pub fn log_past_ceiling(hours: Amount, day: time.Date, note: Note, asking: NewRequest?) {
    // allow(unchecked-edit): `outdated` stops a press after a refresh, and says what changed.
    offered = Seen.of(@offer)
    await Server.work.log_past_ceiling(
      card.project_id, card.id, offered, hours, day, note, asking,
    ) catch error {
      // The server has said what changed, so that mustn't stop another press once it's drawn.
      if error.code == "changed_elsewhere" {
        latest = await Server.board.card(card.project_id, card.id)
        (@last_offer, @outdated) = (latest.offer(), none)
      }

      fail error
    }
  }

  // A saved entry changes the offer too, which mustn't stop the next one.
  pub fn forget_changes() { @outdated = none }
}

// The card and the history come separately, so the newest line may be of an earlier step than the
// card's. A step gets its revision and then its line's id, and ids sort by when they were made.
fn took_latest_step(card: Card, latest_line: Line?) -> Bool {
  line = latest_line else return false
  is_as_new_as_the_card = line.id > card.standing.revision
  line.is_mine and is_as_new_as_the_card
}
