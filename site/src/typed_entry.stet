// What has been typed in the form for logging time, and what a press would do with it.
import ../../share/card { Card }
import ../../share/hours { Hours }

// These are separate vars, since a field whose handler changes a record isn't brought back after a
// reload.
pub helper typed_entry(card: Card) {
  var read_hours: Hours? = none
  var has_hours = false
  var has_note = false
  var has_left_to_do = false
  var has_hours_needed = false

  // This is 0 until the field has a number that `Hours.read` can read.
  pub live hours: Hours = @read_hours else 0.0

  // The hours that would pass the ceiling.
  pub live overrun: Hours = max(@hours, card.allotted) - card.allotted
  pub live is_asking = @overrun > 0.0 and card.standing.request is none
  pub live has_unsent_request = not @is_asking and (@has_left_to_do or @has_hours_needed)
  pub live has_begun = @has_hours or @has_note or @has_unsent_request

  pub fn type_hours(text: Str) {
    (@read_hours, @has_hours) = (Hours.read(text), not text.is_empty())
  }

  pub fn type_note(text: Str) { @has_note = not text.is_empty() }
  pub fn type_left_to_do(text: Str) { @has_left_to_do = not text.is_blank() }
  pub fn type_hours_needed(text: Str) { @has_hours_needed = not text.is_blank() }

  // Only the form can read some numbers, such as "3,5", and it does that at a press.
  pub fn take_hours_from_form(hours: Hours) { @read_hours = hours }

  pub fn clear() {
    (@read_hours, @has_hours, @has_note) = (none, false, false)
    (@has_left_to_do, @has_hours_needed) = (false, false)
  }
}
