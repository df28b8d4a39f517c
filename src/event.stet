// Something that happened to a task, as it's saved.
import ../share/hours { Amount, Hours }
import ./project { Note }
import ./task { Request }

// The lead has taken `hours` off an entry of this worker's.
pub data Correction { worker_id: Text, hours: Amount }

pub type Happening =
  | planned(Amount)
  | replanned(Amount)
  | took_back(Amount)
  | asked(Request)
  | withdrew
  | granted(Amount)
  | finished
  | dropped
  | reopened
  | corrected(Correction)
  | declined

// What was taken from the reserve. It's below zero for hours that went back.
pub type Draw = Hours where -1_000_000.0 <= it <= 1_000_000.0

pub type Reason = Text
  where not it.is_blank() and it.char_count() <= 1_000, "Say why, in up to 1,000 characters."

// `reason` is the lead's, for a grant, a decline or a drop.
pub data Event {
  task_id: Text,
  person_id: Text,
  at: Moment,
  what: Happening,
  draw: Draw,
  reason: Note = "",
}
