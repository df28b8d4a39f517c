// Something that happened to a task, as it's saved.
import ../share/hours { Amount, Balance, Hours }
import ../share/request { HeldTime, Request }
import ../share/texts { Note }

// The lead has taken `hours` off an entry of this worker's.
pub data Correction { worker_id: Text, hours: Amount }

pub type Happening =
  | planned(Amount)
  | replanned(Amount)
  | took_back(Amount)
  | asked(Request)
  | withdrew
  | granted(Amount)
  | finished
  | dropped
  | reopened
  | corrected(Correction)
  | declined
  | held(HeldTime)  // with a request that was already waiting

// What was taken from the reserve. It's below zero for hours that went back.
pub type Draw = Hours where -1_000_000.0 <= it <= 1_000_000.0

pub type Reason = Text
  where not it.is_blank() and it.char_count() <= 1_000, "Say why, in up to 1,000 characters."

// What became of a worker's held time when its request ended.
pub data Settlement { worker_id: Text, paid: Balance, unfunded: Balance }

// `reason` is the lead's, for a grant, a decline or a drop. `is_unfunded` marks a line on which
// unfunded time was lowered or taken back.
pub data Event {
  task_id: Text,
  person_id: Text,
  at: Moment,
  what: Happening,
  draw: Draw,
  reason: Note = "",
  settled: Settlement? = none,
  is_unfunded: Bool = false,
}
