// A request for more hours, as it's saved with its task and shown on its card.
import time
import ./hours { Amount }
import ./texts { Note }

pub type LeftToDo = Text
  where not it.is_blank() and it.char_count() <= 1_000,
    "Say what's left to do, in up to 1,000 characters."

// The part of an entry that ran past the ceiling.
pub data HeldTime { worker_id: Text, hours: Amount, day: time.Date, note: Note }
  where day.year >= 2000

// A task that has held time is at its ceiling, and takes no entry. So a request holds one at most.
pub data Request {
  asker_id: Text,
  at: Moment,
  hours: Amount,
  left_to_do: LeftToDo,
  held: HeldTime? = none,
} where held is not some(waiting) or waiting.hours <= hours
