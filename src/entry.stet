// Time that someone has logged, as it's saved.
import time
import ../share/hours { Amount }
import ../share/texts { Note }

// An entry that `is_unfunded` was held with a request that didn't pay for it. It isn't spent.
pub data Entry {
  task_id: Text,
  worker_id: Text,
  hours: Amount,
  day: time.Date,
  note: Note,
  is_unfunded: Bool = false,
}
