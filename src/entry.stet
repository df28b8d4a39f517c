// Time that someone has logged, as it's saved.
import time
import ../share/hours { Amount }
import ./project { Note }

pub data Entry { task_id: Text, worker_id: Text, hours: Amount, day: time.Date, note: Note }
