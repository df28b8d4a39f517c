// A project, as it's saved.
import ../share/hours { Amount, Hours }

pub type Title = Text
  where not it.is_blank() and it.char_count() <= 100, "Enter a title of up to 100 characters."

pub type Note = Text where it.char_count() <= 1_000, "Keep this to 1,000 characters."

// What a project or a task is called, and what it's about.
pub data Details { title: Title, description: Note = "" }

// It's a rule of the store that keeps this from going below zero. If the type did, a mutation that
// overdrew it would panic, and so would pass that rule's proof.
pub type Reserve = Hours where -1_000_000.0 <= it <= 1_000_000.0

pub data Project { details: Details, lead_id: Text, total: Amount, reserve: Reserve }
