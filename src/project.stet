// A project, as it's saved.
import ../share/hours { Amount, Hours }
import ../share/texts { Note, Title }

// What a project or a task is called, and what it's about.
pub data Details { title: Title, description: Note = "" }

// It's a rule of the store that keeps this from going below zero. If the type did, a mutation that
// overdrew it would panic, and so would pass that rule's proof.
pub type Reserve = Hours where -1_000_000.0 <= it <= 1_000_000.0

pub data Project { details: Details, lead_id: Text, total: Amount, reserve: Reserve }
