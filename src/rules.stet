// What each of the store's rules means. state.stet lists them, and has them proved. None of this is
// shared with access.stet, so a slip in one is caught by the other.
import server/private_rows { Private }
import server/saved_state { Tx }
import ./state { State }

// This can only be reached from the store's rules, as main.stet claims.
fn inside<T: Copy>(stored: Private<T>) -> T {
  stored.read(private_rows.read_as(stored.owner)) else never
}

fn leads(db: State, user_id: Str, project_id: Str) -> Bool {
  db.projects.get(project_id) is some(stored) and inside(stored).lead_id == user_id
}

// ## Teams

pub fn only_the_lead_changes_a_project(before: State, after: State, user_id: Str) -> Bool {
  after.projects.all_changes(before.projects, (_, was, now) => {
    later = inside(now else return false)
    earlier = inside(was else return later.lead_id == user_id)
    earlier.lead_id == user_id
      or (later.lead_id == earlier.lead_id and later.details == earlier.details)
  })
}

pub fn only_the_lead_invites(before: State, after: State, user_id: Str) -> Bool {
  after.invitations.all_changes(before.invitations, (key, _, now) => {
    now is none or leads(before, user_id, key.0)
  })
}

// Whoever starts a project needs no invitation to it.
pub fn joining_takes_an_invitation(before: State, after: State, tx: Tx) -> Bool {
  address = tx.members.get(tx.user_id)?.name else ""
  after.seats.all_changes(before.seats, (key, _, now) => {
    may_join = before.invitations.has((key.0, address.lower_ascii()))
      or (not before.projects.has(key.0) and leads(after, tx.user_id, key.0))
    now is none or (key.1 == tx.user_id and may_join)
  })
}

pub fn only_the_lead_removes_others(before: State, after: State, user_id: Str) -> Bool {
  after.seats.all_changes(before.seats, (key, _, now) => {
    now is not none or key.1 == user_id or leads(before, user_id, key.0)
  })
}

// ## Hours

pub fn totals_are_fixed(before: State, after: State) -> Bool {
  after.projects.all_changes(before.projects, (_, was, now) => {
    earlier = was else return true
    now is some(later) and inside(later).total == inside(earlier).total
  })
}
