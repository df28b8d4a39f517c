// A task as the server sends it, and the parts of that which go back with a call about it.
import ./hours { Amount, Hours }
import ./offer { Offer, WaitingRequest }
import ./request { Request }
import ./texts { Note, Title }

pub data Plan { title: Title, description: Note = "", hours: Amount, worker_id: Text? = none }

// A task that has reached its ceiling is `asking` if a request waits, and otherwise `stopped`.
// Until then it's `in_progress`, even with a request.
pub type Stage = to_do | in_progress | stopped | asking | finished | dropped

// All that a decision about a task rests on. The page sends this back with one, and the server
// refuses if any of it has changed.
pub data Standing {
  key id: Text,
  stage: Stage,
  spent: Hours,
  ceiling: Hours,
  request: Request?,
  revision: Text,
}

// All that a grant, a decline or a withdrawal rests on. Logging time under the ceiling changes none
// of it.
pub data Question { key id: Text, request: Request?, revision: Text }

pub data Card {
  key id: Text,
  project_id: Text,
  plan: Plan,
  standing: Standing,
  allotted: Hours,
  unfunded: Hours,
  worker: Text?,
  asker: Text?,
  whose_held_time: Text?,
  is_mine: Bool,
  is_my_request: Bool,
  may_take: Bool,
  may_work: Bool,
}

// The server compares this with `board.question_of` the saved task.
pub fn Card.question(self) -> Question {
  Question { id: @id, request: @standing.request, revision: @standing.revision }
}

// The server compares this with `work.offer_on` the saved task.
pub fn Card.offer(self) -> Offer {
  Offer {
    fits: @allotted,
    request: @standing.request.map(it => WaitingRequest { at: it.at, hours: it.hours }),
    revision: @standing.revision,
    unfunded: @unfunded,
  }
}
