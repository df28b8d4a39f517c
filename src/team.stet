// Who is on a project's team, and how they come and go.
import calls { CallError }
import unicode
import server/backend { Request, Tx, User }
import server/members { Members }
import ../share/lists { invitations_at_a_time }
import ./access
import ./account
import ./addresses
import ./lookup { project_in }
import ./state { database, State }

pub type Invitation = access.Invitation

// Only the lead is sent an `address`.
pub data Member {
  key id: Text,
  name: Text,
  address: Text?,
  shares_name: Bool,
  is_lead: Bool,
  is_me: Bool,
}

// `invited` is empty for all but the lead.
pub data Team { members: List<Member>, invited: List<Text> }

spec fn Team.may_be_sent_to(self, user: User, db: State, project_id: Str) -> Bool {
  has_no_address = @invited.is_empty() and every member in @members { member.address is none }
  db.seats.has((project_id, user.id))
    and (has_no_address or project_in(db, project_id)?.lead_id == user.id)
}

// A query that takes `db` can't read the accounts. So these claims get the rows that it read from
// its call of `team_of`, whose refusal privacy.stet is about.
export query list(user: User, request: Request, project_id: Text) -> Team {
  claim before team_of(asker, _, _, id) { asker.id == user.id and id == project_id }
  claim if succeeds {
    any team_of(_, db, _, _) returned _ { result.may_be_sent_to(user, db, project_id) }
  }

  claim if fails CallError(sent) {
    any team_of(_, _, _, _) failed CallError(refusal) { identical(sent, refusal) }
  }

  accounts = database.members()
  database.read(request, db => team_of(user, db, accounts, project_id))
}

pub fn team_of(user: User, db: State, accounts: Members, project_id: Str) -> Team {
  me = access.teammate(db, user, project_id)
  lead_id = me.project(db).lead_id
  people = me.team_ids(db).map(id => (id, account.name_of(db, id)))
  namesakes = count_by_name(people)
  shown = people.map(((id, name)) => Member {
    id,
    name,
    address: me.address_of(db, accounts, id),
    shares_name: namesakes.get(as_it_reads(name)) != 1,
    is_lead: id == lead_id,
    is_me: id == me.id,
  })

  Team { members: shown, invited: me.invited_addresses(db) }
}

fn count_by_name(people: [(Text, Text)]) -> Map<Text, Int> {
  var counts = Map<Text, Int>()
  for (_, name) in people { counts.get_or_insert(as_it_reads(name), 0) += 1 }
  counts
}

// Nobody would tell two people apart by their capitals or spaces.
fn as_it_reads(name: Str) -> Text { unicode.name_key(unicode.words(name).join(" ")) }

export query lead_is_disabled(user: User, request: Request, project_id: Text) -> Bool {
  claim before has_disabled_lead(asker, _, _, id) { asker.id == user.id and id == project_id }
  claim if succeeds {
    any has_disabled_lead(_, db, _, _) returned _ { db.seats.has((project_id, user.id)) }
  }

  claim if fails CallError(sent) {
    any has_disabled_lead(_, _, _, _) failed CallError(refusal) { identical(sent, refusal) }
  }

  accounts = database.members()
  database.read(request, db => has_disabled_lead(user, db, accounts, project_id))
}

pub fn has_disabled_lead(user: User, db: State, accounts: Members, project_id: Str) -> Bool {
  lead_id = access.teammate(db, user, project_id).project(db).lead_id
  accounts.get(lead_id)?.disabled == true
}

export query my_invitations(
  user: User,
  request: Request,
  at_most: Size = invitations_at_a_time,
) -> List<Invitation> {
  access.invitations(user, request, at_most)
}

// The reply is the same whether or not the address has an account, so it can't be used to look for
// people.
export mutation invite(user: User, edit db: State, edit tx: Tx, project_id: Text, to: Text) {
  me = access.teammate(db, user, project_id)
  me.permit(db, :manage_team)
  addresses.check_valid(to.trim(), "to")

  // A teammate who held a spare invitation could come back after being removed.
  invitee = addresses.invitation_key(to.trim())
  if me.team_ids(db).any(id => addresses.invitation_key_of_user(tx.members, id) == invitee) {
    fail calls.invalid("They're already on the team.", field: "to")
  }

  db.invitations.put((project_id, invitee), tx.now)
}

export mutation uninvite(user: User, edit db: State, project_id: Text, address: Text) {
  access.teammate(db, user, project_id).permit(db, :manage_team)
  if not db.invitations.has((project_id, address)) {
    fail calls.invalid("That invitation has already been answered or withdrawn.")
  }

  db.invitations.remove((project_id, address))
}

export mutation accept(edit db: State, edit tx: Tx, project_id: Text) {
  db.invitations.remove(access.own_invitation(db, tx, project_id))
  db.seats.put((project_id, tx.user_id), tx.now)
}

export mutation decline(edit db: State, edit tx: Tx, project_id: Text) {
  db.invitations.remove(access.own_invitation(db, tx, project_id))
}

// The lead removes someone, or a worker leaves.
export mutation remove(user: User, edit db: State, project_id: Text, person_id: Text) {
  me = access.teammate(db, user, project_id)
  me.permit_removing(db, person_id)
  db.seats.remove((project_id, person_id))
}

// The old lead stays as a worker. Their invitations end, since they could no longer send one.
export mutation hand_over(
  user: User,
  edit db: State,
  edit tx: Tx,
  project_id: Text,
  person_id: Text,
) {
  me = access.teammate(db, user, project_id)
  me.permit(db, :manage_team)
  me.check_may_lead(db, tx, person_id)
  _ = db.invitations.remove_range(:under(project_id))

  var project = me.project(db)
  project.lead_id = person_id
  db.put_project(project_id, project)
}
