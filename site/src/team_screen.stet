// A project's people, and the lead's invitations.
import avatar { Avatar }
import router
import widgets/dialog
import ../../src/team { Member }
import ./layout { AddressField }
import ./member_names { distinct_name, name_and_address }
import ./project_layout { ProjectLayout }

view TeamScreen(project_id: Text) at "/projects/{project_id}/team" in ProjectLayout {
  live everyone = await Server.team.list(project_id)

  // This comes with the addresses, so a new lead is never asked about someone without one.
  live is_lead = @everyone.members.any(it => it.is_me and it.is_lead)

  <div class="two-columns">
    <section class="stack">
      <h2>"On the team"</h2>
      <ul class="list members">
        for member in @everyone.members.sorted_by(it => (not it.is_lead, it.name[..])) {
          <MemberRow project_id={project_id} member={member} may_manage={@is_lead}/>
        }
      </ul>
    </section>
    if @is_lead {
      <Inviting project_id={project_id} invited={@everyone.invited}/>
    }
  </div>
}

view MemberRow(project_id: Text, member: Member, may_manage: Bool) {
  fn hand_over() {
    detail = "Only they will be able to grant hours. You'll stay as a worker, and open invitations will end."
    if await dialog.confirm(
      "Make {name_and_address(member)} the lead?",
      detail: detail,
      accept: "Hand over",
    ) {
      await Server.team.hand_over(project_id, member.id)
    }
  }

  fn remove() {
    detail = "Their logged time stays, and their open tasks become free to take."
    if await dialog.confirm(
      "Remove {name_and_address(member)}?",
      detail: detail,
      accept: "Remove them",
      is_destructive: true,
    ) {
      await Server.team.remove(project_id, member.id)
    }
  }

  fn leave() {
    detail = "You'll need a new invitation to come back."
    if await dialog.confirm(
      "Leave this project?",
      detail: detail,
      accept: "Leave it",
      is_destructive: true,
    ) {
      Server.team.remove(project_id, member.id)
      router.push("/")
    }
  }

  <li>
    <Avatar name={member.name}/>
    <div>
      {member.name}
      if member.is_me { " (you)" }
      <small>
        if member.is_lead { "Lead" } else { "Worker" }
        if member.address is some(address) { " · {address}" }
      </small>
    </div>
    if may_manage and not member.is_lead {
      <button
        class="ghost small"
        aria-label="Make {distinct_name(member)} the lead"
        on.click={await hand_over()}
      >
        "Make lead"
      </button>
      <button
        class="ghost small"
        aria-label="Remove {distinct_name(member)}"
        on.click={await remove()}
      >
        "Remove"
      </button>
    } else if member.is_me and not member.is_lead {
      <button class="ghost small" on.click={await leave()}>"Leave"</button>
    }
  </li>
}

view Inviting(project_id: Text, invited: List<Text>) {
  <section class="card stack">
    <h2>"Invite someone"</h2>
    <p class="muted">
      "They'll find the invitation when they sign in with this address. It isn't emailed, so let them know."
    </p>
    <form
      novalidate
      on.submit={
        await Server.team.invite(project_id, form)
        form.reset()
      }
    >
      <AddressField label="Their email" name="to" autocomplete="off" data-never-store=""/>
      <footer><button class="primary">"Invite"</button></footer>
    </form>
    if not invited.is_empty() {
      <ul class="list invited">
        for address in invited {
          <li>
            <div>{address} <small>"Not answered yet"</small></div>
            <button
              class="ghost small"
              aria-label="Withdraw {address}"
              on.click={await Server.team.uninvite(project_id, address)}
            >
              "Withdraw"
            </button>
          </li>
        }
      </ul>
    }
  </section>
}
