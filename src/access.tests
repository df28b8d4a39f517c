// No export lets anyone see or change what isn't theirs.
import calls { Seen }
import server/access_test { Customer }
import server/scenarios { Reply, TestClient, anonymous }
import server/two_worlds
import ../share/card { Plan }
import ../share/offer { Offer }
import ./account { joined, joined_at, signed_in }
import ./crew { Crew, add_to_team, address_of, today }
import ./main { play }
import ./people { invited }
import ./planning
import ./project { Details }
import ./projects
import ./team
import ./work
import ./decisions

// This fails if a user can see or change what's another's, or use what's only for staff. It finds
// each export by itself, and lets through only those that are listed as shared.
test "each route keeps users apart" with scenarios {
  set_time_limit(5m)
  access_test.run(play, set_up_users, [
    :shared("/_calls/account/join"),
    :shared("/_calls/reset/*"),
  ])
}

// This has no staff, since in the test above they may end a lead's session before the lead has
// removed anyone.
test "no route works for someone who has been removed from a team" with scenarios {
  set_time_limit(5m)
  access_test.run(play, set_up_team, [
    :shared("/_calls/account/join"),
    :shared("/_calls/reset/*"),
    :untested("/_calls/people/*"),

    // The leaver would start a project of their own, which they rightly keep.
    :untested("/_calls/projects/start"),
  ])
}

// The tests above let a `:shared` route send anything. This one plays a scene twice, changing only
// a secret, and fails if any route then sends an outsider something different.
test "only staff can tell what a member's email address is" with scenarios {
  set_time_limit(5m)
  two_worlds.run(play, worlds => {
    (admin, (bo, _)) = (signed_in("admin"), invited("bo"))
    _ = worlds.secretly_either(
      owner: admin,
      outsiders: [bo, anonymous()],
      () => admin.post_call(Server.people.invite("Ann", "ann@example.com", :member)),
      () => admin.post_call(Server.people.invite("Ann", "amy@example.com", :member)),
    )
  })
}

// Di is invited, so accepting is the one call that's meant to let her see.
test "nobody outside a team can tell what's logged in it, not even an admin" with scenarios {
  set_time_limit(5m)
  two_worlds.run(
    play,
    worlds => {
      (crew, invitee) = (Crew(), joined("di"))
      task_id = crew.add("Design", 10.0)
      crew.ann.send(Server.team.invite(crew.id, address_of("di")))
      crew.ann.send(crew.removing("cy"))
      outsiders = [signed_in("admin"), invitee, copy crew.cy, anonymous()]
      _ = worlds.secretly_either(
        owner: crew.bo,
        outsiders: outsiders,
        () => crew.bo.post_call(Server.work.log_time(crew.id, task_id, 2.0, today, "Sketches")),
        () => crew.bo.post_call(Server.work.log_time(crew.id, task_id, 10.0, today, "Meetings")),
      )

      // The test can't work out these calls by itself.
      for outsider in outsiders {
        _ = outsider.post_call(Server.planning.take_task(crew.id, task_id))
        _ = outsider.post_call(Server.decisions.ask(crew.id, task_id, 1.0, "More"))
        _ = outsider.post_call(crew.running_past(task_id, 9.0, 1.0))
      }
    },
    except: ["POST /_calls/team/accept"],
  )
}

test "a worker can't tell whom the lead has invited" with scenarios {
  set_time_limit(5m)
  two_worlds.run(play, worlds => {
    crew = Crew()
    _ = worlds.secretly_either(
      owner: crew.ann,
      outsiders: [copy crew.bo],
      () => crew.ann.post_call(Server.team.invite(crew.id, address_of("di"))),
      () => crew.ann.post_call(Server.team.invite(crew.id, address_of("ed"))),
    )

    // A refusal of either of these could give the address away.
    _ = crew.bo.post_call(Server.team.uninvite(crew.id, "di@example.com"))
    _ = crew.bo.post_call(Server.team.invite(crew.id, address_of("di")))
  })
}

// Joining and signing in are left out, since the test would try them with Sam's code and password.
test "neither a worker nor someone who is invited can tell a teammate's address" with scenarios {
  set_time_limit(5m)
  two_worlds.run(
    play,
    worlds => {
      (crew, invitee) = (Crew(), joined("di"))
      crew.ann.send(Server.team.invite(crew.id, address_of("di")))
      _ = worlds.secretly_either(
        owner: crew.ann,
        outsiders: [copy crew.bo, copy invitee],
        () => add_sam_at(crew, "sam.hill"),
        () => add_sam_at(crew, "sam.hall"),
      )

      // The test can't work out this call by itself.
      offered = Seen.of(Offer { fits: 1.0, request: none, revision: "", unfunded: 0.0 })
      for outsider in [invitee, copy crew.bo] {
        _ = outsider.post_call(
          Server.work.log_past_ceiling(crew.id, "none", offered, 2.0, today, "", none)
        )
      }
    },
    except: ["POST /_calls/account/join", "POST /_calls/account/sign_in"],
  )
}

fn add_sam_at(crew: Crew, mailbox: Str) -> Reply {
  sam = joined_at("{mailbox}@example.com", "Sam")
  crew.ann.send(Server.team.invite(crew.id, address_of(mailbox)))
  sam.post_call(Server.team.accept(crew.id))
}

// List what a lower role may use after `except`, so that a route that's added later is refused too.
const only_for_admins = """
  /_calls/people/* except /_calls/people/list /_calls/people/invite /_calls/people/withdraw
  /_calls/people/set_disabled
  """

// This is called for each of two users, on one server. If the test can't make an export work, it
// prints a line to add here, and a release waits for that.
fn set_up_users(name: Str) -> Customer {
  (user, signed_out, admin) = (joined(name), joined("old-{name}"), signed_in("admin"))
  expect signed_out.post("/_calls/sign_out", "").status() == 204
  ((clerk, _), (leaver, leaver_id)) =
    (invited("clerk-{name}", :staff), invited("left-{name}", :staff))
  worker = joined("worker-{name}")
  _ = busy_project(name, user, worker)
  Customer {
    people: [user, worker],
    staff: [copy admin, copy clerk],  // They may see every user's data.
    staff_only: ["/_calls/people/*"],
    refused: [(signed_out, "/_calls/account/my_name"), (clerk, only_for_admins)],
    leavers: [(leaver, admin.new_call(Server.people.set_disabled(leaver_id, true)))],
  }
}

fn set_up_team(name: Str) -> Customer {
  (lead, worker, leaver) = (joined(name), joined("worker-{name}"), joined("left-{name}"))
  id = busy_project(name, lead, worker)
  add_to_team(lead, id, leaver, "left-{name}")
  removal = lead.new_call(Server.team.remove(id, own_id(leaver, id)))
  Customer { people: [lead, worker], leavers: [(leaver, removal)] }
}

// Makes a project that has one of everything, and returns its id.
fn busy_project(name: Str, lead: TestClient, worker: TestClient) -> Text {
  id = lead.send(Server.projects.start(Details { title: "The {name} project" }, 100.0))
  add_to_team(lead, id, worker, "worker-{name}")
  use_the_team_routes(name, id, lead, worker)
  plan = Plan { title: "A task for {name}", hours: 4.0, worker_id: own_id(worker, id) }
  task_id = lead.send(Server.planning.add_task(id, plan))
  lead.send(Server.work.log_time(id, task_id, 0.01, today, "Work for {name}"))
  _ = lead.send(Server.planning.add_task(id, Plan { ..plan, worker_id: none }))
  add_tasks_at_each_stage(name, Crew { id, ann: lead, bo: worker, cy: worker }, plan)
  id
}

fn add_tasks_at_each_stage(name: Str, crew: Crew, plan: Plan) {
  ids = List.filled_by(6, _ => crew.ann.send(Server.planning.add_task(crew.id, plan)))
  for id in ids { crew.bo.send(crew.logging(id, plan.hours)) }
  for id in ids[..3] {
    crew.bo.send(Server.decisions.ask(crew.id, id, 1.0, "More for {name}"))
  }

  crew.ann.send(crew.granting(ids[0], 1.0))
  crew.bo.send(crew.withdrawing(ids[1]))
  crew.bo.send(crew.asking(ids[5], 1.0))
  crew.ann.send(crew.declining(ids[5]))
  overrun = crew.ann.send(Server.planning.add_task(crew.id, plan))
  crew.bo.send(crew.running_past(overrun, 6.0, 2.0))
  crew.ann.send(crew.granting(overrun, 1.0))
  crew.ann.send(crew.dropping(ids[3]))
  crew.ann.send(crew.reopening(ids[3]))
  crew.ann.send(crew.lowering(ids[3], 3.0))
  crew.bo.send(crew.logging(ids[3], 0.5))
  crew.bo.send(crew.taking_back(ids[3]))
}

fn own_id(person: TestClient, project_id: Str) -> Text {
  members = person.send(Server.team.list(project_id)).members
  copy (members.first_where(it => it.is_me) else panic("not on the team")).id
}

// The access test can't work these calls out by itself, so it copies them from here.
fn use_the_team_routes(name: Str, id: Str, lead: TestClient, worker: TestClient) {
  lead.send(Server.team.hand_over(id, own_id(worker, id)))
  worker.send(Server.team.hand_over(id, own_id(lead, id)))
  lead.send(Server.team.invite(id, address_of("guest-{name}")))
  lead.send(Server.team.uninvite(id, "guest-{name}@example.com"))

  other_id = worker.send(Server.projects.start(Details { title: "Another for {name}" }, 10.0))
  worker.send(Server.team.invite(other_id, address_of(name)))
  lead.send(Server.team.decline(other_id))
  worker.send(Server.team.invite(other_id, address_of(name)))
}
