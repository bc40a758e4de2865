import calls { Edit, ExportCall, Seen }
import server/access_test { Customer }
import server/scenarios { TestClient, anonymous }
import server/two_worlds
import ./account { joined, signed_in }
import ./action_items
import ./discussion
import ./helpers { Crew }
import ./main { play }
import ./model/action_item { Commitment }
import ./model/meeting { Plan }
import ./model/team { TeamRole }
import ./model/topic { Wording }
import ./people { invited }
import ./results
import ./teams
import ./teammates { Teammate }

// This fails if a user can see or change what's another's, or use what's only for staff. It finds
// each export by itself. What the app is meant to share is listed here.
test "each route keeps users apart" with scenarios {
  set_time_limit(5m)
  access_test.run(play, set_up_users, [
    :shared("/_calls/account/join"),
    :shared("/_calls/reset/*"),

    // A team's link works for whoever has it.
    :shared("/_calls/teammates/invitation"),
    :shared("/_calls/teammates/ask_to_join"),
  ])
}

// The test above lets a `:shared` route send anything. This one plays a scene twice, changing only
// a secret, and fails if any route then sends an outsider something different. Copy it for each
// thing that your app hides, such as a private title or a bid.
test "only staff can tell what a member's email address is" with scenarios {
  set_time_limit(5m)
  two_worlds.run(play, worlds => {
    (admin, (bo, _)) = (signed_in("admin"), invited("bo"))
    _ = worlds.secretly_either(
      owner: admin,
      outsiders: [bo, anonymous()],
      () => admin.post_call(Server.people.invite("Ann", "ann@example.com", :member)),
      () => admin.post_call(Server.people.invite("Ann", "amy@example.com", :member)),
    )
  })
}

// List what a lower role may use after `except`, so that a route that's added later is refused too.
const only_for_admins = """
  /_calls/people/* except /_calls/people/list /_calls/people/invite /_calls/people/withdraw
  /_calls/people/set_disabled
  """

const only_for_facilitators = """
  /_calls/teammates/set_role /_calls/teammates/remove /_calls/teams/rename
  /_calls/meetings/* /_calls/closing/* /_calls/discussion/* /_calls/groups/*
  except /_calls/meetings/current /_calls/discussion/write_notes
  """

// This is called for each of two users, on one server. If the test can't make an export work, it
// prints a line to add here, and test/every_route.mjs fails until that's done.
fn set_up_users(name: Str) -> Customer {
  (user, signed_out, admin) = (joined(name), joined("old-{name}"), signed_in("admin"))
  expect signed_out.post("/_calls/sign_out", "").status() == 204
  ((clerk, _), (leaver, leaver_id)) =
    (invited("clerk-{name}", :staff), invited("left-{name}", :staff))
  (teammate, removed) = (joined("mate-{name}"), joined("gone-{name}"))

  // One team is left with its meeting under way, and the other with its voting open.
  busy = alone_in(user.send(Server.teams.start("Busy team {name}")), user)
  crew = alone_in(user.send(Server.teams.start("Team {name}")), user)
  for person in [copy teammate, copy removed, copy leaver, joined("spare-{name}")] {
    person.send(crew.asking_to_join())
  }

  // A request that works only once is tried by others only if the set-up has finished with them.
  // So this is the last time that it lists them, and the facilitator plays every part.
  [own, mate, gone, left, spare] = user.send(Server.teammates.list(crew.id)) else panic("not five")
  for person in [copy mate, copy left, copy spare] {
    user.send(Server.teammates.set_role(crew.id, Seen.of(person), :member))
  }

  user.send(Server.teammates.set_role(crew.id, Seen.of(gone), :facilitator))
  user.send(removing(crew, spare, :member))
  use_the_board(crew, name)
  use_the_actions(crew, name, own)
  busy.post(["Outage of {name}"])
  user.send(busy.closing())
  _ = user.send(Server.results.current(busy.id))

  Customer {
    people: [copy user, copy teammate],
    staff: [copy admin, copy clerk],
    staff_only: ["/_calls/people/*"],
    refused: [
      (signed_out, "/_calls/account/my_name"),
      (clerk, only_for_admins),
      (teammate, only_for_facilitators),
    ],
    leavers: [
      (leaver, admin.new_call(Server.people.set_disabled(leaver_id, true))),
      (removed, user.new_call(removing(crew, gone, :facilitator))),
    ],
  }
}

fn alone_in(id: Str, user: TestClient) -> Crew { Crew { id, ann: user, bo: user, cy: user } }

// `role` is the one that they've been given since they were listed.
fn removing(crew: Crew, person: Teammate, role: TeamRole) -> ExportCall<()> {
  Server.teammates.remove(crew.id, Seen.of(Teammate { ..person, role }))
}

fn use_the_board(crew: Crew, name: Str) {
  crew.post(["Tests of {name}", "Builds of {name}", "Lunch of {name}"])
  _ = crew.bo.send(crew.rewording(2, Wording { title: "Slow builds of {name}" }))
  crew.bo.send(crew.withdrawing(3))
  crew.plan(Plan { slots: 1 })
  crew.bo.send(crew.voting(1, 2))
  crew.ann.send(crew.closing())
  crew.ann.send(Server.discussion.take_next(crew.id, 1, 2))
  crew.ann.send(crew.ticking(1, true))
  _ = crew.bo.send(Server.discussion.write_notes(crew.id, 1, Edit.of("", "Notes of {name}")))
  _ = crew.results()
  crew.ann.send(crew.finishing([1]))
  crew.plan(Plan { slots: 2 })
  crew.bo.send(crew.voting(2, 1))
  crew.post(["Typo of {name}"])
  crew.bo.send(crew.opening(4))
  crew.merge(4, 2)
  crew.split(4)
}

fn use_the_actions(crew: Crew, name: Str, owner: Teammate) {
  chore = Commitment { text: "Chore of {name}", owner_id: owner.id }
  for _ in 0..2 { crew.bo.send(Server.action_items.add(crew.id, chore)) }
  ids = crew.bo.send(Server.action_items.list(crew.id)).map(item => copy item.id)
  change = Edit.of(chore, Commitment { ..chore, text: "Errand of {name}" })
  _ = crew.bo.send(Server.action_items.update(crew.id, ids[0], change))
  crew.bo.send(Server.action_items.delete(crew.id, ids[1], Seen.of(chore)))
}
