import calls { Edit, Seen }
import server/access_test { Customer }
import server/scenarios { TestClient, anonymous }
import server/two_worlds
import ./account { joined, signed_in }
import ./action_items
import ./discussion
import ./helpers { Crew }
import ./main { play }
import ./model/action_item { Commitment }
import ./model/meeting { Plan }
import ./model/topic { Wording }
import ./people { invited }
import ./teams
import ./teammates

// This fails if a user can see or change what's another's, or use what's only for staff. It finds
// each export by itself. What the app is meant to share is listed here.
test "each route keeps users apart" with scenarios {
  set_time_limit(5m)
  access_test.run(play, set_up_users, [
    :shared("/_calls/account/join"),
    :shared("/_calls/reset/*"),

    // A team's link works for whoever has it.
    :shared("/_calls/teammates/invitation"),
    :shared("/_calls/teammates/ask_to_join"),
  ])
}

// The test above lets a `:shared` route send anything. This one plays a scene twice, changing only
// a secret, and fails if any route then sends an outsider something different. Copy it for each
// thing that your app hides, such as a private title or a bid.
test "only staff can tell what a member's email address is" with scenarios {
  set_time_limit(5m)
  two_worlds.run(play, worlds => {
    (admin, (bo, _)) = (signed_in("admin"), invited("bo"))
    _ = worlds.secretly_either(
      owner: admin,
      outsiders: [bo, anonymous()],
      () => admin.post_call(Server.people.invite("Ann", "ann@example.com", :member)),
      () => admin.post_call(Server.people.invite("Ann", "amy@example.com", :member)),
    )
  })
}

// List what a lower role may use after `except`, so that a route that's added later is refused too.
const only_for_admins = """
  /_calls/people/* except /_calls/people/list /_calls/people/invite /_calls/people/withdraw
  /_calls/people/set_disabled
  """

const only_for_facilitators = """
  /_calls/teammates/set_role /_calls/teammates/remove /_calls/teams/rename
  /_calls/meetings/* /_calls/closing/* /_calls/discussion/* /_calls/groups/*
  except /_calls/meetings/current /_calls/discussion/write_notes
  """

// This is called for each of two users, on one server. If the test can't make an export work, it
// prints a line to add here, and a release waits for that.
fn set_up_users(name: Str) -> Customer {
  (user, signed_out, admin) = (joined(name), joined("old-{name}"), signed_in("admin"))
  expect signed_out.post("/_calls/sign_out", "").status() == 204
  ((clerk, _), (leaver, leaver_id)) =
    (invited("clerk-{name}", :staff), invited("left-{name}", :staff))
  (teammate, removed) = (joined("mate-{name}"), joined("gone-{name}"))

  team_id = user.send(Server.teams.start("Team {name}"))
  crew = alone_in(team_id, user)
  crew.let_in(teammate, "mate-{name}")
  crew.let_in(removed, "gone-{name}")
  crew.let_in(leaver, "left-{name}")
  user.send(crew.giving_role("gone-{name}", :facilitator))
  use_the_board(crew, name)
  use_the_actions(crew, name)

  // A second team is left with its meeting under way.
  busy = alone_in(user.send(Server.teams.start("Busy team {name}")), user)
  busy.post(["Outage of {name}"])
  user.send(busy.closing())

  Customer {
    people: [copy user, copy teammate],
    staff: [copy admin, copy clerk],
    staff_only: ["/_calls/people/*"],
    refused: [
      (signed_out, "/_calls/account/my_name"),
      (clerk, only_for_admins),
      (teammate, only_for_facilitators),
    ],
    leavers: [
      (leaver, admin.new_call(Server.people.set_disabled(leaver_id, true))),
      (removed, user.new_call(Server.teammates.remove(team_id, crew.teammate("gone-{name}")))),
    ],
  }
}

// A request that works only once is tried by others only if the set-up has finished with them. So
// the facilitator plays every part.
fn alone_in(id: Str, user: TestClient) -> Crew { Crew { id, ann: user, bo: user, cy: user } }

fn use_the_board(crew: Crew, name: Str) {
  crew.post(["Tests of {name}", "Builds of {name}", "Lunch of {name}"])
  _ = crew.bo.send(crew.rewording(2, Wording { title: "Slow builds of {name}" }))
  crew.bo.send(crew.withdrawing(3))
  crew.plan(Plan { slots: 1 })
  crew.bo.send(crew.voting(1, 2))
  crew.ann.send(crew.closing())
  crew.ann.send(Server.discussion.take_next(crew.id, 1, 2))
  crew.ann.send(crew.ticking(1, true))
  _ = crew.bo.send(Server.discussion.write_notes(crew.id, 1, Edit.of("", "Notes of {name}")))
  _ = crew.results()
  crew.ann.send(crew.finishing([1]))
  crew.plan(Plan { slots: 2 })
  crew.bo.send(crew.voting(2, 1))
  crew.post(["Typo of {name}"])
  crew.bo.send(crew.opening(4))
  crew.merge(4, 2)
  crew.split(4)
}

fn use_the_actions(crew: Crew, name: Str) {
  chore = Commitment { text: "Chore of {name}", owner_id: crew.teammate(name).value.id }
  for _ in 0..2 { crew.bo.send(Server.action_items.add(crew.id, chore)) }
  ids = crew.bo.send(Server.action_items.list(crew.id)).map(item => copy item.id)
  change = Edit.of(chore, Commitment { ..chore, text: "Errand of {name}" })
  _ = crew.bo.send(Server.action_items.update(crew.id, ids[0], change))
  crew.bo.send(Server.action_items.delete(crew.id, ids[1], Seen.of(chore)))
}
