import tasks
import test_tabs { css }
import server/scenarios { TestClient, anonymous, becomes_true, wait }
import ./account { joined, signed_in }
import ./helpers { Crew, only_facilitators, only_members, refusal }
import ./main { play }
import ./people
import ./votes
import ./teams

with scenarios

test "a team's link shows its name, and nothing more until a facilitator lets you in" {
  play(() => {
    (crew, di) = (Crew(), joined("di"))
    di.send(crew.asking_to_join())
    expect di.send(Server.teammates.invitation(crew.id))
      == Invitation { team_name: "Platform", my_role: :applicant }
    expect refusal(di, Server.teammates.list(crew.id)) == only_members
    expect refusal(di, crew.giving_role("di", :member)) == only_members
    expect refusal(crew.bo, crew.giving_role("di", :member)) == only_facilitators
    expect refusal(signed_in("admin"), Server.teammates.list(crew.id)) == only_members

    crew.ann.send(crew.giving_role("di", :member))
    expect di.send(Server.teammates.list(crew.id)).size == 4
    expect refusal(di, Server.teammates.ask_to_join("nope")) == "That link doesn't lead to a team."
  })
}

test "only facilitators see applicants and email addresses" {
  play(() => {
    crew = Crew()
    joined("di").send(crew.asking_to_join())
    expect crew.bo.send(Server.teammates.list(crew.id)).map(it => copy it.email) == ["", "", ""]
    expect crew.teammate("di").value.email == "di@example.com"
  })
}

test "following the link again doesn't cost a member their role" {
  play(() => {
    crew = Crew()
    crew.ann.send(crew.asking_to_join())
    expect crew.teammate("ann").value.role is :facilitator
  })
}

test "only a facilitator removes people, and not from a screen that's out of date" {
  play(() => {
    crew = Crew()
    removing_cy = Server.teammates.remove(crew.id, crew.teammate("cy"))
    expect refusal(crew.bo, removing_cy) == only_facilitators
    crew.ann.send(crew.giving_role("cy", :facilitator))
    expect crew.ann.send(removing_cy) fails e and e.code == "changed_elsewhere"
    crew.ann.send(Server.teammates.remove(crew.id, crew.teammate("cy")))
    expect refusal(crew.cy, Server.teammates.list(crew.id)) == only_members
  })
}

test "nobody but one of the team's facilitators can remove anyone from it, in any role" {
  play(() => {
    (crew, applicant, outsider) = (Crew(), joined("di"), joined("ed"))
    (demoted, removed) = (joined("flo"), joined("gus"))
    applicant.send(crew.asking_to_join())
    _ = outsider.send(Server.teams.start("Another"))
    crew.let_in(demoted, "flo")
    crew.let_in(removed, "gus")
    for name in ["cy", "flo", "gus"] { crew.ann.send(crew.giving_role(name, :facilitator)) }
    crew.ann.send(crew.giving_role("flo", :member))
    crew.ann.send(Server.teammates.remove(crew.id, crew.teammate("gus")))

    (before, target) = (roll_call(crew, crew.ann), each("ann", "bo", "di"))
    removal = Server.teammates.remove(crew.id, Crew { ..crew, ann: crew.cy }.teammate(target))
    for member in [copy crew.bo, demoted] { expect refusal(member, removal) == only_facilitators }
    for other in [applicant, outsider, removed, signed_in("admin")] {
      expect refusal(other, removal) == only_members
    }

    expect anonymous().send(removal) fails e and e.kind is :signed_out
    expect roll_call(crew, crew.cy) == before
    crew.cy.send(removal)
    expect roll_call(crew, crew.cy) == before.filter(it => not it.starts_with("{target}:"))
  })
}

test "a facilitator who has been demoted or removed can't give themselves the role back" {
  play(() => {
    crew = Crew()
    crew.ann.send(crew.giving_role("bo", :facilitator))
    crew.ann.send(crew.giving_role("bo", :member))
    promoting = crew.giving_role("bo", :facilitator)
    expect refusal(crew.bo, promoting) == only_facilitators

    crew.ann.send(promoting)
    crew.ann.send(Server.teammates.remove(crew.id, crew.teammate("bo")))
    expect refusal(crew.bo, promoting) == only_members
  })
}

const needs_facilitator = "A team needs a facilitator. Make someone else one first."

test "the last facilitator can't leave or step down" {
  play(() => {
    crew = Crew()
    expect refusal(crew.ann, Server.teammates.leave(crew.id)) == needs_facilitator
    expect refusal(crew.ann, crew.giving_role("ann", :member)) == needs_facilitator
    expect refusal(crew.ann, Server.teammates.remove(crew.id, crew.teammate("ann")))
      == needs_facilitator
  })
}

test "if both facilitators leave at once, one has to stay" {
  play(() => {
    crew = Crew()
    crew.ann.send(crew.giving_role("bo", :facilitator))
    both = [copy crew.ann, copy crew.bo]
    refusals = tasks.map_index(2, i => refusal(both[i], Server.teammates.leave(crew.id)))
    expect refusals.filter_map(it => copy it) == [needs_facilitator]
  })
}

// ## What staff and admins can do to a team

// Each person's name and role, in the order of the Members list.
fn roll_call(crew: Crew, asker: TestClient) -> List<Text> {
  asker.send(Server.teammates.list(crew.id)).map(it => "{it.name}: {it.role.name}")
}

fn as_staff(crew: Crew, name: Str) -> TestClient {
  signed_in("admin").send(Server.people.set_role(crew.id_of(name), :staff))
  signed_in(name)
}

test "disabling people and enabling them again leaves their team as it was" {
  play(() => {
    crew = Crew()
    crew.post(["A"])
    crew.bo.send(crew.voting(1, 2))
    (cy, ids) = (as_staff(crew, "cy"), [crew.id_of("ann"), crew.id_of("bo")])
    for is_disabled in [true, false] {
      for id in ids { cy.send(Server.people.set_disabled(id, is_disabled)) }
      expect roll_call(crew, cy) == ["ann: facilitator", "bo: member", "cy: member"]
    }

    expect roll_call(crew, signed_in("ann")) == ["ann: facilitator", "bo: member", "cy: member"]
    expect signed_in("bo").send(Server.votes.mine(crew.id)).picks == [1, 1]
  })
}

test "changing an account's role leaves its place in a team as it was" {
  play(() => {
    crew = Crew()
    _ = as_staff(crew, "cy")
    crew.let_in(joined("di"), "di")
    signed_in("admin").send(Server.people.set_role(crew.id_of("cy"), :member))
    expect roll_call(crew, crew.ann)
      == ["ann: facilitator", "bo: member", "cy: member", "di: member"]
  })
}

fn disable_and_remove(id: Str) {
  admin = signed_in("admin")
  admin.send(Server.people.set_disabled(id, true))
  admin.send(Server.people.remove_from_teams(id))
}

test "only an admin removes someone from their teams, and only while they're disabled" {
  play(() => {
    (crew, admin) = (Crew(), signed_in("admin"))
    (cy, ann_id, bo_id) = (as_staff(crew, "cy"), crew.id_of("ann"), crew.id_of("bo"))
    removing_ann = Server.people.remove_from_teams(ann_id)
    expect refusal(admin, removing_ann) == "Disable their account first."
    for id in [copy ann_id, bo_id] { cy.send(Server.people.set_disabled(id, true)) }
    expect refusal(cy, removing_ann) == "You aren't allowed to do that."

    // Bo has been there longer than Cy, but is disabled.
    admin.send(removing_ann)
    expect roll_call(crew, cy) == ["bo: member", "cy: facilitator"]
    cy.send(Server.people.set_disabled(ann_id, false))
    expect refusal(signed_in("ann"), Server.teammates.list(crew.id)) == only_members
  })
}

test "if an admin removes its only facilitator, the longest-standing member takes over" {
  play(() => {
    crew = Crew()
    disable_and_remove(crew.id_of("ann"))
    expect roll_call(crew, crew.cy) == ["bo: facilitator", "cy: member"]
  })
}

test "nobody takes over while a team has another facilitator, even a disabled one" {
  play(() => {
    crew = Crew()
    bo_id = crew.id_of("bo")
    crew.ann.send(crew.giving_role("bo", :facilitator))
    signed_in("admin").send(Server.people.set_disabled(bo_id, each(false, true)))
    disable_and_remove(crew.id_of("ann"))
    expect roll_call(crew, crew.cy) == ["bo: facilitator", "cy: member"]
    disable_and_remove(bo_id)
    expect roll_call(crew, crew.cy) == ["cy: facilitator"]
  })
}

test "someone who is removed from their teams stays in just those that nobody can take over" {
  play(() => {
    (crew, admin, di) = (Crew(), signed_in("admin"), joined("di"))
    ann_id = crew.id_of("ann")
    Crew { ..crew, id: di.send(Server.teams.start("Joined")), ann: di }.let_in(crew.ann, "ann")
    crew.ann.send(Server.teammates.ask_to_join(di.send(Server.teams.start("Asked"))))
    for name in ["bo", "cy"] {
      admin.send(Server.people.set_disabled(crew.id_of(name), true))
    }

    disable_and_remove(ann_id)
    admin.send(Server.people.set_disabled(ann_id, false))
    ann = signed_in("ann")
    expect ann.send(Server.teams.mine()).map(it => copy it.name) == ["Platform"]
    expect roll_call(crew, ann) == ["ann: facilitator", "bo: member", "cy: member"]
  })
}

test "someone who asked first, but was let in last, doesn't take over" {
  play(() => {
    crew = Crew()
    for person in [copy crew.bo, copy crew.cy] { person.send(Server.teammates.leave(crew.id)) }
    crew.bo.send(crew.asking_to_join())
    crew.let_in(crew.cy, "cy")
    wait(72h)
    crew.ann.send(crew.giving_role("bo", :member))
    disable_and_remove(crew.id_of("ann"))
    expect roll_call(crew, crew.cy) == ["cy: facilitator", "bo: member"]
  })
}

test "an admin doesn't get into a team by asking to join and removing everyone in it" {
  play(() => {
    (crew, admin) = (Crew(), signed_in("admin"))
    everyone = crew.ann.send(Server.teammates.list(crew.id))
    admin.send(crew.asking_to_join())
    for person in everyone { disable_and_remove(person.id) }
    expect refusal(admin, Server.teammates.list(crew.id)) == only_members
  })
}

// ## Through the page

test "a newcomer follows the team's link, and is let in while they wait" with test_tabs {
  play(() => {
    crew = Crew()
    ann = crew.ann.open_tab("/teams/{crew.id}/members")
    ann.click("Copy the link")
    expect ann.copied() is some(link)
      and link.starts_with("http")
      and link.ends_with("/join/{crew.id}")

    di = joined("di").open_tab("/join/{crew.id}")
    di.click("Ask to join")
    wait(2s)
    expect ann.texts(css(".applicants small")) == ["di@example.com"]
    ann.click("Let di in")
    expect becomes_true(5s, () => di.is_visible("You're in this team."))
    expect ann.texts(css(".members strong")) == ["ann", "bo", "cy", "di"]
  })
}

test "a request to join can be taken back, or declined" with test_tabs {
  play(() => {
    crew = Crew()
    (ann, di) =
      (crew.ann.open_tab("/teams/{crew.id}/members"), joined("di").open_tab("/join/{crew.id}"))
    di.click("Ask to join")
    wait(2s)
    expect ann.is_visible("Asking to join")
    di.click("Take back my request")
    wait(2s)
    expect not ann.is_visible("Asking to join")

    di.click("Ask to join")
    wait(2s)
    ann.click("Decline di")
    wait(2s)
    expect di.is_visible("Ask to join")
    di.visit("/teams/{crew.id}")
    expect di.is_visible("You aren't in that team.")
  })
}

test "a facilitator removes one member, hands over to another and leaves" with test_tabs {
  play(() => {
    crew = Crew()
    members = "/teams/{crew.id}/members"
    (ann, bo) = (crew.ann.open_tab(members), crew.bo.open_tab(members))
    expect not bo.is_visible("Change cy")
    for button in ["Change cy", "Remove from the team", "Remove"] { ann.click(button) }
    for button in ["Change bo", "Make a facilitator"] { ann.click(button) }
    for button in ["Leave the team", "Leave"] { ann.click(button) }
    expect ann.address() == "/" and ann.has_text(css(".empty"), "You aren't in a team yet")
    wait(2s)
    expect bo.texts(css(".members strong")) == ["bo"]
    expect bo.texts(css(".members .badge")) == ["Facilitator"]
  })
}

test "an admin is offered a disabled account's removal from its teams, and has to confirm it"
    with test_tabs {
  play(() => {
    crew = Crew()
    (cy, office) = (as_staff(crew, "cy"), signed_in("admin").open_tab("/people"))
    removing = "Remove from their teams: bo@example.com"
    expect not office.is_visible(removing)
    office.click("Disable bo@example.com")
    expect not cy.open_tab("/people").is_visible(removing)
    for button in [removing, "Cancel"] { office.click(button) }
    expect roll_call(crew, cy) == ["ann: facilitator", "bo: member", "cy: member"]
    for button in [removing, "Remove"] { office.click(button) }
    expect roll_call(crew, cy) == ["ann: facilitator", "cy: member"]
  })
}
