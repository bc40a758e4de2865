import tasks
import server/scenarios
import ./account { joined, signed_in }
import ./helpers { Crew, only_facilitators, only_members, refusal }
import ./main { play }

with scenarios

test "a team's link shows its name, and nothing more until a facilitator lets you in" {
  play(() => {
    (crew, di) = (Crew(), joined("di"))
    di.send(Server.teammates.ask_to_join(crew.id))
    expect di.send(Server.teammates.invitation(crew.id))
      == Invitation { team_name: "Platform", my_role: :applicant }
    expect refusal(di, Server.teammates.list(crew.id)) == only_members
    expect refusal(di, crew.giving_role("di", :member)) == only_members
    expect refusal(crew.bo, crew.giving_role("di", :member)) == only_facilitators
    expect refusal(signed_in("admin"), Server.teammates.list(crew.id)) == only_members

    crew.ann.send(crew.giving_role("di", :member))
    expect di.send(Server.teammates.list(crew.id)).size == 4
    expect refusal(di, Server.teammates.ask_to_join("nope")) == "That link doesn't lead to a team."
  })
}

test "only facilitators see applicants and email addresses" {
  play(() => {
    crew = Crew()
    joined("di").send(Server.teammates.ask_to_join(crew.id))
    expect crew.bo.send(Server.teammates.list(crew.id)).map(it => copy it.email) == ["", "", ""]
    expect crew.teammate("di").value.email == "di@example.com"
  })
}

test "following the link again doesn't cost a member their role" {
  play(() => {
    crew = Crew()
    crew.ann.send(Server.teammates.ask_to_join(crew.id))
    expect crew.teammate("ann").value.role is :facilitator
  })
}

test "only a facilitator removes people, and not from a screen that's out of date" {
  play(() => {
    crew = Crew()
    removing_cy = Server.teammates.remove(crew.id, crew.teammate("cy"))
    expect refusal(crew.bo, removing_cy) == only_facilitators
    crew.ann.send(crew.giving_role("cy", :facilitator))
    expect crew.ann.send(removing_cy) fails e and e.code == "changed_elsewhere"
    crew.ann.send(Server.teammates.remove(crew.id, crew.teammate("cy")))
    expect refusal(crew.cy, Server.teammates.list(crew.id)) == only_members
  })
}

const needs_facilitator = "A team needs a facilitator. Make someone else one first."

test "the last facilitator can't leave or step down" {
  play(() => {
    crew = Crew()
    expect refusal(crew.ann, Server.teammates.leave(crew.id)) == needs_facilitator
    expect refusal(crew.ann, crew.giving_role("ann", :member)) == needs_facilitator
    expect refusal(crew.ann, Server.teammates.remove(crew.id, crew.teammate("ann")))
      == needs_facilitator
  })
}

test "if both facilitators leave at once, one has to stay" {
  play(() => {
    crew = Crew()
    crew.ann.send(crew.giving_role("bo", :facilitator))
    both = [copy crew.ann, copy crew.bo]
    refusals = tasks.map_index(2, i => refusal(both[i], Server.teammates.leave(crew.id)))
    expect refusals.filter_map(it => copy it) == [needs_facilitator]
  })
}
