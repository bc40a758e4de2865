// Each test plays a scene in two worlds that differ only in a secret. It fails if any route, even
// one that's added later, then sends an outsider something different.
import server/scenarios
import server/two_worlds
import ./account { joined, signed_in }
import ./helpers { Crew }
import ./main { play }
import ./model/topic { Wording }
import ./teammates

with scenarios

test "while the voting is open, not even a facilitator or an admin can tell what Bo voted for" {
  set_time_limit(5m)

  // These refuse a topic that has a vote, and so tell its author or a facilitator that it has one.
  tell_of_votes: [Str] = ["POST /_calls/topics/reword", "POST /_calls/topics/withdraw"]
  two_worlds.run(play, worlds => {
    crew = Crew()
    crew.post(["A", "B"])
    (for_a, for_b) = (crew.voting(1, 2), crew.voting(2, 2))
    _ = worlds.secretly_either(
      owner: crew.bo,
      outsiders: [crew.ann, crew.cy, signed_in("admin")],
      () => crew.bo.post_call(for_a),
      () => crew.bo.post_call(for_b),
    )
  }, except: tell_of_votes)
}

test "nobody else can tell whether it was Bo or Cy who voted, during the meeting or after it" {
  set_time_limit(5m)
  steps = each(0..=2)
  two_worlds.run(play, worlds => {
    crew = Crew()
    crew.post(["A", "B"])
    vote = crew.voting(2, 2)
    _ = worlds.secretly_either(
      owner: crew.bo,
      outsiders: [crew.ann],
      () => crew.bo.post_call(vote),
      () => crew.cy.post_call(vote),
    )

    _ = crew.bo.send(Server.votes.mine(crew.id))
    if steps >= 1 { crew.ann.send(crew.closing()) }
    if steps >= 2 { crew.ann.send(crew.finishing([])) }
  })
}

test "not even a facilitator can tell who posted a topic with their name left off" {
  set_time_limit(5m)
  two_worlds.run(play, worlds => {
    crew = Crew()
    posting = Server.topics.post(crew.id, Wording { title: "Ann talks too much" }, true)
    _ = worlds.secretly_either(
      owner: crew.bo,
      outsiders: [crew.ann],
      () => crew.bo.post_call(posting),
      () => crew.cy.post_call(posting),
    )

    crew.ann.send(crew.closing())
  })
}

test "an applicant or an admin can't tell that a team has a topic" {
  set_time_limit(5m)
  two_worlds.run(play, worlds => {
    (crew, applicant) = (Crew(), joined("di"))
    applicant.send(Server.teammates.ask_to_join(crew.id))
    _ = worlds.secretly(owner: crew.bo, outsiders: [applicant, signed_in("admin")], () => {
      crew.bo.post_call(Server.topics.post(crew.id, Wording { title: "Pay" }, false))
    })
  })
}

test "removing someone doesn't change the turnout, which would show whether they had voted" {
  play(() => {
    crew = Crew()
    crew.post(["A"])
    crew.bo.send(crew.voting(1, 1))
    crew.ann.send(Server.teammates.remove(crew.id, crew.teammate(each("bo", "cy"))))
    expect crew.ann.send(Server.votes.turnout(crew.id)) == votes.Turnout { voters: 1, members: 2 }
  })
}
