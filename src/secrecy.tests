// Each test plays a scene in two worlds that differ only in a secret. It fails if any route, even
// one that's added later, then sends an outsider something different.
import server/scenarios
import server/two_worlds
import ./account { joined, signed_in }
import ./helpers { Crew }
import ./main { play }
import ./model/meeting { Plan }
import ./model/topic { Wording }
import ./teammates

with scenarios

test "while the voting is open, not even a facilitator or an admin can tell what Bo voted for" {
  set_time_limit(5m)
  two_worlds.run(play, worlds => {
    crew = Crew()
    crew.post(["A", "B"])
    (for_a, for_b) = (crew.voting(1, 2), crew.voting(2, 2))
    _ = worlds.secretly_either(
      owner: crew.bo,
      outsiders: [crew.ann, crew.cy, signed_in("admin")],
      () => crew.bo.post_call(for_a),
      () => crew.bo.post_call(for_b),
    )
  })
}

// The test above makes up its own writes, which can miss the ones that would give the secret away.
test "a facilitator can't tell whose a ballot is, or what's in it, from which changes are refused" {
  set_time_limit(5m)
  two_worlds.run(play, worlds => {
    crew = Crew()
    crew.post(["A", "B"])
    (one_for_a, four_for_b) = (crew.voting(1, 1), crew.voting(2, 4))
    _ = worlds.secretly_either(
      owner: crew.cy,
      outsiders: [crew.ann],
      () => crew.cy.post_call(one_for_a),
      () => crew.bo.post_call(four_for_b),
    )

    for allowance in reverse 1..=6 { _ = crew.ann.post_call(crew.planning(Plan { allowance })) }
    for topic in 1..=2 {
      _ = crew.ann.post_call(crew.rewording(topic, Wording { title: "Cake" }))
      _ = crew.ann.post_call(crew.withdrawing(topic))
    }
  })
}

test "every call that leaves the voting open answers alike, whichever topic Bo voted for" {
  set_time_limit(5m)
  two_worlds.run(play, except: ["POST /_calls/closing/close_voting"], worlds => {
    crew = Crew()
    crew.post(["A", "B"])
    (for_a, for_b, out_of_date) = (crew.voting(1, 2), crew.voting(2, 2), crew.closing())
    _ = worlds.secretly_either(
      owner: crew.bo,
      outsiders: [crew.ann],
      () => crew.bo.post_call(for_a),
      () => crew.bo.post_call(for_b),
    )

    crew.plan(Plan { slots: 1 })
    expect crew.ann.send(out_of_date) fails e and e.code == "changed_elsewhere"
    for topic in 1..=2 {
      _ = crew.ann.post_call(crew.voting(topic, 1))
      _ = crew.ann.post_call(crew.ticking(topic, true))
      _ = crew.ann.post_call(crew.rewording(topic, Wording { title: "Cake" }))
      _ = crew.ann.post_call(crew.withdrawing(topic))
    }
  })
}

test "merging and splitting tell a facilitator nothing of which topic Bo voted for" {
  set_time_limit(5m)
  splits = each(false, true)
  two_worlds.run(play, except: ["POST /_calls/closing/close_voting"], worlds => {
    crew = Crew()
    crew.post(["A", "B", "C", "D"])
    (for_a, for_b) = (crew.voting(1, 2), crew.voting(2, 2))
    _ = worlds.secretly_either(
      owner: crew.bo,
      outsiders: [crew.ann],
      () => crew.bo.post_call(for_a),
      () => crew.bo.post_call(for_b),
    )

    crew.merge(3, 1)
    if splits { crew.split(3) }
    for topic in 1..=3 {
      _ = crew.ann.post_call(crew.rewording(topic, Wording { title: "Cake" }))
      _ = crew.ann.post_call(crew.withdrawing(topic))
    }
  })
}

test "nobody else can tell whether it was Bo or Cy who voted, during the meeting or after it" {
  set_time_limit(5m)
  steps = each(0..=2)
  two_worlds.run(play, worlds => {
    crew = Crew()
    crew.post(["A", "B"])
    vote = crew.voting(2, 2)
    _ = worlds.secretly_either(
      owner: crew.bo,
      outsiders: [crew.ann],
      () => crew.bo.post_call(vote),
      () => crew.cy.post_call(vote),
    )

    _ = crew.bo.send(Server.votes.mine(crew.id))
    if steps >= 1 { crew.ann.send(crew.closing()) }
    if steps >= 2 { crew.ann.send(crew.finishing([])) }
  })
}

test "not even a facilitator can tell who posted a topic with their name left off" {
  set_time_limit(5m)
  two_worlds.run(play, worlds => {
    crew = Crew()
    posting = crew.posting("Ann talks too much", is_unsigned: true)
    _ = worlds.secretly_either(
      owner: crew.bo,
      outsiders: [crew.ann],
      () => crew.bo.post_call(posting),
      () => crew.cy.post_call(posting),
    )

    crew.ann.send(crew.closing())
  })
}

test "editing an unsigned topic, removing a suspect and withdrawing it don't tell whose it is" {
  set_time_limit(5m)
  two_worlds.run(play, worlds => {
    crew = Crew()
    posting = crew.posting("Ann talks too much", is_unsigned: true)
    _ = worlds.secretly_either(
      owner: crew.cy,
      outsiders: [crew.ann],
      () => crew.cy.post_call(posting),
      () => crew.bo.post_call(posting),
    )

    _ = crew.cy.send(Server.topics.waiting(crew.id))
    _ = crew.ann.send(crew.rewording(1, Wording { title: "Airtime" }))
    crew.ann.send(Server.teammates.remove(crew.id, crew.teammate("bo")))
    crew.ann.send(crew.withdrawing(1))
  })
}

test "merging an unsigned topic, splitting it out and discussing its group don't tell whose it is" {
  set_time_limit(5m)
  two_worlds.run(play, worlds => {
    crew = Crew()
    crew.post(["Airtime"])
    posting = crew.posting("Ann talks too much", is_unsigned: true)
    _ = worlds.secretly_either(
      owner: crew.bo,
      outsiders: [crew.ann],
      () => crew.bo.post_call(posting),
      () => crew.cy.post_call(posting),
    )

    crew.merge(2, 1)
    crew.split(2)
    crew.merge(1, 2)
    crew.hold_meeting(discussed: [1])
  })
}

test "an unsigned topic's marks don't tell whether the facilitator who edited it is its author" {
  set_time_limit(5m)
  two_worlds.run(play, worlds => {
    crew = Crew()
    crew.post(["A"])
    crew.cy.send(crew.voting(1, 1))
    posting = crew.posting("Tpyo", is_unsigned: true)
    _ = worlds.secretly_either(
      owner: crew.bo,
      outsiders: [crew.cy],
      () => crew.bo.post_call(posting),
      () => crew.ann.post_call(posting),
    )

    _ = crew.ann.send(crew.rewording(2, Wording { title: "Typo" }))
    _ = crew.cy.post_call(crew.opening(2))
  })
}

test "an applicant or an admin can't tell that a team has a topic" {
  set_time_limit(5m)
  two_worlds.run(play, worlds => {
    (crew, applicant) = (Crew(), joined("di"))
    applicant.send(crew.asking_to_join())
    _ = worlds.secretly(owner: crew.bo, outsiders: [applicant, signed_in("admin")], () => {
      crew.bo.post_call(crew.posting("Pay"))
    })
  })
}

test "removing someone doesn't change the turnout, which would show whether they had voted" {
  play(() => {
    crew = Crew()
    crew.post(["A"])
    crew.bo.send(crew.voting(1, 1))
    crew.ann.send(Server.teammates.remove(crew.id, crew.teammate(each("bo", "cy"))))
    expect crew.ann.send(Server.votes.turnout(crew.id)) == votes.Turnout { voters: 1, members: 2 }
  })
}
