import tasks
import server/scenarios
import ./account { joined }
import ./helpers { Crew, only_members, refusal }
import ./main { play }
import ./model/meeting { Plan }
import ./model/topic { Wording }
import ./teammates

with scenarios

const too_few = "You don't have enough votes left. Take one back first."

test "a member spends their allowance and no more, but can move their votes" {
  play(() => {
    crew = Crew()
    crew.post(["Flaky tests", "Slow builds"])
    voter = each(crew.bo, crew.ann)
    voter.send(crew.voting(1, 3))
    expect refusal(voter, crew.voting(2, 3)) == too_few
    voter.send(crew.voting(2, 2))
    voter.send(crew.voting(1, 1))
    voter.send(crew.voting(2, 4))
    expect voter.send(Server.votes.mine(crew.id)).picks.sorted() == [1, 2, 2, 2, 2]
    expect crew.cy.send(Server.votes.mine(crew.id)).picks.is_empty()
    expect refusal(joined("mal"), crew.voting(1, 1)) == only_members
  })
}

test "votes that are sent from several devices at once can't exceed the allowance" {
  play(() => {
    crew = Crew()
    crew.post(["A", "B", "C", "D"])
    votes = [1, 2, 3, 4].map(topic => crew.voting(topic, 2))
    simulate(only: [], () => {
      refusals = tasks.map_index(votes.size, i => refusal(crew.bo, votes[i]))
      expect refusals.filter_map(it => copy it) == [too_few, too_few]
    })
  })
}

test "leaving and joining again doesn't bring a new allowance" {
  play(() => {
    crew = Crew()
    crew.post(["Flaky tests", "Slow builds"])
    crew.bo.send(crew.voting(1, 5))
    crew.bo.send(Server.teammates.leave(crew.id))
    expect refusal(crew.bo, crew.voting(1, 0)) == only_members
    crew.let_in(crew.bo, "bo")
    expect refusal(crew.bo, crew.voting(2, 1)) == too_few
  })
}

test "the allowance can't be cut below what someone has spent" {
  play(() => {
    crew = Crew()
    crew.post(["Flaky tests"])
    crew.bo.send(crew.voting(1, 3))
    crew.plan(Plan { allowance: 3 })
    expect refusal(crew.ann, crew.planning(Plan { allowance: 2 }))
      == "Someone has already placed more votes than that."
  })
}

test "a topic that has votes keeps its title and can't be withdrawn" {
  play(() => {
    crew = Crew()
    crew.post(["Flaky tests"])
    crew.cy.send(crew.voting(1, 1))
    editor = each(crew.bo, crew.ann)
    expect refusal(editor, crew.withdrawing(1))
      == "This topic has votes, so it stays until it's discussed."
    expect refusal(editor, crew.rewording(1, Wording { title: "Cake" }))
      == "This topic has votes, so its title has to stay. You can edit the details."
    _ = editor.send(crew.rewording(1, Wording { title: "Flaky tests", details: "Again today" }))

    crew.cy.send(crew.voting(1, 0))
    editor.send(crew.withdrawing(1))
  })
}

test "a vote doesn't land on a topic that has had another title since it was shown" {
  play(() => {
    crew = Crew()
    crew.post(["Flaky tests"])
    late_vote = crew.voting(1, 1)
    _ = crew.bo.send(crew.rewording(1, Wording { title: "Cake" }))
    expect crew.cy.send(late_vote) fails e and e.code == "changed_elsewhere"
  })
}
