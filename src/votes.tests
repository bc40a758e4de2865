import tasks
import test_tabs { css }
import server/scenarios { wait }
import ./account { joined }
import ./helpers { Crew, only_members, refusal }
import ./main { play }
import ./model/meeting { Plan }
import ./model/topic { Wording }
import ./teammates

with scenarios

const too_few = "You don't have enough votes left. Take one back first."

test "a member spends their allowance and no more, but can move their votes" {
  play(() => {
    crew = Crew()
    crew.post(["Flaky tests", "Slow builds"])
    voter = each(crew.bo, crew.ann)
    voter.send(crew.voting(1, 3))
    expect refusal(voter, crew.voting(2, 3)) == too_few
    voter.send(crew.voting(2, 2))
    voter.send(crew.voting(1, 1))
    voter.send(crew.voting(2, 4))
    expect voter.send(Server.votes.mine(crew.id)).picks.sorted() == [1, 2, 2, 2, 2]
    expect crew.cy.send(Server.votes.mine(crew.id)).picks.is_empty()
    expect refusal(joined("mal"), crew.voting(1, 1)) == only_members
  })
}

test "votes that are sent from several devices at once can't exceed the allowance" {
  play(() => {
    crew = Crew()
    crew.post(["A", "B", "C", "D"])
    votes = [1, 2, 3, 4].map(topic => crew.voting(topic, 2))
    simulate(only: [], () => {
      refusals = tasks.map_index(votes.size, i => refusal(crew.bo, votes[i]))
      expect refusals.filter_map(it => copy it) == [too_few, too_few]
    })
  })
}

test "leaving and joining again doesn't bring a new allowance" {
  play(() => {
    crew = Crew()
    crew.post(["Flaky tests", "Slow builds"])
    crew.bo.send(crew.voting(1, 5))
    crew.bo.send(Server.teammates.leave(crew.id))
    expect refusal(crew.bo, crew.voting(1, 0)) == only_members
    crew.let_in(crew.bo, "bo")
    expect refusal(crew.bo, crew.voting(2, 1)) == too_few
  })
}

test "if the first vote races its topic's withdrawal, just one of them is accepted" {
  play(() => {
    crew = Crew()
    crew.post(["A"])
    racing = [(copy crew.cy, crew.voting(1, 1)), (copy crew.bo, crew.withdrawing(1))]
    simulate(only: [], () => {
      accepted = tasks.map_index(racing.size, i => refusal(racing[i].0, racing[i].1) is none)
      expect accepted[0] != accepted[1]
      expect crew.cy.send(Server.votes.mine(crew.id)).picks == crew.waiting().map(it => it.number)
    })
  })
}

test "a vote doesn't land on a topic that has had another title since it was shown" {
  play(() => {
    crew = Crew()
    crew.post(["Flaky tests"])
    late_vote = crew.voting(1, 1)
    _ = crew.bo.send(crew.rewording(1, Wording { title: "Cake" }))
    expect crew.cy.send(late_vote) fails e and e.code == "changed_elsewhere"
  })
}

// ## Through the page

test "a member places and moves votes, and sees how many are left" with test_tabs {
  play(() => {
    crew = Crew()
    crew.plan(Plan { allowance: 3 })
    crew.post(["A", "B"])
    joined("di").send(crew.asking_to_join())
    (bo, cy) = (crew.board(crew.bo), crew.board(crew.cy))
    for title in ["A", "A", "B"] { bo.click("Vote for {title}") }
    expect bo.texts(css("output")) == ["2", "1"] and bo.is_visible("You have 0 of 3 votes left")
    expect bo.is_disabled("Vote for B") and bo.count(css(".topic .dots-mine i")) == 3

    wait(2s)
    expect cy.is_visible("1 of 3 voted so far") and cy.count(css(".topic .dots i")) == 0
    expect cy.texts(css("output")) == ["0", "0"] and cy.is_disabled("Take a vote from A")

    bo.click("Take a vote from B")
    expect bo.count(css(".purse .dots-mine i")) == 1 and bo.count(css(".purse .dots-spent i")) == 2
    for _ in 0..2 { bo.click("Take a vote from A") }
    wait(2s)
    expect cy.is_visible("0 of 3 voted so far")
  })
}

test "a vote shows at once, counts once, and goes back if it can't be saved" with test_tabs {
  play(() => {
    crew = Crew()
    crew.post(["A"])
    bo = crew.board(crew.bo)
    bo.set_network(each(:lost_reply(1), :late_request(3s), :repeat(5s)))
    for _ in 0..2 { bo.click("Vote for A") }
    expect bo.texts(css("output")) == ["2"]
    wait(45s)
    expect crew.bo.send(Server.votes.mine(crew.id)).picks == [1, 1]

    bo.set_network(:offline)
    bo.click("Vote for A")
    expect bo.is_visible("You have 2 of 5 votes left")
    wait(1m)
    expect bo.is_visible("You have 3 of 5 votes left")
    expect bo.has_text(css("body"), "The server can't be reached")
  })
}
