import tasks
import test_tabs { css }
import server/scenarios { wait }
import ./account { joined }
import ./helpers { Crew, only_members, refusal }
import ./main { play }
import ./model/meeting { Plan }
import ./model/topic { Wording }
import ./teammates

with scenarios

const too_few = "You don't have enough votes left. Take one back first."

test "a member spends their allowance and no more, but can move their votes" {
  play(() => {
    crew = Crew()
    crew.post(["Flaky tests", "Slow builds"])
    voter = each(crew.bo, crew.ann)
    voter.send(crew.voting(1, 3))
    expect refusal(voter, crew.voting(2, 3)) == too_few
    voter.send(crew.voting(2, 2))
    voter.send(crew.voting(1, 1))
    voter.send(crew.voting(2, 4))
    expect voter.send(Server.votes.mine(crew.id)).picks.sorted() == [1, 2, 2, 2, 2]
    expect crew.cy.send(Server.votes.mine(crew.id)).picks.is_empty()
    expect refusal(joined("mal"), crew.voting(1, 1)) == only_members
  })
}

test "votes that are sent from several devices at once can't exceed the allowance" {
  play(() => {
    crew = Crew()
    crew.post(["A", "B", "C", "D"])
    votes = [1, 2, 3, 4].map(topic => crew.voting(topic, 2))
    simulate(only: [], () => {
      refusals = tasks.map_index(votes.size, i => refusal(crew.bo, votes[i]))
      expect refusals.filter_map(it => copy it) == [too_few, too_few]
    })
  })
}

test "leaving and joining again doesn't bring a new allowance" {
  play(() => {
    crew = Crew()
    crew.post(["Flaky tests", "Slow builds"])
    crew.bo.send(crew.voting(1, 5))
    crew.bo.send(Server.teammates.leave(crew.id))
    expect refusal(crew.bo, crew.voting(1, 0)) == only_members
    crew.let_in(crew.bo, "bo")
    expect refusal(crew.bo, crew.voting(2, 1)) == too_few
  })
}

test "once anyone has voted, the allowance can't be cut, though the rest of the plan can change" {
  play(() => {
    crew = Crew()
    crew.post(["Flaky tests"])
    crew.bo.send(crew.voting(1, 3))
    expect refusal(crew.ann, crew.planning(Plan { allowance: each(2, 3, 4) }))
      == "People have started voting, so their votes can't be cut."
    for allowance in [5, 6] { crew.plan(Plan { slots: 1, allowance }) }

    crew.bo.send(crew.voting(1, 0))
    crew.plan(Plan { allowance: 2 })
  })
}

test "once anyone has voted, every topic keeps its title and can't be withdrawn" {
  play(() => {
    crew = Crew()
    crew.post(["Flaky tests", "Slow builds"])
    crew.cy.send(crew.voting(1, 1))
    (editor, topic) = (each(crew.bo, crew.ann), each(1, 2))
    expect refusal(editor, crew.withdrawing(topic))
      == "People have started voting, so every topic stays for this retro."
    expect refusal(editor, crew.rewording(topic, Wording { title: "Cake" }))
      == "People have started voting, so titles have to stay. You can edit the details."
    _ = editor.send(crew.rewording(topic, Wording { ..crew.wording(topic), details: "Again" }))

    crew.cy.send(crew.voting(1, 0))
    editor.send(crew.withdrawing(topic))
  })
}

test "after the count, a topic that got votes is fixed, and one that's left over with none isn't" {
  play(() => {
    crew = Crew()
    crew.post(["Flaky tests", "Slow builds"])
    crew.plan(Plan { slots: 1 })
    crew.cy.send(crew.voting(1, 1))
    crew.hold_meeting()
    editor = each(crew.bo, crew.ann)
    expect refusal(editor, crew.withdrawing(1))
      == "This topic has votes, so it stays until it's discussed."
    expect refusal(editor, crew.rewording(1, Wording { title: "Cake" }))
      == "This topic has votes, so its title has to stay. You can edit the details."
    _ = editor.send(crew.rewording(1, Wording { title: "Flaky tests", details: "Again today" }))

    _ = editor.send(crew.rewording(2, Wording { title: "Cake" }))
    editor.send(crew.withdrawing(2))
  })
}

test "if the first vote races its topic's withdrawal, just one of them is accepted" {
  play(() => {
    crew = Crew()
    crew.post(["A"])
    racing = [(copy crew.cy, crew.voting(1, 1)), (copy crew.bo, crew.withdrawing(1))]
    simulate(only: [], () => {
      accepted = tasks.map_index(racing.size, i => refusal(racing[i].0, racing[i].1) is none)
      expect accepted[0] != accepted[1]
      expect crew.cy.send(Server.votes.mine(crew.id)).picks == crew.waiting().map(it => it.number)
    })
  })
}

test "a vote doesn't land on a topic that has had another title since it was shown" {
  play(() => {
    crew = Crew()
    crew.post(["Flaky tests"])
    late_vote = crew.voting(1, 1)
    _ = crew.bo.send(crew.rewording(1, Wording { title: "Cake" }))
    expect crew.cy.send(late_vote) fails e and e.code == "changed_elsewhere"
  })
}

// ## Through the page

test "a member places and moves votes, and sees how many are left" with test_tabs {
  play(() => {
    crew = Crew()
    crew.plan(Plan { allowance: 3 })
    crew.post(["A", "B"])
    joined("di").send(crew.asking_to_join())
    (bo, cy) = (crew.board(crew.bo), crew.board(crew.cy))
    for title in ["A", "A", "B"] { bo.click("Vote for {title}") }
    expect bo.texts(css("output")) == ["2", "1"] and bo.is_visible("You have 0 of 3 votes left")
    expect bo.is_disabled("Vote for B") and bo.count(css(".topic .dots-mine i")) == 3

    wait(2s)
    expect cy.is_visible("1 of 3 voted so far") and cy.count(css(".topic .dots i")) == 0
    expect cy.texts(css("output")) == ["0", "0"] and cy.is_disabled("Take a vote from A")

    bo.click("Take a vote from B")
    expect bo.count(css(".purse .dots-mine i")) == 1 and bo.count(css(".purse .dots-spent i")) == 2
    for _ in 0..2 { bo.click("Take a vote from A") }
    wait(2s)
    expect cy.is_visible("0 of 3 voted so far")
  })
}

test "a vote shows at once, counts once, and goes back if it can't be saved" with test_tabs {
  play(() => {
    crew = Crew()
    crew.post(["A"])
    bo = crew.board(crew.bo)
    bo.set_network(each(:lost_reply(1), :late_request(3s), :repeat(5s)))
    for _ in 0..2 { bo.click("Vote for A") }
    expect bo.texts(css("output")) == ["2"]
    wait(45s)
    expect crew.bo.send(Server.votes.mine(crew.id)).picks == [1, 1]

    bo.set_network(:offline)
    bo.click("Vote for A")
    expect bo.is_visible("You have 2 of 5 votes left")
    wait(1m)
    expect bo.is_visible("You have 3 of 5 votes left")
    expect bo.has_text(css("body"), "The server can't be reached")
  })
}

test "the board shows what each topic has carried, and how long it has waited" with test_tabs {
  play(() => {
    crew = Crew()
    crew.post(["A", "B", "C"])
    crew.bo.send(crew.voting(1, 2))
    crew.bo.send(crew.voting(2, 1))
    crew.hold_meeting()
    wait(48h)
    crew.post(["D"])
    crew.bo.send(crew.voting(2, 3))
    crew.bo.send(crew.voting(4, 2))
    crew.hold_meeting()
    wait(24h)
    crew.post(["E"])

    cy = crew.board(crew.cy)
    expect cy.texts(css(".topic h3")) == ["E", "B", "A", "D", "C"]
    expect cy.is_visible("Carried over 4") and cy.is_visible("New this time 1")
    expect cy.texts(css(".carried")) == [4, 2, 2, 0].map(count => "{count} votes carried")
    expect cy.count(css(".dots-carried i")) == 8
    expect cy.count(css("[data-tip='3 votes from retro 2'] i")) == 3
    longest = "Waiting 3 days, through 2 retros"
    expect cy.texts(css(".wait"))
      == ["Waiting less than a day", longest, longest, "Waiting 1 day, through 1 retro", longest]
  })
}

test "a facilitator plans the meeting, and its date passing doesn't close the voting"
    with test_tabs {
  play(() => {
    crew = Crew()
    crew.post(["A"])
    ann = crew.board(crew.ann)
    ann.click("Plan")
    ann.type("Topics that will fit", "0")
    ann.click("Save")
    expect ann.is_visible("Choose from 1 to 50 topics.")
    ann.type("Topics that will fit", "2")
    ann.type("Votes for each person", "4")
    ann.type("Date (optional)", "2027-03-01")
    ann.click("Save")
    expect ann.texts(css(".summary span"))
      == ["Voting is open", "Room for 2 topics", "Planned for Mar 1, 2027"]
    ann.close()

    wait(24h)
    bo = crew.board(crew.bo)
    bo.click("Vote for A")
    expect bo.is_visible("Was planned for Mar 1, 2027") and not bo.is_visible("Plan")
    expect bo.is_visible("You have 3 of 4 votes left")
  })
}
