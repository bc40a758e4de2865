import server/scenarios
import ./helpers { Crew, only_facilitators, refusal }
import ./main { play }

with scenarios

const has_closed = "The voting for that retro has closed."

test "the agenda takes the highest totals, and the older topic wins a tie" {
  play(() => {
    crew = Crew()
    crew.plan(Plan { slots: 2 })
    crew.post(["A", "B", "C", "D"])
    crew.bo.send(crew.voting(3, 2))
    crew.bo.send(crew.voting(4, 2))
    crew.cy.send(crew.voting(4, 1))
    crew.cy.send(crew.voting(2, 2))
    expect crew.results() fails e and e.message == "That retro's voting hasn't closed yet."

    expect refusal(crew.bo, crew.closing()) == only_facilitators
    crew.ann.send(crew.closing())
    expect crew.agenda() == [(4, 3), (2, 2)]
    expect crew.results().left_over.map(it => (it.lead.number, it.total)) == [(3, 2), (1, 0)]
    expect crew.results().voters == 2
  })
}

test "once the voting has closed, nothing changes the result" {
  play(() => {
    crew = Crew()
    crew.post(["A", "B"])
    crew.bo.send(crew.voting(1, 1))
    crew.ann.send(crew.closing())
    expect refusal(crew.bo, crew.voting(1, each(0, 2))) == has_closed
    expect refusal(crew.ann, crew.closing()) == has_closed
    expect refusal(crew.ann, crew.planning(Plan { slots: 1 })) == has_closed
    expect refusal(crew.bo, crew.withdrawing(2))
      == "This topic is part of the retro that's under way."
    crew.post(["Late"])
    expect crew.agenda() == [(1, 1), (2, 0)]
    expect refusal(crew.bo, crew.withdrawing(3)) is none
  })
}

test "the voting isn't closed with no topics, or on a plan that the facilitator hasn't seen" {
  play(() => {
    crew = Crew()
    closing = crew.closing()
    expect refusal(crew.ann, closing) == "There are no topics to make an agenda from."
    crew.post(["A"])
    crew.plan(Plan { slots: 1 })
    expect crew.ann.send(closing) fails e and e.code == "changed_elsewhere"
  })
}
