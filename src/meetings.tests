import test_tabs { css }
import time
import server/scenarios { wait }
import ./helpers { Crew, only_facilitators, refusal }
import ./main { play }

with scenarios

test "only a facilitator plans the meeting" {
  play(() => {
    crew = Crew()
    expect refusal(crew.bo, crew.planning(Plan { allowance: 20 })) == only_facilitators
    expect crew.meeting().plan == Plan { slots: 3, allowance: 5 }
    crew.plan(Plan { slots: 2, allowance: 4 })
    expect crew.meeting().plan == Plan { slots: 2, allowance: 4 }
  })
}

test "once anyone has voted, the allowance can't be cut, though the rest of the plan can change" {
  play(() => {
    crew = Crew()
    crew.post(["Flaky tests"])
    crew.bo.send(crew.voting(1, 3))
    expect refusal(crew.ann, crew.planning(Plan { allowance: each(2, 3, 4) }))
      == "People have started voting, so their votes can't be cut."
    for allowance in [5, 6] { crew.plan(Plan { slots: 1, allowance }) }

    crew.bo.send(crew.voting(1, 0))
    crew.plan(Plan { allowance: 2 })
  })
}

// ## Through the page

test "a facilitator plans the meeting, and its date passing doesn't close the voting"
    with test_tabs {
  play(() => {
    crew = Crew()
    crew.post(["A"])
    ann = crew.board(crew.ann)
    ann.click("Plan")
    ann.type("Topics that will fit", "0")
    ann.click("Save")
    expect ann.is_visible("Choose from 1 to 50 topics.")
    ann.type("Topics that will fit", "2")
    ann.type("Votes for each person", "4")
    ann.type("Date (optional)", "2027-03-01")
    ann.click("Save")
    expect ann.texts(css(".summary span"))
      == ["Voting is open", "Room for 2 topics", "Planned for Mar 1, 2027"]
    ann.close()

    wait(24h)
    bo = crew.board(crew.bo)
    bo.click("Vote for A")
    expect bo.is_visible("Was planned for Mar 1, 2027") and not bo.is_visible("Plan")
    expect bo.is_visible("You have 3 of 4 votes left")
  })
}

test "the next meeting has the same room and allowance, but no date" with test_tabs {
  play(() => {
    crew = Crew()
    crew.post(["A"])
    crew.plan(Plan { slots: 2, allowance: 4, date: time.Date.parse("2027-03-08") })
    ann = crew.board(crew.ann)
    expect ann.is_visible("Planned for Mar 8, 2027")
    crew.hold_meeting()
    wait(2s)
    expect ann.is_visible("Retro 2") and ann.is_visible("You have 4 of 4 votes left")
    expect ann.texts(css(".summary span")) == ["Voting is open", "Room for 2 topics"]
  })
}
