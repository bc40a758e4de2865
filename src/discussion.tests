import test_tabs { css }
import server/scenarios { kill, start, wait }
import ./account { joined }
import ./helpers { Crew, only_facilitators, only_members, refusal }
import ./main { play }
import ./model/topic { Wording }
import ./teams
import ./votes

with scenarios

test "a left-over topic carries its votes through a restart, and new ones are added on top" {
  play(() => {
    crew = Crew()
    crew.plan(Plan { slots: 1 })
    crew.post(["Squeaky door", "Outage"])
    crew.bo.send(crew.voting(1, 2))
    crew.bo.send(crew.voting(2, 3))
    crew.hold_meeting(discussed: [2])
    kill()
    start([])

    crew.post(["Another outage"])
    expect crew.bo.send(Server.votes.mine(crew.id)).picks.is_empty()
    crew.bo.send(crew.voting(1, 2))
    crew.bo.send(crew.voting(3, 3))
    crew.ann.send(crew.closing())
    expect crew.agenda() == [(1, 4)]
    expect crew.results().left_over.map(it => it.lead.number) == [3]
  })
}

test "a topic keeps its votes if time runs out on it, or if its tick is taken back" {
  play(() => {
    crew = Crew()
    crew.post(["A", "B", "C"])
    for topic in 1..=3 { crew.bo.send(crew.voting(topic, 1)) }
    crew.ann.send(crew.closing())
    crew.ann.send(crew.ticking(1, true))
    crew.ann.send(crew.ticking(2, true))
    crew.ann.send(crew.ticking(2, false))
    crew.ann.send(crew.finishing([1]))
    crew.ann.send(crew.closing())
    expect crew.agenda() == [(2, 1), (3, 1)]
  })
}

test "only the topic that's next in line can be added, and only then ticked" {
  play(() => {
    crew = Crew()
    crew.plan(Plan { slots: 1 })
    crew.post(["A", "B", "C"])
    expect refusal(crew.ann, crew.ticking(1, true)) == "Close the voting first."
    crew.ann.send(crew.closing())
    expect refusal(crew.ann, crew.ticking(2, true)) == "That topic isn't on the agenda."
    expect refusal(crew.ann, Server.discussion.take_next(crew.id, 1, 3))
      == "That topic isn't next in line."
    for _ in 0..2 { crew.ann.send(Server.discussion.take_next(crew.id, 1, 2)) }
    expect crew.agenda() == [(1, 0), (2, 0)]

    expect refusal(crew.bo, Server.discussion.take_next(crew.id, 1, 3)) == only_facilitators
    expect refusal(crew.bo, crew.ticking(2, true)) == only_facilitators
    expect refusal(crew.bo, crew.finishing([])) == only_facilitators
    crew.ann.send(crew.ticking(2, true))
    crew.ann.send(crew.finishing([2]))
    expect crew.meeting().plan.slots == 1
  })
}

test "with time to spare, topics are added one after another" {
  play(() => {
    crew = Crew()
    crew.plan(Plan { slots: 1 })
    crew.post(["A", "B", "C", "D"])
    crew.ann.send(crew.closing())
    for topic in [2, 3] {
      crew.ann.send(Server.discussion.take_next(crew.id, 1, topic))
    }

    expect crew.agenda() == [(1, 0), (2, 0), (3, 0)]
    expect crew.results().left_over.map(it => (it.place, it.lead.number)) == [(4, 4)]
  })
}

test "a screen that's out of date can't finish a meeting, or act on the next one" {
  play(() => {
    crew = Crew()
    crew.post(["A", "B"])
    (vote, closing, unticking) = (crew.voting(2, 1), crew.closing(), crew.ticking(1, false))
    crew.ann.send(closing)
    crew.ann.send(crew.ticking(1, true))
    expect crew.ann.send(crew.finishing([])) fails e and e.code == "changed_elsewhere"

    finishing = crew.finishing([1])
    crew.ann.send(finishing)
    for late in [finishing, unticking] {
      expect refusal(crew.ann, late) == "That retro has already finished."
    }

    for late in [vote, closing] {
      expect refusal(crew.ann, late) == "The voting for that retro has closed."
    }
  })
}

test "a discussed topic takes no more votes, and stays on the record" {
  play(() => {
    crew = Crew()
    crew.post(["A"])
    (rewording, withdrawing) = (crew.rewording(1, Wording { title: "B" }), crew.withdrawing(1))
    crew.hold_meeting(discussed: [1])
    discussed = "That topic has already been discussed."
    expect refusal(crew.bo, Server.votes.place(crew.id, 2, 1, Seen.of(Text("A")), 1)) == discussed
    expect refusal(crew.bo, rewording) == discussed and refusal(crew.bo, withdrawing) == discussed
  })
}

test "another team's facilitator can't run this one's meeting" {
  play(() => {
    (crew, mal) = (Crew(), joined("mal"))
    _ = mal.send(Server.teams.start("Rivals"))
    crew.post(["A"])
    taking = Server.discussion.take_next(crew.id, 1, 1)
    for step in [crew.closing(), taking, crew.ticking(1, true), crew.finishing([1])] {
      expect refusal(mal, step) == only_members
      crew.ann.send(step)
    }
  })
}

// ## Through the page

// In the second meeting, A has 3 + 1 votes, B has 1 + 3, C has 0 + 5, and two of them will fit.
fn second_meeting() -> Crew {
  crew = Crew()
  crew.plan(Plan { slots: 2 })
  crew.post(["A", "B"])
  crew.bo.send(crew.voting(1, 3))
  crew.bo.send(crew.voting(2, 1))
  crew.hold_meeting()
  wait(48h)
  crew.post(["C"])
  crew.bo.send(crew.voting(1, 1))
  crew.bo.send(crew.voting(2, 3))
  crew.cy.send(crew.voting(3, 5))
  crew
}

test "closing the voting puts the agenda on everyone's screen" with test_tabs {
  play(() => {
    crew = second_meeting()
    (ann, bo) = (crew.board(crew.ann), crew.board(crew.bo))
    expect not bo.is_visible("Close the voting")
    for button in ["Close the voting", "Build the agenda"] { ann.click(button) }
    wait(2s)
    expect bo.texts(css(".agenda h3")) == ["C", "A"] and bo.texts(css(".left-over h3")) == ["B"]
    expect bo.texts(css(".place")) == ["1", "2", "3"]
    expect bo.texts(css(".total")) == ["5 votes", "4 votes", "4 votes"]
    expect bo.texts(css(".sum")) == ["0 carried + 5 new", "3 carried + 1 new", "1 carried + 3 new"]
    expect bo.count(css(".dots-carried i")) == 4 and bo.count(css(".dots-fresh i")) == 9
    expect bo.texts(css(".agenda .wait"))
      == ["Waited less than a day", "Waited 2 days, through 1 retro"]
    expect bo.count(css(".left-over .tie")) == 1
    expect bo.texts(css(".figures dd")) == ["0 of 2", "2", "9", "3 topics with 13 votes"]
    for button in ["Mark as discussed: C", "Add to the agenda", "Finish the retro"] {
      expect ann.is_visible(button) and not bo.is_visible(button)
    }
  })
}

test "a facilitator works through the agenda, and finishes the meeting" with test_tabs {
  play(() => {
    crew = second_meeting()
    crew.ann.send(crew.closing())
    crew.post(["Late"])
    ann = crew.board(crew.ann)
    expect ann.texts(css(".late h3")) == ["Late"]
    for button in ["Mark as discussed: C", "Mark as discussed: A", "Add to the agenda", "Undo: A"] {
      ann.click(button)
    }

    expect ann.texts(css(".discussed h3")) == ["C"]
    expect ann.texts(css(".figures dd")) == ["1 of 3", "2", "9", "2 topics with 8 votes"]
    for button in ["Finish the retro", "Finish"] { ann.click(button) }
    expect ann.is_visible("Retro 3") and ann.is_visible("You have 5 of 5 votes left")
    expect ann.texts(css(".topic h3")) == ["Late", "A", "B"]
    expect ann.texts(css(".carried")) == ["4 votes carried", "4 votes carried"]
  })
}

test "someone whose vote arrives after the close is told that it didn't count" with test_tabs {
  play(() => {
    crew = Crew()
    crew.post(["A"])
    bo = crew.board(crew.bo)
    bo.set_network(:late_request(2s))
    bo.click("Vote for A")
    crew.ann.send(crew.closing())
    wait(10s)
    expect bo.is_visible("The voting for that retro has closed.")
    expect bo.texts(css(".total")) == ["0 votes"]
  })
}

test "two note takers don't overwrite each other unawares" with test_tabs {
  play(() => {
    crew = Crew()
    crew.post(["A"])
    crew.ann.send(crew.closing())
    (bo, cy) = (crew.board(crew.bo), crew.board(crew.cy))
    for tab in [bo, cy] { tab.click("Add notes: A") }
    bo.type("Notes", "Retry once")
    cy.type("Notes", "Delete them")
    for tab in [bo, cy] { tab.click("Save notes") }
    expect cy.has_text(css("body"), "while you were editing")
    wait(2s)
    expect bo.texts(css(".notes")) == ["Retry once"]
  })
}

test "notes can have 2,000 characters, and no more" with test_tabs {
  set_time_limit(2m)
  play(() => {
    crew = Crew()
    crew.post(["A"])
    crew.ann.send(crew.closing())
    bo = crew.board(crew.bo)
    bo.click("Add notes: A")
    bo.type("Notes", "x".repeat(2_001))
    bo.click("Save notes")
    expect bo.is_visible("Keep the notes to 2,000 characters.") and crew.waiting()[0].notes == ""
    bo.type("Notes", "x".repeat(2_000))
    bo.click("Save notes")
    expect bo.texts(css(".notes")) == ["x".repeat(2_000)]
  })
}
