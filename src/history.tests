import calls { Edit }
import test_tabs { css }
import server/scenarios { wait }
import ./discussion
import ./helpers { Crew }
import ./main { play }
import ./model/meeting { Plan }

with scenarios, test_tabs

// The outage is discussed first. Time runs out on the door, which is discussed the next day.
fn two_meetings() -> Crew {
  crew = Crew()
  crew.plan(Plan { slots: 2 })
  crew.post(["Door", "Outage", "Lunch"])
  crew.bo.send(crew.voting(1, 2))
  crew.cy.send(crew.voting(2, 4))
  crew.hold_meeting(discussed: [2])
  _ = crew.cy.send(Server.discussion.write_notes(crew.id, 2, Edit.of("", "Page the on-call")))
  wait(24h)
  crew.bo.send(crew.voting(1, 3))
  crew.hold_meeting(discussed: [1])
  crew
}

test "the history lists each finished meeting, and each discussed topic with its total and wait" {
  play(() => {
    crew = two_meetings()
    crew.ann.send(crew.closing())
    tab = crew.board(crew.cy)
    tab.click("History")
    expect tab.texts(css(".stats dd")) == ["2", "2", "1"]
    expect tab.texts(css(".meetings small")) == ["1 discussed, 1 voted", "1 discussed, 2 voted"]
    expect tab.texts(css(".meetings .muted")) == ["Mar 2, 2027", "Mar 1, 2027"]
    expect tab.texts(css(".row-link")) == ["Door", "Outage"]
    expect tab.texts(css("tbody td:not(:first-child)")) == ["2", "5", "1", "1", "4", "0"]
    tab.type(css("input[type=search]"), "on-call")
    wait(1s)
    expect tab.texts(css(".row-link")) == ["Outage"]
  })
}

test "a meeting's record shows how things stood then, whatever happened later" {
  play(() => {
    crew = two_meetings()
    tab = crew.board(crew.ann)
    for link in ["History", "Retro 1"] { tab.click(link) }
    expect tab.texts(css(".topic h3")) == ["Outage", "Door", "Lunch"]
    expect tab.texts(css(".total")) == ["4 votes", "2 votes", "0 votes"]
    expect tab.texts(css(".outcome")) == ["Discussed", "Not reached, so it kept its votes"]
    expect tab.count(css(".dots i")) == 6 and not tab.is_visible("Undo: Outage")
    tab.click("Copy a summary")
    expect tab.copied() == """
      Retro 1

      Discussed
      - Outage (4 votes)
        Page the on-call

      Carried over
      - Door (2 votes)
      - Lunch (0 votes)

      """
  })
}

test "a topic that's withdrawn doesn't pull another onto an earlier agenda" {
  play(() => {
    crew = Crew()
    crew.plan(Plan { slots: 1 })
    crew.post(["A", "B"])
    crew.hold_meeting()
    crew.bo.send(crew.withdrawing(1))
    tab = crew.bo.open_tab("/teams/{crew.id}/history/1")
    expect tab.count(css(".agenda h3")) == 0 and tab.texts(css(".left-over h3")) == ["B"]
  })
}

test "a topic's author can't erase a meeting's notes by withdrawing it" {
  play(() => {
    crew = Crew()
    crew.post(["A"])
    crew.hold_meeting()
    _ = crew.cy.send(Server.discussion.write_notes(crew.id, 1, Edit.of("", "Retry once")))
    bo = crew.board(crew.bo)
    for button in ["Change A", "Withdraw", "Withdraw it"] { bo.click(button) }
    record = crew.cy.open_tab("/teams/{crew.id}/history/1")
    expect record.texts(css(".notes")) == ["Retry once"]
    expect bo.is_visible("This topic has notes in the history. To withdraw it, clear those first.")

    record.click("Edit notes: A")
    record.type("Notes", "")
    record.click("Save notes")
    for button in ["Change A", "Withdraw", "Withdraw it"] { bo.click(button) }
    expect crew.waiting().is_empty()
  })
}

test "a new team's history says what will be there" {
  play(() => {
    crew = Crew()
    tab = crew.bo.open_tab("/teams/{crew.id}/history")
    expect tab.has_text(css(".empty"), "Once you've finished a retro")
    tab.visit("/teams/{crew.id}/history/7")
    expect tab.is_visible("There's no such retro.")
  })
}
