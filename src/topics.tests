import tasks
import test_tabs { css }
import server/scenarios { TestClient, kill, start, wait }
import ./account { joined }
import ./helpers { Crew, only_members, refusal, was_on_agenda }
import ./main { play }
import ./model/meeting { Plan }
import ./discussion

with scenarios

test "a topic has its author's name, unless they left it off" {
  play(() => {
    crew = Crew()
    crew.post(["Flaky tests"])
    crew.post(["Late standups"], is_unsigned: true)
    expect crew.waiting().map(it => copy it.author) == [some("bo"), none]
  })
}

test "a topic has its author's id only if it's signed, and only its author is told that it's theirs" {
  play(() => {
    crew = Crew()
    crew.post(["Flaky tests"])
    crew.post(["Late standups"], is_unsigned: true)
    (reader, is_bo) = each((copy crew.ann, false), (copy crew.bo, true), (copy crew.cy, false))
    shown = reader.send(Server.topics.waiting(crew.id))
    expect shown.map(it => copy it.author_id) == [some(crew.id_of("bo")), none]
    expect shown.map(it => it.is_mine) == [is_bo, is_bo]
  })
}

test "a stranger can neither read nor post topics" {
  play(() => {
    (crew, stranger) = (Crew(), joined("mal"))
    expect refusal(stranger, Server.topics.waiting(crew.id)) == only_members
    expect refusal(stranger, crew.posting("Spam")) == only_members
  })
}

test "only its author or a facilitator edits or withdraws a topic" {
  play(() => {
    crew = Crew()
    crew.post(["Flaky tests"])
    not_yours = "Only its author or a facilitator can change a topic."
    expect refusal(crew.cy, crew.rewording(1, Wording { title: "Cake" })) == not_yours
    expect refusal(crew.cy, crew.withdrawing(1)) == not_yours
    expect not crew.cy.send(Server.topics.waiting(crew.id))[0].may_edit

    out_of_date = crew.withdrawing(1)
    _ = crew.ann.send(crew.rewording(1, Wording { title: "Flaky UI tests" }))
    expect crew.bo.send(out_of_date) fails e and e.code == "changed_elsewhere"
    crew.bo.send(crew.withdrawing(1))
    expect refusal(crew.bo, out_of_date) == "That topic has been withdrawn."

    // A late vote for the old topic mustn't land on a new one.
    crew.post(["Slow builds"])
    expect crew.waiting().map(it => it.number) == [2]
  })
}

test "once anyone has voted, every topic keeps its title and can't be withdrawn" {
  play(() => {
    crew = Crew()
    crew.post(["Flaky tests", "Slow builds"])
    crew.cy.send(crew.voting(1, 1))
    (editor, topic) = (each(crew.bo, crew.ann), each(1, 2))
    expect refusal(editor, crew.withdrawing(topic))
      == "People have started voting, so every topic stays for this retro."
    expect refusal(editor, crew.rewording(topic, Wording { title: "Cake" }))
      == "People have started voting, so titles have to stay. You can edit the details."
    _ = editor.send(crew.rewording(topic, Wording { ..crew.wording(topic), details: "Again" }))

    crew.cy.send(crew.voting(1, 0))
    editor.send(crew.withdrawing(topic))
  })
}

test "after the count, a topic that got votes is fixed, and one that's left over with none isn't" {
  play(() => {
    crew = Crew()
    crew.post(["Flaky tests", "Slow builds"])
    crew.plan(Plan { slots: 1 })
    crew.cy.send(crew.voting(1, 1))
    crew.hold_meeting()
    editor = each(crew.bo, crew.ann)
    expect refusal(editor, crew.withdrawing(1))
      == "This topic has votes, so it stays until it's discussed."
    expect refusal(editor, crew.rewording(1, Wording { title: "Cake" }))
      == "This topic has votes, so its title has to stay. You can edit the details."
    _ = editor.send(crew.rewording(1, Wording { title: "Flaky tests", details: "Again today" }))

    _ = editor.send(crew.rewording(2, Wording { title: "Cake" }))
    editor.send(crew.withdrawing(2))
  })
}

test "a topic keeps its title once it has been on an agenda, even with no votes" {
  play(() => {
    (crew, other) = (Crew(), Wording { title: "Something else" })
    crew.plan(Plan { slots: 1 })
    crew.post(["A", "B", "C"])
    crew.ann.send(crew.closing())
    expect refusal(each(crew.bo, crew.ann), crew.rewording(1, other)) == was_on_agenda
    _ = crew.bo.send(crew.rewording(1, Wording { title: "A", details: "Again" }))
    _ = crew.bo.send(crew.rewording(2, Wording { title: "Left over" }))
    crew.ann.send(Server.discussion.take_next(crew.id, 1, 2))
    crew.ann.send(crew.finishing([]))

    // Topic 2 misses the next agenda.
    crew.hold_meeting()
    expect refusal(crew.bo, crew.rewording(2, other)) == was_on_agenda
    _ = crew.bo.send(crew.rewording(3, other))
  })
}

test "a topic is posted once, even if it's sent again after the server is killed" {
  play(() => {
    crew = Crew()
    bo = crew.bo.with_header("idempotency-key", "k1")
    posting = crew.posting("Flaky tests")
    _ = bo.send(posting)
    kill()
    start([])
    _ = bo.send(posting)
    expect crew.waiting().size == 1
  })
}

// ## Through the page

test "a member posts a topic, edits it and withdraws it" with test_tabs {
  play(() => {
    crew = Crew()
    (bo, cy) = (crew.board(crew.bo), crew.board(crew.cy))
    bo.click("Post a topic")
    bo.type("Topic", "x".repeat(121))
    bo.click("Post")
    expect bo.is_visible("Enter a topic of up to 120 characters.")
    bo.type("Topic", "Pair more")
    bo.type("Kind", "Idea")
    bo.click("Leave my name off")
    bo.click("Post")
    for button in ["Change Pair more", "Edit"] { bo.click(button) }
    bo.type("Details (optional)", "On Fridays")
    bo.click("Save")

    wait(2s)
    expect cy.texts(css(".topic h3")) == ["Pair more"] and cy.is_visible("On Fridays")
    expect cy.texts(css(".facts > span"))
      == ["Idea", "#1 by a teammate", "Edited", "Waiting less than a day"]
    expect not cy.is_visible("Change Pair more")
    for button in ["Change Pair more", "Withdraw", "Withdraw it"] { bo.click(button) }
    expect bo.count(css(".topic")) == 0
  })
}

test "a topic is posted once, whatever the network does" with test_tabs {
  play(() => {
    crew = Crew()
    bo = crew.board(crew.bo)
    bo.click("Post a topic")
    bo.type("Topic", "Flaky tests")
    bo.set_network(each(:lost_request(1), :lost_reply(1), :repeat(5s)))
    bo.click("Post")
    wait(45s)
    expect bo.texts(css(".byline")) == ["#1 by bo"]
  })
}

test "a topic that's being typed as the voting closes is posted for next time" with test_tabs {
  play(() => {
    crew = Crew()
    crew.post(["A"])
    bo = crew.board(crew.bo)
    bo.click("Post a topic")
    bo.type("Topic", "Flaky tests")
    crew.ann.send(crew.closing())
    wait(2s)
    bo.click("Post")
    expect bo.texts(css(".late h3")) == ["Flaky tests"] and crew.waiting()[1].first_meeting == 2
  })
}

test "a topic that's posted for next time can be retitled and withdrawn during the meeting"
    with test_tabs {
  play(() => {
    crew = Crew()
    crew.post(["A"])
    crew.ann.send(crew.closing())
    (bo, cy) = (crew.board(crew.bo), crew.board(crew.cy))
    bo.click("Post for next time")
    bo.type("Topic", "Tpyo")
    for button in ["Post", "Change Tpyo", "Edit"] { bo.click(button) }
    bo.type("Topic", "Typo")
    bo.click("Save")
    wait(2s)
    expect cy.is_visible("Posted for next time") and cy.texts(css(".late h3")) == ["Typo"]
    expect cy.texts(css(".late .edited")) == ["Edited"] and not cy.is_visible("Change Typo")

    for button in ["Change Typo", "Withdraw", "Withdraw it"] { bo.click(button) }
    wait(2s)
    expect not cy.is_visible("Posted for next time") and cy.texts(css(".agenda h3")) == ["A"]
  })
}

test "a topic's details can have 1,000 characters, and no more" with test_tabs {
  set_time_limit(2m)
  play(() => {
    crew = Crew()
    crew.post(["A"])
    crew.ann.send(crew.closing())
    bo = crew.board(crew.bo)
    bo.click("Post for next time")
    bo.type("Topic", "B")
    bo.type("Details (optional)", "x".repeat(1_001))
    bo.click("Post")
    expect bo.is_visible("Keep the details to 1,000 characters.") and crew.waiting().size == 1
    bo.type("Details (optional)", "x".repeat(1_000))
    bo.click("Post")
    expect crew.wording(2).details == "x".repeat(1_000)
  })
}

fn set_details(crew: Crew, editor: TestClient, topic: Int, details: Str) {
  _ = editor.send(crew.rewording(topic, Wording { ..crew.wording(topic), details }))
}

test "a changed topic says so, and if it's signed, who else changed it last" with test_tabs {
  play(() => {
    crew = Crew()
    crew.post(["A"])
    crew.post(["B"], is_unsigned: true)
    set_details(crew, each(crew.bo, crew.ann), 1, "")
    expect crew.board(crew.cy).count(css(".edited")) == 0
    set_details(crew, crew.bo, 1, "It's slow")
    expect crew.board(crew.cy).texts(css(".edited")) == ["Edited"]
    for topic in 1..=2 { set_details(crew, crew.ann, topic, "I blame Cy") }
    expect crew.board(crew.cy).texts(css(".edited")) == ["Edited by ann", "Edited"]
    set_details(crew, crew.bo, 1, "")
    expect crew.board(crew.cy).texts(css(".edited")) == ["Edited by ann", "Edited"]

    crew.ann.send(crew.giving_role("cy", :facilitator))
    _ = crew.cy.send(crew.rewording(1, Wording { title: "A", kind: :idea }))
    crew.plan(Plan { slots: 1 })
    crew.ann.send(crew.closing())
    expect crew.board(crew.bo).texts(css(".edited")) == ["Edited by cy", "Edited"]
    crew.ann.send(crew.finishing([]))
    expect crew.bo.open_tab("/teams/{crew.id}/history/1").texts(css(".edited"))
      == ["Edited by cy", "Edited"]
  })
}
