import test_tabs { css }
import server/scenarios { wait }
import ./helpers { Crew, only_members, refusal }
import ./main { play }
import ./teammates

with scenarios

test "an action comes up at each meeting until it's done" with test_tabs {
  play(() => {
    crew = Crew()
    crew.post(["A"])
    crew.ann.send(crew.closing())
    bo = crew.board(crew.bo)
    bo.click("Add an action")
    bo.type("Action", "Oil the door")
    bo.type("Owner", "cy")
    bo.click("Add")
    crew.ann.send(crew.finishing([]))
    crew.ann.send(crew.closing())

    cy = crew.board(crew.cy)
    expect cy.has_text(css(".action-items"), "cy, agreed")
    cy.click("Done: Oil the door")
    expect cy.count(css(".action-text")) == 0
    cy.click("Undo")
    expect cy.texts(css(".action-text")) == ["Oil the door"]
  })
}

test "a member edits, ticks off and deletes actions" with test_tabs {
  play(() => {
    crew = Crew()
    for text in ["A", "B", "C"] {
      crew.ann.send(Server.action_items.add(crew.id, Commitment { text }))
    }

    bo = crew.bo.open_tab("/teams/{crew.id}/actions")
    for button in ["Change A", "Edit"] { bo.click(button) }
    bo.type("Action", "Z")
    for button in ["Save", "Done: B"] { bo.click(button) }
    expect bo.texts(css("[role=tab]")) == ["Open (2)", "Done (1)"]
    for button in ["Change C", "Delete", "Delete it"] { bo.click(button) }
    expect bo.texts(css(".action-text")) == ["Z"]
    bo.click("Done (1)")
    expect bo.texts(css(".action-text")) == ["B"] and bo.is_checked("Done: B")
  })
}

test "someone who has left can't own an action, or change one" {
  play(() => {
    crew = Crew()
    commitment = Commitment { text: "Oil the door", owner_id: crew.teammate("cy").value.id }
    crew.bo.send(Server.action_items.add(crew.id, commitment))
    crew.cy.send(Server.teammates.leave(crew.id))
    item = copy crew.bo.send(Server.action_items.list(crew.id))[0]
    expect item.owner is none
    expect refusal(crew.cy, Server.action_items.set_done(crew.id, item.id, true)) == only_members

    not_in_team = "That person isn't in the team."
    expect refusal(crew.bo, Server.action_items.add(crew.id, commitment)) == not_in_team
    giving_back = Server.action_items.update(crew.id, item.id, Edit.of(item.commitment, commitment))
    expect refusal(crew.bo, giving_back) == not_in_team
  })
}

test "an action has no owner while they're out of the team, and is theirs again if they come back"
    with test_tabs {
  play(() => {
    crew = Crew()
    commitment = Commitment { text: "Oil the door", owner_id: crew.id_of("cy") }
    crew.bo.send(Server.action_items.add(crew.id, commitment))
    bo = crew.bo.open_tab("/teams/{crew.id}/actions")
    crew.cy.send(Server.teammates.leave(crew.id))
    wait(2s)
    expect bo.has_text(css(".action-items"), "No owner, agreed")
    crew.let_in(crew.cy, "cy")
    wait(2s)
    expect bo.has_text(css(".action-items"), "cy, agreed")
  })
}

test "an action can have 200 characters, and no more" with test_tabs {
  play(() => {
    crew = Crew()
    crew.post(["A"])
    crew.ann.send(crew.closing())
    bo = crew.board(crew.bo)
    bo.click("Add an action")
    bo.type("Action", "x".repeat(201))
    bo.click("Add")
    expect bo.is_visible("Say what to do, in up to 200 characters.")
    bo.type("Action", "x".repeat(200))
    bo.click("Add")
    expect bo.texts(css(".action-text")) == ["x".repeat(200)]
  })
}
