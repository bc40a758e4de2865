import test_tabs { css, open_tab }
import server/scenarios { anonymous }
import ./account { join_by_form, joined }
import ./helpers { Crew, only_facilitators, refusal }
import ./main { play }

with scenarios

test "a newcomer starts a team, and is its facilitator" with test_tabs {
  play(() => {
    tab = open_tab("/")
    join_by_form(tab, "ann")
    expect tab.has_text(css(".empty"), "You aren't in a team yet")
    tab.type("Team name", " ")
    tab.click("Start the team")
    expect tab.is_visible("Enter a name of up to 60 characters.")
    tab.type("Team name", "Platform")
    tab.click("Start the team")
    expect tab.is_visible("Retro 1") and tab.is_visible("Invite your team")
    tab.click("Carryover")
    expect tab.texts(css(".team-card h2")) == ["Platform"]
    expect tab.texts(css(".team-card .badge")) == ["Facilitator"]
  })
}

test "people are listed only their own teams" {
  play(() => {
    _ = joined("ann").send(Server.teams.start("Platform"))
    expect joined("bo").send(Server.teams.mine()).is_empty()
    expect anonymous().send(Server.teams.mine()) fails e and e.kind is :signed_out
  })
}

test "a team's card says where its meeting has got to, but not to an applicant" with test_tabs {
  play(() => {
    (crew, di) = (Crew(), joined("di"))
    di.send(crew.asking_to_join())
    crew.post(["A"])
    crew.hold_meeting()
    expect crew.bo.open_tab("/").is_visible("Voting is open for retro 2")
    crew.ann.send(crew.closing())
    expect crew.bo.open_tab("/").is_visible("Retro 2 has its agenda")
    expect di.open_tab("/").texts(css(".team-card span")) == ["Waiting to be let in"]
    expect crew.board(crew.ann).texts(css("nav .badge")) == ["1"]
    expect crew.board(crew.bo).count(css("nav .badge")) == 0
  })
}

test "only a facilitator renames the team" with test_tabs {
  play(() => {
    crew = Crew()
    renaming = Server.teams.rename(crew.id, Edit.of("Platform", "Mutiny"))
    expect refusal(crew.bo, renaming) == only_facilitators
    ann = crew.ann.open_tab("/teams/{crew.id}/members")
    ann.click("Rename")
    ann.type("Team name", "Payments")
    ann.click("Save")
    expect ann.texts(css(".team-name")) == ["Payments"]
  })
}
