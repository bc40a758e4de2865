import test_tabs { css, open_tab }
import server/scenarios { anonymous }
import ./account { join_by_form, joined }
import ./main { play }

with scenarios

test "a newcomer starts a team, and is its facilitator" with test_tabs {
  play(() => {
    tab = open_tab("/")
    join_by_form(tab, "ann")
    expect tab.has_text(css(".empty"), "You aren't in a team yet")
    tab.type("Team name", " ")
    tab.click("Start the team")
    expect tab.is_visible("Enter a name of up to 60 characters.")
    tab.type("Team name", "Platform")
    tab.click("Start the team")
    expect tab.is_visible("Retro 1")
    tab.click("Carryover")
    expect tab.texts(css(".team-card h2")) == ["Platform"]
    expect tab.texts(css(".team-card .badge")) == ["Facilitator"]
  })
}

test "people are listed only their own teams" {
  play(() => {
    _ = joined("ann").send(Server.teams.start("Platform"))
    expect joined("bo").send(Server.teams.mine()).is_empty()
    expect anonymous().send(Server.teams.mine()) fails e and e.kind is :signed_out
  })
}

test "a visitor is told what the app is for" with test_tabs {
  play(() => {
    expect open_tab("/").is_visible("The retrospective that remembers")
  })
}

test "a sign-out clears every tab" with test_tabs {
  play(() => {
    tab = open_tab("/")
    join_by_form(tab, "ann")
    open_tab("/").click("Sign out")
    expect tab.is_visible("Sign in") and not tab.is_visible("Your teams")
  })
}
