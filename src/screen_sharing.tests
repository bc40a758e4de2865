// The switch for screen sharing, across tabs and screens. The tests that are named for a case come
// from the ticket about its leaks.
import test_tabs { BrowserTab, css }
import server/scenarios
import ./helpers { Crew, offers, sharing_switch }
import ./main { play }
import ./model/topic { Wording }
import ./topics

with scenarios

const unsigned = "My boss shouts"

fn with_unsigned_topic() -> Crew {
  crew = Crew()
  _ = crew.bo.send(Server.topics.post(crew.id, Wording { title: unsigned }, true))
  crew
}

fn team_link(crew: Crew) -> Text { css(".team-card[href='/teams/{crew.id}']") }

// Follows links, so that the page isn't loaded afresh.
fn go_to_board(tab: BrowserTab, crew: Crew) {
  if tab.address().starts_with("/teams/{crew.id}/") { return tab.click("Board") }
  if tab.address() != "/" { tab.click("Carryover") }
  tab.click(team_link(crew))
}

test "case 2: a tab that was opened with the switch on keeps it, wherever it was opened"
    with test_tabs {
  play(() => {
    crew = with_unsigned_topic()
    (first, team) = (crew.board(crew.bo), "/teams/{crew.id}")
    first.click(sharing_switch)
    address: Text = each("{team}/actions", "{team}/history", "{team}/members", "/", "/account")
    second = crew.bo.open_tab(address)
    first.click(sharing_switch)
    for _ in 0..3 { first.click("Vote for {unsigned}") }
    expect first.is_visible("Change {unsigned}")

    if each(false, true) { second.reload() }
    go_to_board(second, crew)
    for _ in 0..2 {
      expect second.is_checked(sharing_switch) and second.is_visible("Your votes are hidden")
      expect not second.is_visible("3 of yours") and not second.is_visible("Change {unsigned}")
      expect offers(second) == ["Anyone", "Me (0)"]
      second.reload()
    }

    expect crew.board(crew.bo).is_visible("3 of yours")
  })
}
