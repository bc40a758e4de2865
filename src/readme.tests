// The example in README.md, step by step.
import test_tabs { BrowserTab, css, open_tab }
import server/scenarios
import ./account { join_by_form }
import ./main { play }

fn post_by_form(tab: BrowserTab, title: Str) {
  tab.click("Post a topic")
  tab.type("Topic", title)
  tab.click("Post")
}

fn vote_and_close(tab: BrowserTab, outage: Str) {
  for _ in 0..3 { tab.click("Vote for {outage}") }
  for _ in 0..2 { tab.click("Vote for Squeaky door") }
  for button in ["Close the voting", "Build the agenda"] { tab.click(button) }
}

test "a newcomer gets to a second retro, which a carried topic wins" with scenarios, test_tabs {
  play(() => {
    tab = open_tab("/")
    join_by_form(tab, "ann")
    tab.type("Team name", "Platform")
    tab.click("Start the team")
    expect tab.is_visible("Room for 3 topics") and tab.is_visible("You have 5 of 5 votes left")
    tab.click("Plan")
    tab.type("Topics that will fit", "1")
    tab.click("Save")

    for title in ["Outage", "Squeaky door"] { post_by_form(tab, title) }
    vote_and_close(tab, "Outage")
    expect tab.texts(css(".agenda h3")) == ["Outage"]
    expect tab.texts(css(".left-over h3")) == ["Squeaky door"]
    for button in ["Mark as discussed: Outage", "Finish the retro", "Finish"] { tab.click(button) }
    expect tab.is_visible("Retro 2") and tab.is_visible("2 votes carried")

    post_by_form(tab, "Another outage")
    vote_and_close(tab, "Another outage")
    expect tab.texts(css(".agenda h3")) == ["Squeaky door"]
    expect tab.texts(css(".agenda :is(.sum, .total)")) == ["2 carried + 2 new", "4 votes"]
  })
}
