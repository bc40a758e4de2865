// The voting board's "Posted by" menu.
import calls
import test_tabs { BrowserTab, css }
import server/scenarios { wait }
import ./account { joined }
import ./helpers { Crew, choose_poster, chosen_poster, offers, sharing_switch, titles }
import ./main { play }
import ./model/meeting { Plan }
import ./people { invited }
import ./teammates

with scenarios

const a = 1
const b = 2
const c = 3
const e = 5

const all_four: List<Text> = ["Flaky CI", "Long standups", "Red builds", "Slow tests"]
const no_matches = "Nothing matches your filter."
const search = "Search the board"

// Bo has posted the first and the last, and Cy the two between.
fn two_topics_each() -> Crew {
  crew = Crew()
  crew.plan(Plan { slots: 1 })
  crew.post(["Flaky CI"])
  crew.post(["Long standups", "Red builds"], by: crew.cy)
  crew.post(["Slow tests"])
  crew
}

fn headings(tab: BrowserTab) -> List<Text> { tab.texts(css(".with-aside > div > h2")) }

test "the menu counts each person's topics, and choosing one keeps their cards" with test_tabs {
  play(() => {
    crew = two_topics_each()
    ann = crew.board(crew.ann)
    expect offers(ann) == ["Anyone", "Me (0)", "bo (2)", "cy (2)"]
      and chosen_poster(ann) == "Anyone"
    expect offers(crew.board(crew.bo)) == ["Anyone", "Me (2)", "cy (2)"]
    choose_poster(ann, "cy (2)")
    expect titles(ann) == ["Long standups", "Red builds"] and headings(ann) == ["New this time 2"]
    choose_poster(ann, "Me (0)")
    expect titles(ann).is_empty() and headings(ann).is_empty() and ann.is_visible(no_matches)
    choose_poster(ann, "Anyone")
    expect titles(ann) == all_four and not ann.is_visible(no_matches)
  })
}

test "choosing someone keeps their group whole, and it can pass the search by another topic"
    with test_tabs {
  play(() => {
    crew = two_topics_each()
    crew.merge(c, a)
    bo = crew.board(crew.bo)
    choose_poster(bo, "cy (2)")
    expect titles(bo) == ["Flaky CI", "+ Red builds", "Long standups"]
    expect headings(bo) == ["New this time 2"]
    bo.type(search, "flaky")
    expect titles(bo) == ["Flaky CI", "+ Red builds"]
    bo.type(search, "")
    choose_poster(bo, "Me (2)")
    expect titles(bo) == ["Flaky CI", "+ Red builds", "Slow tests"]

    // Cy's two topics are now on one card, and still count as two.
    crew.merge(b, a)
    wait(2s)
    expect offers(bo) == ["Anyone", "Me (2)", "cy (2)"]
  })
}

test "a card has to pass the search too, which doesn't change the numbers" with test_tabs {
  play(() => {
    crew = two_topics_each()
    bo = crew.board(crew.bo)
    choose_poster(bo, "Me (2)")
    bo.type(search, "slow")
    expect titles(bo) == ["Slow tests"]
    bo.type(search, "#2")
    expect titles(bo).is_empty() and bo.is_visible(no_matches)
    expect offers(bo) == ["Anyone", "Me (2)", "cy (2)"]
    bo.type(search, "")
    expect titles(bo) == ["Flaky CI", "Slow tests"]
  })
}

test "votes on cards that are filtered out are still spent, and a reload shows them"
    with test_tabs {
  play(() => {
    crew = two_topics_each()
    (bo, cy, before) = (crew.board(crew.bo), crew.board(crew.cy), crew.waiting())
    for _ in 0..2 { bo.click("Vote for Long standups") }
    choose_poster(bo, "Me (2)")
    wait(2s)
    expect bo.is_visible("You have 3 of 5 votes left") and titles(cy) == all_four
    for _ in 0..3 { bo.click("Vote for Flaky CI") }
    wait(2s)
    expect bo.is_disabled("Vote for Slow tests") and titles(cy) == all_four
    bo.reload()
    expect chosen_poster(bo) == "Anyone" and titles(bo) == all_four
    expect bo.texts(css("output")) == ["3", "2", "0", "0"] and crew.waiting() == before
  })
}

test "the board follows changes, and someone whose topics go stays chosen" with test_tabs {
  play(() => {
    crew = two_topics_each()
    ann = crew.board(crew.ann)
    choose_poster(ann, "cy (2)")
    crew.post(["Retries"], by: crew.cy)
    wait(2s)
    expect titles(ann) == ["Long standups", "Red builds", "Retries"]
      and chosen_poster(ann) == "cy (3)"
    for topic in [b, c, e] { crew.cy.send(crew.withdrawing(topic)) }
    wait(2s)
    expect chosen_poster(ann) == "cy (0)" and titles(ann).is_empty() and ann.is_visible(no_matches)
    expect offers(ann) == ["Anyone", "Me (0)", "bo (2)", "cy (0)"]
    choose_poster(ann, "Anyone")
    expect offers(ann) == ["Anyone", "Me (0)", "bo (2)"]
  })
}

test "someone who has left is offered, and so is each of two who share a name" with test_tabs {
  play(() => {
    crew = two_topics_each()
    crew.cy.send(Server.teammates.leave(crew.id))
    (other_bo, _) = invited("bo", address: "bo2@example.com")
    crew.let_in(other_bo, "bo")
    crew.post(["Retries"], by: other_bo)
    ann = crew.board(crew.ann)
    expect offers(ann) == ["Anyone", "Me (0)", "bo (2)", "bo (1)", "cy (2)"]
    choose_poster(ann, "bo (2)")
    expect titles(ann) == ["Flaky CI", "Slow tests"]
    choose_poster(ann, "bo (1)")
    expect titles(ann) == ["Retries"]
    choose_poster(ann, "cy (2)")
    expect titles(ann) == ["Long standups", "Red builds"]
    expect offers(crew.board(other_bo)) == ["Anyone", "Me (1)", "bo (2)", "cy (2)"]
  })
}

test "both sections are filtered, and the choice of what to merge with isn't" with test_tabs {
  play(() => {
    crew = two_topics_each()
    crew.bo.send(crew.voting(a, 2))
    crew.cy.send(crew.voting(b, 3))
    crew.hold_meeting(discussed: [b])
    crew.post(["Retries"], by: crew.cy)
    ann = crew.board(crew.ann)
    choose_poster(ann, "cy (2)")
    expect titles(ann) == ["Retries", "Red builds"]
    expect headings(ann) == ["New this time 1", "Carried over 1"]

    // It's offered even on the only card that's shown.
    ann.type(search, each("", "#5"))
    for button in ["Change Retries", "Merge with…"] { ann.click(button) }
    expect ann.texts(css(".choice > span")) == ["#1 Flaky CI", "#3 Red builds", "#4 Slow tests"]
  })
}

test "people are in order of name, ignoring case" with test_tabs {
  play(() => {
    crew = two_topics_each()
    for index, name in ["Zed", "Émile", "BZ", "al"] {
      (newcomer, _) = invited(name, address: "new{index}@example.com")
      crew.let_in(newcomer, name)
      crew.post(["From {name}"], by: newcomer)
    }

    expect offers(crew.board(crew.ann))
      == ["Anyone", "Me (0)", "al (1)", "bo (2)", "BZ (1)", "cy (2)", "Émile (1)", "Zed (1)"]
  })
}

test "whoever is chosen stays in sight when the board empties" with test_tabs {
  play(() => {
    crew = Crew()
    ann = crew.board(crew.ann)
    expect not ann.is_visible("Posted by")
    crew.post(["A"])
    wait(2s)
    choose_poster(ann, "bo (1)")
    crew.bo.send(crew.withdrawing(a))
    wait(2s)
    expect chosen_poster(ann) == "bo (0)"
    crew.post(["B"], by: crew.cy)
    wait(2s)
    expect chosen_poster(ann) == "bo (0)" and ann.is_visible(no_matches)
  })
}

test "the choice reaches no other tab, the agenda or the next voting" with test_tabs {
  play(() => {
    crew = two_topics_each()
    ann = crew.board(crew.ann)
    choose_poster(ann, "cy (2)")
    expect titles(crew.board(crew.ann)) == all_four
    crew.ann.send(crew.closing())
    wait(2s)
    expect titles(ann) == all_four and not ann.is_visible("Posted by")
    crew.ann.send(crew.finishing([]))
    wait(2s)
    expect chosen_poster(ann) == "Anyone"
    choose_poster(ann, "cy (2)")
    ann.click("History")
    if each(true, false) { ann.back() } else { ann.click("Board") }
    expect chosen_poster(ann) == "Anyone" and titles(ann) == all_four
  })
}

test "the menu works from the keyboard, and follows changes while it's open" with test_tabs {
  play(() => {
    crew = two_topics_each()
    ann = crew.board(crew.ann)
    ann.press_in(search, "tab")
    expect ann.is_focused("Posted by")
    for key in ["enter", "down", "down"] { ann.press(key) }
    al = joined("al")
    crew.let_in(al, "al")
    crew.post(["Retries"], by: al)
    crew.post(["Pairing"])
    wait(2s)
    expect ann.texts(css("[role=option]")) == ["Anyone", "Me (0)", "al (1)", "bo (3)", "cy (2)"]
    ann.press("enter")
    expect chosen_poster(ann) == "bo (3)" and ann.is_focused("Posted by")
    for key in ["enter", "c", "enter"] { ann.press(key) }
    expect titles(ann) == ["Long standups", "Red builds"]
  })
}

// ## Unsigned topics

test "an unsigned topic is under nobody's name, and only under its author's own Me" with test_tabs {
  play(() => {
    crew = two_topics_each()
    crew.post(["Cy's secret"], by: crew.cy, is_unsigned: true)
    crew.post(["Ann's secret"], by: crew.ann, is_unsigned: true)
    (ann, bo, cy) = (crew.board(crew.ann), crew.board(crew.bo), crew.board(crew.cy))
    expect offers(ann) == ["Anyone", "Me (1)", "bo (2)", "cy (2)"]
    expect offers(bo) == ["Anyone", "Me (2)", "cy (2)"]
    expect offers(cy) == ["Anyone", "Me (3)", "bo (2)"]
    choose_poster(ann, "cy (2)")
    expect titles(ann) == ["Long standups", "Red builds"]
    choose_poster(ann, "Me (1)")
    choose_poster(cy, "Me (3)")
    expect titles(ann) == ["Ann's secret"]
    expect titles(cy) == ["Long standups", "Red builds", "Cy's secret"]

    // Nor does a group show up for its unsigned topic's author.
    crew.merge(e, a)
    wait(2s)
    choose_poster(bo, "cy (2)")
    expect titles(bo) == ["Long standups", "Red builds"]
    expect titles(cy) == ["Flaky CI", "+ Cy's secret", "Long standups", "Red builds"]

    for tab in [ann, cy] { tab.click(sharing_switch) }
    expect chosen_poster(ann) == "Me (0)" and ann.is_visible(no_matches)
    expect chosen_poster(cy) == "Me (2)" and titles(cy) == ["Long standups", "Red builds"]
    cy.click(sharing_switch)
    expect chosen_poster(cy) == "Me (3)"
  })
}
