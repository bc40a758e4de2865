// Merging and splitting topics, and how a group is counted and shown.
import calls { Edit, ExportCall }
import tasks
import test_tabs { BrowserTab, css }
import server/scenarios { TestClient, kill, move_clock, start, wait }
import ./helpers { Crew, expect_alike, group_votes, notices, only_facilitators, refusal, titles }
import ./main { play }
import ./model/topic { Wording }
import ./votes
import ./discussion

with scenarios

const a = 1
const b = 2
const c = 3
const d = 4
const e = 5

// Has someone make a call that has to change nothing, and returns what they're told.
fn refused(crew: Crew, person: TestClient, call: ExportCall<()>) -> Text {
  before = (crew.waiting(), crew.bo.send(Server.votes.mine(crew.id)))
  reason = refusal(person, call) else panic("it was accepted")
  expect (crew.waiting(), crew.bo.send(Server.votes.mine(crew.id))) == before
  reason
}

test "a merge makes one flat group, and a group of one is an ordinary topic again" {
  play(() => {
    crew = Crew().with_four_topics()
    crew.merge(d, b)
    crew.merge(c, a)
    expect crew.cards() == [[a, c], [b, d]]
    crew.merge(d, c)
    expect crew.cards() == [[a, b, c, d]]
    for topic in [a, c] { crew.split(topic) }
    expect crew.cards() == [[a], [b, d], [c]]
    crew.split(each(b, d))
    expect crew.cards() == [[a], [b], [c], [d]]
    for topic in [b, d] {
      expect refused(crew, crew.ann, crew.splitting(topic)) == "That topic isn't in a group."
      crew.bo.send(crew.withdrawing(topic))
    }
  })
}

test "only a facilitator merges or splits, and only while the voting is open" {
  play(() => {
    crew = Crew().with_four_topics()
    crew.merge(c, b)
    steps = [crew.merging(a, d), crew.splitting(c)]
    for step in steps { expect refused(crew, crew.bo, step) == only_facilitators }
    crew.ann.send(crew.closing())
    if each(false, true) { crew.ann.send(crew.finishing([])) }
    for step in steps {
      expect refused(crew, crew.ann, step) == "The voting for that retro has closed."
    }
  })
}

test "a topic isn't merged with itself, its own group or a discussed topic" {
  play(() => {
    crew = Crew().with_four_topics()
    shown = crew.group_shown(b)
    crew.bo.send(crew.voting(b, 1))
    crew.hold_meeting(discussed: [b])
    expect refused(crew, crew.ann, crew.merging(a, a)) == "Those topics are already together."
    crew.merge(c, a)
    expect refused(crew, crew.ann, crew.merging(a, c)) == "Those topics are already together."
    with_discussed = each(
      Server.groups.merge(crew.id, 2, a, b, crew.group_shown(a), shown),
      Server.groups.merge(crew.id, 2, b, a, shown, crew.group_shown(a)),
    )

    expect refused(crew, crew.ann, with_discussed) == "That topic has already been discussed."
  })
}

test "a group has 20 topics at most" {
  play(() => {
    crew = Crew().with_four_topics()
    for _ in 5..=21 { crew.post(["Again"]) }
    for topic in 2..=19 { crew.merge(topic, a) }
    crew.merge(20, 21)
    too_many = "A group can have up to 20 topics."
    expect refused(crew, crew.ann, crew.merging(20, a)) == too_many
    crew.split(21)
    crew.merge(20, a)
    expect crew.cards().map(card => card.size) == [20, 1]
    expect refused(crew, crew.ann, crew.merging(21, a)) == too_many
  })
}

fn with_held_topic() -> Crew {
  crew = Crew().with_four_topics()
  crew.bo.send(crew.voting(a, 1))
  crew.post(["Retries"], by: crew.cy)
  crew
}

test "a held topic isn't merged until its hold ends" {
  play(() => {
    crew = with_held_topic()
    merging = each(crew.merging(e, a), crew.merging(a, e))
    expect refused(crew, crew.ann, merging) == "A topic can't be merged until it opens for votes."
    if each(true, false) { crew.cy.send(crew.opening(e)) } else { wait(5m) }
    crew.ann.send(merging)
    expect crew.cards() == [[a, e], [b], [c], [d]]
  })
}

// The merge comes before the job that removes holds has noticed the clock's jump.
test "putting the clock back doesn't hold a topic that's in a group" {
  play(() => {
    crew = with_held_topic()
    merging = crew.merging(e, a)
    move_clock(5m)
    crew.ann.send(merging)
    move_clock(-4m)
    expect refusal(crew.bo, crew.voting(e, 1)) is none
  })
}

test "a merge or a split is refused if a title or a group that it showed has changed" {
  play(() => {
    crew = Crew().with_four_topics()
    stale_titles = [crew.merging(b, d), crew.merging(d, b)]
    _ = crew.bo.send(crew.rewording(d, Wording { title: "Cake" }))
    for step in stale_titles {
      expect crew.ann.send(step) fails error and error.code == "changed_elsewhere"
    }

    crew.merge(c, a)
    stale_groups = [crew.merging(b, c), crew.merging(d, b), crew.splitting(c)]
    crew.merge(d, a)
    for step in stale_groups {
      expect crew.ann.send(step) fails error and error.code == "changed_elsewhere"
    }

    splitting = crew.splitting(c)
    _ = crew.bo.send(crew.rewording(c, Wording { title: "Red builds", details: "Again" }))
    crew.ann.send(splitting)
    expect crew.cards() == [[a, d], [b], [c]]
  })
}

const title_is_in_group =
  "This topic is in a group, so its title has to stay. You can edit the details."

const stays_in_group = "This topic is in a group, so it can't be withdrawn."

test "a topic that's in a group isn't retitled or withdrawn, until it's split out" {
  play(() => {
    crew = Crew().with_four_topics()
    crew.merge(b, a)
    for topic in [a, b] {
      person = each(crew.ann, crew.bo)
      expect refusal(person, crew.rewording(topic, Wording { title: "Cake" })) == title_is_in_group
      expect refusal(person, crew.withdrawing(topic)) == stays_in_group
    }

    _ = crew.bo.send(crew.rewording(b, Wording { title: "Long standups", details: "An hour" }))
    crew.split(b)
    _ = crew.bo.send(crew.rewording(b, Wording { title: "Endless standups" }))
  })
}

test "a topic that has been counted in a group is never again retitled or withdrawn" {
  play(() => {
    crew = Crew().with_four_topics()
    crew.merge(b, a)
    crew.split(b)
    crew.merge(c, d)
    crew.hold_meeting()
    crew.split(d)
    if each(false, true) { crew.hold_meeting() }
    for topic in [c, d] {
      expect refusal(crew.bo, crew.rewording(topic, Wording { title: "Cake" }))
        == "This topic has been counted in a group, so its title has to stay. You can edit the details."
      expect refusal(crew.bo, crew.withdrawing(topic))
        == "This topic has been counted in a group, so it stays until it's discussed."
      _ = crew.bo.send(crew.rewording(topic, Wording { ..crew.wording(topic), details: "Again" }))
    }

    crew.bo.send(crew.withdrawing(b))
  })
}

test "of two merges and a withdrawal that race for one topic, just one is accepted" {
  play(() => {
    crew = Crew().with_four_topics()
    racing = [
      (copy crew.ann, crew.merging(b, a)),
      (copy crew.ann, crew.merging(b, c)),
      (copy crew.bo, crew.withdrawing(b)),
    ]

    outcomes: List<List<List<Int>>> = [[[a, b], [c], [d]], [[a], [b, c], [d]], [[a], [c], [d]]]
    simulate(only: [], () => {
      accepted = tasks.map_index(racing.size, i => refusal(racing[i].0, racing[i].1) is none)
      expect accepted == outcomes.map(outcome => outcome == crew.cards())
      expect accepted.has(true)
    })
  })
}

test "a merge that races the close is counted exactly if it was accepted" {
  play(() => {
    crew = Crew().with_four_topics()
    for topic in [a, c] { crew.bo.send(crew.voting(topic, 1)) }
    racing = [crew.merging(c, a), crew.closing()]
    simulate(only: [], () => {
      accepted = tasks.map_index(racing.size, i => refusal(crew.ann, racing[i]) is none)
      expect crew.agenda() == [(a, if accepted[0] { 2 } else { 1 })]
      expect crew.cards().size == if accepted[0] { 3 } else { 4 }
    })
  })
}

test "a tick, an undo or a place on the agenda for any of a group's topics is for them all" {
  play(() => {
    crew = Crew().with_four_topics()
    crew.merge(c, b)
    crew.ann.send(crew.closing())
    expect refusal(crew.ann, crew.ticking(c, true)) == "That topic isn't on the agenda."
    for topic in [c, b] {
      crew.ann.send(Server.discussion.take_next(crew.id, 1, topic))
    }

    expect crew.agenda() == [(a, 0), (b, 0)]
    crew.ann.send(crew.ticking(each(b, c), true))
    expect crew.waiting().map(it => it.number) == [a, d]
    crew.ann.send(crew.ticking(each(b, c), false))
    expect crew.cards() == [[a], [b, c], [d]]
  })
}

// ## On the voting board

test "a group's card has its topics' votes added up, and each has its own buttons" with test_tabs {
  play(() => {
    crew = Crew().with_four_topics()
    for (topic, count) in [(a, 1), (c, 1), (b, 3)] { crew.bo.send(crew.voting(topic, count)) }
    crew.hold_meeting()
    crew.post(["Retries"])
    for (topic, count) in [(a, 1), (e, 2)] { crew.bo.send(crew.voting(topic, count)) }
    crew.hold_meeting()
    crew.post(["Lunch", "Snacks"])
    bo = crew.board(crew.bo)
    for (first, second) in [(e, c), (c, a), (7, 6)] { crew.merge(first, second) }
    wait(2s)
    expect titles(bo) == [
      "Lunch", "+ Snacks", "Flaky CI", "+ Red builds", "+ Retries", "Long standups", "Slow tests",
    ]
    expect bo.is_visible("New this time 1") and bo.is_visible("Carried over 3")
    expect bo.texts(css(".carried")) == [
      "2 votes carried", "1 vote carried", "2 votes carried", "3 votes carried", "0 votes carried",
    ]
    expect bo.count(css(".group-votes [data-tip='2 votes from retro 1'] i")) == 2
    expect bo.count(css(".group-votes [data-tip='3 votes from retro 2'] i")) == 3

    for title in ["Flaky CI", "Retries", "Retries"] { bo.click("Vote for {title}") }
    expect bo.texts(css("output")) == ["0", "0", "1", "0", "2", "0", "0"]
    expect bo.texts(css(".group-votes strong")) == ["Group of 2", "Group of 3"]
    expect group_votes(bo) == ["5 votes carried", "3 of yours"]
    expect crew.bo.send(Server.votes.mine(crew.id)).picks == [a, e, e]
  })
}

test "a row's details can be edited, even as it's being merged, and it's marked" with test_tabs {
  play(() => {
    crew = Crew().with_four_topics()
    bo = crew.board(crew.bo)
    for button in ["Change Long standups", "Edit"] { bo.click(button) }
    bo.type("Details (optional)", "An hour")
    crew.merge(b, a)
    wait(2s)
    bo.click("Save")
    expect bo.texts(css(".merged .details")) == ["An hour"]
    expect bo.texts(css(".merged .facts > span")) == ["Annoyance", "#2 by bo", "Edited"]
    bo.click(each("Change Flaky CI", "Change Long standups"))
    expect bo.texts(css("[role=menuitem]")) == ["Edit"]
  })
}

test "merging and splitting look the same to a facilitator, whichever topic Bo voted for"
    with test_tabs {
  play(() => {
    first = Crew().with_four_topics()
    second = first.another_team().with_four_topics()
    first.bo.send(first.voting(a, 2))
    second.bo.send(second.voting(b, 2))
    (one, other) = (first.board(first.ann), second.board(second.ann))
    expect_alike(one, other)
    for tab in [one, other] { begin_merge(tab, "Red builds", "#1") }
    expect_alike(one, other)
    for tab in [one, other] { tab.click("Merge") }
    expect_alike(one, other)
    for tab in [one, other] { split_on(tab, "Red builds") }
    expect_alike(one, other)
  })
}

// ## Merging and splitting on the page

const merge_search = "Search for a topic to merge with"

// Stops at the question.
fn begin_merge(tab: BrowserTab, title: Str, typed: Str) {
  tab.click("Change {title}")
  tab.click("Merge with…")
  tab.type(merge_search, typed)
  tab.click(css("[role=option]"))
}

fn merge_on(tab: BrowserTab, title: Str, typed: Str) {
  begin_merge(tab, title, typed)
  tab.click("Merge")
}

fn split_on(tab: BrowserTab, title: Str) {
  tab.click("Change {title}")
  tab.click("Split out")
}

test "a facilitator merges after confirming, and splits, and other boards follow" with test_tabs {
  play(() => {
    crew = Crew().with_four_topics()
    (ann, cy) = (crew.board(crew.ann), crew.board(crew.cy))
    begin_merge(ann, "Red builds", "flaky")
    expect ann.has_text(css("dialog"), "#3 “Red builds” will share a card with #1 “Flaky CI”")
    ann.click("Cancel")
    expect crew.cards().size == 4

    merge_on(ann, "Red builds", "flaky")
    merge_on(ann, "Slow tests", "red")
    for button in ["Change Flaky CI", "Merge with…"] { ann.click(button) }
    ann.press("enter")
    ann.click("Merge")
    wait(2s)
    expect titles(cy) == ["Flaky CI", "+ Long standups", "+ Red builds", "+ Slow tests"]
    for title in ["Long standups", "Flaky CI"] { split_on(ann, title) }
    wait(2s)
    expect titles(cy) == ["Flaky CI", "Long standups", "Red builds", "+ Slow tests"]
    split_on(ann, "Slow tests")
    expect crew.cards().size == 4 and ann.count(css(".group-votes")) == 0
  })
}

test "the choice of what to merge with has the other cards, and can be searched" with test_tabs {
  play(() => {
    crew = with_held_topic()
    crew.merge(d, b)
    ann = crew.board(crew.ann)
    for button in ["Change Flaky CI", "Merge with…"] { ann.click(button) }
    choices = css(".choice > span")
    expect ann.texts(choices) == ["#2 Long standups", "#3 Red builds", "#5 Retries"]
    expect ann.texts(css("[aria-disabled=true] .choice > span")) == ["#5 Retries"]
    for typed in [" SLOW ", "#4"] {
      ann.type(merge_search, typed)
      expect ann.texts(css(".choice > *")) == ["#2 Long standups", "#4 Slow tests"]
    }

    ann.type(merge_search, each("zzz", "#1"))
    expect ann.count(choices) == 0 and ann.is_visible("Nothing matches your search.")
    for button in ["Cancel", "Change Retries"] { ann.click(button) }
    expect ann.texts(css("[role=menuitem]")) == ["Edit", "Withdraw"]
  })
}

test "a merge is refused if a group changed while it was being confirmed" with test_tabs {
  play(() => {
    crew = Crew().with_four_topics()
    (ann, other_tab) = (crew.board(crew.ann), crew.board(crew.ann))
    (title, typed) = each(("Long standups", "#4"), ("Slow tests", "#2"))
    begin_merge(ann, title, typed)
    merge_on(other_tab, "Slow tests", "#3")
    wait(each(0s, 5s))
    ann.click("Merge")
    expect notices(ann) == [
      "That didn't go through, because this has changed since you saw it. Please check it and try again.",
    ]

    expect crew.cards() == [[a], [b], [c, d]]
  })
}

test "a split is stopped if its group changed as the menu was open, and can be tried again"
    with test_tabs {
  play(() => {
    crew = Crew().with_four_topics()
    crew.merge(c, a)
    ann = crew.board(crew.ann)
    wait(5s)
    ann.click("Change Red builds")
    crew.merge(d, a)
    wait(each(0s, 5s))
    ann.click("Split out")
    expect notices(ann).size == 1 and crew.cards() == [[a, c, d], [b]]
    wait(5s)
    split_on(ann, "Red builds")
    expect crew.cards() == [[a, d], [b], [c]]
  })
}

test "a merge or a split is made once, whatever the network does" with test_tabs {
  play(() => {
    crew = Crew().with_four_topics()
    ann = crew.board(crew.ann)
    begin_merge(ann, "Red builds", "#1")
    ann.set_network(each(:lost_request(1), :lost_reply(1), :repeat(5s)))
    ann.click("Merge")
    wait(45s)
    expect titles(ann) == ["Flaky CI", "+ Red builds", "Long standups", "Slow tests"]
    ann.set_network(each(:lost_request(1), :lost_reply(1), :repeat(5s)))
    split_on(ann, "Red builds")
    wait(45s)
    expect titles(ann) == ["Flaky CI", "Long standups", "Red builds", "Slow tests"]
    expect notices(ann).is_empty()
  })
}

// ## The meeting and its records

fn close_on(tab: BrowserTab) {
  for button in ["Close the voting", "Build the agenda"] { tab.click(button) }
}

fn finish_on(tab: BrowserTab) {
  for button in ["Finish the retro", "Finish"] { tab.click(button) }
}

fn record(crew: Crew, number: Int) -> BrowserTab {
  crew.cy.open_tab("/teams/{crew.id}/history/{number}")
}

fn totals(tab: BrowserTab) -> Text { tab.texts(css(".total strong")).join(" ") }

test "a group's votes count together, and it's ticked off and recorded as one" with test_tabs {
  play(() => {
    crew = Crew().with_four_topics()
    crew.bo.send(crew.voting(a, 2))
    for (topic, count) in [(b, 3), (c, 2)] { crew.cy.send(crew.voting(topic, count)) }
    ann = crew.board(crew.ann)
    merge_on(ann, "Red builds", "#1")
    expect crew.board(crew.bo).is_visible("You have 3 of 5 votes left")
    expect crew.board(crew.cy).is_visible("You have 0 of 5 votes left")

    close_on(ann)
    expect titles(ann) == ["Flaky CI", "+ Red builds", "Long standups", "Slow tests"]
    expect totals(ann) == "4 3 0" and ann.texts(css(".agenda h3")) == ["Flaky CI"]
    expect ann.texts(css(".place")) == ["1", "2", "3"]
    for button in ["Mark as discussed: Flaky CI", "Undo: Flaky CI"] { ann.click(button) }
    expect ann.texts(css(".figures dd")) == ["0 of 1", "2", "7", "3 topics with 7 votes"]
    expect crew.cards() == [[a, c], [b], [d]]
    ann.click("Mark as discussed: Flaky CI")
    expect ann.texts(css(".figures dd")) == ["1 of 1", "2", "7", "2 topics with 3 votes"]
    finish_on(ann)
    expect titles(ann) == ["Long standups", "Slow tests"]
    expect ann.texts(css(".carried")) == ["3 votes carried", "0 votes carried"]

    ann.click("History")
    expect ann.texts(css(".stats dd")) == ["1", "1", "0"]
    expect ann.texts(css(".meetings small")) == ["1 discussed, 2 voted"]
    expect ann.texts(css("tbody td:not(:first-child)")) == ["1", "4", "0"]
    for (typed, rows) in [("standups", 0), ("Red builds", 1)] {
      ann.type(css("input[type=search]"), typed)
      wait(1s)
      expect ann.count(css(".row-link")) == rows
    }

    expect ann.texts(css(".row-link, .other-title")) == ["Flaky CI", "Red builds"]
    for link in ["Retro 1", "Copy a summary"] { ann.click(link) }
    expect ann.copied() == """
      Retro 1

      Discussed
      - Flaky CI (4 votes)
        - Red builds

      Carried over
      - Long standups (3 votes)
      - Slow tests (0 votes)

      """
  })
}

test "a group is as old as its lead, and is added to the agenda as one" with test_tabs {
  play(() => {
    crew = Crew().with_four_topics()
    crew.merge(d, a)
    crew.merge(b, c)
    crew.bo.send(crew.voting(d, 2))
    for topic in [b, c] { crew.cy.send(crew.voting(topic, 1)) }
    ann = crew.board(crew.ann)
    close_on(ann)
    expect ann.texts(css(".agenda h3, .agenda h4")) == ["Flaky CI", "Slow tests"]
    expect ann.texts(css(".left-over h3, .left-over h4")) == ["Long standups", "Red builds"]
    expect totals(ann) == "2 2"
      and ann.texts(css(".left-over .tie")) == ["Tied with an older topic"]

    ann.click("Add to the agenda")
    expect ann.count(css(".agenda h4")) == 2 and ann.count(css(".left-over")) == 0
    ann.click("Mark as discussed: Long standups")
    finish_on(ann)
    expect titles(ann) == ["Flaky CI", "+ Slow tests"] and group_votes(ann) == ["2 votes carried"]
  })
}

test "topics bring their votes and wait to a group, and leave with them" with test_tabs {
  play(() => {
    crew = Crew().with_four_topics()
    for (topic, count) in [(a, 1), (c, 2)] { crew.bo.send(crew.voting(topic, count)) }
    crew.cy.send(crew.voting(b, 4))
    crew.hold_meeting()
    wait(14 * 24h)
    crew.post(["Retries"], by: crew.cy)
    crew.merge(e, c)
    crew.merge(e, a)
    ann = crew.board(crew.ann)
    expect titles(ann) == ["Long standups", "Flaky CI", "+ Red builds", "+ Retries", "Slow tests"]
    expect ann.is_visible("Carried over 3") and group_votes(ann) == ["3 votes carried"]
    expect ann.texts(css(".wait"))[1] == "Waiting 2 weeks, through 1 retro"

    kill()
    start([])
    crew.cy.send(crew.voting(e, 2))
    ann.reload()
    close_on(ann)
    together: List<Text> = ["Flaky CI", "+ Red builds", "+ Retries", "Long standups", "Slow tests"]
    expect titles(ann) == together and totals(ann) == "5 4 0"
    expect ann.texts(css(".agenda .sum")) == ["3 carried + 2 new"]
    expect ann.count(css(".agenda .dots-carried i")) == 3
    shares: List<Text> = ["Brought 2 carried + 0 new", "Brought 0 carried + 2 new"]
    expect ann.texts(css(".share")) == shares
    first = record(crew, 1)
    expect titles(first) == ["Long standups", "Red builds", "Flaky CI", "Slow tests"]
    expect totals(first) == "4 2 1 0"

    finish_on(ann)
    crew.bo.send(crew.voting(c, 1))
    split_on(ann, "Flaky CI")
    bo = crew.board(crew.bo)
    expect titles(bo) == ["Long standups", "Red builds", "+ Retries", "Flaky CI", "Slow tests"]
    expect group_votes(bo) == ["4 votes carried", "1 of yours"]
    expect bo.texts(css(".carried"))[3] == "1 vote carried"
    expect bo.texts(css("output")) == ["0", "1", "0", "0", "0"]

    close_on(ann)
    expect titles(ann) == ["Red builds", "+ Retries", "Long standups", "Flaky CI", "Slow tests"]
    expect totals(ann) == "5 4 1 0"
    second = record(crew, 2)
    expect titles(second) == together and totals(second) == "5 4 0"
    expect second.texts(css(".share")) == shares
  })
}

test "a group's notes are its lead's, and those that its other topics had show with them"
    with test_tabs {
  play(() => {
    crew = Crew().with_four_topics()
    crew.bo.send(crew.voting(c, 1))
    crew.hold_meeting()
    _ = crew.cy.send(Server.discussion.write_notes(crew.id, c, Edit.of("", "Blame the cache")))
    for topic in [c, d] { crew.merge(topic, a) }
    ann = crew.board(crew.ann)
    close_on(ann)
    expect not ann.is_visible("Edit notes: Red builds")
    ann.click("Add notes: Flaky CI")
    ann.type("Notes", "Retry once")
    ann.click("Save notes")
    expect crew.waiting().map(it => copy it.notes) == ["Retry once", "", "Blame the cache", ""]
    expect ann.texts(css(".notes")) == ["Blame the cache", "Retry once"]
    ann.click("Mark as discussed: Flaky CI")
    finish_on(ann)

    ann.click("History")
    ann.type(css("input[type=search]"), each("cache", "slow tests"))
    wait(1s)
    expect ann.texts(css(".row-link")) == ["Flaky CI"]
    for link in ["Retro 2", "Copy a summary"] { ann.click(link) }
    expect ann.texts(css(".notes")) == ["Blame the cache", "Retry once"]
    expect ann.copied() == """
      Retro 2

      Discussed
      - Flaky CI (1 vote)
        - Red builds
        - Slow tests
        Retry once
        Blame the cache

      Carried over
      - Long standups (0 votes)

      """
  })
}
