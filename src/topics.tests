import tasks
import test_tabs { BrowserTab, css }
import server/scenarios { TestClient, becomes_true, kill, move_clock, start, wait }
import ./account { joined }
import ./helpers { Crew, expect_alike, offers, only_members, refusal, sharing_switch }
import ./main { play }
import ./model/meeting { Plan }
import ./discussion

with scenarios

test "a topic has its author's name, unless they left it off" {
  play(() => {
    crew = Crew()
    crew.post(["Flaky tests"])
    crew.post(["Late standups"], is_unsigned: true)
    expect crew.waiting().map(it => copy it.author) == [some("bo"), none]
  })
}

test "a topic has its author's id only if it's signed, and only its author is told that it's theirs" {
  play(() => {
    crew = Crew()
    crew.post(["Flaky tests"])
    crew.post(["Late standups"], is_unsigned: true)
    (reader, is_bo) = each((copy crew.ann, false), (copy crew.bo, true), (copy crew.cy, false))
    shown = reader.send(Server.topics.waiting(crew.id))
    expect shown.map(it => copy it.author_id) == [some(crew.id_of("bo")), none]
    expect shown.map(it => it.is_mine) == [is_bo, is_bo]
  })
}

test "a stranger can neither read nor post topics" {
  play(() => {
    (crew, stranger) = (Crew(), joined("mal"))
    expect refusal(stranger, Server.topics.waiting(crew.id)) == only_members
    expect refusal(stranger, crew.posting("Spam")) == only_members
  })
}

test "only its author or a facilitator edits or withdraws a topic" {
  play(() => {
    crew = Crew()
    crew.post(["Flaky tests"])
    not_yours = "Only its author or a facilitator can change a topic."
    expect refusal(crew.cy, crew.rewording(1, Wording { title: "Cake" })) == not_yours
    expect refusal(crew.cy, crew.withdrawing(1)) == not_yours
    expect not crew.cy.send(Server.topics.waiting(crew.id))[0].may_edit

    out_of_date = crew.withdrawing(1)
    _ = crew.ann.send(crew.rewording(1, Wording { title: "Flaky UI tests" }))
    expect crew.bo.send(out_of_date) fails e and e.code == "changed_elsewhere"
    crew.bo.send(crew.withdrawing(1))
    expect refusal(crew.bo, out_of_date) == "That topic has been withdrawn."

    // A late vote for the old topic mustn't land on a new one.
    crew.post(["Slow builds"])
    expect crew.waiting().map(it => it.number) == [2]
  })
}

const was_on_agenda =
  "This topic has been on an agenda, so its title has to stay. You can edit the details."

test "a topic keeps its title once it has been on an agenda, even with no votes" {
  play(() => {
    (crew, other) = (Crew(), Wording { title: "Something else" })
    crew.plan(Plan { slots: 1 })
    crew.post(["A", "B", "C"])
    crew.ann.send(crew.closing())
    expect refusal(each(crew.bo, crew.ann), crew.rewording(1, other)) == was_on_agenda
    _ = crew.bo.send(crew.rewording(1, Wording { title: "A", details: "Again" }))
    _ = crew.bo.send(crew.rewording(2, Wording { title: "Left over" }))
    crew.ann.send(Server.discussion.take_next(crew.id, 1, 2))
    crew.ann.send(crew.finishing([]))

    // Topic 2 misses the next agenda.
    crew.hold_meeting()
    expect refusal(crew.bo, crew.rewording(2, other)) == was_on_agenda
    _ = crew.bo.send(crew.rewording(3, other))
  })
}

test "a topic is posted once, even if it's sent again after the server is killed" {
  play(() => {
    crew = Crew()
    bo = crew.bo.with_header("idempotency-key", "k1")
    posting = crew.posting("Flaky tests")
    _ = bo.send(posting)
    kill()
    start([])
    _ = bo.send(posting)
    expect crew.waiting().size == 1
  })
}

// ## Topics that are posted once people have started voting

const is_held = "That topic opens for votes shortly."
const titles_stay = "People have started voting, so titles have to stay. You can edit the details."

// Bo has voted for topic 1.
fn voting_begun() -> Crew {
  crew = Crew()
  crew.post(["A"])
  crew.bo.send(crew.voting(1, 1))
  crew
}

test "a late topic can be corrected or withdrawn for five minutes, even through a restart" {
  play(() => {
    crew = voting_begun()
    crew.post(["Tpyo", "Oops"], by: crew.cy)
    (typo, oops) = (2, 3)
    posted_at = crew.waiting()[1].posted_at
    wait(1m)
    expect refusal(crew.cy, crew.withdrawing(oops)) is none
    kill()
    start([])

    wait(posted_at + 299s - Clock.now())
    expect refusal(crew.bo, crew.voting(typo, 1)) == is_held
    expect refusal(crew.cy, crew.rewording(typo, Wording { title: "Typo" })) is none

    wait(posted_at + 5m - Clock.now())
    expect refusal(crew.cy, crew.rewording(typo, Wording { title: "Cake" })) == titles_stay
    expect refusal(crew.cy, crew.withdrawing(typo))
      == "People have started voting, so every topic stays for this retro."
    expect refusal(crew.bo, crew.voting(typo, 1)) is none
  })
}

test "a hold ends when its author opens the topic for votes, or when the voting closes" {
  play(() => {
    crew = Crew()
    (a, b, c, for_next_time) = (1, 2, 3, 4)
    crew.post(["A"], by: crew.cy)
    crew.bo.send(crew.voting(a, 1))
    crew.post(["B", "C"], by: crew.cy)
    expect refusal(crew.bo, crew.opening(b))
      == "Only its author or a facilitator can change a topic."
    crew.cy.send(crew.opening(b))
    crew.bo.send(crew.voting(b, 2))
    wait(1m)
    crew.ann.send(crew.closing())
    expect crew.agenda() == [(b, 2), (a, 1), (c, 0)]

    retitling = crew.rewording(c, Wording { title: "Cake" })
    crew.post(["D"], by: crew.cy)
    expect refusal(crew.cy, retitling) == was_on_agenda
    crew.ann.send(crew.finishing([]))
    expect refusal(crew.cy, retitling) == was_on_agenda
    for topic in [c, for_next_time] { crew.bo.send(crew.voting(topic, 1)) }
  })
}

// The vote comes before the job that removes holds has noticed the clock's jump.
test "putting the clock back doesn't bring a hold back, or show which topic was voted for" {
  play(() => {
    crew = voting_begun()
    late = ["B", "C"].map(title => crew.cy.send(crew.posting(title)))
    vote = crew.voting(late[0], 1)
    move_clock(5m)
    if each(true, false) { crew.bo.send(vote) } else { wait(3s) }
    move_clock(-4m)
    expect not crew.waiting().any(it => it.is_held)
    for topic in late {
      expect refusal(crew.cy, crew.rewording(topic, Wording { title: "Cake" })) == titles_stay
    }
  })
}

test "if a vote races a held topic's opening and withdrawal, it's never lost" {
  play(() => {
    crew = voting_begun()
    topic = crew.cy.send(crew.posting("B"))
    racing = [
      (copy crew.ann, crew.opening(topic)),
      (copy crew.bo, crew.voting(topic, 1)),
      (copy crew.cy, crew.withdrawing(topic)),
    ]

    simulate(only: [], () => {
      accepted = tasks.map_index(racing.size, i => refusal(racing[i].0, racing[i].1) is none)
      expect accepted[0] != accepted[2] and not (accepted[1] and accepted[2])
    })
  })
}

type Small = Int where 0 <= it <= 3

type Step =
  | post
  | vote(Small)
  | take_back(Small)
  | retitle(Small)
  | withdraw(Small)
  | open(Small)
  | pause(Small)
  | meet

type Steps = List<Step> where it.size <= 14

// A plain model of a topic, on which only Bo votes. It's held while it has time left.
data Sticky {
  number: Int,
  time_left: Duration = 0s,
  sealed: Int = 0,
  counted: Int = 0,
  was_chosen: Bool = false,
}

test "a topic can be corrected, or voted for, just when a plain model says so" (steps: Steps) {
  set_time_limit(3m)
  play(() => {
    crew = voting_begun()
    crew.plan(Plan { slots: 2, allowance: 20 })
    var board: List<Sticky> = [Sticky { number: 1, sealed: 1 }]
    take_step(crew, edit board, :post)
    for step in steps {
      if step is :post or not board.is_empty() { take_step(crew, edit board, step) }
      expect crew.waiting().map(it => it.is_held) == board.map(it => it.time_left > 0s)
    }
  })
}

fn take_step(crew: Crew, edit board: List<Sticky>, step: Step) {
  has_turnout = board.any(it => it.sealed > 0)
  match step {
    :post => {
      time_left = if has_turnout { 5m } else { 0s }
      board.push(Sticky { number: crew.cy.send(crew.posting("B")), time_left })
    }
    :vote(choice) | :take_back(choice) => {
      edit sticky = board[choice % board.size]
      count = if step is :vote(_) { 1 } else { 0 }
      is_open = sticky.time_left <= 0s
      expect (refusal(crew.bo, crew.voting(sticky.number, count)) is none) == is_open
      if is_open { sticky.sealed = count }
    }
    :retitle(choice) => {
      sticky = board[choice % board.size]
      wording = Wording { title: "{crew.wording(sticky.number).title}!" }
      expect (refusal(crew.ann, crew.rewording(sticky.number, wording)) is none)
        == (sticky.is_loose(has_turnout) and not sticky.was_chosen)
    }
    :withdraw(choice) => {
      index = choice % board.size
      is_loose = board[index].is_loose(has_turnout)
      expect (refusal(crew.ann, crew.withdrawing(board[index].number)) is none) == is_loose
      if is_loose { _ = board.remove(index) }
    }
    :open(choice) => {
      edit sticky = board[choice % board.size]
      crew.ann.send(crew.opening(sticky.number))
      sticky.time_left = 0s
    }
    :pause(length) => {
      wait(140s * length)
      for edit sticky in board { sticky.time_left -= 140s * length }
    }
    :meet => {
      crew.hold_meeting()
      for edit sticky in board {
        sticky = Sticky {
          ..sticky,
          time_left: 0s,
          sealed: 0,
          counted: sticky.counted + sticky.sealed,
        }
      }

      best = board.sorted_by(it => -it.counted).map(it => it.number)[..min(2, board.size)]
      for edit sticky in board {
        if best.has(sticky.number) { sticky.was_chosen = true }
      }
    }
  }
}

fn Sticky.is_loose(self, has_turnout: Bool) -> Bool {
  @counted == 0 and (@time_left > 0s or not has_turnout)
}

// ## Through the page

test "a member posts a topic, edits it and withdraws it" with test_tabs {
  play(() => {
    crew = Crew()
    (bo, cy) = (crew.board(crew.bo), crew.board(crew.cy))
    bo.click("Post a topic")
    bo.type("Topic", "x".repeat(121))
    bo.click("Post")
    expect bo.is_visible("Enter a topic of up to 120 characters.")
    bo.type("Topic", "Pair more")
    bo.type("Kind", "Idea")
    bo.click("Leave my name off")
    bo.click("Post")
    for button in ["Change Pair more", "Edit"] { bo.click(button) }
    bo.type("Details (optional)", "On Fridays")
    bo.click("Save")

    wait(2s)
    expect cy.texts(css(".topic h3")) == ["Pair more"] and cy.is_visible("On Fridays")
    expect cy.texts(css(".facts > span"))
      == ["Idea", "#1 by a teammate", "Edited", "Waiting less than a day"]
    expect not cy.is_visible("Change Pair more")
    for button in ["Change Pair more", "Withdraw", "Withdraw it"] { bo.click(button) }
    expect bo.count(css(".topic")) == 0
  })
}

test "a topic is posted once, whatever the network does" with test_tabs {
  play(() => {
    crew = Crew()
    bo = crew.board(crew.bo)
    bo.click("Post a topic")
    bo.type("Topic", "Flaky tests")
    bo.set_network(each(:lost_request(1), :lost_reply(1), :repeat(5s)))
    bo.click("Post")
    wait(45s)
    expect bo.texts(css(".byline")) == ["#1 by bo"]
  })
}

test "a topic that's being typed as the voting closes is posted for next time" with test_tabs {
  play(() => {
    crew = Crew()
    crew.post(["A"])
    bo = crew.board(crew.bo)
    bo.click("Post a topic")
    bo.type("Topic", "Flaky tests")
    crew.ann.send(crew.closing())
    wait(2s)
    bo.click("Post")
    expect bo.texts(css(".late h3")) == ["Flaky tests"] and crew.waiting()[1].first_meeting == 2
  })
}

test "everyone sees that a topic is held, and is offered the vote when that ends" with test_tabs {
  play(() => {
    crew = voting_begun()
    crew.post(["B"], by: crew.cy)
    (ann, bo, cy) = (crew.board(crew.ann), crew.board(crew.bo), crew.board(crew.cy))
    for tab in [ann, bo, cy] {
      expect tab.texts(css(".held")) == ["Opens for votes shortly"]
      expect tab.is_visible("Vote for A") and not tab.is_visible("Vote for B")
    }

    opening = "Open for votes now: B"
    expect [ann, bo, cy].map(tab => tab.is_visible(opening)) == [true, false, true]
    if each(true, false) {
      cy.click(opening)
    } else {
      wait(crew.waiting()[1].posted_at + 5m - Clock.now())
    }

    expect becomes_true(1s, () => bo.is_visible("Vote for B"))
    wait(1s)
    bo.click("Vote for B")
    expect bo.texts(css("output")) == ["1", "1"] and bo.count(css(".held")) == 0
  })
}

fn set_details(crew: Crew, editor: TestClient, topic: Int, details: Str) {
  _ = editor.send(crew.rewording(topic, Wording { ..crew.wording(topic), details }))
}

test "a changed topic says so, and if it's signed, who else changed it last" with test_tabs {
  play(() => {
    crew = Crew()
    crew.post(["A"])
    crew.post(["B"], is_unsigned: true)
    set_details(crew, each(crew.bo, crew.ann), 1, "")
    expect crew.board(crew.cy).count(css(".edited")) == 0
    set_details(crew, crew.bo, 1, "It's slow")
    expect crew.board(crew.cy).texts(css(".edited")) == ["Edited"]
    for topic in 1..=2 { set_details(crew, crew.ann, topic, "I blame Cy") }
    expect crew.board(crew.cy).texts(css(".edited")) == ["Edited by ann", "Edited"]
    set_details(crew, crew.bo, 1, "")
    expect crew.board(crew.cy).texts(css(".edited")) == ["Edited by ann", "Edited"]

    crew.ann.send(crew.giving_role("cy", :facilitator))
    _ = crew.cy.send(crew.rewording(1, Wording { title: "A", kind: :idea }))
    crew.plan(Plan { slots: 1 })
    crew.ann.send(crew.closing())
    expect crew.board(crew.bo).texts(css(".edited")) == ["Edited by cy", "Edited"]
    crew.ann.send(crew.finishing([]))
    expect crew.bo.open_tab("/teams/{crew.id}/history/1").texts(css(".edited"))
      == ["Edited by cy", "Edited"]
  })
}

test "the search box keeps the topics whose words contain the text, or that have the number"
    with test_tabs {
  play(() => {
    crew = Crew()
    crew.post(["Flaky CI", "ÉTÉ rota", "Like #1"])
    set_details(crew, crew.bo, 1, "Red twice a day")
    crew.bo.send(crew.voting(3, 2))
    bo = crew.board(crew.bo)
    searches: [(Str, Str)] = [
      (" RED ", "Flaky CI"),
      ("\u{a0}été", "ÉTÉ rota"),
      ("k", "Flaky CI, Like #1"),
      (" #1 ", "Flaky CI"),
      ("e #1", "Like #1"),
      ("#", "Like #1"),
      ("#12", ""),
      ("#99999999999999999999", ""),
      ("ete", ""),
      ("CI Red", ""),
      ("bo", ""),
      (" ", "Flaky CI, ÉTÉ rota, Like #1"),
    ]

    for (typed, titles) in searches {
      bo.type("Search the board", typed)
      expect bo.texts(css(".topic h3")).join(", ") == titles
      expect bo.is_visible("Nothing matches your search.") == titles.is_empty()
      expect bo.is_visible("You have 3 of 5 votes left")
    }
  })
}

// ## On a shared screen

test "with the switch on, an unsigned topic has no menu to show that it's yours" with test_tabs {
  play(() => {
    crew = Crew()
    crew.post(["Signed"])
    crew.post(["Unsigned"], is_unsigned: true)
    (ann, bo) = (crew.board(crew.ann), crew.board(crew.bo))
    for tab in [ann, bo] { tab.click(sharing_switch) }
    expect bo.is_visible("Change Signed") and not bo.is_visible("Change Unsigned")

    // A facilitator has a menu on every topic, so theirs tell nothing.
    expect ann.is_visible("Change Unsigned")

    for button in [sharing_switch, "Change Unsigned", "Edit"] { bo.click(button) }
    bo.type("Topic", "Mine")
    bo.click("Save")
    expect crew.wording(2).title == "Mine"
  })
}

type Happening =
  | post
  | abandon_edit
  | interrupt_edit
  | someone_votes
  | merge
  | choose_me
  | move_on
  | flip_switch
  | reload

type Happenings = List<Happening> where it.size <= 8

// A team in which the same person posts every unsigned topic, from `authors_tab`.
data Setting { crew: Crew, author: TestClient, authors_tab: BrowserTab, bos_tab: BrowserTab }

test "with the switch on, Bo's board is the same whoever posted the unsigned topics" (
  happenings: Happenings,
) with test_tabs {
  set_time_limit(3m)
  compare_boards(happenings)
}

fn compare_boards(happenings: [Happening]) {
  play(() => {
    first = Crew()
    second = first.another_team()
    for crew in [copy first, copy second] { crew.post(["Signed"]) }
    (own, other) = (first.board(first.bo), second.board(second.bo))
    settings = [
      Setting { crew: first, author: first.bo, authors_tab: own, bos_tab: own },
      Setting {
        crew: second,
        author: second.cy,
        authors_tab: second.board(second.cy),
        bos_tab: other,
      },
    ]

    for happening in [Happening.post, :flip_switch] + happenings {
      for setting in settings { setting.play_out(happening) }
      wait(1s)
      if own.is_checked(sharing_switch) {
        expect_alike(own, other)
        if own.is_visible("Posted by") { expect offers(own) == offers(other) }
      }
    }
  })
}

fn Setting.play_out(self, happening: Happening) {
  is_voting = @crew.meeting().stage is :voting
  latest = @crew.waiting().size
  match happening {
    :post => {
      @authors_tab.click(if is_voting { "Post a topic" } else { "Post for next time" })
      @authors_tab.type("Topic", "Unsigned {latest + 1}")
      for button in ["Leave my name off", "Post"] { @authors_tab.click(button) }
    }
    :abandon_edit if is_voting => {
      tab = @crew.board(@author)
      if tab.is_checked(sharing_switch) { tab.click(sharing_switch) }
      begin_edit(tab, "Unsigned {latest}")
      tab.close()
    }
    :interrupt_edit if is_voting and not @bos_tab.is_checked(sharing_switch) => {
      begin_edit(@authors_tab, "Unsigned {latest}")
      @crew.ann.send(@crew.closing())
    }
    :someone_votes if is_voting => @crew.ann.send(@crew.voting(1, 1))
    :merge => _ = refusal(@crew.ann, @crew.merging(latest, latest - 1))
    :choose_me if is_voting => {
      @bos_tab.click("Posted by")
      @bos_tab.click(css("[role=option]", showing: "Me ("))
    }
    :abandon_edit | :interrupt_edit | :someone_votes | :choose_me => {}
    :move_on => @crew.ann.send(if is_voting { @crew.closing() } else { @crew.finishing([]) })
    :flip_switch => @bos_tab.click(sharing_switch)
    :reload => @bos_tab.reload()
  }
}

fn begin_edit(tab: BrowserTab, title: Str) {
  tab.click("Change {title}")
  tab.click("Edit")
  tab.type("Details (optional)", "Second thoughts")
}

test "with the switch on, a held topic, one for next time and an unsaved edit give nobody away"
    with test_tabs {
  compare_boards([
    :someone_votes, :post, :abandon_edit, :reload, :move_on, :post, :reload, :move_on,
  ])
}

test "with the switch on, an unsigned topic that leads a group or is in one gives nobody away"
    with test_tabs {
  compare_boards([:post, :merge, :abandon_edit, :reload, :move_on, :move_on])
}

test "with the switch on, choosing Me doesn't tell which unsigned topics are yours" with test_tabs {
  compare_boards([:choose_me, :post, :merge, :flip_switch, :flip_switch, :reload, :choose_me])
}

test "turning the switch on clears a notice that quotes an unsigned topic" with test_tabs {
  compare_boards([:flip_switch, :interrupt_edit, :flip_switch])
}
