// The switch for screen sharing: how each tab keeps it, and then each thing that it hides.
import sim { always }
import test_tabs { BrowserTab, css }
import server/scenarios { TestClient, wait }
import ./account { sign_in_by_form }
import ./helpers { Crew, expect_alike, group_votes, offers, refusal, sharing_switch }
import ./main { play }
import ./model/topic { Wording }
import ./teammates

with scenarios

const unsigned = "My boss shouts"

fn with_unsigned_topic() -> Crew {
  crew = Crew()
  crew.post([unsigned], is_unsigned: true)
  crew
}

fn team_link(crew: Crew) -> Text { css(".team-card[href='/teams/{crew.id}']") }

// Follows links to the board, so that the page isn't loaded afresh. With `by_your_teams` it always
// goes that way, so that Back leads there.
fn go_to_board(tab: BrowserTab, crew: Crew, by_your_teams: Bool = false) {
  if tab.is_visible("Cancel") { tab.click("Cancel") }
  if tab.is_visible("Board") and not by_your_teams { return tab.click("Board") }
  tab.click(css("a[href='/']:is(.brand, .button)"))
  tab.click(team_link(crew))
}

// ## The switch

test "a tab that was opened with the switch on keeps it, wherever it was opened" with test_tabs {
  play(() => {
    crew = with_unsigned_topic()
    (first, team) = (crew.board(crew.bo), "/teams/{crew.id}")
    first.click(sharing_switch)
    address: Text = each("{team}/actions", "{team}/history", "{team}/members", "/", "/account")
    second = crew.bo.open_tab(address)
    first.click(sharing_switch)
    for _ in 0..3 { first.click("Vote for {unsigned}") }
    expect first.is_visible("Change {unsigned}")

    if each(false, true) { second.reload() }
    go_to_board(second, crew)
    for _ in 0..2 {
      expect second.is_checked(sharing_switch) and second.is_visible("Your votes are hidden")
      expect not second.is_visible("3 of yours") and not second.is_visible("Change {unsigned}")
      expect offers(second) == ["Anyone", "Me (0)"]
      second.reload()
    }

    expect crew.board(crew.bo).is_visible("3 of yours")
  })
}

type Place = board | actions | history | members | teams | account | invitation | nowhere

fn Place.address(self, crew: Crew) -> Text {
  match self {
    :board => "/teams/{crew.id}"
    :actions | :history | :members => "/teams/{crew.id}/{@name}"
    :teams => "/"
    :account => "/account"
    :invitation => "/join/{crew.id}"
    :nowhere => "/no-such-screen"
  }
}

type Move = flip_switch | reload | follow_links | visit(Place) | open_another_tab(Place)
type Moves = List<(u8, Move)> where it.size <= 8

test "a tab starts with the latest choice about hiding votes, and only its own switch changes that" (
  first_place: Place,
  starts_hidden: Bool,
  moves: Moves,
) with test_tabs {
  set_time_limit(3m)
  play(() => {
    crew = with_unsigned_topic()
    crew.bo.send(crew.voting(1, 2))
    var tabs: List<BrowserTab> = [crew.board(crew.bo)], hides: List<Bool> = [false], latest = false

    // The latest choice always changes after the second tab has been opened.
    var opening: List<(u8, Move)> = [(0, :open_another_tab(first_place)), (0, :flip_switch)]
    if starts_hidden { opening.insert(0, (0, :flip_switch)) }
    for (choice, move) in opening + moves {
      index = Int(choice) % tabs.size
      match move {
        :flip_switch => {
          if not tabs[index].is_visible(sharing_switch) { go_to_board(tabs[index], crew) }
          tabs[index].click(sharing_switch)
          latest = not hides[index]
          hides[index] = latest
        }
        :reload => tabs[index].reload()
        :follow_links => {
          go_to_board(tabs[index], crew)
          for link in ["Members", "Board"] { tabs[index].click(link) }
        }
        :visit(place) => tabs[index].visit(place.address(crew))
        :open_another_tab(place) => {
          tabs.push(crew.bo.open_tab(place.address(crew)))
          hides.push(latest)
        }
      }

      for i, tab in tabs {
        if tab.address() == Place.board.address(crew) { expect_hidden(tab, hides[i]) }
      }
    }

    for i, tab in tabs {
      go_to_board(tab, crew)
      expect_hidden(tab, hides[i])
    }
  })
}

fn expect_hidden(tab: BrowserTab, is_hidden: Bool) {
  expect tab.is_checked(sharing_switch) == is_hidden
  for sign in ["2 of yours", "Change {unsigned}"] { expect tab.is_visible(sign) != is_hidden }
}

test "signing out turns the switch off" with test_tabs {
  play(() => {
    crew = Crew()
    crew.post(["A"])
    bo = crew.board(crew.bo)
    for button in ["Vote for A", sharing_switch] { bo.click(button) }
    expect not bo.is_visible("1 of yours")
    bo.click("Sign out")
    sign_in_by_form(bo, "bo", "a-password")
    go_to_board(bo, crew)
    expect not bo.is_checked(sharing_switch) and bo.is_visible("1 of yours")
  })
}

// ## Your votes

test "a member can hide their own votes before sharing their screen" with test_tabs {
  play(() => {
    crew = Crew()
    crew.post(["A"])
    bo = crew.board(crew.bo)
    bo.click("Vote for A")
    bo.click(sharing_switch)
    expect bo.count(css("output, .dots i, .stepper")) == 0
  })
}

test "votes that are hidden for screen sharing stay hidden after a reload" with test_tabs {
  play(() => {
    crew = Crew()
    crew.post(["A"])
    bo = crew.board(crew.bo)
    bo.click("Vote for A")
    expect bo.is_visible("1 of yours")
    bo.click(sharing_switch)
    bo.reload()
    expect not bo.is_visible("1 of yours")
  })
}

test "a shared screen shows none of your votes on a group, or which topic is yours" with test_tabs {
  play(() => {
    first = Crew().with_four_topics()
    second = first.another_team().with_four_topics()
    for (crew, author, choice) in [
      (copy first, copy first.bo, 5),
      (copy second, copy first.cy, 2),
    ] {
      crew.post(["Retries"], by: author, is_unsigned: true)
      crew.bo.send(crew.voting(choice, 2))
      crew.merge(5, 1)
    }

    (own, other) = (first.board(first.bo), second.board(second.bo))
    expect group_votes(own) == ["2 of yours"] and own.is_visible("Change Retries")
    for tab in [own, other] { tab.click(sharing_switch) }
    expect group_votes(own).is_empty() and own.count(css("output, .dots i, .stepper")) == 0
    expect_alike(own, other)
  })
}

// ## Which unsigned topics are yours

test "with the switch on, an unsigned topic has no menu to show that it's yours" with test_tabs {
  play(() => {
    crew = Crew()
    crew.post(["Signed"])
    crew.post(["Unsigned"], is_unsigned: true)
    (ann, bo) = (crew.board(crew.ann), crew.board(crew.bo))
    for tab in [ann, bo] { tab.click(sharing_switch) }
    expect bo.is_visible("Change Signed") and not bo.is_visible("Change Unsigned")

    // A facilitator has a menu on every topic, so theirs tell nothing.
    expect ann.is_visible("Change Unsigned")

    for button in [sharing_switch, "Change Unsigned", "Edit"] { bo.click(button) }
    bo.type("Topic", "Mine")
    bo.click("Save")
    expect crew.wording(2).title == "Mine"
  })
}

type Happening =
  | post
  | abandon_edit
  | interrupt_edit
  | someone_votes
  | merge
  | choose_me
  | move_on
  | flip_switch
  | reload

type Happenings = List<Happening> where it.size <= 8

// A team in which the same person posts every unsigned topic, from `authors_tab`.
data Setting { crew: Crew, author: TestClient, authors_tab: BrowserTab, bos_tab: BrowserTab }

test "with the switch on, Bo's board is the same whoever posted the unsigned topics" (
  happenings: Happenings,
) with test_tabs {
  set_time_limit(3m)
  compare_boards(happenings)
}

fn compare_boards(happenings: [Happening]) {
  play(() => {
    first = Crew()
    second = first.another_team()
    for crew in [copy first, copy second] { crew.post(["Signed"]) }
    (own, other) = (first.board(first.bo), second.board(second.bo))
    settings = [
      Setting { crew: first, author: first.bo, authors_tab: own, bos_tab: own },
      Setting {
        crew: second,
        author: second.cy,
        authors_tab: second.board(second.cy),
        bos_tab: other,
      },
    ]

    for happening in [Happening.post, :flip_switch] + happenings {
      for setting in settings { setting.play_out(happening) }
      wait(1s)
      if own.is_checked(sharing_switch) {
        expect_alike(own, other)
        if own.is_visible("Posted by") { expect offers(own) == offers(other) }
      }
    }
  })
}

fn Setting.play_out(self, happening: Happening) {
  is_voting = @crew.meeting().stage is :voting
  latest = @crew.waiting().size
  match happening {
    :post => {
      @authors_tab.click(if is_voting { "Post a topic" } else { "Post for next time" })
      @authors_tab.type("Topic", "Unsigned {latest + 1}")
      for button in ["Leave my name off", "Post"] { @authors_tab.click(button) }
    }
    :abandon_edit if is_voting => {
      tab = @crew.board(@author)
      if tab.is_checked(sharing_switch) { tab.click(sharing_switch) }
      begin_edit(tab, "Unsigned {latest}")
      tab.close()
    }
    :interrupt_edit if is_voting and not @bos_tab.is_checked(sharing_switch) => {
      begin_edit(@authors_tab, "Unsigned {latest}")
      @crew.ann.send(@crew.closing())
    }
    :someone_votes if is_voting => @crew.ann.send(@crew.voting(1, 1))
    :merge => _ = refusal(@crew.ann, @crew.merging(latest, latest - 1))
    :choose_me if is_voting => {
      @bos_tab.click("Posted by")
      @bos_tab.click(css("[role=option]", showing: "Me ("))
    }
    :abandon_edit | :interrupt_edit | :someone_votes | :choose_me => {}
    :move_on => @crew.ann.send(if is_voting { @crew.closing() } else { @crew.finishing([]) })
    :flip_switch => @bos_tab.click(sharing_switch)
    :reload => @bos_tab.reload()
  }
}

fn begin_edit(tab: BrowserTab, title: Str) {
  tab.click("Change {title}")
  tab.click("Edit")
  tab.type("Details (optional)", "Second thoughts")
}

test "with the switch on, a held topic, one for next time and an unsaved edit give nobody away"
    with test_tabs {
  compare_boards([
    :someone_votes, :post, :abandon_edit, :reload, :move_on, :post, :reload, :move_on,
  ])
}

test "with the switch on, an unsigned topic that leads a group or is in one gives nobody away"
    with test_tabs {
  compare_boards([:post, :merge, :abandon_edit, :reload, :move_on, :move_on])
}

test "with the switch on, choosing Me doesn't tell which unsigned topics are yours" with test_tabs {
  compare_boards([:choose_me, :post, :merge, :flip_switch, :flip_switch, :reload, :choose_me])
}

// ## Notices that quote what was typed

fn shows(tab: BrowserTab, words: Str) -> Bool { tab.has_text(css("body"), words) }

// Fails if the tab has the words outside a field, at any moment of the steps or soon after.
fn never_shows(tab: BrowserTab, words: Str, steps: fn()) {
  always(
    () => not shows(tab, words),
    () => {
      steps()
      wait(2s)
    },
  )
}

test "an edit to an unsigned topic that was left by Back isn't quoted" with test_tabs {
  play(() => {
    crew = with_unsigned_topic()
    (other, bo) = (crew.another_team(), crew.bo.open_tab("/"))
    for button in [team_link(crew), "Change {unsigned}", "Edit"] { bo.click(button) }
    bo.type(each("Topic", "Details (optional)"), "{unsigned} at me")
    never_shows(bo, " at me", () => {
      bo.back()
      for target in [team_link(other), sharing_switch, "Carryover", team_link(crew)] {
        bo.click(target)
      }
    })

    expect bo.is_visible(unsigned) and crew.wording(1) == Wording { title: unsigned }
  })
}

test "a new topic that was left in a closed tab isn't quoted" with test_tabs {
  play(() => {
    crew = Crew()
    (first, early) = (crew.board(crew.bo), crew.board(crew.bo))
    first.click(sharing_switch)
    second = if each(true, false) { crew.board(crew.bo) } else { early }
    second.click("Post a topic")
    second.type("Topic", unsigned)
    if each(true, false) { second.click("Leave my name off") }
    expect second.value("Topic") == unsigned
    expect second.is_visible("Anyone who is watching your screen will see what you type.")
      == second.is_checked(sharing_switch)
    second.close()

    shared = if each(true, false) { first } else { crew.bo.open_tab("/teams/{crew.id}/actions") }
    never_shows(shared, unsigned, () => {
      for link in ["History", "Board"] { shared.click(link) }
      shared.reload()
    })

    expect shared.is_checked(sharing_switch)
  })
}

test "with the switch off, a new topic is quoted after a reload" with test_tabs {
  play(() => {
    crew = Crew()
    bo = crew.board(crew.bo)
    bo.click("Post a topic")
    bo.type("Topic", "Flaky CI")
    bo.reload()
    expect shows(bo, "You had typed: “Flaky CI”")
  })
}

const secret = "what I really think"

data Typing { is_edit: Bool, is_details: Bool }

// What can take a form away with its text unsaved.
type Upset = back | back_and_forward | reload | failed_save | retro_moves_on | removal

type Step = types(Typing, Upset) | types_in_closed_tab(Typing) | flip_switch | reopen_board
type Steps = List<Step> where it.size <= 5

test "with the switch on, nothing typed for a new or unsigned topic shows outside its form" (
  is_facilitator: Bool,
  steps: Steps,
) with test_tabs {
  set_time_limit(3m)
  watch_for_secret(is_facilitator, [Step.flip_switch] + steps + [Step.reopen_board])
}

test "no way of losing a form gets a topic quoted, before or after the switch is turned on"
    with test_tabs {
  set_time_limit(3m)
  typing = Step.types(Typing { is_edit: each(false, true), is_details: true }, each(Upset.all))
  steps = if each(true, false) { [Step.flip_switch, typing] } else { [typing, Step.flip_switch] }
  watch_for_secret(true, steps + [Step.reopen_board])
}

fn watch_for_secret(is_facilitator: Bool, steps: [Step]) {
  play(() => {
    crew = with_unsigned_topic()
    other = crew.another_team()
    if is_facilitator { crew.ann.send(crew.giving_role("bo", :facilitator)) }
    bo = crew.bo.open_tab("/")
    var is_on = false
    for step in steps {
      if step is :flip_switch {
        go_to_board(bo, other, by_your_teams: true)
        bo.click(sharing_switch)
        is_on = not is_on
      }

      if is_on {
        never_shows(bo, secret, () => take_step(crew, bo, step))
      } else {
        take_step(crew, bo, step)
      }
    }
  })
}

fn take_step(crew: Crew, bo: BrowserTab, step: Step) {
  match step {
    :types(typing, upset) => {
      go_to_board(bo, crew, by_your_teams: true)
      type_secret(bo, typing)
      lose_form(crew, bo, upset)
    }
    :types_in_closed_tab(typing) => {
      tab = crew.board(crew.bo)
      if tab.is_checked(sharing_switch) { tab.click(sharing_switch) }
      type_secret(tab, typing)
      tab.close()
    }
    :reopen_board => go_to_board(bo, crew, by_your_teams: true)
    :flip_switch => {}
  }
}

// Types a new topic if the board doesn't offer the editor.
fn type_secret(tab: BrowserTab, typing: Typing) {
  if typing.is_edit and tab.is_visible("Change {unsigned}") {
    for button in ["Change {unsigned}", "Edit"] { tab.click(button) }
  } else {
    tab.click(if tab.is_visible("Post a topic") { "Post a topic" } else { "Post for next time" })
    tab.type("Topic", "A title")
  }

  tab.type(if typing.is_details { "Details (optional)" } else { "Topic" }, secret)
}

fn lose_form(crew: Crew, tab: BrowserTab, upset: Upset) {
  match upset {
    :back => tab.back()
    :back_and_forward => {
      tab.back()
      tab.forward()
    }
    :reload => tab.reload()
    :failed_save => {
      tab.set_network(:offline)
      tab.click(css("dialog button.primary"))
      tab.back()
      wait(1m)
      tab.set_network(:ok)
    }
    :retro_moves_on => {
      is_voting = crew.meeting().stage is :voting
      crew.ann.send(if is_voting { crew.closing() } else { crew.finishing([]) })
    }
    :removal => {
      crew.ann.send(Server.teammates.remove(crew.id, crew.teammate("bo")))
      wait(2s)
      crew.let_in(crew.bo, "bo")
    }
  }

  wait(10s)
}

fn quotes(tab: BrowserTab) -> List<Text> {
  tab.screen().lines().filter_map(line => {
    Text(try (try line.cut_text("You had typed: “").1).strip_suffix("” [Dismiss]"))
  })
}

test "with the switch on, what was typed in any other form is still quoted" with test_tabs {
  play(() => {
    crew = Crew()
    crew.post(["A"])
    (buttons, fields): (List<Str>, List<Str>) = each(
      (["Change A", "Edit"], ["Topic", "Details (optional)"]),
      (["Plan"], ["Topics that will fit"]),
      (["Actions", "Add an action"], ["Action"]),
      (["Members", "Rename"], ["Team name"]),
      (["Close the voting", "Build the agenda", "Add notes: A"], ["Notes"]),
    )

    var ann = crew.board(crew.ann)
    ann.click(sharing_switch)
    for button in buttons { ann.click(button) }
    for i, field in fields { ann.type(field, "4{i}") }
    if each(true, false) {
      ann.reload()
    } else {
      address = ann.address()
      ann.close()
      ann = crew.ann.open_tab(address)
    }

    expect quotes(ann) == [if fields.size == 1 { "40" } else { "40 41" }]
  })
}

// Bo has the switch on during a meeting, and has typed two lines of notes.
fn taking_notes(crew: Crew) -> BrowserTab {
  crew.post(["A"])
  crew.ann.send(crew.closing())
  bo = crew.bo.open_tab("/")
  for button in [team_link(crew)[..], sharing_switch, "Add notes: A"] { bo.click(button) }
  bo.type("Notes", " We agreed\n\nto talk ")
  bo
}

test "quoted notes stay while they're typed in again, and no topic joins them" with test_tabs {
  play(() => {
    crew = Crew()
    bo = taking_notes(crew)
    bo.reload()
    bo.click("Add notes: A")
    bo.type("Notes", "We")
    wait(2s)
    expect quotes(bo) == ["We agreed to talk"]
    type_secret(bo, Typing { is_edit: false, is_details: true })
    never_shows(bo, secret, () => lose_form(crew, bo, each(Upset.all)))
  })
}

test "a new topic isn't quoted along with notes, even if it only repeats them" with test_tabs {
  play(() => {
    crew = Crew()
    bo = taking_notes(crew)
    if each(false, true) { bo.click("Cancel") }
    bo.click("Post for next time")
    title = each("Pay", "We agreed")
    bo.type("Topic", title)
    never_shows(bo, title, () => bo.reload())
  })
}

test "a topic whose save fails late isn't quoted over a dialog that has been opened since"
    with test_tabs {
  play(() => {
    crew = with_unsigned_topic()
    crew.post(["A"])
    ann = crew.board(crew.ann)
    is_on = each(true, false)
    if is_on { ann.click(sharing_switch) }
    type_secret(ann, Typing { is_edit: true, is_details: true })
    ann.set_network(:lost_request(100))
    ann.click("Save")
    wait(32s)
    ann.click("Cancel")
    buttons: List<Str> = each(
      ["Plan"],
      ["Post a topic"],
      ["Close the voting"],
      ["Change A", "Edit"],
      ["Change A", "Merge with…"],
    )

    for button in buttons { ann.click(button) }
    if is_on { never_shows(ann, secret, () => wait(1m)) } else { wait(1m) }
    expect shows(ann, secret) != is_on and shows(ann, "This may or may not have been saved.")
  })
}

test "turning the switch on clears a notice that quotes an unsigned topic" with test_tabs {
  compare_boards([:flip_switch, :interrupt_edit, :flip_switch])
}
