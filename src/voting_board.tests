// What the voting board shows of earlier meetings, and what it forgets at a new one.
import test_tabs { BrowserTab, css }
import server/scenarios { wait }
import ./helpers { Crew, choose_poster, chosen_poster, titles }
import ./main { play }
import ./model/meeting { Plan }

with scenarios

test "the board shows what each topic has carried, and how long it has waited" with test_tabs {
  play(() => {
    crew = Crew()
    crew.post(["A", "B", "C"])
    crew.bo.send(crew.voting(1, 2))
    crew.bo.send(crew.voting(2, 1))
    crew.hold_meeting()
    wait(48h)
    crew.post(["D"])
    crew.bo.send(crew.voting(2, 3))
    crew.bo.send(crew.voting(4, 2))
    crew.hold_meeting()
    wait(24h)
    crew.post(["E"])

    cy = crew.board(crew.cy)
    expect cy.texts(css(".topic h3")) == ["E", "B", "A", "D", "C"]
    expect cy.is_visible("Carried over 4") and cy.is_visible("New this time 1")
    expect cy.texts(css(".carried")) == [4, 2, 2, 0].map(count => "{count} votes carried")
    expect cy.count(css(".dots-carried i")) == 8
    expect cy.count(css("[data-tip='3 votes from retro 2'] i")) == 3
    longest = "Waiting 3 days, through 2 retros"
    expect cy.texts(css(".wait"))
      == ["Waiting less than a day", longest, longest, "Waiting 1 day, through 1 retro", longest]
  })
}

test "a wait is highlighted once it has lasted through three retros" with test_tabs {
  play(() => {
    crew = Crew()
    for title in ["A", "B"] {
      crew.post([title])
      crew.hold_meeting()
    }

    expect crew.board(crew.bo).count(css(".wait.long")) == 0
    crew.hold_meeting()
    bo = crew.board(crew.bo)
    expect titles(bo) == ["A", "B"]
    expect bo.texts(css(".wait"))
      == [3, 2].map(it => "Waiting less than a day, through {it} retros")
    expect bo.texts(css(".wait.long")) == ["Waiting less than a day, through 3 retros"]
  })
}

test "past 20 votes, the rest are a number and not dots, on the agenda and once they're carried"
    with test_tabs {
  play(() => {
    crew = Crew()
    crew.plan(Plan { allowance: 20 })
    crew.post(["A"])
    crew.bo.send(crew.voting(1, 20))
    crew.cy.send(crew.voting(1, 3))
    crew.ann.send(crew.closing())
    ann = crew.board(crew.ann)
    expect ann.texts(css(".total")) == ["23 votes"] and ann.is_visible("0 carried + 23 new")
    expect ann.count(css(".topic .dots i")) == 20 and ann.texts(css(".dots-fresh")) == ["+3"]

    for button in ["Finish the retro", "Finish"] { ann.click(button) }
    expect ann.texts(css(".carried")) == ["23 votes carried"]
    expect ann.count(css(".topic .dots i")) == 20 and ann.texts(css(".dots-carried")) == ["+3"]
  })
}

// ## A tab that was away

const search = "Search the board"

type Absence = in_background | offline

fn while_away(tab: BrowserTab, absence: Absence, meanwhile: fn()) {
  if absence is :offline { tab.set_network(:offline) } else { tab.hide() }
  wait(1m)
  meanwhile()
  wait(1m)
  if absence is :offline { tab.set_network(:ok) } else { tab.show() }
  wait(1m)
}

test "a tab that was away keeps its filter, unless a new voting has opened" with test_tabs {
  play(() => {
    crew = Crew()
    crew.post(["A", "B"])
    crew.post(["C"], by: crew.cy)
    ann = crew.board(crew.ann)
    choose_poster(ann, "bo (2)")
    ann.type(search, "#1")
    is_held = each(true, false)
    while_away(ann, each(Absence.all), () => if is_held { crew.hold_meeting() })
    if is_held {
      expect ann.is_visible("Retro 2")
        and chosen_poster(ann) == "Anyone"
        and ann.value(search) == ""
      expect titles(ann) == ["A", "B", "C"]
    } else {
      expect chosen_poster(ann) == "bo (2)" and ann.value(search) == "#1" and titles(ann) == ["A"]
    }
  })
}

// Something that the voting board remembers by itself.
type Leftover = nothing | plan | editor | chooser | new_topic

test "a tab that was away ends up as one that watched, whatever was chosen or open" with test_tabs {
  set_time_limit(3m)
  play(() => {
    crew = Crew().with_four_topics()
    crew.post(["Retries"], by: crew.cy)
    (away, watching) =
      (crew.board(crew.ann), crew.ann.open_tab("/teams/{crew.id}", browser: "phone"))
    buttons: List<Str> = match each(Leftover.all) {
      :nothing => []
      :plan => ["Plan"]
      :editor => ["Change Flaky CI", "Edit"]
      :chooser => ["Change Flaky CI", "Merge with…"]
      :new_topic => ["Post a topic"]
    }

    for tab in [away, watching] {
      choose_poster(tab, "bo (4)")
      tab.type(search, "flaky")
      for button in buttons { tab.click(button) }
    }

    stages = each(0..=3)
    while_away(away, each(Absence.all), () => {
      for stage in 0..stages {
        crew.ann.send(if stage % 2 == 0 { crew.closing() } else { crew.finishing([]) })
        wait(2s)
      }
    })

    expect away.screen() == watching.screen()
  })
}
