// Topics that are posted once people have started voting.
import tasks
import test_tabs { css }
import server/scenarios { becomes_true, kill, move_clock, start, wait }
import ./helpers { Crew, refusal, was_on_agenda }
import ./main { play }
import ./model/meeting { Plan }
import ./model/topic { Wording }

with scenarios

const opens_shortly = "That topic opens for votes shortly."
const titles_stay = "People have started voting, so titles have to stay. You can edit the details."

// Bo has voted for topic 1.
fn voting_begun() -> Crew {
  crew = Crew()
  crew.post(["A"])
  crew.bo.send(crew.voting(1, 1))
  crew
}

test "a late topic can be corrected or withdrawn for five minutes, even through a restart" {
  play(() => {
    crew = voting_begun()
    crew.post(["Tpyo", "Oops"], by: crew.cy)
    (typo, oops) = (2, 3)
    posted_at = crew.waiting()[1].posted_at
    wait(1m)
    expect refusal(crew.cy, crew.withdrawing(oops)) is none
    kill()
    start([])

    wait(posted_at + 299s - Clock.now())
    expect refusal(crew.bo, crew.voting(typo, 1)) == opens_shortly
    expect refusal(crew.cy, crew.rewording(typo, Wording { title: "Typo" })) is none

    wait(posted_at + 5m - Clock.now())
    expect refusal(crew.cy, crew.rewording(typo, Wording { title: "Cake" })) == titles_stay
    expect refusal(crew.cy, crew.withdrawing(typo))
      == "People have started voting, so every topic stays for this retro."
    expect refusal(crew.bo, crew.voting(typo, 1)) is none
  })
}

test "a hold ends when its author opens the topic for votes, or when the voting closes" {
  play(() => {
    crew = Crew()
    (a, b, c, for_next_time) = (1, 2, 3, 4)
    crew.post(["A"], by: crew.cy)
    crew.bo.send(crew.voting(a, 1))
    crew.post(["B", "C"], by: crew.cy)
    expect refusal(crew.bo, crew.opening(b))
      == "Only its author or a facilitator can change a topic."
    crew.cy.send(crew.opening(b))
    crew.bo.send(crew.voting(b, 2))
    wait(1m)
    crew.ann.send(crew.closing())
    expect crew.agenda() == [(b, 2), (a, 1), (c, 0)]

    retitling = crew.rewording(c, Wording { title: "Cake" })
    crew.post(["D"], by: crew.cy)
    expect refusal(crew.cy, retitling) == was_on_agenda
    crew.ann.send(crew.finishing([]))
    expect refusal(crew.cy, retitling) == was_on_agenda
    for topic in [c, for_next_time] { crew.bo.send(crew.voting(topic, 1)) }
  })
}

// The vote comes before the job that removes holds has noticed the clock's jump.
test "putting the clock back doesn't bring a hold back, or show which topic was voted for" {
  play(() => {
    crew = voting_begun()
    late = ["B", "C"].map(title => crew.cy.send(crew.posting(title)))
    vote = crew.voting(late[0], 1)
    move_clock(5m)
    if each(true, false) { crew.bo.send(vote) } else { wait(3s) }
    move_clock(-4m)
    expect not crew.waiting().any(it => it.is_held)
    for topic in late {
      expect refusal(crew.cy, crew.rewording(topic, Wording { title: "Cake" })) == titles_stay
    }
  })
}

test "if a vote races a held topic's opening and withdrawal, it's never lost" {
  play(() => {
    crew = voting_begun()
    topic = crew.cy.send(crew.posting("B"))
    racing = [
      (copy crew.ann, crew.opening(topic)),
      (copy crew.bo, crew.voting(topic, 1)),
      (copy crew.cy, crew.withdrawing(topic)),
    ]

    simulate(only: [], () => {
      accepted = tasks.map_index(racing.size, i => refusal(racing[i].0, racing[i].1) is none)
      expect accepted[0] != accepted[2] and not (accepted[1] and accepted[2])
    })
  })
}

type Small = Int where 0 <= it <= 3

type Step =
  | post
  | vote(Small)
  | take_back(Small)
  | retitle(Small)
  | withdraw(Small)
  | open(Small)
  | pause(Small)
  | meet

type Steps = List<Step> where it.size <= 14

// A plain model of a topic, on which only Bo votes. It's held while it has time left.
data Sticky {
  number: Int,
  time_left: Duration = 0s,
  sealed: Int = 0,
  counted: Int = 0,
  was_chosen: Bool = false,
}

test "a topic can be corrected, or voted for, just when a plain model says so" (steps: Steps) {
  set_time_limit(3m)
  play(() => {
    crew = voting_begun()
    crew.plan(Plan { slots: 2, allowance: 20 })
    var board: List<Sticky> = [Sticky { number: 1, sealed: 1 }]
    take_step(crew, edit board, :post)
    for step in steps {
      if step is :post or not board.is_empty() { take_step(crew, edit board, step) }
      expect crew.waiting().map(it => it.is_held) == board.map(it => it.time_left > 0s)
    }
  })
}

fn take_step(crew: Crew, edit board: List<Sticky>, step: Step) {
  has_turnout = board.any(it => it.sealed > 0)
  match step {
    :post => {
      time_left = if has_turnout { 5m } else { 0s }
      board.push(Sticky { number: crew.cy.send(crew.posting("B")), time_left })
    }
    :vote(choice) | :take_back(choice) => {
      edit sticky = board[choice % board.size]
      count = if step is :vote(_) { 1 } else { 0 }
      is_open = sticky.time_left <= 0s
      expect (refusal(crew.bo, crew.voting(sticky.number, count)) is none) == is_open
      if is_open { sticky.sealed = count }
    }
    :retitle(choice) => {
      sticky = board[choice % board.size]
      wording = Wording { title: "{crew.wording(sticky.number).title}!" }
      expect (refusal(crew.ann, crew.rewording(sticky.number, wording)) is none)
        == (sticky.is_loose(has_turnout) and not sticky.was_chosen)
    }
    :withdraw(choice) => {
      index = choice % board.size
      is_loose = board[index].is_loose(has_turnout)
      expect (refusal(crew.ann, crew.withdrawing(board[index].number)) is none) == is_loose
      if is_loose { _ = board.remove(index) }
    }
    :open(choice) => {
      edit sticky = board[choice % board.size]
      crew.ann.send(crew.opening(sticky.number))
      sticky.time_left = 0s
    }
    :pause(length) => {
      wait(140s * length)
      for edit sticky in board { sticky.time_left -= 140s * length }
    }
    :meet => {
      crew.hold_meeting()
      for edit sticky in board {
        sticky = Sticky {
          ..sticky,
          time_left: 0s,
          sealed: 0,
          counted: sticky.counted + sticky.sealed,
        }
      }

      best = board.sorted_by(it => -it.counted).map(it => it.number)[..min(2, board.size)]
      for edit sticky in board {
        if best.has(sticky.number) { sticky.was_chosen = true }
      }
    }
  }
}

fn Sticky.is_loose(self, has_turnout: Bool) -> Bool {
  @counted == 0 and (@time_left > 0s or not has_turnout)
}

// ## Through the page

test "everyone sees that a topic is held, and is offered the vote when that ends" with test_tabs {
  play(() => {
    crew = voting_begun()
    crew.post(["B"], by: crew.cy)
    (ann, bo, cy) = (crew.board(crew.ann), crew.board(crew.bo), crew.board(crew.cy))
    for tab in [ann, bo, cy] {
      expect tab.texts(css(".held")) == ["Opens for votes shortly"]
      expect tab.is_visible("Vote for A") and not tab.is_visible("Vote for B")
    }

    opening = "Open for votes now: B"
    expect [ann, bo, cy].map(tab => tab.is_visible(opening)) == [true, false, true]
    if each(true, false) {
      cy.click(opening)
    } else {
      wait(crew.waiting()[1].posted_at + 5m - Clock.now())
    }

    expect becomes_true(1s, () => bo.is_visible("Vote for B"))
    wait(1s)
    bo.click("Vote for B")
    expect bo.texts(css("output")) == ["1", "1"] and bo.count(css(".held")) == 0
  })
}
