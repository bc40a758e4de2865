// Whole seasons of meetings against a plain model, and a count that's raced or interrupted.
import tasks
import server/scenarios { kill, start }
import ./helpers { Crew, refusal }
import ./main { play }
import ./model/meeting { Plan }
import ./results { Placing }

with scenarios

type Small = Int where 0 <= it <= 3
type Voter = ann | bo | cy
data Vote { voter: Voter, choice: Small, count: Small }
type Votes = List<Vote> where it.size <= 8

type Choice = Int where 0 <= it <= 7
type Regrouping = merge(Choice, Choice) | split(Choice)
type Regroupings = List<Regrouping> where it.size <= 4

// `reached` is how much of the agenda the meeting gets through.
data Round {
  posts: Small,
  before_votes: Regroupings,
  votes: Votes,
  after_votes: Regroupings,
  slots: Small,
  reached: Small,
  crashes: Bool,
}

type Season = List<Round> where it.size <= 4

// The model is written from the brief and the ticket alone. Its board is kept oldest first, and
// topics that have the same color are a group.
data Card { number: Int, total: Int, color: Int }
data Pile { numbers: List<Int>, total: Int }

const allowance = 4

test "the server agrees with a plain model" (season: Season) {
  set_time_limit(3m)
  play(() => {
    crew = Crew()
    var board = List<Card>(), posted = 0, records = List<List<Pile>>()
    for round in season {
      crew.plan(Plan { slots: round.slots + 1, allowance })
      for _ in 0..=round.posts {
        crew.post(["A topic"])
        posted += 1
        board.push(Card { number: posted, total: 0, color: unused_color(board) })
      }

      for step in round.before_votes { regroup(crew, edit board, step) }
      cast_votes(crew, edit board, round.votes)
      for step in round.after_votes { regroup(crew, edit board, step) }
      if round.crashes {
        kill()
        start([])
      }

      crew.ann.send(crew.closing())
      expected = pick_best(piles(board), round.slots + 1)
      expect crew.results().agenda.map(as_pile) == expected
      shown = crew.results().agenda + crew.results().left_over
      expect shown.map(as_pile) == pick_best(piles(board), board.size)
      records.push(shown.map(as_pile))
      for index, placing in shown { expect placing.place == index + 1 }

      discussed = expected[..min(round.reached, expected.size)]
      for pile in discussed { crew.ann.send(crew.ticking(pile.numbers[0], true)) }
      crew.ann.send(crew.finishing(discussed.map(pile => pile.numbers[0])))
      board.retain(card => not discussed.any(pile => pile.numbers.has(card.number)))
      expect crew.waiting().map(it => (it.number, it.tallies.sum()))
        == board.map(card => (card.number, card.total))
      expect crew.cards() == piles(board).map(pile => copy pile.numbers)
    }

    for index, record in records {
      kept = crew.cy.send(Server.results.of_meeting(crew.id, index + 1))
      expect (kept.agenda + kept.left_over).map(as_pile) == record
    }
  })
}

fn as_pile(placing: Placing) -> Pile {
  numbers = [placing.lead.number] + placing.merged.map(it => it.number)
  Pile { numbers, total: placing.total }
}

fn unused_color(board: [Card]) -> Int { (board.map(card => card.color).max() else 0) + 1 }

fn regroup(crew: Crew, edit board: List<Card>, step: Regrouping) {
  match step {
    :merge(one, other) => {
      (first, second) = (board[one % board.size], board[other % board.size])
      expect (refusal(crew.ann, crew.merging(first.number, second.number)) is none)
        == (first.color != second.color)
      for edit card in board {
        if card.color == second.color { card.color = first.color }
      }
    }
    :split(choice) => {
      index = choice % board.size
      expect (refusal(crew.ann, crew.splitting(board[index].number)) is none)
        == (board.count(card => card.color == board[index].color) > 1)
      board[index].color = unused_color(board)
    }
  }
}

// The one with the oldest topic comes first.
fn piles(board: [Card]) -> List<Pile> {
  var by_color = Map<Int, Pile>()
  for card in board {
    edit pile = by_color.get_or_insert(card.color, Pile { numbers: [], total: 0 })
    pile.numbers.push(card.number)
    pile.total += card.total
  }

  by_color.values()
}

fn cast_votes(crew: Crew, edit board: List<Card>, wanted: [Vote]) {
  people = [copy crew.ann, copy crew.bo, copy crew.cy]
  var placed = List.filled(3, List.filled(board.size, 0))
  for Vote { voter, choice, count } in wanted {
    index = choice % board.size
    edit own = placed[Int(voter)]
    fits = own.sum() - own[index] + count <= allowance
    expect (refusal(people[Int(voter)], crew.voting(board[index].number, count)) is none) == fits
    if fits {
      board[index].total += count - own[index]
      own[index] = count
    }
  }
}

fn pick_best(board: [Pile], slots: Int) -> List<Pile> {
  var rest: List<Pile> = copy board, picked = List<Pile>()
  while picked.size < slots and not rest.is_empty() {
    var best = 0
    for index, pile in rest {
      if pile.total > rest[best].total { best = index }
    }

    picked.push(rest.remove(best))
  }

  picked
}

test "a small annoyance with one vote a time gets its turn, despite a new crisis at each meeting" {
  play(() => {
    crew = Crew()
    crew.plan(Plan { slots: 1 })
    crew.post(["Squeaky door"])
    for (crisis, winner) in [(2, 2), (3, 3), (4, 4), (5, 1)] {
      crew.post(["Crisis"])
      crew.bo.send(crew.voting(1, 1))
      crew.cy.send(crew.voting(crisis, 4))
      crew.hold_meeting(discussed: [winner])
    }

    expect crew.waiting().map(it => it.number) == [5]
  })
}

test "a vote that races the close is counted exactly if it was accepted" {
  play(() => {
    crew = Crew()
    crew.post(["A"])
    racing = [
      (copy crew.bo, crew.voting(1, 1)),
      (copy crew.cy, crew.voting(1, 1)),
      (copy crew.ann, crew.closing()),
      (copy crew.ann, crew.closing()),
    ]

    simulate(only: [], () => {
      accepted = tasks.map_index(racing.size, i => refusal(racing[i].0, racing[i].1) is none)
      expect accepted[2] != accepted[3]
      expect crew.agenda() == [(1, accepted[..2].count(it => it))]
    })
  })
}

test "votes are counted once, even if the server crashes or its disk fails during the count" {
  play(() => {
    crew = Crew()
    crew.post(["A", "B"])
    crew.bo.send(crew.voting(2, 3))
    (ann, closing) = (crew.ann.with_header("idempotency-key", "close"), crew.closing())
    _ = simulate(() => ann.post_call(closing))
    ann.send(closing)
    expect crew.agenda() == [(2, 3), (1, 0)]
    expect crew.waiting().map(it => copy it.tallies) == [[0], [3]]
  })
}
