// Whole seasons of meetings against a plain model, and a count that's raced or interrupted.
import tasks
import server/scenarios { kill, start }
import ./helpers { Crew, refusal }
import ./main { play }
import ./model/meeting { Plan }

with scenarios

type Small = Int where 0 <= it <= 3
type Voter = ann | bo | cy
data Vote { voter: Voter, choice: Small, count: Small }
type Votes = List<Vote> where it.size <= 8

// `reached` is how much of the agenda the meeting gets through.
data Round { posts: Small, votes: Votes, slots: Small, reached: Small, crashes: Bool }
type Season = List<Round> where it.size <= 4

// The model is written from the brief alone. Its board is kept oldest first.
data Card { number: Int, total: Int }

const allowance = 4

test "the server agrees with a plain model" (season: Season) {
  set_time_limit(3m)
  play(() => {
    crew = Crew()
    var board = List<Card>(), posted = 0
    for round in season {
      crew.plan(Plan { slots: round.slots + 1, allowance })
      for _ in 0..=round.posts {
        crew.post(["A topic"])
        posted += 1
        board.push(Card { number: posted, total: 0 })
      }

      cast_votes(crew, edit board, round.votes)
      if round.crashes {
        kill()
        start([])
      }

      crew.ann.send(crew.closing())
      expected = pick_best(board, round.slots + 1)
      expect crew.agenda() == expected.map(card => (card.number, card.total))
      shown = crew.results().agenda + crew.results().left_over
      expect shown.map(it => Card { number: it.topic.number, total: it.total })
        == pick_best(board, board.size)
      for index, placing in shown { expect placing.place == index + 1 }

      discussed = expected[..min(round.reached, expected.size)].map(card => card.number)
      for number in discussed { crew.ann.send(crew.ticking(number, true)) }
      crew.ann.send(crew.finishing(discussed))
      board.retain(card => not discussed.has(card.number))
      expect crew.waiting().map(it => Card { number: it.number, total: it.tallies.sum() }) == board
    }
  })
}

fn cast_votes(crew: Crew, edit board: List<Card>, wanted: [Vote]) {
  people = [copy crew.ann, copy crew.bo, copy crew.cy]
  var placed = List.filled(3, List.filled(board.size, 0))
  for Vote { voter, choice, count } in wanted {
    index = choice % board.size
    edit own = placed[Int(voter)]
    fits = own.sum() - own[index] + count <= allowance
    expect (refusal(people[Int(voter)], crew.voting(board[index].number, count)) is none) == fits
    if fits {
      board[index].total += count - own[index]
      own[index] = count
    }
  }
}

fn pick_best(board: [Card], slots: Int) -> List<Card> {
  var rest: List<Card> = copy board, picked = List<Card>()
  while picked.size < slots and not rest.is_empty() {
    var best = 0
    for index, card in rest {
      if card.total > rest[best].total { best = index }
    }

    picked.push(rest.remove(best))
  }

  picked
}

test "a small annoyance with one vote a time gets its turn, despite a new crisis at each meeting" {
  play(() => {
    crew = Crew()
    crew.plan(Plan { slots: 1 })
    crew.post(["Squeaky door"])
    for (crisis, winner) in [(2, 2), (3, 3), (4, 4), (5, 1)] {
      crew.post(["Crisis"])
      crew.bo.send(crew.voting(1, 1))
      crew.cy.send(crew.voting(crisis, 4))
      crew.hold_meeting(discussed: [winner])
    }

    expect crew.waiting().map(it => it.number) == [5]
  })
}

test "a vote that races the close is counted exactly if it was accepted" {
  play(() => {
    crew = Crew()
    crew.post(["A"])
    racing = [
      (copy crew.bo, crew.voting(1, 1)),
      (copy crew.cy, crew.voting(1, 1)),
      (copy crew.ann, crew.closing()),
      (copy crew.ann, crew.closing()),
    ]

    simulate(only: [], () => {
      accepted = tasks.map_index(racing.size, i => refusal(racing[i].0, racing[i].1) is none)
      expect accepted[2] != accepted[3]
      expect crew.agenda() == [(1, accepted[..2].count(it => it))]
    })
  })
}

test "votes are counted once, even if the server crashes or its disk fails during the count" {
  play(() => {
    crew = Crew()
    crew.post(["A", "B"])
    crew.bo.send(crew.voting(2, 3))
    (ann, closing) = (crew.ann.with_header("idempotency-key", "close"), crew.closing())
    _ = simulate(() => ann.post_call(closing))
    ann.send(closing)
    expect crew.agenda() == [(2, 3), (1, 0)]
    expect crew.waiting().map(it => copy it.tallies) == [[0], [3]]
  })
}
