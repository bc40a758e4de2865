// How the votes become an agenda.

// A topic's result in one meeting's vote. Topics are numbered as they're posted, so the lower
// number is the older topic, even if two came in the same instant or the clock was put back.
//
// For a group, `topic` is its lead, `merged` is the rest, and the votes are those of them all.
pub data Standing { topic: Int, carried: Size, added: Size, merged: List<Int> = [] }

// The lead comes first.
pub fn Standing.topics(self) -> List<Int> { [@topic] + @merged }

pub fn Standing.covers(self, topic: Int) -> Bool { topic == @topic or @merged.has(topic) }

pub fn Standing.total(self) -> Int { @carried + @added }

// The brief's order, written apart from the code that sorts.
spec fn may_precede(first: Standing, second: Standing) -> Bool {
  lead = (first.carried + first.added) - (second.carried + second.added)
  lead > 0 or (lead == 0 and first.topic <= second.topic)
}

pub fn rank(standings: [Standing]) -> List<Standing> {
  claim is_permutation(result, standings)
  claim every j in 0..result.size {
    every i in 0..j { may_precede(result[i], result[j]) }
  }

  standings.sorted_by(standing => (-standing.total(), standing.topic))
}

// The agenda: as much of the top of a ranking as will fit.
pub fn chosen(ranking: [Standing], slots: Size) -> [Standing] {
  ranking[..min(slots, ranking.size)]
}

pub fn left_over(ranking: [Standing], slots: Size) -> [Standing] {
  ranking[min(slots, ranking.size)..]
}

// What would be unfair to the people whose topic missed the agenda.
pub proof fn nobody_is_passed_over(standings: [Standing], slots: Size) {
  spec ranking = rank(standings)
  spec taken = chosen(ranking, slots)
  spec left = left_over(ranking, slots)

  // No topic is lost or listed twice, and none waits while there's room.
  claim taken + left == ranking and is_permutation(ranking, standings)
  claim taken.size <= slots and (left.is_empty() or taken.size == slots)

  // No topic waits for one that has fewer votes, or for a newer one that has as many.
  claim every loser in left {
    every winner in taken {
      loser.total() <= winner.total()
        and not (loser.total() == winner.total() and loser.topic < winner.topic)
    }
  }
}

test "the highest totals come first, and the older topic wins a tie" {
  ranking = rank([
    Standing { topic: 10, carried: 0, added: 4 },
    Standing { topic: 1, carried: 0, added: 0 },
    Standing { topic: 9, carried: 3, added: 1 },
    Standing { topic: 11, carried: 2, added: 3 },
  ])

  expect chosen(ranking, 2).map(it => it.topic) == [11, 9]
  expect left_over(ranking, 2).map(it => it.topic) == [10, 1]
  expect chosen(ranking, 9).size == 4 and left_over(ranking, 9).is_empty()
}

expect chosen(rank([]), 3).is_empty()
