// Proofs that the board doesn't give away how anyone else has voted. Each asks a query, swaps
// another person's ballot for any other, asks again, and gets the same answer. Nothing calls them.
import server/backend { User }
import server/private_rows { Private }
import ./model/meeting { Ballot }
import ./state { State }
import ./topics
import ./votes

pub data Swap { team_id: Text, meeting: Int, voter_id: Text, ballot: Ballot }

fn Swap.apply(self, edit db: State, asker: User) {
  key = (copy @team_id, @meeting, copy @voter_id)
  if @voter_id != asker.id and db.ballots.has(key) {
    db.ballots.put(key, Private(@voter_id, @ballot))
  }
}

// A refusal could give a secret away too.
type Answer<T, E> = replied(T) | refused(E)

fn answer<T, E>(ask: fn() -> T fails E) -> Answer<T, E> {
  :replied(ask() catch refusal { return :refused(refusal) })
}

pub fn topics_keep_secret(edit db: State, user: User, team_id: Text, swap: Swap) -> ProofOnly<Bool>
    fails nothing {
  claim result

  before = answer(() => topics.waiting(user, db, team_id))
  swap.apply(edit db, user)
  after = answer(() => topics.waiting(user, db, team_id))
  proof_only(identical(before, after))
}

pub fn own_votes_keep_secret(
  edit db: State,
  user: User,
  team_id: Text,
  swap: Swap,
) -> ProofOnly<Bool> fails nothing {
  claim result

  before = answer(() => votes.mine(user, db, team_id))
  swap.apply(edit db, user)
  after = answer(() => votes.mine(user, db, team_id))
  proof_only(identical(before, after))
}

pub fn turnout_keeps_secret(
  edit db: State,
  user: User,
  team_id: Text,
  swap: Swap,
) -> ProofOnly<Bool> fails nothing {
  claim result

  before = answer(() => votes.turnout(user, db, team_id))
  swap.apply(edit db, user)
  after = answer(() => votes.turnout(user, db, team_id))
  proof_only(identical(before, after))
}
