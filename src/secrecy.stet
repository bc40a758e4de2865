// Proofs that the board doesn't give away how anyone else has voted, whose name is left off a
// topic, or anything to an outsider. Most make a call, swap the secret for another, make the call
// again, and get the same answer. Nothing calls them.
import calls { Edit, Seen }
import server/backend { Now, User }
import ./access { Member }
import ./action_items
import ./groups { Heading }
import ./history
import ./meetings
import ./model/meeting { Ballot, Plan, VoteCount }
import ./model/topic { Topic, Wording }
import ./results
import ./state { Ballots, State }
import ./teammates
import ./teams
import ./topics
import ./votes

// A refusal could give a secret away too.
type Answer<T, E> = replied(T) | refused(E)

fn answer<T, E>(ask: fn() -> T fails E) -> Answer<T, E> {
  :replied(ask() catch refusal { return :refused(refusal) })
}

// allow(lost-edit): both calls are dry runs
fn answers_alike<T, E>(
  db: State,
  ballots: Ballots,
  call: fn(edit State) -> T fails E,
) -> ProofOnly<Bool> {
  var real = copy db, swapped = copy db
  swapped.set_ballots(copy ballots)
  real_answer = answer(() => call(edit real))
  swapped_answer = answer(() => call(edit swapped))
  proof_only(identical(real_answer, swapped_answer))
}

// ## Calls that don't depend on the ballots at all

pub fn topics_keep_secret(db: State, ballots: Ballots, user: User, team_id: Text) -> ProofOnly<Bool>
    fails nothing {
  claim result

  answers_alike(db, ballots, world => topics.waiting(user, world, team_id))
}

pub fn results_keep_secret(
  db: State,
  ballots: Ballots,
  user: User,
  team_id: Text,
) -> ProofOnly<Bool> fails nothing {
  claim result

  answers_alike(db, ballots, world => results.current(user, world, team_id))
}

pub fn records_keep_secret(
  db: State,
  ballots: Ballots,
  user: User,
  team_id: Text,
  number: Int,
) -> ProofOnly<Bool> fails nothing {
  claim result

  answers_alike(db, ballots, world => results.of_meeting(user, world, team_id, number))
}

pub fn history_keeps_secret(
  db: State,
  ballots: Ballots,
  user: User,
  team_id: Text,
) -> ProofOnly<Bool> fails nothing {
  claim result

  answers_alike(db, ballots, world => history.of_team(user, world, team_id))
}

pub fn opening_keeps_secret(
  db: State,
  ballots: Ballots,
  user: User,
  team_id: Text,
  number: Int,
  seen: Seen<Wording>,
) -> ProofOnly<Bool> fails nothing {
  claim result

  answers_alike(
    db,
    ballots,
    world => topics.open_for_votes(user, edit world, team_id, number, seen),
  )
}

pub fn merging_keeps_secret(
  db: State,
  ballots: Ballots,
  user: User,
  now: Now,
  team_id: Text,
  meeting: Int,
  first: Int,
  second: Int,
  first_seen: Seen<List<Heading>>,
  second_seen: Seen<List<Heading>>,
) -> ProofOnly<Bool> fails nothing {
  claim result

  answers_alike(db, ballots, world => {
    groups.merge(user, now, edit world, team_id, meeting, first, second, first_seen, second_seen)
  })
}

pub fn splitting_keeps_secret(
  db: State,
  ballots: Ballots,
  user: User,
  team_id: Text,
  meeting: Int,
  topic: Int,
  seen: Seen<List<Heading>>,
) -> ProofOnly<Bool> fails nothing {
  claim result

  answers_alike(db, ballots, world => groups.split(user, edit world, team_id, meeting, topic, seen))
}

// ## Calls that depend only on the caller's own ballot

spec fn has_same_own_ballots(db: State, ballots: Ballots, user: User, team_id: Str) -> Bool {
  every meeting: Int {
    identical(
      ballots.row((team_id, meeting, user.id)),
      db.ballots().row((team_id, meeting, user.id)),
    )
  }
}

pub fn own_votes_keep_secret(
  db: State,
  ballots: Ballots,
  user: User,
  team_id: Text,
) -> ProofOnly<Bool> fails nothing {
  proved require has_same_own_ballots(db, ballots, user, team_id)
  claim result

  answers_alike(db, ballots, world => votes.mine(user, world, team_id))
}

pub fn voting_keeps_secret(
  db: State,
  ballots: Ballots,
  user: User,
  now: Now,
  team_id: Text,
  meeting: Int,
  topic: Int,
  title: Seen<Text>,
  count: VoteCount,
) -> ProofOnly<Bool> fails nothing {
  proved require has_same_own_ballots(db, ballots, user, team_id)
  claim result

  answers_alike(
    db,
    ballots,
    world => votes.place(user, now, edit world, team_id, meeting, topic, title, count),
  )
}

// ## Calls that depend only on how many have voted, and not on who they are

spec fn has_same_turnout(db: State, ballots: Ballots, team_id: Str) -> Bool {
  every meeting: Int {
    ballots.count_under((team_id, meeting)) == db.ballots().count_under((team_id, meeting))
  }
}

pub fn turnout_keeps_secret(
  db: State,
  ballots: Ballots,
  user: User,
  team_id: Text,
) -> ProofOnly<Bool> fails nothing {
  proved require has_same_turnout(db, ballots, team_id)
  claim result

  answers_alike(db, ballots, world => votes.turnout(user, world, team_id))
}

pub fn rewording_keeps_secret(
  db: State,
  ballots: Ballots,
  user: User,
  now: Now,
  team_id: Text,
  number: Int,
  change: Edit<Wording>,
) -> ProofOnly<Bool> fails nothing {
  proved require has_same_turnout(db, ballots, team_id)
  claim result

  answers_alike(db, ballots, world => topics.reword(user, now, edit world, team_id, number, change))
}

pub fn withdrawing_keeps_secret(
  db: State,
  ballots: Ballots,
  user: User,
  now: Now,
  team_id: Text,
  number: Int,
  seen: Seen<Wording>,
) -> ProofOnly<Bool> fails nothing {
  proved require has_same_turnout(db, ballots, team_id)
  claim result

  answers_alike(db, ballots, world => topics.withdraw(user, now, edit world, team_id, number, seen))
}

pub fn planning_keeps_secret(
  db: State,
  ballots: Ballots,
  user: User,
  team_id: Text,
  number: Int,
  change: Edit<Plan>,
) -> ProofOnly<Bool> fails nothing {
  proved require has_same_turnout(db, ballots, team_id)
  claim result

  answers_alike(db, ballots, world => meetings.set_plan(user, edit world, team_id, number, change))
}

// ## A name that's left off

pub fn shown_topic_keeps_secret(
  db: State,
  caller: Member,
  number: Int,
  saved: Topic,
  author_id: Text,
  editor_id: Text?,
) -> ProofOnly<Bool> fails nothing {
  proved require saved.hides_author and caller.id != saved.author_id and caller.id != author_id
  claim result

  real = topics.as_shown(db, caller, number, saved)
  swapped = topics.as_shown(db, caller, number, Topic { ..saved, author_id, editor_id })
  proof_only(identical(real, swapped))
}

// ## Outsiders

// That includes an applicant, a former member and an admin. List each new query about a team here.
pub fn outsiders_are_refused(db: State, user: User, team_id: Text, meeting: Int) -> Bool
    fails nothing {
  spec role = db.memberships.row((team_id, user.id))?.role
  proved require role != :member and role != :facilitator
  claim result

  answer(() => action_items.list(user, db, team_id)) is :refused(_)
    and answer(() => history.of_team(user, db, team_id)) is :refused(_)
    and answer(() => meetings.current(user, db, team_id)) is :refused(_)
    and answer(() => results.current(user, db, team_id)) is :refused(_)
    and answer(() => results.of_meeting(user, db, team_id, meeting)) is :refused(_)
    and answer(() => teammates.list(user, db, team_id)) is :refused(_)
    and answer(() => teams.one(user, db, team_id)) is :refused(_)
    and answer(() => topics.waiting(user, db, team_id)) is :refused(_)
    and answer(() => votes.mine(user, db, team_id)) is :refused(_)
    and answer(() => votes.turnout(user, db, team_id)) is :refused(_)
}
