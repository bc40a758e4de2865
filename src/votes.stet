// Placing votes. They stay sealed until the voting closes, since a total that jumped as someone
// clicked would show who voted for what.
import calls { Seen }
import server/backend { User }
import server/private_rows { Private }
import ./access
import ./ballot_box
import ./meetings
import ./model/meeting { Ballot, VoteCount }
import ./state { State }

// `picks` has a topic's number once for each of the user's votes on it.
pub data MyVotes { picks: List<Int> }

export query mine(user: User, db: State, team_id: Text) -> MyVotes {
  caller = access.member(db, user, team_id)
  MyVotes { picks: ballot_box.own_ballot(db, caller, access.team_of(db, caller).meeting).picks }
}

// `voters` includes any who have left since. Otherwise a facilitator could learn whether someone
// had voted by removing them.
pub data Turnout { voters: Int, members: Int }

export query turnout(user: User, db: State, team_id: Text) -> Turnout {
  caller = access.member(db, user, team_id)
  voters = db.voter_count(team_id, access.team_of(db, caller).meeting)
  Turnout { voters, members: max(voters, access.member_count(db, caller)) }
}

// Sets how many of the user's votes are on a topic. `title` is the one that they were shown.
export mutation place(
  user: User,
  edit db: State,
  team_id: Text,
  meeting: Int,
  topic: Int,
  title: Seen<Text>,
  count: VoteCount,
) {
  caller = access.member(db, user, team_id)
  saved = meetings.open_for_voting(db, caller, meeting)
  title.check_unchanged(access.waiting_topic(db, caller, topic).wording.title)

  ballot = ballot_box.own_ballot(db, caller, meeting).with_votes(topic, count, saved.plan.allowance)
    else fail calls.invalid("You don't have enough votes left. Take one back first.")

  // An empty ballot isn't kept, so that it doesn't count toward the turnout.
  if ballot.picks.is_empty() {
    db.ballots.remove((team_id, meeting, user.id))
  } else {
    db.ballots.put((team_id, meeting, user.id), Private(user.id, ballot))
  }
}
