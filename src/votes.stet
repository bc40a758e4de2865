// Placing votes. They stay sealed until the voting closes, since a total that jumped as someone
// clicked would show who voted for what.
import calls { Seen }
import server/backend { Now, User }
import server/private_rows { Private }
import ./access
import ./ballot_box
import ./holds
import ./meetings
import ./model/meeting { Ballot, VoteCount }
import ./state { State }

// `picks` has a topic's number once for each of the user's votes on it.
pub data MyVotes { picks: List<Int> }

export query mine(user: User, db: State, team_id: Text) -> MyVotes {
  claim if db.is_valid() and succeeds and db.teams.row(team_id) is some(team) {
    result.picks == ballot_box.picks_of(db, team_id, team.meeting, user.id)
  }

  caller = access.member(db, user, team_id)
  MyVotes { picks: ballot_box.own_ballot(db, caller, access.team_of(db, caller).meeting).picks }
}

// `voters` includes any who have left since. Otherwise a facilitator could learn whether someone
// had voted by removing them.
pub data Turnout { voters: Int, members: Int }

export query turnout(user: User, db: State, team_id: Text) -> Turnout {
  caller = access.member(db, user, team_id)
  voters = db.voter_count(team_id, access.team_of(db, caller).meeting)
  Turnout { voters, members: max(voters, access.member_count(db, caller)) }
}

// Sets how many of the user's votes are on a topic. `title` is the one that they were shown.
export mutation place(
  user: User,
  now: Now,
  edit db: State,
  team_id: Text,
  meeting: Int,
  topic: Int,
  title: Seen<Text>,
  count: VoteCount,
) {
  spec picks_before = ballot_box.picks_of(old db, team_id, meeting, user.id)
  spec is_allowed = (old db).is_member(team_id, user.id)
    and (old db).topics.row((team_id, topic)) is some(chosen)
    and chosen.discussed_in is none
    and chosen.wording.title == title.value
    and not ((old db).holds.row((team_id, topic)) is some(hold) and now < hold.ends_at)
    and (old db).meetings.row((team_id, meeting)) is some(open)
    and open.stage is :voting
    and picks_before.count(pick => pick != topic) + count <= open.plan.allowance

  // A server that refused or dropped every vote would keep all the rules, but not these.
  claim if (old db).is_valid() { succeeds == is_allowed }
  claim if (old db).is_valid() and succeeds {
    every number: Int {
      ballot_box.picks_of(db, team_id, meeting, user.id).count(pick => pick == number)
        == if number == topic { count } else { picks_before.count(pick => pick == number) }
    }
  }

  // A vote leaves no trace in the rows that other people can see. Which holds it removes depends
  // only on the time.
  claim db.differs_only_in_ballots_and_holds(old db)
  claim if succeeds { holds.has_lost_ended(old db, db, team_id, now) }

  caller = access.member(db, user, team_id)
  saved = meetings.open_for_voting(db, caller, meeting)
  title.check_unchanged(access.waiting_topic(db, caller, topic).wording.title)
  if holds.is_held(db, team_id, topic, now) {
    fail calls.invalid("That topic opens for votes shortly.")
  }

  // The job that does this may be late. Removing only this topic's hold would mark it as voted for.
  holds.remove_ended(edit db, team_id, now)

  ballot = ballot_box.own_ballot(db, caller, meeting).with_votes(topic, count, saved.plan.allowance)
    else fail calls.invalid("You don't have enough votes left. Take one back first.")

  spec cast = ballot

  // An empty ballot isn't kept, so that it doesn't count toward the turnout.
  if ballot.picks.is_empty() {
    db.remove_ballot((team_id, meeting, user.id))
  } else {
    db.put_ballot((team_id, meeting, user.id), Private(user.id, ballot))
  }

  prove ballot_box.picks_of(db, team_id, meeting, user.id) == cast.picks
}
