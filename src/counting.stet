// Counting a meeting's votes.
import ./ballot_box
import ./model/agenda { Standing }
import ./model/meeting { Count }
import ./model/topic { Topic }
import ./state { State }

// What each waiting topic has carried, and what this meeting's ballots add.
pub fn standings(db: State, team_id: Str, meeting: Int) -> List<Standing> {
  // The rules call this too, so only these claims would notice a mistake in it.
  claim every standing in result {
    db.topics.row((team_id, standing.topic)) is some(saved)
      and saved.discussed_in is none
      and standing.carried == saved.tallies.sum()
      and standing.added == ballot_box.votes_on(db, team_id, meeting, standing.topic)
  }

  claim every number: Int {
    if db.topics.row((team_id, number)) is some(saved) and saved.discussed_in is none {
      result.any(standing => standing.topic == number)
    }
  }

  claim result.all_distinct(standing => standing.topic)

  db.waiting_topics(team_id).map(((number, saved)) => Standing {
    topic: number,
    carried: saved.votes(),
    added: ballot_box.votes_on(db, team_id, meeting, number),
  })
}

// What gets ranked: each group as one, and each waiting topic that's alone.
pub fn contenders(db: State, team_id: Str, meeting: Int) -> List<Standing> {
  db.waiting_topics(team_id)
    .filter(((number, _)) => db.group_of(team_id, number)[0] == number)
    .map(((lead, _)) => group_standing(db, team_id, meeting, lead))
}

fn group_standing(db: State, team_id: Str, meeting: Int, lead: Int) -> Standing {
  group = db.group_of(team_id, lead)
  Standing {
    topic: lead,
    merged: group[1..],
    carried: group.sum(number => counted_votes(db, team_id, number)),
    added: group.sum(number => ballot_box.votes_on(db, team_id, meeting, number)),
  }
}

fn counted_votes(db: State, team_id: Str, topic: Int) -> Size {
  db.topics.get((team_id, topic))?.votes() else panic("a group's topics aren't withdrawn")
}

// Moves the votes from the ballots to the topics.
pub fn count_votes(edit db: State, team_id: Str, meeting: Int, now: Moment) -> Count {
  counted = standings(db, team_id, meeting)
  ranking = agenda.rank(contenders(db, team_id, meeting))
  voters = db.voter_count(team_id, meeting)
  add_tallies(edit db, team_id, counted)
  discard_ballots(edit db, team_id, meeting)
  Count { ranking, voters, closed_at: now }
}

fn add_tallies(edit db: State, team_id: Str, counted: [Standing]) {
  proved require counted.all_distinct(standing => standing.topic)
  claim db.differs_only_in_topics(old db)
  claim every standing in counted { has_gained(old db, db, team_id, standing) }
  claim only_changes(old db, db, team_id, counted)

  for done, standing in counted {
    invariant every earlier in counted[..done] { has_gained(old db, db, team_id, earlier) }
    invariant only_changes(old db, db, team_id, counted[..done])

    _ = db.topics.update((team_id, standing.topic), saved => saved.tallies.push(standing.added))
  }
}

spec fn has_gained(before: State, after: State, team_id: Str, standing: Standing) -> Bool {
  key = (team_id, standing.topic)
  was = before.topics.row(key) else return after.topics.row(key) is none
  after.topics.row(key) is some(saved)
    and identical(saved, Topic { ..was, tallies: saved.tallies })
    and saved.tallies.sum() == was.tallies.sum() + standing.added
}

spec fn only_changes(before: State, after: State, team_id: Str, counted: [Standing]) -> Bool {
  every key: (Text, Int) {
    identical(after.topics.row(key), before.topics.row(key))
      or (key.0 == team_id and counted.any(standing => standing.topic == key.1))
  }
}

// Once they're counted, nothing needs to know who cast them.
fn discard_ballots(edit db: State, team_id: Str, meeting: Int) {
  claim db.differs_only_in_ballots(old db)
  claim every key: (Text, Int, Text) {
    identical(db.ballots().row(key), (old db).ballots().row(key))
      or (key.0 == team_id and key.1 == meeting and db.ballots().row(key) is none)
  }

  claim every voter_id: Text { db.ballots().row((team_id, meeting, voter_id)) is none }
  claim db.ballots().count_under((team_id, meeting)) == 0

  for (_, _, voter_id) in db.ballots().keys_in(:under((team_id, meeting))) {
    db.remove_ballot((team_id, meeting, voter_id))
  }
}
