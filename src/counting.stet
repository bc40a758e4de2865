// Counting a meeting's votes.
import ./ballot_box
import ./model/agenda { Standing }
import ./model/meeting { Count }
import ./model/topic { Topic }
import ./state { State }

// What each waiting topic has carried by itself, and what this meeting's ballots add.
pub fn standings_by_topic(db: State, team_id: Str, meeting: Int) -> List<Standing> {
  // The rules call this too, so only these claims would notice a mistake in it.
  claim every standing in result {
    db.topics.row((team_id, standing.topic)) is some(saved)
      and saved.discussed_in is none
      and standing.carried == saved.tallies.sum()
      and standing.added == ballot_box.votes_on(db, team_id, meeting, standing.topic)
  }

  claim every number: Int {
    if db.topics.row((team_id, number)) is some(saved) and saved.discussed_in is none {
      result.any(standing => standing.topic == number)
    }
  }

  claim result.all_distinct(standing => standing.topic)

  db.waiting_topics(team_id).map(((number, saved)) => Standing {
    topic: number,
    carried: saved.votes(),
    added: ballot_box.votes_on(db, team_id, meeting, number),
  })
}

// What gets ranked: each group as one, and each waiting topic that's alone.
pub fn standings_by_group(db: State, team_id: Str, meeting: Int) -> List<Standing> {
  // Each is led by its oldest topic, and has all the votes of its topics and no others.
  claim if db.has_whole_groups() {
    every standing in result { is_true_to_its_group(db, team_id, meeting, standing) }
  }

  // No vote is dropped, since each waiting topic has a place.
  claim if db.has_whole_groups() {
    every number: Int {
      result.any(standing => standing.covers(number)) == is_waiting(db, team_id, number)
    }
  }

  // Nor is any counted twice.
  claim if db.has_whole_groups() {
    every later in 0..result.size {
      every earlier in 0..later {
        every number: Int {
          not (result[earlier].covers(number) and result[later].covers(number))
        }
      }
    }
  }

  leads(db, team_id).map(lead => group_standing(db, team_id, meeting, lead))
}

// The oldest topic of each group that's waiting, and each waiting topic that's alone.
fn leads(db: State, team_id: Str) -> List<Int> {
  claim result.all_distinct(number => number)
  claim every number: Int {
    result.has(number)
      == (is_waiting(db, team_id, number) and lead_of(db, team_id, number) == number)
  }

  db.waiting_topics(team_id)
    .map(entry => entry.0)
    .filter(number => db.group_of(team_id, number)[0] == number)
}

fn group_standing(db: State, team_id: Str, meeting: Int, lead: Int) -> Standing {
  claim result.topic == lead
  claim if db.has_whole_groups() and lead_of(db, team_id, lead) == lead {
    is_true_to_its_group(db, team_id, meeting, result)
  }

  group = Standing { topic: lead, merged: db.group_of(team_id, lead)[1..], carried: 0, added: 0 }
  topics = group.topics()
  var carried = 0, added = 0
  for done, number in topics {
    invariant carried == carried_by(db, team_id, topics[..done])
    invariant added == cast_for(db, team_id, meeting, topics[..done])

    saved = db.topics.get((team_id, number)) else panic("a group's topics aren't withdrawn")
    carried += saved.tallies.sum()
    added += ballot_box.votes_on(db, team_id, meeting, number)
  }

  Standing { ..group, carried, added }
}

spec fn is_waiting(db: State, team_id: Str, topic: Int) -> Bool {
  db.topics.row((team_id, topic)) is some(saved) and saved.discussed_in is none
}

spec fn lead_of(db: State, team_id: Str, topic: Int) -> Int {
  if db.groups.row((team_id, topic)) is some(group) { group.topics[0] } else { topic }
}

// This lists the topics itself, since it checks code that uses `Standing.topics`.
spec fn is_true_to_its_group(db: State, team_id: Str, meeting: Int, standing: Standing) -> Bool {
  topics = [standing.topic] + standing.merged
  db.is_whole_group(team_id, standing)
    and (every later in 0..topics.size {
      every earlier in 0..later { topics[earlier] < topics[later] }
    })
    and standing.carried == carried_by(db, team_id, topics)
    and standing.added == cast_for(db, team_id, meeting, topics)
}

spec fn carried_by(db: State, team_id: Str, topics: [Int]) -> Int {
  topics.sum(number => db.topics.row((team_id, number))?.tallies.sum() else 0)
}

spec fn cast_for(db: State, team_id: Str, meeting: Int, topics: [Int]) -> Int {
  topics.sum(number => ballot_box.times_picked(db, team_id, meeting, number))
}

// Moves the votes from the ballots to the topics.
pub fn count_votes(edit db: State, team_id: Str, meeting: Int, now: Moment) -> Count {
  counted = standings_by_topic(db, team_id, meeting)
  ranking = agenda.rank(standings_by_group(db, team_id, meeting))
  voters = db.voter_count(team_id, meeting)
  add_tallies(edit db, team_id, counted)
  discard_ballots(edit db, team_id, meeting)
  Count { ranking, voters, closed_at: now }
}

fn add_tallies(edit db: State, team_id: Str, counted: [Standing]) {
  proved require counted.all_distinct(standing => standing.topic)
  claim db.differs_only_in_topics(old db)
  claim every standing in counted { has_gained(old db, db, team_id, standing) }
  claim only_changes(old db, db, team_id, counted)

  for done, standing in counted {
    invariant every earlier in counted[..done] { has_gained(old db, db, team_id, earlier) }
    invariant only_changes(old db, db, team_id, counted[..done])

    _ = db.topics.update((team_id, standing.topic), saved => saved.tallies.push(standing.added))
  }
}

spec fn has_gained(before: State, after: State, team_id: Str, standing: Standing) -> Bool {
  key = (team_id, standing.topic)
  was = before.topics.row(key) else return after.topics.row(key) is none
  after.topics.row(key) is some(saved)
    and identical(saved, Topic { ..was, tallies: saved.tallies })
    and saved.tallies.sum() == was.tallies.sum() + standing.added
}

spec fn only_changes(before: State, after: State, team_id: Str, counted: [Standing]) -> Bool {
  every key: (Text, Int) {
    identical(after.topics.row(key), before.topics.row(key))
      or (key.0 == team_id and counted.any(standing => standing.topic == key.1))
  }
}

// Once they're counted, nothing needs to know who cast them.
fn discard_ballots(edit db: State, team_id: Str, meeting: Int) {
  claim db.differs_only_in_ballots(old db)
  claim every key: (Text, Int, Text) {
    identical(db.ballots().row(key), (old db).ballots().row(key))
      or (key.0 == team_id and key.1 == meeting and db.ballots().row(key) is none)
  }

  claim every voter_id: Text { db.ballots().row((team_id, meeting, voter_id)) is none }
  claim db.ballots().count_under((team_id, meeting)) == 0

  for (_, _, voter_id) in db.ballots().keys_in(:under((team_id, meeting))) {
    db.remove_ballot((team_id, meeting, voter_id))
  }
}
