// Closing the voting. main.stet lets this file's routes open every ballot, so keep it to this one.
// A second could close the voting on a copy of the data, and show the totals early.
import calls { Seen }
import server/backend { Now, User }
import ./access
import ./counting
import ./meetings { open_for_voting }
import ./model/meeting { Meeting, Plan }
import ./model/topic { Topic }
import ./state { State }

// This can't be undone, since comparing two counts could show how someone had voted in between.
export mutation close_voting(
  user: User,
  now: Now,
  edit db: State,
  team_id: Text,
  number: Int,
  seen: Seen<Plan>,
) {
  claim if succeeds {
    db.meetings.row((team_id, number)) is some(closed)
      and closed.stage is :discussing
      and closed.plan == seen.value
      and closed.count?.closed_at == now
      and closed.count?.voters == (old db).ballots().count_under((team_id, number))
  }

  // This may open every ballot, but a topic gains nothing from them besides its tally.
  claim every key: (Text, Int) {
    if db.topics.row(key) is some(topic) {
      (old db).topics.row(key) is some(was)
        and identical(topic, Topic { ..was, tallies: topic.tallies })
    }
  }

  claim if succeeds {
    every topic: Int { db.holds.row((team_id, topic)) is none }
  }

  saved = open_for_voting(db, access.facilitator(db, user, team_id), number)
  seen.check_unchanged(saved.plan)
  count = counting.count_votes(edit db, team_id, number, now)
  if count.ranking.is_empty() {
    fail calls.invalid("There are no topics to make an agenda from.")
  }

  db.meetings.put((team_id, number), Meeting { ..saved, stage: :discussing, count })
  _ = db.holds.remove_range(:under(team_id))
}
