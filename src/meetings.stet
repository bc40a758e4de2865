// Running a meeting, from its plan to its finish. Each mutation names its meeting, so that a screen
// that's out of date can't act on the next one.
import calls { Edit, Seen }
import server/backend { Now, User }
import ./access
import ./counting
import ./model/meeting { Meeting, Plan, Stage }
import ./model/topic { Topic }
import ./state { State }

pub data CurrentMeeting { number: Int, plan: Plan, stage: Stage }

export query current(user: User, db: State, team_id: Text) -> CurrentMeeting {
  (number, saved) = access.current_meeting(db, access.member(db, user, team_id))
  CurrentMeeting { number, plan: saved.plan, stage: saved.stage }
}

pub fn open_for_voting(db: State, caller: access.Member, number: Int) -> Meeting {
  (latest, saved) = access.current_meeting(db, caller)
  if number == latest and saved.stage is :voting { return saved }
  fail calls.invalid("The voting for that retro has closed.")
}

export mutation set_plan(
  user: User,
  edit db: State,
  team_id: Text,
  number: Int,
  change: Edit<Plan>,
) -> Plan {
  claim if succeeds { db.meetings.row((team_id, number))?.plan == result }

  saved = open_for_voting(db, access.facilitator(db, user, team_id), number)
  plan = change.over(saved.plan)

  // Refusing only a cut that some ballot exceeds would tell how many votes that ballot has.
  if plan.allowance < saved.plan.allowance and db.voter_count(team_id, number) > 0 {
    fail calls.invalid("People have started voting, so their votes can't be cut.")
  }

  db.meetings.put((team_id, number), Meeting { ..saved, plan })
  plan
}

// This can't be undone, since comparing two counts could show how someone had voted in between.
export mutation close_voting(
  user: User,
  now: Now,
  edit db: State,
  team_id: Text,
  number: Int,
  seen: Seen<Plan>,
) {
  claim if succeeds {
    db.meetings.row((team_id, number)) is some(closed)
      and closed.stage is :discussing
      and closed.plan == seen.value
      and closed.count?.closed_at == now
      and closed.count?.voters == (old db).ballots().count_under((team_id, number))
  }

  // This may open every ballot, but a topic gains nothing from them besides its tally.
  claim every key: (Text, Int) {
    if db.topics.row(key) is some(topic) {
      (old db).topics.row(key) is some(was)
        and identical(topic, Topic { ..was, tallies: topic.tallies })
    }
  }

  saved = open_for_voting(db, access.facilitator(db, user, team_id), number)
  seen.check_unchanged(saved.plan)
  count = counting.count_votes(edit db, team_id, number, now)
  if count.ranking.is_empty() {
    fail calls.invalid("There are no topics to make an agenda from.")
  }

  db.meetings.put((team_id, number), Meeting { ..saved, stage: :discussing, count })
}
