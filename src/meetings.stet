// The current meeting and its plan. Each mutation names its meeting, so that a screen that's out of
// date can't act on the next one.
import calls { Edit }
import server/backend { User }
import ./access
import ./model/meeting { Meeting, Plan, Stage }
import ./state { State }

pub data CurrentMeeting { number: Int, plan: Plan, stage: Stage }

export query current(user: User, db: State, team_id: Text) -> CurrentMeeting {
  (number, saved) = access.current_meeting(db, access.member(db, user, team_id))
  CurrentMeeting { number, plan: saved.plan, stage: saved.stage }
}

pub fn open_for_voting(db: State, caller: access.Member, number: Int) -> Meeting {
  (latest, saved) = access.current_meeting(db, caller)
  if number == latest and saved.stage is :voting { return saved }
  fail calls.invalid("The voting for that retro has closed.")
}

export mutation set_plan(
  user: User,
  edit db: State,
  team_id: Text,
  number: Int,
  change: Edit<Plan>,
) -> Plan {
  claim if succeeds { db.meetings.row((team_id, number))?.plan == result }

  saved = open_for_voting(db, access.facilitator(db, user, team_id), number)
  plan = change.over(saved.plan)

  // Refusing only a cut that some ballot exceeds would tell how many votes that ballot has.
  if plan.allowance < saved.plan.allowance and db.voter_count(team_id, number) > 0 {
    fail calls.invalid("People have started voting, so their votes can't be cut.")
  }

  db.meetings.put((team_id, number), Meeting { ..saved, plan })
  plan
}
