// Planning a meeting.
import calls { Edit }
import server/backend { User }
import ./access
import ./ballot_box
import ./model/meeting { Meeting, Plan, Stage }
import ./state { State }

pub data CurrentMeeting { number: Int, plan: Plan, stage: Stage }

export query current(user: User, db: State, team_id: Text) -> CurrentMeeting {
  caller = access.member(db, user, team_id)
  number = access.team_of(db, caller).meeting
  Meeting { plan, stage } = access.meeting_of(db, caller, number)
  CurrentMeeting { number, plan, stage }
}

// Each mutation names its meeting, so that a screen that's out of date can't act on the next one.
export mutation set_plan(
  user: User,
  edit db: State,
  team_id: Text,
  number: Int,
  change: Edit<Plan>,
) -> Plan {
  saved = access.meeting_of(db, access.facilitator(db, user, team_id), number)
  plan = change.over(saved.plan)
  if not ballot_box.all_fit(db, team_id, number, plan.allowance) {
    fail calls.invalid("Someone has already placed more votes than that.")
  }

  db.meetings.put((team_id, number), Meeting { ..saved, plan })
  plan
}
