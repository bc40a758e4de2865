// Starting a team, and finding your own.
import calls { Edit }
import server/backend { Tx, User }
import ./access
import ./meetings { CurrentMeeting }
import ./model/meeting { Meeting, Plan }
import ./model/team { Team, TeamName, TeamRole }
import ./state { State }
import ./teammates

// An applicant gets no `meeting`.
pub data OwnTeam { key id: Text, name: Text, role: TeamRole, meeting: CurrentMeeting? }

export query mine(user: User, db: State) -> List<OwnTeam> {
  access.own_teams(db, user).map(((id, saved, membership)) => {
    role = membership.role
    meeting = if role is :applicant { none } else { some(meetings.current(user, db, id)) }
    OwnTeam { id, name: saved.name, role, meeting }
  })
}

pub data CurrentTeam { name: TeamName, is_facilitator: Bool, members: Int, applicants: Int }

export query one(user: User, db: State, team_id: Text) -> CurrentTeam {
  caller = access.member(db, user, team_id)
  CurrentTeam {
    name: access.team_of(db, caller).name,
    is_facilitator: caller.is_facilitator,
    members: access.member_count(db, caller),
    applicants: access.roster(db, caller).count(entry => entry.1.role is :applicant),
  }
}

// Returns the new team's id.
export mutation start(edit db: State, edit tx: Tx, name: TeamName) -> Text {
  team_id = tx.new_id()
  db.teams.insert(team_id, Team { name })
  db.meetings.insert((team_id, 1), Meeting { plan: Plan {} })
  teammates.enroll(edit db, tx, team_id, :facilitator)
  team_id
}

export mutation rename(
  user: User,
  edit db: State,
  team_id: Text,
  change: Edit<TeamName>,
) -> TeamName {
  saved = access.team_of(db, access.facilitator(db, user, team_id))
  name = change.over(saved.name)
  db.teams.put(team_id, Team { ..saved, name })
  name
}
