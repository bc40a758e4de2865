// Starting a team, and finding your own.
import server/backend { Tx, User }
import ./access
import ./model/meeting { Meeting, Plan }
import ./model/team { Team, TeamName, TeamRole }
import ./state { State }
import ./teammates

pub data OwnTeam { key id: Text, name: Text, role: TeamRole }

export query mine(user: User, db: State) -> List<OwnTeam> {
  access.own_teams(db, user)
    .map(((id, saved, membership)) => { OwnTeam { id, name: saved.name, role: membership.role } })
}

pub data CurrentTeam { name: Text, is_facilitator: Bool }

export query one(user: User, db: State, team_id: Text) -> CurrentTeam {
  caller = access.member(db, user, team_id)
  CurrentTeam { name: access.team_of(db, caller).name, is_facilitator: caller.is_facilitator }
}

// Returns the new team's id.
export mutation start(edit db: State, edit tx: Tx, name: TeamName) -> Text {
  team_id = tx.new_id()
  db.teams.insert(team_id, Team { name })
  db.meetings.insert((team_id, 1), Meeting { plan: Plan {} })
  teammates.enroll(edit db, tx, team_id, :facilitator)
  team_id
}
