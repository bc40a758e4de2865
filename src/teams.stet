// Starting a team, and finding your own.
import server/backend { Tx, User }
import ./access
import ./model/team { Team, TeamName, TeamRole }
import ./state { State }
import ./teammates

pub data OwnTeam { key id: Text, name: Text, role: TeamRole }

export query mine(user: User, db: State) -> List<OwnTeam> {
  access.own_teams(db, user)
    .map(((id, saved, membership)) => { OwnTeam { id, name: saved.name, role: membership.role } })
}

// Returns the new team's id.
export mutation start(edit db: State, edit tx: Tx, name: TeamName) -> Text {
  team_id = tx.new_id()
  db.teams.insert(team_id, Team { name })
  teammates.enroll(edit db, tx, team_id, :facilitator)
  team_id
}
