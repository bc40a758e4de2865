// Starting a team, and finding your own.
import server/backend { Tx, User }
import ./access
import ./model/team { Membership, Team, TeamName, TeamRole }
import ./state { State }

pub data OwnTeam { key id: Text, name: Text, role: TeamRole }

export query mine(user: User, db: State) -> List<OwnTeam> {
  access.own_teams(db, user)
    .map(((id, saved, membership)) => { OwnTeam { id, name: saved.name, role: membership.role } })
}

// Returns the new team's id.
export mutation start(edit db: State, edit tx: Tx, name: TeamName) -> Text {
  team_id = tx.new_id()
  email = tx.members.get(tx.user_id)?.name else panic("the caller has an account")
  db.teams.insert(team_id, Team { name })
  db.memberships.insert((team_id, tx.user_id), Membership {
    role: :facilitator,
    email,
    since: tx.now,
  })

  team_id
}
