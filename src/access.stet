// Who may see and do what. Queries and mutations get their rows from these functions, and don't
// test the user themselves.
import server/backend { User }
import ./model/team { Membership, Team }
import ./state { State }

// The teams that the user is in or has asked to join, each with its id.
pub fn own_teams(db: State, user: User) -> List<(Text, Team, Membership)> {
  db.memberships.all_with_key(it => it.user, user.id).map(row => {
    team_id = row.key().0
    (copy team_id, db.teams.get(team_id) else panic("teams aren't removed"), row.value())
  })
}
