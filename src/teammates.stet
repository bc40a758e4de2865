// Who is in a team. A team's link only lets someone ask to join, since each account that gets in
// has an allowance of votes.
import calls { Seen }
import server/backend { Tx, User }
import ./access
import ./account
import ./model/team { Membership, TeamRole }
import ./state { State }

pub data Invitation { team_name: Text, my_role: TeamRole? }

// `email` is empty unless a facilitator is asking.
pub data Teammate { key id: Text, name: Text, email: Text, role: TeamRole, is_me: Bool }

export query invitation(user: User, db: State, team_id: Text) -> Invitation {
  Invitation {
    team_name: access.linked_team_name(db, team_id),
    my_role: access.own_membership(db, user, team_id)?.role,
  }
}

export mutation ask_to_join(user: User, edit db: State, edit tx: Tx, team_id: Text) {
  _ = access.linked_team_name(db, team_id)
  if access.own_membership(db, user, team_id) is none { enroll(edit db, tx, team_id, :applicant) }
}

// Adds the caller to a team.
pub fn enroll(edit db: State, tx: Tx, team_id: Str, role: TeamRole) {
  email = tx.members.get(tx.user_id)?.name else panic("the caller has an account")
  db.memberships.insert((team_id, tx.user_id), Membership { role, email, since: tx.now })
}

export query list(user: User, db: State, team_id: Text) -> List<Teammate> {
  access.roster(db, access.member(db, user, team_id))
    .sorted_by(((_, membership)) => membership.since)
    .map(((id, membership)) => describe(db, user, id, membership))
}

fn describe(db: State, user: User, id: Str, membership: Membership) -> Teammate {
  Membership { email, role, .. } = membership
  Teammate { id, name: account.name_of(db, id), email, role, is_me: id == user.id }
}

// Making an applicant a member lets them in.
export mutation set_role(
  user: User,
  edit db: State,
  team_id: Text,
  seen: Seen<Teammate>,
  role: TeamRole,
) {
  id = seen.value.id
  membership = access.membership_of(db, access.facilitator(db, user, team_id), id)
  seen.check_unchanged(describe(db, user, id, membership))
  db.memberships.put((team_id, id), Membership { ..membership, role })
  check_has_facilitator(db, team_id)
}

// This also turns an applicant away. A member's topics stay, and so do the votes that they placed.
export mutation remove(user: User, edit db: State, team_id: Text, seen: Seen<Teammate>) {
  id = seen.value.id
  membership = access.membership_of(db, access.facilitator(db, user, team_id), id)
  seen.check_unchanged(describe(db, user, id, membership))
  db.memberships.remove((team_id, id))
  check_has_facilitator(db, team_id)
}

// This also takes back a request to join.
export mutation leave(user: User, edit db: State, team_id: Text) {
  if access.own_membership(db, user, team_id) is none { return }
  db.memberships.remove((team_id, user.id))
  check_has_facilitator(db, team_id)
}

fn check_has_facilitator(db: State, team_id: Str) {
  if db.facilitator_count(team_id) == 0 {
    fail calls.invalid("A team needs a facilitator. Make someone else one first.")
  }
}
