// Who is in a team. A team's link only lets someone ask to join, since each account that gets in
// has an allowance of votes.
import calls { Seen }
import server/backend { Now, Tx, User }
import server/members { Members }
import ./access
import ./account
import ./model/team { Membership, TeamRole }
import ./state { State }

pub data Invitation { team_name: Text, my_role: TeamRole? }

// `email` is empty unless a facilitator is asking.
pub data Teammate { key id: Text, name: Text, email: Text, role: TeamRole, is_me: Bool }

export query invitation(user: User, db: State, team_id: Text) -> Invitation {
  Invitation {
    team_name: access.linked_team_name(db, team_id),
    my_role: access.own_membership(db, user, team_id)?.role,
  }
}

export mutation ask_to_join(user: User, edit db: State, edit tx: Tx, team_id: Text) {
  _ = access.linked_team_name(db, team_id)
  if access.own_membership(db, user, team_id) is none { enroll(edit db, tx, team_id, :applicant) }
}

// Adds the caller to a team.
pub fn enroll(edit db: State, tx: Tx, team_id: Str, role: TeamRole) {
  email = tx.members.get(tx.user_id)?.name else panic("the caller has an account")
  db.memberships.insert((team_id, tx.user_id), Membership { role, email, since: tx.now })
}

export query list(user: User, db: State, team_id: Text) -> List<Teammate> {
  access.roster(db, access.member(db, user, team_id))
    .sorted_by(((_, membership)) => membership.since)
    .map(((id, membership)) => describe(db, user, id, membership))
}

fn describe(db: State, user: User, id: Str, membership: Membership) -> Teammate {
  Membership { email, role, .. } = membership
  Teammate { id, name: account.name_of(db, id), email, role, is_me: id == user.id }
}

// Making an applicant a member lets them in.
export mutation set_role(
  user: User,
  now: Now,
  edit db: State,
  team_id: Text,
  seen: Seen<Teammate>,
  role: TeamRole,
) {
  id = seen.value.id
  membership = access.membership_of(db, access.facilitator(db, user, team_id), id)
  seen.check_unchanged(describe(db, user, id, membership))
  since = if membership.role is :applicant { now } else { membership.since }
  db.memberships.put((team_id, id), Membership { ..membership, role, since })
  check_has_facilitator(db, team_id)
}

// This also turns an applicant away. A member's topics stay, and so do the votes that they placed.
export mutation remove(user: User, edit db: State, team_id: Text, seen: Seen<Teammate>) {
  id = seen.value.id
  membership = access.membership_of(db, access.facilitator(db, user, team_id), id)
  seen.check_unchanged(describe(db, user, id, membership))
  db.memberships.remove((team_id, id))
  check_has_facilitator(db, team_id)
}

// This also takes back a request to join.
export mutation leave(user: User, edit db: State, team_id: Text) {
  if access.own_membership(db, user, team_id) is none { return }
  db.memberships.remove((team_id, user.id))
  check_has_facilitator(db, team_id)
}

fn check_has_facilitator(db: State, team_id: Str) {
  if db.facilitator_count(team_id) == 0 {
    fail calls.invalid("A team needs a facilitator. Make someone else one first.")
  }
}

// For an account that has been disabled. A team whose only facilitator couldn't sign in could never
// hold another meeting, so a successor takes over. If nobody can, they stay.
pub fn remove_everywhere(edit db: State, accounts: Members, user_id: Str) {
  claim db.differs_only_in_memberships(old db)
  claim keeps_facilitators(old db, db)
  claim has_only_left(old db, db, accounts, user_id)

  for (team_id, _) in db.memberships.all_with_key(it => it.user, user_id).keys() {
    hand_over_and_leave(edit db, accounts, team_id, user_id)
  }
}

fn hand_over_and_leave(edit db: State, accounts: Members, team_id: Str, user_id: Str) {
  claim db.differs_only_in_memberships(old db)
  claim keeps_facilitators(old db, db)
  claim has_only_left(old db, db, accounts, user_id)

  if not db.is_facilitator(team_id, user_id) { return db.memberships.remove((team_id, user_id)) }
  (id, membership) = successor(db, accounts, team_id, user_id) else return
  spec successor_id = id
  db.memberships.remove((team_id, user_id))
  db.memberships.put((team_id, id), Membership { ..membership, role: :facilitator })
  prove db.memberships.row((team_id, successor_id))?.role == :facilitator
}

spec fn has_facilitator(db: State, team_id: Str) -> Bool {
  any id: Text { db.memberships.row((team_id, id))?.role == :facilitator }
}

spec fn keeps_facilitators(before: State, after: State) -> Bool {
  every team_id: Text {
    if has_facilitator(before, team_id) { has_facilitator(after, team_id) }
  }
}

// Nobody else's role has changed, except to take over from a team's only facilitator.
spec fn has_only_left(before: State, after: State, accounts: Members, user_id: Str) -> Bool {
  every key: (Text, Text) {
    identical(after.memberships.row(key), before.memberships.row(key))
      or (key.1 == user_id and after.memberships.row(key) is none)
      or (before.memberships.row(key) is some(was)
        and was.role is :member
        and can_facilitate(accounts, key.1, was)
        and identical(after.memberships.row(key), some(Membership { ..was, role: :facilitator }))
        and after.memberships.row((key.0, user_id)) is none
        and every id: Text { id == user_id or not before.is_facilitator(key.0, id) })
  }
}

// Another facilitator if there is one, and otherwise the longest-standing member who isn't
// disabled.
fn successor(db: State, accounts: Members, team_id: Str, user_id: Str) -> (Text, Membership)? {
  claim if result is some((id, chosen)) {
    id != user_id
      and identical(db.memberships.row((team_id, id)), some(chosen))
      and can_facilitate(accounts, id, chosen)
  }

  claim every id: Text {
    if id != user_id
        and db.memberships.row((team_id, id)) is some(other)
        and can_facilitate(accounts, id, other) {
      result is some((_, chosen))
        and (chosen.role is :facilitator or (other.role is :member and chosen.since <= other.since))
    }
  }

  db.memberships.keys_in(:under(team_id))
    .filter(key => key.1 != user_id and is_candidate(db, accounts, team_id, key.1))
    .map(key => (copy key.1, db.memberships.get(key) else panic("its key was just listed")))
    .min_by(entry => (entry.1.role != :facilitator, entry.1.since))
}

fn is_candidate(db: State, accounts: Members, team_id: Str, id: Str) -> Bool {
  claim result
    == (db.memberships.row((team_id, id)) is some(row) and can_facilitate(accounts, id, row))

  db.is_facilitator(team_id, id)
    or (db.is_member(team_id, id) and not state.is_disabled(accounts, id))
}

// A facilitator stays one while they're disabled, but a disabled member never takes over.
spec fn can_facilitate(accounts: Members, id: Str, membership: Membership) -> Bool {
  membership.role is :facilitator
    or (membership.role is :member and accounts.get(id)?.disabled != true)
}
