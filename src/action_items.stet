// A team's list of actions, which any member can keep.
import calls { Edit, Seen }
import server/backend { Tx, User }
import ./access { Member }
import ./account
import ./model/action_item { ActionItem, Commitment }
import ./state { State }

pub data ListedAction {
  key id: Text,
  commitment: Commitment,
  owner: Text?,
  agreed_at: Moment,
  is_done: Bool,
}

// The oldest comes first.
export query list(user: User, db: State, team_id: Text) -> List<ListedAction> {
  caller = access.member(db, user, team_id)
  access.actions(db, caller).map(((id, saved)) => {
    commitment = as_shown(db, caller, saved.commitment)
    owner = commitment.owner_id.map(owner_id => account.name_of(db, owner_id))
    ListedAction { id, commitment, owner, agreed_at: saved.agreed_at, is_done: saved.is_done }
  })
}

// An action whose owner has left the team has nobody doing it.
fn as_shown(db: State, caller: Member, commitment: Commitment) -> Commitment {
  if has_outsider(db, caller, commitment) {
    Commitment { text: commitment.text }
  } else {
    commitment
  }
}

fn has_outsider(db: State, caller: Member, commitment: Commitment) -> Bool {
  commitment.owner_id is some(id) and not db.is_member(caller.team_id, id)
}

fn check_owner(db: State, caller: Member, commitment: Commitment) {
  if has_outsider(db, caller, commitment) { fail calls.invalid("That person isn't in the team.") }
}

export mutation add(
  user: User,
  edit db: State,
  edit tx: Tx,
  team_id: Text,
  commitment: Commitment,
) {
  check_owner(db, access.member(db, user, team_id), commitment)
  db.actions.insert((team_id, tx.new_id()), ActionItem { commitment, agreed_at: tx.now })
}

export mutation update(
  user: User,
  edit db: State,
  team_id: Text,
  id: Text,
  change: Edit<Commitment>,
) -> Commitment {
  caller = access.member(db, user, team_id)
  saved = access.action_of(db, caller, id)
  commitment = change.over(as_shown(db, caller, saved.commitment))
  check_owner(db, caller, commitment)
  db.actions.put((team_id, id), ActionItem { ..saved, commitment })
  commitment
}

export mutation set_done(user: User, edit db: State, team_id: Text, id: Text, is_done: Bool) {
  saved = access.action_of(db, access.member(db, user, team_id), id)
  db.actions.put((team_id, id), ActionItem { ..saved, is_done })
}

export mutation delete(
  user: User,
  edit db: State,
  team_id: Text,
  id: Text,
  seen: Seen<Commitment>,
) {
  caller = access.member(db, user, team_id)
  seen.check_unchanged(as_shown(db, caller, access.action_of(db, caller, id).commitment))
  db.actions.remove((team_id, id))
}
