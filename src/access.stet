// Who may see and do what. Queries and mutations get their rows from these functions, and don't
// test the user themselves.
import calls
import server/backend { User }
import ./model/action_item { ActionItem }
import ./model/meeting { Meeting }
import ./model/team { Membership, Team }
import ./model/topic { Topic }
import ./state { State }

// A caller who is in a team. Only this module can make one, so an export can't skip the test.
pub check Member {
  pub readonly team_id: Text,
  pub readonly id: Text,
  pub readonly is_facilitator: Bool,
}

pub fn member(db: State, user: User, team_id: Str) -> Member {
  spec role = db.memberships.row((team_id, user.id))?.role
  claim succeeds == (role == :member or role == :facilitator)
  claim if succeeds {
    result.team_id == team_id
      and result.id == user.id
      and result.is_facilitator == (role == :facilitator)
  }

  if not db.is_member(team_id, user.id) { fail calls.not_found("You aren't in that team.") }
  Member { team_id, id: user.id, is_facilitator: db.is_facilitator(team_id, user.id) }
}

pub fn facilitator(db: State, user: User, team_id: Str) -> Member {
  caller = member(db, user, team_id)
  if not caller.is_facilitator { fail calls.forbidden("Only a facilitator can do that.") }
  caller
}

// ## Teams

pub fn team_of(db: State, caller: Member) -> Team {
  db.teams.get(caller.team_id) else panic("teams aren't removed")
}

// The teams that the user is in or has asked to join, each with its id.
pub fn own_teams(db: State, user: User) -> List<(Text, Team, Membership)> {
  db.memberships.all_with_key(it => it.user, user.id).map(row => {
    team_id = row.key().0
    (copy team_id, db.teams.get(team_id) else panic("teams aren't removed"), row.value())
  })
}

pub fn own_membership(db: State, user: User, team_id: Str) -> Membership? {
  db.memberships.get((team_id, user.id))
}

// A team's link has its id, which can't be guessed. This is all that the link shows.
pub fn linked_team_name(db: State, team_id: Str) -> Text {
  db.teams.get(team_id)?.name else fail calls.not_found("That link doesn't lead to a team.")
}

// A team's people, by user id. Only facilitators see applicants and email addresses.
pub fn roster(db: State, caller: Member) -> List<(Text, Membership)> {
  everyone = db.memberships.all().under(caller.team_id).map(row => (row.key().1, row.value()))
  if caller.is_facilitator { return everyone }
  everyone
    .filter(((_, membership)) => membership.role != :applicant)
    .map(((id, membership)) => (copy id, Membership { ..membership, email: "" }))
}

pub fn member_count(db: State, caller: Member) -> Int {
  db.memberships.all().under(caller.team_id).values().count(it => it.role != :applicant)
}

pub fn membership_of(db: State, caller: Member, user_id: Str) -> Membership {
  db.memberships.get((caller.team_id, user_id))
    else fail calls.not_found("That person is no longer in the team.")
}

// ## Meetings and topics

pub fn meeting_of(db: State, caller: Member, number: Int) -> Meeting {
  db.meetings.get((caller.team_id, number)) else fail calls.not_found("There's no such retro.")
}

pub fn current_meeting(db: State, caller: Member) -> (Int, Meeting) {
  number = team_of(db, caller).meeting
  (number, meeting_of(db, caller, number))
}

pub fn find_topic(db: State, caller: Member, number: Int) -> Topic? {
  db.topics.get((caller.team_id, number))
}

pub fn topic_of(db: State, caller: Member, number: Int) -> Topic {
  find_topic(db, caller, number) else fail calls.not_found("That topic has been withdrawn.")
}

pub fn waiting_topic(db: State, caller: Member, number: Int) -> Topic {
  saved = topic_of(db, caller, number)
  if saved.discussed_in is not none { fail calls.invalid("That topic has already been discussed.") }
  saved
}

pub fn waiting_topics(db: State, caller: Member) -> List<(Int, Topic)> {
  db.waiting_topics(caller.team_id)
}

// A name that's left off is hidden from facilitators too.
pub fn author_name(db: State, saved: Topic) -> Text? {
  if saved.hides_author { none } else { db.names.get(saved.author_id) }
}

pub fn author_id(saved: Topic) -> Text? {
  if saved.hides_author { none } else { saved.author_id }
}

// An unsigned topic's editor is hidden too, since naming them would rule them out as its author.
pub fn editor_name(db: State, saved: Topic) -> Text? {
  if saved.hides_author { none } else { db.names.get(try saved.editor_id) }
}

pub fn is_author(caller: Member, saved: Topic) -> Bool { saved.author_id == caller.id }

pub fn may_edit(caller: Member, saved: Topic) -> Bool {
  caller.is_facilitator or is_author(caller, saved)
}

pub fn topic_to_edit(db: State, caller: Member, number: Int) -> Topic {
  saved = waiting_topic(db, caller, number)
  if not may_edit(caller, saved) {
    fail calls.forbidden("Only its author or a facilitator can change a topic.")
  }

  saved
}

// ## Actions

pub fn actions(db: State, caller: Member) -> List<(Text, ActionItem)> {
  db.actions.all().under(caller.team_id).map(row => (row.key().1, row.value()))
}

pub fn action_of(db: State, caller: Member, id: Str) -> ActionItem {
  db.actions.get((caller.team_id, id)) else fail calls.not_found("That action has been deleted.")
}
