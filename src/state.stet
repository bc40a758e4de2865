// What the server saves. Rows are held in memory, and each change is synced to a log on disk before
// the reply is sent. rules.stet says what every change has to follow, and invariants.stet how the
// tables agree.
part invariants
part rules

import server/members
import server/private_rows { Private }
import server/saved_state
import server/store
import ./ballot_box
import ./counting
import ./model/action_item { ActionItem }
import ./model/agenda
import ./model/group { Group }
import ./model/meeting { Ballot, Meeting }
import ./model/team { Membership, MembershipIndexes, Team }
import ./model/topic { board_capacity, Hold, HoldIndexes, Topic, TopicIndexes }
import ./roles { Role }

// A form shows the message that follows each `where`.
pub type UserName = Text
  where not it.is_blank() and it.char_count() <= 100, "Enter a name of up to 100 characters."

pub type Ballots = store.Table<(Text, Int, Text), Private<Ballot>>

pub type State {
  // By user id. Show these to others, and not email addresses.
  pub names: store.Table<Text, UserName> = store.Table(),
  pub teams: store.Table<Text, Team> = store.Table(),

  // By team and user.
  pub memberships: store.Table<(Text, Text), Membership, store.InMemory, MembershipIndexes> =
    store.Table(),

  // By team and number.
  pub meetings: store.Table<(Text, Int), Meeting> = store.Table(),
  pub topics: store.Table<(Text, Int), Topic, store.InMemory, TopicIndexes> = store.Table(),

  // By team and topic.
  pub holds: store.Table<(Text, Int), Hold, store.InMemory, HoldIndexes> = store.Table(),

  // By team and topic. Each topic that's in a group has a row, which lists the whole group.
  pub groups: store.Table<(Text, Int), Group> = store.Table(),

  // By team, meeting and voter. Only ballot_box.stet can look inside one.
  ballots: store.Table<(Text, Int, Text), Private<Ballot>> = store.Table(),

  // By team and id.
  pub actions: store.Table<(Text, Text), ActionItem> = store.Table(),
}

pub State is store.Tables

pub const database = saved_state.Database<State>.new()

// Users sign in with an email address that they've shown is theirs. Their session is in a cookie.
pub const store_options: saved_state.Options = saved_state.Options {
  members: members.Options {
    token_transport: :cookie,
    names: :confirmed_emails,
    top_role: Role.admin.rank(),  // So that an admin who leaves can be removed by another.
  },
}

pub fn is_disabled(accounts: members.Members, user_id: Str) -> Bool {
  accounts.get(user_id)?.disabled == true
}

pub fn State.is_member(self, team_id: Str, user_id: Str) -> Bool {
  @memberships.get((team_id, user_id)) is some(membership) and membership.role != :applicant
}

pub fn State.is_facilitator(self, team_id: Str, user_id: Str) -> Bool {
  @memberships.get((team_id, user_id))?.role == :facilitator
}

pub fn State.facilitator_count(self, team_id: Str) -> Int {
  claim (result > 0)
    == any user_id: Text { @memberships.row((team_id, user_id))?.role == :facilitator }

  @memberships.count_by(it => it.facilitated_team, team_id)
}

// Each comes with its number, oldest first.
pub fn State.waiting_topics(self, team_id: Str) -> List<(Int, Topic)> {
  claim every (number, saved) in result {
    identical(@topics.row((team_id, number)), some(saved)) and saved.discussed_in is none
  }

  claim every number: Int {
    if @topics.row((team_id, number)) is some(saved) and saved.discussed_in is none {
      result.any(entry => entry.0 == number)
    }
  }

  claim result.all_distinct(entry => entry.0)

  var waiting = List<(Int, Topic)>()
  keys = @topics.keys_in(:under(team_id))
  for done, key in keys {
    invariant every i in 0..done {
      @topics.row(keys[i])?.discussed_in is not none or waiting.any(entry => entry.0 == keys[i].1)
    }

    invariant every entry in waiting {
      every i in done..keys.size { entry.0 != keys[i].1 }
    }

    invariant waiting.all_distinct(entry => entry.0)

    if @topics.get(key) is some(saved) and saved.discussed_in is none {
      waiting.push((key.1, saved))
    }
  }

  waiting
}

// The topics that share a card with this one, oldest first. It's one of them, and may be alone.
pub fn State.group_of(self, team_id: Str, topic: Int) -> List<Int> {
  group = @groups.get((team_id, topic)) else return [topic]
  group.topics
}

// Claims use this, and not the code above.
pub spec fn State.are_together(self, team_id: Str, topic: Int, other: Int) -> Bool {
  other == topic or (@groups.row((team_id, topic)) is some(group) and group.topics.has(other))
}

// A ticked topic keeps its place until its meeting finishes, since the tick can be undone.
pub fn State.board_size(self, team_id: Str) -> Int {
  meeting = @teams.get(team_id)?.meeting else return 0
  @topics.count_by(it => it.waiting, team_id)
    + @topics.count_by(it => it.discussed, (team_id, meeting))
}

pub fn State.has_been_on_agenda(self, team_id: Str, topic: Int) -> Bool {
  claim result == any number: Int {
    @meetings.row((team_id, number)) is some(meeting) and meeting.has_on_agenda(topic)
  }

  @meetings.keys_in(:under(team_id))
    .any(key => @meetings.get(key) is some(meeting) and meeting.has_on_agenda(topic))
}

pub fn State.has_been_counted_in_group(self, team_id: Str, topic: Int) -> Bool {
  claim result == any number: Int {
    @meetings.row((team_id, number)) is some(meeting) and meeting.counted_in_group(topic)
  }

  @meetings.keys_in(:under(team_id))
    .any(key => @meetings.get(key) is some(meeting) and meeting.counted_in_group(topic))
}

// Their keys tell who has voted, so main.stet limits who may call this.
pub fn State.ballots(self) -> read Ballots { @ballots }

pub fn State.put_ballot(edit self, key: (Text, Int, Text), take ballot: Private<Ballot>) {
  @ballots.put(key, ballot)
}

pub fn State.remove_ballot(edit self, key: (Text, Int, Text)) { @ballots.remove(key) }

// The next eight are for other modules' proofs, which can't name a private field.
pub fn State.set_ballots(edit self, take ballots: Ballots) { @ballots = ballots }

pub spec fn State.differs_only_in_topics(self, other: State) -> Bool {
  identical(self, State { ..other, topics: @topics })
}

pub spec fn State.differs_only_in_memberships(self, other: State) -> Bool {
  identical(self, State { ..other, memberships: @memberships })
}

pub spec fn State.differs_only_in_ballots(self, other: State) -> Bool {
  identical(self, State { ..other, ballots: @ballots })
}

pub spec fn State.differs_only_in_holds(self, other: State) -> Bool {
  identical(self, State { ..other, holds: @holds })
}

pub spec fn State.differs_only_in_ballots_and_holds(self, other: State) -> Bool {
  identical(self, State { ..other, ballots: @ballots, holds: @holds })
}

pub spec fn State.differs_only_in_groups(self, other: State) -> Bool {
  identical(self, State { ..other, groups: @groups })
}

pub spec fn State.differs_only_in_groups_and_holds(self, other: State) -> Bool {
  identical(self, State { ..other, groups: @groups, holds: @holds })
}

// This is the turnout, which every member sees. So a refusal may depend on it, though not on what's
// in a ballot.
pub fn State.voter_count(self, team_id: Str, meeting: Int) -> Int {
  @ballots.count_under((team_id, meeting))
}

// Whether a topic has any votes, even sealed ones. Only the rules may ask.
fn State.has_votes(self, team_id: Str, topic: Int) -> Bool {
  spec has_counted =
    @topics.row((team_id, topic)) is some(saved) and saved.tallies.any(it => it > 0)
  spec has_sealed = @teams.row(team_id) is some(team) and any voter_id: Text {
    ballot_box.picks_of(self, team_id, team.meeting, voter_id).has(topic)
  }

  claim result == (has_counted or has_sealed)

  if @topics.get((team_id, topic)) is some(saved) and saved.tallies.sum() > 0 { return true }
  meeting = @teams.get(team_id)?.meeting else return false
  ballot_box.votes_on(self, team_id, meeting, topic) > 0
}
