// How the tables agree with one another. These are tested after every change, and on all the saved
// rows when a new release starts.
part of state

// The tests below look at the rows that changed. This is about all the rows, and rules.stet has
// every change prove that it stays true.
pub spec fn State.is_valid(self) -> Bool {
  @has_one_open_meeting_each()
    and @has_counted_its_topics()
    and @can_count_every_vote()
    and @has_whole_groups()
    and @discusses_its_own_groups()
}

pub proof fn new_state_is_valid() { claim State {}.is_valid() }

// ## Meetings

// With a second one open, a member would have a second allowance.
spec fn State.has_one_open_meeting_each(self) -> Bool {
  (every key: (Text, Int) {
    if @meetings.row(key) is some(meeting) {
      @teams.row(key.0) is some(team)
        and key.1 <= team.meeting
        and (meeting.stage is :finished) == (key.1 < team.meeting)
    }
  })
    and every team_id: Text {
      if @teams.row(team_id) is some(team) { @meetings.row((team_id, team.meeting)) is not none }
    }
}

fn meetings_come_in_turn(before: State, after: State) -> Bool {
  after.meetings.all_changes(before.meetings, ((team_id, number), _, new_meeting) => {
    meeting = new_meeting else return false
    current = after.teams.get(team_id)?.meeting else return false
    if meeting.stage is :finished { number < current } else { number == current }
  })
    and after.teams.all_changes(before.teams, (team_id, old_team, new_team) => {
      current = new_team?.meeting else return false
      has_meeting = after.meetings.has((team_id, current))
      previous = old_team?.meeting else return has_meeting
      current == previous
        or (current == previous + 1
          and has_meeting
          and after.meetings.get((team_id, previous))?.stage == :finished)
    })
}

// ## Topics

// A new topic's number is above the count, and so above every older topic's.
spec fn State.has_counted_its_topics(self) -> Bool {
  every key: (Text, Int) {
    if @topics.row(key) is not none {
      @teams.row(key.0) is some(team) and key.1 <= team.topics_posted
    }
  }
}

fn topics_are_counted(before: State, after: State) -> Bool {
  after.topics.all_changes(before.topics, ((team_id, number), old_topic, _) => {
    old_topic is not none
      or (after.teams.get(team_id) is some(team) and number <= team.topics_posted)
  })
    and after.teams.all_changes(before.teams, (_, old_team, new_team) => {
      was = old_team else return true
      new_team is some(team) and team.topics_posted >= was.topics_posted
    })
}

// ## Groups

// A group's topics all list it, so none is in two. They're all waiting or all discussed, so none is
// left without its lead.
pub spec fn State.has_whole_groups(self) -> Bool {
  every key: (Text, Int) {
    if @groups.row(key) is some(group) {
      group.topics.has(key.1)
        and @holds.row(key) is none
        and @topics.row(key) is some(topic)
        and every other in group.topics {
          identical(@groups.row((key.0, other)), some(group))
            and @topics.row((key.0, other))?.discussed_in == topic.discussed_in
        }
    }
  }
}

// While a meeting is under way, the groups are still those that it counted.
spec fn State.discusses_its_own_groups(self) -> Bool {
  every key: (Text, Int) {
    if @meetings.row(key) is some(meeting)
        and meeting.stage is :discussing
        and meeting.count is some(count) {
      every standing in count.ranking { @is_whole_group(key.0, standing) }
    }
  }
}

pub spec fn State.is_whole_group(self, team_id: Str, standing: agenda.Standing) -> Bool {
  every other: Int {
    (other == standing.topic or standing.merged.has(other))
      == @are_together(team_id, standing.topic, other)
  }
}

// ## Ballots

// A vote would be lost if its meeting had been counted, or if its topic weren't waiting. Nor can
// its topic be held, since it could then be withdrawn.
spec fn State.can_count_every_vote(self) -> Bool {
  every key: (Text, Int, Text) {
    if @ballots.row(key) is some(stored) {
      stored.owner == key.2
        and @meetings.row((key.0, key.1))?.stage == :voting
        and every pick in ballot_box.picks_of(self, key.0, key.1, key.2) {
          @topics.row((key.0, pick)) is some(topic)
            and topic.discussed_in is none
            and @holds.row((key.0, pick)) is none
        }
    }
  }
}

fn ballots_await_the_count(before: State, after: State) -> Bool {
  after.ballots.all_changes(before.ballots, ((team_id, number, voter_id), _, new_ballot) => {
    stored = new_ballot else return true
    stored.owner == voter_id and after.is_voting(team_id, number)
  })
    and after.meetings.all_changes(before.meetings, ((team_id, number), _, _) => {
      not closes_voting(before, after, team_id, number)
        or after.ballots.count_under((team_id, number)) == 0
    })
}
