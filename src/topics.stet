// Posting topics, and the list of those that are waiting.
//
// Once anyone has voted, only a held topic can be retitled or withdrawn. If just those with sealed
// votes were refused, a facilitator could try each one, and read a ballot off the refusals.
import calls { Edit, Seen }
import server/backend { Now, User }
import ./access
import ./holds
import ./model/topic { board_capacity, Hold, hold_time, Notes, Topic, Wording }
import ./state { State }

// One topic, as the caller may see it. `author`, `author_id` and `editor` are none if the author
// left their name off, and `is_mine` holds for its author either way. `lead` is the number of the
// oldest topic in the group that it's in now, or else its own.
pub data ShownTopic {
  key number: Int,
  wording: Wording,
  author: Text?,
  author_id: Text?,
  is_mine: Bool,
  is_edited: Bool,
  editor: Text?,
  posted_at: Moment,
  first_meeting: Int,
  tallies: List<Size>,
  discussed_in: Int?,
  notes: Notes,
  is_held: Bool,
  lead: Int,
  may_edit: Bool,
}

// Unlike holds.is_held, this calls a topic held for as long as it has a row. Asking the time would
// have every open board run its queries again every two seconds. A job removes the row as the hold
// ends, and a mutation that depends on it asks the time.
pub fn as_shown(db: State, caller: access.Member, number: Int, saved: Topic) -> ShownTopic {
  claim if saved.hides_author {
    result.author is none and result.author_id is none and result.editor is none
  }

  claim result.is_edited == saved.is_edited
  claim result.number == number and result.tallies == saved.tallies
  claim result.posted_at == saved.posted_at and result.first_meeting == saved.first_meeting

  ShownTopic {
    number,
    wording: saved.wording,
    author: access.author_name(db, saved),
    author_id: access.author_id(saved),
    is_mine: access.is_author(caller, saved),
    is_edited: saved.is_edited,
    editor: access.editor_name(db, saved),
    posted_at: saved.posted_at,
    first_meeting: saved.first_meeting,
    tallies: saved.tallies,
    discussed_in: saved.discussed_in,
    notes: saved.notes,
    is_held: db.holds.has((caller.team_id, number)),
    lead: db.group_of(caller.team_id, number)[0],
    may_edit: access.may_edit(caller, saved),
  }
}

export query waiting(user: User, db: State, team_id: Text) -> List<ShownTopic> {
  // However long it has waited, a topic stays on the board with its votes until it's discussed.
  claim if succeeds {
    every number: Int {
      result.any(shown => shown.number == number)
        == (db.topics.row((team_id, number)) is some(saved) and saved.discussed_in is none)
    }
  }

  claim if succeeds {
    every shown in result {
      db.topics.row((team_id, shown.number)) is some(saved)
        and shown.tallies == saved.tallies
        and shown.posted_at == saved.posted_at
    }
  }

  // The page filters by these. Only its author learns whose an unsigned topic is.
  claim if succeeds {
    every shown in result {
      db.topics.row((team_id, shown.number)) is some(saved)
        and shown.is_mine == (saved.author_id == user.id)
        and if saved.hides_author {
          shown.author_id is none and shown.author is none
        } else {
          shown.author_id == saved.author_id
        }
    }
  }

  // The page puts it on the card of the oldest topic in its group.
  claim if succeeds and db.is_valid() {
    every shown in result {
      db.are_together(team_id, shown.number, shown.lead) and every other: Int {
        if db.are_together(team_id, shown.number, other) { shown.lead <= other }
      }
    }
  }

  caller = access.member(db, user, team_id)
  access.waiting_topics(db, caller).map(((number, saved)) => as_shown(db, caller, number, saved))
}

// Returns the topic's number.
export mutation post(
  user: User,
  now: Now,
  edit db: State,
  team_id: Text,
  wording: Wording,
  hides_author: Bool,
) -> Int {
  claim if succeeds {
    db.topics.row((team_id, result)) is some(saved)
      and saved.wording == wording
      and saved.hides_author == hides_author
  }

  caller = access.member(db, user, team_id)
  (current, meeting) = access.current_meeting(db, caller)
  first_meeting = if meeting.stage is :voting { current } else { current + 1 }
  topic = Topic { wording, author_id: user.id, hides_author, posted_at: now, first_meeting }

  var team = access.team_of(db, caller)
  team.topics_posted += 1
  db.topics.insert((team_id, team.topics_posted), topic)
  if meeting.stage is :voting and has_sealed_ballots(db, caller) {
    db.holds.insert((team_id, team.topics_posted), Hold { ends_at: now + hold_time })
  }

  db.teams.put(team_id, team)
  if db.board_size(team_id) > board_capacity {
    fail calls.invalid("The board is full. Some topics have to be discussed or withdrawn first.")
  }

  team.topics_posted
}

export mutation reword(
  user: User,
  now: Now,
  edit db: State,
  team_id: Text,
  number: Int,
  change: Edit<Wording>,
) -> Wording {
  caller = access.member(db, user, team_id)
  saved = access.topic_to_edit(db, caller, number)
  wording = change.over(saved.wording)
  if wording.title != saved.wording.title {
    if saved.votes() > 0 {
      fail calls.invalid(
        "This topic has votes, so its title has to stay. You can edit the details."
      )
    }

    if db.groups.has((team_id, number)) {
      fail calls.invalid(
        "This topic is in a group, so its title has to stay. You can edit the details."
      )
    }

    if db.has_been_counted_in_group(team_id, number) {
      fail calls.invalid(
        "This topic has been counted in a group, so its title has to stay. You can edit the details."
      )
    }

    if db.has_been_on_agenda(team_id, number) {
      fail calls.invalid(
        "This topic has been on an agenda, so its title has to stay. You can edit the details."
      )
    }

    if may_have_sealed_votes(db, caller, number, now) {
      fail calls.invalid(
        "People have started voting, so titles have to stay. You can edit the details."
      )
    }
  }

  db.topics.put((team_id, number), saved.reworded(wording, user.id))
  wording
}

export mutation withdraw(
  user: User,
  now: Now,
  edit db: State,
  team_id: Text,
  number: Int,
  seen: Seen<Wording>,
) {
  caller = access.member(db, user, team_id)
  saved = access.topic_to_edit(db, caller, number)
  seen.check_unchanged(saved.wording)
  if saved.votes() > 0 {
    fail calls.invalid("This topic has votes, so it stays until it's discussed.")
  }

  if db.groups.has((team_id, number)) {
    fail calls.invalid("This topic is in a group, so it can't be withdrawn.")
  }

  if db.has_been_counted_in_group(team_id, number) {
    fail calls.invalid("This topic has been counted in a group, so it stays until it's discussed.")
  }

  if may_have_sealed_votes(db, caller, number, now) {
    fail calls.invalid("People have started voting, so every topic stays for this retro.")
  }

  (_, meeting) = access.current_meeting(db, caller)
  if meeting.count is some(count) and count.ranking.any(standing => standing.topic == number) {
    fail calls.invalid("This topic is part of the retro that's under way.")
  }

  if not saved.notes.is_blank() {
    fail calls.invalid("This topic has notes in the history. To withdraw it, clear those first.")
  }

  db.topics.remove((team_id, number))
  db.holds.remove((team_id, number))
}

// Ends a topic's hold, if it still has one.
export mutation open_for_votes(
  user: User,
  edit db: State,
  team_id: Text,
  number: Int,
  seen: Seen<Wording>,
) {
  claim if succeeds { db.holds.row((team_id, number)) is none }
  claim db.holds.differs_only_at((old db).holds, (team_id, number))

  seen.check_unchanged(access.topic_to_edit(db, access.member(db, user, team_id), number).wording)
  db.holds.remove((team_id, number))
}

fn may_have_sealed_votes(db: State, caller: access.Member, number: Int, now: Moment) -> Bool {
  has_sealed_ballots(db, caller) and not holds.is_held(db, caller.team_id, number, now)
}

fn has_sealed_ballots(db: State, caller: access.Member) -> Bool {
  db.voter_count(caller.team_id, access.team_of(db, caller).meeting) > 0
}
