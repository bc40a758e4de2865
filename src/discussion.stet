// The meeting itself: working through the agenda, and then opening the next one's voting.
import calls { Edit, Seen }
import server/backend { User }
import ./access
import ./model/meeting { Meeting, Plan }
import ./model/topic { Notes, Topic }
import ./state { State }

fn under_way(db: State, caller: access.Member, number: Int) -> Meeting {
  saved = access.meeting_of(db, caller, number)
  match saved.stage {
    :voting => fail calls.invalid("Close the voting first.")
    :discussing if number == access.team_of(db, caller).meeting => saved
    else => fail calls.invalid("That retro has already finished.")
  }
}

// A tick can be taken back until the meeting finishes, and the topic then has its votes again.
// Both act on the topic's whole group.
export mutation set_discussed(
  user: User,
  edit db: State,
  team_id: Text,
  meeting: Int,
  topic: Int,
  is_discussed: Bool,
) {
  claim if (old db).is_valid() {
    every key: (Text, Int) {
      identical(db.topics.row(key), (old db).topics.row(key))
        or (key.0 == team_id and (old db).are_together(team_id, topic, key.1))
    }
  }

  claim if succeeds
      and (old db).topics.row((team_id, topic)) is some(was)
      and (was.discussed_in is none or was.discussed_in == meeting) {
    db.topics.row((team_id, topic))?.discussed_in == if is_discussed { some(meeting) } else { none }
  }

  caller = access.facilitator(db, user, team_id)
  standing = under_way(db, caller, meeting).agenda().first_where(it => it.covers(topic))
    else fail calls.invalid("That topic isn't on the agenda.")

  topics = standing.topics()
  if is_discussed {
    change_ticks(edit db, team_id, topics, from: none, to: meeting)
  } else {
    change_ticks(edit db, team_id, topics, from: meeting, to: none)
  }
}

fn change_ticks(edit db: State, team_id: Str, topics: [Int], from: Int?, to: Int?) {
  claim db.differs_only_in_topics(old db)
  claim has_changed_ticks(old db, db, team_id, topics, from, to)

  for done, number in topics {
    invariant has_changed_ticks(old db, db, team_id, topics[..done], from, to)

    if db.topics.get((team_id, number)) is some(saved) and saved.discussed_in == from {
      db.topics.put((team_id, number), Topic { ..saved, discussed_in: to })
    }
  }
}

spec fn has_changed_ticks(
  before: State,
  after: State,
  team_id: Str,
  topics: [Int],
  from: Int?,
  to: Int?,
) -> Bool {
  every key: (Text, Int) {
    if key.0 == team_id
        and topics.has(key.1)
        and before.topics.row(key) is some(was)
        and was.discussed_in == from {
      identical(after.topics.row(key), some(Topic { ..was, discussed_in: to }))
    } else {
      identical(after.topics.row(key), before.topics.row(key))
    }
  }
}

// For a meeting with time to spare. It names the topic, so that two facilitators who both press
// the button add only one.
export mutation take_next(user: User, edit db: State, team_id: Text, meeting: Int, topic: Int) {
  var saved = under_way(db, access.facilitator(db, user, team_id), meeting)
  if saved.has_on_agenda(topic) { return }
  saved.extra_slots += 1
  if not saved.has_on_agenda(topic) { fail calls.invalid("That topic isn't next in line.") }
  db.meetings.put((team_id, meeting), saved)
}

// Any member can take notes, during the meeting or after it.
export mutation write_notes(
  user: User,
  edit db: State,
  team_id: Text,
  topic: Int,
  change: Edit<Notes>,
) -> Notes {
  saved = access.topic_of(db, access.member(db, user, team_id), topic)
  notes = change.over(saved.notes)
  db.topics.put((team_id, topic), Topic { ..saved, notes })
  notes
}

// `ticked` is the topics that the facilitator saw as discussed, which now lose their votes for
// good.
export mutation finish(
  user: User,
  edit db: State,
  team_id: Text,
  meeting: Int,
  ticked: Seen<List<Int>>,
) {
  // A topic that time ran out on keeps its votes.
  claim identical(db.topics, (old db).topics)
  claim if succeeds {
    db.teams.row(team_id)?.meeting == meeting + 1
      and (old db).meetings.row((team_id, meeting)) is some(held)
      and db.meetings.row((team_id, meeting + 1)) is some(next)
      and next.plan.slots == held.plan.slots
      and next.plan.allowance == held.plan.allowance
  }

  caller = access.facilitator(db, user, team_id)
  saved = under_way(db, caller, meeting)
  on_agenda = saved.agenda().map(standing => standing.topic)
  ticked.check_unchanged(on_agenda.filter(topic => {
    access.find_topic(db, caller, topic)?.discussed_in == meeting
  }))

  db.meetings.put((team_id, meeting), Meeting { ..saved, stage: :finished })
  db.meetings.insert((team_id, meeting + 1), Meeting { plan: Plan { ..saved.plan, date: none } })
  _ = db.teams.update(team_id, team => { team.meeting = meeting + 1 })
}
