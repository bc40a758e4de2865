// What a team has discussed.
import fields
import server/backend { User }
import ./access
import ./state { State }

pub data PastMeeting { key number: Int, closed_at: Moment, discussed: Int, voters: Int }

// `votes` is the total that it had when it was discussed, and `missed` is how many meetings it had
// waited through. A group has one of these, which is its lead's, with the notes of them all.
//
// `other_titles` has one to a line. It stays text since tabs that were opened on an earlier release
// read it as text, and Stet wouldn't tell them that its type had changed.
pub data PastTopic {
  key number: Int,
  title: Text,
  other_titles: Text,
  notes: Text,
  meeting: Int,
  votes: Int,
  missed: Int,
}

pub PastTopic is fields.Fields

// Both lists have the latest meeting first, and leave out one that's still under way.
pub data History { meetings: List<PastMeeting>, topics: List<PastTopic> }

export query of_team(user: User, db: State, team_id: Text) -> History {
  caller = access.member(db, user, team_id)
  var history = History { meetings: [], topics: [] }
  for number in reverse 1..access.team_of(db, caller).meeting {
    meeting = access.meeting_of(db, caller, number)
    count = meeting.count else panic("an earlier meeting has been counted")
    discussed = meeting.agenda().filter_map(standing => {
      saved = try access.find_topic(db, caller, standing.topic)
      if saved.discussed_in != number { return none }
      others = standing.merged.map(other => access.topic_of(db, caller, other))
      notes = [saved.notes] + others.map(it => copy it.notes)
      some(PastTopic {
        number: standing.topic,
        title: saved.wording.title,
        other_titles: others.map(it => copy it.wording.title).join("\n"),
        notes: notes.filter(it => not it.is_blank()).join("\n"),
        meeting: number,
        votes: standing.total(),
        missed: number - saved.first_meeting,
      })
    })

    history.meetings.push(PastMeeting {
      number,
      closed_at: count.closed_at,
      discussed: discussed.size,
      voters: count.voters,
    })

    history.topics.append(discussed)
  }

  history
}
