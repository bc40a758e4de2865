// A meeting's agenda, and the topics that missed it.
import calls
import server/backend { User }
import ./access { Member }
import ./model/agenda { Standing }
import ./model/meeting { Stage }
import ./state { State }
import ./topics { TopicCard }

pub data Placing { key place: Int, topic: TopicCard, carried: Int, added: Int, total: Int }

pub data Results {
  number: Int,
  stage: Stage,
  closed_at: Moment,
  voters: Int,
  agenda: List<Placing>,
  left_over: List<Placing>,
}

export query of_meeting(user: User, db: State, team_id: Text, number: Int) -> Results {
  find(db, access.member(db, user, team_id), number)
    else fail calls.not_found("That retro's voting hasn't closed yet.")
}

// This is none while the voting is open.
export query current(user: User, db: State, team_id: Text) -> Results? {
  caller = access.member(db, user, team_id)
  find(db, caller, access.team_of(db, caller).meeting)
}

fn find(db: State, caller: Member, number: Int) -> Results? {
  meeting = access.meeting_of(db, caller, number)
  count = try meeting.count
  ranked = placings(db, caller, count.ranking)
  last_place = meeting.agenda().size
  Results {
    number,
    stage: meeting.stage,
    closed_at: count.closed_at,
    voters: count.voters,
    agenda: ranked.filter(it => it.place <= last_place),
    left_over: ranked.filter(it => it.place > last_place),
  }
}

fn placings(db: State, caller: Member, ranking: [Standing]) -> List<Placing> {
  var found = List<Placing>()
  for index, standing in ranking {
    // A topic that never got a vote may have been withdrawn since.
    saved = access.find_topic(db, caller, standing.topic) else continue
    found.push(Placing {
      place: index + 1,
      topic: topics.card(db, caller, standing.topic, saved),
      carried: standing.carried,
      added: standing.added,
      total: standing.total(),
    })
  }

  found
}
