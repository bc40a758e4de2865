// A meeting's agenda, and the topics that missed it.
import calls
import json { Json }
import server/backend { User }
import ./access { Member }
import ./model/agenda { Standing }
import ./model/meeting { Stage }
import ./state { State }
import ./topics { ShownTopic }

// A group, or a topic that's alone and so leads itself. `merged` is the rest of the group as it was
// at the count.
pub data Placing {
  key place: Int,
  lead: ShownTopic,
  merged: List<ShownTopic>,
  carried: Int,
  added: Int,
  total: Int,
}

// Tabs that were opened on an earlier release know the lead by this name.
pub Placing is Json { lead as "topic" }

pub data Results {
  number: Int,
  stage: Stage,
  closed_at: Moment,
  voters: Int,
  agenda: List<Placing>,
  left_over: List<Placing>,
}

export query of_meeting(user: User, db: State, team_id: Text, number: Int) -> Results {
  claim if succeeds { shows_result(result, db, team_id, number) }

  find(db, access.member(db, user, team_id), number)
    else fail calls.not_found("That retro's voting hasn't closed yet.")
}

// This is none while the voting is open.
export query current(user: User, db: State, team_id: Text) -> Results? {
  claim if succeeds and db.teams.row(team_id) is some(team) {
    if result is some(shown) {
      shows_result(shown, db, team_id, team.meeting)
    } else {
      db.meetings.row((team_id, team.meeting))?.count is none
    }
  }

  caller = access.member(db, user, team_id)
  find(db, caller, access.team_of(db, caller).meeting)
}

fn find(db: State, caller: Member, number: Int) -> Results? {
  meeting = access.meeting_of(db, caller, number)
  count = try meeting.count
  chosen = meeting.agenda()
  Results {
    number,
    stage: meeting.stage,
    closed_at: count.closed_at,
    voters: count.voters,
    agenda: placings(db, caller, chosen, 1),
    left_over: placings(db, caller, meeting.left_over(), chosen.size + 1),
  }
}

fn placings(db: State, caller: Member, standings: [Standing], first_place: Int) -> List<Placing> {
  claim lists(result, db, caller.team_id, standings)

  var found = List<Placing>()
  for index, standing in standings {
    // A topic that never got a vote may have been withdrawn since.
    saved = access.find_topic(db, caller, standing.topic) else continue
    found.push(Placing {
      place: first_place + index,
      lead: topics.as_shown(db, caller, standing.topic, saved),
      merged: standing.merged.map(number => {
        other = access.find_topic(db, caller, number) else panic("it was counted in a group")
        topics.as_shown(db, caller, number, other)
      }),
      carried: standing.carried,
      added: standing.added,
      total: standing.total(),
    })
  }

  found
}

// The screens get the two lists that agenda.nobody_is_passed_over is about, cut where the plan
// says.
spec fn shows_result(shown: Results, db: State, team_id: Str, number: Int) -> Bool {
  meeting = db.meetings.row((team_id, number)) else return false
  count = meeting.count else return false
  room = Size.of(meeting.plan.slots + meeting.extra_slots) else return false
  lists(shown.agenda, db, team_id, agenda.chosen(count.ranking, room))
    and lists(shown.left_over, db, team_id, agenda.left_over(count.ranking, room))
}

// Each topic that hasn't been withdrawn is there, in order, with its total and the group that it
// led.
spec fn lists(shown: [Placing], db: State, team_id: Str, standings: [Standing]) -> Bool {
  kept = standings.filter(it => db.topics.row((team_id, it.topic)) is not none)
  shown.map(it => (it.lead.number, it.total)) == kept.map(it => (it.topic, it.carried + it.added))
    and every i in 0..shown.size { shown[i].merged.map(it => it.number) == kept[i].merged }
}
