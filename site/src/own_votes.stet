// The user's votes in this meeting. A vote shows at once, and goes back if the server refuses it.
import ../../src/topics { ShownTopic }
import ../../src/votes

// `by_topic` has just the topics that they've voted for.
pub data OwnVotes { by_topic: Map<Int, Int>, left: Int }

// `saved_picks` has a topic's number once for each vote that the server has for it.
pub fn of(team_id: Str, allowance: Int, topics: [ShownTopic], saved_picks: [Int]) -> OwnVotes {
  unsaved = Server.votes.place.pending.filter(call => call.args.team_id == team_id)
  var by_topic = Map<Int, Int>()
  for topic in topics {
    latest = unsaved.last_where(call => call.args.topic == topic.number)
    count = latest?.args.count else saved_picks.count(pick => pick == topic.number)
    if count > 0 { by_topic[topic.number] = count }
  }

  OwnVotes { by_topic, left: max(0, allowance - by_topic.values().sum()) }
}

pub fn OwnVotes.on(self, topic: ShownTopic) -> Int { @by_topic.get(topic.number) else 0 }
