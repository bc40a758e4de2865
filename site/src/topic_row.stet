// A topic that has been posted during a meeting, for the next one.
import ../../src/topics { ShownTopic }
import ./topic_forms { TopicMenu }
import ./topic_parts { WaitingText }

pub view TopicRow(team_id: Text, topic: ShownTopic, on.edit) {
  <li class="card topic">
    <div class="topic-top">
      <WaitingText topic={topic}/>
      <TopicMenu team_id={team_id} topic={topic} on.edit={on.edit()}/>
    </div>
  </li>
}
