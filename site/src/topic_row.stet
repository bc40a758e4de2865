// A topic that's waiting.
import ../../src/topics { ShownTopic }
import ./topic_forms { TopicMenu }
import ./topic_parts { TopicText }
import ./waiting

pub view TopicRow(team_id: Text, topic: ShownTopic, on.edit) {
  <li class="card topic">
    <div class="topic-top">
      <WaitingText topic={topic}/>
      <TopicMenu team_id={team_id} topic={topic} on.edit={on.edit()}/>
    </div>
  </li>
}

pub view WaitingText(topic: ShownTopic) {
  live days = waiting.days_between(topic.posted_at, waiting.now)
  live missed = topic.tallies.size

  <div class="topic-text">
    <TopicText topic={topic} wait="Waiting {waiting.describe(@days, @missed)}" missed={@missed}/>
  </div>
}
