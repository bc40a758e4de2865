// A topic that's waiting.
import ../../src/topics { TopicCard }
import ./topic_forms { TopicMenu }
import ./topic_parts { TopicText }
import ./waiting

// `children` goes along the bottom.
pub view TopicRow(team_id: Text, topic: TopicCard, children: view()) {
  live days = waiting.days_between(topic.posted_at, waiting.now)
  live missed = topic.tallies.size

  <li class="card topic">
    <div class="topic-top">
      <div class="topic-text">
        <TopicText
          topic={topic}
          wait="Waiting {waiting.describe(@days, @missed)}"
          missed={@missed}
        />
      </div>
      if topic.may_edit { <TopicMenu team_id={team_id} topic={topic}/> }
    </div>
    children()
  </li>
}
