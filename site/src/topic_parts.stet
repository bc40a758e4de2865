// The parts of a topic that several screens show.
import icons { Icon }
import ../../src/model/topic { Kind }
import ../../src/topics { ShownTopic }
import ./clock
import ./wait_time

pub table kind_label(kind: Kind) -> Str {
  :annoyance => "Annoyance"
  :idea      => "Idea"
  :question  => "Question"
  :win       => "Went well"
}

pub fn votes_text(count: Int) -> Text { count.with_noun("vote", "votes") }

// From this many missed meetings on, a topic's wait is highlighted.
const long_wait = 3

// `wait` says how long it has waited, and `missed` is how many meetings that spans.
pub view TopicText(topic: ShownTopic, wait: Str, missed: Int) {
  <h3>{topic.wording.title}</h3>
  <BelowTitle topic={topic}>
    <span class="wait" class.long={missed >= long_wait}><Icon name={icons.hourglass}/>{wait}</span>
  </BelowTitle>
}

// A topic that's on the board, with its wait until now.
pub view WaitingText(topic: ShownTopic) {
  live days = wait_time.days_between(topic.posted_at, clock.now)
  live missed = topic.tallies.size

  <div class="topic-text">
    <TopicText topic={topic} wait="Waiting {wait_time.describe(@days, @missed)}" missed={@missed}/>
  </div>
}

// A topic that's in a group, and doesn't lead it. The group's wait is its lead's.
pub view MergedText(topic: ShownTopic, children: view()) {
  <div class="topic-text">
    <h4>{topic.wording.title}</h4>
    <BelowTitle topic={topic}/>
    children()
  </div>
}

// `children` comes after the other facts.
view BelowTitle(topic: ShownTopic, children: view()) {
  live wording = topic.wording

  if not @wording.details.is_blank() { <p class="details">{@wording.details}</p> }
  <p class="facts">
    <span class="kind kind-{@wording.kind.name}">{kind_label(@wording.kind)}</span>
    <span class="byline">"#{topic.number} by {topic.author else "a teammate"}"</span>
    if topic.is_edited {
      <span class="edited">
        if topic.editor is some(name) { "Edited by {name}" } else { "Edited" }
      </span>
    }
    children()
  </p>
}
