// Votes, drawn as the sticky dots that teams put on a whiteboard.
import ../../src/topics { ShownTopic }
import ./topic_parts { votes_text }

pub type Tone = carried | fresh | mine | spent

// Past this many in one group, the rest are given as a number.
const most_dots = 20

pub view Dots(count: Int, tone: Tone, ...span) {
  <span class="dots dots-{tone.name}" ...>
    for i in 0..min(count, most_dots) { <i></i> }
    if count > most_dots { "+{count - most_dots}" }
  </span>
}

// It gained nothing in a meeting that came before it was posted.
pub fn gained(topic: ShownTopic, meeting: Int) -> Int {
  topic.tallies.get(meeting - topic.first_meeting) else 0
}

// One run of dots for each meeting in which a topic gained votes, before meeting `until`. If it
// leads a group, pass the others as `merged` to count theirs too.
pub view CarriedDots(topic: ShownTopic, merged: List<ShownTopic> = [], until: Int) {
  for index, own in topic.tallies key index {
    meeting = topic.first_meeting + index
    count = own + merged.sum(other => gained(other, meeting))
    if count > 0 and meeting < until {
      label = "{votes_text(count)} from retro {meeting}"
      <Dots count={count} tone={:carried} role="img" aria-label={label} data-tip={label}/>
    }
  }
}
