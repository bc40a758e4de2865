// One topic's votes on the voting board, and the buttons that place them.
import calls
import icons { Icon }
import ../../src/topics { ShownTopic }
import ../../src/votes
import ./own_votes { OwnVotes }
import ./topic_forms { OpenForVotesButton }
import ./topic_parts { votes_text }
import ./vote_dots { CarriedDots, Dots }

pub view VoteBar(team_id: Text, meeting: Int, topic: ShownTopic, own: OwnVotes?) {
  live title: Text = topic.wording.title
  live decision = calls.deciding_on(@title)
  live mine = own?.on(topic) else 0
  live carried = topic.tallies.sum()

  <div class="vote-bar">
    <div class="tally">
      <CarriedDots topic={topic} until={meeting}/>
      if not topic.tallies.is_empty() {
        <span class="carried">"{votes_text(@carried)} carried"</span>
      }
      if @mine > 0 {
        <Dots count={@mine} tone={:mine} aria-hidden="true"/>
        <span>"{@mine} of yours"</span>
      }
      if topic.is_held {
        <span class="badge warning held">"Opens for votes shortly"</span>
      }
    </div>
    if topic.is_held {
      if topic.may_edit { <OpenForVotesButton team_id={team_id} topic={topic}/> }
    } else if own?.left is some(left) {
      <div class="stepper" class.used={@mine > 0}>
        <button
          class="ghost icon"
          aria-label="Take a vote from {@title}"
          disabled={@mine == 0}
          on.click={Server.votes.place(team_id, meeting, topic.number, @decision.seen, @mine - 1)}
        >
          <Icon name={icons.minus}/>
        </button>
        <output aria-label="Your votes for {@title}">"{@mine}"</output>
        <button
          class="ghost icon"
          aria-label="Vote for {@title}"
          disabled={left == 0}
          on.click={Server.votes.place(team_id, meeting, topic.number, @decision.seen, @mine + 1)}
        >
          <Icon name={icons.plus}/>
        </button>
      </div>
    }
  </div>
}
