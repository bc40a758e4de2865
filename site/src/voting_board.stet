// The board while the voting is open.
import calls
import icons { Icon }
import ../../src/meetings { CurrentMeeting }
import ../../src/topics { ShownTopic }
import ../../src/votes { Turnout }
import ./cards
import ./merge_dialog { MergeDialog }
import ./own_votes { OwnVotes }
import ./posted_by { PostedByMenu }
import ./screen_sharing { SharingSwitch }
import ./searching
import ./topic_forms { OpenForVotesButton, EditTopicDialog }
import ./topic_parts { votes_text }
import ./vote_dots { CarriedDots, Dots }
import ./voting_card { VotingCard }

// `own` is none while the user's votes are hidden.
pub view VotingBoard(
  team_id: Text,
  meeting: CurrentMeeting,
  waiting: List<ShownTopic>,
  own: OwnVotes?,
  turnout: Turnout,
  is_facilitator: Bool,
) {
  var typed = ""
  var poster = posted_by.Choice.anyone
  var editing: Int? = none
  var merging: Int? = none
  live board = cards.of(waiting)
  live search = searching.read(@typed)
  live found = @board.filter(card => @poster.keeps(card) and @search.keeps(card))
  live carried_over = @found
    .filter(card => not card.lead.tallies.is_empty())
    .sorted_by(card => (-card.carried(), card.lead.number))
  live fresh = @found.filter(card => card.lead.tallies.is_empty())

  <div class="with-aside">
    <div class="stack">
      // Whoever is chosen stays in sight, even if the board empties.
      if not waiting.is_empty() or @poster is not :anyone {
        <div class="filters">
          <input
            type="search"
            aria-label="Search the board"
            placeholder={searching.hint}
            value={edit @typed}
          />
          <PostedByMenu waiting={waiting} chosen={edit @poster}/>
        </div>
      }
      if waiting.is_empty() {
        <p class="empty">
          "Nothing is waiting. What slowed you down lately, or went well? Post it, however small."
        </p>
      } else if @found.is_empty() {
        <p class="empty" role="status">
          if @poster is :anyone { {searching.no_matches} } else { "Nothing matches your filter." }
        </p>
      }
      for (heading, section) in [("New this time", @fresh), ("Carried over", @carried_over)]
          key heading {
        if section.is_empty() { continue }
        <h2>{heading} " " <span class="badge">"{section.size}"</span></h2>
        <ul class="topics">
          for card in section key card.lead.number {
            <VotingCard
              team_id={team_id}
              meeting={meeting.number}
              card={card}
              own={own}
              is_facilitator={is_facilitator}
              may_merge={is_facilitator and @board.size > 1 and not card.lead.is_held}
              on.edit={@editing = value}
              on.merge={@merging = card.lead.number}
            >
              view votes(topic) {
                <VoteBar team_id={team_id} meeting={meeting.number} topic={topic} own={own}/>
              }
            </VotingCard>
          }
        </ul>
      }
    </div>
    <aside class="stack">
      <Allowance allowance={meeting.plan.allowance} own={own}/>
      <div class="card stack turnout">
        <h2>"{turnout.voters} of {turnout.members} voted so far"</h2>
        <progress aria-label="Turnout" max={turnout.members} value={turnout.voters}></progress>
        <p class="muted">
          "New votes are sealed until the voting closes. Then they're added to what each topic has carried, and the highest totals make the agenda. The older topic wins a tie."
        </p>
        <SharingSwitch/>
      </div>
    </aside>
  </div>
  <EditTopicDialog team_id={team_id} topics={waiting} number={edit @editing}/>
  <MergeDialog team_id={team_id} meeting={meeting.number} board={@board} number={edit @merging}/>
}

view Allowance(allowance: Int, own: OwnVotes?) {
  <div class="card allowance">
    if own?.left is some(left) {
      <h2 aria-live="polite">"You have {left} of {votes_text(allowance)} left"</h2>
      <div class="purse" aria-hidden="true">
        <Dots count={left} tone={:mine}/>
        <Dots count={allowance - left} tone={:spent}/>
      </div>
    } else {
      <h2>"Your votes are hidden"</h2>
    }
  </div>
}

view VoteBar(team_id: Text, meeting: Int, topic: ShownTopic, own: OwnVotes?) {
  live title: Text = topic.wording.title
  live decision = calls.deciding_on(@title)
  live mine = own?.on(topic) else 0
  live carried = topic.tallies.sum()

  <div class="vote-bar">
    <div class="tally">
      <CarriedDots topic={topic} until={meeting}/>
      if not topic.tallies.is_empty() {
        <span class="carried">"{votes_text(@carried)} carried"</span>
      }
      if @mine > 0 {
        <Dots count={@mine} tone={:mine} aria-hidden="true"/>
        <span>"{@mine} of yours"</span>
      }
      if topic.is_held {
        <span class="badge warning held">"Opens for votes shortly"</span>
      }
    </div>
    if topic.is_held {
      if topic.may_edit { <OpenForVotesButton team_id={team_id} topic={topic}/> }
    } else if own?.left is some(left) {
      <div class="stepper" class.used={@mine > 0}>
        <button
          class="ghost icon"
          aria-label="Take a vote from {@title}"
          disabled={@mine == 0}
          on.click={Server.votes.place(team_id, meeting, topic.number, @decision.seen, @mine - 1)}
        >
          <Icon name={icons.minus}/>
        </button>
        <output aria-label="Your votes for {@title}">"{@mine}"</output>
        <button
          class="ghost icon"
          aria-label="Vote for {@title}"
          disabled={left == 0}
          on.click={Server.votes.place(team_id, meeting, topic.number, @decision.seen, @mine + 1)}
        >
          <Icon name={icons.plus}/>
        </button>
      </div>
    }
  </div>
}
