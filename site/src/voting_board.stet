// The board while the voting is open.
import calls
import icons { Icon }
import ../../src/meetings { CurrentMeeting }
import ../../src/topics { ShownTopic }
import ../../src/votes { Turnout }
import ./cards { Card }
import ./merge_dialog { MergeDialog }
import ./posted_by { PostedByMenu }
import ./screen_sharing { SharingSwitch }
import ./searching
import ./topic_forms { OpenButton, OpenEditor }
import ./topic_parts { votes_text }
import ./vote_dots { CarriedDots, Dots }
import ./voting_card { VotingCard }

// `saved_picks` has a topic's number once for each of the user's votes on it.
pub view VotingBoard(
  team_id: Text,
  meeting: CurrentMeeting,
  waiting: List<ShownTopic>,
  saved_picks: List<Int>,
  turnout: Turnout,
  is_facilitator: Bool,
) {
  // A vote shows at once, and goes back if the server refuses it.
  fn my_votes(topic: Int) -> Int {
    latest = Server.votes.place.pending.last_where(call => {
      call.args.team_id == team_id and call.args.topic == topic
    })

    latest?.args.count else saved_picks.count(pick => pick == topic)
  }

  fn my_group_votes(card: Card) -> Int {
    if screen_sharing.is_on or card.merged.is_empty() { return 0 }
    card.topics().sum(topic => my_votes(topic.number))
  }

  var typed = ""
  var poster = posted_by.Choice.anyone
  var editing: Int? = none
  var merging: Int? = none
  live board = cards.of(waiting)
  live search = searching.read(@typed)
  live found = @board.filter(card => @poster.keeps(card) and @search.keeps(card))
  live left = max(0, meeting.plan.allowance - waiting.sum(topic => my_votes(topic.number)))
  live carried_over = @found
    .filter(card => not card.lead.tallies.is_empty())
    .sorted_by(card => (-card.carried(), card.lead.number))
  live fresh = @found.filter(card => card.lead.tallies.is_empty())

  <div class="with-aside">
    <div class="stack">
      // Whoever is chosen stays in sight, even if the board empties.
      if not waiting.is_empty() or @poster is not :anyone {
        <div class="filters">
          <input
            type="search"
            aria-label="Search the board"
            placeholder={searching.hint}
            value={edit @typed}
          />
          <PostedByMenu waiting={waiting} chosen={edit @poster}/>
        </div>
      }
      if waiting.is_empty() {
        <p class="empty">
          "Nothing is waiting. What slowed you down lately, or went well? Post it, however small."
        </p>
      } else if @found.is_empty() {
        <p class="empty" role="status">
          if @poster is :anyone { {searching.no_matches} } else { "Nothing matches your filter." }
        </p>
      }
      for (heading, section) in [("New this time", @fresh), ("Carried over", @carried_over)]
          key heading {
        if section.is_empty() { continue }
        <h2>{heading} " " <span class="badge">"{section.size}"</span></h2>
        <ul class="topics">
          for card in section key card.lead.number {
            <VotingCard
              team_id={team_id}
              meeting={meeting.number}
              card={card}
              mine={my_group_votes(card)}
              is_facilitator={is_facilitator}
              may_merge={is_facilitator and @board.size > 1 and not card.lead.is_held}
              on.edit={@editing = value}
              on.merge={@merging = card.lead.number}
            >
              view votes(topic) {
                <VoteBar
                  team_id={team_id}
                  meeting={meeting.number}
                  topic={topic}
                  mine={my_votes(topic.number)}
                  left={@left}
                  is_hidden={screen_sharing.is_on}
                />
              }
            </VotingCard>
          }
        </ul>
      }
    </div>
    <aside class="stack">
      <Allowance allowance={meeting.plan.allowance} left={@left} is_hidden={screen_sharing.is_on}/>
      <div class="card stack turnout">
        <h2>"{turnout.voters} of {turnout.members} voted so far"</h2>
        <progress aria-label="Turnout" max={turnout.members} value={turnout.voters}></progress>
        <p class="muted">
          "New votes are sealed until the voting closes. Then they're added to what each topic has carried, and the highest totals make the agenda. The older topic wins a tie."
        </p>
        <SharingSwitch/>
      </div>
    </aside>
  </div>
  <OpenEditor team_id={team_id} topics={waiting} number={edit @editing}/>
  <MergeDialog team_id={team_id} meeting={meeting.number} board={@board} number={edit @merging}/>
}

view Allowance(allowance: Int, left: Int, is_hidden: Bool) {
  <div class="card allowance">
    if is_hidden {
      <h2>"Your votes are hidden"</h2>
    } else {
      <h2 aria-live="polite">"You have {left} of {votes_text(allowance)} left"</h2>
      <div class="purse" aria-hidden="true">
        <Dots count={left} tone={:mine}/>
        <Dots count={allowance - left} tone={:spent}/>
      </div>
    }
  </div>
}

view VoteBar(
  team_id: Text,
  meeting: Int,
  topic: ShownTopic,
  mine: Int,
  left: Int,
  is_hidden: Bool,
) {
  live title: Text = topic.wording.title
  live decision = calls.deciding_on(@title)
  live carried = topic.tallies.sum()

  <div class="vote-bar">
    <div class="tally">
      <CarriedDots topic={topic} until={meeting}/>
      if not topic.tallies.is_empty() {
        <span class="carried">"{votes_text(@carried)} carried"</span>
      }
      if mine > 0 and not is_hidden {
        <Dots count={mine} tone={:mine} aria-hidden="true"/>
        <span>"{mine} of yours"</span>
      }
      if topic.is_held {
        <span class="badge warning held">"Opens for votes shortly"</span>
      }
    </div>
    if topic.is_held {
      if topic.may_edit { <OpenButton team_id={team_id} topic={topic}/> }
    } else if not is_hidden {
      <div class="stepper" class.used={mine > 0}>
        <button
          class="ghost icon"
          aria-label="Take a vote from {@title}"
          disabled={mine == 0}
          on.click={Server.votes.place(team_id, meeting, topic.number, @decision.seen, mine - 1)}
        >
          <Icon name={icons.minus}/>
        </button>
        <output aria-label="Your votes for {@title}">"{mine}"</output>
        <button
          class="ghost icon"
          aria-label="Vote for {@title}"
          disabled={left == 0}
          on.click={Server.votes.place(team_id, meeting, topic.number, @decision.seen, mine + 1)}
        >
          <Icon name={icons.plus}/>
        </button>
      </div>
    }
  </div>
}
