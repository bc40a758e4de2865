// A meeting's agenda, and the topics that missed it.
import icons { Icon }
import ../../src/discussion
import ../../src/results { Placing, Results }
import ../../src/topics { ShownTopic }
import ./notes { Notes, NotesText }
import ./topic_parts { MergedText, TopicText }
import ./vote_dots { CarriedDots, Dots, gained }
import ./wait_time

// `may_run` is true for a facilitator while the meeting is under way.
pub view AgendaList(team_id: Text, outcome: Results, may_run: Bool) {
  <h2>"Agenda"</h2>
  <ol class="topics agenda">
    for placing in outcome.agenda {
      is_discussed = placing.lead.discussed_in == outcome.number
      <PlacingRow
        placing={placing}
        outcome={outcome}
        shows_notes={true}
        class.discussed={is_discussed}
      >
        <div class="follow-up">
          <Notes team_id={team_id} topic={placing.lead}/>
          <div class="row end">
            <Status is_discussed={is_discussed} is_over={outcome.stage is :finished}/>
            if may_run {
              <TickButton team_id={team_id} meeting={outcome.number} placing={placing}/>
            }
          </div>
        </div>
      </PlacingRow>
    }
  </ol>
}

pub view LeftOverList(team_id: Text, outcome: Results, may_run: Bool) {
  if outcome.left_over.is_empty() { return }
  <hgroup class="cut">
    <h2>"Left over"</h2>
    <p>"These carry their votes into retro {outcome.number + 1}."</p>
  </hgroup>
  <ol class="topics left-over">
    for index, placing in outcome.left_over {
      <PlacingRow
        placing={placing}
        outcome={outcome}
        lost_tie={outcome.agenda.last()?.total == placing.total}
      >
        if may_run and index == 0 {
          <div class="follow-up">
            <span class="muted">"Time to spare? This is next in line."</span>
            <button
              class="small end"
              on.click={
                await Server.discussion.take_next(team_id, outcome.number, placing.lead.number)
              }
            >
              "Add to the agenda"
            </button>
          </div>
        }
      </PlacingRow>
    }
  </ol>
}

view PlacingRow(
  placing: Placing,
  outcome: Results,
  lost_tie: Bool = false,
  shows_notes: Bool = false,
  children: view(),
  ...li,
) {
  live lead = placing.lead
  live days = wait_time.days_between(@lead.posted_at, outcome.closed_at)
  live missed = outcome.number - @lead.first_meeting

  <li class="card topic" ...>
    <div class="topic-top">
      <span class="place">"{placing.place}"</span>
      <div class="topic-text">
        <TopicText
          topic={@lead}
          wait="Waited {wait_time.describe(@days, @missed)}"
          missed={@missed}
        />
        <div class="tally">
          <CarriedDots topic={@lead} merged={placing.merged} until={outcome.number}/>
          <Dots count={placing.added} tone={:fresh} aria-hidden="true"/>
          <span class="sum">"{placing.carried} carried + {placing.added} new"</span>
          if lost_tie { <span class="badge tie">"Tied with an older topic"</span> }
        </div>
      </div>
      <p class="total">
        <strong>"{placing.total}"</strong>
        if placing.total == 1 { " vote" } else { " votes" }
      </p>
    </div>
    if not placing.merged.is_empty() {
      <ul class="merged">
        for other in placing.merged {
          <MergedRow topic={other} meeting={outcome.number} shows_notes={shows_notes}/>
        }
      </ul>
    }
    children()
  </li>
}

// Its notes can't be edited here, since those that are taken on a group are its lead's.
view MergedRow(topic: ShownTopic, meeting: Int, shows_notes: Bool) {
  live carried = topic.tallies[..meeting - topic.first_meeting].sum()

  <li>
    <MergedText topic={topic}>
      <p class="tally share">"Brought {@carried} carried + {gained(topic, meeting)} new"</p>
      if shows_notes { <NotesText topic={topic}/> }
    </MergedText>
  </li>
}

view Status(is_discussed: Bool, is_over: Bool) {
  if is_discussed {
    <span class="badge success outcome"><Icon name={icons.check}/>"Discussed"</span>
  } else if is_over {
    <span class="badge warning outcome">"Not reached, so it kept its votes"</span>
  }
}

view TickButton(team_id: Text, meeting: Int, placing: Placing) {
  live lead = placing.lead
  live is_discussed = @lead.discussed_in == meeting
  live label = if @is_discussed { "Undo" } else { "Mark as discussed" }

  <button
    class="small"
    class.ghost={@is_discussed}
    aria-label="{@label}: {@lead.wording.title}"
    on.click={
      await Server.discussion.set_discussed(team_id, meeting, @lead.number, not @is_discussed)
    }
  >
    {@label}
  </button>
}
