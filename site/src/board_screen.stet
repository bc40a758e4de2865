// A team's current meeting.
import calls
import icons { Icon }
import locale
import widgets/dialog
import ../../src/closing
import ../../src/meetings { CurrentMeeting }
import ../../src/results
import ../../src/teams
import ../../src/topics
import ../../src/votes { Turnout }
import ./clock
import ./meeting_board { MeetingBoard }
import ./own_votes
import ./plan_dialog { PlanDialog }
import ./screen_sharing
import ./team_layout { TeamLayout }
import ./topic_forms { NewTopicDialog }
import ./voting_board { VotingBoard }

view BoardScreen(team_id: Text) at "/teams/{team_id}" in TeamLayout {
  live team = await Server.teams.one(team_id)
  live meeting = await Server.meetings.current(team_id)
  live waiting_topics = await Server.topics.waiting(team_id)
  live my_votes = await Server.votes.mine(team_id)
  live turnout = await Server.votes.turnout(team_id)
  live outcome = await Server.results.current(team_id)
  live placed = own_votes.of(team_id, @meeting.plan.allowance, @waiting_topics, @my_votes.picks)
  live shown_votes = screen_sharing.shown_votes(@placed)
  live shown_topics = screen_sharing.shown_topics(@waiting_topics, @team.is_facilitator)

  var is_posting = false

  <title>"Retro {@meeting.number} · {@team.name}"</title>

  // Each part has a key, so that it starts afresh even in a tab that missed a whole meeting.
  if @outcome is some(outcome) {
    <MeetingBoard
      key={outcome.number}
      team_id={team_id}
      outcome={outcome}
      waiting={@shown_topics}
      is_facilitator={@team.is_facilitator}
      on.post={@is_posting = true}
    />
  } else {
    <VotingHeader
      key={@meeting.number}
      team_id={team_id}
      meeting={@meeting}
      turnout={@turnout}
      is_facilitator={@team.is_facilitator}
      on.post={@is_posting = true}
    />
    if @team.members == 1 {
      <div class="alert primary">
        <p>"It's just you so far. " <a href="/teams/{team_id}/members">"Invite your team"</a></p>
      </div>
    }
    <VotingBoard
      key={@meeting.number}
      team_id={team_id}
      meeting={@meeting}
      waiting={@shown_topics}
      own={@shown_votes}
      turnout={@turnout}
      is_facilitator={@team.is_facilitator}
    />
  }

  // This is outside both boards, so that it stays open if the voting closes while someone types.
  if @is_posting {
    <NewTopicDialog team_id={team_id} on.close={@is_posting = false}/>
  }
}

view VotingHeader(
  team_id: Text,
  meeting: CurrentMeeting,
  turnout: Turnout,
  is_facilitator: Bool,
  on.post,
) {
  var is_planning = false

  <header>
    <hgroup>
      <h1>"Retro {meeting.number}"</h1>
      <p class="summary">
        <span class="status success">"Voting is open"</span>
        <span>"Room for {meeting.plan.slots.with_noun("topic", "topics")}"</span>
        if meeting.plan.date is some(date) {
          has_passed = locale.local_date(clock.now) is some(today) and date < today
          <span>
            "{if has_passed { "Was planned" } else { "Planned" }} for {locale.date(date)}"
          </span>
        }
      </p>
    </hgroup>
    <div class="row">
      if is_facilitator {
        <button on.click={@is_planning = true}>
          <Icon name={icons.sliders_horizontal}/>"Plan"
        </button>
        <CloseButton team_id={team_id} meeting={meeting} turnout={turnout}/>
      }
      <button class="primary" on.click={on.post()}><Icon name={icons.plus}/>"Post a topic"</button>
    </div>
  </header>
  if @is_planning {
    <PlanDialog team_id={team_id} meeting={meeting} on.close={@is_planning = false}/>
  }
}

view CloseButton(team_id: Text, meeting: CurrentMeeting, turnout: Turnout) {
  live decision = calls.deciding_on(meeting.plan)

  fn close_voting() {
    number = meeting.number
    room = meeting.plan.slots.with_noun("topic", "topics")
    detail = "{turnout.voters} of {turnout.members} voted so far, and there's room for {room}. It can't be opened again."
    if await dialog.confirm("Close the voting?", detail, accept: "Build the agenda") {
      await Server.closing.close_voting(team_id, number, @decision.seen)
    }
  }

  <button on.click={await close_voting()}>
    <Icon name={icons.list_ordered}/>"Close the voting"
  </button>
}
