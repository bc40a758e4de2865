// A team's current meeting.
import icons { Icon }
import locale
import ../../src/meetings { CurrentMeeting }
import ../../src/teams
import ../../src/topics
import ../../src/votes
import ./plan_dialog { PlanDialog }
import ./team_layout { TeamLayout }
import ./topic_forms { PostButton }
import ./voting_board { VotingBoard }
import ./waiting

view BoardScreen(team_id: Text) at "/teams/{team_id}" in TeamLayout {
  live team = await Server.teams.one(team_id)
  live meeting = await Server.meetings.current(team_id)
  live waiting_topics = await Server.topics.waiting(team_id)
  live my_votes = await Server.votes.mine(team_id)
  live turnout = await Server.votes.turnout(team_id)

  <title>"Retro {@meeting.number} · {@team.name}"</title>
  <VotingHeader team_id={team_id} meeting={@meeting} is_facilitator={@team.is_facilitator}/>
  <VotingBoard
    team_id={team_id}
    meeting={@meeting}
    waiting={@waiting_topics}
    saved_picks={@my_votes.picks}
    turnout={@turnout}
  />
}

view VotingHeader(team_id: Text, meeting: CurrentMeeting, is_facilitator: Bool) {
  var is_planning = false

  <header>
    <hgroup>
      <h1>"Retro {meeting.number}"</h1>
      <p class="summary">
        <span class="status success">"Voting is open"</span>
        <span>"Room for {meeting.plan.slots.with_noun("topic", "topics")}"</span>
        if meeting.plan.date is some(date) {
          has_passed = locale.local_date(waiting.now) is some(today) and date < today
          <span>
            "{if has_passed { "Was planned" } else { "Planned" }} for {locale.date(date)}"
          </span>
        }
      </p>
    </hgroup>
    <div class="row">
      if is_facilitator {
        <button on.click={@is_planning = true}>
          <Icon name={icons.sliders_horizontal}/>"Plan"
        </button>
      }
      <PostButton team_id={team_id} class="primary">"Post a topic"</PostButton>
    </div>
  </header>
  if @is_planning {
    <PlanDialog team_id={team_id} meeting={meeting} on.close={@is_planning = false}/>
  }
}
