// A team's current meeting.
import ../../src/meetings
import ../../src/teams
import ../../src/topics
import ./team_layout { TeamLayout }
import ./topic_forms { PostButton }
import ./topic_row { TopicRow }

view BoardScreen(team_id: Text) at "/teams/{team_id}" in TeamLayout {
  live team = await Server.teams.one(team_id)
  live meeting = await Server.meetings.current(team_id)
  live waiting = await Server.topics.waiting(team_id)

  <title>"Retro {@meeting.number} · {@team.name}"</title>
  <header>
    <h1>"Retro {@meeting.number}"</h1>
    <PostButton team_id={team_id} class="primary">"Post a topic"</PostButton>
  </header>
  <ul class="topics">
    for topic in @waiting { <TopicRow team_id={team_id} topic={topic}/> }
  </ul>
}
