// Everything that a team has discussed, and its finished meetings.
import locale
import extra/data_table { DataTable }
import ../../src/history { PastMeeting, PastTopic }
import ./team_layout { TeamLayout }

view HistoryScreen(team_id: Text) at "/teams/{team_id}/history" in TeamLayout {
  live past = await Server.history.of_team(team_id)

  <title>"History"</title>
  <h1>"History"</h1>
  if @past.meetings.is_empty() {
    <p class="empty">"Once you've finished a retro, what you discussed is kept here."</p>
  } else {
    <dl class="stats">
      <div><dt>"Retros held"</dt><dd>"{@past.meetings.size}"</dd></div>
      <div><dt>"Topics discussed"</dt><dd>"{@past.topics.size}"</dd></div>
      <div>
        <dt>"Discussed after a wait"</dt><dd>"{@past.topics.count(it => it.missed > 0)}"</dd>
      </div>
    </dl>
    <div class="with-aside">
      <div class="stack">
        <h2>"Discussed topics"</h2>
        <TopicTable team_id={team_id} topics={@past.topics}/>
      </div>
      <aside class="stack">
        <h2>"Retros"</h2>
        <ul class="list card meetings">
          for meeting in @past.meetings { <MeetingRow team_id={team_id} meeting={meeting}/> }
        </ul>
      </aside>
    </div>
  }
}

view TopicTable(team_id: Text, topics: List<PastTopic>) {
  live columns = [
    data_table.column("title", "Topic", also_shows: ["other_titles", "notes"]),
    data_table.column("meeting", "Retro", width: 100, numeric: true),
    data_table.column("votes", "Votes", width: 100, numeric: true),
    data_table.column("missed", "Retros waited", width: 150, numeric: true),
  ]
  live table = data_table.table(topics, topic => "{topic.number}", @columns)

  <DataTable table={@table} label="Topics" empty="Nothing has been discussed yet.">
    view cell(topic, field) {
      if field == "title" {
        <a class="row-link" href="/teams/{team_id}/history/{topic.meeting}">{topic.title}</a>
        for index, title in topic.other_titles.lines() key index {
          <small class="other-title">{title}</small>
        }
        if not topic.notes.is_blank() { <small class="past-notes">{topic.notes}</small> }
      } else {
        "{@table.cell_text(topic, field)}"
      }
    }
  </DataTable>
}

view MeetingRow(team_id: Text, meeting: PastMeeting) {
  <li>
    <div>
      <a href="/teams/{team_id}/history/{meeting.number}">"Retro {meeting.number}"</a>
      <small>"{meeting.discussed} discussed, {meeting.voters} voted"</small>
    </div>
    <span class="muted">{locale.moment_date(meeting.closed_at)}</span>
  </li>
}
