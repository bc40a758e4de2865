// The record of one meeting.
import icons { Icon }
import locale
import ../../src/results { Placing, Results }
import ./agenda_list { AgendaList, LeftOverList }
import ./cards
import ./copying { copy_text }
import ./figures { Figures }
import ./team_layout { TeamLayout }
import ./topic_parts { votes_text }

view RecordScreen(team_id: Text, number: Int) at "/teams/{team_id}/history/{number}" in TeamLayout {
  live outcome = await Server.results.of_meeting(team_id, number)

  <title>"Record of retro {number}"</title>
  <header>
    <hgroup>
      <h1>"Retro {number}"</h1>
      <p>"The voting closed on {locale.moment_date(@outcome.closed_at, :long)}."</p>
    </hgroup>
    <button on.click={await copy_text(summary(@outcome), "The summary has been copied.")}>
      <Icon name={icons.clipboard}/>"Copy a summary"
    </button>
  </header>
  <div class="with-aside">
    <div class="stack">
      <AgendaList team_id={team_id} outcome={@outcome} may_run={false}/>
      <LeftOverList team_id={team_id} outcome={@outcome} may_run={false}/>
    </div>
    <aside class="stack"><Figures outcome={@outcome}/></aside>
  </div>
}

// Plain text, to paste into the team's chat or wiki.
fn summary(outcome: Results) -> Text {
  var discussed = List<Text>(), carried = List<Text>()
  for placing in outcome.agenda + outcome.left_over {
    if placing.lead.discussed_in == outcome.number {
      discussed.push(bullet(placing))
      for topic in cards.of_placing(placing).topics() {
        for line in topic.notes.trim().lines() { discussed.push("  {line}") }
      }
    } else {
      carried.push(bullet(placing))
    }
  }

  "Retro {outcome.number}\n{section("Discussed", discussed)}{section("Carried over", carried)}"
}

fn bullet(placing: Placing) -> Text {
  others = placing.merged.map(topic => "\n  - {topic.wording.title}").join("")
  "- {placing.lead.wording.title} ({votes_text(placing.total)}){others}"
}

fn section(heading: Str, lines: [Text]) -> Text {
  if lines.is_empty() { "" } else { "\n{heading}\n{lines.join("\n")}\n" }
}
