// The board while the meeting is under way.
import calls
import icons { Icon }
import widgets/dialog
import ../../src/action_items
import ../../src/discussion
import ../../src/results { Results }
import ../../src/topics { ShownTopic }
import ./action_forms { AddActionButton }
import ./action_list { ActionList }
import ./agenda_list { AgendaList, LeftOverList }
import ./screen_sharing { SharingSwitch }
import ./topic_forms { OpenEditor }
import ./topic_parts { votes_text }
import ./topic_row { TopicRow }

pub view MeetingBoard(
  team_id: Text,
  outcome: Results,
  waiting: List<ShownTopic>,
  is_facilitator: Bool,
  on.post,
) {
  live late = waiting.filter(topic => topic.first_meeting > outcome.number)
  var editing: Int? = none

  <header>
    <hgroup>
      <h1>"Retro {outcome.number}"</h1>
      <p class="summary"><span class="status primary">"Voting has closed"</span></p>
    </hgroup>
    <div class="row">
      <button on.click={on.post()}><Icon name={icons.plus}/>"Post for next time"</button>
      if is_facilitator { <FinishButton team_id={team_id} outcome={outcome}/> }
    </div>
  </header>
  <div class="with-aside">
    <div class="stack">
      <AgendaList team_id={team_id} outcome={outcome} may_run={is_facilitator}/>
      <LeftOverList team_id={team_id} outcome={outcome} may_run={is_facilitator}/>
      if not @late.is_empty() {
        <h2>"Posted for next time"</h2>
        <ul class="topics late">
          for topic in @late {
            <TopicRow team_id={team_id} topic={topic} on.edit={@editing = topic.number}/>
          }
        </ul>
      }
    </div>
    <aside class="stack">
      <Figures outcome={outcome}/>
      <div class="card"><SharingSwitch/></div>
      <OpenActions team_id={team_id}/>
    </aside>
  </div>
  <OpenEditor team_id={team_id} topics={@late} number={edit @editing}/>
}

fn discussed_topics(outcome: Results) -> List<Int> {
  outcome.agenda.filter(it => it.lead.discussed_in == outcome.number).map(it => it.lead.number)
}

// What goes on to the next meeting, as in "2 topics with 5 votes".
fn carried_text(outcome: Results) -> Text {
  rest = (outcome.agenda + outcome.left_over).filter(it => it.lead.discussed_in != outcome.number)
  "{rest.size.with_noun("topic", "topics")} with {votes_text(rest.sum(it => it.total))}"
}

pub view Figures(outcome: Results) {
  <h2>"At a glance"</h2>
  <dl class="card figures">
    <dt>"Discussed"</dt>
    <dd>"{discussed_topics(outcome).size} of {outcome.agenda.size}"</dd>
    <dt>"People who voted"</dt>
    <dd>"{outcome.voters}"</dd>
    <dt>"New votes"</dt>
    <dd>"{(outcome.agenda + outcome.left_over).sum(it => it.added)}"</dd>
    <dt>
      if outcome.stage is :finished { "Carried over" } else { "Still waiting" }
    </dt>
    <dd>{carried_text(outcome)}</dd>
  </dl>
}

view OpenActions(team_id: Text) {
  live items = Server.action_items.list(team_id)

  <h2>"Open actions"</h2>
  if @items is some(items) {
    <ActionList
      team_id={team_id}
      items={items.filter(item => not item.is_done)}
      empty="There are none."
    />
  }
  <AddActionButton team_id={team_id}/>
}

view FinishButton(team_id: Text, outcome: Results) {
  live decision = calls.deciding_on(discussed_topics(outcome))

  fn finish() {
    number = outcome.number
    detail =
      "{carried_text(outcome)} will carry over, and the voting for retro {number + 1} will open."
    if not await dialog.confirm("Finish retro {number}?", detail, accept: "Finish") { return }
    await Server.discussion.finish(team_id, number, @decision.seen)
  }

  <button class="primary" on.click={await finish()}>"Finish the retro"</button>
}
