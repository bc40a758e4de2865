// The board while the meeting is under way.
import calls
import icons { Icon }
import widgets/dialog
import ../../src/action_items
import ../../src/discussion
import ../../src/results { Results }
import ../../src/topics { ShownTopic }
import ./action_forms { AddActionButton }
import ./action_list { ActionList }
import ./agenda_list { AgendaList, LeftOverList }
import ./figures { carried_text, discussed_topics, Figures }
import ./screen_sharing { SharingSwitch }
import ./topic_forms { EditTopicDialog }
import ./topic_row { TopicRow }

pub view MeetingBoard(
  team_id: Text,
  outcome: Results,
  waiting: List<ShownTopic>,
  is_facilitator: Bool,
  on.post,
) {
  live late = waiting.filter(topic => topic.first_meeting > outcome.number)
  var editing: Int? = none

  <header>
    <hgroup>
      <h1>"Retro {outcome.number}"</h1>
      <p class="summary"><span class="status primary">"Voting has closed"</span></p>
    </hgroup>
    <div class="row">
      <button on.click={on.post()}><Icon name={icons.plus}/>"Post for next time"</button>
      if is_facilitator { <FinishButton team_id={team_id} outcome={outcome}/> }
    </div>
  </header>
  <div class="with-aside">
    <div class="stack">
      <AgendaList team_id={team_id} outcome={outcome} may_run={is_facilitator}/>
      <LeftOverList team_id={team_id} outcome={outcome} may_run={is_facilitator}/>
      if not @late.is_empty() {
        <h2>"Posted for next time"</h2>
        <ul class="topics late">
          for topic in @late {
            <TopicRow team_id={team_id} topic={topic} on.edit={@editing = topic.number}/>
          }
        </ul>
      }
    </div>
    <aside class="stack">
      <Figures outcome={outcome}/>
      <div class="card"><SharingSwitch/></div>
      <OpenActions team_id={team_id}/>
    </aside>
  </div>
  <EditTopicDialog team_id={team_id} topics={@late} number={edit @editing}/>
}

view OpenActions(team_id: Text) {
  live items = Server.action_items.list(team_id)

  <h2>"Open actions"</h2>
  if @items is some(items) {
    <ActionList
      team_id={team_id}
      items={items.filter(item => not item.is_done)}
      empty="There are none."
    />
  }
  <AddActionButton team_id={team_id}/>
}

view FinishButton(team_id: Text, outcome: Results) {
  live decision = calls.deciding_on(discussed_topics(outcome))

  fn finish() {
    number = outcome.number
    detail =
      "{carried_text(outcome)} will carry over, and the voting for retro {number + 1} will open."
    if not await dialog.confirm("Finish retro {number}?", detail, accept: "Finish") { return }
    await Server.discussion.finish(team_id, number, @decision.seen)
  }

  <button class="primary" on.click={await finish()}>"Finish the retro"</button>
}
