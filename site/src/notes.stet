// What the team said about a topic.
import editing { Draft }
import icons { Icon }
import ../../src/discussion
import ../../src/topics { ShownTopic }
import ./quoting

pub view Notes(team_id: Text, topic: ShownTopic) {
  var is_editing = false
  live label = if topic.notes.is_blank() { "Add notes" } else { "Edit notes" }

  if @is_editing {
    <NotesEditor team_id={team_id} topic={topic} on.close={@is_editing = false}/>
  } else {
    <NotesText topic={topic}/>
    <button
      class="ghost small"
      aria-label="{@label}: {topic.wording.title}"
      on.click={@is_editing = true}
    >
      <Icon name={icons.pencil}/>{@label}
    </button>
  }
}

pub view NotesText(topic: ShownTopic) {
  if not topic.notes.is_blank() { <p class="notes">{topic.notes}</p> }
}

view NotesEditor(team_id: Text, topic: ShownTopic, on.close) {
  var draft = Draft.of(topic.notes)

  <form
    edits={edit @draft}
    key={topic.number}
    on.submit={
      await Server.discussion.write_notes(team_id, topic.number, form)
      await on.close()
    }
  >
    <div>
      <label>
        "Notes"
        <textarea
          rows="3"
          value={edit @draft}
          on.input={quoting.allow("Notes {topic.number}", value)}
          autofocus
        ></textarea>
      </label>
    </div>
    <div class="row">
      <button class="primary small">"Save notes"</button>
      <button type="button" class="small" on.click={on.close()}>"Cancel"</button>
    </div>
  </form>
}
