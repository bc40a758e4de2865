// Posting, editing and withdrawing a topic, and opening it for votes.
import calls
import editing { Draft }
import icons { Icon }
import widgets/dialog
import widgets/menus
import widgets/toasts
import ../../src/model/topic { Kind, Wording }
import ../../src/topics { ShownTopic }
import ./layout { Field, FormButtons }
import ./quoting
import ./screen_sharing { is_unsigned, TypingWarning }
import ./topic_parts { kind_label }

pub view NewTopicDialog(team_id: Text, on.close) {
  var draft = Draft<Wording>.blank()
  var hides_author = false

  <dialog.Dialog aria-label="New topic" class="form-dialog" on.close={on.close()}>
    <form
      edits={edit @draft}
      key={team_id}
      on.submit={
        number = await Server.topics.post(team_id, form)

        // A toast would say whose the topic is, and could still be up when the screen is shared.
        if not @hides_author {
          toasts.show("Topic #{number} has been posted.", kind: :success)
        }
        await on.close()
      }
    >
      <h2>"What should we talk about?"</h2>
      <WordingFields wording={edit @draft} may_quote={false}/>
      <label>
        <input type="checkbox" name="hides_author" checked={edit @hides_author}/>
        "Leave my name off"
      </label>
      <TypingWarning/>
      <FormButtons submit="Post" on.cancel={on.close()}/>
    </form>
  </dialog.Dialog>
}

// `children` is any other items.
pub view TopicMenu(
  team_id: Text,
  topic: ShownTopic,
  is_grouped: Bool = false,
  on.edit,
  children: view(),
) {
  live title = topic.wording.title
  live decision = calls.deciding_on(topic.wording)

  fn withdraw() {
    if await dialog.confirm("Withdraw “{@title}”?", accept: "Withdraw it", is_destructive: true) {
      await Server.topics.withdraw(team_id, topic.number, @decision.seen)
    }
  }

  if not topic.may_edit { return }
  <menus.Menu class="ghost icon" aria-label="Change {@title}">
    view label() { <Icon name={icons.ellipsis}/> }
    <menus.MenuItem on.click={on.edit()}>"Edit"</menus.MenuItem>
    children()
    if topic.tallies.sum() == 0 and not is_grouped {
      <menus.MenuItem on.click={await withdraw()}>"Withdraw"</menus.MenuItem>
    }
  </menus.Menu>
}

// This is open while `number` is a topic that the user may edit. A board draws it outside its
// cards, so that it stays open if a merge or a split moves the topic.
pub view EditTopicDialog(team_id: Text, topics: List<ShownTopic>, edit number: Int?) {
  if topics.first_where(it => it.number == @number and it.may_edit) is some(topic) {
    <TopicEditor key={topic.number} team_id={team_id} topic={topic} on.close={@number = none}/>
  }
}

pub view OpenForVotesButton(team_id: Text, topic: ShownTopic) {
  live decision = calls.deciding_on(topic.wording)

  <button
    class="small"
    aria-label="Open for votes now: {topic.wording.title}"
    on.click={await Server.topics.open_for_votes(team_id, topic.number, @decision.seen)}
  >
    "Open for votes now"
  </button>
}

// An unsigned topic's unsaved edit isn't stored, since a tab that's being shared could quote it.
view TopicEditor(team_id: Text, topic: ShownTopic, on.close) {
  var draft = Draft.of(topic.wording)

  <dialog.Dialog aria-label="Edit a topic" class="form-dialog" on.close={on.close()}>
    <form
      edits={edit @draft}
      key={topic.number}
      data-never-store={if is_unsigned(topic) { "" }}
      on.submit={
        await Server.topics.reword(team_id, topic.number, form)
        await on.close()
      }
    >
      <hgroup>
        <h2>"Edit topic #{topic.number}"</h2>
        if topic.is_held {
          <p>"You can change its title until it opens for votes."</p>
        } else {
          <p>
            "Its title is fixed if it has votes, has been on an agenda, is in a group or was counted in one, or once anyone votes in this retro."
          </p>
        }
      </hgroup>
      <WordingFields wording={edit @draft} may_quote={not is_unsigned(topic)}/>
      <FormButtons submit="Save" on.cancel={on.close()}/>
    </form>
  </dialog.Dialog>
}

// `may_quote` says whether a shared screen may quote what's typed here. It never may for a new
// topic, whose name could yet be left off.
view WordingFields(edit wording: Draft<Wording>, may_quote: Bool) {
  fn note_typing(field: Str, typed: Str) {
    if may_quote { quoting.allow(field, typed) } else { quoting.forbid(typed) }
  }

  <Field
    label="Topic"
    value={edit @wording.title}
    on.input={note_typing("Topic", value)}
    required
    autofocus
    autocomplete="off"
  />
  <div>
    <label>
      "Details (optional)"
      <textarea
        rows="3"
        value={edit @wording.details}
        on.input={note_typing("Details", value)}
      ></textarea>
    </label>
  </div>
  <label>
    "Kind"
    <select value={edit @wording.kind}>
      for kind in Kind.all { <option value={kind.name}>{kind_label(kind)}</option> }
    </select>
  </label>
}
