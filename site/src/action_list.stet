// A list of actions, to tick off.
import calls
import icons { Icon }
import widgets/dialog
import widgets/menus
import widgets/relative_time { RelativeTime }
import widgets/toasts
import ../../src/action_items { ListedAction }
import ./action_forms { ActionEditor }

pub view ActionList(team_id: Text, items: List<ListedAction>, empty: Str) {
  if items.is_empty() {
    <p class="empty">{empty}</p>
  } else {
    <ul class="list card action-items">
      for item in items { <ActionRow team_id={team_id} item={item}/> }
    </ul>
  }
}

// A tick takes the row out of its list, so this offers a way back.
action set_done(team_id: Text, id: Text, is_done: Bool) {
  overlap if running

  await Server.action_items.set_done(team_id, id, is_done)
  if is_done and await toasts.show_with_button("Ticked off.", "Undo", kind: :success) {
    await Server.action_items.set_done(team_id, id, false)
  }
}

view ActionRow(team_id: Text, item: ListedAction) {
  live text = item.commitment.text
  live decision = calls.deciding_on(item.commitment)
  live ticking = Server.action_items.set_done.pending.last_where(call => call.args.id == item.id)
  var is_editing = false

  fn delete() {
    if await dialog.confirm("Delete “{@text}”?", accept: "Delete it", is_destructive: true) {
      await Server.action_items.delete(team_id, item.id, @decision.seen)
    }
  }

  <li>
    <input
      type="checkbox"
      aria-label="Done: {@text}"
      checked={@ticking?.args.is_done else item.is_done}
      on.change={set_done(team_id, item.id, checked)}
    />
    <div>
      <span class="action-text">{@text}</span>
      <small>
        "{item.owner else "No owner"}, agreed " <RelativeTime at={item.agreed_at} is_past={true}/>
      </small>
    </div>
    <menus.Menu class="ghost icon" aria-label="Change {@text}">
      view label() { <Icon name={icons.ellipsis}/> }
      <menus.MenuItem on.click={@is_editing = true}>"Edit"</menus.MenuItem>
      <menus.MenuItem on.click={await delete()}>"Delete"</menus.MenuItem>
    </menus.Menu>
    if @is_editing {
      <ActionEditor team_id={team_id} item={item} on.close={@is_editing = false}/>
    }
  </li>
}
