// What the team has agreed to do.
import widgets/tabs
import ../../src/action_items
import ./action_forms { AddActionButton }
import ./action_list { ActionList }
import ./team_layout { TeamLayout }

view ActionsScreen(
  team_id: Text,
  edit done: Bool = false,
) at "/teams/{team_id}/actions" in TeamLayout {
  live items = await Server.action_items.list(team_id)
  live shown = @items.filter(item => item.is_done == @done)

  <title>"Actions"</title>
  <header>
    <hgroup>
      <h1>"Actions"</h1>
      <p>"Each one comes up at every retro until it's done."</p>
    </hgroup>
    <AddActionButton team_id={team_id} class="primary"/>
  </header>
  <div class="stack">
    <tabs.Tabs
      id="actions"
      aria-label="Which actions"
      items={[false, true]}
      selected={@done}
      on.select={@done = value}
    >
      view label(is_done) {
        "{if is_done { "Done" } else { "Open" }} ({@items.count(item => item.is_done == is_done)})"
      }
    </tabs.Tabs>
    <tabs.Panel id="actions">
      if @done {
        <ActionList
          team_id={team_id}
          items={@shown.reversed()}
          empty="Nothing has been ticked off yet."
        />
      } else {
        <ActionList team_id={team_id} items={@shown} empty="There's nothing left to do."/>
      }
    </tabs.Panel>
  </div>
}
