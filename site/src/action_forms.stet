// Adding and editing an action.
import editing { Draft }
import icons { Icon }
import widgets/dialog
import ../../src/action_items { ListedAction }
import ../../src/model/action_item { Commitment }
import ../../src/teammates
import ./layout { FormButtons, QuotableField }

pub view AddActionButton(team_id: Text, ...button) {
  var is_open = false

  <button on.click={@is_open = true} ...><Icon name={icons.plus}/>"Add an action"</button>
  if @is_open {
    <NewActionDialog team_id={team_id} on.close={@is_open = false}/>
  }
}

view NewActionDialog(team_id: Text, on.close) {
  var draft = Draft<Commitment>.blank()

  <dialog.Dialog aria-label="New action" class="form-dialog" on.close={on.close()}>
    <form
      edits={edit @draft}
      key={team_id}
      on.submit={
        await Server.action_items.add(team_id, form)
        await on.close()
      }
    >
      <h2>"What did we agree to do?"</h2>
      <CommitmentFields team_id={team_id} commitment={edit @draft}/>
      <FormButtons submit="Add" on.cancel={on.close()}/>
    </form>
  </dialog.Dialog>
}

pub view ActionEditor(team_id: Text, item: ListedAction, on.close) {
  var draft = Draft.of(item.commitment)

  <dialog.Dialog aria-label="Edit an action" class="form-dialog" on.close={on.close()}>
    <form
      edits={edit @draft}
      key={item.id}
      on.submit={
        await Server.action_items.update(team_id, item.id, form)
        await on.close()
      }
    >
      <h2>"Edit the action"</h2>
      <CommitmentFields team_id={team_id} commitment={edit @draft}/>
      <FormButtons submit="Save" on.cancel={on.close()}/>
    </form>
  </dialog.Dialog>
}

view CommitmentFields(team_id: Text, edit commitment: Draft<Commitment>) {
  live everyone = Server.teammates.list(team_id)

  <QuotableField
    label="Action"
    value={edit @commitment.text}
    required
    autofocus
    autocomplete="off"
  />
  <label>
    "Owner"
    <select value={edit @commitment.owner_id}>
      <option value="">"Nobody yet"</option>
      for person in @everyone else [] if person.role != :applicant {
        <option value={person.id}>{person.name}</option>
      }
    </select>
  </label>
}
