import editing { Draft }
import widgets/dialog
import ../../src/model/team { TeamName }
import ../../src/teams
import ./layout { FormButtons, QuotableField }

pub view RenameDialog(team_id: Text, name: TeamName, on.close) {
  var draft = Draft.of(name)

  <dialog.Dialog aria-label="Rename the team" on.close={on.close()}>
    <form
      edits={edit @draft}
      key={team_id}
      on.submit={
        await Server.teams.rename(team_id, form)
        await on.close()
      }
    >
      <h2>"Rename the team"</h2>
      <QuotableField label="Team name" value={edit @draft} required autofocus/>
      <FormButtons submit="Save" on.cancel={on.close()}/>
    </form>
  </dialog.Dialog>
}
