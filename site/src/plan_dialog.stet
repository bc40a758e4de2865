// Where a facilitator sets how many topics will fit, and how many votes everyone has.
import editing { Draft }
import widgets/dialog
import ../../src/meetings { CurrentMeeting }
import ./layout { FormButtons, QuotableField }

pub view PlanDialog(team_id: Text, meeting: CurrentMeeting, on.close) {
  var draft = Draft.of(meeting.plan)

  <dialog.Dialog aria-label="Plan the retro" on.close={on.close()}>
    <form
      edits={edit @draft}
      key={meeting.number}
      on.submit={
        await Server.meetings.set_plan(team_id, meeting.number, form)
        await on.close()
      }
    >
      <hgroup>
        <h2>"Plan retro {meeting.number}"</h2>
        <p>"Once anyone has voted, the votes for each person can only go up."</p>
      </hgroup>
      <QuotableField label="Topics that will fit" type="number" value={edit @draft.slots} required/>
      <QuotableField
        label="Votes for each person"
        type="number"
        value={edit @draft.allowance}
        required
      />
      <QuotableField label="Date (optional)" type="date" value={edit @draft.date}/>
      <FormButtons submit="Save" on.cancel={on.close()}/>
    </form>
  </dialog.Dialog>
}
