// Who is in a team, who has asked to join, and the link that lets others ask.
import avatar { Avatar }
import browser { window }
import calls
import icons { Icon }
import router
import widgets/dialog
import widgets/menus
import ../../src/teammates { Teammate }
import ../../src/teams
import ./copying { copy_text }
import ./rename_dialog { RenameDialog }
import ./team_layout { TeamLayout }
import ./teams_screen { RoleBadge }

view MembersScreen(team_id: Text) at "/teams/{team_id}/members" in TeamLayout {
  live current = await Server.teams.one(team_id)
  live everyone = await Server.teammates.list(team_id)
  live applicants = @everyone.filter(person => person.role is :applicant)
  var is_renaming = false

  fn leave() {
    detail = "Your topics and votes stay. To come back, you'd have to be let in again."
    if not await dialog.confirm("Leave {@current.name}?", detail, accept: "Leave") { return }
    await Server.teammates.leave(team_id)
    router.push("/")
  }

  <title>"Members of {@current.name}"</title>
  <header>
    <h1>"Members"</h1>
    <div class="row">
      if @current.is_facilitator { <button on.click={@is_renaming = true}>"Rename"</button> }
      <button on.click={await leave()}>"Leave the team"</button>
    </div>
  </header>
  if @is_renaming {
    <RenameDialog team_id={team_id} name={@current.name} on.close={@is_renaming = false}/>
  }
  <div class="with-aside">
    <div class="stack">
      if not @applicants.is_empty() {
        <h2>"Asking to join"</h2>
        <ul class="list card applicants">
          for person in @applicants { <ApplicantRow team_id={team_id} person={person}/> }
        </ul>
        <h2>"In the team"</h2>
      }
      <ul class="list card members">
        for person in @everyone if person.role != :applicant {
          <MemberRow team_id={team_id} person={person} may_change={@current.is_facilitator}/>
        }
      </ul>
    </div>
    <TeamLink team_id={team_id}/>
  </div>
}

view ApplicantRow(team_id: Text, person: Teammate) {
  live decision = calls.deciding_on(person)

  <li>
    <Identity person={person}/>
    <div class="row end controls">
      <button
        class="primary small"
        aria-label="Let {person.name} in"
        on.click={await Server.teammates.set_role(team_id, @decision.seen, :member)}
      >
        "Let in"
      </button>
      <button
        class="ghost small"
        aria-label="Decline {person.name}"
        on.click={await Server.teammates.remove(team_id, @decision.seen)}
      >
        "Decline"
      </button>
    </div>
  </li>
}

view MemberRow(team_id: Text, person: Teammate, may_change: Bool) {
  live decision = calls.deciding_on(person)

  fn remove() {
    question = "Remove {person.name} from the team?"
    if await dialog.confirm(
      question,
      "Their topics and votes stay.",
      accept: "Remove",
      is_destructive: true,
    ) {
      await Server.teammates.remove(team_id, @decision.seen)
    }
  }

  <li>
    <Identity person={person}/>
    <div class="row end controls">
      <RoleBadge role={person.role}/>
      if may_change {
        <menus.Menu class="ghost icon" aria-label="Change {person.name}">
          view label() { <Icon name={icons.ellipsis}/> }
          if person.role is :member {
            <menus.MenuItem
              on.click={await Server.teammates.set_role(team_id, @decision.seen, :facilitator)}
            >
              "Make a facilitator"
            </menus.MenuItem>
          } else {
            <menus.MenuItem
              on.click={await Server.teammates.set_role(team_id, @decision.seen, :member)}
            >
              "Make an ordinary member"
            </menus.MenuItem>
          }
          if not person.is_me {
            <menus.MenuItem on.click={await remove()}>"Remove from the team"</menus.MenuItem>
          }
        </menus.Menu>
      }
    </div>
  </li>
}

view Identity(person: Teammate) {
  <Avatar name={person.name}/>
  <div class="identity">
    <strong>{person.name}</strong>
    if person.is_me { <span class="muted">" (you)"</span> }
    if not person.email.is_empty() { <small>{person.email}</small> }
  </div>
}

view TeamLink(team_id: Text) {
  var origin = ""
  live link = "{@origin}/join/{team_id}"

  // The server draws the first screen, and doesn't know the address that it was reached at.
  task find_origin { @origin = window.origin }

  <aside class="card stack">
    <hgroup>
      <h2>"Invite your team"</h2>
      <p>"Anyone with this link can ask to join. A facilitator then lets them in."</p>
    </hgroup>
    <input aria-label="The team's link" readonly value={@link}/>
    <button on.click={await copy_text(@link, "The link has been copied.")}>
      <Icon name={icons.link}/>"Copy the link"
    </button>
  </aside>
}
