// Goes around a team's screens.
import icons { Icon }
import router
import ../../src/account
import ../../src/teams
import ./layout { Frame, Layout }

pub view TeamLayout(team_id: Text, children: view()) at "/teams/{team_id}" in Layout {
  live user_name = await Server.account.my_name()
  live current = await Server.teams.one(team_id)

  <Frame user_name={@user_name}>
    view navigation() {
      <nav aria-label="Team">
        <SectionLink section="" href="/teams/{team_id}">
          <Icon name={icons.vote}/>"Board"
        </SectionLink>
        <SectionLink section="actions" href="/teams/{team_id}/actions">
          <Icon name={icons.list_checks}/>"Actions"
        </SectionLink>
        <SectionLink section="history" href="/teams/{team_id}/history">
          <Icon name={icons.history}/>"History"
        </SectionLink>
        <SectionLink section="members" href="/teams/{team_id}/members">
          <Icon name={icons.users}/>"Members"
          if @current.applicants > 0 {
            <span class="badge" data-tip="Asking to join">"{@current.applicants}"</span>
          }
        </SectionLink>
      </nav>
    }
    <p class="eyebrow team-name">{@current.name}</p>
    children()
  </Frame>
}

// `section` is what follows the team's id in the address.
view SectionLink(section: Str, children: view(), ...a) {
  live is_current = (router.segments().get(2) else "") == section

  <a aria-current={if @is_current { "page" }} ...>
    children()
  </a>
}
