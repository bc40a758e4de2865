// The first screen lists a person's teams, and lets them start one.
import router
import ../../src/model/team { TeamRole }
import ../../src/teams { OwnTeam }
import ./layout { AccountLayout, QuotableField }

view TeamsScreen() at "/" in AccountLayout {
  live my_teams = await Server.teams.mine()

  <title>"Your teams"</title>
  <h1>"Your teams"</h1>
  <div class="with-aside">
    if @my_teams.is_empty() {
      <p class="empty">
        "You aren't in a team yet. Ask your facilitator for their team's link, or start your own."
      </p>
    } else {
      <div class="tiles">
        for own in @my_teams { <TeamCard own={own}/> }
      </div>
    }
    <form
      class="card"
      on.submit={
        team_id = await Server.teams.start(form)
        router.push("/teams/{team_id}")
      }
    >
      <hgroup><h2>"Start a team"</h2><p>"You'll be its facilitator."</p></hgroup>
      <QuotableField label="Team name" name="name" required autocomplete="off"/>
      <footer><button class="primary">"Start the team"</button></footer>
    </form>
  </div>
}

view TeamCard(own: OwnTeam) {
  live address: Href = if own.role is :applicant { "/join/{own.id}" } else { "/teams/{own.id}" }

  <a class="card team-card" href={@address}>
    <h2>{own.name}</h2>
    if own.meeting is some(meeting) {
      if meeting.stage is :voting {
        <span class="status success">"Voting is open for retro {meeting.number}"</span>
      } else {
        <span class="status primary">"Retro {meeting.number} has its agenda"</span>
      }
    }
    <RoleBadge role={own.role}/>
  </a>
}

pub view RoleBadge(role: TeamRole) {
  match role {
    :facilitator => <span class="badge primary">"Facilitator"</span>
    :member => <span class="badge">"Member"</span>
    :applicant => <span class="badge warning">"Waiting to be let in"</span>
  }
}
