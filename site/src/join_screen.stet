// Where a team's link leads.
import icons { Icon }
import ../../src/teammates
import ./layout { AccountLayout }

view JoinScreen(team_id: Text) at "/join/{team_id}" in AccountLayout {
  live invitation = await Server.teammates.invitation(team_id)

  <title>"Join {@invitation.team_name}"</title>
  <div class="card stack centered">
    <Icon name={icons.users} class="emblem"/>
    <h1>{@invitation.team_name}</h1>
    match @invitation.my_role {
      none => {
        <p>"Ask to join this team's retrospectives, and a facilitator can let you in."</p>
        <button class="primary" on.click={await Server.teammates.ask_to_join(team_id)}>
          "Ask to join"
        </button>
      }
      some(:applicant) => {
        <p role="status">"You've asked to join. This page will change when you're let in."</p>
        <button on.click={await Server.teammates.leave(team_id)}>"Take back my request"</button>
      }
      some(_) => {
        <p role="status">"You're in this team."</p>
        <a class="button primary" href="/teams/{team_id}">"Open the team"</a>
      }
    }
  </div>
}
