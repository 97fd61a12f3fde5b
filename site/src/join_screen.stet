// Where a team's link leads.
import icons { Icon }
import ../../src/teams
import ./layout { HomeLayout }

view JoinScreen(id: Text) at "/join/{id}" in HomeLayout {
  live invitation = await Server.teams.invitation(id)
  live owner = @invitation.owner_name

  <title>"Join a team"</title>
  <div class="stack message-page">
    <Icon name={icons.users}/>
    match @invitation.standing {
      :outside => {
        <h1>"Join {@owner}'s team"</h1>
        <p class="muted">
          "{@owner} will see your name and email address, and can then let you in."
        </p>
        <button class="primary" on.click={await Server.teams.ask_to_join(id)}>"Ask to join"</button>
      }
      :waiting => {
        <h1>"Waiting for {@owner}"</h1>
        <p class="muted">
          "Once you're let in, the checklist will be among yours. You don't have to keep this open."
        </p>
        <button on.click={await Server.teams.cancel_request(id)}>"Cancel my request"</button>
      }
      :member => {
        <h1>"You're on the team"</h1>
        <a class="button primary" href="/checklists/{id}">"Open the checklist"</a>
      }
    }
  </div>
}
