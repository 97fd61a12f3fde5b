// Who is on a checklist's team, and who is asking to be.
import avatar { Avatar }
import browser
import icons { Icon }
import router
import widgets/dialog
import widgets/menus
import widgets/relative_time { RelativeTime }
import widgets/toasts
import ../../src/checklists
import ../../src/teams { Applicant, Teammate }
import ./layout { ChecklistLayout }
import ./parts { FormButtons }

view TeamScreen(id: Text) at "/checklists/{id}/team" in ChecklistLayout {
  live checklist = await Server.checklists.summary(id)
  live roster = await Server.teams.roster(id)
  live may_take_over = await Server.teams.may_take_over(id)
  var is_taking_over = false

  <title>"Team · {@checklist.name}"</title>
  <header>
    <hgroup>
      <h1>"Team"</h1>
      <p>"Everyone runs the checklist and reports mistakes. The owner decides what's on it."</p>
    </hgroup>
    if not @checklist.is_owner { <button on.click={leave(id)}>"Leave the team"</button> }
  </header>
  if @may_take_over {
    <div class="alert warning">
      <div class="row">
        <span class="words">
          "{@checklist.owner_name}'s account has been disabled, so nobody can change the lines or the team until a member takes over."
        </span>
        <button on.click={@is_taking_over = true}>"Take over this checklist"</button>
      </div>
    </div>
  }
  if not @roster.waiting.is_empty() {
    <section class="waiting">
      <h2>"Asking to join"</h2>
      <ul class="list">
        for person in @roster.waiting { <ApplicantRow id={id} person={person}/> }
      </ul>
    </section>
  }
  <div class="columns">
    <section class="wide">
      <h2>{@roster.teammates.size.with_noun("person", "people")}</h2>
      <ul class="list teammates" tabindex="-1">
        for person in @roster.teammates {
          <TeammateRow
            id={id}
            person={person}
            may_change={@checklist.is_owner and not person.is_me}
          />
        }
      </ul>
    </section>
    <InviteLink id={id}/>
  </div>
  if @is_taking_over {
    <TakeOverDialog id={id} on.close={@is_taking_over = false}/>
  }
}

// `dialog.confirm` would go when the offer does, and whoever came second wouldn't be told why.
view TakeOverDialog(id: Text, on.close) {
  <dialog.Dialog aria-label="Become the owner?" on.close={on.close()}>
    <form
      on.submit={
        await Server.teams.take_over(id)
        on.close()
      }
    >
      <hgroup>
        <h2>"Become the owner?"</h2>
        <p>
          "Only you will be able to change the lines and the team. The old owner stays on as a member, and won't get the checklist back if their account is enabled."
        </p>
      </hgroup>
      <FormButtons submit="Take over" on.cancel={on.close()}/>
    </form>
  </dialog.Dialog>
}

view ApplicantRow(id: Text, person: Applicant) {
  <li>
    <Avatar name={person.name}/>
    <div>
      {person.name}
      <small>"{person.email} · " <RelativeTime at={person.asked_at} is_past={true}/></small>
    </div>
    <button
      class="ghost"
      aria-label="Turn {person.name} away"
      on.click={await Server.teams.turn_away(id, person.id)}
    >
      "Turn away"
    </button>
    <button
      class="primary"
      aria-label="Let {person.name} in"
      on.click={await Server.teams.let_in(id, person.id)}
    >
      "Let in"
    </button>
  </li>
}

view TeammateRow(id: Text, person: Teammate, may_change: Bool) {
  <li>
    <Avatar name={person.name}/>
    <div class="name">
      {person.name} if person.is_me { " (you)" }
    </div>
    if person.is_owner { <span class="badge primary">"Owner"</span> }
    if may_change {
      <menus.Menu class="ghost icon" aria-label="Actions for {person.name}">
        view label() { <Icon name={icons.ellipsis}/> }
        <menus.MenuItem on.click={hand_over(id, person)}>"Make them the owner"</menus.MenuItem>
        <menus.MenuItem on.click={remove(id, person)}>"Remove from the team"</menus.MenuItem>
      </menus.Menu>
    }
  </li>
}

view InviteLink(id: Text) {
  var origin = ""
  live link: Text = "{@origin}/join/{id}"

  // The server draws this screen first, and only the browser knows the address that it's at.
  task read_origin { @origin = window.origin }

  <section>
    <h2>"Invite someone"</h2>
    <p class="muted">
      "Send them this link. They see nothing of the checklist until the owner lets them in."
    </p>
    <input aria-label="Link to join" value={@link} readonly/>
    <div class="row">
      <button
        on.click={
          if await Clipboard.write(@link) {
            toasts.show("The link has been copied.")
          } else {
            toasts.show("Your browser wouldn't copy it. Select the link instead.", kind: :warning)
          }
        }
      >
        <Icon name={icons.link}/>"Copy link"
      </button>
    </div>
  </section>
}

action hand_over(id: Text, person: Teammate) {
  skip if running

  detail = "Only they will be able to change the lines and the team. You'll stay on as a member."
  if await dialog.confirm("Make {person.name} the owner?", detail: detail, accept: "Hand over") {
    await Server.teams.hand_over(id, person.id)
  }
}

action remove(id: Text, person: Teammate) {
  skip if running

  detail = "What they've marked and reported will stay."
  if await dialog.confirm(
    "Remove {person.name}?",
    detail: detail,
    accept: "Remove",
    is_destructive: true,
  ) {
    await Server.teams.remove(id, person.id)
  }
}

action leave(id: Text) {
  skip if running

  detail = "To come back, you'll have to ask the owner again."
  if await dialog.confirm(
    "Leave this team?",
    detail: detail,
    accept: "Leave",
    is_destructive: true,
  ) {
    await Server.teams.leave(id)
    router.push("/")
  }
}
