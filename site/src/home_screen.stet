// The checklists that someone is on, and the form that creates one.
import icons { Icon }
import router
import widgets/dialog
import ../../share/limits { largest_maximum, smallest_maximum }
import ../../src/checklists { Summary }
import ./capacity { Capacity }
import ./layout { HomeLayout }
import ./parts { EmptyState, Field, FormButtons }

view HomeScreen() at "/" in HomeLayout {
  live mine = await Server.checklists.mine()
  var is_creating = false

  <title>"Your checklists"</title>
  <header>
    <h1>"Your checklists"</h1>
    <button class="primary" on.click={@is_creating = true}>
      <Icon name={icons.plus}/>"New checklist"
    </button>
  </header>
  if @mine.is_empty() {
    <EmptyState title="You have no checklists yet">
      "Create one for your team to run before each delivery. To join someone else's, ask its owner for the link on their Team screen."
    </EmptyState>
  }
  <div class="tiles">
    for checklist in @mine { <ChecklistTile checklist={checklist}/> }
  </div>
  <HowItWorks/>
  if @is_creating { <NewChecklistDialog on.close={@is_creating = false}/> }
}

view ChecklistTile(checklist: Summary) {
  live owner = if checklist.is_owner { "you" } else { checklist.owner_name }

  <a class="card stack tile" href="/checklists/{checklist.id}" aria-label={checklist.name}>
    <hgroup>
      <h2>{checklist.name}</h2>
      <p>"Owned by {@owner} · {checklist.team_size.with_noun("person", "people")}"</p>
    </hgroup>
    <Capacity taken={checklist.line_count} maximum={checklist.max_lines}/>
    if checklist.open_runs + checklist.waiting > 0 {
      <div class="row">
        if checklist.open_runs > 0 {
          <span class="badge primary">
            "{checklist.open_runs.with_noun("run", "runs")} under way"
          </span>
        }
        if checklist.waiting > 0 {
          <span class="badge">"{checklist.waiting} asking to join"</span>
        }
      </div>
    }
  </a>
}

view HowItWorks() {
  <section>
    <h2>"How it works"</h2>
    <div class="columns steps">
      <div>
        <h3><Icon name={icons.list_checks}/>"Run it"</h3>
        <p class="muted">
          "Before each delivery, mark every line as fine, or as having caught a problem."
        </p>
      </div>
      <div>
        <h3><Icon name={icons.triangle_alert}/>"Report what slips"</h3>
        <p class="muted">
          "Link each mistake to the line that should have caught it, or to a gap in the list."
        </p>
      </div>
      <div>
        <h3><Icon name={icons.archive}/>"Keep it short"</h3>
        <p class="muted">
          "A line that stays quiet can make room for a better one. The more it has caught, the longer it gets."
        </p>
      </div>
    </div>
  </section>
}

view NewChecklistDialog(on.close) {
  <dialog.Dialog aria-label="Create a checklist" on.close={on.close()}>
    <form
      on.submit={
        id = await Server.checklists.create(form)
        router.push("/checklists/{id}")
      }
    >
      <h2>"Create a checklist"</h2>
      <Field label="Name" name="name" placeholder="Before an order ships" required autofocus/>
      <Field
        label="Maximum length"
        hint="From {smallest_maximum} to {largest_maximum} lines. It can't be changed later, so once the list is full, a new line has to replace an old one."
        name="max_lines"
        type="number"
        value="10"
        required
      />
      <FormButtons submit="Create checklist" on.cancel={on.close()}/>
    </form>
  </dialog.Dialog>
}
