// A checklist's first screen.
import editing { Draft }
import icons { Icon }
import widgets/dialog
import ../../src/checklists { Summary }
import ../../src/review
import ../../src/runs
import ./findings { FindingsLink }
import ./layout { ChecklistLayout }
import ./line_list { LineList }
import ./parts { Field, FormButtons }
import ./report_dialogs { ReportButton }
import ./run_parts { OpenRunTile, StartRunForm }

view ChecklistScreen(id: Text) at "/checklists/{id}" in ChecklistLayout {
  live checklist = await Server.checklists.summary(id)
  live listed = await Server.checklists.listed_lines(id)
  live under_way = await Server.runs.under_way(id)
  var is_renaming = false
  var has_review_failed = false

  // This isn't awaited, since it fails if the history is too long, and runs must still start.
  live reply = Server.review.if_wanted(id, not @has_review_failed)
  live found = @reply else none

  // A query that had failed would be run again at each save, and would hold up the screen's forms.
  task give_up_on_review {
    run while @reply.failure is not none

    @has_review_failed = true
  }

  <title>{@checklist.name}</title>
  <header>
    <hgroup>
      <h1>{@checklist.name}</h1>
      <p>"Owned by {@checklist.owner_name}. Run it before every delivery."</p>
    </hgroup>
    if @found is some(found) { <FindingsLink id={id} found={found}/> }
    <ReportButton id={id} class="ghost wide-only"/>
    if @checklist.is_owner {
      <button class="ghost" on.click={@is_renaming = true}>
        <Icon name={icons.pencil}/>"Rename"
      </button>
    }
  </header>
  if not @listed.is_empty() { <StartRunForm id={id}/> }
  if not @under_way.is_empty() {
    <section>
      <h2>"Under way"</h2>
      <div class="tiles">
        for run in @under_way { <OpenRunTile id={id} run={run}/> }
      </div>
    </section>
  }
  <section>
    <LineList
      checklist={@checklist}
      listed={@listed}
      records={@found?.listed else []}
      has_failed={@has_review_failed}
      on.retry={@has_review_failed = false}
    />
  </section>
  if @is_renaming {
    <RenameDialog checklist={@checklist} on.close={@is_renaming = false}/>
  }
}

view RenameDialog(checklist: Summary, on.close) {
  var draft = Draft.of(checklist.name)

  <dialog.Dialog aria-label="Rename the checklist" on.close={on.close()}>
    <form
      edits={edit @draft}
      key={checklist.id}
      on.submit={
        await Server.checklists.rename(checklist.id, form)
        on.close()
      }
    >
      <h2>"Rename the checklist"</h2>
      <Field label="Name" value={edit @draft} required autofocus/>
      <FormButtons submit="Save" on.cancel={on.close()}/>
    </form>
  </dialog.Dialog>
}
