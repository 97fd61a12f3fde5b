// The form for describing a catch. If the run ends meanwhile, the form stays, so that nobody's
// typing is cut off, and offers to report the problem as a mistake.
import ../../src/mistakes { RunChoice }
import ../../src/running
import ../../src/runs { RunSummary }
import ./parts { SeriousBox }
import ./report_dialogs { LateCatch, NewReportDialog }

pub view CatchForm(
  id: Text,
  run: RunSummary,
  ended_by: Text?,
  line_id: Int,
  edit note: Text,
  edit is_serious: Bool,
  on.close,
) {
  // The field isn't tied to `note`, so that the page quotes it if a teammate's catch replaces it.
  var earlier_note = @note
  var was_serious = @is_serious
  var is_reporting = false
  live is_late = ended_by is not none
  live is_delivered = run.status is :completed

  <form
    class="row catch"
    on.submit={
      if @is_late {
        // The words stay, but after a refused "Record catch" the page would warn that they're lost.
        (@earlier_note, @was_serious) = (@note, @is_serious)
        form.reset()
        @is_reporting = true
      } else {
        // allow(unchecked-edit): the field only starts from this person's own unsaved words.
        await Server.running.mark_caught(id, run.number, line_id, form)
        await on.close()
      }
    }
  >
    if ended_by is some(name) {
      how = if @is_delivered { "completed" } else { "called off" }
      <p class="alert warning" role="alert">
        "{name} {how} this run, so your catch wasn't recorded."
      </p>
    }
    <div class="note">
      <input
        name="note"
        value={@earlier_note}
        on.input={@note = value}
        aria-label="What was wrong?"
        placeholder="What was wrong? (optional)"
        autocomplete="off"
        autofocus
      />
      <SeriousBox name="is_serious" checked={@was_serious} on.change={@is_serious = checked}/>
    </div>
    <button class="primary">
      if @is_late { "Report it as a mistake" } else { "Record catch" }
    </button>
    <button type="button" class="ghost" on.click={on.close()}>
      if @is_late { "Discard" } else { "Cancel" }
    </button>
  </form>
  if @is_reporting {
    <NewReportDialog
      id={id}
      run={
        if @is_delivered { RunChoice { number: run.number, delivery: run.delivery } } else { none }
      }
      late={LateCatch { line_id, note: @note, is_serious: @is_serious }}
      on.close={if value { on.close() } else { @is_reporting = false }}
    />
  }
}
