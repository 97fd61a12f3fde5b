// The form for describing a catch. It stays if a teammate records a different one, or if the run
// ends meanwhile, when it offers to report the problem as a mistake.
import ../../src/mistakes { RunChoice }
import ../../src/running
import ../../src/runs { Check, RunSummary }
import ./begun_catches { BegunCatch }
import ./parts { SeriousBox }
import ./report_dialogs { LateCatch, NewReportDialog }

pub view CatchForm(
  id: Text,
  run: RunSummary,
  ended_by: Text?,
  check: Check,
  edit begun: BegunCatch,
  on.close,
) {
  var is_reporting = false
  live is_late = ended_by is not none
  live is_delivered = run.status is :completed
  live is_blocked = not @is_late and check.mark?.is_catch == true

  <form
    class="row catch"
    on.submit={
      if @is_late {
        // The words stay, but after a refused "Record catch" the page would warn that they're lost.
        entered = copy @begun
        form.reset()
        @begun = entered
        @is_reporting = true
      } else {
        await Server.running.mark_caught(id, run.number, check.line_id, form)
        await on.close()
      }
    }
  >
    if ended_by is some(name) {
      how = if @is_delivered { "completed" } else { "called off" }
      <p class="alert warning" role="alert">
        "{name} {how} this run, so your catch wasn't recorded."
      </p>
    } else if @is_blocked and check.mark is some(mark) {
      <p class="alert blocked" role="alert">
        "{mark.signature.name} has recorded a catch on this line. They or the owner must undo it before yours can be recorded."
      </p>
    }
    <div class="note">
      <input
        name="note"
        value={edit @begun.note}
        on.input={@begun.edited_beside = check.mark}
        aria-label="What was wrong?"
        placeholder="What was wrong? (optional)"
        autocomplete="off"
        autofocus
      />
      <SeriousBox
        name="is_serious"
        checked={edit @begun.is_serious}
        on.change={@begun.edited_beside = check.mark}
      />
    </div>
    <button class="primary" disabled={@is_blocked}>
      if @is_late { "Report it as a mistake" } else { "Record catch" }
    </button>
    <button type="button" class="ghost" on.click={on.close()}>
      if @is_late { "Discard" } else { "Cancel" }
    </button>
  </form>
  if @is_reporting {
    <NewReportDialog
      id={id}
      run={
        if @is_delivered { RunChoice { number: run.number, delivery: run.delivery } } else { none }
      }
      late={LateCatch { line_id: check.line_id, note: @begun.note, is_serious: @begun.is_serious }}
      on.close={if value { on.close() } else { @is_reporting = false }}
    />
  }
}
