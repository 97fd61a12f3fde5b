// The forms for reporting a mistake, and for correcting a report.
import editing { Draft }
import icons { Icon }
import widgets/combobox
import widgets/dialog
import widgets/toasts
import ../../share/labels { run_label }
import ../../src/mistakes { Report, RunChoice, ShownMistake }
import ../../src/reporting
import ./parts { FormButtons, SeriousBox }

// `run` is the delivery that the form starts with.
pub view ReportButton(id: Text, run: RunChoice? = none, ...button) {
  var is_reporting = false

  <button on.click={@is_reporting = true} ...>
    <Icon name={icons.triangle_alert}/>"Report a mistake"
  </button>
  if @is_reporting {
    <NewReportDialog id={id} run={run} on.close={@is_reporting = false}/>
  }
}

// A catch that was still being described when its run ended.
pub data LateCatch { line_id: Int, note: Text, is_serious: Bool }

// `on.close` is told whether the report was sent.
pub view NewReportDialog(id: Text, run: RunChoice?, late: LateCatch? = none, on.close: Bool) {
  var draft = Draft<Report>.blank().preset((edit new) => {
    if run is some(chosen) { new.run.set("{chosen.number}") }
    if late is some(begun) {
      editing.enter(edit new.description, begun.note)
      new.link.set(:line(begun.line_id))
      new.is_serious.set(begun.is_serious)
    }
  })

  <dialog.Dialog aria-label="A mistake slipped through" on.close={on.close(false)}>
    <form
      edits={edit @draft}
      key={id}
      on.submit={
        await Server.reporting.add(id, form)
        toasts.show("Thank you. The mistake has been recorded.", kind: :success)
        await on.close(true)
      }
    >
      <h2>"A mistake slipped through"</h2>
      <ReportFields id={id} report={edit @draft} run={run}/>
      <FormButtons submit="Report it" on.cancel={on.close(false)}/>
    </form>
  </dialog.Dialog>
}

pub view CorrectReportDialog(id: Text, mistake: ShownMistake, on.close) {
  var draft = Draft.of(mistake.report)

  <dialog.Dialog aria-label="Correct this report" on.close={on.close()}>
    <form
      edits={edit @draft}
      key={mistake.id}
      on.submit={
        await Server.reporting.correct(id, mistake.id, form)
        on.close()
      }
    >
      <h2>"Correct this report"</h2>
      <ReportFields id={id} report={edit @draft} run={mistake.run}/>
      <FormButtons submit="Save" on.cancel={on.close()}/>
    </form>
  </dialog.Dialog>
}

view ReportFields(id: Text, edit report: Draft<Report>, run: RunChoice?) {
  live lines = Server.mistakes.line_choices(id)

  <div>
    <label>
      "What went wrong?"
      <textarea rows="3" value={edit @report.description} required autofocus></textarea>
    </label>
  </div>
  <SeriousBox checked={edit @report.is_serious}/>
  <RunField id={id} number={edit @report.run} saved={run}/>
  <fieldset>
    <legend>"Should a line have caught it?"</legend>
    <label>
      <input type="radio" value="line" checked={edit @report.link}/> "Yes, a line covers this"
    </label>
    <label>
      <input type="radio" value="gap" checked={edit @report.link}/> "No, it's a gap in the list"
    </label>
  </fieldset>
  if @report.link.line.is_on() and @lines is some(choices) {
    <div>
      <label>
        "Which line?"
        <select value={edit @report.link.line} required>
          <option value="">"Choose a line"</option>
          for line in choices {
            <option value="{line.id}">
              {line.text} if line.is_retired { " (retired)" }
            </option>
          }
        </select>
      </label>
    </div>
  }
}

view RunField(id: Text, edit number: Draft<Text?>, saved: RunChoice?) {
  var search = ""
  live runs = Server.mistakes.run_choices(id, @search)

  <div class="field">
    <label for="report-run">"Which delivery?"</label>
    <combobox.SelectField
      id="report-run"
      placeholder="Search completed runs"
      value={edit @number}
      options={@runs.map(found => found.map(as_option))}
      saved={saved.map(as_option)}
      on.search={@search = value}
    />
    <small class="muted">"Leave this blank if you don't know."</small>
  </div>
}

fn as_option(run: RunChoice) -> combobox.Option {
  combobox.Option { value: "{run.number}", label: run_label(run.delivery, run.number) }
}
