// One run. While it's open, the team marks its lines here. Afterward it's a record.
import calls
import icons { Icon }
import locale
import widgets/dialog
import ../../src/checklists
import ../../src/mistakes { RunChoice }
import ../../src/running
import ../../src/runs { RunSheet }
import ./begun_catches { BegunCatches, is_unrecorded }
import ./check_row { CheckRow }
import ./layout { ChecklistLayout }
import ./leaving_question { LeavingQuestion }
import ./mistake_row { MistakeRow }
import ./report_dialogs { ReportButton }
import ./run_parts { Progress, StatusBadge, status_label }

view RunScreen(id: Text, number: Int) at "/checklists/{id}/runs/{number}" in ChecklistLayout {
  live checklist = await Server.checklists.summary(id)
  live sheet = await Server.runs.sheet(id, number)
  live run = @sheet.summary
  live is_open = @run.status is :open
  var begun: BegunCatches = Map()

  <title>"{@run.delivery} · Run {number}"</title>
  <header>
    <hgroup>
      <h1>{@run.delivery}</h1>
      <p class="byline">
        "Run {number} · Started by {@run.started.name}, {locale.date_time(@run.started.at)}"
        if @sheet.ended is some(ended) {
          " · {status_label(@run.status)} by {ended.name}, {locale.date_time(ended.at)}"
        }
      </p>
    </hgroup>
    <StatusBadge status={@run.status}/>
  </header>
  <ol class="checks">
    for check in @sheet.checks {
      <CheckRow id={id} run={@run} ended_by={@sheet.ended?.name} check={check} begun={edit @begun}/>
    }
  </ol>

  // This is below the lines, so that it can't push another line's button under someone's finger.
  if @is_open and @sheet.has_list_changed {
    <p class="alert">
      "The checklist has been edited since this run started. The run keeps the lines it started with."
    </p>
  }
  if @is_open {
    <SignOff id={id} sheet={@sheet} begun={edit @begun}/>
  }
  if @run.status is :completed {
    <SlippedThrough id={id} sheet={@sheet} is_owner={@checklist.is_owner}/>
  }
}

view SlippedThrough(id: Text, sheet: RunSheet, is_owner: Bool) {
  <section>
    <header>
      <h2>"What slipped through"</h2>
      <ReportButton
        id={id}
        run={RunChoice { number: sheet.summary.number, delivery: sheet.summary.delivery }}
      />
    </header>
    if sheet.mistakes.is_empty() {
      <p class="muted">"No mistakes have been reported for this delivery."</p>
    }
    <ul class="list" tabindex="-1">
      for mistake in sheet.mistakes {
        <MistakeRow id={id} mistake={mistake} is_owner={is_owner}/>
      }
    </ul>
  </section>
}

view SignOff(id: Text, sheet: RunSheet, edit begun: BegunCatches) {
  live run = sheet.summary
  live caught =
    sheet.checks.filter(check => check.mark?.is_catch == true).map(check => check.line_id)
  live decision = calls.deciding_on(@caught)

  // These lines' catches would be lost if the run ended now, since it never changes after that.
  live unrecorded = sheet.checks
    .filter(check => is_unrecorded(check, @begun))
    .map(check => Text(check.wording.text))

  action complete() {
    skip if running

    await Server.running.complete(id, @run.number, @decision.seen)
  }

  action call_off() {
    skip if running

    detail = "Use this if the delivery isn't going out. Any catches will still count, but the lines marked fine won't."
    if await dialog.confirm(
      "Call off this run?",
      detail: detail,
      accept: "Call it off",
      decline: "Keep going",
      is_destructive: true,
    ) {
      await Server.running.call_off(id, @run.number)
    }
  }

  <div class="row sign-off">
    <Progress run={@run}/>
    if @unrecorded.first() is some(line) {
      <small role="status">"Record or cancel your catch on “{line}” first."</small>
    }
    <button class="ghost" disabled={not @unrecorded.is_empty()} on.click={call_off()}>
      "Call off"
    </button>
    <button
      class="primary"
      disabled={@run.marked < @run.line_count or not @unrecorded.is_empty()}
      on.click={complete()}
    >
      <Icon name={icons.check_check}/>"Complete run"
    </button>
  </div>
  <LeavingQuestion lines={@unrecorded} on.leave={@begun.clear()}/>
}
