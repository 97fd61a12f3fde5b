// The pieces of a run that several screens show.
import icons { Icon }
import router
import widgets/relative_time { RelativeTime }
import ../../src/running
import ../../src/runs { RunSummary, Status }

pub table status_label(status: Status) -> Str {
  :open       => "Under way"
  :completed  => "Completed"
  :called_off => "Called off"
}

pub view StatusBadge(status: Status) {
  <span class="badge" class.primary={status is :open} class.success={status is :completed}>
    {status_label(status)}
  </span>
}

pub view Progress(run: RunSummary) {
  <div class="progress">
    <small>
      "{run.marked} of {run.line_count} marked"
      if run.catches > 0 { " · {run.catches.with_noun("catch", "catches")}" }
    </small>
    <progress aria-label="Lines marked" value="{run.marked}" max="{run.line_count}"></progress>
  </div>
}

pub view StartRunForm(id: Text) {
  <form
    class="start"
    on.submit={
      number = await Server.running.start(id, form)
      router.push("/checklists/{id}/runs/{number}")
    }
  >
    <label for="delivery">"What's about to go out?"</label>
    <div class="row">
      <div>
        <input
          id="delivery"
          name="delivery"
          placeholder="An order number, a client or a version"
          autocomplete="off"
          required
        />
      </div>
      <button class="primary"><Icon name={icons.play}/>"Start a run"</button>
    </div>
  </form>
}

pub view OpenRunTile(id: Text, run: RunSummary) {
  <a
    class="card stack tile"
    href="/checklists/{id}/runs/{run.number}"
    aria-label="Continue {run.delivery}"
  >
    <div class="words">
      <strong>{run.delivery}</strong>
      <small class="muted">
        "Started by {run.started.name} · " <RelativeTime at={run.started.at} is_past={true}/>
      </small>
    </div>
    <Progress run={run}/>
  </a>
}
