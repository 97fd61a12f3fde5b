// One line of a run, with the buttons that mark it.
import calls
import icons { Icon }
import ../../src/running
import ../../src/runs { Check, RunSummary, ShownMark }
import ./begun_catches { BegunCatch, BegunCatches, is_unrecorded }
import ./catch_form { CatchForm }
import ./parts { SeriousBadge }

pub view CheckRow(
  id: Text,
  run: RunSummary,
  ended_by: Text?,
  check: Check,
  edit begun: BegunCatches,
) {
  live is_open = run.status is :open
  live is_describing = is_unrecorded(check, @begun)
  live text = check.wording.text
  live is_caught = check.mark?.is_catch == true

  // A tick shows at once, and goes back if the server refuses it.
  live is_ticking = Server.running.mark_fine.pending.any(call => {
    call.args.id == id and call.args.number == run.number and call.args.line_id == check.line_id
  })

  live is_fine = not @is_caught and (check.mark is not none or @is_ticking)

  <li
    class="check"
    class.fine={@is_fine}
    class.caught={@is_caught}
    class.missed={check.has_mistake}
    tabindex="-1"
  >
    <span class="bullet" aria-hidden="true">
      if @is_caught {
        <Icon name={icons.flag}/>
      } else if @is_fine {
        <Icon name={icons.check}/>
      }
    </span>
    <div class="words">
      <span class="line-text">{@text}</span>
      if not check.wording.hint.is_blank() { <small class="muted">{check.wording.hint}</small> }
      if check.has_serious_mistake {
        <small class="danger">"A serious mistake got past this line."</small>
      } else if check.has_mistake {
        <small class="danger">"A mistake got past this line."</small>
      }
      if @is_open and check.reminder is some(mistake) {
        <small class="danger reminder">
          if mistake.is_serious { <SeriousBadge/> " " }
          "Slipped through recently: {mistake.description}"
        </small>
      }
      if check.mark?.is_serious == true { <SeriousBadge/> }
      if check.mark is some(mark) and not mark.note.is_blank() { <q>{mark.note}</q> }
    </div>
    <div class="row answer">
      if check.mark is some(mark) { <small class="signed">{describe(mark)}</small> }
      if @is_open and not @is_caught {
        <button
          aria-label="{@text}: fine"
          aria-pressed={@is_fine}
          on.click={Server.running.mark_fine(id, run.number, check.line_id)}
        >
          <Icon name={icons.check}/>"Fine"
        </button>
        <button
          aria-label="{@text}: caught a problem"
          aria-expanded={@is_describing}
          on.click={if not @is_describing { @begun[check.line_id] = BegunCatch {} }}
        >
          <Icon name={icons.flag}/>"Caught a problem"
        </button>
      }
      if @is_open {
        // This keeps its place while it's empty, so that the other buttons never shift.
        <span class="undo">
          if check.mark is some(mark) and check.may_undo {
            <UndoButton id={id} number={run.number} mark={mark} aria-label="{@text}: undo"/>
          }
        </span>
      }
    </div>
    if @is_describing {
      <CatchForm
        id={id}
        run={run}
        ended_by={ended_by}
        check={check}
        begun={edit @begun[check.line_id]}
        on.close={_ = @begun.swap_remove(check.line_id)}
      />
    }
  </li>
}

fn describe(mark: ShownMark) -> Text {
  if mark.is_catch { "Caught by {mark.signature.name}" } else { "Ticked by {mark.signature.name}" }
}

view UndoButton(id: Text, number: Int, mark: ShownMark, ...button) {
  live decision = calls.deciding_on(mark)

  <button
    class="ghost icon"
    data-tip="Undo"
    on.click={await Server.running.unmark(id, number, @decision.seen)}
    ...
  >
    <Icon name={icons.undo_2}/>
  </button>
}
