// The end of each form that puts a line on the list. If the list is full, it asks which line to
// retire for it.
import ../../src/record { Record }
import ../../src/review
import ./parts { FormButtons }
import ./record_parts { VerdictBadge, figures, not_suggested, way_back }

// `chosen` is a line's record as it was when it was chosen, so the server can tell if that has
// changed. `submit` is the button's label while there's room.
pub view SwapFields(id: Text, edit chosen: Record?, submit: Str, on.cancel) {
  live reply = Server.review.swap_choices(id)
  live choices = @reply else none

  // A choice that's no longer shown mustn't retire anything.
  task forget_choice {
    run while @choices is none

    @chosen = none
  }

  if @reply.failure is not none {
    <p class="alert warning" role="status">
      "The lines' records couldn't be worked out, so none can be swapped."
    </p>
  }
  if @choices is some(records) {
    if records.is_empty() {
      <p class="alert warning" role="status">
        "The list is full, and every line is essential, so none can be swapped."
      </p>
    } else {
      <Choices records={records} chosen={edit @chosen}/>
    }
  }
  <FormButtons
    submit={if @choices is none { submit } else { "Swap the lines" }}
    is_disabled={@choices?.is_empty() == true}
    on.cancel={on.cancel()}
  />
}

view Choices(records: List<Record>, edit chosen: Record?) {
  live is_stale = @chosen is some(record) and not records.has(record)
  var round = 0

  // The server will refuse a stale choice, so the buttons start over, for it to be made again.
  task start_over {
    run while @is_stale

    @round += 1
  }

  <fieldset>
    <legend>"The list is full. Which line should be retired for this one?"</legend>
    <small class="muted">{way_back}</small>
    <div class="choices">
      for record in records {
        <label class="choice">
          <input
            key={@round}
            type="radio"
            name="outgoing"
            value="{record.id}"
            checked={@chosen == record}
            required={@chosen is none}
            data-never-store=""
            on.change={@chosen = record}
          />
          <span class="words">
            <span class="row">
              <span class="line-text">{record.wording.text}</span> <VerdictBadge record={record}/>
            </span>
            <small class="figures">{figures(record)}</small>
            if record.verdict is not :could_retire {
              <small class="warning">{not_suggested}</small>
            }
          </span>
        </label>
      }
    </div>
    if @is_stale and @chosen is some(record) {
      <small class="warning" role="status">
        "“{record.wording.text}” has changed since you chose it. Choose again."
      </small>
    }
  </fieldset>
}
