// The owner's forms for adding a line, and for bringing one back, rewording it, making it
// essential and retiring it.
import calls { Seen }
import editing { Draft }
import widgets/dialog
import ../../src/lines
import ../../src/mistakes { Report }
import ../../src/record { Record }
import ../../src/saved/checklist { Wording }
import ./parts { Field, FormButtons, SeriousBadge }
import ./record_parts { figures, not_suggested, way_back }
import ./swap_fields { SwapFields }

pub data NewLine { wording: Wording, in_place_of: Record? }

// `gap` describes the mistake that the line is being added for, if there is one.
pub view AddLineDialog(id: Text, gap: Report? = none, on.add: NewLine, on.close) {
  var outgoing: Record? = none

  fn add(wording: Wording) { await on.add(NewLine { wording, in_place_of: @outgoing }) }

  <dialog.Dialog aria-label="New line" on.close={on.close()}>
    <form
      on.submit={
        // allow(unchecked-edit): the line's fields start blank, and replace nothing.
        await add(form)
        on.close()
      }
    >
      <hgroup>
        <h2>"New line"</h2>
        if gap is some(report) {
          <p>
            "What check would have caught this? “{report.description}”"
            if report.is_serious { " " <SeriousBadge/> }
          </p>
        }
      </hgroup>
      <Field
        label="What to check"
        name="text"
        placeholder="The address matches the order"
        required
        autofocus
      />
      <Field label="How to check it (optional)" name="hint"/>
      <SwapFields id={id} chosen={edit @outgoing} submit="Add to the list" on.cancel={on.close()}/>
    </form>
  </dialog.Dialog>
}

// For a list that's full.
pub view BringBackDialog(id: Text, line_id: Int, text: Text, on.close) {
  var outgoing: Record? = none

  <dialog.Dialog aria-label="Bring this line back" on.close={on.close()}>
    <form
      on.submit={
        await Server.lines.restore(id, line_id, @outgoing)
        on.close()
      }
    >
      <h2>"Bring back “{text}”"</h2>
      <SwapFields id={id} chosen={edit @outgoing} submit="Bring it back" on.cancel={on.close()}/>
    </form>
  </dialog.Dialog>
}

pub view RewordDialog(id: Text, line_id: Int, wording: Wording, on.close) {
  var draft = Draft.of(wording)

  <dialog.Dialog aria-label="Reword this line" on.close={on.close()}>
    <form
      edits={edit @draft}
      key={line_id}
      on.submit={
        await Server.lines.reword(id, line_id, form)
        on.close()
      }
    >
      <hgroup>
        <h2>"Reword this line"</h2>
        <p>
          "It keeps its record, so for a different check, add a new line. Runs that have started keep the old words."
        </p>
      </hgroup>
      <Field label="What to check" value={edit @draft.text} required autofocus/>
      <Field label="How to check it (optional)" value={edit @draft.hint}/>
      <FormButtons submit="Save" on.cancel={on.close()}/>
    </form>
  </dialog.Dialog>
}

pub view EssentialDialog(id: Text, line_id: Int, text: Text, on.close) {
  <dialog.Dialog aria-label="Make this line essential" on.close={on.close()}>
    <form
      on.submit={
        await Server.lines.make_essential(id, line_id, form)
        on.close()
      }
    >
      <hgroup>
        <h2>"Make “{text}” essential"</h2>
        <p>
          "It won't be suggested, and can't be retired, until you lift that. The team will see your reason."
        </p>
      </hgroup>
      <Field
        label="Why is it essential?"
        name="reason"
        placeholder="Required by law"
        required
        autofocus
      />
      <FormButtons submit="Make it essential" on.cancel={on.close()}/>
    </form>
  </dialog.Dialog>
}

// A change to a line's record can take its buttons off the screen, which would close a
// `dialog.confirm`. So this goes around them, and its question stays for the server to say why it's
// too late.
pub view RetireQuestion(id: Text, around: view(retirement)) {
  live state = retirement()

  around(@state)
  if @state.record is some(record) {
    <RetireDialog id={id} record={record} on.close={@state.close()}/>
  }
}

pub helper retirement() {
  pub var record: Record? = none  // as it was when the question was asked

  pub fn ask(chosen: Record) { @record = chosen }
  pub fn close() { @record = none }
}

view RetireDialog(id: Text, record: Record, on.close) {
  live question = "Retire “{record.wording.text}”?"
  live is_risky = record.verdict is not :could_retire

  <dialog.AlertDialog aria-label={@question} on.close={on.close()}>
    <form
      on.submit={
        on.close()
        // allow(unchecked-edit): this is the record that the question shows, and no refresh changes it.
        await Server.lines.retire(id, Seen.of(record))
      }
    >
      <hgroup><h2>{@question}</h2> <p>{advice(record)}</p></hgroup>
      <footer>
        <button type="button" on.click={on.close()}>"Cancel"</button>
        <button class={if @is_risky { "danger" } else { "primary" }}>
          "Retire it"
        </button>
      </footer>
    </form>
  </dialog.AlertDialog>
}

fn advice(record: Record) -> Text {
  facts = "{figures(record)} {way_back}"
  if record.verdict is :could_retire { facts } else { "{not_suggested} {facts}" }
}
