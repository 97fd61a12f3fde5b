// The owner's forms for adding a line and rewording one.
import editing { Draft }
import widgets/dialog
import ../../src/lines
import ../../src/mistakes { Report }
import ../../src/saved/checklist { Wording }
import ./parts { Field, FormButtons, SeriousBadge }

// `gap` describes the mistake that the line is being added for, if there is one.
pub view AddLineDialog(gap: Report? = none, on.add: Wording, on.close) {
  <dialog.Dialog aria-label="New line" on.close={on.close()}>
    <form
      on.submit={
        await on.add(form)
        on.close()
      }
    >
      <hgroup>
        <h2>"New line"</h2>
        if gap is some(report) {
          <p>
            "What check would have caught this? “{report.description}”"
            if report.is_serious { " " <SeriousBadge/> }
          </p>
        }
      </hgroup>
      <Field
        label="What to check"
        name="text"
        placeholder="The address matches the order"
        required
        autofocus
      />
      <Field label="How to check it (optional)" name="hint"/>
      <FormButtons submit="Add to the list" on.cancel={on.close()}/>
    </form>
  </dialog.Dialog>
}

pub view RewordDialog(id: Text, line_id: Int, wording: Wording, on.close) {
  var draft = Draft.of(wording)

  <dialog.Dialog aria-label="Reword this line" on.close={on.close()}>
    <form
      edits={edit @draft}
      key={line_id}
      on.submit={
        await Server.lines.reword(id, line_id, form)
        on.close()
      }
    >
      <hgroup>
        <h2>"Reword this line"</h2>
        <p>
          "It keeps its record, so for a different check, add a new line. Runs that have started keep the old words."
        </p>
      </hgroup>
      <Field label="What to check" value={edit @draft.text} required autofocus/>
      <Field label="How to check it (optional)" value={edit @draft.hint}/>
      <FormButtons submit="Save" on.cancel={on.close()}/>
    </form>
  </dialog.Dialog>
}

pub view EssentialDialog(id: Text, line_id: Int, text: Text, on.close) {
  <dialog.Dialog aria-label="Make this line essential" on.close={on.close()}>
    <form
      on.submit={
        await Server.lines.make_essential(id, line_id, form)
        on.close()
      }
    >
      <hgroup>
        <h2>"Make “{text}” essential"</h2>
        <p>
          "It won't be suggested, and can't be retired, until you lift that. The team will see your reason."
        </p>
      </hgroup>
      <Field
        label="Why is it essential?"
        name="reason"
        placeholder="Required by law"
        required
        autofocus
      />
      <FormButtons submit="Make it essential" on.cancel={on.close()}/>
    </form>
  </dialog.Dialog>
}
