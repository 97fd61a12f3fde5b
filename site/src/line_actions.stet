// What the owner can decide about a line, on whichever screen shows it.
import calls { Seen }
import icons { Icon }
import widgets/dialog
import widgets/menus
import widgets/toasts
import ../../src/checklists { ListedLine }
import ../../src/lines
import ../../src/record { Record }
import ./line_dialogs { BringBackDialog, EssentialDialog, RewordDialog }
import ./record_parts { figures, not_suggested, way_back }

// These are buttons, unless there's only room for a menu. `on.retire` asks for a RetireDialog.
pub view LineActions(id: Text, record: Record, is_menu: Bool = false, on.retire) {
  live text = record.wording.text
  var is_rewording = false
  var is_giving_reason = false

  action keep() {
    skip if running

    await Server.lines.keep(id, record.id)
    toasts.show("Kept. It won't be suggested again for {record.wait} runs.")
  }

  if is_menu {
    <menus.Menu class="ghost icon" aria-label="Actions for {@text}">
      view label() { <Icon name={icons.ellipsis}/> }
      <menus.MenuItem on.click={@is_rewording = true}>"Reword"</menus.MenuItem>
      if not record.is_essential {
        <menus.MenuItem on.click={@is_giving_reason = true}>"Make essential"</menus.MenuItem>
        <menus.MenuItem on.click={on.retire()}>"Retire"</menus.MenuItem>
      }
    </menus.Menu>
  } else if record.verdict is :retired | :wanted_back(_) {
    <BringBackButton id={id} record={record}/>
  } else {
    <div class="row">
      if record.verdict is :could_retire {
        <button aria-label="Keep {@text}" on.click={keep()}><Icon name={icons.pin}/>"Keep"</button>
      } else {
        <button aria-label="Reword {@text}" on.click={@is_rewording = true}>
          <Icon name={icons.pencil}/>"Reword"
        </button>
      }

      // A line that mistakes get past needs mending, so only its menu offers to drop it.
      if record.verdict is not :ticked_but_missed | :essential {
        <button aria-label="Retire {@text}" on.click={on.retire()}>
          <Icon name={icons.archive}/>"Retire"
        </button>
      }
      if not record.is_essential {
        <button
          class="ghost"
          aria-label="Make essential: {@text}"
          on.click={@is_giving_reason = true}
        >
          <Icon name={icons.shield_check}/>"Make essential"
        </button>
      }
    </div>
  }
  if @is_giving_reason {
    <EssentialDialog id={id} line_id={record.id} text={@text} on.close={@is_giving_reason = false}/>
  }
  if @is_rewording {
    <RewordDialog
      id={id}
      line_id={record.id}
      wording={record.wording}
      on.close={@is_rewording = false}
    />
  }
}

pub view BringBackButton(id: Text, record: Record) {
  live text = record.wording.text
  var is_swapping = false

  fn bring_back() {
    checklist = await Server.checklists.summary(id)
    @is_swapping = checklist.line_count >= checklist.max_lines
    if not @is_swapping { await Server.lines.restore(id, record.id) }
  }

  <button aria-label="Bring back {@text}" on.click={await bring_back()}>
    <Icon name={icons.archive_restore}/>"Bring back"
  </button>
  if @is_swapping {
    <BringBackDialog id={id} line_id={record.id} text={@text} on.close={@is_swapping = false}/>
  }
}

// `record` is the line's as it was when this opened. A change to that can take the line's buttons
// off the screen, which would close a `dialog.confirm`. This stays, so that the server can say why
// it's too late.
pub view RetireDialog(id: Text, record: Record, on.close) {
  live question = "Retire “{record.wording.text}”?"
  live is_risky = record.verdict is not :could_retire

  <dialog.AlertDialog aria-label={@question} on.close={on.close()}>
    <form
      on.submit={
        on.close()
        // allow(unchecked-edit): this is the record that the question shows, and no refresh changes it.
        await Server.lines.retire(id, Seen.of(record))
      }
    >
      <hgroup><h2>{@question}</h2> <p>{advice(record)}</p></hgroup>
      <footer>
        <button type="button" on.click={on.close()}>"Cancel"</button>
        <button class={if @is_risky { "danger" } else { "primary" }}>
          "Retire it"
        </button>
      </footer>
    </form>
  </dialog.AlertDialog>
}

// For a line whose record isn't known. The owner has to see that to retire it.
pub view RewordMenu(id: Text, line: ListedLine) {
  var is_rewording = false

  <menus.Menu class="ghost icon" aria-label="Actions for {line.wording.text}">
    view label() { <Icon name={icons.ellipsis}/> }
    <menus.MenuItem on.click={@is_rewording = true}>"Reword"</menus.MenuItem>
  </menus.Menu>
  if @is_rewording {
    <RewordDialog
      id={id}
      line_id={line.id}
      wording={line.wording}
      on.close={@is_rewording = false}
    />
  }
}

fn advice(record: Record) -> Text {
  facts = "{figures(record)} {way_back}"
  if record.verdict is :could_retire { facts } else { "{not_suggested} {facts}" }
}
