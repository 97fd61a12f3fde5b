// What the owner can decide about a line, on whichever screen shows it.
import calls
import icons { Icon }
import widgets/dialog
import widgets/menus
import widgets/toasts
import ../../src/checklists { ListedLine }
import ../../src/lines
import ../../src/record { Record }
import ./line_dialogs { RewordDialog }

// These are buttons, unless there's only room for a menu.
pub view LineActions(id: Text, record: Record, is_menu: Bool = false) {
  live text = record.wording.text
  live decision = calls.deciding_on(record)
  var is_rewording = false

  action retire() {
    skip if running

    is_risky = record.verdict is not :could_retire
    if await dialog.confirm(
      "Retire “{@text}”?",
      detail: advice(record),
      accept: "Retire it",
      is_destructive: is_risky,
    ) {
      await Server.lines.retire(id, @decision.seen)
    }
  }

  action keep() {
    skip if running

    await Server.lines.keep(id, record.id)
    toasts.show("Kept. It won't be suggested again for {record.wait} runs.")
  }

  if is_menu {
    <menus.Menu class="ghost icon" aria-label="Actions for {@text}">
      view label() { <Icon name={icons.ellipsis}/> }
      <menus.MenuItem on.click={@is_rewording = true}>"Reword"</menus.MenuItem>
      <menus.MenuItem on.click={retire()}>"Retire"</menus.MenuItem>
    </menus.Menu>
  } else if record.verdict is :retired | :wanted_back(_) {
    <button aria-label="Bring back {@text}" on.click={await Server.lines.restore(id, record.id)}>
      <Icon name={icons.archive_restore}/>"Bring back"
    </button>
  } else {
    <div class="row">
      if record.verdict is :could_retire {
        <button aria-label="Keep {@text}" on.click={keep()}><Icon name={icons.pin}/>"Keep"</button>
      } else {
        <button aria-label="Reword {@text}" on.click={@is_rewording = true}>
          <Icon name={icons.pencil}/>"Reword"
        </button>
      }

      // A line that mistakes get past needs mending, so only its menu offers to drop it.
      if record.verdict is not :ticked_but_missed {
        <button aria-label="Retire {@text}" on.click={retire()}>
          <Icon name={icons.archive}/>"Retire"
        </button>
      }
    </div>
  }
  if @is_rewording {
    <RewordDialog
      id={id}
      line_id={record.id}
      wording={record.wording}
      on.close={@is_rewording = false}
    />
  }
}

// For a line whose record isn't known. The owner has to see that to retire it.
pub view RewordMenu(id: Text, line: ListedLine) {
  var is_rewording = false

  <menus.Menu class="ghost icon" aria-label="Actions for {line.wording.text}">
    view label() { <Icon name={icons.ellipsis}/> }
    <menus.MenuItem on.click={@is_rewording = true}>"Reword"</menus.MenuItem>
  </menus.Menu>
  if @is_rewording {
    <RewordDialog
      id={id}
      line_id={line.id}
      wording={line.wording}
      on.close={@is_rewording = false}
    />
  }
}

fn advice(record: Record) -> Text {
  afterward = "Runs that have started keep it, and you can bring it back later."
  if record.verdict is :could_retire { return afterward }
  catches = record.catches.with_noun("catch", "catches")
  mistakes = record.mistakes.with_noun("linked mistake", "linked mistakes")
  "This line isn't suggested for retirement. It has {catches} and {mistakes}. {afterward}"
}
