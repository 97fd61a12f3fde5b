// What the owner can decide about a line, on whichever screen shows it.
import icons { Icon }
import widgets/menus
import widgets/toasts
import ../../src/checklists { ListedLine }
import ../../src/lines
import ../../src/record { Record }
import ../../src/saved/checklist { Wording }
import ../../src/verdicts { Verdict }
import ./line_dialogs { BringBackDialog, EssentialDialog, RewordDialog }

// ## Which actions a line gets, and in what order

table Action     | label: Str {
  keep           | "Keep"
  reword         | "Reword"
  retire         | "Retire"
  make_essential | "Make essential"
  bring_back     | "Bring back"
}

// A line that mistakes get past needs mending, so only its menu offers to drop it.
table buttons_for(verdict: Verdict, is_essential: Bool) -> List<Action> {
  :retired or :wanted_back(_) | _    => [:bring_back]
  _                           | true => [:reword]
  :ticked_but_missed          | _    => [:reword, :make_essential]
  :could_retire               | _    => [:keep, :retire, :make_essential]
  _                           | _    => [:reword, :retire, :make_essential]
}

// The owner has to see a line's record to retire it, and only that says whether it's essential.
fn menu_for(record: Record?) -> List<Action> {
  if record?.is_essential == false { [:reword, :make_essential, :retire] } else { [:reword] }
}

// ## The views. Draw the first two in a RetireQuestion, and have `on.retire` ask it.

// For a line's own screen, and its card in the review.
pub view LineButtons(id: Text, record: Record, on.retire: Record) {
  live text = record.wording.text
  live actions = buttons_for(record.verdict, record.is_essential)
  var chosen: Action? = none

  action keep() {
    skip if running

    await Server.lines.keep(id, record.id)
    toasts.show("Kept. It won't be suggested again for {record.wait} runs.")
  }

  if @actions.has(:bring_back) {
    <BringBackButton id={id} record={record}/>
  } else {
    <div class="row">
      for it in @actions {
        match it {
          :keep => <button aria-label="Keep {@text}" on.click={keep()}>
            <Icon name={icons.pin}/>{it.label}
          </button>
          :reword => <button aria-label="Reword {@text}" on.click={@chosen = it}>
            <Icon name={icons.pencil}/>{it.label}
          </button>
          :retire => <button aria-label="Retire {@text}" on.click={on.retire(record)}>
            <Icon name={icons.archive}/>{it.label}
          </button>
          :make_essential => <button
            class="ghost"
            aria-label="Make essential: {@text}"
            on.click={@chosen = it}
          >
            <Icon name={icons.shield_check}/>{it.label}
          </button>
          :bring_back => {}  // It's drawn above, with no row.
        }
      }
    </div>
  }
  <ActionDialog id={id} line_id={record.id} wording={record.wording} chosen={edit @chosen}/>
}

// For the first screen, which shows a line even if its record isn't known.
pub view LineMenu(id: Text, line: ListedLine, record: Record?, on.retire: Record) {
  live wording = copy (record?.wording else line.wording)
  var chosen: Action? = none

  <menus.Menu class="ghost icon" aria-label="Actions for {@wording.text}">
    view label() { <Icon name={icons.ellipsis}/> }
    for it in menu_for(record) {
      <menus.MenuItem
        on.click={
          if it is :retire and record is some(known) { on.retire(known) } else { @chosen = it }
        }
      >
        {it.label}
      </menus.MenuItem>
    }
  </menus.Menu>
  <ActionDialog id={id} line_id={line.id} wording={@wording} chosen={edit @chosen}/>
}

view ActionDialog(id: Text, line_id: Int, wording: Wording, edit chosen: Action?) {
  if @chosen == :reword {
    <RewordDialog id={id} line_id={line_id} wording={wording} on.close={@chosen = none}/>
  } else if @chosen == :make_essential {
    <EssentialDialog id={id} line_id={line_id} text={wording.text} on.close={@chosen = none}/>
  }
}

pub view BringBackButton(id: Text, record: Record) {
  live text = record.wording.text
  var is_swapping = false

  fn bring_back() {
    checklist = await Server.checklists.summary(id)
    @is_swapping = checklist.line_count >= checklist.max_lines
    if not @is_swapping { await Server.lines.restore(id, record.id) }
  }

  <button aria-label="Bring back {@text}" on.click={await bring_back()}>
    <Icon name={icons.archive_restore}/>{Action.bring_back.label}
  </button>
  if @is_swapping {
    <BringBackDialog id={id} line_id={record.id} text={@text} on.close={@is_swapping = false}/>
  }
}
