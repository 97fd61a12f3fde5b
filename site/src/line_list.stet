// The lines that are on a checklist now. Its owner can add, move, reword and retire them here.
import icons { Icon }
import extra/sortable { Sortable }
import ../../share/order
import ../../src/checklists { ListedLine, Summary }
import ../../src/lines
import ../../src/record { Record }
import ./capacity { Capacity }
import ./line_actions { LineMenu }
import ./line_dialogs { AddLineDialog, RetireQuestion }
import ./parts { EmptyState }
import ./record_parts { Legend, Strip, VerdictBadge }

// `records` is empty until they've come, and `has_failed` says that they won't.
pub view LineList(
  checklist: Summary,
  listed: List<ListedLine>,
  records: List<Record>,
  has_failed: Bool,
  on.retry,
) {
  var is_adding = false
  live is_full = listed.size >= checklist.max_lines

  <header>
    <h2>"Lines"</h2>
    <Capacity taken={listed.size} maximum={checklist.max_lines}/>
  </header>
  if has_failed {
    <div class="alert warning">
      <div class="row">
        <span class="words" role="status">
          "The lines' records couldn't be worked out. You can still run the checklist."
        </span>
        <button on.click={on.retry()}>"Try again"</button>
      </div>
    </div>
  }
  if listed.is_empty() {
    <EmptyState title="Nothing to check yet">
      if checklist.is_owner {
        "Start with the mistakes that have cost you most."
      } else {
        "{checklist.owner_name} hasn't put any lines on the list."
      }
    </EmptyState>
  } else if checklist.is_owner {
    <SortableLines id={checklist.id} listed={listed} records={records}/>
  } else {
    <ul class="list lines">
      for line in listed {
        <li><LineRow id={checklist.id} line={line} records={records} is_owner={false}/></li>
      }
    </ul>
  }
  <div class="row add">
    if checklist.is_owner {
      <button class.primary={listed.is_empty()} on.click={@is_adding = true}>
        <Icon name={icons.plus}/>"Add a line"
      </button>
      if @is_full {
        <small class="muted">"The list is full, so a new line has to take another's place."</small>
      }
    }
    if not records.is_empty() { <div class="end"><Legend/></div> }
  </div>
  if @is_adding {
    <AddLineDialog
      id={checklist.id}
      on.add={_ = await Server.lines.add(checklist.id, value.wording, value.in_place_of)}
      on.close={@is_adding = false}
    />
  }
}

view SortableLines(id: Text, listed: List<ListedLine>, records: List<Record>) {
  // A line stays where it was dropped while its move is being saved.
  live shown = {
    var ids = listed.map(line => line.id)
    for call in Server.lines.move.pending {
      ids = order.moved(ids, call.args.line_id, call.args.before)
    }

    ids.filter_map(line_id => copy listed.first_where(line => line.id == line_id))
  }

  <Sortable
    class="lines"
    label="Lines"
    items={@shown}
    id={line => line.id}
    name={line => line.wording.text}
    on.move={Server.lines.move(id, value.id, value.before)}
  >
    view row(line) {
      <LineRow id={id} line={line} records={records} is_owner={true}/>
    }
  </Sortable>
}

view LineRow(id: Text, line: ListedLine, records: List<Record>, is_owner: Bool) {
  live record = copy records.first_where(other => other.id == line.id)

  <RetireQuestion id={id}>
    view around(retirement) {
      <div class="line">
        <div class="about">
          <div class="words">
            <a class="line-text" href="/checklists/{id}/review/{line.id}">{line.wording.text}</a>
            if not line.wording.hint.is_blank() { <small class="muted">{line.wording.hint}</small> }
          </div>
          if @record is some(record) {
            if record.verdict is :ticked_but_missed | :essential | :could_retire {
              <VerdictBadge record={record}/>
            }
            <Strip id={id} record={record}/>
          }
        </div>
        if is_owner {
          // The menu starts over when the record comes, since its items change.
          <LineMenu
            key={@record is none}
            id={id}
            line={line}
            record={@record}
            on.retire={retirement.ask(value)}
          />
        }
      </div>
    }
  </RetireQuestion>
}
