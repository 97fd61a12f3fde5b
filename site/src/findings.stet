// What the review asks a team to look at.
import icons { Icon }
import ../../share/limits { serious_wait, shortest_wait }
import ../../src/record { Record }
import ../../src/review { Review }
import ./line_actions { LineButtons }
import ./line_dialogs { RetireQuestion }
import ./record_parts { LineLink, VerdictBadge, explain, figures }

// The most urgent come first.
fn flagged_lines(found: Review) -> List<Record> {
  found.listed.filter(line => line.verdict is :ticked_but_missed)
    + found.retired.filter(line => line.verdict is :wanted_back(_))
    + found.suggested
}

pub view Findings(id: Text, found: Review, is_owner: Bool) {
  live flagged = flagged_lines(found)

  if @flagged.is_empty() and found.recent_gaps == 0 {
    <p class="muted">
      "Nothing right now. A line shows up here if a mistake gets past it, if it catches something after being retired, or once it has gone long enough with no catch and no linked mistake. That's from {shortest_wait} to {serious_wait} completed runs, depending on its record."
    </p>
  }
  <RetireQuestion id={id}>
    view around(retirement) {
      <ul class="findings" tabindex="-1">
        for record in @flagged {
          <li class="card finding">
            <VerdictBadge record={record}/>
            <LineLink id={id} record={record}/>
            <div class="stack reasons">
              <p class="muted">{explain(record)}</p>
              if record.verdict is :could_retire { <p class="figures">{figures(record)}</p> }
            </div>
            if is_owner {
              <LineButtons id={id} record={record} on.retire={retirement.ask(value)}/>
            }
          </li>
        }
        if found.recent_gaps > 0 {
          <li class="card finding">
            <span class="badge hue-4">"Gap in the list"</span>
            <span class="line-text">
              "{found.recent_gaps.with_noun("recent mistake", "recent mistakes")} that no line covers"
            </span>
            <p class="muted">"Would a new line be worth its place?"</p>
            <a class="button" href="/checklists/{id}/mistakes?only_gaps=true">
              "See the gaps" <Icon name={icons.arrow_right}/>
            </a>
          </li>
        }
      </ul>
    }
  </RetireQuestion>
}

// A pointer to the review, for the checklist's first screen.
pub view FindingsLink(id: Text, found: Review) {
  live count = flagged_lines(found).size + min(1, found.recent_gaps)

  if @count > 0 {
    <a class="button" href="/checklists/{id}/review">
      <Icon name={icons.lightbulb}/>"{@count.with_noun("thing", "things")} to review"
    </a>
  }
}
