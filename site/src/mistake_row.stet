// One reported mistake, with what this person may do about it.
import calls
import icons { Icon }
import widgets/dialog
import widgets/menus
import widgets/relative_time { RelativeTime }
import ../../src/mistakes { Handling, ShownMistake }
import ../../src/reporting
import ./line_dialogs { AddLineDialog }
import ./parts { SeriousBadge }
import ./report_dialogs { CorrectReportDialog }

pub view MistakeRow(id: Text, mistake: ShownMistake, is_owner: Bool) {
  live description = mistake.report.description
  live decision = calls.deciding_on(mistake.report)
  var is_correcting = false
  var is_closing_gap = false

  action withdraw() {
    skip if running

    detail = "It will be deleted, and no longer count for or against any line."
    if await dialog.confirm(
      "Withdraw this report?",
      detail: detail,
      accept: "Withdraw it",
      is_destructive: true,
    ) {
      await Server.reporting.withdraw(id, mistake.id, @decision.seen)
    }
  }

  <li class="mistake" tabindex="-1">
    <div class="words">
      <p class="description">{@description}</p>
      <LinkLine id={id} mistake={mistake}/>
      <small class="muted">
        if mistake.run is some(run) {
          <a href="/checklists/{id}/runs/{run.number}">{run.delivery}</a>
        } else {
          "Delivery not known"
        }
        " · Reported by {mistake.reported.name} · "
        <RelativeTime at={mistake.reported.at} is_past={true}/>
      </small>
      if is_owner and mistake.report.link is :gap {
        <button
          class="small"
          aria-label="Add a line for {@description}"
          on.click={@is_closing_gap = true}
        >
          <Icon name={icons.plus}/>"Add a line"
        </button>
      }
    </div>
    if mistake.may_change {
      <menus.Menu class="ghost icon" aria-label="Actions for {@description}">
        view label() { <Icon name={icons.ellipsis}/> }
        <menus.MenuItem on.click={@is_correcting = true}>"Correct"</menus.MenuItem>
        if is_owner and mistake.is_set_aside {
          <menus.MenuItem on.click={await Server.reporting.count_again(id, mistake.id)}>
            "Count it again"
          </menus.MenuItem>
        } else if is_owner {
          <menus.MenuItem
            on.click={await Server.reporting.set_aside(id, mistake.id, @decision.seen)}
          >
            "Set aside"
          </menus.MenuItem>
        }
        <menus.MenuItem on.click={withdraw()}>"Withdraw"</menus.MenuItem>
      </menus.Menu>
    }
    if @is_correcting {
      <CorrectReportDialog id={id} mistake={mistake} on.close={@is_correcting = false}/>
    }
    if @is_closing_gap {
      <AddLineDialog
        id={id}
        gap={mistake.report}
        on.add={
          await Server.reporting.close_gap(
            id, mistake.id, @decision.seen, value.wording, value.in_place_of,
          )
        }
        on.close={@is_closing_gap = false}
      />
    }
  </li>
}

view LinkLine(id: Text, mistake: ShownMistake) {
  <p class="linked">
    if mistake.report.is_serious { <SeriousBadge/> " " }
    if mistake.is_set_aside { <span class="badge set-aside">"Set aside"</span> " " }
    match mistake.report.link {
      :gap => <span class="badge hue-4">"Gap in the list"</span>
      :line(line_id) => {
        <span
          class="badge"
          class.danger={mistake.handling is some(:ticked) and not mistake.is_set_aside}
        >
          {handling_label(mistake.handling)}
        </span>
        " "
        <a href="/checklists/{id}/review/{line_id}">{mistake.line_text}</a>
      }
    }
  </p>
}

table handling_label(handling: Handling?) -> Str {
  some(:ticked)         => "Ticked as fine"
  some(:caught_another) => "Caught something else"
  some(:not_in_run)     => "Wasn't in that run"
  none                  => "Linked to"
}
