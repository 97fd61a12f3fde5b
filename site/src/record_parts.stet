// The pieces of a line's record that several screens show.
import icons { Icon }
import ../../share/limits { recent_runs }
import ../../src/outcomes { Outcome }
import ../../src/record { Record }

pub view LineLink(id: Text, record: Record) {
  <a class="line-text" href="/checklists/{id}/review/{record.id}">{record.wording.text}</a>
}

// A line that has waited long enough is only still watched if one of its last ten runs has a
// mistake that's set aside.
fn is_held_back(record: Record) -> Bool {
  record.verdict is :watching and record.quiet_runs >= record.wait
}

fn verdict_label(record: Record) -> Text {
  match record.verdict {
    :ticked_but_missed => "Ticked, but missed"
    :essential => "Essential"
    :could_retire => "Could be retired"
    :catching => "Catching problems"
    :needed => "Recent mistake"
    :watching => if record.runs == 0 {
      "New"
    } else if is_held_back(record) {
      "Quiet for {record.quiet_runs} runs"
    } else {
      "Quiet for {record.quiet_runs} of {record.wait}"
    }
    :retired => "Retired"
    :wanted_back(_) => "Needed again"
  }
}

pub view VerdictBadge(record: Record) {
  <span
    class="badge verdict"
    class.danger={record.verdict is :ticked_but_missed | :wanted_back(_)}
    class.success={record.verdict is :essential}
    class.primary={record.verdict is :could_retire}
    class.warning={record.verdict is :catching}
  >
    {verdict_label(record)}
  </span>
}

// Says why a line has its verdict.
pub fn explain(record: Record) -> Text {
  progress = "It takes {record.wait} quiet runs in a row to be suggested for retirement, and it has had {record.quiet_runs}."
  exception = if record.mistakes_set_aside > 0 { ", apart from any that are set aside" } else { "" }
  match record.verdict {
    :ticked_but_missed => "Marked fine on {record.misses.with_noun("delivery", "deliveries")} that turned out to have this mistake. Is it clear how to check it?"
    :essential => "It's never suggested, and can't be retired, however quiet it is."
    :could_retire => "No catches and no linked mistakes in its last {record.quiet_runs} completed runs{exception}, and it needed {record.wait}."
    :catching => "It has caught a problem in its last {recent_runs} runs. {progress}"
    :needed => "A recent mistake is linked to it. {progress}"
    :watching if is_held_back(record) => "It has had enough quiet runs, but a mistake that's set aside is still linked to it. It won't be suggested for retirement until it has had {recent_runs} runs since that delivery."
    :watching => progress
    :retired => "It's off the list, and keeps its record in case it's needed again."
    :wanted_back(:a_catch) => "It has caught a problem since it was retired."
    :wanted_back(:a_mistake) => "A mistake has been linked to it since it was retired."
    :wanted_back(:both) =>
      "It has caught a problem, and a mistake has been linked to it, since it was retired."
  }
}

pub const not_suggested = "This line isn't suggested for retirement."
pub const way_back = "Runs that have started keep it, and you can bring it back later."

// What the owner would be giving up, for wherever they decide whether to retire a line.
pub fn figures(record: Record) -> Text {
  catches = tally(record.catches, record.serious_catches, "catch", "catches")
  mistakes = tally(record.mistakes, record.serious_mistakes, "linked mistake", "linked mistakes")
  totals = "It has {record.runs.with_noun("run", "runs")}, {catches} and {mistakes}."
  delivery = record.latest_catch else return totals
  "{totals} Its latest catch was in “{delivery}”."
}

fn tally(count: Int, serious: Int, one: Str, many: Str) -> Text {
  total = count.with_noun(one, many)
  if count == 0 { return total }
  if serious == 0 { "{total} (none serious)" } else { "{total} ({serious.with_commas()} serious)" }
}

table outcome_label(outcome: Outcome) -> Str {
  :fine   => "Fine"
  :caught => "Caught a problem"
  :missed => "Ticked, but a mistake got past"
}

// A line's last ten runs, with the newest at the end. Each square leads to its run.
pub view Strip(id: Text, record: Record) {
  <span class="strip" role="group" aria-label="Latest runs of {record.wording.text}">
    for unused in record.latest.size..recent_runs { <span class="square"></span> }
    for result in record.latest {
      weight = if result.is_serious { " (serious)" } else { "" }
      label = "{result.delivery}: {outcome_label(result.outcome)}{weight}"
      <a
        href="/checklists/{id}/runs/{result.run_number}"
        aria-label={label}
        data-tip={label}
        tabindex="-1"
      >
        <Square outcome={result.outcome} is_serious={result.is_serious}/>
      </a>
    }
  </span>
}

pub view Legend() {
  <p class="row legend muted">
    <span>"Last ten runs:"</span>
    for outcome in Outcome.all {
      <span><Square outcome={outcome}/> {outcome_label(outcome)}</span>
    }
    <span><span class="square ringed"></span> "Serious catch or mistake"</span>
  </p>
}

view Square(outcome: Outcome, is_serious: Bool = false) {
  <span class="square {outcome.name}" class.ringed={is_serious}>
    match outcome {
      :fine => {}
      :caught => <Icon name={icons.flag}/>
      :missed => <Icon name={icons.x}/>
    }
  </span>
}
