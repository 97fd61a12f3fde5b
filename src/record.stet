// What a checklist's history says about each of its lines.
import ../share/limits { quiet_runs_needed }
import ./history { History }
import ./saved/checklist { Line, Wording }
import ./saved/mistake { Mistake }
import ./saved/run { Run }

// `missed` means that the line was ticked as fine, and a mistake in that run was later linked to
// it.
pub type Outcome = fine | caught | missed

pub data Result { key run_number: Int, delivery: Text, outcome: Outcome }

pub type Verdict =
  | ticked_but_missed  // A recent mistake got past it.
  | could_retire
  | catching  // It has caught something in its last ten runs.
  | needed    // A recent mistake is linked to it, though it isn't known to have been ticked.
  | watching  // It's too early to say.
  | retired
  | wanted_back  // A mistake has been linked to it since it was retired.

pub data Record {
  key id: Int,
  wording: Wording,
  since: Moment,
  runs: Int,
  catches: Int,
  misses: Int,
  mistakes: Int,
  quiet_runs: Int,
  latest: List<Result>,  // oldest first
  verdict: Verdict,
}

pub fn Record.new(history: History, line: Line, is_listed: Bool) -> Record {
  // The lines that are labeled as ones to retire are just those on the list that pass the rule.
  claim (result.verdict is :could_retire) == (is_listed and history.suggests_retiring(line))

  linked = history.mistakes_of(line.id)
  results = results_of(history, line.id, linked)
  latest = results[max(0, results.size - quiet_runs_needed)..]
  recent = linked.filter(mistake => history.is_recent(mistake))
  misses = results.filter(it => it.outcome is :missed)
  verdict: Verdict = if is_listed {
    verdict_of(
      has_missed: recent.any(mistake => misses.any(miss => mistake.run_number == miss.run_number)),
      is_quiet: history.suggests_retiring(line),
      has_caught: latest.any(it => it.outcome is :caught),
      has_mistake: not recent.is_empty(),
    )
  } else if recent.any(mistake => mistake.reported.at >= line.since) {
    :wanted_back
  } else {
    :retired
  }

  Record {
    id: line.id,
    wording: line.wording,
    since: line.since,
    runs: results.size,
    catches: results.count(it => it.outcome is :caught),
    misses: misses.size,
    mistakes: linked.size,
    quiet_runs: history.quiet_runs(line),
    latest,
    verdict,
  }
}

table verdict_of(has_missed: Bool, is_quiet: Bool, has_caught: Bool, has_mistake: Bool) -> Verdict {
  true | _    | _    | _    => :ticked_but_missed
  _    | true | _    | _    => :could_retire
  _    | _    | true | _    => :catching
  _    | _    | _    | true => :needed
  _    | _    | _    | _    => :watching
}

// A catch counts whatever becomes of its run, but a tick only counts once the run is completed.
fn results_of(history: History, line_id: Int, linked: [Mistake]) -> List<Result> {
  got_past = Set.of(linked.filter_map(mistake => mistake.run_number))
  history.ended.filter_map(run => result_in(run, line_id, got_past))
    + history.open.filter_map(run => result_in(run, line_id, got_past))
}

fn result_in(run: Run, line_id: Int, got_past: Set<Int>) -> Result? {
  is_catch = run.has_catch(line_id)
  if not is_catch and not (run.is_completed() and run.has_line(line_id)) { return none }
  outcome: Outcome = if is_catch {
    :caught
  } else if got_past.has(run.number) {
    :missed
  } else {
    :fine
  }

  Result { run_number: run.number, delivery: run.delivery, outcome }
}

// Of two lines with as many catches, the one that took fewer runs to make them comes first.
pub fn ranked(records: [Record]) -> List<Record> {
  claim is_permutation(result, records)
  claim every i in 1..result.size { result[i - 1].catches >= result[i].catches }

  records.sorted_by(record => (-record.catches, record.runs))
}
