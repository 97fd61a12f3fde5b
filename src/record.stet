// What a checklist's history says about each of its lines.
import ../share/limits { recent_runs }
import ./history { History, is_held_against, was_caught, was_caught_seriously, was_completed_with }
import ./saved/checklist { Line, Wording }
import ./saved/mistake { Mistake }
import ./saved/run { Run }

// `missed` means that the line was ticked as fine, and a mistake in that run was later linked to
// it, and isn't set aside.
pub type Outcome = fine | caught | missed

// `is_serious` is about the catch, or the mistakes that got past.
pub data Result { key run_number: Int, delivery: Text, outcome: Outcome, is_serious: Bool }

pub type Verdict =
  | ticked_but_missed  // A recent mistake got past it.
  | essential
  | could_retire
  | catching  // It has caught something in its last ten runs.
  | needed    // A recent mistake is linked to it, though it isn't known to have been ticked.
  | watching  // It's too early to say.
  | retired
  | wanted_back(Evidence)

// What has recently spoken for a line, since it was retired.
pub type Evidence = a_catch | a_mistake | both

pub data Record {
  key id: Int,
  wording: Wording,
  since: Moment,
  is_essential: Bool,
  runs: Int,
  catches: Int,
  serious_catches: Int,
  latest_catch: Text?,  // its delivery
  misses: Int,
  mistakes: Int,  // including those that are set aside
  serious_mistakes: Int,
  mistakes_set_aside: Int,
  quiet_runs: Int,
  wait: Int,             // how many of those it needs to be suggested
  latest: List<Result>,  // oldest first
  verdict: Verdict,
}

pub fn Record.new(history: History, line: Line, is_listed: Bool) -> Record {
  // The lines that are labeled as ones to retire are just those on the list that pass the rule.
  claim (result.verdict is :could_retire) == (is_listed and history.suggests_retiring(line))

  // A line is pointed out just when a recent mistake counts against it, in a run where it was
  // ticked.
  claim (result.verdict is :ticked_but_missed)
    == (is_listed and was_missed_lately(history, line.id))

  // An essential line is labeled as one, unless it's being pointed out for that.
  claim result.is_essential == (line.essential is not none)
  claim (result.verdict is :essential)
    == (is_listed and line.essential is not none and result.verdict is not :ticked_but_missed)

  // A line that was dropped too soon doesn't go unnoticed, and the owner is given the right reason.
  spec for_catch = not is_listed and history.was_caught_lately(line.id, line.since)
  spec for_mistake = not is_listed and any mistake in history.mistakes {
    is_held_against(mistake, line.id)
      and history.completed_since(mistake) < 10
      and (mistake.relinked_at else mistake.reported.at) >= line.since
  }

  claim (result.verdict is :wanted_back(_)) == (for_catch or for_mistake)
  claim (result.verdict is :wanted_back(:a_catch | :both)) == for_catch
  claim (result.verdict is :wanted_back(:a_mistake | :both)) == for_mistake

  // The owner is never asked to bring a line back for something that its record doesn't show.
  claim if result.verdict is :wanted_back(:a_catch | :both) { result.catches > 0 }
  claim if result.verdict is :wanted_back(:a_mistake | :both) { result.mistakes > 0 }

  // Every catch counts, once, for the line that made it.
  claim result.id == line.id and result.wording == line.wording
  claim result.catches == history.every_run().count(run => was_caught(run, line.id))
  claim result.runs
    == history.every_run().count(run => was_caught(run, line.id) or was_ticked(run, line.id))
  claim result.misses
    == history.every_run().count(run => was_missed(run, line.id, history.mistakes))
  claim result.mistakes == history.mistakes.count(mistake => mistake.link == :line(line.id))
  claim result.serious_catches
    == history.every_run().count(run => was_caught_seriously(run, line.id))
  claim result.serious_mistakes
    == history.mistakes.count(mistake => mistake.link == :line(line.id) and mistake.is_serious)
  claim result.mistakes_set_aside
    == history.mistakes.count(mistake => mistake.link == :line(line.id) and mistake.is_set_aside)
  claim (result.latest_catch is none) == (result.catches == 0)
  claim result.wait == history.wait(line.id)

  linked = history.mistakes_of(line.id)
  results = results_of(history.ended, line.id, history.mistakes)
    + results_of(history.open, line.id, history.mistakes)
  prove every mistake in history.mistakes {
    (is_held_against(mistake, line.id) and has_miss_for(results, mistake))
      == got_past_any(mistake, history.every_run(), line.id)
  }

  proof late_catch_counts(history, line)
  latest = results[max(0, results.size - recent_runs)..]
  recent = linked.filter(mistake => not mistake.is_set_aside and history.is_recent(mistake))
  verdict: Verdict = if is_listed {
    verdict_of(
      has_missed: recent.any(mistake => has_miss_for(results, mistake)),
      is_essential: line.essential is not none,
      is_quiet: history.suggests_retiring(line),
      has_caught: latest.any(it => it.outcome is :caught),
      has_mistake: not recent.is_empty(),
    )
  } else {
    retired_verdict(
      has_caught: history.has_caught_lately(line.id, line.since),
      has_mistake: recent.any(mistake => mistake.linked_at() >= line.since),
    )
  }

  catches = history.catches_of(line.id)
  Record {
    id: line.id,
    wording: line.wording,
    since: line.since,
    is_essential: line.essential is not none,
    runs: results.size,
    catches: catches.size,
    serious_catches: catches.count(it => it.mark.is_serious),
    latest_catch: catches.max_by(it => it.mark.stamp.at)?.delivery,
    misses: results.count(it => it.outcome is :missed),
    mistakes: linked.size,
    serious_mistakes: linked.count(mistake => mistake.is_serious),
    mistakes_set_aside: linked.count(mistake => mistake.is_set_aside),
    quiet_runs: history.quiet_runs(line),
    wait: history.wait_given(catches, line.id),
    latest,
    verdict,
  }
}

proof fn late_catch_counts(history: History, line: Line) {
  claim if history.was_caught_lately(line.id, line.since) {
    history.every_run().count(run => was_caught(run, line.id)) > 0
  }
}

// A completed run has every line marked, so one that caught nothing was ticked as fine.
spec fn was_ticked(run: Run, line_id: Int) -> Bool {
  was_completed_with(run, line_id) and not was_caught(run, line_id)
}

spec fn got_past_tick(mistake: Mistake, run: Run, line_id: Int) -> Bool {
  is_held_against(mistake, line_id)
    and mistake.run_number == run.number
    and was_ticked(run, line_id)
}

spec fn got_past_any(mistake: Mistake, runs: [Run], line_id: Int) -> Bool {
  runs.any(run => got_past_tick(mistake, run, line_id))
}

spec fn was_missed(run: Run, line_id: Int, mistakes: [Mistake]) -> Bool {
  mistakes.any(mistake => got_past_tick(mistake, run, line_id))
}

spec fn was_missed_lately(history: History, line_id: Int) -> Bool {
  any mistake in history.mistakes {
    history.completed_since(mistake) < 10 and got_past_any(mistake, history.every_run(), line_id)
  }
}

table verdict_of(
  has_missed: Bool,
  is_essential: Bool,
  is_quiet: Bool,
  has_caught: Bool,
  has_mistake: Bool,
) -> Verdict {
  true | _    | _    | _    | _    => :ticked_but_missed
  _    | true | _    | _    | _    => :essential
  _    | _    | true | _    | _    => :could_retire
  _    | _    | _    | true | _    => :catching
  _    | _    | _    | _    | true => :needed
  _    | _    | _    | _    | _    => :watching
}

table retired_verdict(has_caught: Bool, has_mistake: Bool) -> Verdict {
  true  | true  => :wanted_back(:both)
  true  | false => :wanted_back(:a_catch)
  false | true  => :wanted_back(:a_mistake)
  false | false => :retired
}

// A catch counts whatever becomes of its run, but a tick only counts once the run is completed.
fn results_of(runs: [Run], line_id: Int, mistakes: [Mistake]) -> List<Result> {
  claim result.size == runs.count(run => was_caught(run, line_id) or was_ticked(run, line_id))
  claim result.count(it => it.outcome is :caught) == runs.count(run => was_caught(run, line_id))
  claim result.count(it => it.outcome is :missed)
    == runs.count(run => was_missed(run, line_id, mistakes))
  claim every mistake in mistakes {
    (is_held_against(mistake, line_id) and has_miss_for(result, mistake))
      == got_past_any(mistake, runs, line_id)
  }

  got_past = runs_named_by(mistakes, line_id)
  serious = runs_named_by(mistakes.filter(mistake => mistake.is_serious), line_id)
  prove every run in runs {
    (result_in(run, line_id, got_past, serious)?.outcome == :missed)
      == was_missed(run, line_id, mistakes)
  }

  runs.filter_map(run => result_in(run, line_id, got_past, serious))
}

fn runs_named_by(mistakes: [Mistake], line_id: Int) -> Set<Int> {
  claim every number: Int {
    result.has(number)
      == mistakes.any(mistake => is_held_against(mistake, line_id) and mistake.run_number == number)
  }

  Set.of(mistakes.filter_map(mistake => if mistake.counts_against(line_id) {
    mistake.run_number
  } else {
    none
  }))
}

fn has_miss_for(results: [Result], mistake: Mistake) -> Bool {
  results.any(it => it.outcome is :missed and mistake.run_number == it.run_number)
}

// The sets have the numbers of the runs in which a mistake got past the line, and a serious one
// did.
fn result_in(run: Run, line_id: Int, got_past: Set<Int>, serious: Set<Int>) -> Result? {
  is_catch = run.has_catch(line_id)
  if not is_catch and not run.is_completed_with(line_id) { return none }
  outcome: Outcome = if is_catch {
    :caught
  } else if got_past.has(run.number) {
    :missed
  } else {
    :fine
  }

  is_serious = if is_catch { run.has_serious_catch(line_id) } else { serious.has(run.number) }
  Result { run_number: run.number, delivery: run.delivery, outcome, is_serious }
}

// Of two lines with as many catches, the one that took fewer runs to make them comes first.
pub fn ranked(records: [Record]) -> List<Record> {
  claim is_permutation(result, records)
  claim every i in 1..result.size { result[i - 1].catches >= result[i].catches }
  claim every i in 1..result.size {
    if result[i - 1].catches == result[i].catches { result[i - 1].runs <= result[i].runs }
  }

  records.sorted_by(record => (-record.catches, record.runs))
}

// Gives the suggested lines, weakest first. Those that tie stay in the order that they came in.
pub fn suggestions(listed: [Record]) -> List<Record> {
  claim is_permutation(result, listed.filter(record => record.verdict is :could_retire))
  claim every i in 1..result.size { is_no_stronger(result[i - 1], result[i]) }

  listed.filter(record => record.verdict is :could_retire).sorted_by(record => {
    is_serious = record.serious_catches > 0 or record.serious_mistakes > 0
    (is_serious, record.catches, record.mistakes, -record.quiet_runs)
  })
}

spec fn is_no_stronger(first: Record, second: Record) -> Bool {
  if has_anything_serious(first) != has_anything_serious(second) {
    return has_anything_serious(second)
  }

  if first.catches != second.catches { return first.catches < second.catches }
  if first.mistakes != second.mistakes { return first.mistakes < second.mistakes }
  first.quiet_runs >= second.quiet_runs
}

spec fn has_anything_serious(record: Record) -> Bool {
  record.serious_catches > 0 or record.serious_mistakes > 0
}
