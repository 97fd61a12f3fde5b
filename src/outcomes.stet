// How a line did in each of its runs.
import ../share/limits { recent_runs }
import ./history { History, got_past_any, is_held_against, was_caught, was_missed, was_ticked }
import ./saved/mistake { Mistake }
import ./saved/run { Run }

// `missed` means that the line was ticked as fine, and a mistake in that run was later linked to
// it, and isn't set aside.
pub type Outcome = fine | caught | missed

// `is_serious` is about the catch, or the mistakes that got past.
pub data Result { key run_number: Int, delivery: Text, outcome: Outcome, is_serious: Bool }

pub fn results_of(history: History, line_id: Int) -> List<Result> {
  serious = runs_named_by(history.mistakes.filter(mistake => mistake.is_serious), line_id)
  results_in(history.ended, line_id, history.mistakes, serious)
    + results_in(history.open, line_id, history.mistakes, serious)
}

pub fn last_ten(results: [Result]) -> [Result] { results[max(0, results.size - recent_runs)..] }

pub fn has_miss_for(results: [Result], mistake: Mistake) -> Bool {
  results.any(it => it.outcome is :missed and mistake.run_number == it.run_number)
}

// A catch counts whatever becomes of its run, but a tick only counts once the run is completed.
fn results_in(runs: [Run], line_id: Int, mistakes: [Mistake], serious: Set<Int>) -> List<Result> {
  claim result.size == runs.count(run => was_caught(run, line_id) or was_ticked(run, line_id))
  claim result.count(it => it.outcome is :caught) == runs.count(run => was_caught(run, line_id))
  claim result.count(it => it.outcome is :missed)
    == runs.count(run => was_missed(run, line_id, mistakes))
  claim shows_each_miss(result, runs, line_id, mistakes)

  got_past = runs_named_by(mistakes, line_id)
  prove every run in runs {
    (result_in(run, line_id, got_past, serious)?.outcome == :missed)
      == was_missed(run, line_id, mistakes)
  }

  runs.filter_map(run => result_in(run, line_id, got_past, serious))
}

fn runs_named_by(mistakes: [Mistake], line_id: Int) -> Set<Int> {
  claim every number: Int {
    result.has(number)
      == mistakes.any(mistake => is_held_against(mistake, line_id) and mistake.run_number == number)
  }

  Set.of(mistakes.filter_map(mistake => if mistake.counts_against(line_id) {
    mistake.run_number
  } else {
    none
  }))
}

// The sets have the numbers of the runs in which a mistake got past the line, and a serious one
// did.
fn result_in(run: Run, line_id: Int, got_past: Set<Int>, serious: Set<Int>) -> Result? {
  is_catch = run.has_catch(line_id)
  if not is_catch and not run.is_completed_with(line_id) { return none }
  outcome: Outcome = if is_catch {
    :caught
  } else if got_past.has(run.number) {
    :missed
  } else {
    :fine
  }

  is_serious = if is_catch { run.has_serious_catch(line_id) } else { serious.has(run.number) }
  Result { run_number: run.number, delivery: run.delivery, outcome, is_serious }
}

// Whether the results have a miss for just those mistakes that got past a tick.
pub spec fn shows_each_miss(
  results: [Result],
  runs: [Run],
  line_id: Int,
  mistakes: [Mistake],
) -> Bool {
  every mistake in mistakes {
    (is_held_against(mistake, line_id) and has_miss_for(results, mistake))
      == got_past_any(mistake, runs, line_id)
  }
}
