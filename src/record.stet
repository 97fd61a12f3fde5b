// What a checklist's history says about each of its lines.
import ./history { History, wait_for, was_caught, was_caught_seriously, was_missed, was_ticked }
import ./outcomes { Result, last_ten, results_of }
import ./saved/checklist { Line, Wording }
import ./verdicts { Verdict, verdict_of }

pub data Record {
  key id: Int,
  wording: Wording,
  since: Moment,
  is_essential: Bool,
  runs: Int,
  catches: Int,
  serious_catches: Int,
  latest_catch: Text?,  // its delivery
  misses: Int,
  mistakes: Int,  // including those that are set aside
  serious_mistakes: Int,
  mistakes_set_aside: Int,
  quiet_runs: Int,
  wait: Int,             // how many of those it needs to be suggested
  latest: List<Result>,  // oldest first
  verdict: Verdict,
}

pub fn Record.new(history: History, line: Line, is_listed: Bool) -> Record {
  claim result.id == line.id and result.wording == line.wording
  claim result.is_essential == (line.essential is not none)
  claim result.wait == history.earned_wait(line.id)

  // This carries what's proved of a verdict through to the record.
  claim result.verdict == verdict_of(history, line, is_listed, results_of(history, line.id))

  // Every run, catch and mistake counts, once, for its own line.
  spec runs = history.every_run()
  spec own = history.mistakes.filter(mistake => mistake.link == :line(line.id))
  claim result.runs == runs.count(run => was_caught(run, line.id) or was_ticked(run, line.id))
  claim result.catches == runs.count(run => was_caught(run, line.id))
  claim result.serious_catches == runs.count(run => was_caught_seriously(run, line.id))
  claim (result.latest_catch is none) == (result.catches == 0)
  claim result.misses == runs.count(run => was_missed(run, line.id, history.mistakes))
  claim result.mistakes == own.size
  claim result.serious_mistakes == own.count(mistake => mistake.is_serious)
  claim result.mistakes_set_aside == own.count(mistake => mistake.is_set_aside)

  // The owner is never asked to bring a line back for something that its record doesn't show.
  claim if result.verdict is :wanted_back(:a_catch | :both) { result.catches > 0 }
  claim if result.verdict is :wanted_back(:a_mistake | :both) { result.mistakes > 0 }

  proof history.recent_catch_is_counted(line)
  results = results_of(history, line.id)
  (catches, linked) = (history.catches_of(line.id), history.mistakes_of(line.id))
  Record {
    id: line.id,
    wording: line.wording,
    since: line.since,
    is_essential: line.essential is not none,
    runs: results.size,
    catches: catches.size,
    serious_catches: catches.count(it => it.mark.is_serious),
    latest_catch: catches.max_by(it => it.mark.stamp.at)?.delivery,
    misses: results.count(it => it.outcome is :missed),
    mistakes: linked.size,
    serious_mistakes: linked.count(mistake => mistake.is_serious),
    mistakes_set_aside: linked.count(mistake => mistake.is_set_aside),
    quiet_runs: history.quiet_runs(line),
    wait: wait_for(line.id, catches, linked),
    latest: last_ten(results),
    verdict: verdict_of(history, line, is_listed, results),
  }
}

// Of two lines with as many catches, the one that took fewer runs to make them comes first.
pub fn ranked(records: [Record]) -> List<Record> {
  claim is_permutation(result, records)
  claim every i in 1..result.size { result[i - 1].catches >= result[i].catches }
  claim every i in 1..result.size {
    if result[i - 1].catches == result[i].catches { result[i - 1].runs <= result[i].runs }
  }

  records.sorted_by(record => (-record.catches, record.runs))
}

// Gives the suggested lines, weakest first. Those that tie stay in the order that they came in.
pub fn suggestions(listed: [Record]) -> List<Record> {
  claim is_permutation(result, listed.filter(record => record.verdict is :could_retire))
  claim every i in 1..result.size { is_no_stronger(result[i - 1], result[i]) }

  listed.filter(record => record.verdict is :could_retire).sorted_by(record => {
    is_serious = record.serious_catches > 0 or record.serious_mistakes > 0
    (is_serious, record.catches, record.mistakes, -record.quiet_runs)
  })
}

spec fn is_no_stronger(first: Record, second: Record) -> Bool {
  if has_anything_serious(first) != has_anything_serious(second) {
    return has_anything_serious(second)
  }

  if first.catches != second.catches { return first.catches < second.catches }
  if first.mistakes != second.mistakes { return first.mistakes < second.mistakes }
  first.quiet_runs >= second.quiet_runs
}

spec fn has_anything_serious(record: Record) -> Bool {
  record.serious_catches > 0 or record.serious_mistakes > 0
}
