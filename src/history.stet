// A checklist's memory, and when that says a line could be retired. This file has the code and its
// claims. The words that the claims use are in history/terms.stet, and the steps that prove them in
// history/lemmas.stet.
import ../share/limits {
  longest_usual_wait, recent_runs, serious_wait, shortest_wait, wait_per_catch,
}
import ./saved/checklist { Line }
import ./saved/mistake { Mistake }
import ./saved/run { Mark, Run }

part history/terms, history/lemmas

// `ended` has the runs that were completed or called off, in the order that they ended.
pub data History { ended: List<Run> = [], open: List<Run> = [], mistakes: List<Mistake> = [] }

// ## The retirement rule

pub fn History.suggests_retiring(self, line: Line) -> Bool {
  // SPEC.md's rule: the line has had ten completed runs, and the last ten have no catches and no
  // linked mistakes.
  claim if result { completed_runs(@ended, line.id) >= 10 }
  claim if result {
    every i in 0..@ended.size {
      if @is_among_last_ten(i, line.id) {
        is_quiet_counting_set_aside(@ended[i], line.id, @mistakes)
      }
    }
  }

  // NOTES.md's rule, which adds to that. Every line that has earned it is suggested, and no other.
  claim result
    == (line.essential is none
      and not @is_catching_now(line.id)
      and not @was_linked_in_last_ten(line.id)
      and @has_waited(line))

  // However those are worded, the owner is never told to drop a line that's still of use.
  claim if result { not @is_catching_now(line.id) }
  claim if result { @is_quiet_since_first_of_last_ten(line.id) }
  claim if result { @has_no_recent_mistake(line.id) }
  claim if result { @has_nothing_serious_within(100, line.id) }

  proof @nothing_since_quiet(line)
  proof @last_ten_are_quiet(line)

  // Working out the wait reads every run, and there's often no need.
  quiet = @quiet_runs(line)
  line.essential is none
    and quiet >= shortest_wait
    and quiet >= @wait(line.id)
    and not @has_mistake_in_last_ten(line.id)
}

// How many completed runs a line has been in since there was last any reason to keep it.
pub fn History.quiet_runs(self, line: Line) -> Int {
  if @open.any(run => run.has_catch(line.id)) { return 0 }
  @ended[@quiet_from(line)..].count(run => run.is_completed_with(line.id))
}

// Returns the position in `ended` that follows the line's last catch, the last mistake that counts
// against it, and the owner's last decision to keep it.
fn History.quiet_from(self, line: Line) -> Int {
  claim 0 <= result <= @ended.size
  claim every start in 0..@ended.size { @is_quiet_since(line, start) == (result <= start) }

  counted = @mistakes.filter(mistake => mistake.counts_against(line.id))
  last_eventful = @ended.find_last_where(run => {
    run.has_catch(line.id) or counted.any(mistake => mistake.run_number == run.number)
  })

  after_events = (last_eventful else -1) + 1
  after_reports = counted.map(mistake => mistake.runs_before).max() else 0
  min(@ended.size, max(after_events, max(after_reports, line.kept_after)))
}

// How many quiet runs a line needs before it's suggested.
fn History.wait(self, line_id: Int) -> Int {
  claim result == @earned_wait(line_id)

  wait_for(line_id, @catches_of(line_id), @mistakes)
}

// A record calls this with the catches and mistakes that it has found, so as not to read the
// history again.
pub fn wait_for(line_id: Int, catches: [Catch], mistakes: [Mistake]) -> Int {
  is_serious = catches.any(it => it.mark.is_serious)
    or mistakes.any(mistake => mistake.is_serious and mistake.link == :line(line_id))
  if is_serious { return serious_wait }
  (catches.size * wait_per_catch).clamp(shortest_wait, longest_usual_wait)
}

// A mistake that's set aside doesn't end a line's quiet runs, but it keeps its link. So this is
// what stops a line from being suggested while that delivery is among its last ten.
fn History.has_mistake_in_last_ten(self, line_id: Int) -> Bool {
  claim result == @was_linked_in_last_ten(line_id)

  named = @runs_with_linked_mistake(line_id)
  last = @ended.find_last_where(run => named.has(run.number) and run.is_completed_with(line_id))
    else return false
  @ended[last + 1..].count(run => run.is_completed_with(line_id)) < recent_runs
}

// Gives their numbers.
fn History.runs_with_linked_mistake(self, line_id: Int) -> Set<Int> {
  claim every number: Int {
    result.has(number) == any mistake in @mistakes {
      mistake.link == :line(line_id) and mistake.run_number == number
    }
  }

  Set.of(@mistakes_of(line_id).filter_map(mistake => mistake.run_number))
}

// ## Catches and mistakes

pub data Catch { run_number: Int, delivery: Str, mark: read Mark }

// A catch counts whatever becomes of its run. Those in open runs come last.
pub fn History.catches_of(self, line_id: Int) -> List<Catch> {
  claim result.size == @every_run().count(run => was_caught(run, line_id))
  claim result.count(it => it.mark.is_serious)
    == @every_run().count(run => was_caught_seriously(run, line_id))

  @ended.filter_map(run => catch_in(run, line_id)) + @open.filter_map(run => catch_in(run, line_id))
}

fn catch_in(run: Run, line_id: Int) -> Catch? {
  mark = try run.marks.get(line_id)
  if not mark.is_catch { return none }
  Catch { run_number: run.number, delivery: run.delivery, mark }
}

pub fn History.mistakes_of(self, line_id: Int) -> List<Mistake> {
  @mistakes.filter(mistake => mistake.link == :line(line_id))
}

// A mistake asks for the owner's attention until ten more runs have been completed, whatever
// its line's wait is.
pub fn History.is_recent(self, mistake: Mistake) -> Bool {
  claim result == (@completed_since(mistake) < 10)

  @ended[mistake.runs_before..].count(run => run.is_completed()) < recent_runs
}

// Whether a line has a recent catch that was recorded at `since` or later. A catch is recent while
// its run is open, and then until ten more runs have been completed.
pub fn History.has_caught_lately(self, line_id: Int, since: Moment) -> Bool {
  claim result == @was_caught_lately(line_id, since)

  if @open.any(run => run.has_catch_since(line_id, since)) { return true }
  last = @ended.find_last_where(run => run.has_catch_since(line_id, since)) else return false
  @ended[last + 1..].count(run => run.is_completed()) < recent_runs
}
