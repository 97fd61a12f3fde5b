// A checklist's memory, and when that says a line could be retired.
import ../share/limits {
  longest_usual_wait, recent_runs, serious_wait, shortest_wait, wait_per_catch,
}
import ./saved/checklist { Line }
import ./saved/mistake { Mistake }
import ./saved/run { Run }

// `ended` has the runs that were completed or called off, in the order that they ended.
pub data History { ended: List<Run> = [], open: List<Run> = [], mistakes: List<Mistake> = [] }

pub fn History.suggests_retiring(self, line: Line) -> Bool {
  // The line has had ten completed runs, and the last ten have no catches and no linked mistakes,
  // even ones that are set aside.
  claim if result { completed_runs(@ended, line.id) >= 10 }
  claim if result {
    every i in 0..@ended.size {
      if @is_among_last_ten(i, line.id) { is_clean(@ended[i], line.id, @mistakes) }
    }
  }

  // Nor has any other run since the first of those had a catch, or a mistake that counts.
  claim if result {
    every i in 0..@ended.size {
      if completed_runs(@ended[i + 1..], line.id) < 10 { is_quiet(@ended[i], line.id, @mistakes) }
    }
  }

  // An owner is never told to drop a line that's catching something right now, or one that a
  // mistake has just been linked to, whichever delivery that was in, unless they've set it aside.
  claim if result {
    every run in @open { run.marks.get(line.id)?.is_catch != true }
  }

  claim if result {
    every mistake in @mistakes {
      if is_held_against(mistake, line.id) { mistake.runs_before + 10 <= @ended.size }
    }
  }

  claim if result {
    every mistake in @mistakes {
      if is_held_against(mistake, line.id) { @completed_since(mistake) >= 10 }
    }
  }

  // A line that guards against real harm isn't offered up after an ordinary quiet spell.
  claim if result {
    every i, run in @ended {
      if was_caught_seriously(run, line.id) { completed_runs(@ended[i + 1..], line.id) >= 100 }
    }
  }

  claim if result {
    every mistake in @mistakes {
      if mistake.link == :line(line.id) and mistake.is_serious { @completed_since(mistake) >= 100 }
    }
  }

  // Every line that has earned it is suggested, and no other.
  claim result
    == (line.essential is none
      and not @open.any(run => run.marks.get(line.id)?.is_catch == true)
      and not @was_linked_in_last_ten(line.id)
      and any start in 0..=@ended.size {
        @is_quiet_since(line, start) and completed_runs(@ended[start..], line.id) >= @wait(line.id)
      })

  proof @nothing_since_quiet(line)
  proof @last_ten_are_quiet(line)

  // Working out the wait reads every run, and there's often no need.
  quiet = @quiet_runs(line)
  line.essential is none
    and quiet >= shortest_wait
    and quiet >= @wait(line.id)
    and not @has_mistake_in_last_ten(line.id)
}

// A mistake that's set aside doesn't end a line's quiet runs, but it keeps its link. So this is
// what stops a line from being suggested while that delivery is among its last ten.
fn History.has_mistake_in_last_ten(self, line_id: Int) -> Bool {
  claim result == @was_linked_in_last_ten(line_id)

  named = Set.of(@mistakes_of(line_id).filter_map(mistake => mistake.run_number))
  prove every number: Int {
    named.has(number) == any mistake in @mistakes {
      mistake.link == :line(line_id) and mistake.run_number == number
    }
  }

  last = @ended.find_last_where(run => named.has(run.number) and run.is_completed_with(line_id))
    else return false
  @ended[last + 1..].count(run => run.is_completed_with(line_id)) < recent_runs
}

spec fn History.was_linked_in_last_ten(self, line_id: Int) -> Bool {
  any i in 0..@ended.size {
    @is_among_last_ten(i, line_id) and any mistake in @mistakes {
      mistake.link == :line(line_id) and mistake.run_number == @ended[i].number
    }
  }
}

// Whether the run at this position in `ended` is one of the last ten completed runs that had the
// line.
spec fn History.is_among_last_ten(self, i: Int, line_id: Int) -> Bool {
  require 0 <= i < @ended.size

  @ended[i].ending?.is_completed == true
    and @ended[i].lines.any(line => line.id == line_id)
    and completed_runs(@ended[i + 1..], line_id) < 10
}

// How many quiet runs a line needs before it's suggested.
pub fn History.wait(self, line_id: Int) -> Int {
  spec runs = @ended + @open
  spec catches = runs.count(run => run.marks.get(line_id)?.is_catch == true)
  spec is_serious = runs.any(run => was_caught_seriously(run, line_id))
    or any mistake in @mistakes { mistake.link == :line(line_id) and mistake.is_serious }
  claim result == if is_serious { 100 } else { max(10, min(50, 10 * catches)) }

  caught = @ended.count(run => run.has_catch(line_id)) + @open.count(run => run.has_catch(line_id))
  wait_for(
    caught,
    is_serious: @ended.any(run => run.has_serious_catch(line_id))
      or @open.any(run => run.has_serious_catch(line_id))
      or @mistakes.any(mistake => mistake.is_serious and mistake.link == :line(line_id)),
  )
}

pub fn wait_for(catches: Int, is_serious: Bool) -> Int {
  if is_serious { return serious_wait }
  (catches * wait_per_catch).clamp(shortest_wait, longest_usual_wait)
}

pub spec fn was_caught_seriously(run: Run, line_id: Int) -> Bool {
  run.marks.get(line_id)?.is_catch == true and run.marks.get(line_id)?.is_serious == true
}

spec fn completed_runs(runs: [Run], line_id: Int) -> Int {
  runs.count(run => run.ending?.is_completed == true and run.lines.any(line => line.id == line_id))
}

spec fn is_clean(run: Run, line_id: Int, mistakes: [Mistake]) -> Bool {
  run.marks.get(line_id)?.is_catch != true and every mistake in mistakes {
    mistake.link != :line(line_id) or mistake.run_number != run.number
  }
}

pub spec fn is_held_against(mistake: Mistake, line_id: Int) -> Bool {
  mistake.link == :line(line_id) and not mistake.is_set_aside
}

spec fn is_quiet(run: Run, line_id: Int, mistakes: [Mistake]) -> Bool {
  run.marks.get(line_id)?.is_catch != true and every mistake in mistakes {
    not is_held_against(mistake, line_id) or mistake.run_number != run.number
  }
}

// Whether nothing has spoken for a line since `start` runs had ended: no catch, no mistake in a
// run, no link to it, and no decision to keep it. Mistakes that are set aside don't count.
spec fn History.is_quiet_since(self, line: Line, start: Int) -> Bool {
  require 0 <= start

  line.kept_after <= start
    and (every i in start..@ended.size { is_quiet(@ended[i], line.id, @mistakes) })
    and every mistake in @mistakes {
      not is_held_against(mistake, line.id) or mistake.runs_before <= start
    }
}

// How many completed runs a line has been in since there was last any reason to keep it.
pub fn History.quiet_runs(self, line: Line) -> Int {
  if @open.any(run => run.has_catch(line.id)) { return 0 }
  @ended[@quiet_from(line)..].count(run => run.is_completed_with(line.id))
}

// Returns the position in `ended` that follows the line's last catch, the last mistake that counts
// against it, and the owner's last decision to keep it.
fn History.quiet_from(self, line: Line) -> Int {
  claim 0 <= result <= @ended.size
  claim every start in 0..@ended.size { @is_quiet_since(line, start) == (result <= start) }

  counted = @mistakes.filter(mistake => mistake.counts_against(line.id))
  last_eventful = @ended.find_last_where(run => {
    run.has_catch(line.id) or counted.any(mistake => mistake.run_number == run.number)
  })

  after_events = (last_eventful else -1) + 1
  after_reports = counted.map(mistake => mistake.runs_before).max() else 0
  min(@ended.size, max(after_events, max(after_reports, line.kept_after)))
}

pub fn History.mistakes_of(self, line_id: Int) -> List<Mistake> {
  @mistakes.filter(mistake => mistake.link == :line(line_id))
}

// A mistake asks for the owner's attention until ten more runs have been completed, whatever
// its line's wait is.
pub fn History.is_recent(self, mistake: Mistake) -> Bool {
  claim result == (@completed_since(mistake) < 10)

  @ended[mistake.runs_before..].count(run => run.is_completed()) < recent_runs
}

// How many of the checklist's runs have been completed since a mistake was linked.
pub spec fn History.completed_since(self, mistake: Mistake) -> Int {
  @ended[min(max(0, mistake.runs_before), @ended.size)..].count(
    run => run.ending?.is_completed == true
  )
}

// Whether a line has a recent catch that was recorded at `since` or later. A catch is recent while
// its run is open, and then until ten more runs have been completed.
pub fn History.has_caught_lately(self, line_id: Int, since: Moment) -> Bool {
  claim result == @was_caught_lately(line_id, since)

  if @open.any(run => run.has_catch_since(line_id, since)) { return true }
  last = @ended.find_last_where(run => run.has_catch_since(line_id, since)) else return false
  @ended[last + 1..].count(run => run.is_completed()) < recent_runs
}

pub spec fn History.was_caught_lately(self, line_id: Int, since: Moment) -> Bool {
  @open.any(run => was_caught_since(run, line_id, since)) or any i in 0..@ended.size {
    was_caught_since(@ended[i], line_id, since)
      and @ended[i + 1..].count(run => run.ending?.is_completed == true) < 10
  }
}

spec fn was_caught_since(run: Run, line_id: Int, since: Moment) -> Bool {
  run.marks.get(line_id) is some(mark) and mark.is_catch and mark.stamp.at >= since
}

proof fn History.later_runs_count(self, mistake: Mistake, start: Int, line_id: Int) {
  require 0 <= start <= @ended.size, mistake.runs_before <= start
  claim completed_runs(@ended[start..], line_id) <= @completed_since(mistake)
}

// A line's quiet runs have all come since each of its catches, and each mistake that counts.
proof fn History.nothing_since_quiet(self, line: Line) {
  claim every i, run in @ended {
    if run.marks.get(line.id)?.is_catch == true {
      @quiet_runs(line) <= completed_runs(@ended[i + 1..], line.id)
    }
  }

  claim every mistake in @mistakes {
    if is_held_against(mistake, line.id) { @quiet_runs(line) <= @completed_since(mistake) }
  }

  prove every mistake in @mistakes {
    if mistake.runs_before <= @quiet_from(line) {
      completed_runs(@ended[@quiet_from(line)..], line.id) <= @completed_since(mistake)
    }
  } by {
    @later_runs_count(mistake, @quiet_from(line), line.id)
  }
}

// Once a line has had ten quiet runs, they reach back to the first of its last ten.
proof fn History.last_ten_are_quiet(self, line: Line) {
  claim if @quiet_runs(line) >= 10 {
    every i in 0..@ended.size {
      if completed_runs(@ended[i + 1..], line.id) < 10 { is_quiet(@ended[i], line.id, @mistakes) }
    }
  }

  prove @quiet_runs(line) <= completed_runs(@ended[@quiet_from(line)..], line.id)
}
