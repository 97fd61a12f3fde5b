// The words that claims about a history use. None of this runs. It's kept apart from the code's
// own helpers, however alike they look, so that one slip can't change both.
part of history

// ## One run, or one mistake

pub spec fn was_caught(run: Run, line_id: Int) -> Bool { run.marks.get(line_id)?.is_catch == true }

pub spec fn was_caught_seriously(run: Run, line_id: Int) -> Bool {
  was_caught(run, line_id) and run.marks.get(line_id)?.is_serious == true
}

spec fn was_caught_since(run: Run, line_id: Int, since: Moment) -> Bool {
  was_caught(run, line_id) and run.marks.get(line_id) is some(mark) and mark.stamp.at >= since
}

spec fn was_completed_with(run: Run, line_id: Int) -> Bool {
  run.ending?.is_completed == true and run.lines.any(line => line.id == line_id)
}

pub spec fn is_held_against(mistake: Mistake, line_id: Int) -> Bool {
  mistake.link == :line(line_id) and not mistake.is_set_aside
}

// A run is quiet for a line if that has no catch in it, and no linked mistake. SPEC.md's rule
// counts a mistake that's set aside, and a line's quiet runs don't.
spec fn is_quiet_counting_set_aside(run: Run, line_id: Int, mistakes: [Mistake]) -> Bool {
  not was_caught(run, line_id) and every mistake in mistakes {
    mistake.link != :line(line_id) or mistake.run_number != run.number
  }
}

spec fn is_quiet_ignoring_set_aside(run: Run, line_id: Int, mistakes: [Mistake]) -> Bool {
  not was_caught(run, line_id) and every mistake in mistakes {
    not is_held_against(mistake, line_id) or mistake.run_number != run.number
  }
}

// ## Counting runs

pub spec fn History.every_run(self) -> [Run] { @ended + @open }

spec fn completed_runs(runs: [Run], line_id: Int) -> Int {
  runs.count(run => was_completed_with(run, line_id))
}

// Whether the run at this position in `ended` is one of the last ten completed runs that had the
// line.
spec fn History.is_among_last_ten(self, i: Int, line_id: Int) -> Bool {
  require 0 <= i < @ended.size

  was_completed_with(@ended[i], line_id) and completed_runs(@ended[i + 1..], line_id) < 10
}

// How many of the checklist's runs have been completed since a mistake was linked.
pub spec fn History.completed_since(self, mistake: Mistake) -> Int {
  @ended[min(max(0, mistake.runs_before), @ended.size)..].count(
    run => run.ending?.is_completed == true
  )
}

pub spec fn History.was_caught_lately(self, line_id: Int, since: Moment) -> Bool {
  @open.any(run => was_caught_since(run, line_id, since)) or any i in 0..@ended.size {
    was_caught_since(@ended[i], line_id, since)
      and @ended[i + 1..].count(run => run.ending?.is_completed == true) < 10
  }
}

// ## Ticks, and the mistakes that got past them

// A completed run has every line marked, so one that caught nothing was ticked as fine.
pub spec fn was_ticked(run: Run, line_id: Int) -> Bool {
  was_completed_with(run, line_id) and not was_caught(run, line_id)
}

spec fn got_past_tick(mistake: Mistake, run: Run, line_id: Int) -> Bool {
  is_held_against(mistake, line_id)
    and mistake.run_number == run.number
    and was_ticked(run, line_id)
}

pub spec fn got_past_any(mistake: Mistake, runs: [Run], line_id: Int) -> Bool {
  runs.any(run => got_past_tick(mistake, run, line_id))
}

pub spec fn was_missed(run: Run, line_id: Int, mistakes: [Mistake]) -> Bool {
  mistakes.any(mistake => got_past_tick(mistake, run, line_id))
}

pub spec fn History.was_missed_lately(self, line_id: Int) -> Bool {
  any mistake in @mistakes {
    @completed_since(mistake) < 10 and got_past_any(mistake, @every_run(), line_id)
  }
}

// ## What earns a line a suggestion

spec fn History.is_catching_now(self, line_id: Int) -> Bool {
  @open.any(run => was_caught(run, line_id))
}

spec fn History.was_linked_in_last_ten(self, line_id: Int) -> Bool {
  any i in 0..@ended.size {
    @is_among_last_ten(i, line_id) and any mistake in @mistakes {
      mistake.link == :line(line_id) and mistake.run_number == @ended[i].number
    }
  }
}

pub spec fn History.earned_wait(self, line_id: Int) -> Int {
  catches = @every_run().count(run => was_caught(run, line_id))
  is_serious = @every_run().any(run => was_caught_seriously(run, line_id))
    or any mistake in @mistakes { mistake.link == :line(line_id) and mistake.is_serious }
  if is_serious { 100 } else { max(10, min(50, 10 * catches)) }
}

// Whether a line's quiet runs have reached its wait.
spec fn History.has_waited(self, line: Line) -> Bool {
  any start in 0..=@ended.size {
    @is_quiet_since(line, start)
      and completed_runs(@ended[start..], line.id) >= @earned_wait(line.id)
  }
}

// Whether nothing has spoken for a line since `start` runs had ended: no catch, no mistake in a
// run, no link to it, and no decision to keep it. Mistakes that are set aside don't count.
spec fn History.is_quiet_since(self, line: Line, start: Int) -> Bool {
  require 0 <= start

  line.kept_after <= start
    and (every i in start..@ended.size {
      is_quiet_ignoring_set_aside(@ended[i], line.id, @mistakes)
    })
    and every mistake in @mistakes {
      not is_held_against(mistake, line.id) or mistake.runs_before <= start
    }
}

// ## Signs that a line is no longer of use

// This also covers the runs in between, which were called off or didn't have the line.
spec fn History.is_quiet_since_first_of_last_ten(self, line_id: Int) -> Bool {
  every i in 0..@ended.size {
    if completed_runs(@ended[i + 1..], line_id) < 10 {
      is_quiet_ignoring_set_aside(@ended[i], line_id, @mistakes)
    }
  }
}

// This goes by when a mistake was linked, whichever delivery it was in.
spec fn History.has_no_recent_mistake(self, line_id: Int) -> Bool {
  every mistake in @mistakes {
    if is_held_against(mistake, line_id) { @completed_since(mistake) >= 10 }
  }
}

// A line that guards against real harm needs more than an ordinary quiet spell.
spec fn History.has_nothing_serious_within(self, runs: Int, line_id: Int) -> Bool {
  (every i, run in @ended {
    if was_caught_seriously(run, line_id) { completed_runs(@ended[i + 1..], line_id) >= runs }
  })
    and every mistake in @mistakes {
      if mistake.link == :line(line_id) and mistake.is_serious { @completed_since(mistake) >= runs }
    }
}
