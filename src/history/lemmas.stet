// The steps by which the claims about a history are proved. None of this runs.
part of history

// Once a line has had ten quiet runs, they reach back to the first of its last ten.
proof fn History.last_ten_are_quiet(self, line: Line) {
  claim if @quiet_runs(line) >= 10 { @is_quiet_since_first_of_last_ten(line.id) }

  prove @quiet_runs(line) <= completed_runs(@ended[@quiet_from(line)..], line.id)
}

// A line's quiet runs have all come since each of its catches, and each mistake that counts.
proof fn History.nothing_since_quiet(self, line: Line) {
  claim every i, run in @ended {
    if was_caught(run, line.id) {
      @quiet_runs(line) <= completed_runs(@ended[i + 1..], line.id)
    }
  }

  claim every mistake in @mistakes {
    if is_held_against(mistake, line.id) { @quiet_runs(line) <= @completed_since(mistake) }
  }

  prove every mistake in @mistakes {
    if mistake.runs_before <= @quiet_from(line) {
      completed_runs(@ended[@quiet_from(line)..], line.id) <= @completed_since(mistake)
    }
  } by {
    @later_runs_count(mistake, @quiet_from(line), line.id)
  }
}

// The runs from `start` on have all come since a mistake that was linked before them.
proof fn History.later_runs_count(self, mistake: Mistake, start: Int, line_id: Int) {
  require 0 <= start <= @ended.size, mistake.runs_before <= start
  claim completed_runs(@ended[start..], line_id) <= @completed_since(mistake)
}

pub proof fn History.recent_catch_is_counted(self, line: Line) {
  claim if @was_caught_lately(line.id, line.since) {
    @every_run().count(run => was_caught(run, line.id)) > 0
  }
}
