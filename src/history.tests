import ./saved/checklist { Wording }
import ./saved/run { Ending, Mark, RunLine, Stamp }

pub const spelling = Line { id: 1, wording: Wording { text: "Spelling" }, since: Moment.epoch() }
const stamp = Stamp { by: "bo", at: Moment.epoch() }

// What can happen to the spelling line. Another line catches something in every run, so that a
// mix-up between the two shows.
pub type Event =
  | fine
  | caught
  | left_out
  | fine_but_called_off
  | caught_and_called_off
  | mistake_in_last_run
  | mistake_in_first_run
  | mistake_in_unknown_run
  | mistake_elsewhere

pub fn quiet(runs: Int) -> List<Event> { List.filled(runs, Event.fine) }

pub fn history_of(events: [Event]) -> History {
  var history = History {}
  for event in events {
    completed = history.ended.filter(run => run.is_completed()).map(run => run.number)
    match event {
      :fine => history.end_run(is_catch: false)
      :caught => history.end_run(is_catch: true)
      :left_out => history.end_run(is_catch: none)
      :fine_but_called_off => history.end_run(is_catch: false, is_completed: false)
      :caught_and_called_off => history.end_run(is_catch: true, is_completed: false)
      :mistake_in_last_run => history.report(1, completed.last())
      :mistake_in_first_run => history.report(1, completed.first())
      :mistake_in_unknown_run => history.report(1, none)
      :mistake_elsewhere => history.report(2, completed.last())
    }
  }

  history
}

pub fn marked_run(number: Int, is_catch: Bool?) -> Run {
  var run = Run {
    number,
    delivery: "Menus",
    started: stamp,
    lines: [RunLine { id: 2, wording: Wording { text: "Paper" } }],
  }

  run.marks[2] = Mark { is_catch: true, stamp }
  if is_catch is some(answer) {
    run.lines.push(RunLine { id: 1, wording: spelling.wording })
    run.marks[1] = Mark { is_catch: answer, stamp }
  }

  run
}

fn History.end_run(edit self, is_catch: Bool?, is_completed: Bool = true) {
  place = @ended.size + 1
  @ended.push(Run { ..marked_run(place, is_catch), ending: Ending { is_completed, place, stamp } })
}

fn History.report(edit self, line_id: Int, run_number: Int?) {
  @mistakes.push(Mistake {
    id: "{@mistakes.size}",
    description: "Typo",
    link: :line(line_id),
    run_number,
    reported: stamp,
    runs_before: @ended.size,
  })
}

fn is_suggested(events: [Event]) -> Bool { history_of(events).suggests_retiring(spelling) }

test "a line needs ten completed runs of its own" {
  expect not is_suggested([]) and not is_suggested(quiet(9))
  expect is_suggested(quiet(10))
  expect not is_suggested(quiet(9) + [each(Event.left_out, Event.fine_but_called_off)])
}

test "each kind of catch and mistake holds a line back for exactly ten runs" {
  event: Event = each(
    :caught, :caught_and_called_off, :mistake_in_last_run, :mistake_in_first_run,
    :mistake_in_unknown_run,
  )
  expect not is_suggested(quiet(12) + [event] + quiet(9))
  expect is_suggested(quiet(12) + [event] + quiet(10))
}

test "a catch in a run that's still open holds a line back" {
  var history = history_of(quiet(10))
  history.open.push(marked_run(11, false))
  expect history.suggests_retiring(spelling)
  history.open.push(marked_run(12, true))
  expect not history.suggests_retiring(spelling)
}

test "keeping a line holds it back for ten runs, even if that's dated past the last run" {
  expect not history_of(quiet(12))
    .suggests_retiring(Line { ..spelling, kept_after: each(3, 12, 99) })
  expect history_of(quiet(12)).suggests_retiring(Line { ..spelling, kept_after: 2 })
}

test "the quiet runs match a count that's kept as things happen" (events: List<Event>, more: u8) {
  all = events + quiet(more % 12)
  var count = 0
  for event in all {
    match event {
      :fine => count += 1
      :left_out | :fine_but_called_off | :mistake_elsewhere => {}
      else => count = 0
    }
  }

  expect history_of(all).quiet_runs(spelling) == count
  expect is_suggested(all) == (count >= 10)
}
