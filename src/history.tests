import ./saved/checklist { Wording }
import ./saved/run { Ending, Mark, RunLine, Stamp }

pub const spelling = Line { id: 1, wording: Wording { text: "Spelling" }, since: Moment.epoch() }
const stamp = Stamp { by: "bo", at: Moment.epoch() }

// What can happen to the spelling line. Another line catches something serious in every run, so
// that a mix-up between the two shows.
pub type Event =
  | fine
  | caught
  | caught_seriously
  | left_out
  | fine_but_called_off
  | caught_and_called_off
  | mistake_in_last_run
  | mistake_in_first_run
  | mistake_in_unknown_run
  | serious_mistake
  | mistake_elsewhere
  | set_aside_in_last_run
  | set_aside_in_first_run
  | set_aside_in_unknown_run

pub fn quiet(runs: Int) -> List<Event> { List.filled(runs, Event.fine) }

pub fn history_of(events: [Event]) -> History {
  var history = History {}
  for event in events {
    completed = history.ended.filter(run => run.is_completed()).map(run => run.number)
    match event {
      :fine => history.end_run(is_catch: false)
      :caught => history.end_run(is_catch: true)
      :caught_seriously => {
        history.end_run(is_catch: true)
        history.ended[history.ended.size - 1].marks[1] = Mark {
          is_catch: true,
          stamp,
          is_serious: true,
        }
      }
      :left_out => history.end_run(is_catch: none)
      :fine_but_called_off => history.end_run(is_catch: false, is_completed: false)
      :caught_and_called_off => history.end_run(is_catch: true, is_completed: false)
      :mistake_in_last_run => history.report(1, completed.last())
      :mistake_in_first_run => history.report(1, completed.first())
      :mistake_in_unknown_run => history.report(1, none)
      :serious_mistake => history.report(1, completed.last(), is_serious: true)
      :mistake_elsewhere => history.report(2, completed.last(), is_serious: true)
      :set_aside_in_last_run => history.report(1, completed.last(), is_set_aside: true)
      :set_aside_in_first_run => history.report(1, completed.first(), is_set_aside: true)
      :set_aside_in_unknown_run => history.report(1, none, is_set_aside: true)
    }
  }

  history
}

pub fn marked_run(number: Int, is_catch: Bool?) -> Run {
  var run = Run {
    number,
    delivery: "Menus",
    started: stamp,
    lines: [RunLine { id: 2, wording: Wording { text: "Paper" } }],
  }

  run.marks[2] = Mark { is_catch: true, stamp, is_serious: true }
  if is_catch is some(answer) {
    run.lines.push(RunLine { id: 1, wording: spelling.wording })
    run.marks[1] = Mark { is_catch: answer, stamp }
  }

  run
}

fn History.end_run(edit self, is_catch: Bool?, is_completed: Bool = true) {
  place = @ended.size + 1
  @ended.push(Run { ..marked_run(place, is_catch), ending: Ending { is_completed, place, stamp } })
}

fn History.report(
  edit self,
  line_id: Int,
  run_number: Int?,
  is_serious: Bool = false,
  is_set_aside: Bool = false,
) {
  @mistakes.push(Mistake {
    id: "{@mistakes.size}",
    description: "Typo",
    link: :line(line_id),
    run_number,
    reported: stamp,
    runs_before: @ended.size,
    is_serious,
    is_set_aside,
  })
}

fn is_suggested(events: [Event]) -> Bool { history_of(events).suggests_retiring(spelling) }

test "a line needs ten completed runs of its own" {
  expect not is_suggested([]) and not is_suggested(quiet(9))
  expect is_suggested(quiet(10))
  expect not is_suggested(quiet(9) + [each(Event.left_out, Event.fine_but_called_off)])
}

test "each kind of catch and mistake holds a line back for exactly ten runs" {
  event: Event = each(
    :caught, :caught_and_called_off, :mistake_in_last_run, :mistake_in_first_run,
    :mistake_in_unknown_run,
  )
  expect not is_suggested(quiet(12) + [event] + quiet(9))
  expect is_suggested(quiet(12) + [event] + quiet(10))
}

test "a mistake that's set aside only holds a line back while its run is among the last ten" {
  events = quiet(12) + [Event.set_aside_in_last_run]
  expect history_of(events).quiet_runs(spelling) == 12
  expect not is_suggested(events + quiet(9) + [each(Event.left_out, Event.fine_but_called_off)])
  expect is_suggested(events + quiet(10))

  expect not is_suggested(quiet(10) + [Event.set_aside_in_first_run])
  expect is_suggested(quiet(11) + [Event.set_aside_in_first_run])
  expect is_suggested(quiet(10) + [Event.set_aside_in_unknown_run])

  expect is_suggested(quiet(10) + [Event.left_out, Event.set_aside_in_last_run])
  expect not is_suggested(events + [Event.left_out, Event.set_aside_in_last_run])
}

test "a line waits ten runs for each catch that it has made, up to fifty" {
  (catches, runs) = each((1, 10), (2, 20), (4, 40), (5, 50), (6, 50), (19, 50))
  events = List.filled(catches, each(Event.caught, Event.caught_and_called_off))
  expect not is_suggested(events + quiet(runs - 1))
  expect is_suggested(events + quiet(runs))
}

test "anything serious makes a line wait a hundred runs, however long ago it was" {
  events = [each(Event.caught_seriously, Event.serious_mistake)] + quiet(150) + [Event.caught]
  expect not is_suggested(events + quiet(99))
  expect is_suggested(events + quiet(100))
}

test "a catch in a run that's still open holds a line back" {
  var history = history_of(quiet(10))
  history.open.push(marked_run(11, false))
  expect history.suggests_retiring(spelling)
  history.open.push(marked_run(12, true))
  expect not history.suggests_retiring(spelling)
}

test "keeping a line holds it back for ten runs, even if that's dated past the last run" {
  expect not history_of(quiet(12))
    .suggests_retiring(Line { ..spelling, kept_after: each(3, 12, 99) })
  expect history_of(quiet(12)).suggests_retiring(Line { ..spelling, kept_after: 2 })
}

test "the quiet runs match a count that's kept as things happen" (events: List<Event>, more: u8) {
  all = events + quiet(more % 112)
  var count = 0, wait = 0

  // The line can't be suggested until it has had `held_until` completed runs. `holds` has what that
  // would be for a mistake in each of the checklist's completed runs.
  var runs = 0, held_until = 0, holds = List<Int>()
  for event in all {
    if event is :caught | :caught_and_called_off and wait < 50 { wait += 10 }
    if event is :caught_seriously | :serious_mistake { wait = 100 }
    if event is :fine | :caught | :caught_seriously {
      runs += 1
      holds.push(runs + 10)
    }

    if event is :left_out { holds.push(0) }
    if event is :set_aside_in_first_run { held_until = max(held_until, holds.first() else 0) }
    if event is :set_aside_in_last_run { held_until = max(held_until, holds.last() else 0) }
    match event {
      :fine => count += 1
      :set_aside_in_last_run | :set_aside_in_first_run | :set_aside_in_unknown_run => {}
      :left_out | :fine_but_called_off | :mistake_elsewhere => {}
      else => count = 0
    }
  }

  expect history_of(all).quiet_runs(spelling) == count
  expect is_suggested(all) == (count >= 10 and count >= wait and runs >= held_until)
}
