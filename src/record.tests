import ./history { Event, history_of, marked_run, quiet, spelling }

fn record_after(events: [Event]) -> Record { Record(history_of(events), spelling, is_listed: true) }

test "a catch counts in any run, and a tick only in a completed one" {
  var history =
    history_of([:fine, :caught, :fine_but_called_off, :caught_and_called_off, :left_out])
  history.open = [marked_run(6, false), marked_run(7, true)]
  record = Record(history, spelling, is_listed: true)
  expect (record.runs, record.catches) == (4, 3)
  expect record.latest.map(it => it.run_number) == [1, 2, 4, 7]
}

test "two mistakes in one delivery are one missed run" {
  record =
    record_after([:fine, :fine, :mistake_in_last_run, :mistake_in_last_run, :mistake_elsewhere])
  expect (record.misses, record.mistakes) == (1, 2)
  expect record.latest.map(it => it.outcome) == [:fine, :missed]
}

test "a line is only blamed for a mistake if it was ticked in that run" {
  expect record_after([:caught, :fine, :mistake_in_last_run]).verdict is :ticked_but_missed
  expect record_after([:caught, :mistake_in_last_run]).verdict is :catching
  expect record_after([:left_out, :mistake_in_last_run]).verdict is :needed
  expect record_after([:fine, :mistake_in_unknown_run]).verdict is :needed
  expect record_after([:fine, :mistake_elsewhere]).verdict is :watching
}

test "a miss is pointed out for ten runs, and is counted forever" {
  missed: List<Event> = [:fine, :mistake_in_last_run]
  expect record_after(missed + quiet(9)).verdict is :ticked_but_missed
  later = record_after(missed + quiet(10))
  expect later.verdict is :could_retire and later.misses == 1 and later.latest.size == 10
}

test "a mistake that's set aside changes only a line's counts, or puts off its suggestion" (
  events: List<Event>,
  more: u8,
  is_listed: Bool,
) {
  history = history_of(quiet(more % 16) + events)
  unreported = History { ..history, mistakes: history.mistakes.filter(it => not it.is_set_aside) }
  (record, plain) = (Record(history, spelling, is_listed), Record(unreported, spelling, is_listed))
  aside = history.mistakes.size - unreported.mistakes.size
  is_put_off = aside > 0 and plain.verdict is :could_retire and record.verdict is :watching
  expect record == Record {
    ..plain,
    mistakes: plain.mistakes + aside,
    mistakes_set_aside: aside,
    verdict: if is_put_off { :watching } else { plain.verdict },
  }
}

test "suggestions go by what's serious, catches, mistakes, quiet runs, and then the list's order" {
  weakest = record_after(quiet(200))
  in_order: List<Record> = [
    Record { ..weakest, id: 9 },
    Record { ..weakest, id: 8, quiet_runs: 150 },
    Record { ..weakest, id: 7, mistakes: 5 },
    Record { ..weakest, id: 6, catches: 1 },
    Record { ..weakest, id: 5, catches: 19 },
    Record { ..weakest, id: 4, mistakes: 2, serious_mistakes: 2 },
    Record { ..weakest, id: 3, catches: 1, serious_catches: 1 },
  ]
  expect suggestions(in_order.reversed() + [record_after(quiet(9))]) == in_order

  tied = [3, 1, 2].map(id => Record { ..weakest, id })
  expect suggestions(tied) == tied
}
