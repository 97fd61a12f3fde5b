// These tests break each rule in `State.rules` on purpose. The mutations never do, so nothing else
// would notice if a rule were weakened or removed.
import time
import ./saved/checklist { Essential, Wording }
import ./saved/run { Ending, Mark, RunLine, Stamp }

// Ann owns the checklist "c", and Bo and Cy are on its team, which Ed has asked to join. Line 1 is
// listed and essential, and 2 to 5 are retired. Run 1 is open, and 2 is completed.
fn sample() -> State {
  var db = State {}
  db.teams.put("c", Team { owner: "ann", members: ["bo", "cy"] })
  db.requests.put(("c", "ed"), Private("c", JoinRequest {
    email: "ed@example.com",
    at: Moment.epoch(),
  }))

  put_checklist(edit db, orders)
  put_line(edit db, Line { ..spelling, essential: said_by("cy") })
  put_line(edit db, Line { ..spelling, id: 5 })
  for id in 2..=4 { put_line(edit db, Line { ..spelling, id, kept_after: 1 }) }
  put_run(edit db, open_run())
  put_run(edit db, Run { ..open_run(), number: 2, ending: completion(1) })
  put_mistake(edit db, typo())
  put_mistake(edit db, early_gap())
  put_mistake(edit db, dropped_box())
  db
}

const orders = Checklist { name: "Orders", max_lines: 3, line_ids: [1] }
const spelling = Line { id: 1, wording: Wording { text: "Spelling" }, since: Moment.epoch() }

fn put_checklist(edit db: State, checklist: Checklist) {
  db.checklists.put("c", Private("c", checklist))
}

fn put_line(edit db: State, line: Line) { db.lines.put(("c", line.id), Private("c", line)) }

fn put_allowance(edit db: State, user_id: Str, used: Int) {
  db.allowances.put(user_id, Allowance { day: time.date(Moment.epoch()), used })
}

// Returns the name of the rule that stops `user_id` from making this edit, if any does. They had
// added five entries today, and are charged for one more.
fn broken_by(user_id: Str, role: Int = 0, make_edit: fn(edit State)) -> Text? {
  var before = sample()
  put_allowance(edit before, user_id, 5)
  var after = copy before, tx = saved_state.fake_tx(user_id, Moment.epoch(), role)
  put_allowance(edit after, user_id, 6)
  make_edit(edit after)
  saved_state.run_rules(before, after, edit tx)
  tx.broken_rule.map(rule => "{rule.text()}")
}

test "only staff can set someone else's name" {
  expect broken_by("ann", db => db.names.put("ann", "Ann")) is none
  expect broken_by("bo", db => db.names.put("ann", "Ann"))
    == "only staff can set someone else's name"
  expect broken_by("bo", Role.staff.rank(), db => db.names.put("ann", "Ann")) is none
}

test "only the owner changes a team" {
  rule = "only the owner changes a team"
  with_ed = Team { owner: "ann", members: ["bo", "cy", "ed"] }
  expect broken_by("ann", db => db.teams.put("c", with_ed)) is none
  expect broken_by(each("bo", "ed"), db => db.teams.put("c", with_ed)) == rule
  expect broken_by("bo", db => db.teams.put("c", Team { owner: "bo", members: ["cy"] })) == rule
  expect broken_by("di", db => db.teams.put("new", Team { owner: "di" })) is none
  expect broken_by("di", db => db.teams.put("new", Team { owner: "ann" })) == rule
}

test "a member can leave, but can't take anyone with them" {
  expect broken_by("bo", db => db.teams.put("c", Team { owner: "ann", members: ["cy"] })) is none
  expect broken_by("bo", db => db.teams.put("c", Team { owner: "ann" }))
    == "only the owner changes a team"
}

// Nobody's account is disabled here. teams.tests takes over from someone whose is.
test "a member can't take over from an owner who isn't disabled" {
  expect broken_by("bo", db => db.teams.put("c", Team { owner: "bo", members: ["cy", "ann"] }))
    == "only the owner changes a team"
}

test "nobody is put on a team without asking" {
  with_di = each(Team { owner: "ann", members: ["di"] }, Team { owner: "di", members: ["ann"] })
  expect broken_by("ann", db => db.teams.put("c", with_di))
    == "nobody is put on a team without asking"
}

// Nobody has an account here. teams.tests hands over to someone who does.
test "a new owner can sign in" {
  expect broken_by("ann", db => db.teams.put("c", Team { owner: "bo", members: ["ann", "cy"] }))
    == "a new owner can sign in"
}

test "people make their own requests" {
  request = Private("c", JoinRequest { email: "di@example.com", at: Moment.epoch() })
  expect broken_by("di", db => db.requests.put(("c", "di"), request)) is none
  expect broken_by("ann", db => db.requests.put(("c", "di"), request))
    == "people make their own requests"
}

test "only the owner changes a checklist" {
  rule = "only the owner changes a checklist"
  renamed = Checklist { ..orders, name: "Rush orders" }
  expect broken_by("ann", db => put_checklist(edit db, renamed)) is none
  expect broken_by(each("bo", "di"), db => put_checklist(edit db, renamed)) == rule

  reworded = Private("c", Line { ..spelling, wording: Wording { text: "Names" } })
  expect broken_by("ann", db => db.lines.put(("c", 1), reworded)) is none
  expect broken_by("bo", db => db.lines.put(("c", 1), reworded)) == rule
}

test "a maximum length is fixed" {
  rule = "a maximum length is fixed"
  expect broken_by("ann", db => put_checklist(edit db, Checklist { ..orders, max_lines: 4 }))
    == rule
  expect broken_by("ann", db => db.checklists.remove("c")) == rule
}

test "a checklist never outgrows its maximum" {
  expect broken_by("ann", db => put_checklist(edit db, Checklist { ..orders, line_ids: [1, 2, 3] }))
    is none
  expect broken_by("ann", db => put_checklist(edit db, Checklist {
    ..orders,
    line_ids: [1, 2, 3, 4],
  })) == "a checklist never outgrows its maximum"
}

fn put_list(edit db: State, line_ids: List<Int>) {
  put_checklist(edit db, Checklist { ..orders, line_ids })
}

test "a list only has its checklist's lines, and none of them twice" {
  expect broken_by("ann", db => put_list(edit db, [2, 1])) is none
  expect broken_by("ann", db => put_list(edit db, [1, 2, each(1, 2)]))
    == "a list never has a line twice"
  expect broken_by("ann", db => put_list(edit db, [1, 9]))
    == "a list only has its checklist's lines"
}

test "no line is deleted" {
  expect broken_by("ann", db => db.lines.remove(("c", 1))) == "no line is deleted"
}

fn said_by(user_id: Str, reason: Str = "Required by law") -> Essential {
  Essential { reason, stamp: by(user_id) }
}

test "only the owner makes a line essential or lifts that, and only in their own name" {
  user_id = each("ann", "bo")
  essential: Essential? = each(none, some(said_by(user_id)))
  expect broken_by(user_id, db => put_line(edit db, Line { ..spelling, essential }))
    == unless(user_id == "ann", "only the owner changes a checklist")

  forged = each(said_by("bo"), said_by("cy", reason: "A whim"))
  expect broken_by("ann", db => put_line(edit db, Line { ..spelling, essential: forged }))
    == "nobody makes a line essential in someone else's name"
}

test "an essential line is on the list" {
  expect broken_by("ann", db => put_list(edit db, [2])) == "an essential line stays on the list"
  expect broken_by("ann", db => put_line(edit db, Line {
    ..spelling,
    id: each(5, 6),
    essential: said_by("ann"),
  })) == "only a listed line is made essential"

  expect broken_by("ann", db => {
    put_line(edit db, Line { ..spelling, id: 2, kept_after: 1, essential: said_by("ann") })
    put_list(edit db, [1, 2])
  }) is none
}

// ## Runs

fn by(user_id: Str) -> Stamp { Stamp { by: user_id, at: Moment.epoch() } }

fn completion(place: Int) -> Ending { Ending { is_completed: true, place, stamp: by("bo") } }

fn new_run(number: Int) -> Run {
  Run {
    number,
    delivery: "Menus",
    started: by("bo"),
    lines: [RunLine { id: 1, wording: spelling.wording }],
  }
}

fn marked_run(mark: Mark) -> Run {
  var run = new_run(1)
  run.marks[1] = mark
  run
}

fn open_run() -> Run { marked_run(Mark { is_catch: true, stamp: by("bo") }) }

fn put_run(edit db: State, run: Run) { db.runs.put(("c", run.number), Private("c", run)) }

test "only the team starts a run, and only with the checklist's lines" {
  expect broken_by("bo", db => put_run(edit db, new_run(3))) is none
  expect broken_by("di", db => put_run(edit db, new_run(3))) == "only the team records anything"

  var other = new_run(3)
  if each(true, false) { other.lines.clear() } else { other.lines[0].wording.text = "Names" }
  expect broken_by("bo", db => put_run(edit db, other)) == "a run starts with the checklist's lines"
}

test "a run keeps its lines" {
  var reworded = open_run()
  reworded.lines[0].wording.text = "Names"
  expect broken_by("ann", db => put_run(edit db, reworded)) == "a run keeps its lines"
  expect broken_by("ann", db => db.runs.remove(("c", 1))) == "a run keeps its lines"
}

test "a completed run has every line marked, and never changes" {
  expect broken_by("bo", db => put_run(edit db, Run { ..open_run(), ending: completion(2) }))
    is none
  expect broken_by("bo", db => put_run(edit db, Run { ..new_run(1), ending: completion(2) }))
    == "a completed run has every line marked"
  expect broken_by("ann", db => put_run(edit db, Run { ..open_run(), number: 2 }))
    == "a run that has ended never changes"
}

test "nobody starts or ends a run in someone else's name" {
  rule = "nobody starts or ends a run in someone else's name"
  forger = each("ann", "cy")
  expect broken_by(forger, db => put_run(edit db, new_run(3))) == rule
  expect broken_by(forger, db => put_run(edit db, Run { ..open_run(), started: by(forger) }))
    == rule

  expect broken_by(forger, db => put_run(edit db, Run { ..open_run(), delivery: "Cards" })) == rule

  ended = Run { ..open_run(), ending: Ending { ..completion(2), is_completed: each(true, false) } }
  expect broken_by("bo", db => put_run(edit db, ended)) is none
  expect broken_by(forger, db => put_run(edit db, ended)) == rule
}

test "only a run's own lines are marked" {
  var run = open_run()
  run.marks[2] = Mark { is_catch: each(true, false), stamp: by("bo") }
  expect broken_by("bo", db => put_run(edit db, run)) == "only a run's own lines are marked"
}

test "nobody marks a line in someone else's name" {
  forged = marked_run(Mark { is_catch: false, stamp: by("cy") })
  expect broken_by("bo", db => put_run(edit db, forged))
    == "nobody marks a line in someone else's name"
}

test "only its author or the owner undoes a catch" {
  expect broken_by(each("ann", "bo"), db => put_run(edit db, new_run(1))) is none
  expect broken_by("cy", db => put_run(edit db, new_run(1)))
    == "only its author or the owner undoes a catch"
}

// ## Mistakes

fn typo() -> Mistake {
  Mistake {
    id: "m",
    description: "Typo",
    link: :line(1),
    run_number: 2,
    reported: by("bo"),
    runs_before: 1,
  }
}

fn early_gap() -> Mistake {
  Mistake { ..typo(), id: "early", link: :gap, run_number: none, runs_before: 0 }
}

fn dropped_box() -> Mistake { Mistake { ..typo(), id: "box", is_set_aside: true } }

fn put_mistake(edit db: State, mistake: Mistake) {
  db.mistakes.put(("c", mistake.id), Private("c", mistake))
}

test "only the team reports mistakes" {
  expect broken_by("di", db => put_mistake(edit db, Mistake {
    ..typo(),
    id: "n",
    reported: by("di"),
  })) == "only the team records anything"
}

test "only its reporter or the owner changes a report" {
  rule = "only its reporter or the owner changes a report"
  expect broken_by(each("ann", "bo"), db => db.mistakes.remove(("c", "m"))) is none
  expect broken_by("cy", db => db.mistakes.remove(("c", "m"))) == rule
  expect broken_by("cy", db => put_mistake(edit db, Mistake { ..typo(), link: :gap })) == rule
  expect broken_by("ann", db => put_mistake(edit db, Mistake { ..typo(), id: "n" })) == rule
  expect broken_by("ann", db => put_mistake(edit db, Mistake { ..typo(), reported: by("cy") }))
    == rule
}

test "a mistake names a real line and a completed run" {
  rule = "a mistake names a real line and a completed run"
  expect broken_by("bo", db => put_mistake(edit db, Mistake { ..typo(), id: "n" })) is none
  expect broken_by("bo", db => put_mistake(edit db, Mistake { ..typo(), link: :line(9) })) == rule
  expect broken_by("bo", db => put_mistake(edit db, Mistake { ..typo(), run_number: 1 })) == rule
}

const owner_sets_aside = "only the owner sets a mistake aside, and a new link undoes that"

test "only the owner sets a mistake aside or counts it again, and none starts out set aside" {
  user_id = each("ann", "bo")
  switched =
    each(Mistake { ..typo(), is_set_aside: true }, Mistake { ..dropped_box(), is_set_aside: false })
  expect broken_by(user_id, db => put_mistake(edit db, switched))
    == unless(user_id == "ann", owner_sets_aside)

  new = Mistake { ..dropped_box(), id: "n", reported: by(user_id) }
  expect broken_by(user_id, db => put_mistake(edit db, new)) == owner_sets_aside
}

test "a mistake counts again once it's relinked or made serious, but not once it's reworded" {
  (user_id, is_set_aside) = (each("ann", "bo"), each(true, false))
  relinked = each(
    Mistake { ..dropped_box(), is_set_aside, link: :gap, relinked_at: Moment.epoch() },
    Mistake { ..dropped_box(), is_set_aside, run_number: none },
  )
  expect broken_by(user_id, db => put_mistake(edit db, relinked))
    == unless(not is_set_aside, owner_sets_aside)

  allowed = each(
    Mistake { ..dropped_box(), is_set_aside: false, is_serious: true },
    Mistake { ..dropped_box(), description: "Crushed" },
  )
  expect broken_by(user_id, db => put_mistake(edit db, allowed)) is none
}

// ## The order of events

test "a run that ends takes the next place" {
  (place, is_completed) = (each(0..=3), each(true, false))
  ended = Run { ..open_run(), ending: Ending { is_completed, place, stamp: by("bo") } }
  expect broken_by("bo", db => put_run(edit db, ended))
    == unless(place == 2, "a run that ends takes the next place")
}

fn unless(is_allowed: Bool, rule: Str) -> Text? {
  if is_allowed { none } else { rule }
}

// One run has ended, and "early" was linked before it had.
test "a mistake records how many runs had ended when it was linked" {
  (rule, runs_before) = ("a mistake records how many runs had ended", each(0..=2))
  early = Mistake { ..early_gap(), runs_before }
  linked = each(
    Mistake { ..early, id: "n" },
    Mistake { ..early, link: :line(1), relinked_at: Moment.epoch() },
    Mistake { ..early, run_number: 2 },
  )
  expect broken_by("bo", db => put_mistake(edit db, linked)) == unless(runs_before == 1, rule)
  expect broken_by("bo", db => put_mistake(edit db, Mistake { ..early, description: "Smudge" }))
    == unless(runs_before == 0, rule)
}

test "a mistake records when its link was changed" {
  rule = "a mistake records when its link was changed"
  timed = Mistake { ..typo(), relinked_at: Moment.epoch() }
  expect broken_by("bo", db => put_mistake(edit db, Mistake { ..timed, link: :gap })) is none
  expect broken_by("bo", db => put_mistake(edit db, Mistake { ..typo(), link: :gap })) == rule
  expect broken_by("bo", db => put_mistake(edit db, Mistake { ..timed, id: each("m", "n") }))
    == rule
}

test "a line's quiet runs only restart from now, and do when it's brought back" {
  (rule, kept_after) = ("a line's quiet runs only restart from now", each(0..=2))
  expect broken_by("ann", db => put_line(edit db, Line { ..spelling, kept_after }))
    == unless(kept_after != 2, rule)
  expect broken_by("ann", db => {
    put_list(edit db, [1, 5])
    put_line(edit db, Line { ..spelling, id: 5, kept_after })
  })
    == match kept_after {
      0 => some("a line that's brought back restarts its quiet runs")
      1 => none
      else => some(rule)
    }
}

// A start tests the saved rows as if they had all been added to an empty State.
test "rows that were saved earlier have no gap in their places, and no link in the future" {
  (place, runs_before) = (each(0, 2, 3), each(-1..=3))
  before = State {}
  var saved = copy before
  put_run(edit saved, Run { ..open_run(), ending: completion(place) })
  put_run(edit saved, Run { ..open_run(), number: 2, ending: completion(1) })
  put_run(edit saved, new_run(3))
  put_mistake(edit saved, Mistake { ..typo(), runs_before })
  expect rules.places_count_from_one(before, saved) == (place == 2)
  expect rules.links_are_not_ahead(before, saved) == (0 <= runs_before <= 2)
}

// ## Room

const within_allowance = "nobody adds more than a day's allowance"

test "whatever is added comes out of the day's allowance" {
  (used, row) = (each(5, 6, 10_000, 10_001), each("checklist", "line", "run", "report", "request"))
  request = JoinRequest { email: "ann@example.com", at: Moment.epoch() }
  expect broken_by("ann", db => {
    put_allowance(edit db, "ann", used)
    match row {
      "checklist" => {
        db.teams.put("new", Team { owner: "ann" })
        db.checklists.put("new", Private("new", Checklist { ..orders, line_ids: [] }))
      }
      "line" => put_line(edit db, Line { ..spelling, id: 6 })
      "run" => put_run(edit db, Run { ..new_run(3), started: by("ann") })
      "report" => put_mistake(edit db, Mistake { ..typo(), id: "n", reported: by("ann") })
      else => db.requests.put(("other", "ann"), Private("other", request))
    }
  }) == unless(used == 6 or used == 10_000, within_allowance)
}

test "nobody wins back their allowance, or spends another's" {
  expect broken_by("ann", db => put_allowance(edit db, each("ann", "bo"), 4)) == within_allowance
}

// ## Filing

const filing = "a row matches its key"

test "a row belongs to the checklist in its key" {
  request = JoinRequest { email: "di@example.com", at: Moment.epoch() }
  expect broken_by("di", db => db.requests.put(("c", "di"), Private("other", request))) == filing
  expect broken_by("ann", db => db.lines.put(("c", 1), Private("other", spelling))) == filing
  expect broken_by("bo", db => db.mistakes.put(("c", "m"), Private("other", typo()))) == filing
  expect broken_by("di", db => {
    db.teams.put("new", Team { owner: "di" })
    db.checklists.put("new", Private("c", orders))
  }) == filing
}

test "a row has the id or the number that's in its key" {
  (renumbered, renamed) = (Run { ..open_run(), number: 2 }, Mistake { ..typo(), id: "x" })
  expect broken_by("ann", db => db.lines.put(("c", each(5, 6)), Private("c", spelling))) == filing
  expect broken_by("bo", db => db.runs.put(("c", 3), Private("c", new_run(2)))) == filing
  expect broken_by("bo", db => db.runs.put(("c", 1), Private("c", renumbered))) == filing
  expect broken_by("bo", db => db.mistakes.put(("c", each("m", "n")), Private("c", renamed)))
    == filing
}
