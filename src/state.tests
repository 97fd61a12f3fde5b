// These tests break each rule in `State.rules` on purpose. The mutations never do, so nothing else
// would notice if a rule were weakened or removed.
import ./saved/checklist { Wording }

// Ann owns the checklist "c", and Bo and Cy are on its team.
fn sample() -> State {
  var db = State {}
  db.teams.put("c", Team { owner: "ann", members: ["bo", "cy"] })
  put_checklist(edit db, orders)
  db.lines.put(("c", 1), Private("c", spelling))
  db
}

const orders = Checklist { name: "Orders", max_lines: 3, line_ids: [1] }
const spelling = Line { id: 1, wording: Wording { text: "Spelling" }, since: Moment.epoch() }

fn put_checklist(edit db: State, checklist: Checklist) {
  db.checklists.put("c", Private("c", checklist))
}

// Returns the name of the rule that stops `user_id` from making this edit, if any does.
fn broken_by(user_id: Str, role: Int = 0, make_edit: fn(edit State)) -> Text? {
  before = sample()
  var after = copy before, tx = saved_state.fake_tx(user_id, Moment.epoch(), role)
  make_edit(edit after)
  saved_state.run_rules(before, after, edit tx)
  tx.broken_rule.map(rule => "{rule.text()}")
}

test "only staff can set someone else's name" {
  expect broken_by("ann", db => db.names.put("ann", "Ann")) is none
  expect broken_by("bo", db => db.names.put("ann", "Ann"))
    == "only staff can set someone else's name"
  expect broken_by("bo", Role.staff.rank(), db => db.names.put("ann", "Ann")) is none
}

test "only the owner changes a team" {
  rule = "only the owner changes a team"
  with_di = Team { owner: "ann", members: ["bo", "cy", "di"] }
  expect broken_by("ann", db => db.teams.put("c", with_di)) is none
  expect broken_by(each("bo", "di"), db => db.teams.put("c", with_di)) == rule
  expect broken_by("bo", db => db.teams.put("c", Team { owner: "bo", members: ["cy"] })) == rule
  expect broken_by("di", db => db.teams.put("new", Team { owner: "di" })) is none
  expect broken_by("di", db => db.teams.put("new", Team { owner: "ann" })) == rule
}

test "a member can leave, but can't take anyone with them" {
  expect broken_by("bo", db => db.teams.put("c", Team { owner: "ann", members: ["cy"] })) is none
  expect broken_by("bo", db => db.teams.put("c", Team { owner: "ann" }))
    == "only the owner changes a team"
}

test "people make their own requests" {
  request = Private("c", JoinRequest { email: "di@example.com", at: Moment.epoch() })
  expect broken_by("di", db => db.requests.put(("c", "di"), request)) is none
  expect broken_by("ann", db => db.requests.put(("c", "di"), request))
    == "people make their own requests"
}

test "only the owner changes a checklist" {
  rule = "only the owner changes a checklist"
  renamed = Checklist { ..orders, name: "Rush orders" }
  expect broken_by("ann", db => put_checklist(edit db, renamed)) is none
  expect broken_by(each("bo", "di"), db => put_checklist(edit db, renamed)) == rule

  reworded = Private("c", Line { ..spelling, wording: Wording { text: "Names" } })
  expect broken_by("ann", db => db.lines.put(("c", 1), reworded)) is none
  expect broken_by("bo", db => db.lines.put(("c", 1), reworded)) == rule
}

test "a maximum length is fixed" {
  rule = "a maximum length is fixed"
  expect broken_by("ann", db => put_checklist(edit db, Checklist { ..orders, max_lines: 4 }))
    == rule
  expect broken_by("ann", db => db.checklists.remove("c")) == rule
}

test "a checklist never outgrows its maximum" {
  expect broken_by("ann", db => put_checklist(edit db, Checklist { ..orders, line_ids: [1, 2, 3] }))
    is none
  expect broken_by("ann", db => put_checklist(edit db, Checklist {
    ..orders,
    line_ids: [1, 2, 3, 4],
  })) == "a checklist never outgrows its maximum"
}

test "no line is deleted" {
  expect broken_by("ann", db => db.lines.remove(("c", 1))) == "no line is deleted"
}
