// The owner's changes to a checklist's lines.
import calls { Edit, Seen }
import server/backend { Tx, User }
import ./access { Member }
import ./record { Record }
import ./review { ShownEssential }
import ./saved/checklist { Essential, Line, Reason, Wording }
import ./saved/run { Stamp }
import ./state { State }
import ./words

// Each way of putting a line on the list can retire another for it. `in_place_of` is that one's
// record, as the owner saw it. A swap is one change, so if either half is refused, neither is
// saved.
export mutation add(
  user: User,
  edit db: State,
  edit tx: Tx,
  id: Text,
  wording: Wording,
  in_place_of: Record? = none,
) -> Int {
  add_new(edit db, access.owner(db, user, id), wording, in_place_of, tx.now)
}

// Returns the new line's id.
pub fn add_new(
  edit db: State,
  me: Member,
  wording: Wording,
  in_place_of: Record?,
  now: Moment,
) -> Int {
  access.spend_allowance(edit db, me.id, now)
  line = Line { id: db.lines.count_under(me.checklist_id()) + 1, wording, since: now }
  if db.lines.has((me.checklist_id(), line.id)) { panic("a line's id is never given out twice") }
  check_not_repeated(db, me, line)
  put_on_list(edit db, me, line, in_place_of, now)
  line.id
}

export mutation reword(
  user: User,
  edit db: State,
  id: Text,
  line_id: Int,
  wording: Edit<Wording>,
) -> Wording {
  me = access.owner(db, user, id)
  var line = me.line(db, line_id)
  line.wording = wording.over(line.wording)
  check_not_repeated(db, me, line)
  me.save_line(edit db, line)
  line.wording
}

// Puts a line just before another, or else last.
export mutation move(user: User, edit db: State, id: Text, line_id: Int, before: Int?) {
  me = access.owner(db, user, id)
  var checklist = me.checklist(db)
  checklist.move(line_id, before)
  me.save_checklist(edit db, checklist)
}

export mutation retire(user: User, edit db: State, edit tx: Tx, id: Text, seen: Seen<Record>) {
  me = access.owner(db, user, id)
  var checklist = me.checklist(db)
  line = me.line(db, seen.value.id)
  checklist.remove(line.id)
  save_as_retired(edit db, me, line, seen, tx.now)
  me.save_checklist(edit db, checklist)
}

// All that happens to a line that has been taken off the list, alone or in a swap. The owner passes
// the record that they saw, so a line that has just caught something isn't retired on an old
// suggestion.
fn save_as_retired(edit db: State, me: Member, line: Line, seen: Seen<Record>, now: Moment) {
  if line.essential is not none {
    fail calls.invalid("“{line.wording.text}” is essential, so it can't be retired.")
  }

  check_is_as_seen(db, me, line, seen)
  me.save_line(edit db, Line { ..line, since: now })
}

// The next two have claims so that the proofs of `State.rules` can go by those. Without them, the
// search gets lost in the history.
fn check_is_as_seen(db: State, me: Member, line: Line, seen: Seen<Record>) {
  claim if succeeds { seen.value.wording == line.wording }

  seen.check_unchanged(
    current_record(db, me, line),
    message: "That line's record has changed since you saw it. Look again before you retire it.",
  )
}

fn current_record(db: State, me: Member, line: Line) -> Record {
  claim result.wording == line.wording

  Record(me.history(db), line, is_listed: true)
}

// Turns down a suggestion, by starting the line's count of quiet runs again.
export mutation keep(user: User, edit db: State, id: Text, line_id: Int) {
  me = access.owner(db, user, id)
  var line = me.line(db, line_id)
  me.checklist(db).check_has(line_id)
  line.kept_after = me.ended_run_count(db)
  me.save_line(edit db, line)
}

export mutation make_essential(
  user: User,
  edit db: State,
  edit tx: Tx,
  id: Text,
  line_id: Int,
  reason: Reason,
) {
  me = access.owner(db, user, id)
  var line = me.line(db, line_id)
  me.checklist(db).check_has(line_id)
  if line.essential is not none { fail calls.invalid("That line is already essential.") }
  line.essential = Essential { reason, stamp: Stamp { by: me.id, at: tx.now } }
  me.save_line(edit db, line)
}

// The owner passes the reason that they saw, so that a late call can't lift a newer one.
export mutation lift_essential(
  user: User,
  edit db: State,
  id: Text,
  line_id: Int,
  seen: Seen<ShownEssential>,
) {
  me = access.owner(db, user, id)
  var line = me.line(db, line_id)
  essential = line.essential.take() else return
  seen.check_unchanged(ShownEssential(db, essential))
  me.save_line(edit db, line)
}

export mutation restore(
  user: User,
  edit db: State,
  edit tx: Tx,
  id: Text,
  line_id: Int,
  in_place_of: Record? = none,
) {
  bring_back(edit db, access.owner(db, user, id), line_id, in_place_of, tx.now)
}

fn bring_back(edit db: State, me: Member, line_id: Int, in_place_of: Record?, now: Moment) {
  line = Line { ..me.line(db, line_id), since: now, kept_after: me.ended_run_count(db) }
  put_on_list(edit db, me, line, in_place_of, now)
}

fn put_on_list(edit db: State, me: Member, line: Line, in_place_of: Record?, now: Moment) {
  var checklist = me.checklist(db)
  spec listed = checklist.line_ids
  if in_place_of is some(seen) {
    outgoing = me.line(db, seen.id)
    checklist.swap(outgoing.id, line.id)
    save_as_retired(edit db, me, outgoing, Seen.of(seen), now)
  } else {
    checklist.add(line.id)
  }

  // The proof that a returning line restarts its quiet runs needs this.
  prove every other in checklist.line_ids { other == line.id or listed.has(other) }
  me.save_checklist(edit db, checklist)
  me.save_line(edit db, line)
}

// A second copy of a line would split its record in two.
fn check_not_repeated(db: State, me: Member, line: Line) {
  key = words.key_of(line.wording.text)
  lines = me.lines(db)
  twin = lines.first_where(other => other.id != line.id and words.key_of(other.wording.text) == key)
    else return
  message = if me.checklist(db).line_ids.has(twin.id) {
    "Another line already says that."
  } else {
    "A retired line says that. Bring it back instead, and it keeps its record."
  }

  fail calls.invalid(message, field: "text")
}
