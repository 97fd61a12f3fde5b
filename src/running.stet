// Running the checklist: starting a run, marking its lines, and ending it. Any member can do these,
// and several can share one run.
import calls { Seen }
import server/backend { Tx, User }
import ./access { Member }
import ./account { name_of }
import ./rules { opened }
import ./runs { ShownMark }
import ./saved/run { CatchNote, Delivery, Ending, Mark, Run, RunLine, Stamp }
import ./state { State }
import ./words

export mutation start(
  user: User,
  edit db: State,
  edit tx: Tx,
  id: Text,
  delivery: Delivery,
) -> Int {
  me = access.member(db, user, id)
  check_not_under_way(db, me, delivery)
  lines = copy_lines(db, me)
  if lines.is_empty() { fail calls.invalid("The checklist has no lines to run.") }
  access.spend_allowance(edit db, me.id, tx.now, entries: lines.size)
  number = db.runs.count_under(id) + 1
  me.add_run(edit db, Run { number, delivery, started: stamp(tx), lines })
  number
}

fn copy_lines(db: State, me: Member) -> List<RunLine> {
  spec checklist_id = me.checklist_id()
  claim if succeeds {
    opened(checklist_id, db.checklists.row(checklist_id))?.line_ids == result.map(line => line.id)
  }

  claim if succeeds {
    every line in result {
      opened(checklist_id, db.lines.row((checklist_id, line.id)))?.wording == line.wording
    }
  }

  me.checklist(db).line_ids.map(id => RunLine { id, wording: me.line(db, id).wording })
}

// Two runs for one delivery would count it twice.
fn check_not_under_way(db: State, me: Member, delivery: Str) {
  key = words.key_of(delivery)
  for run in me.open_runs(db) {
    if words.key_of(run.delivery) != key { continue }
    fail calls.invalid(
      "{name_of(db, run.started.by)} has already started a run for that delivery.",
      field: "delivery",
    )
  }
}

export mutation mark_fine(
  user: User,
  edit db: State,
  edit tx: Tx,
  id: Text,
  number: Int,
  line_id: Int,
) {
  me = access.member(db, user, id)
  var run = me.run(db, number)
  run.mark(line_id, Mark { is_catch: false, stamp: stamp(tx) })
  me.save_run(edit db, number, run)
}

export mutation mark_caught(
  user: User,
  edit db: State,
  edit tx: Tx,
  id: Text,
  number: Int,
  line_id: Int,
  note: CatchNote,
  is_serious: Bool = false,
) {
  me = access.member(db, user, id)
  var run = me.run(db, number)
  run.mark(line_id, Mark { is_catch: true, note, stamp: stamp(tx), is_serious })
  me.save_run(edit db, number, run)
}

export mutation unmark(user: User, edit db: State, id: Text, number: Int, seen: Seen<ShownMark>) {
  (me, line_id) = (access.member(db, user, id), seen.value.line_id)
  var run = me.run(db, number)
  run.check_is_open()
  mark = copy run.marks.get(line_id) else return
  seen.check_unchanged(ShownMark(db, line_id, mark))
  if not me.may_undo(mark) {
    fail calls.forbidden("Only the person who recorded a catch, or the owner, can undo it.")
  }

  _ = run.marks.swap_remove(line_id)
  me.save_run(edit db, number, run)
}

// `caught` has the ids of the lines that the person saw had caught something, so that nobody signs
// off a delivery without seeing a problem that a teammate has just found.
export mutation complete(
  user: User,
  edit db: State,
  edit tx: Tx,
  id: Text,
  number: Int,
  caught: Seen<List<Int>>,
) {
  me = access.member(db, user, id)
  var run = me.run(db, number)
  run.end(Ending { is_completed: true, place: me.ended_run_count(db) + 1, stamp: stamp(tx) })
  caught.check_unchanged(
    run.lines.map(line => line.id).filter(line_id => run.has_catch(line_id)),
    message: "This run's catches have just changed. Look them over, and then complete it.",
  )
  me.save_run(edit db, number, run)
}

export mutation call_off(user: User, edit db: State, edit tx: Tx, id: Text, number: Int) {
  me = access.member(db, user, id)
  var run = me.run(db, number)
  run.end(Ending { is_completed: false, place: me.ended_run_count(db) + 1, stamp: stamp(tx) })
  me.save_run(edit db, number, run)
}

fn stamp(tx: Tx) -> Stamp { Stamp { by: tx.user_id, at: tx.now } }
