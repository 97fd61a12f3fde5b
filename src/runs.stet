// What the page is told about runs. running.stet changes them.
import server/backend { User }
import ./access { Member }
import ./account { name_of }
import ./mistakes { ShownMistake }
import ./reminders { Reminder, reminder_for }
import ./saved/checklist { Wording }
import ./saved/mistake { Mistake }
import ./saved/run { Mark, Run, RunLine, Stamp }
import ./state { State }

// A Stamp, with the person's name in place of their id.
pub data Signature { name: Text, at: Moment }

pub fn Signature.new(db: State, stamp: Stamp) -> Signature {
  Signature { name: name_of(db, stamp.by), at: stamp.at }
}

pub data ShownMark {
  line_id: Int,
  is_catch: Bool,
  is_serious: Bool,
  note: Text,
  signature: Signature,
}

pub fn ShownMark.new(db: State, line_id: Int, mark: Mark) -> ShownMark {
  ShownMark {
    line_id,
    is_catch: mark.is_catch,
    is_serious: mark.is_serious,
    note: mark.note,
    signature: Signature(db, mark.stamp),
  }
}

pub type Status = open | completed | called_off

pub data RunSummary {
  key number: Int,
  delivery: Text,
  status: Status,
  started: Signature,
  line_count: Int,
  marked: Int,
  catches: Int,
}

fn summarize(db: State, run: Run) -> RunSummary {
  RunSummary {
    number: run.number,
    delivery: run.delivery,
    status: status_of(run),
    started: Signature(db, run.started),
    line_count: run.lines.size,
    marked: run.marks.size,
    catches: run.catch_count(),
  }
}

pub fn status_of(run: Run) -> Status {
  ending = run.ending else return :open
  if ending.is_completed { :completed } else { :called_off }
}

export query under_way(user: User, db: State, id: Text) -> List<RunSummary> {
  access.member(db, user, id).open_runs(db).map(run => summarize(db, run))
}

pub data Check {
  key line_id: Int,
  wording: Wording,
  mark: ShownMark?,
  may_undo: Bool,
  has_mistake: Bool,  // in this delivery, and not set aside
  has_serious_mistake: Bool,
  reminder: Reminder?,
}

// `slipped` has the mistakes that name the line's run.
fn Check.new(db: State, me: Member, line: RunLine, mark: read Mark?, slipped: [Mistake]) -> Check {
  Check {
    line_id: line.id,
    wording: line.wording,
    mark: mark.map(it => ShownMark(db, line.id, it)),
    may_undo: mark is some(it) and me.may_undo(it),
    has_mistake: slipped.any(mistake => mistake.counts_against(line.id)),
    has_serious_mistake: slipped.any(
      mistake => mistake.link == :line(line.id) and mistake.is_serious
    ),
    reminder: reminder_for(db, me, line.id),
  }
}

pub data RunSheet {
  summary: RunSummary,
  checks: List<Check>,
  ended: Signature?,
  has_list_changed: Bool,
  mistakes: List<ShownMistake>,
}

export query sheet(user: User, db: State, id: Text, number: Int) -> RunSheet {
  // This carries what's proved of a reminder through to the reply.
  claim if succeeds {
    every check in result.checks {
      identical(check.reminder, reminder_for(db, access.member(db, user, id), check.line_id))
    }
  }

  me = access.member(db, user, id)
  run = me.run(db, number)
  slipped = me.mistakes_in_run(db, number)
  RunSheet {
    summary: summarize(db, run),
    checks: run.lines.map(line => Check(db, me, line, run.marks.get(line.id), slipped)),
    ended: run.ending.map(ending => Signature(db, ending.stamp)),
    has_list_changed: has_list_changed(db, me, run),
    mistakes: slipped.map(mistake => ShownMistake(db, me, mistake)),
  }
}

fn has_list_changed(db: State, me: Member, run: Run) -> Bool {
  run.lines.map(line => line.id) != me.checklist(db).line_ids
    or run.lines.any(line => line.wording != me.line(db, line.id).wording)
}
