// What the page is told about runs. running.stet changes them.
import server/backend { User }
import ./access { Member }
import ./account { name_of }
import ./mistakes { ShownMistake }
import ./saved/checklist { Wording }
import ./saved/run { Mark, Run, Stamp }
import ./state { State }

// A Stamp, with the person's name in place of their id.
pub data Signature { name: Text, at: Moment }

pub fn Signature.new(db: State, stamp: Stamp) -> Signature {
  Signature { name: name_of(db, stamp.by), at: stamp.at }
}

pub data ShownMark {
  line_id: Int,
  is_catch: Bool,
  is_serious: Bool,
  note: Text,
  signature: Signature,
}

pub fn ShownMark.new(db: State, line_id: Int, mark: Mark) -> ShownMark {
  ShownMark {
    line_id,
    is_catch: mark.is_catch,
    is_serious: mark.is_serious,
    note: mark.note,
    signature: Signature(db, mark.stamp),
  }
}

pub type Status = open | completed | called_off

pub data RunSummary {
  key number: Int,
  delivery: Text,
  status: Status,
  started: Signature,
  line_count: Int,
  marked: Int,
  catches: Int,
}

fn summarize(db: State, run: Run) -> RunSummary {
  RunSummary {
    number: run.number,
    delivery: run.delivery,
    status: status_of(run),
    started: Signature(db, run.started),
    line_count: run.lines.size,
    marked: run.marks.size,
    catches: run.catch_count(),
  }
}

pub fn status_of(run: Run) -> Status {
  ending = run.ending else return :open
  if ending.is_completed { :completed } else { :called_off }
}

export query under_way(user: User, db: State, id: Text) -> List<RunSummary> {
  access.member(db, user, id).open_runs(db).map(run => summarize(db, run))
}

pub data Reminder { description: Text, is_serious: Bool }

pub data Check {
  key line_id: Int,
  wording: Wording,
  mark: ShownMark?,
  may_undo: Bool,
  has_mistake: Bool,  // in this delivery, and not set aside
  has_serious_mistake: Bool,
  reminder: Reminder?,  // the latest recent mistake to get past this line, with serious ones first
}

pub data RunSheet {
  summary: RunSummary,
  checks: List<Check>,
  ended: Signature?,
  has_list_changed: Bool,
  mistakes: List<ShownMistake>,
}

export query sheet(user: User, db: State, id: Text, number: Int) -> RunSheet {
  // Each reminder is of a mistake that's linked to its line, and isn't set aside.
  claim if succeeds {
    every check in result.checks {
      if check.reminder is some(reminder) {
        access.member(db, user, id).mistake_to_recall(db, check.line_id) is some(mistake)
          and mistake.link == :line(check.line_id)
          and not mistake.is_set_aside
          and mistake.description == reminder.description
      }
    }
  }

  // A line has a reminder just when it has a recent mistake, and it's serious if any of them is.
  claim if succeeds {
    every check in result.checks {
      reader = access.member(db, user, id)
      (check.reminder is not none)
          == reader.has_recent_mistake(db, check.line_id, only_serious: false)
        and (check.reminder?.is_serious == true)
          == reader.has_recent_mistake(db, check.line_id, only_serious: true)
    }
  }

  me = access.member(db, user, id)
  run = me.run(db, number)
  own = me.mistakes_in_run(db, number)
  RunSheet {
    summary: summarize(db, run),
    checks: run.lines.map(line => Check {
      line_id: line.id,
      wording: line.wording,
      mark: run.marks.get(line.id).map(mark => ShownMark(db, line.id, mark)),
      may_undo: run.marks.get(line.id) is some(mark) and me.may_undo(mark),
      has_mistake: own.any(mistake => mistake.counts_against(line.id)),
      has_serious_mistake: own.any(
        mistake => mistake.link == :line(line.id) and mistake.is_serious
      ),
      reminder: me.mistake_to_recall(db, line.id).map(mistake => Reminder {
        description: mistake.description,
        is_serious: mistake.is_serious,
      }),
    }),
    ended: run.ending.map(ending => Signature(db, ending.stamp)),
    has_list_changed: has_list_changed(db, me, run),
    mistakes: own.map(mistake => ShownMistake(db, me, mistake)),
  }
}

fn has_list_changed(db: State, me: Member, run: Run) -> Bool {
  run.lines.map(line => line.id) != me.checklist(db).line_ids
    or run.lines.any(line => line.wording != me.line(db, line.id).wording)
}
