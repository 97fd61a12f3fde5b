// What it means for a history to be whole and in order. Only claims use this.
import ./history { History }
import ./rules { opened }
import ./saved/mistake { Mistake }
import ./saved/run { Run }
import ./state { State }

pub spec fn is_history_of(history: History, db: State, id: Str) -> Bool {
  are_saved_runs(history.ended, db, id, :ended)
    and are_in_ending_order(history.ended)
    and are_saved_runs(history.open, db, id, :open)
    and are_saved_mistakes(history.mistakes, db, id)
}

pub type Which = all | open | ended

spec fn is_among(run: Run, which: Which) -> Bool {
  which is :all or (run.ending is none) == (which is :open)
}

// Whether these are all such runs of the checklist, as they're saved, and each just once.
pub spec fn are_saved_runs(runs: [Run], db: State, id: Str, which: Which) -> Bool {
  (every run in runs {
    identical(saved_run(db, id, run.number), some(run)) and is_among(run, which)
  })
    and runs.all_distinct(run => run.number)
    and every number: Int {
      if saved_run(db, id, number) is some(saved) and is_among(saved, which) {
        any run in runs { run.number == number }
      }
    }
}

// The same for their keys, which is a step in proving that.
pub spec fn are_run_keys(keys: [(Text, Int)], db: State, id: Str, which: Which) -> Bool {
  (every key in keys {
    if saved_run(db, id, key.1) is some(run) { is_among(run, which) }
  })
    and keys.all_distinct(key => key.1)
    and every number: Int {
      if saved_run(db, id, number) is some(saved) and is_among(saved, which) {
        any key in keys { key.1 == number }
      }
    }
}

pub proof fn runs_add_up(all: [Run], open: [Run], ended: [Run], db: State, id: Str) {
  require are_saved_runs(all, db, id, :all)
  require are_saved_runs(open, db, id, :open), are_saved_runs(ended, db, id, :ended)
  claim all.size == open.size + ended.size

  pigeonhole(all, run => run.number, (open + ended).map(run => run.number))
  pigeonhole(open + ended, run => run.number, all.map(run => run.number))
}

pub spec fn are_in_ending_order(runs: [Run]) -> Bool {
  every i in 1..runs.size {
    (runs[i - 1].ending?.place else 0) <= (runs[i].ending?.place else 0)
  }
}

pub spec fn are_saved_mistakes(mistakes: [Mistake], db: State, id: Str) -> Bool {
  (every mistake in mistakes { identical(saved_mistake(db, id, mistake.id), some(mistake)) })
    and mistakes.all_distinct(mistake => mistake.id)
    and every mistake_id: Text {
      if saved_mistake(db, id, mistake_id) is not none {
        any mistake in mistakes { mistake.id == mistake_id }
      }
    }
}

pub spec fn saved_run(db: State, id: Str, number: Int) -> Run? {
  opened(id, db.runs.row((id, number)))
}

pub spec fn saved_mistake(db: State, id: Str, mistake_id: Str) -> Mistake? {
  opened(id, db.mistakes.row((id, mistake_id)))
}
