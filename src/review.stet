// How the lines are doing, for the screens on which a team reviews its checklist.
import server/backend { User }
import ./access
import ./mistakes { ShownMistake }
import ./record { Record, ranked }
import ./runs { Signature }
import ./saved/run { Run }
import ./state { State }

// Lines with as many catches share a rank.
pub data Ranked { rank: Int, record: Record }

pub data Review {
  listed: List<Record>,  // in the list's order
  ranking: List<Ranked>,
  retired: List<Record>,  // the latest to be retired first
  completed_runs: Int,
  catches: Int,
  mistakes: Int,
  recent_gaps: Int,
}

export query whole_list(user: User, db: State, id: Text) -> Review {
  me = access.member(db, user, id)
  (history, line_ids) = (me.history(db), me.checklist(db).line_ids)
  listed = line_ids.map(line_id => Record(history, me.line(db, line_id), is_listed: true))
  off_list = me.lines(db).filter(line => not line_ids.has(line.id)).sorted_by(line => line.since)
  retired = off_list.reversed().map(line => Record(history, line, is_listed: false))
  Review {
    ranking: ranked(listed).map(record => Ranked {
      rank: 1 + listed.count(other => other.catches > record.catches),
      record,
    }),
    completed_runs: history.ended.count(run => run.is_completed()),
    catches: listed.sum(record => record.catches) + retired.sum(record => record.catches),
    mistakes: history.mistakes.size,
    recent_gaps: history.mistakes.count(
      mistake => mistake.link is :gap and history.is_recent(mistake)
    ),
    listed,
    retired,
  }
}

pub data Catch { key run_number: Int, delivery: Text, note: Text, signature: Signature }

// Both lists have just the latest, newest first.
pub data LineStory { record: Record, catches: List<Catch>, mistakes: List<ShownMistake> }

export query one_line(user: User, db: State, id: Text, line_id: Int) -> LineStory {
  me = access.member(db, user, id)
  history = me.history(db)
  catches = catches_in(db, history.ended, line_id) + catches_in(db, history.open, line_id)
  LineStory {
    record: Record(history, me.line(db, line_id), me.checklist(db).line_ids.has(line_id)),
    catches: latest(catches),
    mistakes: latest(history.mistakes_of(line_id)).map(mistake => ShownMistake(db, me, mistake)),
  }
}

fn catches_in(db: State, among: [Run], line_id: Int) -> List<Catch> {
  among.filter_map(run => {
    mark = try run.marks.get(line_id)
    if not mark.is_catch { return none }
    some(Catch {
      run_number: run.number,
      delivery: run.delivery,
      note: mark.note,
      signature: Signature(db, mark.stamp),
    })
  })
}

const story_length = 20

fn latest<T: Copy + Owned>(oldest_first: [T]) -> List<T> {
  oldest_first[max(0, oldest_first.size - story_length)..].reversed()
}
