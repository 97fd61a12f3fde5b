// How the lines are doing, for the screens on which a team reviews its checklist.
import server/backend { User }
import ./access { Member }
import ./history { Catch, History }
import ./mistakes { ShownMistake }
import ./record { Record, ranked, suggestions }
import ./rules { opened }
import ./runs { Signature }
import ./saved/checklist { Essential }
import ./state { State }

// Lines with as many catches share a rank.
pub data Ranked { rank: Int, record: Record }

pub data Review {
  listed: List<Record>,  // in the list's order
  ranking: List<Ranked>,
  suggested: List<Record>,  // the weakest first
  retired: List<Record>,    // the latest to be retired first
  completed_runs: Int,
  catches: Int,
  mistakes: Int,
  recent_gaps: Int,
}

export query whole_list(user: User, db: State, id: Text) -> Review {
  // These carry what's proved of a history and of a Record through to the reply.
  claim if succeeds {
    are_listed_records(result.listed, db, id, access.member(db, user, id).history(db))
  }

  claim if succeeds { identical(result.ranking, ranking_of(result.listed)) }
  claim if succeeds { identical(result.suggested, suggestions(result.listed)) }
  claim if succeeds {
    every record in result.retired {
      not listed_ids(db, id).has(record.id) and record.verdict is not :could_retire
    }
  }

  // A mistake that's set aside still slipped through, but isn't a gap to look at.
  claim if succeeds {
    are_mistakes_counted(result, access.member(db, user, id).history(db))
  }

  me = access.member(db, user, id)
  (history, line_ids) = (me.history(db), me.checklist(db).line_ids)
  listed = listed_records(db, me, history)
  off_list = me.lines(db).filter(line => not line_ids.has(line.id)).sorted_by(line => line.since)
  retired = off_list.reversed().map(line => Record(history, line, is_listed: false))
  Review {
    ranking: ranking_of(listed),
    suggested: suggestions(listed),
    completed_runs: history.ended.count(run => run.is_completed()),
    catches: listed.sum(record => record.catches) + retired.sum(record => record.catches),
    mistakes: history.mistakes.size,
    recent_gaps: history.mistakes.count(
      mistake => mistake.link is :gap and not mistake.is_set_aside and history.is_recent(mistake)
    ),
    listed,
    retired,
  }
}

// A view can't switch a query off, so this is for one that has to be able to stop asking.
export query if_wanted(user: User, db: State, id: Text, is_wanted: Bool) -> Review? {
  _ = access.member(db, user, id)
  if is_wanted { whole_list(user, db, id) } else { none }
}

// Gives the lines that could be retired to make room for another, or none if there's room already.
export query swap_choices(user: User, db: State, id: Text) -> List<Record>? {
  claim if succeeds and result is some(choices) {
    any listed: List<Record> {
      are_listed_records(listed, db, id, access.member(db, user, id).history(db))
        and identical(choices, in_swap_order(listed))
    }
  }

  me = access.member(db, user, id)
  checklist = me.checklist(db)
  if checklist.line_ids.size < checklist.max_lines { return none }
  in_swap_order(listed_records(db, me, me.history(db)))
}

fn in_swap_order(listed: [Record]) -> List<Record> {
  // No line that isn't suggested is offered ahead of one that is.
  claim every i in 1..result.size {
    result[i - 1].verdict is :could_retire or result[i].verdict is not :could_retire
  }

  // An essential line is never suggested, so it's never offered. Every other line is.
  claim every record in result { record.verdict is :could_retire or not record.is_essential }
  claim every record in listed { record.is_essential or result.has(record) }

  suggestions(listed)
    + listed.filter(record => record.verdict is not :could_retire and not record.is_essential)
}

fn listed_records(db: State, me: Member, history: History) -> List<Record> {
  claim if succeeds { are_listed_records(result, db, me.checklist_id(), history) }

  line_ids = me.checklist(db).line_ids
  var records = List<Record>()
  for done, line_id in line_ids {
    invariant records.size == done
    invariant every i in 0..done {
      is_record_of(records[i], db, me.checklist_id(), line_ids[i], history)
    }

    records.push(Record(history, me.line(db, line_id), is_listed: true))
  }

  records
}

fn ranking_of(records: [Record]) -> List<Ranked> {
  claim identical(result.map(row => row.record), ranked(records))

  // More catches always mean a better rank, and as many mean the same one.
  claim every row in result {
    row.rank == 1 + records.count(other => other.catches > row.record.catches)
  }

  claim every first in result {
    every second in result {
      (first.rank < second.rank) == (first.record.catches > second.record.catches)
    }
  }

  ranked(records).map(record => Ranked {
    rank: 1 + records.count(other => other.catches > record.catches),
    record,
  })
}

spec fn are_mistakes_counted(review: Review, history: History) -> Bool {
  review.mistakes == history.mistakes.size
    and review.recent_gaps == history.mistakes.count(mistake => {
      mistake.link == :gap and not mistake.is_set_aside and history.completed_since(mistake) < 10
    })
}

pub spec fn listed_ids(db: State, id: Str) -> [Int] {
  opened(id, db.checklists.row(id))?.line_ids else []
}

spec fn is_record_of(record: Record, db: State, id: Str, line_id: Int, history: History) -> Bool {
  opened(id, db.lines.row((id, line_id))) is some(line)
    and record.id == line_id
    and identical(record, Record(history, line, listed_ids(db, id).has(line_id)))
}

spec fn are_listed_records(records: [Record], db: State, id: Str, history: History) -> Bool {
  line_ids = listed_ids(db, id)
  records.size == line_ids.size
    and every i in 0..records.size { is_record_of(records[i], db, id, line_ids[i], history) }
}

pub data ShownCatch {
  key run_number: Int,
  delivery: Text,
  note: Text,
  is_serious: Bool,
  signature: Signature,
}

fn ShownCatch.new(db: State, found: Catch) -> ShownCatch {
  ShownCatch {
    run_number: found.run_number,
    delivery: found.delivery,
    note: found.mark.note,
    is_serious: found.mark.is_serious,
    signature: Signature(db, found.mark.stamp),
  }
}

pub data ShownEssential { reason: Text, signature: Signature }

pub fn ShownEssential.new(db: State, essential: Essential) -> ShownEssential {
  ShownEssential { reason: essential.reason, signature: Signature(db, essential.stamp) }
}

// Both lists have just the latest, newest first.
pub data LineStory {
  record: Record,
  essential: ShownEssential?,
  catches: List<ShownCatch>,
  mistakes: List<ShownMistake>,
}

export query one_line(user: User, db: State, id: Text, line_id: Int) -> LineStory {
  claim if succeeds {
    is_record_of(result.record, db, id, line_id, access.member(db, user, id).history(db))
  }

  me = access.member(db, user, id)
  (line, history) = (me.line(db, line_id), me.history(db))
  LineStory {
    record: Record(history, line, me.checklist(db).line_ids.has(line_id)),
    essential: line.essential.map(essential => ShownEssential(db, essential)),
    catches: latest(history.catches_of(line_id)).map(found => ShownCatch(db, found)),
    mistakes: latest(history.mistakes_of(line_id)).map(mistake => ShownMistake(db, me, mistake)),
  }
}

const story_length = 20

fn latest<T: Copy>(oldest_first: [T]) -> List<T> {
  oldest_first[max(0, oldest_first.size - story_length)..].reversed()
}
