// The table of all of a checklist's runs, a page at a time.
import calls
import fields
import text_search
import extra/data_table { Query, ServerPage }
import server/backend { User }
import ./access { Member }
import ./account { name_of }
import ./runs { Status, status_of }
import ./state { State }

pub data LoggedRun {
  number: Int,
  delivery: Text,
  status: Status,
  started_by: Text,
  started_at: Moment,
  catches: Int,
  mistakes: Int,
}

pub LoggedRun is fields.Fields

// The time to split a query grows with the square of its words. This is over twice what the longest
// delivery and name take.
const most_query_bytes = 2_000

export query list(user: User, db: State, id: Text, query: Query) -> ServerPage<LoggedRun> {
  me = access.member(db, user, id)
  if query.search.size + query.filter.size + query.sort.size > most_query_bytes {
    fail calls.invalid("That search is too long.")
  }

  (words, statuses) = (query.search_words(), query.filter_values("status"))
  var found = logged_runs(db, me)
  found.retain(run => statuses.is_empty() or statuses.has(run.status.name))
  found.retain(run => {
    label = text_search.fold("{run.delivery} {run.started_by}")
    words.all(word => label.contains(word))  // The words have been folded already.
  })

  order = query.order("-started_at")
  match order.field {
    "delivery" => found.sort_by(run => text_search.fold(run.delivery))
    "status" => found.sort_by(run => Int(run.status))
    "catches" => found.sort_by(run => run.catches)
    "mistakes" => found.sort_by(run => run.mistakes)
    else => found.sort_by(run => run.number)
  }

  if order.is_descending { found.reverse() }
  query.page_of(found)
}

fn logged_runs(db: State, me: Member) -> List<LoggedRun> {
  var mistakes_by_run = Map<Int, Int>()
  for mistake in me.mistakes(db) {
    if mistake.run_number is some(number) { mistakes_by_run.get_or_insert(number, 0) += 1 }
  }

  me.runs(db).map(run => LoggedRun {
    number: run.number,
    delivery: run.delivery,
    status: status_of(run),
    started_by: name_of(db, run.started.by),
    started_at: run.started.at,
    catches: run.catch_count(),
    mistakes: mistakes_by_run.get(run.number) else 0,
  })
}
