// Proves that asking about a checklist tells an outsider nothing, not even whether it exists.
// Nothing calls this code.
import calls { CallError }
import extra/data_table { Query }
import server/backend { User }
import server/members { Members }
import ./checklists
import ./mistakes
import ./review
import ./run_log
import ./runs
import ./state { State }
import ./teams

// Each query that takes a checklist's id, with its other arguments. Add a case for each new one.
// `teams.invitation` isn't here, since it's meant for whoever has the link.
pub type Question =
  | summary
  | listed_lines
  | roster
  | may_take_over
  | runs_under_way
  | run_sheet(number: Int)
  | run_log(query: Query)
  | mistakes(only_gaps: Bool, page: Int)
  | line_choices
  | run_choices(search: Text)
  | whole_list
  | review_if_wanted(is_wanted: Bool)
  | swap_choices
  | one_line(line_id: Int)

fn ask(user: User, db: State, accounts: Members, id: Text, question: Question) {
  match question {
    :summary => _ = checklists.summary(user, db, id)
    :listed_lines => _ = checklists.listed_lines(user, db, id)
    :roster => _ = teams.roster(user, db, id)
    :may_take_over => _ = teams.is_offered_takeover(user, db, accounts, id)
    :runs_under_way => _ = runs.under_way(user, db, id)
    :run_sheet(number) => _ = runs.sheet(user, db, id, number)
    :run_log(query) => _ = run_log.list(user, db, id, query)
    :mistakes(only_gaps, page) => _ = mistakes.list(user, db, id, only_gaps, page)
    :line_choices => _ = mistakes.line_choices(user, db, id)
    :run_choices(search) => _ = mistakes.run_choices(user, db, id, search)
    :whole_list => _ = review.whole_list(user, db, id)
    :review_if_wanted(is_wanted) => _ = review.if_wanted(user, db, id, is_wanted)
    :swap_choices => _ = review.swap_choices(user, db, id)
    :one_line(line_id) => _ = review.one_line(user, db, id, line_id)
  }
}

// Whatever is saved, and whatever their role, an outsider always gets the very same refusal.
pub fn outsider_learns_nothing(
  user: User,
  db: State,
  accounts: Members,
  id: Text,
  question: Question,
) -> ProofOnly<Bool> fails nothing {
  claim result

  // This doesn't call `includes`, or a slip there would change the claim along with the code.
  if db.teams.get(id) is some(team) and (team.owner == user.id or team.members.has(user.id)) {
    return proof_only(true)
  }

  usual = calls.not_found("That checklist doesn't exist, or you aren't on its team.")
  ask(user, db, accounts, id, question) catch failure {
    return proof_only(failure is CallError(refusal) and identical(refusal, usual))
  }

  proof_only(false)
}
