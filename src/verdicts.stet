// Which label a line's history earns it.
import ./history { History, is_held_against }
import ./outcomes { Result, has_miss_for, last_ten, shows_each_miss }
import ./saved/checklist { Line }

// The server's replies spell these names, and site/src/record_parts.stet has their labels. Note
// that `needed` is labeled "Recent mistake". The label "Needed again" is `wanted_back`'s.
pub type Verdict =
  | ticked_but_missed  // A recent mistake got past it.
  | essential
  | could_retire
  | catching  // It has caught something in its last ten runs.
  | needed    // A recent mistake is linked to it, though it isn't known to have been ticked.
  | watching  // It's too early to say.
  | retired
  | wanted_back(Evidence)

// What has recently spoken for a line, since it was retired.
pub type Evidence = a_catch | a_mistake | both

// The caller passes the line's results, since finding them again would read every run.
pub fn verdict_of(history: History, line: Line, is_listed: Bool, results: [Result]) -> Verdict {
  proved require shows_each_miss(results, history.every_run(), line.id, history.mistakes)

  // The lines that are labeled as ones to retire are just those on the list that pass the rule.
  claim (result is :could_retire) == (is_listed and history.suggests_retiring(line))

  // A line is pointed out just when a recent mistake counts against it, in a run where it was
  // ticked.
  claim (result is :ticked_but_missed) == (is_listed and history.was_missed_lately(line.id))

  // An essential line is labeled as one, unless it's being pointed out for that.
  claim (result is :essential)
    == (is_listed and line.essential is not none and result is not :ticked_but_missed)

  // A line that was dropped too soon doesn't go unnoticed, and the owner is given the right reason.
  spec for_catch = not is_listed and history.was_caught_lately(line.id, line.since)
  spec for_mistake = not is_listed and any mistake in history.mistakes {
    is_held_against(mistake, line.id)
      and history.completed_since(mistake) < 10
      and (mistake.relinked_at else mistake.reported.at) >= line.since
  }

  claim (result is :wanted_back(_)) == (for_catch or for_mistake)
  claim (result is :wanted_back(:a_catch | :both)) == for_catch
  claim (result is :wanted_back(:a_mistake | :both)) == for_mistake

  recent = history.mistakes.filter(it => it.counts_against(line.id) and history.is_recent(it))
  if not is_listed {
    return retired_verdict(
      has_caught: history.has_caught_lately(line.id, line.since),
      has_mistake: recent.any(mistake => mistake.linked_at() >= line.since),
    )
  }

  listed_verdict(
    has_missed: recent.any(mistake => has_miss_for(results, mistake)),
    is_essential: line.essential is not none,
    is_quiet: history.suggests_retiring(line),
    has_caught: last_ten(results).any(it => it.outcome is :caught),
    has_mistake: not recent.is_empty(),
  )
}

table listed_verdict(
  has_missed: Bool,
  is_essential: Bool,
  is_quiet: Bool,
  has_caught: Bool,
  has_mistake: Bool,
) -> Verdict {
  true | _    | _    | _    | _    => :ticked_but_missed
  _    | true | _    | _    | _    => :essential
  _    | _    | true | _    | _    => :could_retire
  _    | _    | _    | true | _    => :catching
  _    | _    | _    | _    | true => :needed
  _    | _    | _    | _    | _    => :watching
}

table retired_verdict(has_caught: Bool, has_mistake: Bool) -> Verdict {
  true  | true  => :wanted_back(:both)
  true  | false => :wanted_back(:a_catch)
  false | true  => :wanted_back(:a_mistake)
  false | false => :retired
}
