// What each rule in state.stet means. Each compares the State before a change with the one after.
import time
import server/members { Members }
import server/private_rows { Private }
import ./saved/allowance { entries_per_day, used_on }
import ./saved/checklist { are_distinct }
import ./state { State }

// ## Teams

// Anyone can start a team of their own. A member can leave one, or take it over for themselves
// while its owner's account is disabled.
pub fn owner_changes_team(before: State, after: State, user_id: Str, accounts: Members) -> Bool {
  after.teams.all_changes(before.teams, (_, old_team, new_team) => {
    team = new_team else return false
    previous = old_team else return team.owner == user_id and team.members.is_empty()
    is_takeover =
      team == previous.led_by(user_id) and accounts.get(previous.owner)?.disabled == true
    previous.owner == user_id or team == previous.without(user_id) or is_takeover
  })
}

// This also keeps a checklist from being handed to a stranger, or taken over by one.
pub fn newcomers_have_asked(before: State, after: State) -> Bool {
  after.teams.all_changes(before.teams, (id, old_team, new_team) => {
    (some(previous), some(team)) = (old_team, new_team) else return true
    previous.includes(team.owner)
      and team.members.all(person => previous.includes(person) or before.requests.has((id, person)))
  })
}

// A checklist that went to a closed account would have nobody to look after it.
pub fn new_owners_can_sign_in(before: State, after: State, accounts: Members) -> Bool {
  after.teams.all_changes(before.teams, (_, old_team, new_team) => {
    (some(previous), some(team)) = (old_team, new_team) else return true
    team.owner == previous.owner or accounts.get(team.owner)?.disabled == false
  })
}

// All that an owner can do to someone's request is remove it, by answering.
pub fn requests_are_own(before: State, after: State, user_id: Str) -> Bool {
  after.requests.all_changes(before.requests, (key, _, new_row) => {
    (id, person) = key
    person == user_id or (new_row is none and is_owner(before, id, user_id))
  })
}

// ## Checklists

pub fn owner_changes_checklist(before: State, after: State, user_id: Str) -> Bool {
  after.checklists.all_changes(before.checklists, (id, _, _) => is_owner(after, id, user_id))
    and after.lines.all_changes(before.lines, (key, _, _) => is_owner(after, key.0, user_id))
}

pub fn maximum_is_fixed(before: State, after: State) -> Bool {
  after.checklists.all_changes(before.checklists, (id, old_row, new_row) => {
    previous = opened(id, old_row) else return true
    opened(id, new_row)?.max_lines == previous.max_lines
  })
}

// A list starts from nothing and its maximum is fixed, so it's enough to test each time it grows.
pub fn stays_within_maximum(before: State, after: State) -> Bool {
  after.checklists.all_changes(before.checklists, (id, old_row, new_row) => {
    checklist = opened(id, new_row) else return true
    has_grown = checklist.line_ids.size > (opened(id, old_row)?.line_ids.size else 0)
    not has_grown or checklist.line_ids.size <= checklist.max_lines
  })
}

// A list starts from nothing, so it's enough that no change brings in a repeat.
pub fn lists_have_no_repeats(before: State, after: State) -> Bool {
  after.checklists.all_changes(before.checklists, (id, old_row, new_row) => {
    listed = opened(id, new_row)?.line_ids else return true
    previous = opened(id, old_row)?.line_ids else []
    are_distinct(listed) or not are_distinct(previous)
  })
}

pub fn listed_lines_are_real(before: State, after: State) -> Bool {
  after.checklists.all_changes(before.checklists, (id, old_row, new_row) => {
    listed = opened(id, new_row)?.line_ids else return true
    previous = opened(id, old_row)?.line_ids else []
    listed.all(line_id => previous.has(line_id) or after.lines.has((id, line_id)))
  })
}

pub fn lines_are_kept(before: State, after: State) -> Bool {
  after.lines.all_changes(before.lines, (_, _, new_row) => new_row is not none)
}

// Together, the next two keep every essential line on the list.
pub fn only_listed_lines_become_essential(before: State, after: State) -> Bool {
  after.lines.all_changes(before.lines, (key, old_row, new_row) => {
    (id, line_id) = key
    is_new = opened(id, old_row)?.essential is none and opened(id, new_row)?.essential is not none
    not is_new or opened(id, after.checklists.get(id))?.line_ids.has(line_id) == true
  })
}

pub fn essential_lines_stay_listed(before: State, after: State) -> Bool {
  after.checklists.all_changes(before.checklists, (id, old_row, new_row) => {
    previous = opened(id, old_row)?.line_ids else return true
    listed = opened(id, new_row)?.line_ids else []
    previous.all(line_id => {
      listed.has(line_id) or opened(id, before.lines.get((id, line_id)))?.essential is none
    })
  })
}

pub fn reasons_are_signed(before: State, after: State, user_id: Str) -> Bool {
  after.lines.all_changes(before.lines, (key, old_row, new_row) => {
    essential = opened(key.0, new_row)?.essential else return true
    essential.stamp.by == user_id or opened(key.0, old_row)?.essential == essential
  })
}

// ## Runs

pub fn team_keeps_records(before: State, after: State, user_id: Str) -> Bool {
  after.runs.all_changes(before.runs, (key, _, _) => is_on_team(before, key.0, user_id))
    and after.mistakes.all_changes(
      before.mistakes,
      (key, _, _) => is_on_team(before, key.0, user_id),
    )
}

pub fn runs_start_with_list(before: State, after: State) -> Bool {
  after.runs.all_changes(before.runs, (key, old_row, new_row) => {
    if old_row is not none { return true }
    id = key.0
    run = opened(id, new_row) else return false
    checklist = opened(id, before.checklists.get(id)) else return false
    run.lines.map(line => line.id) == checklist.line_ids
      and run.lines.all(
        line => opened(id, before.lines.get((id, line.id)))?.wording == line.wording
      )
  })
}

// This also stops a run from being deleted.
pub fn runs_keep_lines(before: State, after: State) -> Bool {
  after.runs.all_changes(before.runs, (key, old_row, new_row) => {
    previous = opened(key.0, old_row) else return true
    opened(key.0, new_row) is some(run) and run.lines == previous.lines
  })
}

pub fn completed_runs_are_marked(before: State, after: State) -> Bool {
  after.runs.all_changes(before.runs, (key, _, new_row) => {
    run = opened(key.0, new_row) else return true
    not run.is_completed() or run.lines.all(line => run.marks.has(line.id))
  })
}

pub fn ended_runs_are_fixed(before: State, after: State) -> Bool {
  after.runs.all_changes(before.runs, (key, old_row, _) => opened(key.0, old_row)?.ending is none)
}

// Whoever starts or ends a run does so in their own name. Who started it, when, and for which
// delivery are never rewritten.
pub fn runs_are_signed(before: State, after: State, user_id: Str) -> Bool {
  after.runs.all_changes(before.runs, (key, old_row, new_row) => {
    run = opened(key.0, new_row) else return true
    if run.ending is some(ending) and ending.stamp.by != user_id { return false }
    previous = opened(key.0, old_row) else return run.started.by == user_id
    run.started == previous.started and run.delivery == previous.delivery
  })
}

// A run keeps its lines, so a mark only has to be tested when it's made.
pub fn marks_are_on_run_lines(before: State, after: State) -> Bool {
  after.runs.all_changes(before.runs, (key, old_row, new_row) => {
    run = opened(key.0, new_row) else return true
    previous = opened(key.0, old_row)
    run.marks.all((line_id, _) => previous?.marks.has(line_id) == true or run.has_line(line_id))
  })
}

pub fn marks_are_signed(before: State, after: State, user_id: Str) -> Bool {
  after.runs.all_changes(before.runs, (key, old_row, new_row) => {
    run = opened(key.0, new_row) else return true
    previous = opened(key.0, old_row) else return run.marks.size == 0
    run.marks.all(
      (line_id, mark) => mark.stamp.by == user_id or previous.marks.get(line_id) == mark
    )
  })
}

pub fn catches_are_safe(before: State, after: State, user_id: Str) -> Bool {
  after.runs.all_changes(before.runs, (key, old_row, new_row) => {
    previous = opened(key.0, old_row) else return true
    run = opened(key.0, new_row) else return false
    is_owner(before, key.0, user_id) or previous.marks.all((line_id, mark) => {
      not mark.is_catch or mark.stamp.by == user_id or run.marks.get(line_id) == mark
    })
  })
}

// ## Mistakes

// A report is made in its reporter's name, and stays in it.
pub fn reports_are_own(before: State, after: State, user_id: Str) -> Bool {
  after.mistakes.all_changes(before.mistakes, (key, old_row, new_row) => {
    mistake = opened(key.0, new_row)
    previous = opened(key.0, old_row) else return mistake?.reported.by == user_id
    (previous.reported.by == user_id or is_owner(before, key.0, user_id))
      and (mistake is none or mistake?.reported == previous.reported)
  })
}

// Lines and completed runs last forever, so a link only has to be tested when it's made.
pub fn links_are_real(before: State, after: State) -> Bool {
  after.mistakes.all_changes(before.mistakes, (key, old_row, new_row) => {
    (id, previous) = (key.0, opened(key.0, old_row))
    mistake = opened(id, new_row) else return true
    if mistake.link is :line(line_id) and previous?.link != mistake.link {
      if not after.lines.has((id, line_id)) { return false }
    }

    number = mistake.run_number else return true
    previous?.run_number == number
      or (opened(id, after.runs.get((id, number))) is some(run) and run.is_completed())
  })
}

// A mistake stays set aside until the owner says otherwise, or it becomes serious or is relinked.
// Its type says that a serious one is never set aside.
pub fn owner_sets_mistakes_aside(before: State, after: State, user_id: Str) -> Bool {
  after.mistakes.all_changes(before.mistakes, (key, old_row, new_row) => {
    mistake = opened(key.0, new_row) else return true
    previous = opened(key.0, old_row) else return not mistake.is_set_aside
    is_relinked = mistake.link != previous.link or mistake.run_number != previous.run_number
    if mistake.is_serious or is_relinked { return not mistake.is_set_aside }
    mistake.is_set_aside == previous.is_set_aside or is_owner(before, key.0, user_id)
  })
}

// ## The order of events

pub fn runs_end_in_turn(before: State, after: State) -> Bool {
  after.runs.all_changes(before.runs, (key, _, new_row) => {
    ending = opened(key.0, new_row)?.ending else return true
    ending.place == before.ended_run_count(key.0) + 1
  })
}

// Linking a mistake to another line or run is news, and mending its words isn't.
pub fn links_are_dated(before: State, after: State) -> Bool {
  after.mistakes.all_changes(before.mistakes, (key, old_row, new_row) => {
    mistake = opened(key.0, new_row) else return true
    if opened(key.0, old_row) is some(previous)
        and previous.link == mistake.link
        and previous.run_number == mistake.run_number {
      return mistake.runs_before == previous.runs_before
    }

    mistake.runs_before == before.ended_run_count(key.0)
  })
}

pub fn relinks_are_timed(before: State, after: State, now: Moment) -> Bool {
  after.mistakes.all_changes(before.mistakes, (key, old_row, new_row) => {
    mistake = opened(key.0, new_row) else return true
    previous = opened(key.0, old_row) else return mistake.relinked_at is none
    mistake.relinked_at
      == if mistake.link == previous.link { previous.relinked_at } else { some(now) }
  })
}

pub fn restarts_are_dated(before: State, after: State) -> Bool {
  after.lines.all_changes(before.lines, (key, old_row, new_row) => {
    line = opened(key.0, new_row) else return true
    line.kept_after == (opened(key.0, old_row)?.kept_after else 0)
      or line.kept_after == before.ended_run_count(key.0)
  })
}

pub fn returning_lines_restart(before: State, after: State) -> Bool {
  after.checklists.all_changes(before.checklists, (id, old_row, new_row) => {
    listed = opened(id, new_row)?.line_ids else return true
    previous = opened(id, old_row)?.line_ids else []
    listed.all(line_id => {
      is_back = not previous.has(line_id) and before.lines.has((id, line_id))
      not is_back
        or opened(id, after.lines.get((id, line_id)))?.kept_after == before.ended_run_count(id)
    })
  })
}

// The next two test what those rules add up to, so they suit rows of any age. The index `ended`
// lets no two runs share a place, so places that are all in range have no gaps.
pub fn places_count_from_one(before: State, after: State) -> Bool {
  after.runs.all_changes(before.runs, (key, _, new_row) => {
    place = opened(key.0, new_row)?.ending?.place else return true
    1 <= place <= after.ended_run_count(key.0)
  })
}

pub fn links_are_not_ahead(before: State, after: State) -> Bool {
  after.mistakes.all_changes(before.mistakes, (key, _, new_row) => {
    mistake = opened(key.0, new_row) else return true
    0 <= mistake.runs_before <= after.ended_run_count(key.0)
  })
}

// ## Room

pub fn additions_are_allowed(before: State, after: State, user_id: Str, now: Moment) -> Bool {
  added = (small_rows(after) - small_rows(before))
    + after.runs.total_change(before.runs, row => opened(row.owner, row)?.lines.size else 0)
  used_before = used_on(before.allowances.get(user_id), time.date(now))
  used = used_on(after.allowances.get(user_id), time.date(now))
  used_before + max(0, added) <= used <= entries_per_day
    and after.allowances.all_changes(before.allowances, (person, _, _) => person == user_id)
}

fn small_rows(db: State) -> Int {
  db.checklists.size() + db.lines.size() + db.mistakes.size() + db.requests.size()
}

// ## Filing

// The rules above pass over a row that they can't open, and so would a team's history. So each row
// has to belong to the checklist in its key, and have the id or the number that's there.
pub fn rows_match_keys(before: State, after: State) -> Bool {
  after.checklists.all_changes(before.checklists, (id, _, row) => row is none or row?.owner == id)
    and after.requests.all_changes(
      before.requests,
      (key, _, row) => row is none or row?.owner == key.0,
    )
    and after.lines.all_changes(
      before.lines,
      (key, _, row) => row is none or opened(key.0, row)?.id == key.1,
    )
    and after.runs.all_changes(before.runs, (key, old_row, row) => {
      row is none or opened(key.0, row)?.number == (opened(key.0, old_row)?.number else key.1)
    })
    and after.mistakes.all_changes(before.mistakes, (key, old_row, row) => {
      row is none or opened(key.0, row)?.id == (opened(key.0, old_row)?.id else key.1)
    })
}

// ## Helpers

fn is_on_team(db: State, checklist_id: Str, user_id: Str) -> Bool {
  db.teams.get(checklist_id) is some(team) and team.includes(user_id)
}

fn is_owner(db: State, checklist_id: Str, user_id: Str) -> Bool {
  db.teams.get(checklist_id) is some(team) and team.owner == user_id
}

pub fn opened<T: Copy + Owned>(checklist_id: Str, row: Private<T>?) -> T? {
  stored = try row
  copy try stored.read(private_rows.read_as(checklist_id))
}
