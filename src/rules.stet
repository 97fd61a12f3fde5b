// What each rule in state.stet means. Each compares the State before a change with the one after.
import server/private_rows { Private }
import ./state { State }

// Anyone can start a team of their own, and a member can leave one.
pub fn owner_changes_team(before: State, after: State, user_id: Str) -> Bool {
  after.teams.all_changes(before.teams, (_, old_team, new_team) => {
    team = new_team else return false
    previous = old_team else return team.owner == user_id and team.members.is_empty()
    previous.owner == user_id or team == previous.without(user_id)
  })
}

// All that an owner can do to someone's request is remove it, by answering.
pub fn requests_are_own(before: State, after: State, user_id: Str) -> Bool {
  after.requests.all_changes(before.requests, (key, _, new_row) => {
    (id, person) = key
    person == user_id or (new_row is none and is_owner(before, id, user_id))
  })
}

pub fn owner_changes_checklist(before: State, after: State, user_id: Str) -> Bool {
  after.checklists.all_changes(before.checklists, (id, _, _) => is_owner(after, id, user_id))
    and after.lines.all_changes(before.lines, (key, _, _) => is_owner(after, key.0, user_id))
}

pub fn maximum_is_fixed(before: State, after: State) -> Bool {
  after.checklists.all_changes(before.checklists, (id, old_row, new_row) => {
    previous = opened(id, old_row) else return true
    opened(id, new_row)?.max_lines == previous.max_lines
  })
}

pub fn stays_within_maximum(before: State, after: State) -> Bool {
  after.checklists.all_changes(before.checklists, (id, old_row, new_row) => {
    checklist = opened(id, new_row) else return true
    has_grown = checklist.line_ids.size > (opened(id, old_row)?.line_ids.size else 0)
    not has_grown or checklist.line_ids.size <= checklist.max_lines
  })
}

pub fn lines_are_kept(before: State, after: State) -> Bool {
  after.lines.all_changes(before.lines, (_, _, new_row) => new_row is not none)
}

fn is_owner(db: State, checklist_id: Str, user_id: Str) -> Bool {
  db.teams.get(checklist_id) is some(team) and team.owner == user_id
}

fn opened<T: Copy + Owned>(checklist_id: Str, row: Private<T>?) -> T? {
  stored = try row
  copy try stored.read(private_rows.read_as(checklist_id))
}
