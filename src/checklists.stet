// Creating, finding and renaming checklists.
import calls { Edit }
import server/backend { Tx, User }
import ./access
import ./account { name_of }
import ./saved/checklist { Checklist, ChecklistName, MaxLines, Wording }
import ./saved/team { Team }
import ./state { State }

pub data Summary {
  key id: Text,
  name: ChecklistName,
  owner_name: Text,
  is_owner: Bool,
  team_size: Int,
  waiting: Int,
  line_count: Int,
  max_lines: Int,
  open_runs: Int,
}

fn summarize(db: State, user: User, id: Str) -> Summary {
  me = access.member(db, user, id)
  checklist = me.checklist(db)
  Summary {
    id,
    name: checklist.name,
    owner_name: name_of(db, me.team.owner),
    is_owner: me.is_owner(),
    team_size: me.team.size(),
    waiting: me.requests(db).size,
    line_count: checklist.line_ids.size,
    max_lines: checklist.max_lines,
    open_runs: me.open_runs(db).size,
  }
}

export query mine(user: User, db: State) -> List<Summary> {
  access.checklist_ids(db, user).map(id => summarize(db, user, id))
}

export query summary(user: User, db: State, id: Text) -> Summary { summarize(db, user, id) }

pub data ListedLine { key id: Int, wording: Wording }

// Unlike the review, this reads none of the history.
export query listed_lines(user: User, db: State, id: Text) -> List<ListedLine> {
  me = access.member(db, user, id)
  me.checklist(db).line_ids
    .map(line_id => ListedLine { id: line_id, wording: me.line(db, line_id).wording })
}

export mutation create(
  user: User,
  edit db: State,
  edit tx: Tx,
  name: ChecklistName,
  max_lines: MaxLines,
) -> Text {
  access.spend_allowance(edit db, user.id, tx.now)
  id = tx.new_id()
  if db.checklists.has(id) { panic("an id is never given out twice") }
  db.teams.insert(id, Team { owner: user.id })
  access.owner(db, user, id).save_checklist(edit db, Checklist { name, max_lines })
  id
}

export mutation rename(
  user: User,
  edit db: State,
  id: Text,
  name: Edit<ChecklistName>,
) -> ChecklistName {
  me = access.owner(db, user, id)
  var checklist = me.checklist(db)
  checklist.name = name.over(checklist.name)
  me.save_checklist(edit db, checklist)
  checklist.name
}
