// Who may see and do what. Queries and mutations get their rows from these functions, and don't
// test the user themselves.
import calls
import time
import server/backend { User }
import server/members { Members }
import server/private_rows { Private, Reader }
import ./gathering
import ./history { History }
import ./saved/allowance { Allowance, entries_per_day, used_on }
import ./saved/checklist { Checklist, Line }
import ./saved/mistake { Mistake }
import ./saved/run { Mark, Run }
import ./saved/team { JoinRequest, Team }
import ./state { State }

// Someone who is on a checklist's team. Only `member` can make one, and it opens no other
// checklist's rows.
pub check Member { reader: Reader, pub readonly id: Text, pub readonly team: Team }

// A stranger gets the same answer whether or not the checklist exists.
pub fn member(db: State, user: User, checklist_id: Str) -> Member {
  claim succeeds
    == (db.teams.row(checklist_id) is some(saved)
      and (saved.owner == user.id or saved.members.has(user.id)))
  claim if succeeds { result.reader.owner == checklist_id }

  if db.teams.get(checklist_id) is some(team) and team.includes(user.id) {
    return Member { reader: private_rows.read_as(checklist_id), id: user.id, team }
  }

  fail calls.not_found("That checklist doesn't exist, or you aren't on its team.")
}

pub fn owner(db: State, user: User, checklist_id: Str) -> Member {
  me = member(db, user, checklist_id)
  if not me.is_owner() {
    fail calls.forbidden("Only the checklist's owner can do that.")
  }

  me
}

pub fn checklist_ids(db: State, user: User) -> List<Text> {
  db.teams.all_with_key(it => it.person, user.id).keys()
}

pub fn Member.is_owner(self) -> Bool { @team.owner == @id }

pub fn Member.may_take_over(self, accounts: Members) -> Bool {
  not @is_owner() and accounts.get(@team.owner)?.disabled == true
}

pub fn Member.checklist_id(self) -> Str { @reader.owner }

fn Member.open<T: Copy + Owned>(self, row: Private<T>?) -> T? {
  stored = try row
  copy try stored.read(@reader)
}

fn Member.open_all<T: Copy + Owned>(self, rows: [Private<T>]) -> List<T> {
  rows.filter_map(row => copy row.read(@reader))
}

// Every mutation that adds a row has to call this.
pub fn spend_allowance(edit db: State, user_id: Str, now: Moment, entries: Size = 1) {
  (day, allowance) = (time.date(now), db.allowances.get(user_id))
  used = used_on(allowance, day) + entries
  if used > entries_per_day {
    fail calls.invalid(
      "You've added as much as one person can in a day. Ask a teammate, or try again tomorrow."
    )
  }

  db.allowances.put(user_id, Allowance { day, used })
}

// ## Joining

// A team's link has its checklist's id, which can't be guessed. It only lets someone ask to join.
pub fn team_behind_link(db: State, checklist_id: Str) -> Team {
  db.teams.get(checklist_id)
    else fail calls.not_found("That link doesn't lead to a team. Check that you have all of it.")
}

pub fn save_request(edit db: State, user: User, checklist_id: Str, take request: JoinRequest) {
  db.requests.put((checklist_id, user.id), Private(checklist_id, request))
}

// Gives each applicant's id and request. These have email addresses, so only the owner gets any.
pub fn Member.requests(self, db: State) -> List<(Text, JoinRequest)> {
  if not @is_owner() { return [] }
  rows = db.requests.all().under(@checklist_id()).to_list()
  rows.filter_map(((key, row)) => some((copy key.1, copy try row.read(@reader))))
}

// ## The checklist

pub fn Member.checklist(self, db: State) -> Checklist {
  @open(db.checklists.get(@checklist_id())) else panic("every team has a checklist")
}

pub fn Member.save_checklist(self, edit db: State, take checklist: Checklist) {
  db.checklists.put(@checklist_id(), Private(@checklist_id(), checklist))
}

// ## Lines

pub fn Member.line(self, db: State, id: Int) -> Line {
  line = @open(db.lines.get((@checklist_id(), id)))
    else fail calls.not_found("This checklist has no such line.")
  if line.id != id { panic("a row matches its key") }
  line
}

// This includes the retired ones.
pub fn Member.lines(self, db: State) -> List<Line> {
  @open_all(db.lines.all().under(@checklist_id()).values())
}

pub fn Member.save_line(self, edit db: State, line: Line) {
  db.lines.put((@checklist_id(), line.id), Private(@checklist_id(), line))
}

// ## Runs

pub fn Member.run(self, db: State, number: Int) -> Run {
  @open(db.runs.get((@checklist_id(), number)))
    else fail calls.not_found("This checklist has no such run.")
}

pub fn Member.runs(self, db: State) -> List<Run> {
  claim gathering.are_saved_runs(result, db, @checklist_id(), :all)
  claim result.size == db.runs.count_in(:under(@checklist_id()))

  keys = db.runs.all().under(@checklist_id()).keys()
  prove gathering.are_run_keys(keys, db, @checklist_id(), :all)
  @runs_at(db, keys)
}

pub fn Member.open_runs(self, db: State) -> List<Run> {
  claim gathering.are_saved_runs(result, db, @checklist_id(), :open)
  claim result.size == db.runs.count_by(it => it.open, @checklist_id())

  keys = db.runs.all_with_key(it => it.open, @checklist_id()).keys()
  prove gathering.are_run_keys(keys, db, @checklist_id(), :open)
  @runs_at(db, keys)
}

pub fn Member.ended_runs(self, db: State) -> List<Run> {
  claim gathering.are_saved_runs(result, db, @checklist_id(), :ended)
  claim gathering.are_in_ending_order(result)

  in_ending_order(@runs(db))
}

// Leaves out the open ones. A proof wouldn't know that a walk of the index `ended` repeats no run.
fn in_ending_order(take runs: List<Run>) -> List<Run> {
  claim gathering.are_in_ending_order(result)
  claim every run in result {
    run.ending is not none and any other in old runs { identical(other, run) }
  }

  claim every run in old runs {
    if run.ending is not none {
      any other in result { other.number == run.number }
    }
  }

  claim if (old runs).all_distinct(run => run.number) { result.all_distinct(run => run.number) }

  runs.retain(run => run.ending is not none)
  runs.sort_by(run => run.ending?.place else 0)
  runs
}

fn Member.runs_at(self, db: State, keys: [(Text, Int)]) -> List<Run> {
  claim result.size == keys.size
  claim every which: gathering.Which {
    if gathering.are_run_keys(keys, db, @checklist_id(), which) {
      gathering.are_saved_runs(result, db, @checklist_id(), which)
    }
  }

  keys.map(key => {
    run = @open(db.runs.get((@checklist_id(), key.1))) else panic("a row matches its key")
    if run.number != key.1 { panic("a row matches its key") }
    run
  })
}

pub fn Member.ended_run_count(self, db: State) -> Int { db.ended_run_count(@checklist_id()) }

// These are in the order that they were completed.
pub fn Member.completed_run_numbers(self, db: State) -> List<Int> {
  db.runs.all_by(it => it.completed).under(@checklist_id()).map(row => row.key().1)
}

pub fn Member.may_undo(self, mark: Mark) -> Bool {
  not mark.is_catch or mark.stamp.by == @id or @is_owner()
}

pub fn Member.add_run(self, edit db: State, run: Run) {
  db.runs.insert((@checklist_id(), run.number), Private(@checklist_id(), run))
}

pub fn Member.save_run(self, edit db: State, number: Int, take run: Run) {
  db.runs.put((@checklist_id(), number), Private(@checklist_id(), run))
}

// ## Mistakes

// These are in the order that they were reported.
pub fn Member.mistakes(self, db: State) -> List<Mistake> {
  claim gathering.are_saved_mistakes(result, db, @checklist_id())

  db.mistakes.all().under(@checklist_id()).keys().map(key => {
    mistake = @open(db.mistakes.get(key)) else panic("a row matches its key")
    if mistake.id != key.1 { panic("a row matches its key") }
    mistake
  })
}

pub fn Member.mistakes_in_run(self, db: State, number: Int) -> List<Mistake> {
  @open_all(db.mistakes.all_with_key(it => it.run, (@checklist_id(), number)).values())
}

// For a key that was found in an index. Another checklist's gives none.
pub fn Member.mistake_at(self, db: State, key: (Text, Text)) -> Mistake? {
  @open(db.mistakes.get(key))
}

pub fn Member.may_change(self, mistake: Mistake) -> Bool {
  mistake.reported.by == @id or @is_owner()
}

pub fn Member.mistake_to_change(self, db: State, id: Str) -> Mistake {
  mistake = @open(db.mistakes.get((@checklist_id(), id)))
    else fail calls.not_found("That report has been withdrawn.")
  if not @may_change(mistake) {
    fail calls.forbidden("Only the person who reported a mistake, or the owner, can change it.")
  }

  mistake
}

pub fn Member.add_mistake(self, edit db: State, mistake: Mistake) {
  db.mistakes.insert((@checklist_id(), mistake.id), Private(@checklist_id(), mistake))
}

pub fn Member.save_mistake(self, edit db: State, id: Str, take mistake: Mistake) {
  db.mistakes.put((@checklist_id(), id), Private(@checklist_id(), mistake))
}

// ## All of them together

pub fn Member.history(self, db: State) -> History {
  claim gathering.is_history_of(result, db, @checklist_id())

  // The rules about places and dates use this count too, so only this would notice a slip in it.
  claim result.ended.size == db.ended_run_count(@checklist_id())

  (ended, open) = (@ended_runs(db), @open_runs(db))
  proof gathering.runs_add_up(@runs(db), open, ended, db, @checklist_id())
  History { ended, open, mistakes: @mistakes(db) }
}
