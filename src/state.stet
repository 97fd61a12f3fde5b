// What the server saves, and the rules that it follows. Rows are held in memory, and each change is
// synced to a log on disk before the reply is sent.
import server/members
import server/private_rows { Private }
import server/saved_state
import server/store
import ./roles { Role }
import ./rules
import ./saved/allowance { Allowance }
import ./saved/checklist { Checklist, Line }
import ./saved/mistake { Mistake }
import ./saved/run { Run }
import ./saved/team { JoinRequest, Team }

// A form shows the message that follows each `where`.
pub type UserName = Text
  where not it.is_blank() and it.char_count() <= 100, "Enter a name of up to 100 characters."

// Each private row is owned by its checklist's id, and access.stet opens it only for that team.
pub type State {
  // By user id. Show these to others, and not email addresses.
  pub names: store.Table<Text, UserName> = store.Table(),

  pub allowances: store.Table<Text, Allowance> = store.Table(),  // by user id

  // These are by checklist id.
  pub teams: store.Table<Text, Team, store.InMemory, TeamIndexes> = store.Table(),
  pub checklists: store.Table<Text, Private<Checklist>> = store.Table(),

  // By checklist id, and then user id.
  pub requests: store.Table<(Text, Text), Private<JoinRequest>> = store.Table(),

  // These are by checklist id, and then the row's own id or number.
  pub lines: store.Table<(Text, Int), Private<Line>> = store.Table(),
  pub runs: store.Table<(Text, Int), Private<Run>, store.InMemory, RunIndexes> = store.Table(),
  pub mistakes: store.Table<(Text, Text), Private<Mistake>, store.InMemory, MistakeIndexes> =
    store.Table(),
}

pub State is store.Tables

pub data TeamIndexes { person: store.Index<Text> }

pub TeamIndexes is store.Indexes<Text, Team> {
  fn add_keys(edit self, _checklist_id: Text, team: Team) {
    @person.add(team.owner)
    for member in team.members { @person.add(member) }
  }
}

// All are by checklist id, and the last two are then by place, which is the order that runs ended.
pub data RunIndexes {
  open: store.Index<Text>,
  ended: store.Index<(Text, Int)>,
  completed: store.Index<(Text, Int)>,
}

pub RunIndexes is store.Indexes<(Text, Int), Private<Run>> {
  fn add_keys(edit self, key: (Text, Int), row: Private<Run>) {
    match row.read_for_index(@ended).ending {
      some(ending) => {
        @ended.add_unique((key.0, ending.place))
        if ending.is_completed { @completed.add((key.0, ending.place)) }
      }
      none => @open.add(key.0)
    }
  }
}

// Both are by checklist id. `run` is then by the run's number, and `line` by the line's id and how
// many runs had ended when the mistake was linked.
pub data MistakeIndexes { run: store.Index<(Text, Int)>, line: store.Index<(Text, Int, Int)> }

pub MistakeIndexes is store.Indexes<(Text, Text), Private<Mistake>> {
  fn add_keys(edit self, key: (Text, Text), row: Private<Mistake>) {
    mistake = row.read_for_index(@run)
    if mistake.run_number is some(number) { @run.add((key.0, number)) }
    if mistake.link is :line(line_id) { @line.add((key.0, line_id, mistake.runs_before)) }
  }
}

// Neither count visits the rows. A proof can follow these two, but not a count of `ended`.
pub fn State.ended_run_count(self, checklist_id: Str) -> Int {
  @runs.count_under(checklist_id) - @runs.count_by(it => it.open, checklist_id)
}

pub const database = saved_state.Database<State>.new()

// Users sign in with an email address that they've shown is theirs. Their session is in a cookie.
pub const store_options: saved_state.Options = saved_state.Options {
  members: members.Options {
    token_transport: :cookie,
    names: :confirmed_emails,
    // So that an admin who leaves can be removed by another. Any admin can then demote or disable
    // the rest, so say that in your README.
    top_role: Role.admin.rank(),
  },
}

pub State is saved_state.Stored {
  keeps_members = true
  keeps_jobs = true
  staff_role = Role.staff.rank()  // The lowest rank for an export that takes `Staff`.

  // This runs after every change, whichever mutation, job or sign-up made it. If a rule is broken,
  // nothing is saved. `stet prove` shows that no mutation can break one that's `proved`.
  fn rules(before: State, after: State, edit tx: saved_state.Tx) {
    // A new table won't compile until it's listed here. Give it a rule, or write `name: _`.
    State {
      names,
      allowances: _,
      teams: _,
      checklists: _,
      requests: _,
      lines: _,
      runs: _,
      mistakes: _,
    } = after

    only_own_name = names.all_changes(before.names, (member_id, _, _) => member_id == tx.user_id)
    tx.guard_rule(
      "only staff can set someone else's name",
      only_own_name or tx.role >= Role.staff.rank(),
    )

    teams = tx.keeps_rule(
      "only the owner changes a team",
      rules.owner_changes_team(before, after, tx.user_id, tx.members),
    )
    proved require teams

    newcomers = tx.keeps_rule(
      "nobody is put on a team without asking",
      rules.newcomers_have_asked(before, after),
    )
    proved require newcomers

    owners = tx.keeps_rule(
      "a new owner can sign in",
      rules.new_owners_can_sign_in(before, after, tx.members),
    )
    proved require owners

    checklists = tx.keeps_rule(
      "only the owner changes a checklist",
      rules.owner_changes_checklist(before, after, tx.user_id),
    )
    proved require checklists

    maximum = tx.keeps_rule("a maximum length is fixed", rules.maximum_is_fixed(before, after))
    proved require maximum

    requests = tx.keeps_rule(
      "people make their own requests",
      rules.requests_are_own(before, after, tx.user_id),
    )
    proved require requests

    length = tx.keeps_rule(
      "a checklist never outgrows its maximum",
      rules.stays_within_maximum(before, after),
    )
    proved require length

    repeats =
      tx.keeps_rule("a list never has a line twice", rules.lists_have_no_repeats(before, after))
    proved require repeats

    listed = tx.keeps_rule(
      "a list only has its checklist's lines",
      rules.listed_lines_are_real(before, after),
    )
    proved require listed

    lines = tx.keeps_rule("no line is deleted", rules.lines_are_kept(before, after))
    proved require lines

    new_essentials = tx.keeps_rule(
      "only a listed line is made essential",
      rules.only_listed_lines_become_essential(before, after),
    )
    proved require new_essentials

    essentials = tx.keeps_rule(
      "an essential line stays on the list",
      rules.essential_lines_stay_listed(before, after),
    )
    proved require essentials

    reasons = tx.keeps_rule(
      "nobody makes a line essential in someone else's name",
      rules.reasons_are_signed(before, after, tx.user_id),
    )
    proved require reasons

    team_only = tx.keeps_rule(
      "only the team records anything",
      rules.team_keeps_records(before, after, tx.user_id),
    )
    proved require team_only

    run_start = tx.keeps_rule(
      "a run starts with the checklist's lines",
      rules.runs_start_with_list(before, after),
    )
    proved require run_start

    run_lines = tx.keeps_rule("a run keeps its lines", rules.runs_keep_lines(before, after))
    proved require run_lines

    completion = tx.keeps_rule(
      "a completed run has every line marked",
      rules.completed_runs_are_marked(before, after),
    )
    proved require completion

    endings =
      tx.keeps_rule("a run that has ended never changes", rules.ended_runs_are_fixed(before, after))
    proved require endings

    signatures = tx.keeps_rule(
      "nobody starts or ends a run in someone else's name",
      rules.runs_are_signed(before, after, tx.user_id),
    )
    proved require signatures

    marked_lines = tx.keeps_rule(
      "only a run's own lines are marked",
      rules.marks_are_on_run_lines(before, after),
    )
    proved require marked_lines

    marks = tx.keeps_rule(
      "nobody marks a line in someone else's name",
      rules.marks_are_signed(before, after, tx.user_id),
    )
    proved require marks

    catches = tx.keeps_rule(
      "only its author or the owner undoes a catch",
      rules.catches_are_safe(before, after, tx.user_id),
    )
    proved require catches

    reports = tx.keeps_rule(
      "only its reporter or the owner changes a report",
      rules.reports_are_own(before, after, tx.user_id),
    )
    proved require reports

    links = tx.keeps_rule(
      "a mistake names a real line and a completed run",
      rules.links_are_real(before, after),
    )
    proved require links

    asides = tx.keeps_rule(
      "only the owner sets a mistake aside, and a new link undoes that",
      rules.owner_sets_mistakes_aside(before, after, tx.user_id),
    )
    proved require asides

    places =
      tx.keeps_rule("a run that ends takes the next place", rules.runs_end_in_turn(before, after))
    proved require places

    link_dates = tx.keeps_rule(
      "a mistake records how many runs had ended",
      rules.links_are_dated(before, after),
    )
    proved require link_dates

    relinks = tx.keeps_rule(
      "a mistake records when its link was changed",
      rules.relinks_are_timed(before, after, tx.now),
    )
    proved require relinks

    restarts = tx.keeps_rule(
      "a line's quiet runs only restart from now",
      rules.restarts_are_dated(before, after),
    )
    proved require restarts

    comebacks = tx.keeps_rule(
      "a line that's brought back restarts its quiet runs",
      rules.returning_lines_restart(before, after),
    )
    proved require comebacks

    tx.guard_rule(
      "nobody adds more than a day's allowance",
      rules.additions_are_allowed(before, after, tx.user_id, tx.now),
    )
  }

  // These run after every change too, and a start tests them on rows that another build saved.
  fn invariants(before: State, after: State, edit checks: saved_state.Checks) {
    filing = checks.keeps_rule("a row matches its key", rules.rows_match_keys(before, after))
    proved require filing

    checks.guard_rule(
      "ended runs are numbered from one",
      rules.places_count_from_one(before, after),
    )
    checks.guard_rule(
      "no mistake was linked in the future",
      rules.links_are_not_ahead(before, after),
    )
  }
}
