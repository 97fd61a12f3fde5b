// What the scenes share.
import calls { Edit, Seen }
import test_tabs { BrowserTab, css }
import server/scenarios { TestClient }
import ./account { joined }
import ./checklists
import ./lines
import ./mistakes { Report, ShownMistake }
import ./record { Record }
import ./reporting
import ./review { Review, ShownEssential }
import ./running
import ./runs { RunSheet, ShownMark }
import ./saved/checklist { Wording }
import ./saved/mistake { Link }
import ./teams

// A print shop's checklist. Ann owns it, and Bo is on its team. Ann makes the owner's calls and Bo
// the rest, unless `by` names someone else.
pub data Shop { id: Text, ann: TestClient, bo: TestClient }

// It starts with this many of the lines below. The default leaves room for one more, and four fill
// it.
pub fn new_shop(line_count: Int = 3, max_lines: Int = 4) -> Shop {
  (ann, bo) = (joined("Ann"), joined("Bo"))
  shop = Shop { id: ann.send(Server.checklists.create("Print orders", max_lines)), ann, bo }
  shop.let_in(shop.bo)
  for text in ["Spelling", "Allergens", "Ink", "Staple"][..line_count] { _ = shop.add_line(text) }
  shop
}

// The same two people have another checklist, with one line.
pub fn Shop.second_checklist(self) -> Shop {
  second = Shop { ..self, id: @ann.send(Server.checklists.create("Signs", 5)) }
  second.let_in(second.bo)
  _ = second.add_line("Size")
  second
}

pub fn Shop.let_in(self, person: TestClient, by: TestClient? = none) {
  person.send(Server.teams.ask_to_join(@id))
  owner = by else @ann
  owner.send(Server.teams.let_in(@id, owner.send(Server.teams.roster(@id)).waiting[0].id))
}

pub fn Shop.new_member(self, name: Str) -> TestClient {
  person = joined(name)
  @let_in(person)
  person
}

pub fn Shop.id_of(self, name: Str) -> Text {
  teammates = @ann.send(Server.teams.roster(@id)).teammates
  teammates.first_where(person => person.name == name)?.id else panic("not on the team")
}

// Opens one of the checklist's screens, such as "/team".
pub fn Shop.open(self, person: TestClient, screen: Str = "") -> BrowserTab {
  person.open_tab("/checklists/{@id}{screen}")
}

// ## Lines

// These are the ids of a shop's first lines.
pub const spelling = 1
pub const allergens = 2
pub const ink = 3
pub const staple = 4

pub fn Shop.add_line(self, text: Str) -> Int { @ann.send(Server.lines.add(@id, Wording { text })) }

pub fn Shop.retire(self, line_id: Int) {
  @ann.send(Server.lines.retire(@id, Seen.of(@record(line_id))))
}

// Adds a line, and retires another for it.
pub fn Shop.swap(self, text: Str, line_id: Int) -> Int {
  @ann.send(Server.lines.add(@id, Wording { text }, @record(line_id)))
}

pub fn Shop.make_essential(self, line_id: Int, reason: Str = "Required by law") {
  @ann.send(Server.lines.make_essential(@id, line_id, reason))
}

pub fn Shop.essential(self, line_id: Int) -> ShownEssential {
  @ann.send(Server.review.one_line(@id, line_id)).essential else panic("it isn't essential")
}

pub fn Shop.lift_essential(self, line_id: Int) {
  @ann.send(Server.lines.lift_essential(@id, line_id, Seen.of(@essential(line_id))))
}

pub fn Shop.line_ids(self) -> List<Int> { @records().map(line => line.id) }

// ## Runs

pub fn Shop.start_run(self, delivery: Str) -> Int { @bo.send(Server.running.start(@id, delivery)) }

// Starts a run and ticks every line, but leaves it open.
pub fn Shop.ticked_run(self, delivery: Str) -> Int {
  number = @start_run(delivery)
  for line_id in @line_ids() { @tick(number, line_id) }
  number
}

pub fn Shop.sheet(self, number: Int) -> RunSheet { @bo.send(Server.runs.sheet(@id, number)) }

pub fn Shop.mark(self, number: Int, line_id: Int) -> ShownMark {
  @sheet(number).checks.first_where(check => check.line_id == line_id)?.mark
    else panic("it isn't marked")
}

pub fn Shop.tick(self, number: Int, line_id: Int, by: TestClient? = none) {
  (by else @bo).send(Server.running.mark_fine(@id, number, line_id))
}

pub fn Shop.record_catch(
  self,
  number: Int,
  line_id: Int,
  note: Str = "",
  is_serious: Bool = false,
  by: TestClient? = none,
) {
  (by else @bo).send(Server.running.mark_caught(@id, number, line_id, note, is_serious))
}

pub fn Shop.undo(self, number: Int, line_id: Int, by: TestClient? = none) {
  (by else @bo).send(Server.running.unmark(@id, number, Seen.of(@mark(number, line_id))))
}

pub fn Shop.complete(self, number: Int, caught: List<Int>, by: TestClient? = none) {
  (by else @bo).send(Server.running.complete(@id, number, Seen.of(caught)))
}

pub fn Shop.call_off(self, number: Int, by: TestClient? = none) {
  (by else @bo).send(Server.running.call_off(@id, number))
}

// Marks every line of a run, and completes it. `serious` says which of the catches are.
pub fn Shop.finish(self, number: Int, caught: List<Int> = [], serious: List<Int> = []) {
  for check in @sheet(number).checks {
    if caught.has(check.line_id) {
      @record_catch(number, check.line_id, "Problem in run {number}", serious.has(check.line_id))
    } else {
      @tick(number, check.line_id)
    }
  }

  @complete(number, caught)
}

pub fn Shop.deliver(self, times: Int = 1, caught: List<Int> = []) {
  for _ in 0..times { @finish(@start_run("Flyers"), caught) }
}

// ## Mistakes

pub fn Shop.report(
  self,
  link: Link,
  run: Int? = none,
  description: Str = "A client complained",
  is_serious: Bool = false,
) {
  @bo.send(Server.reporting.add(@id, Report {
    description,
    link,
    run: run.map(number => "{number}"),
    is_serious,
  }))
}

pub fn Shop.mistakes(self) -> List<ShownMistake> {
  @bo.send(Server.mistakes.list(@id, false, 1)).items
}

pub fn Shop.correct(self, mistake: ShownMistake, report: Report, by: TestClient? = none) {
  _ = (by else @bo).send(Server.reporting.correct(@id, mistake.id, Edit.of(mistake.report, report)))
}

pub fn Shop.withdraw(self, mistake: ShownMistake, by: TestClient? = none) {
  (by else @bo).send(Server.reporting.withdraw(@id, mistake.id, Seen.of(mistake.report)))
}

pub fn Shop.set_aside(self, mistake: ShownMistake) {
  @ann.send(Server.reporting.set_aside(@id, mistake.id, Seen.of(mistake.report)))
}

pub fn Shop.count_again(self, mistake: ShownMistake) {
  @ann.send(Server.reporting.count_again(@id, mistake.id))
}

// ## The review

pub fn Shop.review(self) -> Review { @bo.send(Server.review.whole_list(@id)) }

pub fn Shop.records(self) -> List<Record> { @review().listed }

pub fn Shop.record(self, line_id: Int) -> Record {
  found = @review()
  all = found.listed + found.retired
  all.first_where(line => line.id == line_id) else panic("there's no such line")
}

pub fn Shop.suggested(self) -> List<Int> { @review().suggested.map(line => line.id) }

// These two reload the review's screen, and read it.
pub fn verdict_on(tab: BrowserTab, line_id: Int) -> List<Text> {
  tab.reload()
  tab.texts(css(".ranking tr:has([href$='/review/{line_id}']) .verdict"))
}

pub fn suggestions_on(tab: BrowserTab) -> List<Text> {
  tab.reload()
  tab.texts(css(".finding:has(.figures) .line-text"))
}
