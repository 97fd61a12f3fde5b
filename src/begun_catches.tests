// A catch that someone has begun in an open run isn't dropped without their say.
import test_tabs { BrowserTab, css }
import server/scenarios { becomes_true, wait }
import ./account { signed_in }
import ./helpers { Shop, allergens, ink, new_shop, spelling }
import ./main { play }
import ./mistakes { Report }
import ./people

with scenarios, test_tabs

const stay = "Stay"
const leave = "Leave and cancel"

fn on(line_id: Int, selector: Str) -> Text { css(".check:nth-child({line_id}) {selector}") }

fn button_on(line_id: Int, label: Str) -> Text {
  css(".check:nth-child({line_id}) button", text: label)
}

fn note_on(line_id: Int) -> Text { on(line_id, "[name=note]") }

fn box_on(line_id: Int) -> Text { on(line_id, "[type=checkbox]") }

// Bo ticks every line of a new run, and opens it from the first screen.
fn open_ticked_run(shop: Shop) -> BrowserTab {
  _ = shop.ticked_run("Menus")
  tab = shop.open(shop.bo)
  tab.click("Continue Menus")
  tab
}

fn begin_catch(tab: BrowserTab, line_id: Int, note: Str = "", is_serious: Bool = false) {
  tab.click(button_on(line_id, "Caught a problem"))
  if not note.is_empty() { tab.type(note_on(line_id), note) }
  if is_serious { tab.click(box_on(line_id)) }
}

fn question(tab: BrowserTab) -> Text { tab.texts(css("dialog")).join(" ") }

// ## Ending the run

test "a run isn't completed over a catch that has been typed but not recorded" {
  play(() => {
    shop = new_shop()
    tab = open_ticked_run(shop)
    begin_catch(tab, spelling, note: "Desert for dessert")
    expect tab.is_disabled("Complete run")
    expect tab.is_visible("Record or cancel your catch on “Spelling” first.")

    tab.click("Record catch")
    tab.click("Complete run")
    expect tab.is_visible("Completed") and shop.record(spelling).catches == 1
  })
}

// What becomes of a catch that someone has begun.
type Fate = left_open | recorded | canceled | caught_by_teammate

test "a run ends with every catch that was begun and not canceled, or not at all" {
  play(() => {
    shop = new_shop()
    tab = open_ticked_run(shop)
    fates = [(spelling, each(Fate.all)), (allergens, each(Fate.all))]
    for (line_id, fate) in fates {
      begin_catch(tab, line_id)
      match fate {
        :left_open => {}
        :recorded => tab.click(button_on(line_id, "Record catch"))
        :canceled => tab.click(button_on(line_id, "Cancel"))
        :caught_by_teammate => shop.record_catch(1, line_id, by: shop.ann)
      }

      wait(3s)
    }

    // A teammate's catch stops the first press of Complete.
    for button in each(["Complete run", "Complete run"], ["Call off", "Call it off"]) {
      if tab.is_visible(button) and tab.is_enabled(button) { tab.click(button) }
      wait(1s)
    }

    run = shop.sheet(1).summary
    expect (run.status is :open) == fates.any(((_, fate)) => fate is :left_open)
    expect run.status is :open or run.catches == fates.count(((_, fate)) => fate is not :canceled)
  })
}

// ## Leaving the screen

test "someone who follows a link from a catch is asked first, and can stay and record it" {
  play(() => {
    shop = new_shop()
    tab = open_ticked_run(shop)
    begin_catch(tab, allergens, note: "nuts missing", is_serious: true)
    tab.click("Mistakes")
    expect question(tab).contains("“Allergens”")
    tab.click(stay)
    expect tab.value(note_on(allergens)) == "nuts missing" and tab.is_checked(box_on(allergens))
    expect tab.is_disabled("Complete run")

    for button in ["Record catch", "Complete run"] { tab.click(button) }
    record = shop.record(allergens)
    expect tab.is_visible("Completed")
    expect (record.catches, record.serious_catches, record.wait) == (1, 1, 100)
  })
}

test "someone who goes Back from a catch with no words is asked first, and leaving cancels it" {
  play(() => {
    tab = open_ticked_run(new_shop())
    begin_catch(tab, allergens, is_serious: true)
    tab.back()
    expect question(tab).contains("“Allergens”")
    tab.click(leave)
    tab.click("Continue Menus")
    expect tab.count(css(".catch")) == 0 and tab.texts(on(allergens, ".signed")) == ["Ticked by Bo"]

    tab.click("Mistakes")
    expect question(tab) == "" and tab.address().ends_with("/mistakes")
  })
}

test "once a slow catch has been recorded, its link is followed with no answer needed" {
  play(() => {
    shop = new_shop()
    tab = open_ticked_run(shop)
    begin_catch(tab, allergens, note: "nuts missing")
    tab.set_network(:late_request(3s))
    for target in ["Record catch", "Mistakes"] { tab.click(target) }
    expect question(tab).contains("“Allergens”")
    wait(10s)
    expect question(tab) == "" and tab.address().ends_with("/mistakes")
    expect shop.record(allergens).catches == 1
  })
}

test "if a teammate ends the run meanwhile, the question gives way to the offer of a report" {
  play(() => {
    shop = new_shop()
    tab = open_ticked_run(shop)
    begin_catch(tab, allergens, note: "nuts missing")
    tab.click("Mistakes")
    shop.call_off(1, by: shop.ann)
    wait(5s)
    expect question(tab) == "" and tab.is_visible("Report it as a mistake")
    tab.click("Mistakes")
    expect question(tab) == "" and tab.address().ends_with("/mistakes")
  })
}

test "signing out asks too, and the question names no line once the session has ended" {
  play(() => {
    shop = new_shop()
    tab = open_ticked_run(shop)
    begin_catch(tab, allergens, note: "nuts missing")
    tab.click("Sign out")
    expect tab.browser_messages()
      == ["Leave without recording your catch? That cancels your catch on “Allergens”."]
    expect tab.value(note_on(allergens)) == "nuts missing"

    signed_in("admin").send(Server.people.set_disabled(shop.id_of("Bo"), true))
    wait(40s)
    tab.back()
    expect tab.is_visible(stay) and not tab.screen().contains("Allergens")
  })
}

// ## A teammate's catch on the same line

const in_the_way = "Ann has recorded a catch on this line. They or the owner must undo it before yours can be recorded."

fn ann_records(shop: Shop, line_id: Int, note: Str, is_serious: Bool = false) {
  shop.record_catch(1, line_id, note, is_serious, by: shop.ann)
  wait(3s)
}

test "a serious catch outlasts a teammate's minor one, and is recorded once that's undone" {
  play(() => {
    shop = new_shop()
    tab = open_ticked_run(shop)
    begin_catch(tab, allergens, is_serious: true)
    ann_records(shop, allergens, "typo")
    expect tab.texts(css(".catch .alert")) == [in_the_way] and tab.is_checked(box_on(allergens))
    expect not tab.is_visible("Allergens: undo")
    expect ["Record catch", "Complete run", "Call off"].all(button => tab.is_disabled(button))

    shop.open(shop.ann, "/runs/1").click("Allergens: undo")
    wait(3s)
    tab.click("Record catch")
    record = shop.record(allergens)
    expect (record.catches, record.serious_catches, record.wait) == (1, 1, 100)
  })
}

test "a teammate's catch closes a form with the same words, and leaves one with others" {
  play(() => {
    shop = new_shop()
    tab = open_ticked_run(shop)
    begin_catch(tab, spelling, note: "typo")
    begin_catch(tab, ink, note: "smudge")
    for line_id in [spelling, ink] { ann_records(shop, line_id, "typo") }
    expect tab.texts(css(".check:has(.catch) .line-text")) == ["Ink"]
    expect tab.value(note_on(ink)) == "smudge" and tab.is_disabled("Complete run")

    // As ever, the first press is stopped to point out the new catches.
    for button in ["Cancel", "Complete run"] { tab.click(button) }
    expect tab.has_text(css("body"), "has changed since")
    wait(1s)
    tab.click("Complete run")
    expect tab.is_visible("Completed") and tab.count(css(".catch, #notices *")) == 0
    expect tab.texts(css(".signed")) == ["Caught by Ann", "Ticked by Bo", "Caught by Ann"]
  })
}

test "a catch that a teammate's has just beaten to the server keeps its form" {
  play(() => {
    shop = new_shop()
    tab = open_ticked_run(shop)
    begin_catch(tab, allergens, note: "nuts missing", is_serious: true)
    tab.set_network(:late_request(1s))
    tab.click("Record catch")
    ann_records(shop, allergens, "typo")
    expect tab.is_visible(in_the_way) and tab.is_disabled("Complete run")

    shop.open(shop.ann, "/runs/1").click("Allergens: undo")
    wait(3s)
    tab.click("Record catch")
    expect tab.texts(css(".caught :is(.serious, q)")) == ["Serious", "nuts missing"]
    expect tab.count(css(".catch, #notices *")) == 0
  })
}

test "a catch with too many words is refused, and its form stays" {
  play(() => {
    (tab, note) = (open_ticked_run(new_shop()), "x".repeat(301))
    begin_catch(tab, allergens, note: note)
    tab.click("Record catch")
    expect tab.texts(css(".field-error")) == ["Keep this to 300 characters."]
    expect tab.value(note_on(allergens)) == note
  })
}

// ## A teammate ends the run

const offer = "Report it as a mistake"

test "a catch that a completed run missed is reported against that delivery" {
  play(() => {
    shop = new_shop()
    shop.deliver(times: 9)
    tab = open_ticked_run(shop)
    begin_catch(tab, spelling, note: "Desert for dessert")
    if each(false, true) {
      tab.set_network(:late_request(1s))
      tab.click("Record catch")
    }

    shop.complete(10, [], by: shop.ann)
    wait(5s)
    expect tab.is_visible("Ann completed this run, so your catch wasn't recorded.")
    tab.click(offer)
    expect tab.value("Which delivery?") == "Menus (run 10)" and shop.mistakes().is_empty()
    tab.click("Report it")
    expect not tab.is_visible(offer) and tab.count(css("#notices *")) == 0
    expect shop.mistakes().map(mistake => mistake.report)
      == [Report { description: "Desert for dessert", link: :line(spelling), run: "10" }]
    expect (shop.record(spelling).catches, shop.record(spelling).mistakes) == (0, 1)
    expect tab.texts(css(".signed"))[0] == "Ticked by Bo"

    tab.click("Checklist")
    expect tab.texts(css(".lines .verdict"))
      == ["Ticked, but missed", "Could be retired", "Could be retired"]
  })
}

test "a late catch carries its Serious box into the report" {
  play(() => {
    shop = new_shop()
    tab = open_ticked_run(shop)
    begin_catch(tab, spelling, note: "Desert for dessert", is_serious: true)
    if each(false, true) {
      tab.set_network(:late_request(1s))
      tab.click("Record catch")
    }

    shop.complete(1, [], by: shop.ann)
    wait(5s)
    for button in [offer, "Cancel"] { tab.click(button) }
    expect tab.is_checked("Serious")
    tab.click(offer)
    expect tab.is_checked(css("dialog [type=checkbox]"))
    tab.click("Report it")
    expect shop.mistakes().map(mistake => mistake.report.is_serious) == [true]
    expect shop.record(spelling).verdict is :ticked_but_missed
  })
}

test "a serious catch is still offered if a teammate's has the same words, but isn't serious" {
  play(() => {
    (shop, is_serious) = (new_shop(), each(false, true))
    tab = open_ticked_run(shop)
    begin_catch(tab, spelling, is_serious: true)
    shop.record_catch(1, spelling, is_serious: is_serious, by: shop.ann)
    wait(5s)
    shop.complete(1, [spelling], by: shop.ann)
    wait(5s)
    expect tab.is_visible(offer) == not is_serious
    expect is_serious or tab.is_checked(css(".catch [type=checkbox]"))
  })
}

test "each catch that a called-off run missed is offered until it's dealt with" {
  play(() => {
    shop = new_shop()
    tab = open_ticked_run(shop)
    begin_catch(tab, spelling, note: "Desert for dessert")
    begin_catch(tab, allergens, note: "Nuts missing")
    shop.call_off(1, by: shop.ann)
    wait(5s)
    expect tab.texts(css(".catch .alert"))
      == List.filled(2, Text("Ann called off this run, so your catch wasn't recorded."))

    tab.click(button_on(spelling, offer))
    tab.type("What went wrong?", "Second thoughts")
    tab.click("Cancel")
    expect [spelling, allergens].map(line_id => tab.value(note_on(line_id)))
      == ["Desert for dessert", "Nuts missing"]
    expect shop.mistakes().is_empty()

    tab.click(button_on(spelling, offer))
    tab.click("Report it")
    wait(1s)
    tab.click("Discard")
    expect tab.count(css(".catch, #notices *")) == 0
    expect shop.mistakes().map(mistake => mistake.report)
      == [Report { description: "Desert for dessert", link: :line(spelling), run: none }]
    tab.click("Review")
    expect tab.texts(css(".ranking .verdict")) == ["Recent mistake", "New", "New"]
  })
}

test "a late catch with no words, or too many, has to be mended before it's sent" {
  play(() => {
    (shop, note) = (new_shop(), "x".repeat(each(0, 501)))
    tab = open_ticked_run(shop)
    begin_catch(tab, spelling, note: note)
    shop.retire(spelling)
    shop.complete(1, [], by: shop.ann)
    wait(5s)
    tab.click(offer)
    tab.click("Report it")
    expect tab.value("What went wrong?") == note and shop.mistakes().is_empty()
    tab.type("What went wrong?", "Typo")
    tab.click("Report it")
    expect shop.mistakes().map(mistake => mistake.line_text) == ["Spelling"]
  })
}

test "a catch that was recorded in time isn't offered, even if its reply is lost" {
  play(() => {
    shop = new_shop()
    tab = open_ticked_run(shop)
    begin_catch(tab, spelling, note: "Desert for dessert")
    tab.set_network(each(:lost_reply(1), :late_reply(1500ms)))
    tab.click("Record catch")
    shop.complete(1, [spelling], by: shop.ann)
    expect not becomes_true(45s, () => tab.is_visible(offer))
    expect tab.is_visible("Completed") and tab.is_visible("Caught by Bo")
  })
}

test "words that a teammate's catch kept out are offered if a teammate ends the run" {
  play(() => {
    shop = new_shop()
    tab = open_ticked_run(shop)
    begin_catch(tab, spelling, note: "Desert for dessert")
    shop.record_catch(1, spelling, "Another typo", by: shop.ann)
    wait(5s)
    expect tab.value(note_on(spelling)) == "Desert for dessert" and tab.is_disabled("Call off")
    if each(true, false) {
      shop.call_off(1, by: shop.ann)
      wait(5s)
      expect tab.is_enabled(offer) and tab.value(note_on(spelling)) == "Desert for dessert"
      expect tab.texts(css(".catch .alert"))
        == ["Ann called off this run, so your catch wasn't recorded."]
    } else {
      for button in ["Cancel", "Call off", "Call it off"] { tab.click(button) }
      expect tab.is_visible("Called off") and not tab.is_visible(offer)
    }
  })
}

// ## Any steps at all

type LineId = Int where 1 <= it <= 2

table Words | text: Str {
  blank     | ""
  typo      | "typo"
  nuts      | "nuts missing"
}

data Catch { words: Words, is_serious: Bool }

// Every link on a run's screen.
table Link  | label: Str {
  brand     | "Catchlist"
  home      | "All checklists"
  checklist | "Checklist"
  runs      | "Runs"
  review    | "Review"
  mistakes  | "Mistakes"
  team      | "Team"
  account   | "Your account"
}

type Exit = link(Link) | back

type Step =
  | describe(LineId, Catch)
  | cancel(LineId)
  | record(LineId)
  | ann_records(LineId, Catch)
  | ann_undoes(LineId)
  | head_for(Exit, is_sure: Bool)
  | reload

type Steps = List<Step> where it.size <= 8

// What Bo's screen should have, by line id. `matched` has the forms that Ann's catch has closed.
data Expected {
  forms: Map<Int, Catch> = Map(),
  matched: Map<Int, Catch> = Map(),
  recorded: Map<Int, Catch> = Map(),
}

test "a catch that was begun stays until it's recorded or given up" (first: Catch, steps: Steps) {
  set_time_limit(5m)
  follow([Step.describe(1, first)] + steps)
}

test "every way out asks about each catch, and asks nothing once they're gone" {
  exit = each(Link.all.map(link => Exit.link(link)) + [Exit.back])
  follow([
    :describe(2, Catch { words: :nuts, is_serious: true }),
    :head_for(exit, is_sure: false),
    :describe(1, Catch { words: :blank, is_serious: false }),
    :head_for(exit, is_sure: false),
    :head_for(exit, is_sure: true),
    :head_for(exit, is_sure: true),
  ])
}

fn each_catch() -> Catch {
  Catch { words: each(Words.blank, Words.typo), is_serious: each(false, true) }
}

test "a form only gives way to a catch that says all that it does, and only while that stands" {
  set_time_limit(2m)
  follow([
    :describe(1, each_catch()), :ann_records(1, each_catch()), :head_for(:back, is_sure: false),
    :record(1), :ann_undoes(1), :record(1),
  ])
}

test "a form doesn't close because what's being typed matches a teammate's catch for a moment" {
  hers = each_catch()
  follow([
    :describe(1, Catch { words: :nuts, is_serious: true }),
    :ann_records(1, hers),
    :describe(1, hers),
    :ann_undoes(1),
    :ann_records(1, hers),
  ])
}

fn follow(steps: [Step]) {
  play(() => {
    shop = new_shop()
    tab = open_ticked_run(shop)
    var expected = Expected {}
    for step in steps {
      expected.take_step(shop, tab, step)
      wait(3s)
      expected.check(shop, tab)
    }
  })
}

// A step that doesn't apply is skipped.
fn Expected.take_step(edit self, shop: Shop, tab: BrowserTab, step: Step) {
  match step {
    :describe(line_id, begun) => @describe(tab, line_id, begun)
    :cancel(line_id) => if @forms.swap_remove(line_id) is not none {
      tab.click(button_on(line_id, "Cancel"))
    }
    :record(line_id) => if not @recorded.has(line_id)
        and @forms.swap_remove(line_id) is some(begun) {
      tab.click(button_on(line_id, "Record catch"))
      @recorded[line_id] = begun
    }
    :ann_records(line_id, hers) => @ann_records(shop, line_id, hers)
    :ann_undoes(line_id) => @ann_undoes(shop, line_id)
    :head_for(exit, is_sure) => @head_for(tab, exit, is_sure)
    :reload => {
      earlier = tab.browser_messages().size
      tab.reload()
      expect tab.browser_messages()[earlier..].has("Leave site?") == not @forms.is_empty()
      self = Expected { recorded: @recorded }
    }
  }
}

fn Expected.ann_records(edit self, shop: Shop, line_id: Int, hers: Catch) {
  if @recorded.has(line_id) { return }
  ann_records(shop, line_id, hers.words.text, is_serious: hers.is_serious)
  @recorded[line_id] = hers
  his = copy @forms.get(line_id) else return
  if his.words != hers.words or (his.is_serious and not hers.is_serious) { return }
  _ = @forms.swap_remove(line_id)
  @matched[line_id] = his
}

// She ticks the line again, so that only a form can stop the run from being completed.
fn Expected.ann_undoes(edit self, shop: Shop, line_id: Int) {
  if @recorded.swap_remove(line_id) is none { return }
  shop.undo(1, line_id, by: shop.ann)
  shop.tick(1, line_id, by: shop.ann)
  if @matched.swap_remove(line_id) is some(his) { @forms[line_id] = his }
}

fn Expected.describe(edit self, tab: BrowserTab, line_id: Int, begun: Catch) {
  if not @forms.has(line_id) {
    if @recorded.has(line_id) { return }
    begin_catch(tab, line_id)
    @forms[line_id] = Catch { words: :blank, is_serious: false }
  }

  if begun.words != @forms[line_id].words { tab.type(note_on(line_id), begun.words.text) }
  if begun.is_serious != @forms[line_id].is_serious { tab.click(box_on(line_id)) }
  @forms[line_id] = begun
}

// If he leaves, he comes straight back by the browser's buttons.
fn Expected.head_for(edit self, tab: BrowserTab, exit: Exit, is_sure: Bool) {
  run_address = tab.address()
  if exit is :link(link) { tab.click(link.label) } else { tab.back() }
  expect question(tab).contains("“Spelling”") == @forms.has(spelling)
  expect question(tab).contains("“Allergens”") == @forms.has(allergens)
  if not @forms.is_empty() {
    if not is_sure { return tab.click(stay) }
    tab.click(leave)
  }

  self = Expected { recorded: @recorded }
  expect tab.address() != run_address
  if exit is :back { tab.forward() } else { tab.back() }
}

fn Expected.check(self, shop: Shop, tab: BrowserTab) {
  expect tab.address().ends_with("/runs/1") and question(tab) == ""
  expect tab.count(css(".catch")) == @forms.size
  for line_id, begun in @forms {
    expect tab.value(note_on(line_id)) == begun.words.text
    expect tab.is_checked(box_on(line_id)) == begun.is_serious
    expect tab.texts(on(line_id, ".alert")).has(in_the_way) == @recorded.has(line_id)
    expect tab.is_disabled(button_on(line_id, "Record catch")) == @recorded.has(line_id)
  }

  expect tab.is_disabled("Call off") == not @forms.is_empty()
  expect tab.is_disabled("Complete run") == not @forms.is_empty()
  expect shop.sheet(1).summary.catches == @recorded.size
  for line_id, caught in @recorded {
    mark = shop.mark(1, line_id)
    expect mark.note == caught.words.text and mark.is_serious == caught.is_serious
  }
}
