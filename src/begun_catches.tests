// A catch that someone has begun in an open run isn't dropped without their say.
import test_tabs { BrowserTab, css }
import server/scenarios
import ./helpers { Shop, allergens, three_line_shop }
import ./main { play }

with scenarios, test_tabs

const stay = "Stay"
const leave = "Leave and cancel"

fn on(line_id: Int, selector: Str) -> Text { css(".check:nth-child({line_id}) {selector}") }

fn button_on(line_id: Int, label: Str) -> Text {
  css(".check:nth-child({line_id}) button", text: label)
}

fn note_on(line_id: Int) -> Text { on(line_id, "[name=note]") }

fn box_on(line_id: Int) -> Text { on(line_id, "[type=checkbox]") }

// Every line of run 1 is ticked, and Bo opens it from the first screen.
fn open_ticked_run(shop: Shop) -> BrowserTab {
  number = shop.start_run("Menus")
  for line_id in shop.line_ids() { shop.tick(number, line_id) }
  tab = shop.open(shop.bo)
  tab.click("Continue Menus")
  tab
}

fn begin_catch(tab: BrowserTab, line_id: Int, note: Str = "", is_serious: Bool = false) {
  tab.click(button_on(line_id, "Caught a problem"))
  if not note.is_empty() { tab.type(note_on(line_id), note) }
  if is_serious { tab.click(box_on(line_id)) }
}

fn question(tab: BrowserTab) -> Text { tab.texts(css("dialog")).join(" ") }

// ## Leaving the screen

test "someone who follows a link from a catch is asked first, and can stay and record it" {
  play(() => {
    shop = three_line_shop()
    tab = open_ticked_run(shop)
    begin_catch(tab, allergens, note: "nuts missing", is_serious: true)
    tab.click("Mistakes")
    expect question(tab).contains("“Allergens”")
    tab.click(stay)
    expect tab.value(note_on(allergens)) == "nuts missing" and tab.is_checked(box_on(allergens))
    expect tab.is_disabled("Complete run")

    for button in ["Record catch", "Complete run"] { tab.click(button) }
    record = shop.record(allergens)
    expect tab.is_visible("Completed")
    expect (record.catches, record.serious_catches, record.wait) == (1, 1, 100)
  })
}

test "someone who goes Back from a catch with no words is asked first, and leaving cancels it" {
  play(() => {
    tab = open_ticked_run(three_line_shop())
    begin_catch(tab, allergens, is_serious: true)
    tab.back()
    expect question(tab).contains("“Allergens”")
    tab.click(leave)
    tab.click("Continue Menus")
    expect tab.count(css(".catch")) == 0 and tab.texts(on(allergens, ".signed")) == ["Ticked by Bo"]

    tab.click("Mistakes")
    expect question(tab) == "" and tab.address().ends_with("/mistakes")
  })
}
