import calls { Seen }
import test_tabs { BrowserTab, css }
import server/scenarios { wait }
import ./helpers { Shop, allergens, ink, new_shop, spelling, staple, suggestions_on, verdict_on }
import ./lines
import ./main { play }
import ./mistakes { Report }

with scenarios

// Allergens catches three problems and Ink one. Spelling is ticked in run 2, which had a typo.
// Paper is only in the last of the four runs, and catches something there. A fifth run is called
// off, and a sixth is still open.
fn busy_shop() -> Shop {
  shop = new_shop()
  shop.deliver(times: 2, caught: [allergens])
  shop.deliver(caught: [allergens, ink])
  shop.deliver(caught: [shop.add_line("Paper")])
  shop.report(:line(spelling), run: 2)
  shop.report(:gap)
  shop.call_off(shop.start_run("Posters"))
  shop.tick(shop.start_run("Menus"), spelling)
  shop
}

fn table_column(tab: BrowserTab, position: Int) -> List<Text> {
  tab.texts(css(".ranking td:nth-child({position})"))
}

test "the review ranks the lines, and shows what each has done" with test_tabs {
  play(() => {
    shop = busy_shop()
    tab = shop.open(shop.bo, "/review")
    expect tab.texts(css(".stats dd")) == ["4", "5", "2", "4 of 4"]
    expect tab.texts(css(".ranking .line-text")) == ["Allergens", "Paper", "Ink", "Spelling"]
    expect tab.texts(css(".rank")) == ["1", "2", "2", "4"]
    expect tab.texts(css(".catches b")) == ["3", "1", "1", "0"]
    expect table_column(tab, 4) == ["4", "1", "4", "4"]
    expect table_column(tab, 5) == ["0", "0", "0", "1"]
    expect tab.texts(css(".ranking .verdict"))[2..] == ["Catching problems", "Ticked, but missed"]
    expect ["100%", " 33%", " 0%"].map(width => tab.count(css(".bar[style*='{width}']")))
      == [1, 2, 1]

    expect tab.count(css(".strip .caught")) == 5 and tab.count(css(".strip .fine")) == 7
    expect tab.count(css(".strip .square")) == 40
    tab.click("Flyers: Ticked, but a mistake got past")
    expect tab.address().ends_with("/runs/2")
  })
}

test "the review of a new checklist is all zeros" with test_tabs {
  play(() => {
    shop = new_shop(line_count: 0)
    tab = shop.open(shop.bo, "/review")
    expect tab.texts(css(".stats dd")) == ["0", "0", "0", "0 of 4"]
    expect tab.is_visible("The list has no lines.")
  })
}

test "the ranking has every line of the longest list" with test_tabs {
  play(() => {
    shop = new_shop(line_count: 0, max_lines: 30)
    for n in 1..=30 { _ = shop.add_line("Line {n}") }
    expect shop.open(shop.bo, "/review").count(css(".rank")) == 30
  })
}

test "a line's last ten runs are the last to be completed, whenever they started" {
  play(() => {
    shop = new_shop()
    slow = shop.start_run("Catalog")
    shop.deliver(times: 10)
    expect shop.suggested() == [spelling, allergens, ink]
    shop.finish(slow, caught: [allergens])
    expect shop.suggested() == [spelling, ink]
  })
}

test "relinking a mistake starts the new line's count again, and rewording it doesn't" {
  play(() => {
    shop = new_shop()
    shop.report(:line(spelling))
    shop.deliver(times: 10)
    mistake = copy shop.mistakes()[0]
    reworded = Report { ..mistake.report, description: "Nuts missing" }
    shop.correct(mistake, reworded)
    expect shop.suggested() == [allergens, ink, spelling]

    shop.correct(shop.mistakes()[0], Report { ..reworded, link: :line(allergens) })
    expect shop.suggested() == [spelling, ink]
  })
}

test "one checklist's history doesn't count toward another's" {
  play(() => {
    second = busy_shop().second_checklist()
    second.deliver()
    found = second.review()
    expect (found.completed_runs, found.catches, found.mistakes, found.retired.size) == (1, 0, 0, 0)
  })
}

// ## Findings, and what the owner does about them

fn findings(tab: BrowserTab) -> List<Text> {
  tab.texts(css(".finding .badge, .finding .line-text"))
}

test "the review points out a line that was ticked despite a mistake, and a gap" with test_tabs {
  play(() => {
    shop = busy_shop()
    tab = shop.open(shop.bo)
    expect tab.texts(css(".lines .verdict")) == ["Ticked, but missed"]
    tab.click("2 things to review")
    expect findings(tab) == [
      "Ticked, but missed",
      "Spelling",
      "Gap in the list",
      "1 recent mistake that no line covers",
    ]
    expect tab.has_text(css(".findings"), "Marked fine on 1 delivery")
    expect tab.count(css(".finding button")) == 0
    tab.click("See the gaps")
    expect tab.texts(css(".linked")) == ["Gap in the list"]

    shop.deliver(times: 10)
    expect shop.review().recent_gaps == 0
  })
}

test "the owner keeps one suggested line, and retires another until it's needed" with test_tabs {
  play(() => {
    shop = new_shop()
    shop.deliver(caught: [ink])
    shop.deliver(times: 10, caught: [allergens])
    tab = shop.open(shop.ann, "/review")
    expect findings(tab) == ["Could be retired", "Spelling", "Could be retired", "Ink"]
    expect tab.has_text(css(".finding:nth-child(1)"), "in its last 11 completed runs")
    expect tab.has_text(css(".finding:nth-child(2)"), "in its last 10 completed runs")
    tab.click("Keep Spelling")
    wait(1s)
    tab.click("Retire Ink")
    tab.click("Retire it")
    expect findings(tab).is_empty()
    expect tab.texts(css(".retired small")) == ["Retired Mar 1, 2027 · 1 catch in 11 runs"]
    expect tab.texts(css(".stats dd")) == ["11", "11", "0", "2 of 4"]

    shop.report(:line(ink))
    wait(10s)
    expect findings(tab) == ["Needed again", "Ink"]
    tab.click(css(".finding button"))
    expect tab.texts(css(".ranking .verdict"))
      == ["Catching problems", "Recent mistake", "Quiet for 0 of 10"]
  })
}

test "a retired line is needed again once an older report is linked to it, but not reworded" {
  play(() => {
    shop = new_shop()
    shop.report(:line(allergens))
    wait(1m)
    for line_id in [allergens, ink] { shop.retire(line_id) }
    wait(1m)

    mistake = copy shop.mistakes()[0]
    reworded = Report { ..mistake.report, description: "Smudged" }
    shop.correct(mistake, reworded)
    expect shop.record(allergens).verdict == :retired

    shop.correct(shop.mistakes()[0], Report { ..reworded, link: :line(ink) })
    expect shop.record(ink).verdict == :wanted_back(:a_mistake)
  })
}

test "a retired line that catches something is needed again, for ten more runs" with test_tabs {
  play(() => {
    shop = new_shop()
    number = shop.start_run("Menus")
    shop.retire(allergens)
    shop.record_catch(number, allergens, "Nuts missing")
    tab = shop.open(shop.ann)
    tab.click("1 thing to review")
    expect findings(tab) == ["Needed again", "Allergens"]
    expect tab.is_visible("It has caught a problem since it was retired.")

    shop.undo(number, allergens)
    expect shop.record(allergens).verdict == :retired

    // Runs that are completed while this one is open don't count toward its ten.
    shop.record_catch(number, allergens, "Nuts missing")
    shop.deliver(times: 10)
    expect shop.record(allergens).verdict == :wanted_back(:a_catch)
    shop.call_off(number)
    shop.call_off(shop.start_run("Posters"))
    shop.deliver(times: 9)
    expect shop.record(allergens).verdict == :wanted_back(:a_catch)
    shop.deliver()
    expect shop.record(allergens).verdict == :retired and shop.record(allergens).catches == 1
  })
}

test "a line isn't needed again for a tick, or for a catch from before it was last retired" {
  play(() => {
    shop = new_shop()
    number = shop.start_run("Menus")
    was_retired_before = each(false, true)
    if was_retired_before { shop.retire(allergens) }
    shop.record_catch(number, allergens, "Nuts missing")
    if was_retired_before { shop.ann.send(Server.lines.restore(shop.id, allergens)) }
    for line_id in [allergens, ink] { shop.retire(line_id) }
    for line_id in [spelling, ink] { shop.tick(number, line_id) }
    for line_id in [allergens, ink] { expect shop.record(line_id).verdict == :retired }
    shop.complete(number, [allergens])
    for line_id in [allergens, ink] { expect shop.record(line_id).verdict == :retired }
  })
}

test "a line that's needed again says whether that's for a mistake, or a catch too" with test_tabs {
  play(() => {
    shop = new_shop()
    number = shop.start_run("Menus")
    shop.retire(allergens)
    shop.report(:line(allergens))
    tab = shop.open(shop.bo, "/review/{allergens}")
    expect tab.is_visible("A mistake has been linked to it since it was retired.")
    shop.finish(number, caught: [allergens])
    tab.reload()
    expect tab.is_visible(
      "It has caught a problem, and a mistake has been linked to it, since it was retired."
    )
  })
}

test "a line that's kept or brought back gets ten more runs" {
  play(() => {
    shop = new_shop()
    shop.deliver(times: 10)
    shop.ann.send(Server.lines.keep(shop.id, spelling))
    shop.retire(ink)
    shop.ann.send(Server.lines.restore(shop.id, ink))
    shop.deliver(times: 9)
    expect shop.suggested() == [allergens]
    shop.deliver()
    expect shop.suggested() == [allergens, spelling, ink]
  })
}

test "a line isn't retired on a suggestion that a catch or a mistake has overtaken" {
  play(() => {
    shop = new_shop()
    shop.deliver(times: 10)
    retiring = Server.lines.retire(shop.id, Seen.of(shop.record(spelling)))
    if each(true, false) { shop.deliver(caught: [spelling]) } else { shop.report(:line(spelling)) }
    expect shop.ann.send(retiring) fails e
      and e.message.contains("Look again before you retire it.")
    expect shop.line_ids().has(spelling)
  })
}

test "the owner is warned before retiring a line that isn't suggested" with test_tabs {
  play(() => {
    shop = busy_shop()
    tab = shop.open(shop.ann)
    tab.click("Actions for Spelling")
    tab.click("Retire")
    expect tab.has_text(
      css("dialog"),
      "isn't suggested for retirement. It has 4 runs, 0 catches and 1 linked mistake (none serious).",
    )
    tab.click("Retire it")
    expect shop.record(spelling).verdict is :retired
  })
}

test "a retirement on the first screen is stopped by a catch that comes as it's confirmed"
    with test_tabs {
  play(() => {
    shop = new_shop()
    tab = shop.open(shop.ann)
    tab.click("Actions for Spelling")
    tab.click("Retire")
    shop.deliver(caught: [spelling])
    wait(3s)
    tab.click("Retire it")
    expect tab.has_text(css("body"), "has changed since") and shop.line_ids().has(spelling)
  })
}

test "retired lines are listed with the latest first" with test_tabs {
  play(() => {
    shop = new_shop()
    for line_id in [allergens, spelling, ink] {
      shop.retire(line_id)
      wait(1m)
    }

    tab = shop.open(shop.bo, "/review")
    expect tab.texts(css(".retired .line-text")) == ["Ink", "Spelling", "Allergens"]
  })
}

// ## Each line's own wait

test "three catches earn a line thirty quiet runs, and so does keeping it" with test_tabs {
  play(() => {
    shop = new_shop(line_count: 4)
    shop.deliver(times: 2, caught: [spelling])
    shop.finish(shop.start_run("Menus"), caught: [spelling, ink])
    shop.deliver(times: 10)
    tab = shop.open(shop.ann, "/review/{spelling}")
    expect tab.texts(css(".summary .verdict, .summary p")) == [
      "Quiet for 10 of 30",
      "It takes 30 quiet runs in a row to be suggested for retirement, and it has had 10.",
    ]

    tab.click("Review")
    expect suggestions_on(tab) == ["Allergens", "Staple", "Ink"]
    shop.deliver(times: 19)
    expect verdict_on(tab, spelling) == ["Quiet for 29 of 30"]
    shop.deliver()
    expect verdict_on(tab, spelling) == ["Could be retired"]
    expect suggestions_on(tab) == ["Allergens", "Staple", "Ink", "Spelling"]
    figures = "It has 33 runs, 3 catches (none serious) and 0 linked mistakes. Its latest catch was in “Menus”."
    expect tab.texts(css(".figures"))[3] == figures
    tab.click("Retire Spelling")
    expect tab.has_text(css("dialog"), figures)
      and not tab.has_text(css("dialog"), "isn't suggested")
    tab.click("Cancel")
    wait(1s)
    tab.click("Keep Spelling")
    expect tab.is_visible("Kept. It won't be suggested again for 30 runs.")
    expect verdict_on(tab, spelling) == ["Quiet for 0 of 30"]
  })
}

test "seven catches earn fifty quiet runs, and a serious one that's undone earns none"
    with test_tabs {
  play(() => {
    shop = new_shop(line_count: 4)
    shop.deliver(times: 7, caught: [spelling])
    shop.deliver(times: 49)
    tab = shop.open(shop.ann, "/review")
    expect verdict_on(tab, spelling) == ["Quiet for 49 of 50"]
    shop.deliver()
    expect verdict_on(tab, spelling) == ["Could be retired"]

    bo = shop.open(shop.bo, "/runs/{shop.start_run("Menus")}")
    for button in ["Spelling: caught a problem", "Serious", "Record catch"] { bo.click(button) }
    expect verdict_on(tab, spelling) == ["Catching problems"] and shop.record(spelling).wait == 100
    bo.click("Spelling: undo")
    expect verdict_on(tab, spelling) == ["Could be retired"] and shop.record(spelling).wait == 50
    expect tab.has_text(css(".finding:last-child"), "It has 57 runs, 7 catches (none serious)")
  })
}

test "a wait follows a report that's corrected, relinked or withdrawn" with test_tabs {
  play(() => {
    shop = new_shop(line_count: 4)
    shop.deliver(times: 12)
    shop.report(:line(ink), run: 12, is_serious: true)
    tab = shop.open(shop.ann, "/review")
    expect verdict_on(tab, ink) == ["Ticked, but missed"]
    shop.deliver(times: 10)
    expect verdict_on(tab, ink) == ["Quiet for 10 of 100"]

    mistake = copy shop.mistakes()[0]
    mild = Report { ..mistake.report, is_serious: false }
    expect shop.correct(mistake, mild, by: shop.new_member("Cy")) fails e and e.kind is :forbidden
    shop.correct(mistake, mild)
    expect suggestions_on(tab) == ["Spelling", "Allergens", "Staple", "Ink"]

    relinked = Report { ..mistake.report, link: :line(staple) }
    shop.correct(shop.mistakes()[0], relinked, by: shop.ann)
    expect verdict_on(tab, staple) == ["Ticked, but missed"]
    expect shop.records().map(record => record.wait) == [10, 10, 10, 100]
    expect suggestions_on(tab) == ["Spelling", "Allergens", "Ink"]

    shop.withdraw(shop.mistakes()[0], by: shop.ann)
    expect verdict_on(tab, staple) == ["Could be retired"]
  })
}

test "a serious catch puts a line last among the suggestions, and leaves its rank alone"
    with test_tabs {
  set_time_limit(2m)
  play(() => {
    shop = new_shop(line_count: 4)
    shop.finish(shop.start_run("Menus"), caught: [spelling, allergens], serious: [allergens])
    shop.deliver(caught: [spelling])
    shop.deliver(times: 98)
    tab = shop.open(shop.bo, "/review")
    expect verdict_on(tab, allergens) == ["Quiet for 99 of 100"]
    shop.deliver()
    expect suggestions_on(tab) == ["Ink", "Staple", "Spelling", "Allergens"]
    expect tab.texts(css(".figures")) == [
      "It has 101 runs, 0 catches and 0 linked mistakes.",
      "It has 101 runs, 0 catches and 0 linked mistakes.",
      "It has 101 runs, 2 catches (none serious) and 0 linked mistakes. Its latest catch was in “Flyers”.",
      "It has 101 runs, 1 catch (1 serious) and 0 linked mistakes. Its latest catch was in “Menus”.",
    ]
    expect tab.texts(css(".ranking .line-text")) == ["Spelling", "Allergens", "Ink", "Staple"]
    expect table_column(tab, 3) == ["0", "1", "0", "0"]
  })
}

test "a line's latest catch is the last to be recorded, whenever its run ends" {
  play(() => {
    shop = new_shop()
    slow = shop.start_run("Catalog")
    shop.record_catch(slow, spelling)
    wait(1m)
    shop.deliver(caught: [spelling, allergens])
    wait(1m)
    shop.record_catch(slow, allergens)
    if each(true, false) { shop.call_off(slow) }
    expect shop.records().map(record => record.latest_catch) == ["Flyers", "Catalog", none]
  })
}

// ## One line

test "a line's screen has its own catches and mistakes, newest first" with test_tabs {
  play(() => {
    shop = busy_shop()
    for description in ["Nuts missing", "Milk missing"] {
      shop.report(:line(allergens), description: description)
    }

    shop.deliver()
    tab = shop.open(shop.bo)
    tab.click("Allergens")
    expect tab.texts(css(".stats dd")) == ["5", "3", "2", "1", "30"]
    expect tab.texts(css(".note")) == ["Problem in run 3", "Problem in run 2", "Problem in run 1"]
    expect tab.texts(css(".description")) == ["Milk missing", "Nuts missing"]
    expect tab.attribute(css(".strip > :nth-child(6)"), "href") == "/checklists/{shop.id}/runs/1"
    expect tab.attribute(css(".strip > :last-child"), "href") == "/checklists/{shop.id}/runs/7"
    tab.visit("/checklists/{shop.id}/review/9")
    expect tab.is_visible("This checklist has no such line.")
  })
}

test "a line's screen lists its latest twenty of each, and says if there are more" with test_tabs {
  play(() => {
    shop = new_shop(line_count: 4, max_lines: 5)
    for n in 1..=21 {
      number = shop.ticked_run("Flyers")
      shop.record_catch(number, spelling, "Catch {n}")
      shop.complete(number, [spelling])
    }

    for n in 1..=20 { shop.report(:line(spelling), description: "Mistake {n}") }
    tab = shop.open(shop.ann, "/review/{spelling}")
    expect tab.texts(css(".verdict")) == ["Catching problems"]
    expect tab.texts(css(".stats dd")) == ["21", "21", "20", "0", "50"]
    expect tab.texts(css(".note")) == List.filled_by(20, i => "Catch {21 - i}")
    expect tab.texts(css(".description")) == List.filled_by(20, i => "Mistake {20 - i}")
    expect tab.texts(css("section:first-child > p")) == ["These are the latest 20 of 21."]
    expect tab.count(css("section:last-child > p")) == 0
  })
}
