// What a team sees as its owner sets mistakes aside, from the report to the review.
// reporting.tests calls the server directly.
import test_tabs { BrowserTab, css }
import server/scenarios { kill, wait }
import ./helpers { Shop, allergens, ink, new_shop, spelling, suggestions_on, verdict_on }
import ./main { play }
import ./mistakes { Report }

with scenarios, test_tabs

fn choose(tab: BrowserTab, description: Str, item: Str) {
  tab.click("Actions for {description}")
  tab.click(item)
}

// Ann picks an item from a mistake's menu.
fn decide(shop: Shop, description: Str, item: Str) {
  tab = shop.open(shop.ann, "/mistakes")
  choose(tab, description, item)
  tab.close()
}

// What Bo reads on one of the checklist's screens.
fn shown(shop: Shop, screen: Str, selector: Str) -> List<Text> {
  tab = shop.open(shop.bo, screen)
  texts = tab.texts(css(selector))
  tab.close()
  texts
}

fn label(shop: Shop, line_id: Int) -> Text { shown(shop, "/review/{line_id}", ".verdict")[0] }

fn set_aside_mistakes(shop: Shop) -> List<Text> {
  shown(shop, "/mistakes", ".mistake:has(.set-aside) .description")
}

// ## The owner's decision

test "the owner sets a mistake aside and counts it again, and it's labeled in every list" {
  play(() => {
    shop = new_shop()
    shop.deliver()
    shop.report(:line(spelling), run: 1, description: "Dropped")
    shop.report(:line(spelling), run: 1, description: "Typo")
    screen = each("/mistakes", "/runs/1", "/review/{spelling}")
    (ann, bo) = (shop.open(shop.ann, screen), shop.open(shop.bo, screen))
    bo.click("Actions for Dropped")
    expect bo.texts(css("[role=menuitem]")) == ["Correct", "Withdraw"]
    bo.press("escape")
    choose(ann, "Dropped", "Set aside")
    wait(10s)
    for tab in [ann, bo] {
      expect tab.texts(css(".mistake:has(.set-aside) p"))
        == ["Dropped", "Set aside Ticked as fine Spelling"]
      tab.click("Actions for Dropped")
    }

    expect bo.texts(css("[role=menuitem]")) == ["Correct", "Withdraw"]
    expect ann.texts(css("[role=menuitem]")) == ["Correct", "Count it again", "Withdraw"]
    ann.click("Count it again")
    expect ann.texts(css(".linked")) == ["Ticked as fine Spelling", "Ticked as fine Spelling"]
  })
}

test "the owner is told why a serious mistake can't be set aside" {
  play(() => {
    shop = new_shop()
    shop.report(:gap, description: "Wrong dose", is_serious: true)
    ann = shop.open(shop.ann, "/mistakes")
    choose(ann, "Wrong dose", "Set aside")
    expect ann.has_text(css("body"), "That mistake is marked as serious, so it can't be set aside.")
    expect not shop.mistakes()[0].is_set_aside
  })
}

test "the owner is told why a report that has just changed can't be set aside" {
  play(() => {
    shop = new_shop()
    shop.deliver()
    shop.report(:gap, description: "Dropped")
    ann = shop.open(shop.ann, "/mistakes")
    ann.click("Actions for Dropped")
    ann.set_network(:late_request(3s))
    ann.click("Set aside")
    gap = copy shop.mistakes()[0]
    shop.correct(
      gap,
      each(
        Report { ..gap.report, description: "Badly packed" },
        Report { ..gap.report, link: :line(ink) },
        Report { ..gap.report, run: "1" },
      ),
    )

    wait(5s)
    expect ann.has_text(css("body"), "That report has changed since you saw it.")
    expect not shop.mistakes()[0].is_set_aside
  })
}

test "a mistake is only set aside while it isn't serious" {
  play(() => {
    shop = new_shop()
    shop.deliver(times: 4)
    shop.report(:line(allergens), run: 4, description: "Nuts")
    mild = copy shop.mistakes()[0].report
    serious = Report { ..mild, is_serious: true }
    ann = shop.open(shop.ann, "/mistakes")
    ann.set_network(:late_request(3s))
    choose(ann, "Nuts", "Set aside")
    shop.correct(shop.mistakes()[0], serious)
    wait(5s)
    expect ann.has_text(css("body"), "That mistake is marked as serious, so it can't be set aside.")
    expect set_aside_mistakes(shop).is_empty()

    shop.correct(shop.mistakes()[0], mild)
    decide(shop, "Nuts", "Set aside")
    expect set_aside_mistakes(shop) == ["Nuts"]

    shop.correct(shop.mistakes()[0], serious)
    expect set_aside_mistakes(shop).is_empty()
    expect shown(shop, "/review/{allergens}", ".verdict, .stats dd")
      == ["Ticked, but missed", "4", "0", "1", "0", "100"]
  })
}

test "its reporter or the owner can withdraw a mistake that's set aside" {
  play(() => {
    shop = new_shop()
    shop.deliver(times: 4)
    shop.report(:line(ink), run: 4, description: "Dropped")
    decide(shop, "Dropped", "Set aside")
    expect label(shop, ink) == "Quiet for 4 of 10"

    tab = shop.open(if each(true, false) { shop.ann } else { shop.bo }, "/review/{ink}")
    choose(tab, "Dropped", "Withdraw")
    tab.click("Withdraw it")
    expect tab.texts(css(".stats dd")) == ["4", "0", "0", "4", "10"]
  })
}

// ## What it still counts for

test "a mistake that's set aside leaves its line's label, squares, run and reminders, for good" {
  play(() => {
    (shop, dropped) = (new_shop(), "The courier dropped the box")
    shop.deliver(times: 5)
    shop.report(:line(ink), run: 5, description: dropped)
    expect label(shop, ink) == "Ticked, but missed"
    expect shown(shop, "/runs/5", ".missed small.danger") == ["A mistake got past this line."]

    ann = shop.open(shop.ann, "/mistakes")
    ann.set_network(:lost_reply(1))
    choose(ann, dropped, "Set aside")
    wait(45s)
    expect ann.texts(css(".set-aside")) == ["Set aside"]
    expect shop.start_run("Menus") == 6
    if each(false, true) {
      kill()
      scenarios.start([])
    }

    bo = shop.open(shop.bo, "/review/{ink}")
    expect bo.texts(css(".verdict")) == ["Quiet for 5 of 10"]
    expect bo.count(css(".strip a")) == 5 and bo.count(css(".strip .fine")) == 5
    expect bo.texts(css(".stats dd")) == ["5", "0", "1", "5", "10"]
    expect bo.texts(css(".mistake p")) == [dropped, "Set aside Ticked as fine Ink"]
    bo.click("Actions for {dropped}")
    expect bo.texts(css("[role=menuitem]")) == ["Correct", "Withdraw"]

    expect shown(shop, "/review", ".finding").is_empty()
    expect shown(shop, "/review", ".stats dd") == ["5", "0", "1", "3 of 4"]
    expect shown(shop, "/runs", "td .danger") == ["1"]
    expect shown(shop, "/runs/5", ".missed, .check .danger").is_empty()
    expect shown(shop, "/runs/5", ".mistake .description") == [dropped]
    expect shown(shop, "/runs/6", ".reminder, .line-text") == ["Spelling", "Allergens", "Ink"]
  })
}

test "a mistake that counts again does so from when it was linked" {
  play(() => {
    shop = new_shop()
    shop.deliver(times: 5)
    shop.report(:line(ink), run: 5, description: "Dropped")
    decide(shop, "Dropped", "Set aside")
    shop.deliver(times: 3)
    expect label(shop, ink) == "Quiet for 8 of 10"

    decide(shop, "Dropped", "Count it again")
    expect label(shop, ink) == "Ticked, but missed" and shop.record(ink).quiet_runs == 3
    shop.deliver(times: 6)
    expect label(shop, ink) == "Ticked, but missed"
    shop.deliver()
    expect label(shop, ink) == "Could be retired"
  })
}

test "a line's other mistake still counts until it's set aside too, and both stay on its card" {
  play(() => {
    shop = new_shop()
    shop.deliver(times: 3, caught: [spelling])
    shop.deliver(times: 17)
    shop.report(:line(spelling), run: 19, description: "Old logo")
    shop.report(:line(spelling), run: 20, description: "Old address")
    decide(shop, "Old address", "Set aside")
    expect label(shop, spelling) == "Ticked, but missed" and shop.record(spelling).misses == 1
    bo = shop.open(shop.bo, "/runs/{shop.start_run("Menus")}")
    expect bo.texts(css(".reminder")) == ["Slipped through recently: Old logo"]

    decide(shop, "Old logo", "Set aside")
    wait(10s)
    expect label(shop, spelling) == "Quiet for 17 of 30" and bo.count(css(".reminder")) == 0
    bo.close()
    shop.finish(21)
    shop.deliver(times: 11)
    expect label(shop, spelling) == "Quiet for 29 of 30"
    shop.deliver()
    expect shown(shop, "/review", ".finding:last-child :is(.verdict, .line-text, .figures)") == [
      "Could be retired",
      "Spelling",
      "It has 33 runs, 3 catches (none serious) and 2 linked mistakes (none serious). Its latest catch was in “Flyers”.",
    ]
  })
}

test "a gap that's set aside isn't worth a look, and counts again once a line is added for it" {
  play(() => {
    shop = new_shop()
    shop.deliver(times: 2)
    shop.report(:gap, description: "Torn")
    expect shown(shop, "", "a.button[href$='/review']") == ["1 thing to review"]

    decide(shop, "Torn", "Set aside")
    expect shown(shop, "", "a.button[href$='/review']").is_empty()
    expect shown(shop, "/review", ".finding").is_empty()
    expect shown(shop, "/review", ".stats dd") == ["2", "0", "1", "3 of 4"]
    ann = shop.open(shop.ann, "/mistakes?only_gaps=true")
    expect ann.is_visible("Gaps (1)")
    expect ann.texts(css(".mistake p")) == ["Torn", "Set aside Gap in the list"]

    ann.click("Add a line for Torn")
    ann.type("What to check", "Paper")
    ann.click("Add to the list")
    expect set_aside_mistakes(shop).is_empty() and label(shop, 4) == "Recent mistake"
  })
}

test "a retired line isn't needed again for a mistake that's set aside" {
  play(() => {
    shop = new_shop()
    shop.deliver(times: 3)
    shop.retire(ink)
    shop.report(:line(ink), description: "Smuged")
    expect label(shop, ink) == "Needed again"
    decide(shop, "Smuged", "Set aside")
    expect label(shop, ink) == "Retired"

    bo = shop.open(shop.bo, "/mistakes")
    choose(bo, "Smuged", "Correct")
    bo.type("What went wrong?", "Smudged")
    bo.click("Save")
    expect set_aside_mistakes(shop) == ["Smudged"] and label(shop, ink) == "Retired"

    choose(bo, "Smudged", "Correct")
    bo.type("Which line?", "Allergens")
    bo.click("Save")
    expect set_aside_mistakes(shop).is_empty() and label(shop, allergens) == "Recent mistake"
  })
}

test "a run is still missed, and the next reminded, if only one of its two mistakes is set aside" {
  play(() => {
    shop = new_shop()
    shop.deliver()
    for description in ["Typo", "Dropped"] {
      shop.report(:line(spelling), run: 1, description: description)
    }

    shop.report(:gap)
    (gap, dropped, typo) =
      (copy shop.mistakes()[0], copy shop.mistakes()[1], copy shop.mistakes()[2])
    open = shop.start_run("Menus")
    shop.set_aside(dropped)
    expect shop.record(spelling).misses == 1 and shop.sheet(1).checks[0].has_mistake
    expect shop.sheet(open).checks[0].reminder?.description == "Typo"
    expect shop.review().recent_gaps == 1

    for mistake in [typo, gap] { shop.set_aside(mistake) }
    expect shop.record(spelling).misses == 0 and not shop.sheet(1).checks[0].has_mistake
    expect shop.sheet(open).checks[0].reminder is none
    expect shop.review().recent_gaps == 0
  })
}

// ## Holding back a suggestion

test "a mistake that's set aside in one of a line's last ten runs puts off its suggestion" {
  play(() => {
    shop = new_shop(line_count: 4)
    shop.deliver(times: 12)
    shop.report(:line(ink), run: 12)
    shop.report(:line(spelling), run: 2)
    shop.report(:line(allergens))
    for mistake in shop.mistakes() { shop.set_aside(mistake) }
    tab = shop.open(shop.ann, "/review/{ink}")
    expect tab.texts(css(".summary .verdict, .summary p")) == [
      "Quiet for 12 runs",
      "It has had enough quiet runs, but a mistake that's set aside is still linked to it. It won't be suggested for retirement until it has had 10 runs since that delivery.",
    ]

    tab.click("Review")
    expect suggestions_on(tab) == ["Staple", "Spelling", "Allergens"]
    expect tab.texts(css(".finding .muted"))[..2] == [
      "No catches and no linked mistakes in its last 12 completed runs, and it needed 10.",
      "No catches and no linked mistakes in its last 12 completed runs, apart from any that are set aside, and it needed 10.",
    ]

    shop.deliver(times: 9)
    expect verdict_on(tab, ink) == ["Quiet for 21 runs"]
    shop.deliver()
    expect suggestions_on(tab) == ["Staple", "Spelling", "Allergens", "Ink"]
  })
}

test "a mistake that's set aside only holds a line back from one of its own last ten runs" {
  play(() => {
    shop = new_shop()
    slow = shop.start_run("Menus")
    paper = shop.add_line("Paper")
    shop.deliver(times: 10)
    shop.finish(slow)
    expect label(shop, paper) == "Could be retired"
    shop.report(:line(paper), run: slow, description: "Torn")
    decide(shop, "Torn", "Set aside")
    expect label(shop, paper) == "Could be retired"

    shop.report(:line(paper), run: 11, description: "Damp")
    decide(shop, "Damp", "Set aside")
    expect label(shop, paper) == "Quiet for 10 runs"
    shop.deliver(times: 9)
    expect label(shop, paper) == "Quiet for 19 runs"
    shop.deliver()
    expect label(shop, paper) == "Could be retired"
  })
}
