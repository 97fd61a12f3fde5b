import test_tabs { css }
import server/scenarios { wait }
import ./helpers { allergens, ink, new_shop, spelling }
import ./main { play }

with scenarios, test_tabs

test "a member reports a mistake from the run that it got past" {
  play(() => {
    shop = new_shop()
    shop.finish(shop.start_run("Menus"))
    tab = shop.open(shop.bo, "/runs/1")
    tab.click("Report a mistake")
    tab.type("What went wrong?", "Desert for dessert")
    tab.click("Report it")
    expect tab.count(css(".field-error")) == 1 and shop.mistakes().is_empty()

    tab.click("Yes, a line covers this")
    tab.type("Which line?", "Spelling")
    tab.set_network(:lost_reply(1))
    tab.click("Report it")
    wait(45s)
    expect tab.texts(css(".mistake .description")) == ["Desert for dessert"]
    expect tab.texts(css(".linked")) == ["Ticked as fine Spelling"]
    expect tab.texts(css(".missed .line-text")) == ["Spelling"]

    shop.deliver()
    expect shop.open(shop.bo, "/runs/2").count(css(".mistake, .missed")) == 0
  })
}

test "a member finds a delivery and reports a gap, and the owner adds a line for it" {
  play(() => {
    shop = new_shop()
    for delivery in ["Menus", "Posters"] { shop.finish(shop.start_run(delivery)) }
    bo = shop.open(shop.bo, "/mistakes")
    expect bo.is_visible("No mistakes reported")
    bo.click("Report a mistake")
    bo.type("What went wrong?", "Smudged")
    bo.type("Which delivery?", "men")
    expect bo.texts(css("[role=option]")) == ["Menus (run 1)"]
    bo.click("Menus (run 1)")
    bo.click("No, it's a gap in the list")
    bo.click("Report it")
    expect bo.is_visible("Gaps (1)") and not bo.is_visible("Add a line for Smudged")

    ann = shop.open(shop.ann, "/mistakes")
    ann.click("Add a line for Smudged")
    ann.type("What to check", "Ink is dry")
    ann.click("Add to the list")
    expect ann.is_visible("Gaps (0)")
      and ann.texts(css(".linked")) == ["Wasn't in that run Ink is dry"]
  })
}

test "a new line isn't linked to a gap that was rewritten while the line was on its way" {
  play(() => {
    shop = new_shop()
    shop.report(:gap, description: "Smudged")
    ann = shop.open(shop.ann, "/mistakes")
    ann.click("Add a line for Smudged")
    ann.type("What to check", "Ink is dry")
    ann.set_network(:late_request(3s))
    ann.click("Add to the list")

    gap = copy shop.mistakes()[0]
    rewritten = Report { ..gap.report, description: "Wrong courier" }
    shop.correct(gap, rewritten)
    wait(10s)
    expect shop.mistakes()[0].report == rewritten and shop.line_ids().size == 3
    expect ann.has_text(css("dialog"), "Wrong courier")

    // What she typed is still there, so she can send it now that she has seen the change.
    ann.set_network(:ok)
    ann.click("Add to the list")
    expect shop.mistakes()[0].line_text == "Ink is dry"
  })
}

test "a serious mistake is labeled wherever it's shown, until it's corrected" {
  play(() => {
    shop = new_shop()
    shop.deliver()
    shop.report(:line(allergens), run: 1, description: "Milk missing")
    tab = shop.open(shop.bo, "/runs/1")
    tab.click("Report a mistake")
    expect not tab.is_checked("Serious")
    tab.type("What went wrong?", "Wrong dose")
    for choice in ["Serious", "Yes, a line covers this"] { tab.click(choice) }
    tab.type("Which line?", "Spelling")
    tab.click("Report it")
    expect tab.texts(css(".linked"))
      == ["Ticked as fine Allergens", "Serious Ticked as fine Spelling"]
    expect tab.texts(css(".missed small.danger"))
      == ["A serious mistake got past this line.", "A mistake got past this line."]

    tab.visit("/checklists/{shop.id}/runs/{shop.start_run("Menus")}")
    expect tab.texts(css(".reminder"))
      == ["Serious Slipped through recently: Wrong dose", "Slipped through recently: Milk missing"]
    tab.click("Checklist")
    expect tab.count(css(".strip .missed")) == 2 and tab.count(css(".strip .ringed")) == 1
    expect tab.is_visible("Flyers: Ticked, but a mistake got past (serious)")
    for screen in ["review/{spelling}", "mistakes"] {
      tab.visit("/checklists/{shop.id}/{screen}")
      expect tab.texts(css(".mistake:has(.serious) .description")) == ["Wrong dose"]
    }

    for button in ["Actions for Wrong dose", "Correct"] { tab.click(button) }
    expect tab.is_checked("Serious")
    for button in ["Serious", "Save"] { tab.click(button) }
    expect tab.count(css(".serious")) == 0
  })
}

type Decision = correct | withdraw | add_a_line

test "nothing that's decided about a report overrides a correction that hadn't been seen" {
  play(() => {
    shop = new_shop()
    shop.deliver()
    shop.report(:gap, description: "Smudged")
    ann = shop.open(shop.ann, "/mistakes")
    last_button = match each(Decision.all) {
      :correct => {
        for button in ["Actions for Smudged", "Correct"] { ann.click(button) }
        ann.type("What went wrong?", "Smeared")
        "Save"
      }
      :withdraw => {
        for button in ["Actions for Smudged", "Withdraw"] { ann.click(button) }
        "Withdraw it"
      }
      :add_a_line => {
        ann.click("Add a line for Smudged")
        ann.type("What to check", "Ink is dry")
        "Add to the list"
      }
    }

    ann.set_network(:late_request(3s))
    ann.click(last_button)
    gap = copy shop.mistakes()[0]
    corrected = each(
      Report { ..gap.report, description: "Wrong courier" },
      Report { ..gap.report, link: :line(ink) },
      Report { ..gap.report, run: "1" },
      Report { ..gap.report, is_serious: true },
    )
    shop.correct(gap, corrected)
    wait(10s)
    expect shop.mistakes().map(mistake => mistake.report) == [corrected]
  })
}

test "a reporter links their mistake to a retired line instead, and then withdraws it" {
  play(() => {
    shop = new_shop()
    shop.report(:line(spelling), description: "Lost")
    shop.retire(ink)
    tab = shop.open(shop.bo, "/mistakes")
    tab.click("Actions for Lost")
    tab.click("Correct")
    tab.type("Which line?", "Ink (retired)")
    tab.click("Save")
    expect tab.texts(css(".linked")) == ["Linked to Ink"]
    tab.click("Actions for Lost")
    tab.click("Withdraw")
    tab.click("Withdraw it")
    expect tab.is_visible("All (0)")
  })
}

test "the list is newest first, in pages, and can show just the gaps" {
  play(() => {
    shop = new_shop()
    shop.deliver(caught: [allergens])
    shop.report(:gap, description: "Torn")
    for n in 1..=21 {
      shop.report(:line(allergens), run: 1, description: "Box {n}")
    }

    tab = shop.open(shop.bo, "/mistakes?page=9")
    expect tab.texts(css(".description")) == ["Box 1", "Torn"] and tab.is_visible("All (22)")
    expect tab.texts(css(".linked")) == ["Caught something else Allergens", "Gap in the list"]
    tab.click("Gaps (1)")
    expect tab.texts(css(".description")) == ["Torn"]
  })
}
