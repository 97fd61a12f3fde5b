import test_tabs { css }
import server/scenarios { becomes_true, wait }
import ./helpers { allergens, new_shop, spelling }
import ./main { play }

with scenarios

test "a member starts a run, marks each line, and completes it" with test_tabs {
  play(() => {
    shop = new_shop()
    tab = shop.open(shop.bo)
    tab.type("What's about to go out?", "Menus")
    tab.click("Start a run")
    tab.click("Spelling: fine")
    tab.click("Allergens: caught a problem")
    tab.type("What was wrong?", "Nuts missing")
    tab.click("Record catch")
    expect tab.is_visible("2 of 3 marked · 1 catch") and tab.is_disabled("Complete run")
    expect tab.attribute(css("progress"), "max") == "3"

    tab.click("Ink: fine")
    tab.click("Complete run")
    expect tab.is_visible("Completed") and tab.count(css(".check button")) == 0
    expect tab.texts(css(".signed")) == ["Ticked by Bo", "Caught by Bo", "Ticked by Bo"]
    expect tab.texts(css(".caught q")) == ["Nuts missing"]
  })
}

test "a serious catch is labeled wherever it's shown, and the box starts off" with test_tabs {
  play(() => {
    shop = new_shop()
    tab = shop.open(shop.bo, "/runs/{shop.start_run("Menus")}")
    for button in ["Spelling: caught a problem", "Serious", "Cancel"] { tab.click(button) }
    for button in ["Spelling: caught a problem", "Record catch"] { tab.click(button) }
    for button in ["Allergens: caught a problem", "Serious", "Record catch"] { tab.click(button) }
    expect tab.count(css(".caught")) == 2
    expect tab.texts(css(".check:has(.serious) .line-text")) == ["Allergens"]

    tab.click("Checklist")
    expect tab.count(css(".strip .ringed")) == 1
      and tab.is_visible("Menus: Caught a problem (serious)")
    for (line_id, labels) in [(spelling, 0), (allergens, 1)] {
      tab.visit("/checklists/{shop.id}/review/{line_id}")
      expect tab.count(css(".list .serious")) == labels
    }
  })
}

test "two people share a run, which keeps a line that's retired meanwhile" with test_tabs {
  play(() => {
    shop = new_shop()
    bo = shop.open(shop.bo, "/runs/{shop.start_run("Menus")}")
    ann = shop.open(shop.ann)
    ann.click("Continue Menus")
    ann.click("Spelling: fine")
    expect becomes_true(5s, () => bo.is_visible("Ticked by Ann"))
    expect bo.count(css(".alert")) == 0

    shop.retire(allergens)
    expect becomes_true(
      5s,
      () => bo.has_text(css("main"), "The run keeps the lines it started with."),
    )
    expect bo.texts(css(".line-text")) == ["Spelling", "Allergens", "Ink"]
  })
}

test "the first tick on a line stands, and any teammate can undo it" with test_tabs {
  play(() => {
    shop = new_shop(line_count: 4, max_lines: 5)
    (cy, number) = (shop.new_member("Cy"), shop.start_run("Menus"))
    shop.tick(number, spelling)
    shop.tick(number, spelling, by: shop.ann)
    tab = shop.open(cy, "/runs/{number}")
    expect tab.texts(css(".signed")) == ["Ticked by Bo"] and tab.is_visible("1 of 4 marked")
    tab.click("Spelling: undo")
    expect tab.is_visible("0 of 4 marked")
  })
}

test "a slow tick gives way to a teammate's catch, and its sender is told" with test_tabs {
  play(() => {
    shop = new_shop()
    number = shop.start_run("Menus")
    tab = shop.open(shop.bo, "/runs/{number}")
    tab.set_network(:late_request(2s))
    tab.click("Spelling: fine")
    expect tab.count(css(".check.fine")) == 1
    shop.record_catch(number, spelling, "Typo", by: shop.ann)
    expect becomes_true(
      10s,
      () => tab.is_visible("A problem has already been caught on that line."),
    )
    expect tab.is_visible("Caught by Ann") and tab.count(css(".check.fine")) == 0
  })
}

test "a catch is undone, and the run is called off" with test_tabs {
  play(() => {
    shop = new_shop()
    tab = shop.open(shop.bo, "/runs/{shop.start_run("Menus")}")
    tab.click("Spelling: caught a problem")
    tab.click("Record catch")
    tab.click("Spelling: undo")
    expect tab.is_visible("0 of 3 marked") and not tab.is_visible("Record catch")
    tab.click("Call off")
    tab.click("Call it off")
    expect tab.has_text(css(".byline"), "Called off by Bo")
    tab.click("Checklist")
    expect not tab.is_visible("Continue Menus")
  })
}

test "a run is completed without complaint if the reply is lost" with test_tabs {
  play(() => {
    shop = new_shop()
    number = shop.ticked_run("Menus")
    tab = shop.open(shop.bo, "/runs/{number}")
    tab.set_network(:lost_reply(1))
    tab.click("Complete run")
    wait(45s)
    expect tab.is_visible("Completed") and not tab.has_text(css("body"), "can't be changed")
  })
}

test "Complete is stopped once if a teammate's catch has just come onto the screen" with test_tabs {
  play(() => {
    shop = new_shop()
    number = shop.ticked_run("Menus")
    tab = shop.open(shop.bo, "/runs/{number}")
    shop.record_catch(number, spelling, "Typo", by: shop.ann)
    wait(3s)
    tab.click("Complete run")
    expect tab.has_text(css("body"), "has changed since") and tab.is_visible("Under way")
    wait(1s)
    tab.click("Complete run")
    expect tab.is_visible("Completed")
  })
}
