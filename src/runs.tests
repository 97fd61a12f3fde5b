import test_tabs { css }
import server/scenarios { becomes_true, wait }
import ./helpers { new_shop, quantity, spelling }
import ./main { play }
import ./running

with scenarios

test "a member starts a run, marks each line, and completes it" with test_tabs {
  play(() => {
    shop = new_shop()
    tab = shop.open(shop.bo)
    tab.type("What's about to go out?", "Menus")
    tab.click("Start a run")
    tab.click("Spelling: fine")
    tab.click("Quantity: caught a problem")
    tab.type("What was wrong?", "Ten short")
    tab.click("Record catch")
    expect tab.is_visible("2 of 3 marked · 1 catch") and tab.is_disabled("Complete run")
    expect tab.attribute(css("progress"), "max") == "3"

    tab.click("Address: fine")
    tab.click("Complete run")
    expect tab.is_visible("Completed") and tab.count(css(".check button")) == 0
    expect tab.texts(css(".signed")) == ["Ticked by Bo", "Caught by Bo", "Ticked by Bo"]
    expect tab.texts(css(".caught q")) == ["Ten short"]
  })
}

test "two people share a run, which keeps a line that's retired meanwhile" with test_tabs {
  play(() => {
    shop = new_shop()
    bo = shop.open(shop.bo, "/runs/{shop.start_run("Menus")}")
    ann = shop.open(shop.ann)
    ann.click("Continue Menus")
    ann.click("Spelling: fine")
    expect becomes_true(5s, () => bo.is_visible("Ticked by Ann"))
    expect bo.count(css(".alert")) == 0

    shop.retire(quantity)
    expect becomes_true(
      5s,
      () => bo.has_text(css("main"), "The run keeps the lines it started with."),
    )
    expect bo.texts(css(".line-text")) == ["Spelling", "Quantity", "Address"]
  })
}

test "a slow tick gives way to a teammate's catch, and its sender is told" with test_tabs {
  play(() => {
    shop = new_shop()
    number = shop.start_run("Menus")
    tab = shop.open(shop.bo, "/runs/{number}")
    tab.set_network(:late_request(2s))
    tab.click("Spelling: fine")
    expect tab.count(css(".check.fine")) == 1
    shop.ann.send(Server.running.mark_caught(shop.id, number, spelling, "Typo"))
    expect becomes_true(
      10s,
      () => tab.is_visible("A problem has already been caught on that line."),
    )
    expect tab.is_visible("Caught by Ann") and tab.count(css(".check.fine")) == 0
  })
}

test "a catch is undone, and the run is called off" with test_tabs {
  play(() => {
    shop = new_shop()
    tab = shop.open(shop.bo, "/runs/{shop.start_run("Menus")}")
    tab.click("Spelling: caught a problem")
    tab.click("Record catch")
    tab.click("Spelling: undo")
    expect tab.is_visible("0 of 3 marked") and not tab.is_visible("Record catch")
    tab.click("Call off")
    tab.click("Call it off")
    expect tab.has_text(css(".byline"), "Called off by Bo")
    tab.click("Checklist")
    expect not tab.is_visible("Continue Menus")
  })
}

test "a run is completed without complaint if the reply is lost" with test_tabs {
  play(() => {
    shop = new_shop()
    number = shop.start_run("Menus")
    for line_id in shop.line_ids() { shop.tick(number, line_id) }
    tab = shop.open(shop.bo, "/runs/{number}")
    tab.set_network(:lost_reply(1))
    tab.click("Complete run")
    wait(45s)
    expect tab.is_visible("Completed") and not tab.has_text(css("body"), "can't be changed")
  })
}

test "Complete is stopped once if a teammate's catch has just come onto the screen" with test_tabs {
  play(() => {
    shop = new_shop()
    number = shop.start_run("Menus")
    for line_id in shop.line_ids() { shop.tick(number, line_id) }
    tab = shop.open(shop.bo, "/runs/{number}")
    shop.ann.send(Server.running.mark_caught(shop.id, number, spelling, "Typo"))
    wait(3s)
    tab.click("Complete run")
    expect tab.has_text(css("body"), "has changed since") and tab.is_visible("Under way")
    wait(1s)
    tab.click("Complete run")
    expect tab.is_visible("Completed")
  })
}

test "a run isn't completed over a catch that has been typed but not recorded" with test_tabs {
  play(() => {
    shop = new_shop()
    number = shop.start_run("Menus")
    for line_id in shop.line_ids() { shop.tick(number, line_id) }
    tab = shop.open(shop.bo, "/runs/{number}")
    tab.click("Spelling: caught a problem")
    tab.type("What was wrong?", "Desert for dessert")
    expect tab.is_disabled("Complete run")
    expect tab.is_visible("Record or cancel your catch on “Spelling” first.")

    tab.click("Record catch")
    tab.click("Complete run")
    expect tab.is_visible("Completed") and shop.record(spelling).catches == 1
  })
}

// What becomes of a catch that someone has begun.
type Fate = left_open | recorded | canceled | caught_by_teammate

test "a run ends with every catch that was begun and not canceled, or not at all" with test_tabs {
  play(() => {
    shop = new_shop()
    number = shop.start_run("Menus")
    for line_id in shop.line_ids() { shop.tick(number, line_id) }
    tab = shop.open(shop.bo, "/runs/{number}")
    fates = [(spelling, each(Fate.all)), (quantity, each(Fate.all))]
    for (line_id, fate) in fates {
      row = ".check:nth-child({line_id})"
      tab.click(css("{row} button", text: "Caught a problem"))
      match fate {
        :left_open => {}
        :recorded => tab.click(css("{row} button", text: "Record catch"))
        :canceled => tab.click(css("{row} button", text: "Cancel"))
        :caught_by_teammate =>
          shop.ann.send(Server.running.mark_caught(shop.id, number, line_id, ""))
      }

      wait(3s)
    }

    // A teammate's catch stops the first press of Complete.
    for button in each(["Complete run", "Complete run"], ["Call off", "Call it off"]) {
      if tab.is_visible(button) and tab.is_enabled(button) { tab.click(button) }
      wait(1s)
    }

    run = shop.sheet(number).summary
    expect (run.status is :open) == fates.any(((_, fate)) => fate is :left_open)
    expect run.status is :open or run.catches == fates.count(((_, fate)) => fate is not :canceled)
  })
}

test "for ten runs, a line reminds the team of the last mistake to get past it" with test_tabs {
  play(() => {
    shop = new_shop()
    for description in ["Ten short", "Ten over"] {
      shop.report(:line(quantity), description: description)
    }

    shop.deliver(times: 9)
    tab = shop.open(shop.bo, "/runs/{shop.start_run("Menus")}")
    expect tab.count(css(".reminder")) == 1
    expect tab.texts(css(".check:nth-child(2) .reminder")) == ["Slipped through recently: Ten over"]
    shop.deliver()
    tab.reload()
    expect tab.count(css(".reminder")) == 0
  })
}

test "runs that are called off don't use up a reminder" with test_tabs {
  play(() => {
    shop = new_shop()
    shop.deliver()
    shop.report(:line(quantity), run: 1, description: "Smudged")
    for _ in 0..10 { shop.call_off(shop.start_run("Posters")) }
    shop.deliver(times: 9)
    number = shop.start_run("Menus")
    tab = shop.open(shop.bo, "/runs/{number}")
    expect tab.texts(css(".check:nth-child(2) .reminder")) == ["Slipped through recently: Smudged"]
    expect shop.record(quantity).verdict == :ticked_but_missed

    shop.finish(number)
    tab.visit("/checklists/{shop.id}/runs/{shop.start_run("Cards")}")
    expect tab.is_visible("Under way") and tab.count(css(".reminder")) == 0
    expect shop.record(quantity).verdict == :could_retire
  })
}
