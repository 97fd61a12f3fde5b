import test_tabs { css }
import server/scenarios { wait }
import ./helpers { allergens, new_shop }
import ./main { play }
import ./mistakes { Report }

with scenarios

test "for ten runs, a line reminds the team of the last mistake to get past it" with test_tabs {
  play(() => {
    shop = new_shop()
    for description in ["Nuts missing", "Milk missing"] {
      shop.report(:line(allergens), description: description)
    }

    shop.deliver(times: 9)
    tab = shop.open(shop.bo, "/runs/{shop.start_run("Menus")}")
    expect tab.count(css(".reminder")) == 1
    expect tab.texts(css(".check:nth-child(2) .reminder"))
      == ["Slipped through recently: Milk missing"]
    shop.deliver()
    tab.reload()
    expect tab.count(css(".reminder")) == 0
  })
}

test "a serious mistake is the reminder for its ten runs, whatever is reported after it"
    with test_tabs {
  play(() => {
    shop = new_shop()
    shop.deliver()
    shop.report(:line(allergens), description: "Nut warning missing", is_serious: true)
    for number in 2..=14 {
      tab = shop.open(shop.bo, "/runs/{shop.start_run("Menus")}")
      expect tab.texts(css(".reminder")).join("|") == match number {
        2..=11 => "Serious Slipped through recently: Nut warning missing"
        12 | 13 => "Slipped through recently: typo"
        else => ""
      }

      tab.close()
      shop.finish(number)
      if number == 3 { shop.report(:line(allergens), description: "typo") }
    }
  })
}

test "a reminder is the latest serious mistake, as reports are corrected and withdrawn"
    with test_tabs {
  play(() => {
    shop = new_shop()
    tab = shop.open(shop.bo, "/runs/{shop.start_run("Menus")}")
    for (description, is_serious) in [("Nuts", true), ("Milk", true), ("typo", false)] {
      shop.report(:line(allergens), description: description, is_serious: is_serious)
    }

    wait(5s)
    expect tab.texts(css(".reminder")) == ["Serious Slipped through recently: Milk"]
    (milk, nuts) = (copy shop.mistakes()[1], copy shop.mistakes()[2])
    shop.correct(milk, Report { ..milk.report, is_serious: false })
    wait(5s)
    expect tab.texts(css(".reminder")) == ["Serious Slipped through recently: Nuts"]
    shop.withdraw(nuts)
    wait(5s)
    expect tab.texts(css(".reminder")) == ["Slipped through recently: typo"]
  })
}

test "runs that are called off don't use up a reminder" with test_tabs {
  play(() => {
    shop = new_shop()
    shop.deliver()
    shop.report(:line(allergens), run: 1, description: "Smudged")
    for _ in 0..10 { shop.call_off(shop.start_run("Posters")) }
    shop.deliver(times: 9)
    number = shop.start_run("Menus")
    tab = shop.open(shop.bo, "/runs/{number}")
    expect tab.texts(css(".check:nth-child(2) .reminder")) == ["Slipped through recently: Smudged"]
    expect shop.record(allergens).verdict == :ticked_but_missed

    shop.finish(number)
    tab.visit("/checklists/{shop.id}/runs/{shop.start_run("Cards")}")
    expect tab.is_visible("Under way") and tab.count(css(".reminder")) == 0
    expect shop.record(allergens).verdict == :could_retire
  })
}

test "a reminder goes by its own checklist's runs and mistakes" {
  play(() => {
    first = new_shop()
    second = first.second_checklist()
    (reporting, busy) = each((first, second), (second, first))
    reporting.deliver()
    reporting.report(:line(1), run: 1, description: "Smudged")
    busy.deliver()
    expect busy.sheet(1).checks[0].reminder is none and busy.sheet(1).mistakes.is_empty()
    busy.deliver(times: 11)
    expect reporting.sheet(reporting.start_run("Menus")).checks[0].reminder?.description
      == "Smudged"
  })
}
