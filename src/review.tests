import calls { Edit }
import test_tabs { BrowserTab, css }
import server/scenarios
import ./helpers { Shop, address, empty_shop, new_shop, quantity, spelling }
import ./main { play }
import ./checklists
import ./mistakes { Report }
import ./reporting

with scenarios

// Quantity catches three problems and Address one. Spelling is ticked in run 2, which had a typo.
// Paper is only in the last of the four runs, and catches something there.
fn busy_shop() -> Shop {
  shop = new_shop()
  shop.deliver(times: 2, caught: [quantity])
  shop.deliver(caught: [quantity, address])
  shop.deliver(caught: [shop.add_line("Paper")])
  shop.report(:line(spelling), run: 2)
  shop.report(:gap)
  shop.tick(shop.start_run("Menus"), spelling)
  shop
}

fn table_column(tab: BrowserTab, position: Int) -> List<Text> {
  tab.texts(css(".ranking td:nth-child({position})"))
}

test "the review ranks the lines, and shows what each has done" with test_tabs {
  play(() => {
    shop = busy_shop()
    tab = shop.open(shop.bo, "/review")
    expect tab.texts(css(".stats dd")) == ["4", "5", "2", "4 of 4"]
    expect tab.texts(css(".ranking .line-text")) == ["Quantity", "Paper", "Address", "Spelling"]
    expect tab.texts(css(".rank")) == ["1", "2", "2", "4"]
    expect tab.texts(css(".catches b")) == ["3", "1", "1", "0"]
    expect table_column(tab, 3) == ["4", "1", "4", "4"]
    expect table_column(tab, 4) == ["0", "0", "0", "1"]
    expect tab.texts(css(".ranking .verdict"))[2..] == ["Catching problems", "Ticked, but missed"]
    expect ["100%", " 33%", " 0%"].map(width => tab.count(css(".bar[style*='{width}']")))
      == [1, 2, 1]

    expect tab.count(css(".strip .caught")) == 5 and tab.count(css(".strip .fine")) == 7
    expect tab.count(css(".strip .square")) == 40
    tab.click("Flyers: Ticked, but a mistake got past")
    expect tab.address().ends_with("/runs/2")
  })
}

test "the review of a new checklist is all zeros" with test_tabs {
  play(() => {
    shop = empty_shop()
    tab = shop.open(shop.bo, "/review")
    expect tab.texts(css(".stats dd")) == ["0", "0", "0", "0 of 4"]
    expect tab.is_visible("The list has no lines.")
  })
}

test "the ranking has every line of the longest list" with test_tabs {
  play(() => {
    shop = empty_shop(max_lines: 30)
    for n in 1..=30 { _ = shop.add_line("Line {n}") }
    expect shop.open(shop.bo, "/review").count(css(".rank")) == 30
  })
}

test "a line's last ten runs are the last to be completed, whenever they started" {
  play(() => {
    shop = new_shop()
    slow = shop.start_run("Catalog")
    shop.deliver(times: 10)
    expect shop.suggested() == [spelling, quantity, address]
    shop.finish(slow, caught: [quantity])
    expect shop.suggested() == [spelling, address]
  })
}

test "relinking a mistake starts the new line's count again, and rewording it doesn't" {
  play(() => {
    shop = new_shop()
    shop.report(:line(spelling))
    shop.deliver(times: 10)
    mistake = copy shop.mistakes()[0]
    reworded = Report { ..mistake.report, description: "Ten short" }
    _ = shop.bo.send(
      Server.reporting.correct(shop.id, mistake.id, Edit.of(mistake.report, reworded))
    )
    expect shop.suggested() == [spelling, quantity, address]

    relinking = Edit.of(reworded, Report { ..reworded, link: :line(quantity) })
    _ = shop.bo.send(Server.reporting.correct(shop.id, mistake.id, relinking))
    expect shop.suggested() == [spelling, address]
  })
}

test "one checklist's history doesn't count toward another's" {
  play(() => {
    first = busy_shop()
    second = Shop { ..first, id: first.ann.send(Server.checklists.create("Signs", 5)) }
    second.let_in(second.bo)
    _ = second.add_line("Size")
    second.deliver()
    found = second.bo.send(Server.review.whole_list(second.id))
    expect (found.completed_runs, found.catches, found.mistakes, found.retired.size) == (1, 0, 0, 0)
  })
}
