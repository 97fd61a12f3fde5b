import test_tabs { css }
import server/scenarios { wait }
import ./helpers { Shop, allergens, ink, new_shop, spelling }
import ./main { play }
import ./running

with scenarios

fn shop_with_runs() -> Shop {
  shop = new_shop()
  shop.finish(shop.start_run("Menus"))
  shop.finish(shop.start_run("banners"), caught: [allergens, ink])
  shop.call_off(shop.start_run("Posters"))
  _ = shop.ann.send(Server.running.start(shop.id, "Cards"))
  shop.report(:line(spelling), run: 1)
  shop
}

test "the table has every run, newest first, and can be searched" with test_tabs {
  play(() => {
    shop = shop_with_runs()
    tab = shop.open(shop.bo, "/runs")
    expect tab.texts(css("tbody td")).chunks(5).map(cells => cells.join(" | ")) == [
      "Cards | Mar 1, 2027 · Ann | Under way | 0 | 0",
      "Posters | Mar 1, 2027 · Bo | Called off | 0 | 0",
      "banners | Mar 1, 2027 · Bo | Completed | 2 | 0",
      "Menus | Mar 1, 2027 · Bo | Completed | 0 | 1",
    ]
    tab.type("Search", "menu")
    wait(2s)
    expect tab.texts(css(".row-link")) == ["Menus"]
    tab.click("Menus")
    expect tab.address().ends_with("/runs/1")
  })
}

fn numbers(shop: Shop, query: Query) -> List<Int> {
  shop.bo.send(Server.run_log.list(shop.id, query)).rows.map(run => run.number)
}

test "runs are filtered, sorted and paged" {
  play(() => {
    shop = shop_with_runs()
    expect numbers(shop, Query { filter: "status:completed" }) == [2, 1]
    expect numbers(shop, Query { sort: "delivery" }) == [2, 4, 1, 3]
    expect numbers(shop, Query { sort: "-catches" }) == [2, 4, 3, 1]
    expect numbers(shop, Query { sort: "-mistakes" }) == [1, 4, 3, 2]
    expect numbers(shop, Query { page: 2, page_size: 3 }) == [1]
  })
}

test "by status, runs go from under way to completed to called off, or the reverse" with test_tabs {
  play(() => {
    shop = new_shop(line_count: 4, max_lines: 5)
    for n in 1..=4 { _ = shop.start_run("Order {n}") }
    for number in [1, 4] { shop.finish(number) }
    shop.call_off(2)
    for (sort, expected) in [("status", [3, 1, 4, 2]), ("-status", [2, 4, 1, 3])] {
      tab = shop.open(shop.bo, "/runs?sort={sort}")
      expect tab.texts(css(".row-link")) == expected.map(n => "Order {n}")
    }
  })
}

test "a search can be for the longest delivery and name, but not for thousands of words" {
  play(() => {
    shop = new_shop()
    expect numbers(shop, Query { search: "{"📦".repeat(80)} {"🙂".repeat(100)}" }).is_empty()

    var search = ""
    for n in 0..2_000 { search.add("{n} ") }
    expect numbers(shop, Query { search }) fails e and e.message == "That search is too long."
  })
}
