// Which actions the owner is offered for a line, on each screen that shows it.
import test_tabs { css }
import server/scenarios
import ./helpers { Shop, allergens, ink, new_shop, spelling, staple }
import ./main { play }

with scenarios, test_tabs

const paper = 5

// Spelling is catching problems, Allergens was ticked but missed, Ink could be retired, Staple is
// essential and Paper is retired.
fn varied_shop() -> Shop {
  shop = new_shop(line_count: 4, max_lines: 5)
  expect shop.add_line("Paper") == paper
  shop.deliver(times: 9)
  shop.deliver(caught: [spelling])
  shop.report(:line(allergens), run: 10)
  shop.make_essential(staple)
  shop.retire(paper)
  shop
}

// At the top of the line's own screen.
fn buttons(shop: Shop, line_id: Int) -> List<Text> {
  shop.open(shop.ann, "/review/{line_id}").texts(css("main > header button"))
}

// On the first screen.
fn menu(shop: Shop, text: Str) -> List<Text> {
  tab = shop.open(shop.ann)
  tab.click("Actions for {text}")
  tab.texts(css("[role=menuitem]"))
}

test "a line's buttons go by its verdict, on its own screen and on its card" {
  play(() => {
    shop = varied_shop()
    expect buttons(shop, spelling) == ["Reword", "Retire", "Make essential"]
    expect buttons(shop, allergens) == ["Reword", "Make essential"]
    expect buttons(shop, ink) == ["Keep", "Retire", "Make essential"]
    expect buttons(shop, staple) == ["Reword"]
    expect buttons(shop, paper) == ["Bring back"]

    tab = shop.open(shop.ann, "/review")
    expect tab.texts(css(".finding .line-text")) == ["Allergens", "Ink"]
    expect tab.texts(css(".finding:first-child button")) == buttons(shop, allergens)
    expect tab.texts(css(".finding:last-child button")) == buttons(shop, ink)
  })
}

test "a line's menu is the same whatever its verdict, and an essential one is only reworded" {
  play(() => {
    shop = varied_shop()
    for text in ["Spelling", "Allergens", "Ink"] {
      expect menu(shop, text) == ["Reword", "Make essential", "Retire"]
    }

    shop.make_essential(allergens)
    expect shop.open(shop.ann, "/review/{allergens}").texts(css(".verdict"))
      == ["Ticked, but missed"]
    expect menu(shop, "Allergens") == ["Reword"] and buttons(shop, allergens) == ["Reword"]
  })
}
