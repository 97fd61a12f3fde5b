// What a report's "Which delivery?" offers.
import test_tabs { css }
import server/scenarios
import ./helpers { Shop, new_shop }
import ./main { play }
import ./mistakes

with scenarios

// ## On the page

fn orders(from: Int, down_to: Int) -> List<Text> {
  List.filled_by(from - down_to + 1, i => "Order {from - i} (run {from - i})")
}

test "a delivery is offered first by its exact name, whatever the case and spacing" with test_tabs {
  set_time_limit(2m)
  play(() => {
    shop = new_shop()
    for n in 1..=130 { shop.finish(shop.start_run("Order {n}")) }
    shop.finish(shop.start_run("Menu  7"))
    tab = shop.open(shop.bo, "/mistakes")
    tab.click("Report a mistake")
    tab.type("Which delivery?", "Order 1")
    expect tab.texts(css("[role=option]")) == orders(1, 1) + orders(130, 112)

    menu: List<Text> = ["Menu 7 (run 131)"]
    for search in ["Menu 7", "Menu  7", " menu 7 "] {
      tab.type("Which delivery?", search)
      expect tab.texts(css("[role=option]")) == menu
    }

    tab.type("Which delivery?", "")
    expect tab.texts(css("[role=option]")) == menu + orders(130, 112)
  })
}

test "a delivery that was entered with two spaces is found by the name that's shown"
    with test_tabs {
  play(() => {
    shop = new_shop()
    shop.finish(shop.start_run("Order  12"))
    tab = shop.open(shop.bo, "/mistakes")
    tab.click("Report a mistake")
    tab.type("Which delivery?", "Order 12")
    expect tab.texts(css("[role=option]")) == ["Order 12 (run 1)"]
  })
}

// ## Against a plain model, however names and searches are typed

table Name | text: Str {
  order    | "order"
  order_1  | "order 1"
  order_12 | "order 12"
  reorder  | "new order 1"
  menu     | "menu 7"
}

type Style = plain | capitals | doubled | padded | no_break

fn Style.write(self, text: Str) -> Text {
  match self {
    :plain => text
    :capitals => text.upper_ascii()
    :doubled => text.replace(" ", "  ")
    :padded => " {text}\t"
    :no_break => text.replace(" ", "\u{a0}")
  }
}

// `many` is more than can be offered, and a `slow` run is completed after all the rest.
type Runs = one | many | slow | called_off | left_open

data Batch { name: Name, style: Style, runs: Runs }

type Batches = List<Batch> where it.size <= 5

data Completed { number: Int, name: Name }

test "a search offers the exact names and then the other matches" (batches: Batches) {
  set_time_limit(5m)
  compare_with_model(batches)
}

test "an exact name is offered however many newer runs match, and only completed runs are" {
  compare_with_model([
    Batch { name: :order_1, style: :doubled, runs: :one },
    Batch { name: :order, style: :padded, runs: :slow },
    Batch { name: :order_12, style: :no_break, runs: :many },
    Batch { name: :order_1, style: :capitals, runs: :one },
    Batch { name: :menu, style: :plain, runs: :called_off },
    Batch { name: :order_1, style: :plain, runs: :left_open },
    Batch { name: :reorder, style: :plain, runs: :one },
  ])
}

test "accents don't stop a match, but they count in an exact name" {
  play(() => {
    shop = new_shop()
    for delivery in ["Café", "Cafe", "CAFÉ", "İzmir"] { shop.finish(shop.start_run(delivery)) }
    expect offered(shop, "café") == [3, 1, 2] and offered(shop, "cafe") == [2, 3, 1]
    expect offered(shop, "izm") == [4] and offered(shop, "İZM") == [4]
  })
}

fn offered(shop: Shop, search: Str) -> List<Int> {
  shop.bo.send(Server.mistakes.run_choices(shop.id, search)).map(run => run.number)
}

fn compare_with_model(batches: [Batch]) {
  play(() => {
    shop = new_shop(line_count: 0)
    _ = shop.add_line("Spelling")
    completed = make_runs(shop, batches)
    for search in Name.all.map(name => name.text) + ["", "der 1", "1 (run 1)"] {
      for style in Style.all {
        expect offered(shop, style.write(search)) == expected_for(search, completed)
      }
    }
  })
}

// Gives the completed runs, in the order that they ended.
fn make_runs(shop: Shop, batches: [Batch]) -> List<Completed> {
  var completed = List<Completed>(), slow = List<Completed>(), under_way = Set<Name>()
  for batch in batches {
    if under_way.has(batch.name) { continue }
    for _ in 0..(if batch.runs is :many { 21 } else { 1 }) {
      run = Completed {
        number: shop.start_run(batch.style.write(batch.name.text)),
        name: batch.name,
      }

      match batch.runs {
        :one | :many => {
          shop.finish(run.number)
          completed.push(run)
        }
        :slow => slow.push(run)
        :called_off => shop.call_off(run.number)
        :left_open => {}
      }
    }

    if batch.runs is :slow | :left_open { _ = under_way.add(batch.name) }
  }

  for run in slow { shop.finish(run.number) }
  completed + slow
}

fn expected_for(search: Str, completed: [Completed]) -> List<Int> {
  matching =
    completed.reversed().filter(run => "{run.name.text} (run {run.number})".contains(search))
  in_order = matching.sorted_by(run => run.name.text != search)
  in_order[..min(20, in_order.size)].map(run => run.number)
}
