// These call the server directly, as anyone could. runs.tests goes through the page.
import calls { Edit }
import tasks
import server/scenarios { kill, wait }
import ./helpers { allergens, ink, new_shop, spelling }
import ./lines
import ./main { play }
import ./saved/checklist { Wording }

with scenarios

test "a run keeps its lines through each kind of edit, and the next run has the new ones" {
  play(() => {
    shop = new_shop()
    number = shop.start_run("Menus")
    paper = shop.add_line("Paper")
    shop.retire(allergens)
    shop.ann.send(Server.lines.move(shop.id, ink, spelling))
    rewording = Edit.of(Wording { text: "Spelling" }, Wording { text: "Names" })
    _ = shop.ann.send(Server.lines.reword(shop.id, spelling, rewording))

    expect shop.sheet(number).checks.map(check => check.wording.text)
      == ["Spelling", "Allergens", "Ink"]
    expect shop.tick(number, paper) fails e and e.message == "That line isn't in this run."
    shop.finish(number, caught: [allergens])
    expect shop.sheet(number).summary.status is :completed

    next = shop.sheet(shop.start_run("Posters"))
    expect next.checks.map(check => check.wording.text) == ["Ink", "Names", "Paper"]
  })
}

test "a rewording is enough for a run to say that the list has changed" {
  play(() => {
    shop = new_shop()
    number = shop.start_run("Menus")
    rewording = Edit.of(Wording { text: "Spelling" }, Wording { text: "Names" })
    _ = shop.ann.send(Server.lines.reword(shop.id, spelling, rewording))
    expect shop.sheet(number).has_list_changed
  })
}

test "a run needs lines, and a delivery that isn't being checked already" {
  play(() => {
    shop = new_shop(line_count: 0)
    expect shop.start_run("Menus") fails e and e.message == "The checklist has no lines to run."
    _ = shop.add_line("Paper")
    number = shop.start_run("Menus")
    expect shop.ann.send(Server.running.start(shop.id, "menus ")) fails e
      and e.message == "Bo has already started a run for that delivery."
    shop.finish(number)
    expect shop.start_run("Menus") == 2
  })
}

test "someone who starts run after run is stopped for the day, and their teammate isn't" {
  set_time_limit(3m)
  play(() => {
    shop = new_shop(line_count: 0, max_lines: 30)
    for n in 1..=30 { _ = shop.add_line("Line {n}") }

    // That's one every 90 seconds of a working day.
    for _ in 0..333 { shop.call_off(shop.start_run("Flyers")) }

    expect shop.start_run("Flyers") fails e and e.message.contains("in a day")
    shop.finish(shop.ann.send(Server.running.start(shop.id, "Menus")), caught: [1])

    // With his request to join, these make exactly 10,000.
    for _ in 0..9 { shop.report(:gap) }
    kill()
    scenarios.start([])
    expect shop.report(:gap) fails e and e.message.contains("in a day")
    wait(15h)
    expect shop.start_run("Flyers") == 335
  })
}

test "a run isn't completed with a line unmarked, or a catch unseen" {
  play(() => {
    shop = new_shop()
    number = shop.start_run("Menus")
    for line_id in [spelling, allergens] { shop.tick(number, line_id) }
    expect shop.complete(number, []) fails e
      and e.message == "Mark every line before you complete the run."
    shop.record_catch(number, ink, "Smudged", by: shop.ann)
    expect shop.complete(number, []) fails e and e.message.contains("catches have just changed")
    shop.complete(number, [ink])
  })
}

test "nothing changes a run that has ended" {
  play(() => {
    shop = new_shop()
    number = shop.start_run("Menus")
    shop.tick(number, spelling)
    how = each("completed", "called off")
    if how == "completed" { shop.finish(number) } else { shop.call_off(number) }

    refusal: Text = "This run has been {how}, so it can't be changed."
    expect shop.record_catch(number, spelling, by: shop.ann) fails e and e.message == refusal
    expect shop.undo(number, spelling, by: shop.ann) fails e and e.message == refusal
    expect shop.call_off(number, by: shop.ann) fails e and e.message == refusal
    expect shop.complete(number, []) fails e and e.message == refusal
  })
}

test "if one person ticks a line as another catches something on it, the catch stands" {
  play(() => {
    shop = new_shop()
    number = shop.start_run("Menus")
    catcher = each(0, 1)
    _ = tasks.map_index(2, i => if i == catcher {
      shop.bo.post_call(Server.running.mark_caught(shop.id, number, spelling, "Typo"))
    } else {
      shop.ann.post_call(Server.running.mark_fine(shop.id, number, spelling))
    })

    expect shop.sheet(number).checks[0].mark?.note == "Typo"
  })
}

test "a catch is only undone by its author or the owner, and only once they've seen it" {
  play(() => {
    shop = new_shop()
    (cy, number) = (shop.new_member("Cy"), shop.start_run("Menus"))
    shop.tick(number, spelling)
    tick = shop.mark(number, spelling)
    shop.record_catch(number, spelling, "Typo")
    expect shop.ann.send(Server.running.unmark(shop.id, number, Seen.of(tick))) fails e
      and e.code == "changed_elsewhere"

    expect not cy.send(Server.runs.sheet(shop.id, number)).checks[0].may_undo
    expect shop.undo(number, spelling, by: cy) fails e and e.kind is :forbidden
    shop.undo(number, spelling, by: if each(true, false) { shop.ann } else { shop.bo })
    expect shop.sheet(number).checks[0].mark is none
  })
}

test "a run is started once, even if the server crashes or its disk fails" {
  play(() => {
    shop = new_shop()
    same_call = shop.bo.with_header("idempotency-key", "first-run")
    starting = Server.running.start(shop.id, "Menus")
    _ = simulate(() => same_call.post_call(starting))
    expect same_call.send(starting) == 1
    expect shop.bo.send(Server.runs.under_way(shop.id)).size == 1
  })
}

test "a run carries on after a restart" {
  play(() => {
    shop = new_shop()
    number = shop.start_run("Menus")
    shop.record_catch(number, spelling, "Typo")
    before = shop.sheet(number)
    kill()
    scenarios.start([])
    expect shop.sheet(number) == before
  })
}
