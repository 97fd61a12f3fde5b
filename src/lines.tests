import tasks
import test_server
import test_tabs { BrowserTab, css }
import server/scenarios { kill, wait }
import ./checklists
import ./helpers { allergens, ink, new_shop, spelling, staple }
import ./main { play }
import ./reporting
import ./review
import ./running
import ./teams
import ./mistakes

with scenarios

fn shown_lines(tab: BrowserTab) -> List<Text> { tab.texts(css(".lines .line-text")) }

test "the owner fills the list, and then has to retire a line to make room" with test_tabs {
  play(() => {
    shop = new_shop(line_count: 0, max_lines: 3)
    tab = shop.open(shop.ann)
    for text in ["Spelling", "Allergens", "Ink"] {
      tab.click("Add a line")
      tab.type("What to check", text)
      tab.click("Add to the list")
    }

    expect tab.is_visible("3 of 3 lines")
    tab.click("Add a line")
    expect tab.count(css(".choice")) == 3 and not tab.is_visible("Add to the list")
    tab.click("Cancel")
    tab.click("Actions for Allergens")
    tab.click("Retire")
    tab.click("Retire it")
    expect shown_lines(tab) == ["Spelling", "Ink"] and tab.is_enabled("Add a line")
    expect tab.count(css(".slot")) == 3 and tab.count(css(".slot.taken")) == 2
  })
}

test "the owner rewords a line, and a member has no buttons to" with test_tabs {
  play(() => {
    shop = new_shop()
    ann = shop.open(shop.ann)
    ann.click("Actions for Spelling")
    ann.click("Reword")
    ann.type("What to check", "Names")
    ann.type("How to check it (optional)", "Read them aloud")
    ann.click("Save")

    bo = shop.open(shop.bo)
    expect shown_lines(bo) == ["Names", "Allergens", "Ink"] and bo.is_visible("Read them aloud")
    for button in ["Add a line", "Actions for Names", "Rename"] { expect not bo.is_visible(button) }
  })
}

test "the owner moves a line with the keys" with test_tabs {
  play(() => {
    shop = new_shop()
    tab = shop.open(shop.ann)
    tab.focus("Move Spelling")
    for key in ["space", "down", "space"] { tab.press(key) }
    tab.reload()
    expect shown_lines(tab) == ["Allergens", "Spelling", "Ink"]
    shop.ann.send(Server.lines.move(shop.id, allergens, none))
    expect shop.line_ids() == [spelling, ink, allergens]
  })
}

test "the server refuses a member each of the owner's changes" {
  play(() => {
    shop = new_shop()
    (id, bo, wording) = (copy shop.id, copy shop.bo, Wording { text: "Spelling" })
    shop.retire(ink)
    expect bo.send(Server.lines.add(id, wording)) fails e and e.kind is :forbidden
    expect bo.send(Server.lines.reword(id, spelling, Edit.of(wording, wording))) fails e
      and e.kind is :forbidden
    expect bo.send(Server.lines.move(id, spelling, none)) fails e and e.kind is :forbidden
    expect bo.send(Server.lines.keep(id, spelling)) fails e and e.kind is :forbidden
    expect bo.send(Server.lines.retire(id, Seen.of(shop.record(spelling)))) fails e
      and e.kind is :forbidden
    expect bo.send(Server.lines.restore(id, ink)) fails e and e.kind is :forbidden
    expect bo.send(Server.checklists.rename(id, Edit.of("Print orders", "Mine"))) fails e
      and e.kind is :forbidden
  })
}

test "of three lines that race for the last place, one gets it" {
  play(() => {
    shop = new_shop()
    replies = tasks.map_index(3, i => shop.ann.post_call(Server.lines.add(shop.id, Wording {
      text: "Line {i}",
    })))

    expect replies.count(reply => reply.status() == 200) == 1
    expect shop.line_ids().size == 4
  })
}

test "a retired line only comes back once, and only if there's room" {
  play(() => {
    shop = new_shop()
    restoring = Server.lines.restore(shop.id, spelling)
    shop.retire(spelling)
    (paper, glue) = (shop.add_line("Paper"), shop.add_line("Glue"))
    expect shop.ann.send(restoring) fails e
      and e.message == "The checklist is full, at 4 lines. Retire one to make room."
    shop.retire(paper)
    expect shop.retire(paper) fails e and e.message == "That line has been retired."
    shop.ann.send(restoring)
    expect shop.ann.send(restoring) fails e and e.message == "That line is already on the list."
    expect shop.line_ids() == [allergens, ink, glue, spelling]
  })
}

test "no two lines say the same thing" {
  play(() => {
    shop = new_shop()
    expect shop.add_line(" spelling") fails e and e.message == "Another line already says that."
    shop.retire(spelling)
    expect shop.add_line("Spelling") fails e and e.message.contains("Bring it back instead")
  })
}

test "a retired line is offered last in a report, and can't be kept or copied" with test_tabs {
  play(() => {
    shop = new_shop(line_count: 4, max_lines: 5)
    shop.ann.send(Server.lines.move(shop.id, staple, allergens))
    for line_id in [ink, spelling] { shop.retire(line_id) }
    tab = shop.open(shop.bo, "/mistakes")
    for button in ["Report a mistake", "Yes, a line covers this"] { tab.click(button) }
    expect tab.texts(css("dialog select option"))
      == ["Choose a line", "Staple", "Allergens", "Spelling (retired)", "Ink (retired)"]

    expect shop.ann.send(Server.lines.keep(shop.id, ink)) fails e
      and e.message == "That line has been retired."
    rewording = Edit.of(Wording { text: "Staple" }, Wording { text: "INK" })
    expect shop.ann.send(Server.lines.reword(shop.id, staple, rewording)) fails e
      and e.message == "A retired line says that. Bring it back instead, and it keeps its record."
  })
}

test "a doubled space doesn't make a line a different one" {
  play(() => {
    shop = new_shop(line_count: 0)
    shop.retire(shop.add_line("Ink is dry"))
    expect shop.add_line("Ink  is dry") fails e and e.message.contains("Bring it back instead")
  })
}

test "lines and deliveries are the same just when their words are, however they're spaced" {
  play(() => {
    shop = new_shop(line_count: 0)
    (paper, _) = (shop.add_line("Paper"), shop.add_line("Box 1 2"))
    _ = shop.start_run("Box 1 2")

    space: Text = each("", " ", "  ", "\t", "\n", "\u{a0}", " \u{3000}")
    text: Text = "{space}BOX 1{space}2{space}"
    rewording = Edit.of(Wording { text: "Paper" }, Wording { text })
    reply = match each("add", "reword", "start") {
      "add" => shop.ann.post_call(Server.lines.add(shop.id, Wording { text }))
      "reword" => shop.ann.post_call(Server.lines.reword(shop.id, paper, rewording))
      else => shop.ann.post_call(Server.running.start(shop.id, text))
    }

    expect reply.status() == if space.is_empty() { 200 } else { 400 }
  })
}

test "a line is added once, whatever the network does" with test_tabs {
  play(() => {
    shop = new_shop(line_count: 0)
    tab = shop.open(shop.ann)
    tab.click("Add a line")
    tab.type("What to check", "Paper")
    tab.set_network(each(:lost_request(1), :lost_reply(1), :repeat(5s)))
    tab.click("Add to the list")
    wait(45s)
    expect shown_lines(tab) == ["Paper"] and not tab.is_visible("Add to the list")
  })
}

// slow/longest_history.py has the records fail for real, on 20,000 runs.
test "the first screen shows the lines and starts runs, even without their records" with test_tabs {
  play(() => {
    shop = new_shop()
    _ = shop.start_run("Posters")
    is_owner = each(true, false)
    tab = shop.open(if is_owner { shop.ann } else { shop.bo })
    expect tab.count(css(".strip")) == 3 and tab.count(css(".alert")) == 0

    tab.set_network(:lost_request(test_server.every_time), only: `"is_wanted":true`)
    tab.reload()
    wait(5s)
    expect shown_lines(tab) == ["Spelling", "Allergens", "Ink"]
    expect tab.texts(css(".alert span, .strip, .legend"))
      == ["The lines' records couldn't be worked out. You can still run the checklist."]
    if each(true, false) {
      tab.click("Continue Posters")
    } else {
      tab.type("What's about to go out?", "Menus")
      tab.click("Start a run")
    }

    expect tab.is_visible("0 of 3 marked")
  })
}

test "a line with no record can be reworded, but not retired" with test_tabs {
  play(() => {
    shop = new_shop()
    tab = shop.open(shop.ann)
    tab.set_network(:lost_request(test_server.every_time), only: `"is_wanted":true`)
    tab.reload()
    wait(5s)
    tab.click("Actions for Spelling")
    expect not tab.is_visible("Retire")
    tab.click("Reword")
    tab.type("What to check", "Names")
    tab.click("Save")
    expect shown_lines(tab) == ["Names", "Allergens", "Ink"]

    tab.set_network(:ok)
    wait(1s)
    tab.click("Try again")
    expect tab.count(css(".strip")) == 3 and tab.count(css(".alert")) == 0
  })
}

// ## Essential lines

test "a line that's made essential can't be retired from a confirmation that was open"
    with test_tabs {
  set_time_limit(3m)
  play(() => {
    shop = new_shop(line_count: 4)
    shop.deliver(times: 10)
    screen = each("", "/review", "/review/2")
    first = shop.open(shop.ann, screen)
    if screen.is_empty() {
      for button in ["Actions for Allergens", "Retire"] { first.click(button) }
    } else {
      first.click("Retire Allergens")
    }

    second = shop.ann.open_tab("/checklists/{shop.id}", browser: "phone")
    for button in ["Actions for Allergens", "Make essential"] { second.click(button) }
    for reason in [" ", "r".repeat(201)] {
      second.type("Why is it essential?", reason)
      second.click("Make it essential")
      expect second.count(css(".field-error")) == 1 and not shop.record(allergens).is_essential
    }

    second.type("Why is it essential?", "Required by law")
    second.click("Make it essential")
    wait(5s)
    first.click("Retire it")
    expect first.is_visible("“Allergens” is essential, so it can't be retired.")
    expect second.texts(css(".lines .verdict"))
      == ["Could be retired", "Essential", "Could be retired", "Could be retired"]
    expect second.is_visible("3 things to review") and second.is_visible("4 of 4 lines")
    second.click("Actions for Allergens")
    expect second.texts(css("[role=menuitem]")) == ["Reword"]
  })
}

test "a reason outlasts a rewording, its owner and a restart, until it's lifted" with test_tabs {
  play(() => {
    shop = new_shop(line_count: 4)
    shop.deliver(times: 10)
    shop.make_essential(allergens)
    lifting = Server.lines.lift_essential(shop.id, allergens, Seen.of(shop.essential(allergens)))
    expect shop.bo.send(lifting) fails e and e.kind is :forbidden
    expect shop.bo.send(Server.lines.make_essential(shop.id, ink, "Mine")) fails e
      and e.kind is :forbidden

    wait(1h)
    rewording = Edit.of(Wording { text: "Allergens" }, Wording { text: "Nuts" })
    _ = shop.ann.send(Server.lines.reword(shop.id, allergens, rewording))
    shop.ann.send(Server.teams.hand_over(shop.id, shop.id_of("Bo")))
    kill()
    scenarios.start([])

    ann = shop.open(shop.ann, "/review/{allergens}")
    expect ann.texts(css(".verdict, .essential q")) == ["Essential", "Required by law"]
    expect ann.has_text(css(".essential small"), "Made essential by Ann, Mar 1, 2027, 9:00")
    expect ann.count(css("main button")) == 0

    bo = shop.open(shop.bo, "/review/{allergens}")
    expect not bo.is_visible("Retire Nuts")
    bo.click("No longer essential")
    expect bo.texts(css(".verdict, .essential q")) == ["Could be retired"]
  })
}

test "an essential line is still run and ranked, and pointed out if it's missed" with test_tabs {
  play(() => {
    shop = new_shop(line_count: 4)
    for line_id in [allergens, ink] { shop.make_essential(line_id) }
    shop.deliver(caught: [ink])
    shop.report(:line(allergens), run: 1)
    tab = shop.open(shop.ann, "/review")
    expect tab.texts(css(".ranking .line-text")) == ["Ink", "Spelling", "Allergens", "Staple"]
    expect tab.texts(css(".ranking .verdict"))
      == ["Essential", "Quiet for 1 of 10", "Ticked, but missed", "Quiet for 1 of 10"]
    tab.click(css(".finding a"))
    expect tab.texts(css(".verdict, .essential q")) == ["Ticked, but missed", "Required by law"]
  })
}

test "a late call neither replaces a reason nor lifts a newer one" {
  play(() => {
    shop = new_shop(line_count: 4)
    shop.make_essential(ink, reason: "é".repeat(200))
    expect shop.make_essential(ink) fails e and e.message == "That line is already essential."
    lifting = Server.lines.lift_essential(shop.id, ink, Seen.of(shop.essential(ink)))
    shop.ann.send(lifting)
    shop.make_essential(ink)
    expect shop.ann.send(lifting) fails e and e.code == "changed_elsewhere"
  })
}

test "if a line is retired as it's made essential, just one of those happens" {
  play(() => {
    (shop, retirer) = (new_shop(line_count: 4), each(0, 1))
    seen = Seen.of(shop.record(ink))
    replies = tasks.map_index(2, i => if i == retirer {
      shop.ann.post_call(Server.lines.retire(shop.id, seen))
    } else {
      shop.ann.post_call(Server.lines.make_essential(shop.id, ink, "Required by law"))
    })

    expect replies.map(reply => reply.status()).sorted() == [200, 400]
    expect shop.record(ink).is_essential == shop.line_ids().has(ink)
  })
}

// ## Swaps

type Incoming = new_line | line_for_gap | retired_line

type Hitch =
  | no_hitch
  | bad_incoming
  | made_essential
  | already_retired
  | caught_since
  | not_owner
  | removed

const paper_id = 5

test "each kind of swap does both halves, or else changes nothing and says why" {
  play(() => {
    (shop, incoming, hitch) = (new_shop(line_count: 4), each(Incoming.all), each(Hitch.all))
    _ = shop.swap("Paper", staple)
    shop.deliver()
    shop.report(:gap)
    (gap, outgoing) = (copy shop.mistakes()[0], shop.record(ink))
    wait(1m)
    match hitch {
      :made_essential => shop.make_essential(ink)
      :already_retired => shop.retire(ink)
      :caught_since => shop.deliver(caught: [ink])
      else => {}
    }

    // A bad incoming line is the outgoing one again.
    wording = Wording { text: if hitch is :bad_incoming { "ink" } else { "Glue" } }
    returning = if hitch is :bad_incoming { ink } else { staple }
    var caller = copy if hitch is :not_owner { shop.bo } else { shop.ann }
    if hitch is :removed {
      caller = shop.new_member("Cy")
      shop.ann.send(Server.teams.remove(shop.id, shop.id_of("Cy")))
    }

    before = shop.review()
    var refusal: Text? = none
    {
      match incoming {
        :new_line => _ = caller.send(Server.lines.add(shop.id, wording, outgoing))
        :line_for_gap => caller.send(
          Server.reporting.close_gap(shop.id, gap.id, Seen.of(gap.report), wording, outgoing)
        )
        :retired_line => caller.send(Server.lines.restore(shop.id, returning, outgoing))
      }
    } catch e {
      refusal = e.message
    }

    expect refusal == refusal_for(hitch, incoming)
    after = shop.review()
    if hitch is :no_hitch {
      last = if incoming is :retired_line { staple } else { paper_id + 1 }
      expect shop.line_ids() == [spelling, allergens, paper_id, last]
      expect shop.record(ink).verdict == :retired
        and shop.record(ink).since == shop.record(last).since
      expect after.recent_gaps == if incoming is :line_for_gap { 0 } else { 1 }
    } else {
      expect after == before
    }
  })
}

table refusal_for(hitch: Hitch, incoming: Incoming) -> Str? {
  :no_hitch        | _             => none
  :bad_incoming    | :retired_line => "That line is already on the list."
  :bad_incoming    | _             => "Another line already says that."
  :made_essential  | _             => "“Ink” is essential, so it can't be retired."
  :already_retired | _             => "That line has been retired."
  :caught_since    | _             => "That line's record has changed since you saw it. Look again before you retire it."
  :not_owner       | _             => "Only the checklist's owner can do that."
  :removed         | _             => "That checklist doesn't exist, or you aren't on its team."
}

test "of three swaps that race for one line's place, one happens" {
  play(() => {
    shop = new_shop(line_count: 4)
    outgoing = shop.record(ink)
    replies = tasks.map_index(3, i => {
      shop.ann.post_call(Server.lines.add(shop.id, Wording { text: "Line {i}" }, outgoing))
    })

    expect replies.map(reply => reply.status()).sorted() == [200, 400, 400]
    expect shop.line_ids() == [spelling, allergens, staple, paper_id]
    expect shop.review().retired.map(line => line.id) == [ink]
  })
}

test "a swap happens whole and once, even if the server crashes or its disk fails" {
  play(() => {
    shop = new_shop(line_count: 4)
    same_call = shop.ann.with_header("idempotency-key", "first-swap")
    swapping = Server.lines.add(shop.id, Wording { text: "Paper" }, shop.record(ink))
    _ = simulate(() => same_call.post_call(swapping))
    swapped: List<Int> = [spelling, allergens, staple, paper_id]
    expect shop.line_ids() == swapped or shop.line_ids() == [spelling, allergens, ink, staple]
    expect same_call.send(swapping) == paper_id and shop.line_ids() == swapped
  })
}

test "the choices for a swap are the suggestions, and then the rest that aren't essential" {
  play(() => {
    shop = new_shop(line_count: 0, max_lines: 5)
    for n in 1..=4 { _ = shop.add_line("Line {n}") }
    expect shop.ann.send(Server.review.swap_choices(shop.id)) is none
    _ = shop.add_line("Line 5")
    shop.deliver(caught: [1, 2])
    shop.deliver(caught: [1])
    shop.deliver(times: 10)
    for line_id in [3, 5] { shop.report(:line(line_id), run: 1) }
    shop.make_essential(3)
    expect shop.ann.send(Server.review.swap_choices(shop.id))?.map(line => line.id) == [4, 2, 1, 5]
  })
}

fn choices(tab: BrowserTab) -> List<Text> { tab.texts(css(".choice .line-text")) }

fn choose(tab: BrowserTab, line_id: Int) { tab.click(css(".choice [value='{line_id}']")) }

test "a full list swaps a line for a gap's, and then for one that's needed again" with test_tabs {
  play(() => {
    shop = new_shop(line_count: 4)
    shop.deliver(times: 10)
    number = shop.start_run("Menus")
    shop.report(:gap, description: "Wrong paper stock", is_serious: true)
    tab = shop.open(shop.ann, "/mistakes")
    tab.click("Add a line for Wrong paper stock")
    expect tab.texts(css("dialog .serious")) == ["Serious"]
    tab.type("What to check", "Paper")
    choose(tab, staple)
    tab.click("Swap the lines")
    expect tab.texts(css(".linked")) == ["Serious Linked to Paper"]
    expect shop.line_ids() == [spelling, allergens, ink, paper_id]
      and shop.record(paper_id).wait == 100
    expect shop.sheet(number).checks.map(check => check.line_id)
      == [spelling, allergens, ink, staple]

    shop.record_catch(number, staple, "Loose")
    tab.click("Review")
    expect tab.texts(css(".finding:first-child :is(.verdict, .line-text)"))
      == ["Needed again", "Staple"]
    tab.click(each(css(".finding:first-child button"), css(".retired button")))
    choose(tab, ink)
    tab.click("Swap the lines")
    expect tab.count(css("dialog, #notices *")) == 0
    tab.click(css(".retired a"))
    expect tab.texts(css("h1, .verdict")) == ["Ink", "Retired"]
    tab.click("Checklist")
    expect shown_lines(tab) == ["Spelling", "Allergens", "Paper", "Staple"]
  })
}

test "a swap that's refused says why, and keeps what was typed" with test_tabs {
  play(() => {
    shop = new_shop(line_count: 4)
    shop.deliver(times: 10)
    tab = shop.open(shop.ann)
    tab.click("Add a line")
    tab.type("What to check", "ink")
    choose(tab, staple)
    tab.click("Swap the lines")
    expect tab.texts(css(".field-error")) == ["Another line already says that."]

    tab.type("What to check", "Paper")
    is_screen_behind = each(false, true)
    if is_screen_behind {
      tab.set_network(:late_request(3s))
      tab.click("Swap the lines")
    }

    shop.record_catch(shop.start_run("Menus"), staple)
    wait(15s)
    tab.set_network(:ok)
    if not is_screen_behind { tab.click("Swap the lines") }
    expect tab.has_text(css("dialog"), "That line's record has changed since you saw it.")
    expect tab.value("What to check") == "Paper"
      and not tab.is_checked(css(".choice [value='{staple}']"))
    expect shop.bo.send(Server.mistakes.line_choices(shop.id))
        .map(line => (line.id, line.is_retired))
      == [spelling, allergens, ink, staple].map(line_id => (line_id, false))

    choose(tab, staple)
    tab.click("Swap the lines")
    expect shown_lines(tab) == ["Spelling", "Allergens", "Ink", "Paper"]
    expect tab.count(css("dialog, #notices *")) == 0
  })
}

test "a swap shows each choice's figures and warning, and chooses none in advance" with test_tabs {
  play(() => {
    shop = new_shop(line_count: 4)
    shop.finish(shop.start_run("Menus"), caught: [spelling, allergens], serious: [spelling])
    shop.deliver(times: 10)
    shop.make_essential(ink)
    tab = shop.open(shop.ann)
    for button in ["Add a line", css(".choice:first-child input"), "Cancel", "Add a line"] {
      tab.click(button)
    }

    expect choices(tab) == ["Staple", "Allergens", "Spelling"]
    expect tab.texts(css(".choice small")) == [
      "It has 11 runs, 0 catches and 0 linked mistakes.",
      "It has 11 runs, 1 catch (none serious) and 0 linked mistakes. Its latest catch was in “Menus”.",
      "It has 11 runs, 1 catch (1 serious) and 0 linked mistakes. Its latest catch was in “Menus”.",
      "This line isn't suggested for retirement.",
    ]

    tab.type("What to check", "Paper")
    tab.click("Swap the lines")
    expect tab.count(css(".field-error")) == 1
      and shop.line_ids() == [spelling, allergens, ink, staple]
  })
}

test "if every line is essential, adding one says that none can be swapped" with test_tabs {
  play(() => {
    shop = new_shop(line_count: 4)
    for line_id in shop.line_ids() { shop.make_essential(line_id) }
    tab = shop.open(shop.ann)
    tab.click("Add a line")
    expect tab.is_visible("The list is full, and every line is essential, so none can be swapped.")
    expect choices(tab).is_empty() and tab.is_disabled("Swap the lines")
  })
}

test "if room appears while a swap is being chosen, nothing more is retired" with test_tabs {
  play(() => {
    shop = new_shop(line_count: 4)
    tab = shop.open(shop.ann)
    tab.click("Add a line")
    tab.type("What to check", "Paper")
    choose(tab, staple)
    shop.retire(ink)
    wait(5s)
    tab.click("Add to the list")
    expect shown_lines(tab) == ["Spelling", "Allergens", "Staple", "Paper"]
  })
}
