import test_tabs { css, open_tab }
import server/scenarios { anonymous }
import ./account { join_by_form, joined, signed_in }
import ./helpers { new_shop }
import ./lines
import ./main { play }
import ./saved/checklist { Wording }
import ./teams

with scenarios

test "someone joins, creates a checklist and finds it on their first screen" with test_tabs {
  play(() => {
    tab = open_tab("/")
    join_by_form(tab, "Ann")
    expect tab.is_visible("You have no checklists yet")
    tab.click("New checklist")
    tab.type("Name", "Print orders")
    tab.type("Maximum length", "31")
    tab.click("Create checklist")
    expect tab.is_visible("Choose a number from 3 to 30.")

    tab.type("Maximum length", "8")
    tab.click("Create checklist")
    expect tab.texts(css("h1")) == ["Print orders"]
    tab.visit("/")
    expect tab.texts(css(".tile h2")) == ["Print orders"]
  })
}

test "the owner renames a checklist" with test_tabs {
  play(() => {
    ann = joined("Ann")
    tab = ann.open_tab("/checklists/{ann.send(Server.checklists.create("Orders", 5))}")
    tab.click("Rename")
    tab.type("Name", "Rush orders")
    tab.click("Save")
    expect tab.texts(css("h1")) == ["Rush orders"]
  })
}

test "neither a stranger nor the site's admin can see or rename a checklist" {
  play(() => {
    id = joined("Ann").send(Server.checklists.create("Orders", 5))
    expect anonymous().send(Server.checklists.summary(id)) fails e and e.kind is :signed_out
    for outsider in [joined("Mal"), signed_in("admin")] {
      expect outsider.send(Server.checklists.mine()).is_empty()
      expect outsider.send(Server.checklists.summary(id)) fails e and e.kind is :not_found
      expect outsider.send(Server.checklists.rename(id, Edit.of("Orders", "Mine"))) fails e
        and e.kind is :not_found
    }
  })
}

test "signing out clears every tab" with test_tabs {
  play(() => {
    tab = open_tab("/")
    join_by_form(tab, "Ann")
    open_tab("/").click("Sign out")
    expect tab.is_visible("Sign in") and not tab.is_visible("Your checklists")
  })
}

test "a checklist's tile has its figures, and only the owner's says who is asking" with test_tabs {
  play(() => {
    shop = new_shop()
    shop.deliver(times: 2)
    _ = shop.start_run("Menus")
    joined("Cy").send(Server.teams.ask_to_join(shop.id))
    (ann, bo) = (shop.ann.open_tab("/"), shop.bo.open_tab("/"))
    expect ann.texts(css(".tile .badge")) == ["1 run under way", "1 asking to join"]
    expect bo.texts(css(".tile .badge")) == ["1 run under way"]
    expect bo.is_visible("Owned by Ann · 2 people") and bo.is_visible("3 of 4 lines")
  })
}

test "the longest texts fit a phone on every screen" with test_tabs {
  set_time_limit(3m)
  play(() => {
    shop = new_shop()
    wording = Wording { text: "t".repeat(120), hint: "hint ".repeat(48) }
    line_id = shop.ann.send(Server.lines.add(shop.id, wording))
    shop.finish(shop.start_run("d".repeat(80)), caught: [1], serious: [1])
    _ = shop.start_run("d".repeat(80))
    shop.report(:line(line_id), run: 1, description: "m".repeat(500), is_serious: true)
    shop.make_essential(line_id, reason: "r".repeat(200))
    tab = shop.open(shop.bo)
    tab.resize(360, 800)
    for screen in [
      "", "/runs", "/runs/1", "/runs/2", "/review", "/review/4", "/mistakes", "/team",
    ] {
      tab.visit("/checklists/{shop.id}{screen}")
      expect not tab.overflows_horizontally(css("main"))
    }

    shop.lift_essential(line_id)
    owner = shop.open(shop.ann)
    owner.resize(360, 800)
    owner.click("Add a line")
    expect owner.count(css(".choice")) == 4 and not owner.overflows_horizontally(css("dialog"))
  })
}
