import calls { Seen }
import tasks
import test_tabs { css }
import server/scenarios { becomes_true, kill, wait }
import ./account { joined, signed_in }
import ./helpers { allergens, new_shop, spelling }
import ./lines
import ./main { play }
import ./people { invited }
import ./saved/checklist { Wording }

with scenarios

test "someone asks to join by the link, and is in once the owner agrees" with test_tabs {
  play(() => {
    shop = new_shop(line_count: 0)
    cy = joined("Cy").open_tab("/join/{shop.id}")
    expect cy.is_visible("Join Ann's team")
    cy.click("Ask to join")
    expect shop.bo.send(Server.teams.roster(shop.id)).waiting.is_empty()

    ann = shop.open(shop.ann, "/team")
    expect ann.value("Link to join").ends_with("/join/{shop.id}")
    expect ann.has_text(css(".waiting"), "Cy@example.com")
    expect ann.texts(css("nav .badge")) == ["1"]
    ann.click("Let Cy in")
    expect ann.texts(css(".teammates .name")) == ["Ann (you)", "Bo", "Cy"]
    expect ann.count(css("nav .badge")) == 0
    expect becomes_true(5s, () => cy.is_visible("Open the checklist"))
  })
}

test "someone who is turned away can ask again, and can't be turned away once they're in"
    with test_tabs {
  play(() => {
    shop = new_shop(line_count: 4, max_lines: 5)
    cy = joined("Cy").open_tab("/join/{shop.id}")
    cy.click("Ask to join")
    expect cy.is_visible("Waiting for Ann")
    ann = shop.open(shop.ann, "/team")
    ann.click("Turn Cy away")
    expect ann.count(css(".waiting")) == 0
    expect becomes_true(5s, () => cy.is_visible("Join Ann's team"))

    cy.click("Ask to join")
    expect becomes_true(5s, () => ann.is_visible("Let Cy in"))
    ann.click("Let Cy in")
    expect becomes_true(5s, () => cy.is_visible("You're on the team"))
    expect shop.ann.send(Server.teams.turn_away(shop.id, shop.id_of("Cy"))) fails e
      and e.message == "They've already been let in. You can remove them from the team."
    ann.reload()
    expect ann.is_visible("3 people")
  })
}

test "asking gives no access, and nobody is let in who isn't asking" {
  play(() => {
    (shop, cy) = (new_shop(line_count: 0), joined("Cy"))
    cy.send(Server.teams.ask_to_join(shop.id))
    cy_id = copy shop.ann.send(Server.teams.roster(shop.id)).waiting[0].id
    letting_in = Server.teams.let_in(shop.id, cy_id)
    expect cy.send(Server.teams.roster(shop.id)) fails e and e.kind is :not_found
    expect cy.send(letting_in) fails e and e.kind is :not_found
    expect shop.bo.send(letting_in) fails e and e.kind is :forbidden
    expect shop.bo.send(Server.teams.turn_away(shop.id, cy_id)) fails e and e.kind is :forbidden

    if each(true, false) {
      cy.send(Server.teams.cancel_request(shop.id))
    } else {
      shop.ann.send(Server.teams.turn_away(shop.id, cy_id))
    }

    expect shop.ann.send(letting_in) fails e and e.message == "They're no longer asking to join."
    expect cy.send(Server.teams.invitation(shop.id)).standing is :outside
  })
}

test "someone who is removed loses the screen that they had open" with test_tabs {
  play(() => {
    shop = new_shop(line_count: 0)
    (ann, bo) = (shop.open(shop.ann, "/team"), shop.open(shop.bo))
    ann.click("Actions for Bo")
    ann.click("Remove from the team")
    ann.click("Remove")
    expect becomes_true(5s, () => bo.has_text(css("body"), "you aren't on its team"))
    expect not bo.has_text(css("body"), "Print orders")
  })
}

test "the owner can only leave after handing over" with test_tabs {
  play(() => {
    shop = new_shop(line_count: 0)
    expect shop.ann.send(Server.teams.leave(shop.id)) fails e and e.message == owner_must_stay
    expect shop.ann.send(Server.teams.remove(shop.id, shop.id_of("Ann"))) fails e
      and e.message == owner_must_stay

    ann = shop.open(shop.ann, "/team")
    ann.click("Actions for Bo")
    ann.click("Make them the owner")
    ann.click("Hand over")
    expect ann.texts(css(".teammates .name")) == ["Bo", "Ann (you)"]
    ann.click("Leave the team")
    ann.click("Leave")
    expect ann.is_visible("You have no checklists yet")
    expect shop.bo.send(Server.teams.roster(shop.id)).teammates.size == 1
  })
}

test "a checklist isn't handed to a teammate while their account is disabled" {
  play(() => {
    (shop, admin) = (new_shop(line_count: 0), signed_in("admin"))
    bo_id = shop.id_of("Bo")
    handing_over = Server.teams.hand_over(shop.id, bo_id)
    admin.send(Server.people.set_disabled(bo_id, true))
    expect shop.ann.send(handing_over) fails e
      and e.message == "Their account has been disabled. Choose someone else."

    admin.send(Server.people.set_disabled(bo_id, false))
    shop.ann.send(handing_over)
  })
}

test "a member can't remove anyone, or take over" {
  play(() => {
    shop = new_shop(line_count: 0)
    _ = shop.new_member("Cy")
    expect shop.bo.send(Server.teams.remove(shop.id, shop.id_of("Cy"))) fails e
      and e.kind is :forbidden
    expect shop.bo.send(Server.teams.hand_over(shop.id, shop.id_of("Bo"))) fails e
      and e.kind is :forbidden
  })
}

test "someone who has been removed can't take over, be handed the checklist, or mark a run" {
  play(() => {
    shop = new_shop()
    (bo_id, number) = (shop.id_of("Bo"), shop.start_run("Menus"))
    shop.ann.send(Server.teams.remove(shop.id, bo_id))
    handing_over = Server.teams.hand_over(shop.id, bo_id)
    expect shop.ann.send(handing_over) fails e
      and e.message == "Choose someone else who is on the team."
    expect shop.bo.send(handing_over) fails e and e.kind is :not_found
    expect shop.bo.send(Server.teams.leave(shop.id)) fails e and e.kind is :not_found
    expect shop.tick(number, spelling) fails e and e.kind is :not_found
  })
}

// ## Taking over

const offer = "Take over this checklist"

fn owned_by(name: Str) -> Text {
  "{name} owns this checklist and can sign in, so it can't be taken over."
}

test "the first member to confirm takes over from a disabled owner, for good" with test_tabs {
  play(() => {
    (shop, admin) = (new_shop(), signed_in("admin"))
    (cy, ann_id) = (shop.open(shop.new_member("Cy"), "/team"), shop.id_of("Ann"))
    joined("Di").send(Server.teams.ask_to_join(shop.id))
    admin.send(Server.people.set_disabled(ann_id, true))
    bo = shop.open(shop.bo, "/team")
    wait(5s)
    for tab in [bo, cy] {
      expect tab.has_text(css(".alert"), "Ann's account has been disabled")
      tab.click(offer)
    }

    bo.click("Take over")
    wait(5s)
    expect not bo.is_visible(offer)
    shop.bo.send(Server.lines.retire(shop.id, Seen.of(shop.record(allergens))))
    bo.click("Let Di in")
    cy.click("Take over")
    expect cy.is_visible(owned_by("Bo")) and not cy.is_visible(offer)

    admin.send(Server.people.set_disabled(ann_id, false))
    if each(false, true) {
      kill()
      scenarios.start([])
    }

    ann = signed_in("Ann")
    teammates = ann.send(Server.teams.roster(shop.id)).teammates
    expect teammates.map(person => person.name) == ["Bo", "Cy", "Ann", "Di"]
    expect teammates.map(person => person.is_owner) == [true, false, false, false]
    expect ann.send(Server.lines.add(shop.id, Wording { text: "Paper" })) fails e
      and e.kind is :forbidden
    shop.bo.send(Server.teams.remove(shop.id, ann_id))
    expect ann.send(Server.teams.roster(shop.id)) fails e and e.kind is :not_found
  })
}

test "a takeover is refused if the owner is enabled before it's confirmed" with test_tabs {
  play(() => {
    (shop, admin) = (new_shop(line_count: 0), signed_in("admin"))
    (bo, ann_id) = (shop.open(shop.bo, "/team"), shop.id_of("Ann"))
    expect not bo.is_visible(offer)
    admin.send(Server.people.set_disabled(ann_id, true))
    wait(5s)
    bo.click(offer)
    admin.send(Server.people.set_disabled(ann_id, false))
    wait(each(0s, 5s))
    bo.click("Take over")
    expect bo.is_visible(owned_by("Ann")) and not bo.is_visible(offer)
    expect bo.texts(css(".teammates .name, .teammates .badge")) == ["Ann", "Owner", "Bo (you)"]
  })
}

test "an outsider can't take over, or tell whether the owner is disabled" {
  play(() => {
    (shop, admin, di) = (new_shop(line_count: 0), signed_in("admin"), joined("Di"))
    di.send(Server.teams.ask_to_join(shop.id))
    shop.ann.send(Server.teams.remove(shop.id, shop.id_of("Bo")))
    admin.send(Server.people.set_disabled(shop.id_of("Ann"), each(true, false)))

    usual = "That checklist doesn't exist, or you aren't on its team."
    for outsider in [admin, invited("clerk", :staff).0, di, shop.bo] {
      expect outsider.send(Server.teams.take_over(shop.id)) fails e
        and e.kind is :not_found
        and e.message == usual
      expect outsider.send(Server.teams.may_take_over(shop.id)) fails e
        and e.kind is :not_found
        and e.message == usual
    }
  })
}

test "of three members who take over at once, one gets the checklist, and nobody is dropped" {
  play(() => {
    shop = new_shop(line_count: 0)
    rivals = [copy shop.bo, shop.new_member("Cy"), shop.new_member("Di")]
    signed_in("admin").send(Server.people.set_disabled(shop.id_of("Ann"), true))
    replies = tasks.map_index(3, i => rivals[i].post_call(Server.teams.take_over(shop.id)))

    winner = replies.find_where(reply => reply.status() < 300) else panic("nobody got it")
    teammates = rivals[winner].send(Server.teams.roster(shop.id)).teammates
    expect teammates.size == 4 and teammates[0].is_owner and teammates[0].is_me
    expect replies.count(reply => reply.contains(owned_by(teammates[0].name))) == 2
  })
}
