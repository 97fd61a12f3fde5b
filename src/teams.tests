import test_tabs { css }
import server/scenarios { becomes_true }
import ./account { joined, signed_in }
import ./helpers { empty_shop, new_shop, spelling }
import ./main { play }
import ./people

with scenarios

test "someone asks to join by the link, and is in once the owner agrees" with test_tabs {
  play(() => {
    shop = empty_shop()
    cy = joined("Cy").open_tab("/join/{shop.id}")
    expect cy.is_visible("Join Ann's team")
    cy.click("Ask to join")
    expect shop.bo.send(Server.teams.roster(shop.id)).waiting.is_empty()

    ann = shop.open(shop.ann, "/team")
    expect ann.value("Link to join").ends_with("/join/{shop.id}")
    expect ann.has_text(css(".waiting"), "Cy@example.com")
    expect ann.texts(css("nav .badge")) == ["1"]
    ann.click("Let Cy in")
    expect ann.texts(css(".teammates .name")) == ["Ann (you)", "Bo", "Cy"]
    expect ann.count(css("nav .badge")) == 0
    expect becomes_true(5s, () => cy.is_visible("Open the checklist"))
  })
}

test "asking gives no access, and nobody is let in who isn't asking" {
  play(() => {
    (shop, cy) = (empty_shop(), joined("Cy"))
    cy.send(Server.teams.ask_to_join(shop.id))
    cy_id = copy shop.ann.send(Server.teams.roster(shop.id)).waiting[0].id
    letting_in = Server.teams.let_in(shop.id, cy_id)
    expect cy.send(Server.teams.roster(shop.id)) fails e and e.kind is :not_found
    expect cy.send(letting_in) fails e and e.kind is :not_found
    expect shop.bo.send(letting_in) fails e and e.kind is :forbidden
    expect shop.bo.send(Server.teams.turn_away(shop.id, cy_id)) fails e and e.kind is :forbidden

    if each(true, false) {
      cy.send(Server.teams.cancel_request(shop.id))
    } else {
      shop.ann.send(Server.teams.turn_away(shop.id, cy_id))
    }

    expect shop.ann.send(letting_in) fails e and e.message == "They're no longer asking to join."
    expect cy.send(Server.teams.invitation(shop.id)).standing is :outside
  })
}

test "someone who is removed loses the screen that they had open" with test_tabs {
  play(() => {
    shop = empty_shop()
    (ann, bo) = (shop.open(shop.ann, "/team"), shop.open(shop.bo))
    ann.click("Actions for Bo")
    ann.click("Remove from the team")
    ann.click("Remove")
    expect becomes_true(5s, () => bo.has_text(css("body"), "you aren't on its team"))
    expect not bo.has_text(css("body"), "Print orders")
  })
}

test "the owner can only leave after handing over" with test_tabs {
  play(() => {
    shop = empty_shop()
    expect shop.ann.send(Server.teams.leave(shop.id)) fails e and e.message == owner_must_stay
    expect shop.ann.send(Server.teams.remove(shop.id, shop.id_of("Ann"))) fails e
      and e.message == owner_must_stay

    ann = shop.open(shop.ann, "/team")
    ann.click("Actions for Bo")
    ann.click("Make them the owner")
    ann.click("Hand over")
    expect ann.texts(css(".teammates .name")) == ["Bo", "Ann (you)"]
    ann.click("Leave the team")
    ann.click("Leave")
    expect ann.is_visible("You have no checklists yet")
    expect shop.bo.send(Server.teams.roster(shop.id)).teammates.size == 1
  })
}

test "a checklist isn't handed to a teammate while their account is disabled" {
  play(() => {
    (shop, admin) = (empty_shop(), signed_in("admin"))
    bo_id = shop.id_of("Bo")
    handing_over = Server.teams.hand_over(shop.id, bo_id)
    admin.send(Server.people.set_disabled(bo_id, true))
    expect shop.ann.send(handing_over) fails e
      and e.message == "Their account has been disabled. Choose someone else."

    admin.send(Server.people.set_disabled(bo_id, false))
    shop.ann.send(handing_over)
  })
}

test "a member can't remove anyone, or take over" {
  play(() => {
    shop = empty_shop()
    _ = shop.new_member("Cy")
    expect shop.bo.send(Server.teams.remove(shop.id, shop.id_of("Cy"))) fails e
      and e.kind is :forbidden
    expect shop.bo.send(Server.teams.hand_over(shop.id, shop.id_of("Bo"))) fails e
      and e.kind is :forbidden
  })
}

test "someone who has been removed can't take over, be handed the checklist, or mark a run" {
  play(() => {
    shop = new_shop()
    (bo_id, number) = (shop.id_of("Bo"), shop.start_run("Menus"))
    shop.ann.send(Server.teams.remove(shop.id, bo_id))
    handing_over = Server.teams.hand_over(shop.id, bo_id)
    expect shop.ann.send(handing_over) fails e
      and e.message == "Choose someone else who is on the team."
    expect shop.bo.send(handing_over) fails e and e.kind is :not_found
    expect shop.bo.send(Server.teams.leave(shop.id)) fails e and e.kind is :not_found
    expect shop.tick(number, spelling) fails e and e.kind is :not_found
  })
}
