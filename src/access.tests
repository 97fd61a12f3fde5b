import calls { Edit, Seen }
import server/access_test { Customer }
import server/scenarios { TestClient, anonymous, checkpoint }
import server/two_worlds
import ./account { joined, mailed_code, signed_in }
import ./checklists
import ./helpers { Shop, new_shop, spelling }
import ./lines
import ./main { play }
import ./mistakes { Report }
import ./people { invited }
import ./reporting
import ./saved/checklist { Wording }
import ./teams
import ./reset

// This fails if a user can see or change what's another's, or use what's only for staff. It finds
// each export by itself.
test "each route keeps users apart" with scenarios {
  set_time_limit(5m)
  access_test.run(play, set_up_users, [
    :shared("/_calls/account/join"),
    :shared("/_calls/reset/*"),

    // Whoever has a team's link may ask to join it.
    :shared_input("POST /_calls/teams/invitation", "id"),
    :shared_input("POST /_calls/teams/ask_to_join", "id"),
  ])
}

// The test above lets a `:shared` route send anything. This one plays a scene twice, changing only
// a secret, and fails if any route then sends an outsider something different.
test "only staff can tell what a member's email address is" with scenarios {
  set_time_limit(5m)
  two_worlds.run(play, worlds => {
    (admin, (ann, ann_id), (bo, bo_id)) = (signed_in("admin"), invited("ann"), invited("bo"))
    _ = worlds.secretly_either(
      owner: admin,
      outsiders: [ann, bo, anonymous()],
      () => admin.post_call(Server.people.invite("Eve", "eve@example.com", :member)),
      () => admin.post_call(Server.people.invite("Eve", "eva@example.com", :member)),
    )
    own = Shop { id: ann.send(Server.checklists.create("Orders", 5)), ann, bo }
    ann.send(Server.lines.move(own.id, own.add_line("Paper"), none))
    own.let_in(bo)
    pass_round(own, ann_id, bo_id)
  })
}

test "neither an applicant nor the admin can tell what a team catches or reports" with scenarios {
  set_time_limit(5m)
  two_worlds.run(play, worlds => {
    (shop, cy, admin) = (new_shop(), joined("Cy"), signed_in("admin"))
    cy.send(Server.teams.ask_to_join(shop.id))
    number = shop.start_run("Menus")
    report = Report { description: "Lost a client", link: :line(spelling) }
    _ = worlds.secretly(owner: shop.bo, outsiders: [cy, admin, anonymous()], () => {
      shop.record_catch(number, spelling, "Typo")
      shop.bo.post_call(Server.reporting.add(shop.id, report))
    })

    for outsider in [cy, admin] {
      _ = outsider.send(Server.checklists.create("Orders", 5))
      expect outsider.send(Server.lines.move(shop.id, spelling, none)) fails _
      expect outsider.send(Server.mistakes.list(shop.id, false, 1)) fails _
    }

    // This signs the account out, so it's a spare one, and the outsiders can still read afterward.
    _ = joined("di")
    since = checkpoint()
    cy.send(Server.reset.send_link("di@example.com"))
    cy.send(Server.reset.set_password(mailed_code("di", since), "another-password"))
  })
}

// The two take turns to own a checklist, and to leave its team. It ends as it began.
fn pass_round(shop: Shop, ann_id: Str, bo_id: Str) {
  shop.ann.send(Server.teams.hand_over(shop.id, bo_id))
  shop.ann.send(Server.teams.leave(shop.id))
  shop.let_in(shop.ann, by: shop.bo)
  shop.bo.send(Server.teams.hand_over(shop.id, ann_id))
  shop.bo.send(Server.teams.leave(shop.id))
  shop.let_in(shop.bo)
}

// List what a lower role may use after `except`, so that a route that's added later is refused too.
const only_for_admins = """
  /_calls/people/* except /_calls/people/list /_calls/people/invite /_calls/people/withdraw
  /_calls/people/set_disabled
  """

// This is called for each of two users, on one server. If the test can't make an export work, it
// prints a line to add here, and a release waits for that.
fn set_up_users(name: Str) -> Customer {
  (user, signed_out, admin) = (joined(name), joined("old-{name}"), signed_in("admin"))
  expect signed_out.post("/_calls/sign_out", "").status() == 204
  (clerk, _) = invited("clerk-{name}", :staff)
  id = user.send(Server.checklists.create("{name} orders", 4))
  shop = Shop { id, ann: user, bo: joined("mate-{name}") }
  shop.let_in(shop.bo)
  leaver = shop.new_member("left-{name}")
  removal = shop.ann.new_call(Server.teams.remove(id, shop.id_of("left-{name}")))
  line_id = use_lines(shop, name)
  use_runs(shop, name, line_id)
  use_reports(shop, name)
  use_team(shop, name)
  use_takeover(shop, name, admin)
  use_retirement(shop, name)
  _ = shop.add_line("{name} size")  // This fills the list, so that a swap is offered.
  Customer {
    people: [shop.ann, shop.bo],
    staff: [copy admin, copy clerk],
    staff_only: ["/_calls/people/*"],
    refused: [
      (signed_out, "/_calls/account/my_name"),
      (clerk, only_for_admins),
      (shop.bo, "/_calls/lines/* /_calls/reporting/set_aside /_calls/reporting/count_again"),
    ],
    leavers: [(leaver, removal)],
  }
}

// The test can't guess the arguments of the calls below, so these show it one of each that works.

fn use_lines(shop: Shop, name: Str) -> Int {
  line_id = shop.add_line("{name} ink")
  shop.ann.send(Server.lines.move(shop.id, line_id, none))
  shop.ann.send(Server.lines.keep(shop.id, line_id))
  rewording = Edit.of(Wording { text: "{name} ink" }, Wording { text: "{name} spelling" })
  _ = shop.ann.send(Server.lines.reword(shop.id, line_id, rewording))
  line_id
}

fn use_runs(shop: Shop, name: Str, line_id: Int) {
  shop.finish(shop.start_run("{name} menus"), caught: [line_id])
  shop.call_off(shop.start_run("{name} cards"))
  number = shop.start_run("{name} posters")
  shop.tick(number, line_id)
  shop.undo(number, line_id)
  shop.tick(number, line_id)
}

fn use_reports(shop: Shop, name: Str) {
  shop.report(:gap, description: "{name} smudge")
  (gap, wording) = (copy shop.mistakes()[0], Wording { text: "{name} drying" })
  shop.ann.send(Server.reporting.close_gap(shop.id, gap.id, Seen.of(gap.report), wording))
  shop.report(:gap, run: 1, description: "{name} tear")
  tear = copy shop.mistakes()[0]
  shop.set_aside(tear)
  shop.count_again(tear)
}

fn use_team(shop: Shop, name: Str) {
  shop.ann.send(Server.teams.hand_over(shop.id, shop.id_of("mate-{name}")))
  shop.bo.send(Server.teams.hand_over(shop.id, shop.id_of(name)))
  shop.bo.send(Server.teams.leave(shop.id))
  shop.let_in(shop.bo)
}

fn use_takeover(shop: Shop, name: Str, admin: TestClient) {
  _ = shop.new_member("gone-{name}")
  gone = shop.id_of("gone-{name}")
  shop.ann.send(Server.teams.hand_over(shop.id, gone))
  admin.send(Server.people.set_disabled(gone, true))
  shop.ann.send(Server.teams.take_over(shop.id))
}

// These only work once, so a member can only be shown to be refused if they come last.
fn use_retirement(shop: Shop, name: Str) {
  (paper, glue) =
    (shop.record(shop.add_line("{name} paper")), shop.record(shop.add_line("{name} glue")))
  shop.ann.send(Server.lines.retire(shop.id, Seen.of(paper)))
  shop.ann.send(Server.lines.restore(shop.id, paper.id))
  shop.make_essential(paper.id, reason: "{name} law")
  shop.lift_essential(paper.id)
  shop.make_essential(paper.id, reason: "{name} contract")
  shop.ann.send(Server.lines.retire(shop.id, Seen.of(glue)))
}
