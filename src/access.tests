import calls { Edit, Seen }
import server/access_test { Customer }
import server/scenarios { anonymous }
import server/two_worlds
import ./account { joined, signed_in }
import ./main { play }
import ./people { invited }
import ./checklists
import ./helpers { Shop }
import ./teams
import ./lines
import ./saved/checklist { Wording }
import ./reporting
import ./running

// This fails if a user can see or change what's another's, or use what's only for staff. It finds
// each export by itself. If the app is meant to share
// something, list that here.
test "each route keeps users apart" with scenarios {
  set_time_limit(5m)
  access_test.run(play, set_up_users, [
    :shared("/_calls/account/join"),
    :shared("/_calls/reset/*"),

    // Whoever has a team's link may ask to join it.
    :shared_input("POST /_calls/teams/invitation", "id"),
    :shared_input("POST /_calls/teams/ask_to_join", "id"),
  ])
}

// The test above lets a `:shared` route send anything. This one plays a scene twice, changing only
// a secret, and fails if any route then sends an outsider something different. Copy it for each
// thing that your app hides, such as a private title or a bid.
test "only staff can tell what a member's email address is" with scenarios {
  set_time_limit(5m)
  two_worlds.run(play, worlds => {
    (admin, (bo, _)) = (signed_in("admin"), invited("bo"))
    _ = worlds.secretly_either(
      owner: admin,
      outsiders: [bo, anonymous()],
      () => admin.post_call(Server.people.invite("Ann", "ann@example.com", :member)),
      () => admin.post_call(Server.people.invite("Ann", "amy@example.com", :member)),
    )
    _ = bo.send(Server.checklists.create("Orders", 5))
  })
}

// List what a lower role may use after `except`, so that a route that's added later is refused too.
const only_for_admins = """
  /_calls/people/* except /_calls/people/list /_calls/people/invite /_calls/people/withdraw
  /_calls/people/set_disabled
  """

// This is called for each of two users, on one server. If the test can't make an export work, it
// prints a line to add here, and a release waits for that.
fn set_up_users(name: Str) -> Customer {
  (user, signed_out, admin) = (joined(name), joined("old-{name}"), signed_in("admin"))
  expect signed_out.post("/_calls/sign_out", "").status() == 204
  (clerk, _) = invited("clerk-{name}", :staff)
  id = user.send(Server.checklists.create("{name} orders", 9))
  shop = Shop { id, ann: user, bo: joined("mate-{name}") }
  shop.let_in(shop.bo)
  shop.ann.send(Server.teams.hand_over(id, shop.id_of("mate-{name}")))
  shop.bo.send(Server.teams.hand_over(id, shop.id_of(name)))
  shop.new_member("quit-{name}").send(Server.teams.leave(id))
  leaver = shop.new_member("left-{name}")
  paper = shop.add_line("{name} paper")
  shop.retire(paper)
  shop.ann.send(Server.lines.restore(id, paper))
  shop.retire(paper)
  line_id = shop.add_line("{name} ink")
  rewording = Edit.of(Wording { text: "{name} ink" }, Wording { text: "{name} spelling" })
  _ = shop.ann.send(Server.lines.reword(id, line_id, rewording))
  shop.finish(shop.start_run("{name} menus"), caught: [line_id])
  number = shop.start_run("{name} posters")
  shop.tick(number, line_id)
  shop.bo.send(
    Server.running.unmark(id, number, Seen.of(shop.sheet(number).checks[0].mark else never))
  )
  shop.tick(number, line_id)
  shop.report(:gap, description: "{name} smudge")
  shop.ann.send(Server.reporting.close_gap(id, shop.mistakes()[0].id, Wording {
    text: "{name} drying",
  }))

  shop.report(:gap, run: 1, description: "{name} tear")
  Customer {
    people: [shop.ann, shop.bo],
    staff: [copy admin, copy clerk],
    staff_only: ["/_calls/people/*"],
    refused: [(signed_out, "/_calls/account/my_name"), (clerk, only_for_admins)],
    leavers: [(leaver, shop.ann.new_call(Server.teams.remove(id, shop.id_of("left-{name}"))))],
  }
}
