// These call the server directly, as anyone could.
import tasks
import server/scenarios
import ./helpers { allergens, new_shop, spelling }
import ./main { play }
import ./mistakes { ShownMistake }

with scenarios

test "a mistake has to name a real line, and a completed run or none" {
  play(() => {
    shop = new_shop()
    shop.deliver()
    (open, called_off) = (shop.start_run("Menus"), shop.start_run("Posters"))
    shop.call_off(called_off)

    expect shop.report(:line(9)) fails e and e.message == "This checklist has no such line."
    expect shop.report(:gap, run: 9) fails e and e.message == "This checklist has no such run."
    for number in [open, called_off] {
      expect shop.report(:gap, run: number) fails e
        and e.message == "Choose a delivery whose run has been completed."
    }

    expect shop.bo.send(Server.mistakes.run_choices(shop.id, "")).map(run => run.number) == [1]
    expect shop.mistakes().is_empty()
  })
}

test "only its reporter or the owner corrects or withdraws a report" {
  play(() => {
    shop = new_shop()
    cy = shop.new_member("Cy")
    shop.report(:line(spelling))
    mistake = copy shop.mistakes()[0]
    relinked = Report { ..mistake.report, link: :line(allergens) }
    correcting = Server.reporting.correct(shop.id, mistake.id, Edit.of(mistake.report, relinked))
    withdrawing = Server.reporting.withdraw(shop.id, mistake.id, Seen.of(mistake.report))
    expect not cy.send(Server.mistakes.list(shop.id, false, 1)).items[0].may_change
    expect cy.send(correcting) fails e and e.kind is :forbidden
    expect cy.send(withdrawing) fails e and e.kind is :forbidden

    expect shop.bo.send(correcting) == relinked
    expect shop.ann.send(withdrawing) fails e and e.code == "changed_elsewhere"
    shop.ann.send(Server.reporting.withdraw(shop.id, mistake.id, Seen.of(relinked)))
    expect shop.bo.send(correcting) fails e and e.message == "That report has been withdrawn."
  })
}

test "only the owner closes a gap, only once, and only if the list has room" {
  play(() => {
    shop = new_shop()
    shop.report(:gap)
    gap = copy shop.mistakes()[0]
    closing =
      Server.reporting.close_gap(shop.id, gap.id, Seen.of(gap.report), Wording { text: "Glue" })
    expect shop.bo.send(closing) fails e and e.kind is :forbidden

    paper = shop.add_line("Paper")
    expect shop.ann.send(closing) fails e and e.message.contains("The checklist is full")
    expect shop.mistakes()[0].report.link is :gap

    shop.retire(paper)
    shop.ann.send(closing)
    expect shop.mistakes()[0].line_text == "Glue"
    expect shop.ann.send(closing) fails e and e.message.contains("already been linked")
  })
}

test "only the owner sets a mistake aside or counts it again, and doing so twice is harmless" {
  play(() => {
    shop = new_shop()
    shop.report(:line(spelling))
    mistake = copy shop.mistakes()[0]
    setting_aside = Server.reporting.set_aside(shop.id, mistake.id, Seen.of(mistake.report))
    counting = Server.reporting.count_again(shop.id, mistake.id)
    expect shop.bo.send(setting_aside) fails e and e.kind is :forbidden
    expect not shop.mistakes()[0].is_set_aside

    for _ in 0..2 { shop.ann.send(setting_aside) }
    expect shop.bo.send(counting) fails e and e.kind is :forbidden
    expect shop.mistakes() == [ShownMistake { ..mistake, is_set_aside: true }]
    for _ in 0..2 { shop.ann.send(counting) }
    expect shop.mistakes() == [mistake]

    shop.withdraw(mistake)
    for call in [setting_aside, counting] {
      expect shop.ann.send(call) fails e and e.message == "That report has been withdrawn."
    }
  })
}

test "a correction makes a mistake count again, unless it only mends the words" {
  play(() => {
    shop = new_shop()
    shop.deliver(times: 2)
    shop.report(:line(spelling), run: 1)
    mistake = copy shop.mistakes()[0]
    shop.set_aside(mistake)
    (corrected, stays_aside) = each(
      (Report { ..mistake.report, description: "Crushed" }, true),
      (Report { ..mistake.report, is_serious: true }, false),
      (Report { ..mistake.report, link: :line(allergens) }, false),
      (Report { ..mistake.report, link: :gap }, false),
      (Report { ..mistake.report, run: "2" }, false),
      (Report { ..mistake.report, run: none }, false),
    )
    shop.correct(mistake, corrected)
    expect shop.mistakes().map(it => (it.report, it.is_set_aside)) == [(corrected, stays_aside)]

    // Taking the correction back doesn't set it aside again.
    shop.correct(shop.mistakes()[0], mistake.report)
    expect shop.mistakes()[0].is_set_aside == stays_aside
  })
}

test "a mistake that's made serious as it's set aside ends up counting, whichever comes first" {
  play(() => {
    shop = new_shop()
    shop.report(:line(spelling))
    (mistake, owners_turn) = (copy shop.mistakes()[0], each(0, 1))
    _ = tasks.map_index(2, turn => {
      if turn == owners_turn {
        shop.set_aside(mistake) catch e { expect e.message.contains("is marked as serious") }
      } else {
        shop.correct(mistake, Report { ..mistake.report, is_serious: true })
      }
    })

    expect shop.mistakes().map(it => (it.report.is_serious, it.is_set_aside)) == [(true, false)]
  })
}
