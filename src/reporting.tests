// These call the server directly, as anyone could.
import server/scenarios
import ./helpers { new_shop, quantity, spelling }
import ./main { play }
import ./running

with scenarios

test "a mistake has to name a real line, and a completed run or none" {
  play(() => {
    shop = new_shop()
    shop.deliver()
    (open, called_off) = (shop.start_run("Menus"), shop.start_run("Posters"))
    shop.bo.send(Server.running.call_off(shop.id, called_off))

    expect shop.report(:line(9)) fails e and e.message == "This checklist has no such line."
    expect shop.report(:gap, run: 9) fails e and e.message == "This checklist has no such run."
    for number in [open, called_off] {
      expect shop.report(:gap, run: number) fails e
        and e.message == "Choose a delivery whose run has been completed."
    }

    expect shop.bo.send(Server.mistakes.run_choices(shop.id, "")).map(run => run.number) == [1]
    expect shop.mistakes().is_empty()
  })
}

test "only its reporter or the owner corrects or withdraws a report" {
  play(() => {
    shop = new_shop()
    cy = shop.new_member("Cy")
    shop.report(:line(spelling))
    mistake = copy shop.mistakes()[0]
    relinked = Report { ..mistake.report, link: :line(quantity) }
    correcting = Server.reporting.correct(shop.id, mistake.id, Edit.of(mistake.report, relinked))
    withdrawing = Server.reporting.withdraw(shop.id, mistake.id, Seen.of(mistake.report))
    expect not cy.send(Server.mistakes.list(shop.id, false, 1)).items[0].may_change
    expect cy.send(correcting) fails e and e.kind is :forbidden
    expect cy.send(withdrawing) fails e and e.kind is :forbidden

    expect shop.bo.send(correcting) == relinked
    expect shop.ann.send(withdrawing) fails e and e.code == "changed_elsewhere"
    shop.ann.send(Server.reporting.withdraw(shop.id, mistake.id, Seen.of(relinked)))
    expect shop.bo.send(correcting) fails e and e.message == "That report has been withdrawn."
  })
}

test "only the owner closes a gap, only once, and only if the list has room" {
  play(() => {
    shop = new_shop()
    shop.report(:gap)
    gap = copy shop.mistakes()[0]
    closing =
      Server.reporting.close_gap(shop.id, gap.id, Seen.of(gap.report), Wording { text: "Ink" })
    expect shop.bo.send(closing) fails e and e.kind is :forbidden

    paper = shop.add_line("Paper")
    expect shop.ann.send(closing) fails e and e.message.contains("The checklist is full")
    expect shop.mistakes()[0].report.link is :gap

    shop.retire(paper)
    shop.ann.send(closing)
    expect shop.mistakes()[0].line_text == "Ink"
    expect shop.ann.send(closing) fails e and e.message.contains("already been linked")
  })
}
