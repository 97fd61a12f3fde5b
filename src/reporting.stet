// Reporting a mistake that slipped through, correcting or withdrawing the report, and setting it
// aside.
import calls { Edit, Seen }
import server/backend { Tx, User }
import ./access { Member }
import ./lines
import ./mistakes { Report }
import ./record { Record }
import ./saved/checklist { Wording }
import ./saved/mistake { Link, Mistake }
import ./saved/run { Stamp }
import ./state { State }

export mutation add(user: User, edit db: State, edit tx: Tx, id: Text, report: Report) {
  me = access.member(db, user, id)
  access.spend_allowance(edit db, me.id, tx.now)
  me.add_mistake(edit db, Mistake {
    id: tx.new_id(),
    description: report.description,
    link: checked_link(db, me, report),
    run_number: checked_run_number(db, me, report),
    reported: Stamp { by: me.id, at: tx.now },
    runs_before: me.ended_run_count(db),
    is_serious: report.is_serious,
  })
}

export mutation correct(
  user: User,
  edit db: State,
  edit tx: Tx,
  id: Text,
  mistake_id: Text,
  change: Edit<Report>,
) -> Report {
  me = access.member(db, user, id)
  var mistake = me.mistake_to_change(db, mistake_id)
  report = change.over(Report(mistake))
  (link, run_number) = (checked_link(db, me, report), checked_run_number(db, me, report))
  mistake.description = report.description
  mistake.relink(link, run_number, me.ended_run_count(db), tx.now)
  mistake.set_serious(report.is_serious)
  me.save_mistake(edit db, mistake_id, mistake)
  Report(mistake)
}

export mutation withdraw(
  user: User,
  edit db: State,
  id: Text,
  mistake_id: Text,
  seen: Seen<Report>,
) {
  mistake = access.member(db, user, id).mistake_to_change(db, mistake_id)
  seen.check_unchanged(Report(mistake))
  db.mistakes.remove((id, mistake_id))
}

// Adds a line for a gap, and links the mistake to it, so that the line remembers why it's there.
export mutation close_gap(
  user: User,
  edit db: State,
  edit tx: Tx,
  id: Text,
  mistake_id: Text,
  seen: Seen<Report>,
  wording: Wording,
  in_place_of: Record? = none,
) {
  me = access.owner(db, user, id)
  var mistake = me.mistake_to_change(db, mistake_id)
  if mistake.link is not :gap {
    fail calls.invalid("That mistake has already been linked to a line.")
  }

  seen.check_unchanged(Report(mistake))
  line_id = lines.add_new(edit db, me, wording, in_place_of, tx.now)
  mistake.relink(:line(line_id), mistake.run_number, me.ended_run_count(db), tx.now)
  me.save_mistake(edit db, mistake_id, mistake)
}

// For a mistake that no check could have caught. It stays on record, and keeps its link.
export mutation set_aside(
  user: User,
  edit db: State,
  id: Text,
  mistake_id: Text,
  seen: Seen<Report>,
) {
  me = access.owner(db, user, id)
  mistake = me.mistake_to_change(db, mistake_id)
  if mistake.is_serious {
    fail calls.invalid("That mistake is marked as serious, so it can't be set aside.")
  }

  seen.check_unchanged(
    Report(mistake),
    message: "That report has changed since you saw it. Look again before you set it aside.",
  )

  me.save_mistake(edit db, mistake_id, Mistake { ..mistake, is_set_aside: true })
}

export mutation count_again(user: User, edit db: State, id: Text, mistake_id: Text) {
  me = access.owner(db, user, id)
  var mistake = me.mistake_to_change(db, mistake_id)
  mistake.count_again()
  me.save_mistake(edit db, mistake_id, mistake)
}

fn checked_link(db: State, me: Member, report: Report) -> Link {
  if report.link is :line(line_id) { _ = me.line(db, line_id) }
  report.link
}

fn checked_run_number(db: State, me: Member, report: Report) -> Int? {
  chosen = try report.run
  if chosen.to_int() is some(number) and me.run(db, number).is_completed() { return number }
  fail calls.invalid("Choose a delivery whose run has been completed.", field: "run")
}
