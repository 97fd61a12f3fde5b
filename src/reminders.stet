// Which of a line's recent mistakes a run reminds the team of.
import ../share/limits { recent_runs }
import ./access { Member }
import ./history { is_held_against }
import ./rules { opened }
import ./saved/mistake { Mistake }
import ./state { State }

pub data Reminder { description: Text, is_serious: Bool }

pub fn reminder_for(db: State, me: Member, line_id: Int) -> Reminder? {
  // A line has a reminder just when it has a recent mistake, and it's serious if any of them is.
  claim (result is not none) == has_recent_mistake(db, me, line_id, only_serious: false)
  claim (result?.is_serious == true) == has_recent_mistake(db, me, line_id, only_serious: true)

  // It's of a mistake that's linked to the line, and isn't set aside.
  claim if result is some(reminder) {
    mistake_to_recall(db, me, line_id) is some(mistake)
      and is_held_against(mistake, line_id)
      and mistake.description == reminder.description
  }

  mistake = try mistake_to_recall(db, me, line_id)
  Reminder { description: mistake.description, is_serious: mistake.is_serious }
}

// Of the recent mistakes that count against a line, gives the last serious one to be reported, or
// else the last of any. There can be too many to hold at once, so this reads them one by one.
fn mistake_to_recall(db: State, me: Member, line_id: Int) -> Mistake? {
  claim if result is some(mistake) { is_held_against(mistake, line_id) }
  claim (result is not none) == has_recent_mistake(db, me, line_id, only_serious: false)
  claim (result?.is_serious == true) == has_recent_mistake(db, me, line_id, only_serious: true)

  var last_minor: Mistake? = none
  for key in reverse recent_mistake_keys(db, me, line_id) {
    if me.mistake_at(db, key) is some(mistake) and mistake.counts_against(line_id) {
      if mistake.is_serious { return mistake }
      if last_minor is none { last_minor = mistake }
    }
  }

  last_minor
}

// These are in the order that they were reported, and include any that are set aside.
fn recent_mistake_keys(db: State, me: Member, line_id: Int) -> List<(Text, Text)> {
  linked = db.mistakes.all_by(it => it.line).under((me.checklist_id(), line_id))
  linked.from((me.checklist_id(), line_id, recent_from(db, me))).keys().sorted()
}

// A mistake is recent if at least this many runs had ended when it was linked. That agrees with
// `History.is_recent`, without reading the history.
fn recent_from(db: State, me: Member) -> Int {
  completed = db.runs.all_by(it => it.completed).under(me.checklist_id())
  latest = completed.reversed().limit(recent_runs).map(row => row.walk_key().1)
  if latest.size < recent_runs { 0 } else { latest[recent_runs - 1] }
}

// Whether a recent mistake counts against a line, or with `only_serious`, a serious one does.
spec fn has_recent_mistake(db: State, me: Member, line_id: Int, only_serious: Bool) -> Bool {
  any key in recent_mistake_keys(db, me, line_id) {
    opened(me.checklist_id(), db.mistakes.row(key)) is some(mistake)
      and is_held_against(mistake, line_id)
      and (mistake.is_serious or not only_serious)
  }
}
