// What the page is told about mistakes. reporting.stet changes them.
import text_search
import server/backend { User }
import ../share/labels { run_label }
import ./access { Member }
import ./runs { Signature }
import ./saved/mistake { Description, Link, Mistake }
import ./saved/run { Run }
import ./state { State }
import ./words

// What a person fills in. `run` is a run's number, as the field for choosing one gives it.
pub data Report {
  description: Description,
  link: Link,
  run: Text? = none,
  is_serious: Bool = false,
}

pub fn Report.new(mistake: Mistake) -> Report {
  Report {
    description: mistake.description,
    link: mistake.link,
    run: mistake.run_number.map(number => "{number}"),
    is_serious: mistake.is_serious,
  }
}

pub data LineChoice { key id: Int, text: Text, is_retired: Bool }
pub data RunChoice { key number: Int, delivery: Text }

// What became of a mistake's line in the run that the mistake got past.
pub type Handling = ticked | caught_another | not_in_run

pub data ShownMistake {
  key id: Text,
  report: Report,
  line_text: Text,  // empty for a gap
  run: RunChoice?,
  handling: Handling?,
  reported: Signature,
  is_set_aside: Bool,
  may_change: Bool,
}

pub fn ShownMistake.new(db: State, me: Member, mistake: Mistake) -> ShownMistake {
  run = mistake.run_number.map(number => me.run(db, number))
  var line_text = "", handling: Handling? = none
  if mistake.link is :line(line_id) {
    line_text = me.line(db, line_id).wording.text
    handling = run.map(it => handling_of(line_id, it))
  }

  ShownMistake {
    id: mistake.id,
    report: Report(mistake),
    line_text,
    run: run.map(it => RunChoice { number: it.number, delivery: it.delivery }),
    handling,
    reported: Signature(db, mistake.reported),
    is_set_aside: mistake.is_set_aside,
    may_change: me.may_change(mistake),
  }
}

fn handling_of(line_id: Int, run: Run) -> Handling {
  if not run.has_line(line_id) { return :not_in_run }
  if run.has_catch(line_id) { :caught_another } else { :ticked }
}

const page_size = 20

pub data MistakePage {
  items: List<ShownMistake>,
  page: Size,
  page_count: Size,
  total: Int,
  gaps: Int,
}

// Gives the newest first. Pages count from 1, and one that's out of range gets the nearest.
export query list(
  user: User,
  db: State,
  id: Text,
  only_gaps: Bool,
  wanted_page: Int,
) -> MistakePage {
  me = access.member(db, user, id)
  all = me.mistakes(db).reversed()
  matching = all.filter(mistake => not only_gaps or mistake.link is :gap)
  page_count = max(1, matching.size.ceil_div(page_size))
  page = wanted_page.clamp(1, page_count)
  on_page = matching[(page - 1) * page_size..min(page * page_size, matching.size)]
  MistakePage {
    items: on_page.map(mistake => ShownMistake(db, me, mistake)),
    page,
    page_count,
    total: all.size,
    gaps: all.count(mistake => mistake.link is :gap),
  }
}

// A mistake can be linked to a retired line, which is how a team learns that it's missed.
export query line_choices(user: User, db: State, id: Text) -> List<LineChoice> {
  me = access.member(db, user, id)
  listed = me.checklist(db).line_ids
  in_order = me.lines(db).sorted_by(line => listed.find(line.id) else listed.size)
  in_order.map(line => LineChoice {
    id: line.id,
    text: line.wording.text,
    is_retired: not listed.has(line.id),
  })
}

// Gives the completed runs that have just this name, and then the others that match, each with the
// latest first.
export query run_choices(user: User, db: State, id: Text, search: Text) -> List<RunChoice> {
  me = access.member(db, user, id)
  name = words.key_of(search)

  // A search can be very long, and `text_search.contains` would fold it again for each run.
  wanted = text_search.fold(name)
  var exact = List<RunChoice>(), others = List<RunChoice>()
  for number in reverse me.completed_run_numbers(db) {
    // However many others match, an older run may have the name, unless that's blank.
    if exact.size == page_size or (name.is_empty() and others.size == page_size) { break }
    run = RunChoice { number, delivery: me.run(db, number).delivery }
    key = words.key_of(run.delivery)
    if key == name {
      exact.push(run)
    } else if others.size < page_size
        and text_search.fold(run_label(key, number)).contains(wanted) {
      others.push(run)
    }
  }

  others.truncate(page_size - exact.size)
  exact + others
}
