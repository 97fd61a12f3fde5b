// One pass through a checklist, before one delivery.
import calls
import ./checklist { Wording }

pub type Delivery = Text
  where not it.is_blank() and it.char_count() <= 80, "Name the delivery, in up to 80 characters."

pub type CatchNote = Text where it.char_count() <= 300, "Keep this to 300 characters."

// Who did something, by user id, and when.
pub data Stamp { by: Text, at: Moment }

// A catch is serious if the problem could cause harm or lose a client.
pub data Mark { is_catch: Bool, note: CatchNote = "", stamp: Stamp, is_serious: Bool = false }

// A run has its own copy of each line's words, so that the owner's edits can't reach it.
pub data RunLine { id: Int, wording: Wording }

// `place` is 1 for the first of a checklist's runs to end, and so on. Runs can end in a different
// order than they started, and times can tie or go backward, so this says which were the last.
pub data Ending { is_completed: Bool, place: Int, stamp: Stamp }

pub data Run {
  number: Int,
  delivery: Delivery,
  started: Stamp,
  lines: List<RunLine>,
  marks: Map<Int, Mark> = Map(),  // by line id
  ending: Ending? = none,
}

pub fn Run.is_completed(self) -> Bool { @ending is some(ending) and ending.is_completed }

pub fn Run.has_line(self, line_id: Int) -> Bool { @lines.any(line => line.id == line_id) }

// Whether this is one of a line's own completed runs.
pub fn Run.is_completed_with(self, line_id: Int) -> Bool { @is_completed() and @has_line(line_id) }

pub fn Run.has_catch(self, line_id: Int) -> Bool {
  @marks.get(line_id) is some(mark) and mark.is_catch
}

pub fn Run.has_serious_catch(self, line_id: Int) -> Bool {
  @marks.get(line_id) is some(mark) and mark.is_catch and mark.is_serious
}

pub fn Run.has_catch_since(self, line_id: Int, since: Moment) -> Bool {
  @marks.get(line_id) is some(mark) and mark.is_catch and mark.stamp.at >= since
}

pub fn Run.catch_count(self) -> Int { @marks.count((_, mark) => mark.is_catch) }

pub fn Run.mark(edit self, line_id: Int, take mark: Mark) {
  // Someone who ticks a line from a screen that's behind can't wipe out a teammate's catch.
  claim if (old self).has_catch(line_id) { fails and identical(self, old self) }

  // A catch that's accepted is kept, even over a tick, and no other line's mark changes.
  claim if succeeds and (old mark).is_catch { @marks.get(line_id) == old mark }
  claim every other: Int {
    other == line_id or @marks.get(other) == (old @marks).get(other)
  }

  @check_is_open()
  if not @has_line(line_id) { fail calls.invalid("That line isn't in this run.") }
  if @has_catch(line_id) {
    fail calls.invalid("A problem has already been caught on that line.")
  }

  if mark.is_catch or not @marks.has(line_id) { @marks[line_id] = mark }
}

pub fn Run.end(edit self, take ending: Ending) {
  @check_is_open()
  if ending.is_completed and not @lines.all(line => @marks.has(line.id)) {
    fail calls.invalid("Mark every line before you complete the run.")
  }

  @ending = ending
}

pub fn Run.check_is_open(self) {
  ending = @ending else return
  how = if ending.is_completed { "completed" } else { "called off" }
  fail calls.invalid("This run has been {how}, so it can't be changed.")
}
