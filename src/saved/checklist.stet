// A checklist, as it's saved. A form shows the message that follows each `where`.
import calls
import ../../share/limits { largest_maximum, smallest_maximum }
import ../../share/order
import ./run { Stamp }

pub type ChecklistName = Text
  where not it.is_blank() and it.char_count() <= 60, "Enter a name of up to 60 characters."

pub type MaxLines = Int
  where smallest_maximum <= it <= largest_maximum, "Choose a number from 3 to 30."

pub type LineText = Text
  where not it.is_blank() and it.char_count() <= 120, "Say what to check, in up to 120 characters."

pub type Hint = Text where it.char_count() <= 240, "Keep this to 240 characters."

pub data Wording { text: LineText, hint: Hint = "" }

pub type Reason = Text
  where not it.is_blank() and it.char_count() <= 200, "Give a reason, in up to 200 characters."

// Why a line has to stay on the list, however quiet it is, and who said so.
pub data Essential { reason: Reason, stamp: Stamp }

// A checklist numbers its lines from 1, and never deletes one.
pub data Line {
  id: Int,
  wording: Wording,
  since: Moment,  // when it last went on the list, or came off it

  // How many runs had ended when the owner last chose to keep it, or brought it back.
  kept_after: Int = 0,

  essential: Essential? = none,
}

// `line_ids` has the lines that are on the list, in order. All of its other lines are retired.
pub data Checklist { name: ChecklistName, max_lines: MaxLines, line_ids: List<Int> = [] }

pub fn Checklist.add(edit self, line_id: Int) {
  // A line is only turned away if the list is full, or has it already.
  claim succeeds == ((old @line_ids).size < @max_lines and not (old @line_ids).has(line_id))

  // Adding one line takes no other off the list.
  claim if succeeds { @line_ids == (old @line_ids) + [line_id] }

  @check_lacks(line_id)
  if @line_ids.size >= @max_lines {
    fail calls.invalid("The checklist is full, at {@max_lines} lines. Retire one to make room.")
  }

  @line_ids.push(line_id)
}

pub fn Checklist.remove(edit self, line_id: Int) {
  // Retiring one line takes no other off the list.
  claim if succeeds {
    @line_ids == (old @line_ids).filter(other => other != line_id)
  }

  claim if succeeds {
    every other in old @line_ids { other == line_id or @line_ids.has(other) }
  }

  claim if are_distinct(old @line_ids) { are_distinct(@line_ids) }

  @check_has(line_id)
  @line_ids.retain(other => other != line_id)
}

pub fn Checklist.swap(edit self, outgoing: Int, incoming: Int) {
  // Just the one line leaves the list, and the other goes last.
  claim if succeeds {
    (old @line_ids).has(outgoing) and not (old @line_ids).has(incoming)
  }

  claim if succeeds {
    @line_ids == (old @line_ids).filter(other => other != outgoing) + [incoming]
  }

  claim if succeeds {
    every other in old @line_ids { other == outgoing or @line_ids.has(other) }
  }

  claim if succeeds {
    every other in @line_ids { other == incoming or (old @line_ids).has(other) }
  }

  claim if are_distinct(old @line_ids) { are_distinct(@line_ids) }

  @check_lacks(incoming)  // Otherwise a line could be swapped for itself.
  @remove(outgoing)
  @add(incoming)
}

pub fn Checklist.move(edit self, line_id: Int, before: Int?) {
  // Moving a line takes none off the list.
  claim is_permutation(@line_ids, old @line_ids)
  claim if are_distinct(old @line_ids) { are_distinct(@line_ids) }

  @check_has(line_id)
  @line_ids = order.moved(@line_ids, line_id, before)
}

pub fn Checklist.check_has(self, line_id: Int) {
  if not @line_ids.has(line_id) { fail calls.invalid("That line has been retired.") }
}

fn Checklist.check_lacks(self, line_id: Int) {
  if @line_ids.has(line_id) { fail calls.invalid("That line is already on the list.") }
}

pub fn are_distinct(ids: [Int]) -> Bool {
  claim result == ids.all_distinct(id => id)

  every i in 0..ids.size {
    every j in 0..i { ids[i] != ids[j] }
  }
}
