// The catches that someone has begun on a run's screen. The forms, the buttons that end the run and
// the question on leaving all ask this which are still unrecorded.
import ../../src/runs { Check, ShownMark }

pub data BegunCatch {
  note: Text = "",
  is_serious: Bool = false,

  // The line's mark when this was last edited. That one never stands in for it, or its form would
  // close as someone typed their way past the same words.
  edited_beside: ShownMark? = none,
}

// By line id.
pub type BegunCatches = Map<Int, BegunCatch>

// A line's begun catch is unrecorded until the run has one in the same words that's no less
// serious.
pub fn is_unrecorded(check: Check, catches: BegunCatches) -> Bool {
  begun = catches.get(check.line_id) else return false
  mark = check.mark else return true
  is_match = mark.is_catch and mark.note == begun.note and (mark.is_serious or not begun.is_serious)
  not is_match or check.mark == begun.edited_beside
}
