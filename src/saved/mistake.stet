// A mistake that slipped through to a delivery.
import ./run { Stamp }

pub type Description = Text
  where not it.is_blank() and it.char_count() <= 500,
    "Say what went wrong, in up to 500 characters."

// The id of the line that should have caught it, or else a gap in the list.
pub type Link = line(Int) | gap

pub data Mistake {
  id: Text,
  description: Description,
  link: Link,
  run_number: Int?,  // none if nobody knows which delivery it was in
  reported: Stamp,

  // How many of the checklist's runs had ended when this was linked.
  runs_before: Int,

  // When its link was last changed, if it has been since it was reported.
  relinked_at: Moment? = none,

  is_serious: Bool = false,  // It could cause harm or lose a client.

  // The owner has said that no check could have caught it.
  is_set_aside: Bool = false,
} where not (is_serious and is_set_aside)

pub fn Mistake.linked_at(self) -> Moment { @relinked_at else @reported.at }

pub fn Mistake.counts_against(self, line_id: Int) -> Bool {
  @link == :line(line_id) and not @is_set_aside
}

// A new link or delivery is new evidence, so the mistake is dated afresh, and counts again if it
// was set aside. Giving it the ones that it has changes nothing.
pub fn Mistake.relink(edit self, link: Link, run_number: Int?, ended_runs: Int, now: Moment) {
  if link == @link and run_number == @run_number { return }
  if link != @link { @relinked_at = now }
  @link = link
  @run_number = run_number
  @runs_before = ended_runs
  @count_again()
}

// This isn't a new link, but a serious mistake always counts.
pub fn Mistake.set_serious(edit self, is_serious: Bool) {
  if is_serious { @count_again() }
  @is_serious = is_serious
}

// Nor is this, so the mistake keeps its dates.
pub fn Mistake.count_again(edit self) { @is_set_aside = false }
