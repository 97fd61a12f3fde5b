// How much one person may add in a day. Anyone can join, and runs are kept for good, so without
// this one account could fill the server in seconds.
import time

// A checklist, a line, a report or a request to join is one entry. A run is one for each of its
// lines, which pays for their marks too, so a run that has started can always be finished.
pub const entries_per_day = 10_000

// `day` is the last one on which they added anything, in UTC.
pub data Allowance { day: time.Date, used: Int }

pub fn used_on(allowance: Allowance?, day: time.Date) -> Int {
  if allowance is some(saved) and saved.day == day { saved.used } else { 0 }
}
