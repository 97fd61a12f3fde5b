# Notes

## Open questions
There are none.

## Rules that always hold
Who may see and do what:
- A **visitor** can only sign in, create an account or reset a password.
- **Anyone with an account** can create a checklist, and is then its owner. With a team's link they
  can see its owner's name and ask to join, and nothing more.
- A **member** sees all of their team's checklist. They start, mark, complete and call off runs,
  report mistakes, correct or withdraw their own reports, and can leave. While the owner's account
  is disabled, they can take the checklist over.
- The **owner** is a member who also changes the lines, lets people in and removes them, corrects
  anyone's catch or report, and can hand the checklist to another member.
- **Staff and admins** look after accounts. That gives them no way into a checklist.

The rules:
1. Nobody outside a team sees or changes its lines, runs or mistakes.
2. Only the owner changes the checklist or who is on its team, though a member can leave. Its owner
   changes only when they hand it over, or when a teammate takes it for themselves while the owner's
   account is disabled. The new owner is always a teammate whose account isn't disabled.
3. A checklist never has more lines than its maximum, and the maximum never changes. Its list has
   only its own lines, and none of them twice.
4. A run starts with the checklist's lines, and keeps them, in the same words and order, whatever
   the owner does meanwhile. No other line is marked in it.
5. A run is only completed once every line is marked. A run that has ended never changes.
6. No line or run is ever deleted.
7. Nobody starts or ends a run, marks a line, or reports a mistake, in someone else's name.
8. Only the person who recorded a catch or reported a mistake, or the owner, can change it.
9. Every mistake is linked to one of its checklist's lines, or to a gap. If it names a run, that's a
   completed run of the same checklist.
10. A line is suggested for retirement only if it has been in ten completed runs, and the last ten
    have no catches and no linked mistakes. Nothing is retired unless the owner says so.
11. A listed line that has had ten quiet runs is suggested, unless an open run has a catch on it.
12. A listed line is "ticked, but missed" just when a recent mistake is linked to it, and names a
    run in which it was marked fine.
13. Runs count in the order that they ended. One that ends takes the next place, and a mistake
    records how many had ended when it was linked to its line or its run.
14. Nobody adds more than 10,000 entries in a day, by UTC. A run is one entry for each of its lines,
    and a checklist, a line, a report or a request to join is one. Marking and ending runs is free.
15. A retired line is "needed again" exactly when a recent catch or mistake has come since it was
    last retired. A catch is recent while its run is open, and then until ten more runs have been
    completed, however that run ended.

## Other rules
- A team's link lasts for good. Whoever has it can keep asking to join, even once removed.
- What someone marked or reported stays, under their name, after they leave a team.
- The owner can't leave until they've handed the checklist over.
- The first member to confirm a takeover becomes the owner. Anyone who confirms while there's a
  working owner is refused, and told who that is. The old owner stays on as a member, and doesn't
  get the checklist back if their account is enabled.
- The owner chooses the maximum, from 3 to 30 lines, on creating the checklist.
- A reworded line keeps its record.
- No two of a checklist's lines have the same words, even if one is retired.
- A line that's added or brought back goes at the end of the list.
- Only one run at a time can be open for a delivery's name. Case and spacing don't count, here or
  in a line's words.
- A catch replaces a tick, but a tick never replaces a catch. Anyone on the team can undo a tick.
- Someone who has begun to describe a catch has to record or cancel it before they end the run.
- If a teammate ends it, they're told who did, and can report each catch that they had begun as a
  mistake, or discard it. The report starts with their words and that line, and with the delivery if
  the run was completed. Nothing is saved until it's sent, and canceling it keeps the offer. The offer
  lasts until they leave or reload that screen.
- A catch counts in any run, from the moment it's recorded. A tick only counts in a completed run.
- A mistake starts its line's count of ten quiet runs again from when it's linked, even if it names
  an older delivery or none.
- Adding a line for a gap links that mistake to the new line.
- Lines rank by all the catches that they've ever made. Ties share a rank, and the line with fewer
  runs is shown first.
- A miss or a gap asks for attention until ten more runs have been completed. So does a mistake
  that's linked to a line after that was retired, however long ago it was reported. Each stays in
  the counts and the lists for good.
- "Needed again" says whether its reason is a catch, a mistake or both. Undoing a catch removes that
  reason. Whether either came since the retirement goes by the server's clock, and a tie counts.
- The owner can retire any line, and is warned if it isn't suggested. Keeping a suggested line, or
  bringing one back, starts its count of ten quiet runs again.
- An open run shows each line's most recently reported mistake, among those that the review calls
  recent. Runs that are called off don't use that up.
- However long the history, the first screen shows the lines' words, starts runs and opens those
  under way. If the lines' records can't be worked out, it says so, and offers to try again. The
  owner can then add, move and reword lines, but not retire one.
- The table of runs refuses a search of over 2,000 bytes, counting its filter and sort order.
