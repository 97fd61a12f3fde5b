# Notes

## Open questions
- **Does a mistake that's reported late hold a line back from retirement?** The brief only rules out
  mistakes in a line's last ten runs. Here a report also starts the count again from when it was
  linked, even if it names an older delivery or none, since that's the safer reading.
- **Does a catch count if its run is never completed?** Here it does, from the moment it's marked.
  A catch that stops a delivery is the most useful kind. A "fine" only counts in a completed run.
- **Who fixes the maximum length?** Here the owner does, from 3 to 30 lines, on creating the
  checklist. It can't be changed afterward.
- **Is a reworded line the same line?** Here it is, and keeps its record. For a different check, the
  owner retires the line and adds another.
- **Should old runs be archived?** Here all are kept, and the review reads them all. Past the size
  in README.md's limits it fails for good, and so does the screen that starts a run. Archiving or
  summing up old runs would lift that limit.
- **Should anyone be able to create an account?** Here they can. Rule 14 slows one account, but
  many could still fill the server. share/joining.stet can require an invitation.
- **Who takes over if an owner's account is disabled?** Here nobody can, so nobody changes the lines
  or the team until it's enabled. Letting staff choose a new owner would give them a say in teams.
- **Should a retired line be "needed again" if it catches something,** in a run that began before it
  was retired? Here the catch is counted, but only a mistake brings the line to the owner's notice.
- **Should "ticked, but missed" last, or cover a mistake with no delivery?** Here it passes after ten
  completed runs, and needs the report to name the run.
- **Should a run's reminder last as long as the review's?** Here ten runs that are called off end it,
  while the review still calls the mistake recent. The review only counts completed runs.
- **Can a catch be added to a run that has ended?** Here it can't, even if a teammate ended the run
  while it was being typed. Its author is only shown what they had typed.
- **Should an owner be able to replace the team's link?** Here it lasts for good, and its id is in
  the server's log. Whoever has it can see the owner's name and keep asking, even once removed.
- **Is the clock good enough for "needed again"?** Here that label compares the time of a link with
  that of the retirement, so it can be wrong if the server's clock is set back between the two.
  Saving their order would mend that. No other label uses the clock.

## Rules that always hold
Who may see and do what:
- A **visitor** can only sign in, create an account or reset a password.
- **Anyone with an account** can create a checklist, and is then its owner. With a team's link they
  can see its owner's name and ask to join, and nothing more.
- A **member** sees all of their team's checklist. They start, mark, complete and call off runs,
  report mistakes, correct or withdraw their own reports, and can leave.
- The **owner** is a member who also changes the lines, lets people in and removes them, corrects
  anyone's catch or report, and can hand the checklist to another member.
- **Staff and admins** look after accounts. That gives them no way into a checklist.

The rules:
1. Nobody outside a team sees or changes its lines, runs or mistakes.
2. Only the owner changes the checklist or who is on its team, though a member can leave. It's only
   handed to a teammate whose account isn't disabled.
3. A checklist never has more lines than its maximum, and the maximum never changes. Its list has
   only its own lines, and none of them twice.
4. A run starts with the checklist's lines, and keeps them, in the same words and order, whatever
   the owner does meanwhile. No other line is marked in it.
5. A run is only completed once every line is marked. A run that has ended never changes.
6. No line or run is ever deleted.
7. Nobody starts or ends a run, marks a line, or reports a mistake, in someone else's name.
8. Only the person who recorded a catch or reported a mistake, or the owner, can change it.
9. Every mistake is linked to one of its checklist's lines, or to a gap. If it names a run, that's a
   completed run of the same checklist.
10. A line is suggested for retirement only if it has been in ten completed runs, and the last ten
    have no catches and no linked mistakes. Nothing is retired unless the owner says so.
11. A listed line that has had ten quiet runs is suggested, unless an open run has a catch on it.
12. A listed line is "ticked, but missed" just when a recent mistake is linked to it, and names a
    run in which it was marked fine.
13. Runs count in the order that they ended. One that ends takes the next place, and a mistake
    records how many had ended when it was linked to its line or its run.
14. Nobody adds more than 10,000 entries in a day, by UTC. A run is one entry for each of its lines,
    and a checklist, a line, a report or a request to join is one. Marking and ending runs is free.

## Other rules
- What someone marked or reported stays, under their name, after they leave a team.
- The owner can't leave until they've handed the checklist over.
- No two of a checklist's lines have the same words, even if one is retired.
- A line that's added or brought back goes at the end of the list.
- Only one run at a time can be open for a delivery's name. Case and spacing don't count, here or
  in a line's words.
- A catch replaces a tick, but a tick never replaces a catch. Anyone on the team can undo a tick.
- Someone who has begun to describe a catch has to record or cancel it before they end the run.
- Adding a line for a gap links that mistake to the new line.
- Lines rank by all the catches that they've ever made. Ties share a rank, and the line with fewer
  runs is shown first.
- A miss or a gap asks for attention until ten more runs have been completed. So does a mistake
  that's linked to a line after that was retired, however long ago it was reported. Each stays in
  the counts and the lists for good.
- The owner can retire any line, and is warned if it isn't suggested. Keeping a suggested line, or
  bringing one back, starts its count of ten quiet runs again.
- An open run shows each line's most recently reported mistake, among those that were linked fewer
  than ten ended runs ago.
- The table of runs refuses a search of over 2,000 bytes, counting its filter and sort order.
