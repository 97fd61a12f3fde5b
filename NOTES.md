# Notes

## Rules that always hold
Who may see and do what:
- A **visitor** can only sign in, create an account or reset a password.
- **Anyone with an account** can create a checklist, and is then its owner. With a team's link they
  can see its owner's name and ask to join, and nothing more.
- A **member** sees all of their team's checklist. They start, mark, complete and call off runs,
  report mistakes, correct or withdraw their own reports, and can leave. While the owner's account
  is disabled, they can take the checklist over.
- The **owner** is a member who also changes the lines, makes them essential, lets people in and
  removes them, corrects anyone's catch or report, sets mistakes aside or counts them again, and can
  hand the checklist to another member.
- **Staff and admins** look after accounts. That gives them no way into a checklist.

The rules:
1. Nobody outside a team sees or changes its lines, runs or mistakes.
2. Only the owner changes the checklist or who is on its team, though a member can leave. Its owner
   changes only when they hand it over, or when a teammate takes it for themselves while the owner's
   account is disabled. The new owner is always a teammate whose account isn't disabled.
3. A checklist never has more lines than its maximum, and the maximum never changes. Its list has
   only its own lines, and none of them twice.
4. A run starts with the checklist's lines, and keeps them, in the same words and order, whatever
   the owner does meanwhile. No other line is marked in it.
5. A run is only completed once every line is marked. A run that has ended never changes.
6. No line or run is ever deleted.
7. Nobody starts or ends a run, marks a line, reports a mistake, or makes a line essential, in
   someone else's name.
8. Only the person who recorded a catch or reported a mistake, or the owner, can change it.
9. Every mistake is linked to one of its checklist's lines, or to a gap. If it names a run, that's a
   completed run of the same checklist.
10. A line is suggested for retirement only if it has been in ten completed runs, and the last ten
    have no catches and no linked mistakes, even ones that are set aside. Nothing is retired unless
    the owner says so.
11. A listed line is suggested exactly when it isn't essential, its quiet runs have reached its wait,
    no open run has a catch on it, and rule 10 allows it. Its wait is ten for each catch that it has
    ever made, but at least 10 and at most 50. It's 100 if it has any serious catch or serious linked
    mistake.
12. A listed line is "ticked, but missed" just when a recent mistake that isn't set aside is linked
    to it, and names a run in which it was marked fine.
13. Runs count in the order that they ended. One that ends takes the next place, and a mistake
    records how many had ended when it was linked to its line or its run.
14. Nobody adds more than 10,000 entries in a day, by UTC. A run is one entry for each of its lines,
    and a checklist, a line, a report or a request to join is one. Marking and ending runs is free.
15. A retired line is "needed again" exactly when a recent catch or mistake has come since it was
    last retired. A catch is recent while its run is open, and then until ten more runs have been
    completed, however that run ended. A mistake that's set aside doesn't count.
16. An essential line is always on the list, and only the owner makes a line essential or lifts that.
17. A swap happens whole or not at all.
18. Only the owner sets a mistake aside, and no serious mistake is ever set aside.
19. A mistake that's set aside never makes a line "ticked, but missed" or "needed again", and is
    never a reminder.
20. Neither leaving an open run nor a teammate's different catch silently drops a catch that someone
    has begun.
21. While a line has a recent serious mistake, its reminder is a serious one.
22. A mistake that's set aside only holds back a line whose last ten completed runs include its
    delivery. A run that didn't have the line isn't one of those.

## Other rules
- A team's link lasts for good. Whoever has it can keep asking to join, even once removed.
- What someone marked or reported stays, under their name, after they leave a team.
- The owner can't leave until they've handed the checklist over.
- The first member to confirm a takeover becomes the owner. Anyone who confirms while there's a
  working owner is refused, and told who that is. The old owner stays on as a member, and doesn't
  get the checklist back if their account is enabled.
- The owner chooses the maximum, from 3 to 30 lines, on creating the checklist.
- A reworded line keeps its record.
- No two of a checklist's lines have the same words, even if one is retired.
- A line that's added or brought back goes at the end of the list.
- Only one run at a time can be open for a delivery's name. Case and spacing don't count, here or
  in a line's words.
- "Which delivery?" offers up to twenty completed runs. Those with exactly the typed name come first,
  and then the other matches, each with the last to be completed first. Case and extra spaces don't
  count, though "Menu7" isn't "Menu 7". Accents only count toward an exact name.
- A catch replaces a tick, but a tick never replaces a catch. Anyone on the team can undo a tick.
- Someone who has begun to describe a catch has to record or cancel it before they end the run.
- While a catch's form is open in an open run, a link, Back or signing out asks first, and names each
  such line, unless the session has ended. Staying keeps the forms, and leaving cancels the catches.
  If they're recorded meanwhile, the person just leaves. A reload gets the browser's own question.
- If a teammate records a catch on that line, the form stays, with its words and its box. It says who
  did, and that they or the owner must undo that catch before this one can be recorded. It only closes
  if theirs has exactly the same words and is no less serious, and it comes back if theirs is undone.
  Editing a form to match a catch that's already there doesn't close it.
- If a teammate ends the run, whoever had begun a catch is told who did, and can report each one as a
  mistake, or discard it. The report starts with their words, their "Serious" box and that line, and
  with the delivery if the run was completed. Nothing is saved until it's sent, and canceling it keeps
  the offer. The offer lasts until they leave or reload that screen.
- A catch or a report can be marked "Serious", meaning that it could cause harm or lose a client. The
  box is off at first. A serious one is labeled wherever it's shown, including in a run's reminder
  and among a line's last ten runs. The totals for a run or a whole checklist don't tell them apart.
- Correcting a report can change whether it's serious, and that alone isn't a new link. To change
  that for a catch, undo it and record it again while its run is open.
- A catch counts in any run, from the moment it's recorded. A tick only counts in a completed run.
- A mistake starts its line's count of quiet runs again from when it's linked, even if it names an
  older delivery or none.
- A line's wait follows its record at once, as when a catch is undone, or a report is corrected,
  relinked or withdrawn.
- Adding a line for a gap links that mistake to the new line.
- The owner can "Set aside" a mistake from its menu, or "Count it again", with no reason and no
  confirmation. Setting one aside is refused, with the reason, if it's serious or its report has
  changed since they saw it. Counting it again isn't a new link, and is allowed even if it has changed.
- A mistake that's set aside keeps its link, and stays in every list, labeled "Set aside". It stays in
  the counts of linked mistakes, gaps and what slipped through, and so in the order of suggestions.
  It isn't a recent gap. Its line's label, quiet runs, misses, last ten squares, reminders and row in
  that run are as if it had never been reported, except that rule 10 can put off a suggestion.
- It can still be corrected or withdrawn. It counts again if it's made serious, has its link or its
  delivery changed or removed, or has a line added for it. Mending its words leaves it set aside.
- Lines rank by all the catches that they've ever made. Ties share a rank, and the line with fewer
  runs is shown first. The ranking shows serious catches, but doesn't go by them.
- Suggestions come weakest first. Lines with nothing serious come before the rest, and then they go
  by fewer catches, fewer linked mistakes, more quiet runs, and the list's order.
- Each suggestion, choice for a swap and confirmation of a retirement shows the line's runs, catches
  and linked mistakes, how many were serious, and the delivery of its latest catch. That's the last
  catch to be recorded, by the server's clock, whenever its run ended.
- A miss or a gap asks for attention until ten more runs have been completed. So does a mistake
  that's linked to a line after that was retired, however long ago it was reported. Each stays in
  the counts and the lists for good.
- "Needed again" says whether its reason is a catch, a mistake or both. Undoing a catch removes that
  reason. Whether either came since the retirement goes by the server's clock, and a tie counts.
- The owner can retire any line that isn't essential, and is warned if it isn't suggested. They're
  refused if its record has changed since the confirmation opened. Keeping a suggested line, or
  bringing one back, starts its count of quiet runs again.
- Making a listed line essential takes a reason of up to 200 characters that isn't blank. The line's
  own screen shows the team the reason, who gave it and when, and the owner lifts it there. To change
  the reason, they lift it and give another. Neither step restarts its quiet runs.
- An essential line is labeled "Essential", unless it's "Ticked, but missed". It's still run, ranked
  and counted toward the maximum, and stays essential when it's reworded, or under a new owner.
- If the list is full, adding a line, adding one for a gap or bringing one back asks which line to
  retire for it. The choices are the suggestions, in their order, and then the other lines that aren't
  essential, in the list's order and with a warning. None is chosen in advance.
- A swap is refused if either half would be, or if the chosen line's record has changed since it was
  chosen. The owner is told why and keeps what they typed, but has to choose again if the record has
  changed. If room appears while the form is open, it stops asking. A swap that's already on its way
  still does both halves.
- An open run reminds the team of one of each line's recent mistakes. That's the most recently
  reported serious one, or if none is serious, the most recently reported. Runs that are called off
  don't use that up.
- However long the history, the first screen shows the lines' words, starts runs and opens those
  under way. If the lines' records can't be worked out, it says so, and offers to try again. The
  owner can then add, move and reword lines, but not retire or swap one.
- The table of runs refuses a search of over 2,000 bytes, counting its filter and sort order.
