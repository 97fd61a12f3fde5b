# Notes
A mistake is *recent* until ten runs have been completed since it was linked. A catch is recent while
its run is open, and then until ten more runs have been completed, however that run ended.

## Rules that always hold
Who may see and do what:
1. Nobody outside a team sees or changes its lines, runs or mistakes, not even staff or an admin. A
   visitor can only sign in, create an account or reset a password. Anyone with an account can create
   a checklist, which they then own. A team's link only lets them see its owner's name and ask to join.
2. Every member sees all of their team's checklist, starts, marks and ends runs, and reports mistakes.
   Only the person who recorded a catch or reported a mistake, or the owner, can change it.
3. Only the owner changes the checklist or who is on its team, though a member can leave. Only the
   owner retires a line, makes one essential or lifts that, and sets a mistake aside.
4. The owner changes only when they hand the checklist over, or when a teammate takes it for themselves
   while the owner's account is disabled. The new owner is a teammate whose account isn't disabled.
5. Nobody starts or ends a run, marks a line, reports a mistake, or makes a line essential, in
   someone else's name.
6. Nobody adds more than 10,000 entries in a day, by UTC. A run is one entry for each of its lines,
   and a checklist, a line, a report or a request to join is one. Marking and ending runs is free.

The list, its runs and its mistakes:

7. A checklist never has more lines than its maximum, and the maximum never changes. Its list has only
   its own lines, none of them twice, and every essential one. A swap happens whole or not at all.
8. A run starts with the checklist's lines, and keeps them, in the same words and order, whatever the
   owner does meanwhile. No other line is marked in it.
9. A run is only completed once every line is marked, and never changes once it has ended. No line or
   run is ever deleted.
10. Neither leaving an open run nor a teammate's different catch silently drops a catch that someone
    has begun.
    - They have to record or cancel it before they end the run.
    - A link, Back or signing out asks first, and names each such line, unless the session has ended.
      Staying keeps the forms, and leaving cancels the catches. If they're recorded meanwhile, the
      person just leaves. A reload gets the browser's own question.
    - If a teammate records a catch on that line, the form stays, and says who did and that theirs must
      be undone first. It only closes if theirs has exactly the same words and is no less serious, and
      it comes back if theirs is undone. Editing a form to match theirs doesn't close it.
    - If a teammate ends the run, the person is told who did, and can report each catch as a mistake or
      discard it, until they leave or reload that screen. The report starts with their words, their
      "Serious" box and that line, and with the delivery if the run was completed. Nothing is saved
      until it's sent, and canceling it keeps the offer.
11. Every mistake is linked to one of its checklist's lines, or to a gap. If it names a run, that's a
    completed run of the same checklist.
12. Runs count in the order that they ended. One that ends takes the next place, and a mistake records
    how many had ended when it was linked to its line or its run. No other change is a new link.

What the history says:

13. A line is suggested for retirement only if it has been in ten completed runs, and the last ten that
    had it have no catches and no linked mistakes. That's SPEC.md's rule. A listed line that meets it
    is suggested exactly when it isn't essential, no open run has a catch on it, and its quiet runs
    have reached its wait.
    - Its *quiet runs* are its completed runs since its last catch, since a mistake was last linked to
      it, whichever delivery that names, and since it was last kept or brought back.
    - Its *wait* is ten for each catch that it has ever made, but at least 10 and at most 50. It's 100
      with any serious catch or serious linked mistake. It follows an undo or a correction at once.
14. A listed line is "Ticked, but missed" exactly when a recent mistake is linked to it, and names a run
    in which it was marked fine.
15. A retired line is "Needed again" exactly when it has a recent catch or mistake that was recorded or
    linked since it was last retired. A tie counts. The label's reason says which, or both.
16. An open run reminds the team of one of each line's recent mistakes. That's the last serious one to
    be reported, or if none is serious, the last of any.
17. No serious mistake is ever set aside. One that's set aside counts only in these ways:
    - It keeps its link, and stays in every list, labeled "Set aside".
    - It's in the counts of linked mistakes, gaps and what slipped through, and so in the order of
      suggestions.
    - It's a linked mistake for SPEC.md's rule, so it holds a line back while its delivery is among
      that line's last ten completed runs.

    Labels, quiet runs, misses, last ten squares, recent gaps, reminders and the line's row in that run
    are otherwise as if it had never been reported.

## Other rules
Teams:
- Whoever has a team's link can keep asking to join, even once they've been removed or turned away.
- What someone marked or reported stays, under their name, after they leave a team.
- The owner can't leave until they've handed the checklist over.
- The first member to confirm a takeover becomes the owner. Anyone who confirms while there's a working
  owner is refused, and told who that is. The old owner stays on as a member, and doesn't get the
  checklist back if their account is enabled.

Lines:
- No two of a checklist's lines have the same words, even if one is retired, and only one run at a
  time can be open for a delivery's name. Case and spacing don't count in either.
- A reworded line keeps its record. A line that's added or brought back goes at the end of the list.
- The owner can retire any line that isn't essential, and is warned if it isn't suggested. They're
  refused if its record has changed since they chose it, whether alone or in a swap.
- If the list is full, adding a line, adding one for a gap or bringing one back asks which line to swap
  for it. The choices are the suggestions, in their order, and then the other lines that aren't
  essential, in the list's order. None is chosen in advance.
- A swap is refused if either half would be. The owner is told why and keeps what they typed, but has
  to choose again if the record has changed. If room appears while the form is open, it stops asking,
  but a swap that's already on its way does both halves.
- Making a listed line essential takes a reason of up to 200 characters that isn't blank. The line's
  own screen shows the team the reason, who gave it and when, and the owner lifts it there. It lasts
  until then, so to change the reason, they lift it and give another. The line is labeled "Essential",
  unless it's "Ticked, but missed".

Runs:
- A catch replaces a tick, but a tick never replaces a catch. Anyone on the team can undo a tick.
- A catch counts in any run, from the moment it's recorded. A tick only counts in a completed run.
- A catch or a report can be marked "Serious", meaning that it could cause harm or lose a client. The
  box is off at first. A serious one is labeled wherever it's shown, including in a reminder and among
  a line's last ten squares. A report is changed by correcting it, and a catch by undoing it and
  recording it again while its run is open.
- The table of runs refuses a search of over 2,000 bytes, counting its filter and sort order.

Mistakes:
- "Which delivery?" offers up to twenty completed runs. Those with exactly the typed name come first,
  and then the other matches, each with the last to be completed first. Case and extra spaces don't
  count, though "Menu7" isn't "Menu 7". Accents only count toward an exact name.
- Adding a line for a gap links that mistake to the new line.
- The owner chooses "Set aside" or "Count it again" from a mistake's menu, with no reason and no
  confirmation. Setting it aside is refused, with the reason, if it's serious or its report has changed
  since they saw it. It also counts again once it's made serious, or its link or delivery changes.

The review:
- Lines rank by all the catches that they've ever made, serious or not. Ties share a rank, and the line
  with fewer runs is shown first.
- Suggestions come weakest first. Lines with nothing serious come before the rest, and then they go by
  fewer catches, fewer linked mistakes, more quiet runs, and the list's order.
- Each suggestion, choice for a swap and confirmation of a retirement shows the line's runs, catches
  and linked mistakes, how many were serious, and the delivery of its latest catch. That's the last
  catch to be recorded, whenever its run ended.
- A gap asks for attention while it's recent. Every mistake stays in the counts and the lists after it
  has stopped being recent.
