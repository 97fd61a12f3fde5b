# Reviews
Bugs 1 to 3 below have been fixed. The owner has since settled the questions about a minor catch or
mistake that hides a serious one, an exact name in "Which delivery?", and a mistake that's set aside
delaying a suggestion, and NOTES.md has those rules. Bug 4 and the other points stay as they are.

## 2027-01-08, at cfa55d6
I found two small bugs. Neither loses data, or shows anyone what isn't theirs.

### Bugs
**1. A mistake that's set aside holds back a suggestion, though its run isn't one of the line's.**
- Input: start run 1, and leave it open. Add the line Paper. Complete runs 2 to 11 with every line
  fine, and then run 1, which doesn't have Paper. Paper is now suggested. Report a mistake against
  Paper in run 1, and set it aside.
- Right answer: Paper is suggested again. Its last ten completed runs are 2 to 11, and none has a catch
  or a linked mistake, so SPEC.md allows it and rule 11 in NOTES.md requires it. The ticket also wants
  its label as if the mistake had never been reported.
- What happened: it's labeled "Quiet for 10 runs", beside ten fine squares and a mistake that says
  "Wasn't in that run". It took ten more runs to be suggested.

**2. A report's "Which delivery?" doesn't find a delivery by the name that it shows.**
- Input: complete a run for `Order  12`, typed with two spaces. The page shows it as "Order 12".
  Press "Report a mistake" on the Mistakes screen, and type `Order 12` in "Which delivery?".
- Right answer: it offers "Order 12 (run 1)". That's the name on the screen, the table of runs finds
  it by those words, and NOTES.md says that spacing doesn't count in a delivery's name.
- What happened: it offers nothing, though `12` finds it. A reporter who gives up and leaves the field
  blank files a mistake that can't make its line "Ticked, but missed".

### For the owner to decide
- **Should a long history stop the review for good?** README.md names this limit. With 30 lines of the
  longest Chinese text, all worked at 6,000 runs. At 6,700, the review, a line's screen, the table of
  runs and a swap's choices all failed. Runs still worked, but the app has no way to recover.
- **Should a run be completed over a catch that has just become serious?** Ann presses "Complete run"
  while Spelling's catch says "typo". Before that arrives, Bo undoes it and records "Nut warning
  missing" as serious. The run is completed in her name. A catch on another line would have stopped her.
- **Should a minor catch shut out a serious one on the same line?** Bo has ticked "Serious" on his form
  when Ann records "typo" on that line. His form closes, and the line's wait is 10, not 100. Any words
  that he had typed are quoted, but nothing mentions "Serious". With no words, he gets no notice.
- **Should a mistake that's set aside delay its line's suggestion?** This is the open question in
  NOTES.md, and the program does as that says.
- **Should it change the order of suggestions?** Spelling and Ink are both suggested, in that order.
  Report a mistake against Spelling with no delivery, and set it aside. Ink is now first. NOTES.md
  allows that, but the ticket says that it "no longer counts against its line".
- **Should an exact name come first in "Which delivery?"** After Order 1 to Order 130, typing `Order 1`
  offers Order 130 down to Order 111, and doesn't say that there are more.
- **Should the owner be able to stop someone from asking to join?** A removed member can ask again each
  time that they're turned away, as NOTES.md says. They see nothing of the checklist.

### What I tried
- 80 random histories of 150 steps on the built server, compared after each step with a model of the
  rules in NOTES.md. They had overlapping and called-off runs, undone catches, corrections, swaps,
  essential lines and setting aside. Labels, counts, waits, squares and reminders all agreed. They
  didn't meet bug 1, which I built by hand.
- An applicant and a visitor calling eleven exports, extreme numbers, markup and odd text, eight callers
  at once, the daily allowance and a restart after a kill. With its data file cut short, the server
  started without the last changes, and logged that.
- In scenes and in Chromium: lost replies, going offline, reloading or losing a row while typing, two
  people changing one report, a swap whose choice had gone, and the dialogs on the list of lines.
- I didn't set the server's clock back, or fill the server with accounts. README.md names both.

## 2027-01-08, a second review, at 283e87f
I found two more small bugs, and numbered them after the first review's, which are still open. Neither
loses anything that was saved, or shows anyone what isn't theirs.

### Bugs
**3. After a look at another screen, a run can be completed over a catch that was begun.**
- Input: tick every line of a run. On Allergens, press "Caught a problem", type `nuts missing` and tick
  "Serious". Follow the link to Mistakes, press the browser's Back button, and press "Complete run".
- Right answer: the run isn't completed yet. NOTES.md says that someone who has begun to describe a
  catch has to record or cancel it before they end the run, and they did neither.
- What happened: the form was gone, and the run was completed for good, with Allergens fine and no
  catches. A notice quoted the words, but not their line or "Serious". With the box ticked and no
  words, there was no notice.

**4. Case counts in Turkish words.**
- Input: start a run for `İzmir 4`, and another for `izmir 4`. Or add the lines `Işık` and `IŞIK`.
- Right answer: the second of each is refused, as `PAPER` is after `Paper`. NOTES.md says that case
  doesn't count in a delivery's name or a line's words.
- What happened: both runs were open at once, and both lines went on the list.

### For the owner to decide
- **Should staff who are on a team be able to take its checklist?** Bo is staff, and on Ann's team. He
  disables her account, takes over, removes her and enables her again. She signs in to no checklists,
  and can only ask to join. NOTES.md allows each step.
- **Should a minor mistake hide a serious one's reminder?** Report "Nut warning missing" as serious
  against Allergens, and then "typo". The next run is reminded only of "typo", as NOTES.md says.
- **Should a square be ringed for a serious mistake if the line caught something else in that run?**
  Allergens makes a minor catch in a run, and a serious mistake in that delivery is linked to it. The
  run says "A serious mistake got past this line", but its square is a plain catch. The legend says
  that a ring means "Serious catch or mistake".
- **Should teammates with the same name be told apart?** With two Sams, the Team screen and "Make Sam the
  owner?" show nothing that differs, and only the new owner can undo a handover. A second Ann's ticks
  are signed just as the owner's are. Nobody can change their name.
- **Should a report say that the owner rewrote it?** Ann corrects Bo's "typo" to "I skipped the check".
  It still says "Reported by bo", with no sign of her change.
- **Should a clock that's set back hide "Needed again"?** README.md names this limit. Retire Ink, and set
  the clock back an hour. After a catch on it in an open run, and a serious mistake, it's still
  "Retired", even once the clock is put right. The order of mistakes and reminders stayed right.
- **Should reports alone be able to stop the review?** README.md gives its limit only in runs. With no
  runs, 20,000 of the longest reports on one line worked, and 30,000 stopped the review and that
  line's screen. That's three days of one member's allowance, and they're withdrawn one at a time.

### What I tried
- Accounts on the built server: invitations, joining while invited, a used link, staff acting on an
  admin, two admins disabling each other at once, and old sessions after a new password or a disabling.
  Also each of a checklist's screens as the server draws it for a visitor and a stranger.
- In Chromium: a session that ends while typing, signing in again as someone else, Back after signing
  out, joining by a team's link, nine windows at once, double clicks, dragging a line, a phone, another
  time zone and odd addresses. Also slow saves, odd names in "Which delivery?", and a server that was
  down for over a minute during a run.
- 4,000 runs with 1,000 mistakes and 300 retired lines, where the review took 90 ms. Sixteen readers of
  it didn't hold up another team's writes.
- A second server on the same data, which was refused, data reached through a link, and, in a scene,
  the clock set back with and without a restart.
- I didn't try a real mail relay, a backup and restore, or filling the server with accounts.
