# Catchlist

A checklist with a memory. A team runs it before every delivery, marking each line as fine or as having caught a problem, and reports the mistakes that slip through. The app ranks the lines by catches, points out those that were ticked despite a later mistake, and suggests quiet ones for retirement, so the list stays within its maximum without losing the lines that work. A line that has caught more, or anything serious, waits longer to be suggested, and one that the owner calls essential never is. A full list offers to swap a line for a new one. The owner can set aside a mistake that no check could have caught, which stays on record but no longer counts against its line.

    stet run --watch    # serves it at http://127.0.0.1:8081, and needs Node 22.15 or later
    stet test           # with --scripts, this also tries the built server, using Python 3 and Chromium
    stet prove
    stet build && slow/longest_history.py    # makes a delivery in Chromium, after 20,000 runs
    stet build && slow/upgrade.py OLD_BUILD  # carries on from runs that an older build saved

It needs no settings. Create an account, with the code that the server prints in place of mailing it, and then a checklist. You're its owner, and its Team screen has a link by which others ask to join. NOTES.md says who may do what, and how the brief was read.

## What's proved
The proofs are about the server, and take it that Stet's store works as it says. They say nothing of the page, or of a call that panics. A server that refused everything would pass them too. So it's only tested that an allowed call is accepted, and that it saves what was sent, such as the "Serious" box.

**For every change that the server can make:**
- A run starts with the checklist's lines. Their words and order never change, and nor does its delivery. No other line is marked in it.
- A run is only completed with every line marked, and never changes once it has ended. No run or line is deleted.
- A list never grows past its maximum, and the maximum never changes. It has only its own checklist's lines, and none of them twice.
- Only the owner changes the lines or the team, though a member can leave or take over. Only the team changes its runs and mistakes.
- Only a listed line is made essential, and an essential line never leaves the list. Only the owner makes one essential, in their own name, or lifts that.
- Nobody is put on a team without asking.
- A checklist's owner changes only when they hand it over, or when a teammate takes it for themselves while the owner's account is disabled. A takeover keeps everyone on the team. The new owner is always a teammate whose account isn't disabled.
- Nobody starts or ends a run, marks a line or reports a mistake in another's name. Only its author or the owner changes a catch or a report.
- A mistake is linked to a gap or to one of its checklist's lines, and any run that it names is a completed one.
- Only the owner sets a mistake aside, and no serious mistake is ever set aside. It counts again once it's made serious or its link or delivery changes, and otherwise only when the owner says so. Neither setting it aside nor counting it again changes when it was linked.
- Runs are put in the order that they end. A mistake records how many had ended when it was linked, and so does a line when it's brought back.
- Everything is saved under its own checklist and id.

**For a swap** that adds a line or brings one back: the chosen line leaves the list, the incoming one goes last, and no other moves. A swap for a gap is only tested, and so is refusing a swap because the chosen line's record has changed.

**For the review, and each line's own screen.** A mistake is *recent* until ten runs have been completed since it was linked. A catch is recent while its run is open, and then for ten more completed runs.
- Every run and mistake of the checklist is read, each just once, with the runs in the order that they ended.
- A line is only suggested for retirement if it has had ten completed runs, and the last ten have no catches and no linked mistakes, even ones that are set aside.
- A listed line is suggested exactly when all of these hold:
  - It isn't essential, and no open run has a catch on it.
  - Its quiet runs have reached its wait. Those are its completed runs since its last catch, since its last mistake that isn't set aside, and since it was last kept or brought back. That pressing Keep restarts them is only tested.
  - None of its linked mistakes, even one that's set aside, names one of the last ten completed runs that had the line.
- A line's wait is ten runs for each catch, but at least 10 and at most 50. With any serious catch or serious linked mistake it's 100, so no line is suggested within 100 completed runs of either.
- Each suggested line is among the suggestions once. Those with nothing serious come first, and then they go by fewer catches and fewer linked mistakes. Breaking a tie, by more quiet runs and then the list's order, is only tested.
- The choices for a swap are just the listed lines that aren't essential, with the suggested ones first. That they're offered just when the list is full, and the rest of their order, are only tested.
- A listed line is "Ticked, but missed" exactly when a recent mistake that isn't set aside is linked to it, and names a completed run in which it was marked fine. Any other listed line is labeled "Essential" exactly when it's essential.
- A line's counts of runs, catches, misses and linked mistakes are right, and so is how many of those catches and mistakes were serious. A mistake that's set aside is still linked, but isn't a miss. The number of quiet runs that's shown, as in "Quiet for 5 of 10", is only tested, and so is which delivery had its latest catch.
- The ranking has each listed line once, with the most catches first. Lines with as many share a rank, and the one with fewer runs comes first.
- A retired line is never suggested.
- On its own screen, a retired line is "Needed again" exactly when it has had a recent catch, or a recent mistake that isn't set aside, since it was last retired. The reason given is the right one. That the review lists every retired line, and points out those that are needed again, is only tested. So is saving the time of a catch, a report or a retirement.
- "Slipped through" counts every mistake. The count of recent gaps leaves out just those that are set aside.

**For a run's reminders:** each is of a mistake that's linked to its line, and isn't set aside. A line has one just when a mistake that counts is among the recent ones that were found for it, and it's serious just when one of those is. Finding the recent ones, and choosing the latest, are only tested.

**For outsiders:**
- The server only opens a checklist's name, lines, runs, mistakes and applicants' addresses for someone on its team. This doesn't cover who is on a team, or the numbers by which its records are counted and looked up.
- Anyone else gets the same refusal from each of the fourteen queries that src/privacy.stet lists, whatever is saved, and whether or not the checklist exists. A new query has to be added to that list by hand. For the one that offers a takeover, fetching the saved data is outside the proof.
- The Team screen's list of applicants is only sent to the owner.

That no other reply leaks anything, including the refusal of a change, is only tested.

## What's checked at run time
A change that breaks one of these isn't saved. The first two are also checked on the saved rows when a new build starts.
- A checklist's runs are counted 1, 2, 3 and so on as they end, with no gap and no tie.
- No mistake was linked after more runs than have ended.
- Only staff set someone else's name.
- Nobody adds more than a day's allowance, which is enough for one person to start 333 runs of 30 lines.

## What's only tested
Everything else, including the review's other totals and labels, a line's last ten squares, passing the review on to the first screen, which of a run's lines a mistake got past, refusing to set aside a report that has changed, the "Serious" and "Set aside" labels, accounts, and all of the page. src/gathering.tests compares the server's review and reminders with a plain diary, over generated histories. src/begun_catches.tests does the same for a catch's form, as its author leaves and a teammate records, and src/delivery_search.tests for "Which delivery?". Other tests cover screens that are out of date, people acting at once, lost replies, strangers and crashes.

## Limits
- Every run is kept. A checklist's review, each line's own screen, the table of runs, and retiring or swapping a line all read its whole history. With 30 lines of the longest plain text, the review took under 150 ms at 3,000 runs, and about 400 ms at 12,000. By 15,000 it needs more memory than a request may have, and fails. Shorter lines last longer, and text that isn't ASCII can take four times the room.
- Past that limit, the first screen still shows the lines' words, starts runs and opens those under way, and says that the records couldn't be worked out. If it was already open, it keeps the last records and says that it's out of date. Runs and reports work as usual, but no line can be retired or swapped, so a full list can't make room. Nor does the page show which lines are essential, or offer to change that.
- Tens of thousands of reports can stop the review too, even with no runs. With the longest reports on one line, 20,000 worked, and 30,000 stopped the review and that line's screen. A run reads its lines' recent reports to find a serious one, and still opened in 50 ms with 36,000.
- Once something is typed in "Which delivery?", it reads every completed run, since the oldest may have that name. That took about 200 ms at 20,000 runs.
- Runs that are still under way are all read by each of a checklist's screens, so the same limit applies to how many are left open at once.
- Each open screen repeats its queries after any team's change. Other writes wait while a line is retired or swapped.
- A checklist can't be deleted. Its team's link can't be replaced, and its id is in the server's log.
- Anyone can create an account, and the allowance is for each one, so many accounts could still fill the server.
- "Needed again" and a line's latest catch go by the server's clock, so they can be wrong if that's set back.
- Case counts for the Turkish İ and ı. So "İzmir 4" and "izmir 4" can both be open runs, and "Işık" and "IŞIK" can both be lines. "Which delivery?" finds either by the other, but not as its exact name.
- Staff who are on a team can disable its owner, and then take the checklist over.
- Teammates with the same name look alike, even when the owner is handing over to one.
- A report doesn't show that the owner corrected it.
- Completing a run doesn't notice a catch that was replaced by another on the same line.
- Once anything has been saved as serious, essential or set aside, a build from before those existed won't start on the data.

## Reading the code
- src/saved/ has the saved types, src/state.stet and src/rules.stet the rules for changing them, and src/access.stet who may see what.
- src/gathering.stet says what a whole history is, src/history.stet has the retirement rule and each line's wait, and src/record.stet the rest of what's worked out about a line. The other files in src/ are mostly what the screens in site/src/ call.
- The page uses Stet's own parts. Mistakes, lines and people are plain lists and not data tables, since they have no columns to compare, and a swap's choices are radio buttons, since their order is fixed and one has to be picked. widgets/shortcuts is left out on purpose: one key that ticked line after line would invite the habit that this app is meant to expose. A takeover and a retirement are confirmed in a Dialog, since `dialog.confirm` would close as soon as someone else took over, or the line's card left the review.
- Accounts are the starter's. Anyone can join, unless share/joining.stet says otherwise. At /people, staff invite and disable accounts, and admins give roles and can demote or disable each other. Neither role opens a checklist.

## Putting it online
Stet's pages are experimental, and `stet doc KNOWN.pages` lists their known bugs.

For a hosting service, run `stet release --verify --target x86_64-linux-gnu` and then `stet deploy docker`, which adds a Dockerfile and out/backup. Ship everything in out/, and give it these settings. `stet doc DEPLOY BACKUPS` has the rest.
- HOST=0.0.0.0 serves other machines, and PORT is 8080 by default. HOSTS lists the names that people call it by, separated by commas, such as notes.example.com or a router's nas.lan or nas.fritz.box. The server refuses any other, apart from an address or a local name such as localhost.
- STET_BEHIND_PROXY=https says that a proxy in front of it handles TLS. With no proxy, as on a local network, set it to `none`. Passwords and cookies then travel unencrypted.
- DATA is the folder that it saves in, which has to be on a disk that lasts. After the first start, set DATA_THERE=1, so that it won't start empty if that disk is missing. Back it up with `out/backup --from FOLDER --to NEW_FOLDER`, and never with cp.
- ADMIN_EMAIL and ADMIN_PASSWORD add an admin. Use an address that's yours, since its mail can reset the password. If no admin can sign in, a new address adds another.
- SMTP is the mail relay's HOST:PORT, and SMTP_LOGIN is user:password@HOST if it needs a login. MAIL_FROM is the sender's address, and SITE_URL is where a mail's links lead.
