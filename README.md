# Catchlist

Catchlist is a web app for a team that goes through the same checklist before every delivery. Checklists tend to grow until people tick them without looking. This one has a fixed maximum length, and remembers which lines catch problems and which let mistakes through. That shows its owner which lines to keep, which to reword, and which to retire.

## Try it
You need Stet, and Node 22.15 or later. Start the server from this folder, wait for it to build, and open http://127.0.0.1:8081.

    stet run --watch

1. Press **Create an account**. Enter `ann@example.com`, the name `Ann` and a password, and press **Join**. The server prints a code in your terminal, in place of mailing it. Enter that, and press **Join** again.
2. Press **New checklist**. Name it `Print orders`, set its maximum length to `5`, and press **Create checklist**. A maximum can be from 3 to 30 lines.
3. Press **Add a line**, type `Spelling`, and press **Add to the list**. Do the same for `Allergens` and `Ink`.
4. Type `Menus` under "What's about to go out?", and press **Start a run**.
5. On Spelling, press **Caught a problem**, type `Desert for dessert`, and press **Record catch**. Press **Fine** on the other two lines, and then **Complete run**.
6. Now suppose that the client finds a mistake. Press **Report a mistake**, and type `The nut warning was missing`. Choose **Yes, a line covers this**, pick Allergens, and press **Report it**.
7. Open **Review**. It counts one completed run, one problem caught and one that slipped through. Allergens is under "Worth a look", since it was ticked and still let a mistake past. The ranking says:

| Line | Catches | Verdict |
|-|-|-|
| Spelling | 1 | Catching problems |
| Allergens | 0 | Ticked, but missed |
| Ink | 0 | Quiet for 1 of 10 |

After nine more runs with every line fine, the review says that Ink "Could be retired". Only the owner can retire it. To bring in a teammate, send them the link on the **Team** screen, and let them in there once they ask. NOTES.md has the rest of the rules, including those for serious catches, essential lines, swaps and mistakes that are set aside.

## What's proved
SPEC.md's two rules are proved:
- **A run keeps the lines that it started with,** in the same words and order, whatever the owner does meanwhile.
- **A line is only suggested for retirement if its last ten completed runs have no catches and no linked mistakes,** even ones that are set aside. A line with fewer than ten is never suggested.

So are these:
- A list never outgrows its maximum or loses an essential line. No line or run is deleted. A run is only completed with every line marked, and never changes once it has ended.
- Only the owner changes the lines or sets a mistake aside. Only they change the team, though a member can leave, or take over from an owner whose account is disabled. Only its author or the owner changes a catch or a report, and nobody marks a line or reports a mistake in another's name.
- The server only opens a checklist's name, lines, runs and mistakes for its team. Anyone else gets the same refusal from each query that src/privacy.stet lists, whether or not the checklist exists. For the query that offers a takeover, fetching the saved data is only tested.
- The review reads the whole history. Each listed line's wait, and its counts of runs, catches, misses and linked mistakes, are right, and the ranking goes by catches.
- A line's verdict is "Could be retired", "Ticked, but missed" or "Essential" exactly when NOTES.md says. The same goes for "Needed again" on a line's own screen.
- A swap for a new or a retired line takes just the chosen line off the list, and puts the other last.
- A line has a reminder exactly when one of the recent mistakes that were found for it isn't set aside, and the reminder is serious if any of those is. Finding them, and choosing the latest, are only tested.

The proofs are about the server, and assume that Stet's store works as it says. They say nothing of a call that panics, and a server that refused everything would pass them too. `stet prove --list-claims` prints every claim.

A few rules aren't proved, but are checked on every change, which isn't saved if it breaks one. Ended runs are numbered with no gaps, no mistake is linked after more runs than have ended, only staff set someone else's name, and nobody goes over a day's allowance.

## What's only tested
Apart from some smaller claims, everything else is only tested. That includes all of the page, accounts, and that an allowed call is accepted and saves what was sent, such as the "Serious" box, the time, or a press of Keep. It also includes the review's other verdicts and figures, the last tie-breaks among suggestions, a swap for a gap, refusing a decision made from an out-of-date screen, and that no other reply leaks anything.

The tests play the real page against the real server, with lost replies, crashes, strangers and people acting at once. They compare the review, reminders, begun catches and "Which delivery?" with plain models, over generated steps.

## Limits
- Every run is kept. The review, each line's own screen, the table of runs, and retiring or swapping a line all read a checklist's whole history. With 30 lines of the longest plain text, the review took under 150 ms at 3,000 runs, and about 400 ms at 12,000. By 15,000 it needs more memory than a request may have, and fails. Shorter lines last longer, and text that isn't ASCII can take four times the room.
- Past that limit, the first screen still shows the lines' words, starts runs and opens those under way. It says that the records couldn't be worked out, and offers to try again. If it was already open, it keeps the last records and says that it's out of date. Runs and reports work as usual, and the owner can add, move and reword lines. But no line can be retired or swapped, so a full list can't make room. Nor does the page show which lines are essential, or offer to change that.
- Tens of thousands of reports can stop the review too, even with no runs. With the longest reports on one line, 20,000 worked, and 30,000 stopped the review and that line's screen. A run reads its lines' recent reports to find a serious one, and still opened in 50 ms with 36,000.
- Once something is typed in "Which delivery?", it reads every completed run, since the oldest may have that name. That took about 200 ms at 20,000 runs.
- Runs that are still under way are all read by each of a checklist's screens, so the same limit applies to how many are left open at once.
- Each open screen repeats its queries after any team's change. Other writes wait while a line is retired or swapped.
- A checklist can't be deleted. Its team's link can't be replaced, and its id is in the server's log.
- Anyone can create an account, and the allowance is for each one, so many accounts could still fill the server.
- "Needed again" and a line's latest catch go by the server's clock, so they can be wrong if that's set back.
- Case counts for the Turkish İ and ı. So "İzmir 4" and "izmir 4" can both be open runs, and "Işık" and "IŞIK" can both be lines. "Which delivery?" finds either by the other, but not as its exact name.
- Staff who are on a team can disable its owner, and then take the checklist over.
- Teammates with the same name look alike, even when the owner is handing over to one.
- A report doesn't show that the owner corrected it.
- Completing a run doesn't notice a catch that was replaced by another on the same line.
- Once anything has been saved as serious, essential or set aside, a build from before those existed won't start on the data.

## Putting it online
Stet's pages are experimental, and `stet doc KNOWN.pages` lists their known bugs.

For a hosting service, run `stet release --verify --target x86_64-linux-gnu` and then `stet deploy docker`, which adds a Dockerfile and out/backup. Ship everything in out/, and give it these settings. `stet doc DEPLOY BACKUPS` has the rest.
- HOST=0.0.0.0 serves other machines, and PORT is 8080 by default. HOSTS lists the names that people call it by, separated by commas, such as notes.example.com or a router's nas.lan or nas.fritz.box. The server refuses any other, apart from an address or a local name such as localhost.
- STET_BEHIND_PROXY=https says that a proxy in front of it handles TLS. With no proxy, as on a local network, set it to `none`. Passwords and cookies then travel unencrypted.
- DATA is the folder that it saves in, which has to be on a disk that lasts. After the first start, set DATA_THERE=1, so that it won't start empty if that disk is missing. Back it up with `out/backup --from FOLDER --to NEW_FOLDER`, and never with cp.
- ADMIN_EMAIL and ADMIN_PASSWORD add an admin. Use an address that's yours, since its mail can reset the password. If no admin can sign in, a new address adds another.
- SMTP is the mail relay's HOST:PORT, and SMTP_LOGIN is user:password@HOST if it needs a login. MAIL_FROM is the sender's address, and SITE_URL is where a mail's links lead.

Anyone can create an account, unless share/joining.stet says otherwise. At /people, staff invite and disable accounts, and admins give roles and can demote or disable each other. Neither role opens a checklist.

## Working on it
The server is in src/ and the page is in site/src/. AGENTS.md says how to add to them.
- src/saved/ has the saved types, src/state.stet and src/rules.stet have the rules for changing them, and src/access.stet says who may see what.
- src/history.stet has the retirement rule. src/record.stet puts a line's record together, src/verdicts.stet chooses its verdict, and src/reminders.stet chooses its reminder. src/history/ and src/gathering.stet have what their claims and proofs need.
- The scenes are in src/*.tests, by topic, and share the shop in src/helpers.tests. src/readme.tests plays the example above.

These commands check it. The scripts need Python 3 and Chromium.

    stet prove --thorough
    stet test --thorough --scripts
    stet build && slow/longest_history.py    # makes a delivery after 20,000 runs
    stet build && slow/upgrade.py OLD_BUILD  # carries on from runs that an older build saved

The page uses Stet's own parts. Mistakes, lines and people are plain lists and not data tables, since they have no columns to compare, and a swap's choices are radio buttons, since their order is fixed and one has to be picked. widgets/shortcuts is left out on purpose: one key that ticked line after line would invite the habit that this app is meant to expose. A takeover and a retirement are confirmed in a Dialog, since `dialog.confirm` would close as soon as someone else took over, or the line's card left the review.
