# Catchlist

A checklist with a memory. A team runs it before every delivery, marking each line as fine or as having caught a problem, and reports the mistakes that slip through. The app ranks the lines by catches, points out those that were ticked despite a later mistake, and suggests quiet ones for retirement, so the list stays within its maximum without losing the lines that work.

    stet run --watch    # serves it at http://127.0.0.1:8081, and needs Node 22.15 or later
    stet test           # with --scripts, this also tries the built server, using Python 3 and Chromium
    stet prove

It needs no settings. Create an account, with the code that the server prints in place of mailing it, and then a checklist. You're its owner, and its Team screen has a link by which others ask to join. NOTES.md says who may do what, and how the brief was read.

## What's proved
For every change that the server can make, given that Stet's store works as it says:
- A run starts with the checklist's lines, and keeps their words and order for good.
- A run is only completed with every line marked, and never changes once it has ended. No run or line is deleted.
- A checklist never grows past its maximum, and the maximum never changes.
- Only the owner changes the lines or the team, though a member can leave. Only the team changes its runs and mistakes.
- Nobody marks a line or reports a mistake in another's name. Only its author or the owner changes a catch or a report.
- A mistake is linked to a gap or to one of its checklist's lines, and any run that it names is a completed one.

For any history that the review is given:
- A line is only suggested for retirement if it has had ten completed runs, and the last ten have no catches and no linked mistakes. It's never suggested while an open run has a catch on it. Gathering that history in the right order, and that a quiet line does get suggested, are only tested.
- The ranking drops no line, and never puts one above another that has more catches. Counting the catches, and numbering the ranks, are only tested.

A checklist's saved rows are private, and the one function that opens them for a caller is proved to admit exactly its team. That no reply leaks them is only tested.

## What's only tested
Everything else, including the "ticked, but missed" finding, the other figures, that a permitted change is accepted, accounts, and all of the page. The tests cover screens that are out of date, people acting at once, lost replies, strangers and crashes.

## Limits
- A checklist's first screen, its review and its table of runs read its whole history. With 3,000 runs of 30 lines, the slowest took 150 ms.
- A checklist can't be deleted. If its owner's account is disabled, the team can still run it, but nobody can change its lines until the account is enabled again.

## Reading the code
- src/saved/ has the saved types, src/state.stet and src/rules.stet the rules for changing them, and src/access.stet who may see what.
- src/history.stet has the retirement rule, and src/record.stet the rest of what's worked out about a line. The other files in src/ are mostly what the screens in site/src/ call.
- The page uses Stet's own parts. Mistakes, lines and people are plain lists and not data tables, since they have no columns to compare. widgets/shortcuts is left out on purpose: one key that ticked line after line would invite the habit that this app is meant to expose.
- Accounts are the starter's. Anyone can join, unless share/joining.stet says otherwise. At /people, staff invite and disable accounts, and admins give roles and can demote or disable each other. Neither role opens a checklist.

## Putting it online
Stet's pages are experimental, and `stet doc KNOWN.pages` lists their known bugs.

For a hosting service, run `stet release --verify --target x86_64-linux-gnu` and then `stet deploy docker`, which adds a Dockerfile and out/backup. Ship everything in out/, and give it these settings. `stet doc DEPLOY BACKUPS` has the rest.
- HOST=0.0.0.0 serves other machines, and PORT is 8080 by default. HOSTS lists the names that people call it by, separated by commas, such as notes.example.com or a router's nas.lan or nas.fritz.box. The server refuses any other, apart from an address or a local name such as localhost.
- STET_BEHIND_PROXY=https says that a proxy in front of it handles TLS. With no proxy, as on a local network, set it to `none`. Passwords and cookies then travel unencrypted.
- DATA is the folder that it saves in, which has to be on a disk that lasts. After the first start, set DATA_THERE=1, so that it won't start empty if that disk is missing. Back it up with `out/backup --from FOLDER --to NEW_FOLDER`, and never with cp.
- ADMIN_EMAIL and ADMIN_PASSWORD add an admin. Use an address that's yours, since its mail can reset the password. If no admin can sign in, a new address adds another.
- SMTP is the mail relay's HOST:PORT, and SMTP_LOGIN is user:password@HOST if it needs a login. MAIL_FROM is the sender's address, and SITE_URL is where a mail's links lead.
