# Promises for the Week

A weekly commitment board for one team, where what you may promise depends on what you've really finished.

On Monday, teammates choose tasks and size them in points. Each person's limit is the middle value of what they delivered in their last three weeks, plus one. The lead locks the week, people tick off what they finish, and the lead closes it. Each miss gets a reason and goes back to the backlog. Charts show the promises kept and the commonest reasons, for the team or for one person.

SPEC.md is the brief. NOTES.md has the rules, and what was decided where the brief is silent.

## Starting it
It's written in Stet. Its tests and `stet run --watch` need Node 22.15 or later.

    ADMIN_EMAIL=you@example.com ADMIN_PASSWORD=… stet run --watch

Open http://127.0.0.1:8081, sign in with those, set the starting limit, and invite your team under People. `stet run` prints each invitation in place of mailing it. The server also starts with no settings, but then nobody can sign in, since people join only by invitation. Admins can demote or disable each other.

    stet prove --thorough              # proves the claims
    stet test --thorough --scripts     # runs the tests, and opens the built page in Chromium
    stet accept                        # records the stored types, after they change

## What's proved, and what's only tested
These are checked on every change to the data, and it's proved that no call to the server breaks them:

- Once a week is locked, nobody adds, removes, resizes, rewords or hands over one of its promises.
- A week is planned, then locked, then closed, and never goes back. Only a lead moves it on, or changes the settings.
- Only its owner makes or changes a promise or its note. A lead may only remove a promise, before the lock.
- A task is ticked or unticked only while its week is locked, so a closed week's points are final.
- No new promise, new size or new starting limit leaves someone over their limit, and nobody makes a promise while they owe a reason. Finding a person's promises, their last three weeks and their unexplained misses is only tested.

These are proved of the functions that work them out. That they're given the right rows is only tested.

- A limit is the middle of three weeks plus one, or the starting limit before that. It's never below one, and one freak week can't take it outside what the other two would give.
- A finished task earns all of its points, and any other earns none.
- The only function that can read a private note gives it only to its owner or a lead. That no other reply gives a note away is tested, by comparing what a teammate is sent with a note and without one.

Everything else is only tested: that a promise which fits is accepted, the dates of weeks, the backlog, accounts, and all that the page shows, including the charts. The tests also try screens that are out of date, races, lost replies and crashes.

## Reading the code
- share/ has what both sides use: a promise and its tally, and the arithmetic of a limit.
- src/ is the server. Start at state.stet, which has the data and names the rules that rules.stet tests. record.stet finds each person's limit, and access.stet says who may do what. planning.stet, weeks.stet and outcomes.stet then follow a week in order.
- site/ is the page, which starts in site/src/app.stet.
- The .tests files are beside what they test, and share the steps in src/scenes.tests.

The page uses Stet's look, data table, dialogs, toasts, menus, tooltips, combobox, avatars and icons. Stet has no charts, so those are drawn in site/src/charts.stet. It leaves out extra/sortable, since promises have no order and choosing one needs a size, which a drag can't give; tabs, since each screen has its own address; and shortcuts, since the board needs only a few presses a week.

## Putting it online
Stet's pages are experimental, and `stet doc KNOWN.pages` lists their known bugs.

For a hosting service, run `stet release --verify --target x86_64-linux-gnu` and then `stet deploy docker`, which adds a Dockerfile and out/backup. Ship everything in out/, and give it these settings. `stet doc DEPLOY BACKUPS` has the rest.
- HOST=0.0.0.0 serves other machines, and PORT is 8080 by default. HOSTS lists the names that people call it by, separated by commas, such as notes.example.com or a router's nas.lan or nas.fritz.box. The server refuses any other, apart from an address or a local name such as localhost.
- STET_BEHIND_PROXY=https says that a proxy in front of it handles TLS. With no proxy, as on a local network, set it to `none`. Passwords and cookies then travel unencrypted.
- DATA is the folder that it saves in, which has to be on a disk that lasts. After the first start, set DATA_THERE=1, so that it won't start empty if that disk is missing. Back it up with `out/backup --from FOLDER --to NEW_FOLDER`, and never with cp.
- ADMIN_EMAIL and ADMIN_PASSWORD add an admin. Use an address that's yours, since its mail can reset the password. If no admin can sign in, a new address adds another.
- SMTP is the mail relay's HOST:PORT, and SMTP_LOGIN is user:password@HOST if it needs a login. MAIL_FROM is the sender's address, and SITE_URL is where a mail's links lead.
