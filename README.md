# Promises for the Week

This is a weekly commitment board for one team. It helps people promise only what they can finish, by setting each person's limit from what they've really finished lately.

On Monday, teammates choose tasks and size them in points. The lead locks the week, people tick off what they finish, and the lead closes it. Each miss gets a reason and goes back to the backlog, and charts show how many promises were kept and why the rest weren't.

SPEC.md is the brief, and NOTES.md has the rules in full.

## Trying a week
The app is written in Stet. Start its server from this folder:

    ADMIN_EMAIL=you@example.com ADMIN_PASSWORD=only-for-trying-it stet run

It saves in data/, and prints each mail in place of sending it. People join only by invitation, so without those two settings nobody can sign in to a new team.

1. Open http://127.0.0.1:8080, and sign in with that address and password. You're an admin, which is a lead who can also give out roles.
2. Press **Set the starting limit**, leave it at 8, and press **Save settings**.
3. Under **People**, enter Ann and ann@example.com, and press **Invite**.
4. Open the link that the server prints, in a private window. Set a password for Ann, and sign in as her.
5. As Ann, enter the task Report with 5 points, and press **Promise**. Then try Slides with 4. It's refused: "That would make 9 points, and your limit this week is 8."
6. As the admin, go to **This week**, and press **Lock the week** and then **Lock it**. Nobody can now remove or resize her promise.
7. As Ann, tick off Report.
8. As the admin, press **Close the week** and then **Close it**. With anything unfinished, you'd have to wait until Friday.

**History** now lists that week, with 5 of 5 points delivered, and the next one is open for promises.

### How a limit is worked out
Ann keeps the starting limit until she has three weeks behind her. Say that she delivers 5 points, then 2, and then 4 in a week when she works only three days.

- The short week counts as a whole one at the same pace. That's 4 × 5 ÷ 3, rounded down to 6.
- The middle value of 5, 2 and 6 is 5. Her full limit is one more, which is 6.
- If she books two days of the next week under **Away**, her limit in it is 6 × 3 ÷ 5, rounded up to 4.

## What's proved, and what's only tested
    stet prove --thorough              # proves the claims
    stet test --thorough --scripts     # runs the tests, and opens the built page in Chromium

The proofs are about what the server saves and sends. They trust Stet's store and its sign-in, and say nothing of a call that panics, though such a call saves nothing.

**These are proved of every call that changes the data,** including one that's added later. src/state.stet lists each rule.
- A week is planned, locked and closed in that order, and only by a lead. No promise becomes a miss before its Friday.
- Once a week is locked, nobody adds, removes, resizes or rewords its promises, and its limits and days away never change.
- No new or enlarged promise leaves someone over their limit, and no week is locked with anyone over. No booking, holiday, excuse or new starting limit lowers a limit to below what's promised.
- Only its owner makes or changes a promise, though a lead may remove it before the lock. Nobody makes one while they owe a reason.
- Only a lead changes someone else's days away, a holiday or an excuse.
- A task that's put back or missed returns to the backlog, and a finished one earns its points once.
- Nobody is given a name that someone else has.

**These are proved of today's calls.**
- The limit that's enforced, and the one that's sent to a board, are worked out as in the example above.
- A promise, a booking, a holiday and an excuse are each accepted exactly when the rules allow. So are a new size, a tick, a reason, a lock and a close, from a screen that's up to date.
- Disabling someone clears exactly the promises and bookings that NOTES.md says. It loses no task, and changes nobody else's promises, days away or limit. Disabling or demoting them removes exactly the invitations that are saved as theirs.
- A teammate who isn't a lead can't tell from any reply what someone else's private note says, or that there is one. This covers the calls that src/privacy.stet lists by hand, and not how long they take.
- Only the boards and giving a reason can read a note, though a new call or a page could still copy words that its own user sent. No tick deletes a note unless it says that its owner agreed.
- A board is sent every promise of its week as it was saved. The charts are sent the true figures of the chosen weeks, with each miss counted once.

**These are only checked as the server runs,** on each change that they concern. A new task's id has never been used, and only a lead sets someone else's name. An open invitation keeps its sender, who is still a lead and isn't disabled. Someone who is cleared up after has been disabled.

**Take anything else as only tested,** unless a claim in the code says it. The main gaps are these.
- No proof covers what the page does, such as asking before it acts, drawing the charts or forecasting a limit.
- The proofs rely on today's date in the team's time zone, and on the Monday of a week that isn't locked yet. Finding those is only tested.
- Accounts are only tested. That covers who may disable whom, that a withdrawn link stops working, that only leads see email addresses, and which names count as the same.
- Asking for this week's board is only tested, and so are who is on it and the points and totals that it shows. So is noticing that its promises have changed since a lead looked.
- It's only tested that everyone is in the list of names, which the boards and the table of people go by.
- It's only tested that no call by a note's owner or a lead gets it to a teammate, the log or a mail.

The tests play generated weeks against a plain model, and try each route as the wrong person. They also try races, lost replies, crashes and screens that are out of date. The only real browser that they use is Chromium. The access test is in three parts, and each reports as "listed as :untested" the routes that another covers.

## Known limits
- Any admin can demote or disable any other, including the first.
- Someone who accepted an invitation stays when its sender is disabled or demoted, so look through People for a spare account of theirs. So does an invitation that was saved before senders were, until you withdraw it or send it again.
- A lead isn't told if the mail relay refuses an invitation. People still says "Invited", and only the server's log has the refusal.
- Names that merely look alike aren't caught, such as "Ann" with a Cyrillic А or an invisible character, and the Turkish ı isn't paired with I. Someone may also call themselves "Whole team", which is what the Away list calls a holiday.
- A deleted note isn't erased from the disk at once, since the store keeps each reply for a while.
- A very long name makes Insights scroll sideways on a phone.
- Stet's support for pages is experimental.

## Reading the code
- share/ has what both sides use: a promise and its tally, and the arithmetic of a limit.
- src/ is the server. Start at state.stet, which has the data and names the rules that rules.stet and invariants.stet test. access.stet says who may do what.
  - planning.stet, weeks.stet and outcomes.stet follow a week in order, and board.stet, history.stet and insights.stet show it.
  - record.stet works out each person's limit, and limits.stet refuses what would break one. away.stet and excuses.stet change what a limit comes from.
  - people.stet has what leads do to accounts. invitations.stet follows an invitation from start to end, leaving.stet clears up after someone who is disabled, and names.stet keeps names apart.
- src/plain.stet defines the brief's words for the claims, and src/privacy.stet is the proof about notes. Neither runs. src/proofs/ has the lemmas, and proofs/found/ has what `stet prove` saves.
- site/ is the page, which starts in site/src/app.stet.
- The .tests files are in src/, named for what they test, and share the steps in scenes.tests. The folders in test/ hold data that earlier releases saved, and each is described beside the test that opens it.

`stet run --watch` serves the app at http://127.0.0.1:8081, and takes each edit as you make it. That and the tests need Node 22.15 or later. After you change a type that's saved, run `stet accept`.

The page uses Stet's look, data table, dialogs, toasts, menus, tooltips, combobox, avatars and icons. Stet has no charts, so those are drawn in site/src/charts.stet. It leaves out extra/sortable, since promises have no order and choosing one needs a size, which a drag can't give; tabs, since each screen has its own address; and shortcuts, since the board needs only a few presses a week. The Away screen uses the browser's own date fields, since the kit has no date picker, and a plain select for its short list of names, as Insights does.

## Putting it online
For a hosting service, run `stet release --verify --target x86_64-linux-gnu` and then `stet deploy docker`, which adds a Dockerfile and out/backup. Ship everything in out/, and give it these settings.
- HOST=0.0.0.0 serves other machines, and PORT is 8080 by default. HOSTS lists the names that people call it by, separated by commas, such as notes.example.com or a router's nas.lan or nas.fritz.box. The server refuses any other, apart from an address or a local name such as localhost.
- STET_BEHIND_PROXY=https says that a proxy in front of it handles TLS. With no proxy, as on a local network, set it to `none`. Passwords and cookies then travel unencrypted.
- DATA is the folder that it saves in, which has to be on a disk that lasts. After the first start, set DATA_THERE=1, so that it won't start empty if that disk is missing. Back it up with `out/backup --from FOLDER --to NEW_FOLDER`, and never with cp.
- ADMIN_EMAIL and ADMIN_PASSWORD add an admin. Use an address that's yours, since its mail can reset the password. If no admin can sign in, a new address adds another. They're given the first name that's free of "Admin", "Admin 2" and so on.
- SMTP is the mail relay's HOST:PORT, and SMTP_LOGIN is user:password@HOST if it needs a login. MAIL_FROM is the sender's address, and SITE_URL is where a mail's links lead.

Back up before you upgrade, since an earlier release may not open what a later one has saved. A new release first checks that the saved rows agree with one another, and won't start if they don't.
