# Promises for the Week

A weekly commitment board for one team, where what you may promise depends on what you've really finished.

On Monday, teammates choose tasks and size them in points. Each person's full limit is the middle value of what they delivered in their last three weeks, plus one. Days away and holidays shrink a week's limit, and a short week counts as a whole one at the same pace. The lead locks the week, people tick off what they finish, and the lead closes it on Friday or later, or sooner if everything is finished. Each miss gets a reason and goes back to the backlog, and a lead can excuse someone's week so that later limits skip it. Charts show the promises kept and the commonest reasons, for the team or for one person. When someone leaves, a lead disables them, which puts their promises back in the backlog and cancels their bookings from today on, except in a week that's locked.

Disabling or demoting someone also withdraws the invitations that they were the last to send. That has two limits. Anyone who has already accepted stays, so look through People for a spare account of theirs. So does an invitation that an earlier release saved, since its sender isn't known: withdraw it by hand, or send it again.

SPEC.md is the brief. NOTES.md has the rules, and what was decided where the brief is silent.

## Starting it
It's written in Stet. Its tests and `stet run --watch` need Node 22.15 or later.

    ADMIN_EMAIL=you@example.com ADMIN_PASSWORD=… stet run --watch

Open http://127.0.0.1:8081, sign in with those, set the starting limit, and invite your team under People. `stet run` prints each invitation in place of mailing it. The server also starts with no settings, but then nobody can sign in, since people join only by invitation. Admins can demote or disable each other.

    stet prove --thorough              # proves the claims
    stet test --thorough --scripts     # runs the tests, and opens the built page in Chromium
    stet accept                        # records the stored types, after they change

## What's proved, and what's only tested
Each rule below is proved, unless it says otherwise. The proofs share these gaps:

- **Dates.** Finding today's date in the team's time zone is only tested, and so is finding the Monday of a week that isn't locked yet. Both follow the time zone, which a lead can change.
- **The page.** The proofs are about what the server saves and sends. What the page does with that is only tested.
- **This week's board.** The function that builds a board is proved. The three lines that ask it for this week's are only tested.
- **Stet itself.** The proofs trust its store, and that its sign-in found the right person and role. They say nothing of a call that panics, though such a call saves nothing.

### The saved data
These are checked on every change, and it's proved that no call to the server breaks them, including one that's added later. No change may skip the proof.

- Nobody is given a name that someone else has, though two people who already share one may keep it. "Names" below says which count as the same.
- Once a week is locked, nobody adds, removes, resizes, rewords or hands over one of its promises.
- A week is planned, then locked, then closed, and never goes back. Only a lead moves it on, or changes the settings.
- Locking or closing a week changes no promise, and each week falls in a later calendar week than the one before it.
- No promise becomes a miss until its week's Friday.
- Only its owner makes or changes a promise or its note. A lead may only remove a promise, before the lock.
- A task is ticked or unticked only while its week is locked, so a closed week's points are final.
- No new or enlarged promise leaves someone over their limit, and nobody makes a promise while they owe a reason.
- No booking, holiday, excuse, taking back of one or new starting limit lowers someone's limit to below what they've promised. They can still end up over it if an unlocked week moves to new dates, on Sunday night or with a new time zone.
- No week is locked with anyone over their limit.
- Once a week is locked, nobody's limit or days away in it ever change.
- Booking or excusing changes no promise, reason or tick. A change may touch both days away and promises only to remove a disabled person's, and return their tasks to the backlog. That the person is disabled is checked on every call.
- Only a lead changes someone else's days away, or a holiday.
- Only a lead excuses someone's week or takes that back, in their own name, and never for themselves. The week has to be the latest that was locked, and the person has to have promises in it.
- No reason is given before the lock, and only finishing the task takes one away.
- A task that's put back, or missed when its week closes, returns to the backlog under the same title.
- A task isn't in the backlog while it's promised. A finished one is never promised again or returned there, so it earns its points once. Tasks are told apart by id, so someone can still type the same title again.
- A note is kept only on a promise that has a reason, and has the same owner.

A new release also checks the last two rules on the data that it starts with, and won't start if they're false. Four things are only checked at run time: that a new task's id has never been used, that only a lead sets someone else's name, that an invitation's saved sender is the lead who sent it and stays saved while it's open, and that each such sender is still a lead or an admin who isn't disabled.

### Limits, and what's accepted
- The limit that's enforced, and the one that's sent to the board, is the full limit times the days worked, over five, rounded up. Each of the five days from the week's Monday counts once, whether it's booked, a holiday or both.
- The full limit is the middle of what that person's own last three weeks count as, plus one, skipping those that are excused or have no promises. A week counts as its points times five, over the days worked, rounded down. Until they have three such weeks, it's the starting limit. A locked week keeps the starting limit that it was locked with.
- A finished task earns all of its points, and any other earns none.
- Once the team is set up, a limit is below one only for someone who's away all week. One freak week can't take a full limit outside what the other two would give. A short week in which someone delivers their whole limit counts as at least their full limit.
- A promise is accepted exactly when it fits the limit, its week is being planned, the team is set up and its owner owes no reason. One from the backlog also has to be as they saw it. That a new task is saved under the title that was typed is only tested.
- A booking or a cancellation is accepted exactly when all of these hold, and then changes just the weekdays in its range. The same goes for a lead's holiday.
  - It's the caller's own, or they're a lead. A lead can book for anyone who has an account, even if they're disabled or only invited.
  - The range has a weekday. Each of its weekdays is in this calendar week or the next 52, and not in a locked week.
  - It lowers nobody's limit to below their promises.
- A lead's excuse, or taking one back, is accepted exactly when it's for someone else's promises in the latest week to be locked, and lowers nobody's limit to below their promises. It changes no other excuse.

The next five are for a screen that's up to date. Noticing that the promises have changed since a lead looked is only tested.

- An owner's new size is accepted exactly when the week is being planned, and the size fits their limit or is no larger than before.
- An owner's tick is accepted exactly while the week is locked, unless it would delete a note and doesn't say that they agreed. No tick deletes a note without saying so, and none changes another promise or note. That the page says so only once they've agreed is only tested.
- An owner's reason is accepted exactly when the task is unfinished and its week has been locked. The reason and the note are saved as they were given, and no other promise or note changes.
- A lead's lock is accepted exactly when the week is being planned, has promises, has reached its Monday and has nobody over their limit.
- A lead's close is accepted exactly when the week is locked, and either has reached its Friday or has every promise finished.

### Disabling or demoting someone
- Disabling someone puts their promises in the week that's being planned back in the backlog, under the same titles, and cancels their bookings from today on. Anything in a locked or closed week stays.
- Disabling or demoting someone removes from the team's data exactly the invitations that are saved as theirs, and those people's names. The rest of that data stays.
- Disabling never loses a task or leaves two of it, and changes nobody else's promises, days away or limit, in any week.
- A disabling or a demotion that's refused changes none of the team's data. Nor does enabling or promoting someone, or disabling someone who already is.
- Only tested: who may disable whom; that it goes through and signs them out; the questions and their counts; that backing out changes nothing; and that a promise or an invitation sent at the same moment is refused or cleared.
- Also only tested: that sending an invitation saves its sender, and accepting it forgets them; that a withdrawn link stops working; and that nothing changes for anyone who has joined.

### Names
- A name counts as free for someone exactly when nobody has it, or they have it already. Giving it to them changes nobody else's. That a rename or an invitation with a free name goes through, and that a refused invitation isn't mailed, are only tested.
- The name that's chosen for an admin at start-up is free. That it's the first free one is only tested.
- Which names count as the same is only tested. Capitals, spaces at either end and repeated spaces are ignored, and so is whether an accent was typed separately. Letters that merely look alike aren't caught, so "Ann" with a Cyrillic А, or with an invisible character, is another name. Capitals follow Unicode's default rules, which don't pair the Turkish ı with I.

### Private notes
- A teammate who isn't a lead can't tell what someone else's note says, or that there is one. It makes no difference to any reply or refusal that they get, or to anything that they save. This covers each of today's calls that read the team's data, but not how long they take. src/privacy.stet lists those calls by hand, so a new one isn't covered until it's added there.
- Only three calls can read a note: this week's board, a past week's board, and giving a reason. None copies it anywhere else in the team's data, and no other file's calls may use them.
- A call that's added beside those three is held back too. In src/board.stet it can't save anything, and neither there nor in src/outcomes.stet can it use the network.
- A change that writes or removes a note saves nothing else in the team's data but a reason or a tick. A new call could still copy the words that its own caller sent, in a second change or in one that leaves the note as it was.
- Only tested: that no call by a note's owner or a lead gets it to a teammate, the log or a mail. src/privacy.tests finds the calls by itself, tries one at a time with sample arguments, and fails if a call fits none of them. No proof covers a page that sends a note back as something else.
- The store keeps each reply for a while, so a note that's deleted isn't erased from the disk at once.

### The boards and the charts
- A board is sent every promise of its week as it was saved, and no other. It has a place for each of their owners, with the right limit, even if they've left.
- A past week's board has a place for exactly those who promised something or booked one of its days. That people with no promises are on this week's board is only tested.
- Everyone on a board has their true limit and days away. Their points, excuse and last three weeks are worked out correctly, but putting those on the board is only tested, and so is the whole team's total.
- The charts are sent each closed week of the chosen period once, in order. Each week's figures and limit, and the totals, are those of the saved promises of the team or the chosen person. A week is marked as excused exactly when it was.
- Each miss is counted exactly once, under its reason or as unexplained, and the commonest reason comes first.
- The table of people has everyone who promised something in the period, with their true figures. Their share kept is rounded down, so 100% means that nothing was missed.
- The list of closed weeks has them all, each with its true counts of promises and points. Its dates, its order and its shares kept are only tested.

The board and the table of people go by the list of names. That everyone is in that list is only tested.

### Only tested
Everything else: that a put-back, a new starting limit or an edit to the backlog is accepted; the names in a refusal; the Away screen's list, and that its form sends the days and the person that it shows; the list of reasons that someone owes; how often a task has been missed; the order of reasons that tie; accounts, and that only leads see email addresses; and drawing the charts and forecasting a limit.

The tests play generated weeks against a plain model, try each route as the wrong person, and compare what a teammate is sent with a secret and without it. They also try screens that are out of date, races, lost replies, crashes, a week of 2,250 promises, and stray presses that could lose what someone wrote. Other generated tests play invitations against changes of role, and ticks against notes from a second device. Mistyped dates are tried by real keys in Chromium, and in no other browser. The access test is in three parts, since a lock and an excuse each only work for a while, and each part reports as "listed as :untested" the routes that another covers.

## Reading the code
- share/ has what both sides use: a promise and its tally, and the arithmetic of a limit.
- src/ is the server. Start at state.stet, which has the data and names the rules that rules.stet and invariants.stet test. record.stet finds each person's limit, names.stet keeps their names apart, and access.stet says who may do what. planning.stet, weeks.stet and outcomes.stet then follow a week in order, and away.stet and excuses.stet change what a limit comes from. leaving.stet clears up after someone whom people.stet disables, and invitations.stet withdraws what they sent.
- src/plain.stet defines the brief's words for the claims, and src/privacy.stet is the proof about notes. Neither runs. src/proofs/ has the lemmas, and proofs/found/ has what `stet prove` saves.
- site/ is the page, which starts in site/src/app.stet.
- The .tests files are beside what they test, and share the steps in src/scenes.tests. test/two_anns/ is data that an earlier release saved, when two people could have one name, test/four_weeks/ is from before days away, test/ann_left/ is from before disabling cleared anything, and test/cy_invited/ is from before an invitation's sender was saved.

The page uses Stet's look, data table, dialogs, toasts, menus, tooltips, combobox, avatars and icons. Stet has no charts, so those are drawn in site/src/charts.stet. It leaves out extra/sortable, since promises have no order and choosing one needs a size, which a drag can't give; tabs, since each screen has its own address; and shortcuts, since the board needs only a few presses a week. The Away screen uses the browser's own date fields, since the kit has no date picker, and a plain select for its short list of names, as Insights does.

## Putting it online
An earlier release can't open data that this one has saved, so back it up before you upgrade.

Stet's pages are experimental, and `stet doc KNOWN.pages` lists their known bugs.

For a hosting service, run `stet release --verify --target x86_64-linux-gnu` and then `stet deploy docker`, which adds a Dockerfile and out/backup. Ship everything in out/, and give it these settings. `stet doc DEPLOY BACKUPS` has the rest.
- HOST=0.0.0.0 serves other machines, and PORT is 8080 by default. HOSTS lists the names that people call it by, separated by commas, such as notes.example.com or a router's nas.lan or nas.fritz.box. The server refuses any other, apart from an address or a local name such as localhost.
- STET_BEHIND_PROXY=https says that a proxy in front of it handles TLS. With no proxy, as on a local network, set it to `none`. Passwords and cookies then travel unencrypted.
- DATA is the folder that it saves in, which has to be on a disk that lasts. After the first start, set DATA_THERE=1, so that it won't start empty if that disk is missing. Back it up with `out/backup --from FOLDER --to NEW_FOLDER`, and never with cp.
- ADMIN_EMAIL and ADMIN_PASSWORD add an admin. Use an address that's yours, since its mail can reset the password. If no admin can sign in, a new address adds another. They're called "Admin", or "Admin 2" and so on if that's taken.
- SMTP is the mail relay's HOST:PORT, and SMTP_LOGIN is user:password@HOST if it needs a login. MAIL_FROM is the sender's address, and SITE_URL is where a mail's links lead.
