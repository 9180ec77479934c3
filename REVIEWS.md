# Reviews

## 2027-01-08, after "Clear up after someone who leaves"
Two small bugs, both in what a screen shows. No lost data, wrong limit, leak or panic was found. Each example starts with a new team on Monday, March 1, 2027, at 09:00 UTC, with a starting limit of 8.

### Bugs
1. **A past week's board leaves out the days away of anyone who promised nothing.**
   - Input: Ann books March 1 to 5. Bo promises Survey (2) and finishes it. The lead locks the week, and closes it on Friday. On March 8, open that week under History.
   - Right answer: it shows that Ann was away. NOTES.md says "The Away screen lists the days from this week's Monday on. A past week's board has its own."
   - What it did: the board has Bo alone, and the Away screen says "Nobody is away from this week on", so no screen shows her week off. That goes for everyone who's away all week, since they can't promise anything. It's the same if she books just March 3 and 4, and promises nothing.
2. **A lead who is demoted with the Away screen open can't book their own days until they reload.**
   - Input: Cy, a lead, opens Away and sets "For" to Ann. An admin makes him a teammate, and "For" disappears. He enters March 10, and presses Book.
   - Right answer: his own March 10 is booked. People book their own days (NOTES.md), and the form now looks like any teammate's.
   - What it did: it refused, with "Only a lead can change someone else's days away", though the form names nobody else. If he had chosen "Whole team", its buttons still say "Mark holiday" and "Unmark holiday".

### For the owner to decide
Each was tried, and follows README.md or NOTES.md, but could hurt someone.

- **Someone who's disabled after the lock keeps their promises,** which is the open question in NOTES.md. Ann's Report (5) then holds up an early close, though Bo has finished his only promise. On Friday it becomes a miss, the team's share kept is 50%, and the charts say "1 miss has no reason yet" for as long as she's disabled.
- **Moving the team west can make a miss on Monday.** Ann promises Report (5). The lead sets the zone to Pacific/Honolulu, where it's still Sunday, so the week becomes that of February 22. It can be locked and closed at once, and Ann owes a reason. This needs the calendar week before to be unused, as in a new team. NOTES.md warns only of moving east, by about a day. Likewise, a team that locks on a Sunday locks the week that's ending, and can close it at once.
- **A lead can book days for someone who's disabled.** "For" offers them like anyone else, and the booking puts them back on the Away list.
- **A deleted private note can still be read in the data folder.** After a tick had removed "In hospital", and the server had stopped, those words were in state.1.
- **Names can still be confused.** Ann can become "bo" with a zero-width space, and the board then has two cards that read "bo". She can also become "Whole team", which is the Away list's name for a holiday.
- **Three one-day weeks of 2 points each raise a full limit from 8 to 11,** and any teammate can delete someone else's missed task from the backlog. Both are rules already.

### What was tried
- **On the page:** a close, a tick or a disabling while a note is being typed; a lock or a restart during the Disable question; double presses; ticks that are late, lost or offline; reloads; pages left open for a week; odd names, points, addresses, time zones and date ranges, up to the 52nd week; and screenshots at desktop and phone sizes.
- **On the built server:** a stranger, a teammate and a disabled person on five calls; 20 disablings, each racing nine promises, where all 76 that were accepted ended in the backlog once; a kill and a restart; a data folder behind a link; and a second server or a log cut short, which both refuse to start.
- **A long history:** with 259 closed weeks, 25,900 promises and 301 accounts, a board took about 35 ms, and the history, the charts and a disabling each under 10 ms.

## 2027-01-08, a second look
This looked where the review above didn't: accounts and mail, two devices at once, and real key presses in Chromium. It found two more small bugs, and no wrong limit, leak or panic. The code hasn't changed, so the two bugs above still stand. Each example starts with a new team and a starting limit of 8.

### Bugs
1. **A tick from a page that has lost its connection deletes a private note without asking.**
   - Input: Ann promises Report (5), and the lead locks the week. Her laptop has the board open, and goes offline. On her phone she gives Report a reason, with the note "In hospital". A minute later she ticks Report on the laptop, which is back online ten seconds after that.
   - Right answer: she's asked first, or the tick is refused. NOTES.md says "If it has a note, ticking the task off asks first, since that deletes the note."
   - What it did: it saved the tick and deleted the note, and never asked. The laptop had said only "This page couldn't be brought up to date." It's the same if the tick comes first, and the note is saved while the tick is waiting. A tab that was merely hidden catches up, and does ask.
2. **"Cancel these days" takes a mistyped last day for an empty one, and cancels only the first day.**
   - Input: Ann has booked April 26 to 30, 2027. On the Away screen in Chromium, she types 04/26/2027 and 04/31/2027, and presses "Cancel these days".
   - Right answer: she's told that the last day isn't a date, and nothing changes, which is what Book does with the same form. NOTES.md says "A range with a refused date is refused whole."
   - What it did: it cancelled April 26, said "Cancelled: Apr 26, 2027.", and left April 27 to 30 booked. So it does if the last day has no year, or the year 20277. "Unmark holiday" does the same with April 31, for the whole team.

### For the owner to decide
Each was tried, and breaks no rule in README.md or NOTES.md.

- **An invitation outlives whoever sent it.** Cy, an admin, invites a spare address of his as an admin, and is then disabled. The link still works, so he's an admin again, and may read every private note and disable the others. People lists the invitation, but not who sent it, and Disable doesn't mention it.
- **Sending an invitation again can change its role.** Di is invited as a lead. If an admin types her name and address again, and leaves "Their role" as it comes, she becomes a teammate. The message says only that her invitation is on its way.
- **A lead isn't told that an invitation couldn't be delivered.** When the mail relay refused the address, People went on showing "Invited", and only the server's log said so.
- **A period in Insights counts closed weeks, however old.** After a pause of 20 weeks, "4 weeks" charts March in August, and no date on it has a year. For someone whose promises are all before the period, it says "There's nothing to chart yet."
- **One long name makes Insights scroll sideways on a phone.** With a name of 54 characters, it's 418 pixels wide in a window of 360.

### What was tried
- **Accounts:** invitations that are repeated, withdrawn or disabled, or have odd addresses; a reset link from before a disabling; two admins demoting each other at once, 15 times, which always left one; and restarts with ADMIN_EMAIL set to a disabled admin, a teammate, someone who's invited and a new address.
- **Mail:** a relay that was down until after a restart. The waiting invitations were then sent, apart from one that had been withdrawn and one that the relay refused.
- **Private notes:** someone else replaying the call that saved one; the HTML that a visitor, a teammate and a lead are served; a lead demoted with the board open; Back after signing out; a session that ends while one is being typed, followed by the same person or another; and one edited in two tabs.
- **On the page:** a task that's reworded, promised or deleted under an open dialog; a lock or a put-back during typing; midnight on Thursday and Sunday, with the Lock question open for Sunday's; a double click on the Away list; Escape pressed five times; markup and control characters in titles; bad addresses; old names of time zones; and a browser in three other languages and another zone.
- **A backlog of 10,000 tasks,** which the server listed in about 20 ms, and the page drew in under half a second.
- **Not tried:** the Docker image, backups and a full disk.
