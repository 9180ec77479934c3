# Reviews

## 2027-01-08, after "Clear up after someone who leaves"
Two small bugs, both in what a screen shows. No lost data, wrong limit, leak or panic was found. Each example starts with a new team on Monday, March 1, 2027, at 09:00 UTC, with a starting limit of 8.

### Bugs
1. **A past week's board leaves out the days away of anyone who promised nothing.**
   - Input: Ann books March 1 to 5. Bo promises Survey (2) and finishes it. The lead locks the week, and closes it on Friday. On March 8, open that week under History.
   - Right answer: it shows that Ann was away. NOTES.md says "The Away screen lists the days from this week's Monday on. A past week's board has its own."
   - What it did: the board has Bo alone, and the Away screen says "Nobody is away from this week on", so no screen shows her week off. That goes for everyone who's away all week, since they can't promise anything. It's the same if she books just March 3 and 4, and promises nothing.
2. **A lead who is demoted with the Away screen open can't book their own days until they reload.**
   - Input: Cy, a lead, opens Away and sets "For" to Ann. An admin makes him a teammate, and "For" disappears. He enters March 10, and presses Book.
   - Right answer: his own March 10 is booked. People book their own days (NOTES.md), and the form now looks like any teammate's.
   - What it did: it refused, with "Only a lead can change someone else's days away", though the form names nobody else. If he had chosen "Whole team", its buttons still say "Mark holiday" and "Unmark holiday".

### For the owner to decide
Each was tried, and follows README.md or NOTES.md, but could hurt someone.

- **Someone who's disabled after the lock keeps their promises,** which is the open question in NOTES.md. Ann's Report (5) then holds up an early close, though Bo has finished his only promise. On Friday it becomes a miss, the team's share kept is 50%, and the charts say "1 miss has no reason yet" for as long as she's disabled.
- **Moving the team west can make a miss on Monday.** Ann promises Report (5). The lead sets the zone to Pacific/Honolulu, where it's still Sunday, so the week becomes that of February 22. It can be locked and closed at once, and Ann owes a reason. This needs the calendar week before to be unused, as in a new team. NOTES.md warns only of moving east, by about a day. Likewise, a team that locks on a Sunday locks the week that's ending, and can close it at once.
- **A lead can book days for someone who's disabled.** "For" offers them like anyone else, and the booking puts them back on the Away list.
- **A deleted private note can still be read in the data folder.** After a tick had removed "In hospital", and the server had stopped, those words were in state.1.
- **Names can still be confused.** Ann can become "bo" with a zero-width space, and the board then has two cards that read "bo". She can also become "Whole team", which is the Away list's name for a holiday.
- **Three one-day weeks of 2 points each raise a full limit from 8 to 11,** and any teammate can delete someone else's missed task from the backlog. Both are rules already.

### What was tried
- **On the page:** a close, a tick or a disabling while a note is being typed; a lock or a restart during the Disable question; double presses; ticks that are late, lost or offline; reloads; pages left open for a week; odd names, points, addresses, time zones and date ranges, up to the 52nd week; and screenshots at desktop and phone sizes.
- **On the built server:** a stranger, a teammate and a disabled person on five calls; 20 disablings, each racing nine promises, where all 76 that were accepted ended in the backlog once; a kill and a restart; a data folder behind a link; and a second server or a log cut short, which both refuse to start.
- **A long history:** with 259 closed weeks, 25,900 promises and 301 accounts, a board took about 35 ms, and the history, the charts and a disabling each under 10 ms.
