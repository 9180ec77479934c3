# Notes

## Rules that always hold

### Who sees and does what
- A visitor sees only the sign-in form. People join by invitation.
- A teammate sees the backlog, everyone's promises, limits, days away, excuses and reasons, and the charts.
- Only its owner makes, changes, ticks off or explains a promise. Before the lock, a lead may also put anyone's back in the backlog, and its owner isn't told.
- Only a lead changes the settings, locks a week or closes it. A lead makes promises too, under the same rules.
- Only leads see email addresses, and invite, disable or enable teammates. An admin is a lead who also gives out roles, and may do all that to a lead or another admin. Nobody changes their own role, or disables themselves.
- Nobody is given a name that someone else has, even someone who is only invited, or is disabled. Capitals, spaces at either end, repeated spaces and whether an accent was typed separately make no difference. Only a lead sets someone else's name, by inviting them.

### Limits
- A person's full limit is the middle value of what their last three weeks count as, plus one. A week that's excused, or in which they promised nothing, is skipped. Until they have three, it's the starting limit, which is one number for the whole team.
- A week counts as the points delivered times five, over the days worked, rounded down. A task earns all of its points if it's finished, and none if it isn't.
- A week's limit is the full limit times the days worked, over five, rounded up. The days worked are five, less each date from Monday to Friday that's booked, a holiday or both.
- Nobody adds or enlarges a promise beyond their limit.
- No booking, holiday, excuse, taking back of one or new starting limit lowers someone's limit to below what they've promised.

### Weeks
- A week is planned, then locked, then closed, and never goes back. Only one is under way at a time, and no two overlap. Locking or closing it changes none of its promises.
- A week can't be locked before its Monday, while it has no promises, or while anyone is over their limit.
- Once a week is locked, nobody can add, remove, resize, reword or hand over one of its promises, including the lead. Nobody's limit or days away in it ever change, so it keeps the starting limit that it was locked with.
- A task is ticked or unticked only from the lock until the close, even if that's after Sunday.
- No promise becomes a miss before its week's Friday. Until then a week can be closed only if every promise in it is finished, and one that has a reason isn't. From Friday on it can be closed, however late it was locked, and without waiting for reasons.

### Tasks, reasons and notes
- A task leaves the backlog when it's promised, and comes back under the same title if it's put back or missed. A finished one is never promised again or returned there, so it earns its points once.
- Nobody makes a new promise while they owe a reason for a miss.
- A reason is given only after the lock, and may come before the close, to warn the team. It can be corrected later, but only finishing the task in time takes it away.
- A private note is kept only with a reason, and belongs to the promise's owner. Only they and the leads can read it, or tell that there is one. The app never copies it to where another teammate can read it, and a change to it saves nothing else but a reason or a tick.
- No tick deletes a note unless its owner agreed to that, so ticking the task off asks first. A tick from a page that hadn't heard of the note is refused, and ticking again asks. Once they've agreed, the note goes even if it was edited meanwhile.

### Days away and excuses
- People book and cancel only their own days away. A lead may do so for anyone, even someone who is disabled or only invited. Only a lead marks or unmarks a holiday.
- The Away form changes just the days that it shows, for the person that it shows, or nothing.
- Only a lead excuses a week or takes that back, in their own name, and never for themselves. It has to have promises of that person's, and it can be done from its lock until the next week's lock.
- Booking or excusing never changes a promise, a reason or the points that anyone delivered.

### Disabling and demoting
- Disabling someone signs them out, and puts their promises in the week that's being planned back in the backlog, not as misses. It cancels their bookings from today on, and leaves holidays. It never loses a task or leaves two of it, and changes nobody else's promises, days away or limit.
- Their promises and days away in a locked or closed week stay, and so does their place in the history and the charts. So an unfinished promise of theirs holds up a close before Friday, and then returns to the backlog as a miss, which stays unexplained and counts against the team's share kept.
- Disabling or demoting someone withdraws each invitation that they were the last to send and that hasn't been accepted, even one that has expired or been disabled. Making an admin a lead is a demotion too. Nobody joins by such an invitation, and nothing changes for anyone who has joined.
- Nothing is cleared if it's refused, the lead backs out, or the person is disabled already. Enabling or promoting someone brings nothing back.

## Other rules that a user would notice

### Promises and the backlog
- Nobody can promise anything until a lead has set the starting limit.
- A promise and the starting limit are each a whole number of points from 1 to 100.
- A task is promised from the backlog only if it's still as its new owner saw it. Tasks are told apart by id, so two may have the same title.
- Anyone may add tasks to the backlog without limit, and reword or delete any that's waiting, with no undo.
- Escape, a click outside or a reload asks before it discards a note or a backlog title that's being written. Cancel doesn't ask.

### Dates, locking and closing
- Each day begins at midnight in the time zone that the team has now, and a week's Friday is four days after its Monday. So a lead who moves the team east can close about a day sooner.
- Closing a week opens the next for planning at once. A week that isn't locked by Sunday night moves on to the next Monday, with its promises, and takes the days away of its new dates. A new time zone can move it too, and is accepted even if that leaves someone over their limit. A starting limit that's saved with it is judged on the new dates.
- A week that's locked on a Sunday is the one that's ending, so it can be closed at once. Moving the team west on a Monday, to where it's still Sunday, does the same if the calendar week before wasn't used.
- While a week can't be locked or closed, the lead's button is off, and says why or names those who are over their limit.
- Locking or closing is refused once if the promises have changed since the lead saw them. The change that brings everyone within their limit doesn't count, and nor does the tick that turns the close button on. An untick that turns it off withdraws any question that the lead is being asked.

### Limits and excuses
- Someone whose week has moved may be over their limit, and the board says so. They may still reword, shrink or put back a promise. Apart from the lock, they hold up only what would lower their limit further.
- A refusal for lowering a limit names everyone whom it would put over.
- Short weeks can raise a limit faster than full ones, since a week's limit is rounded up. With a full limit of 8 and one day worked, the limit is 2, which counts as 10.
- The forecast is of the full limit. There's none while someone is over their limit, or for a week that's excused.
- An excused week's misses still need reasons, return to the backlog and count in the charts. Any lead but its owner may take an excuse back, and a second excuse leaves the first lead's name on it.

### The Away screen
- A date can be booked, cancelled, marked or unmarked if it's in this calendar week or the 52 after it, and its week hasn't been locked. A range with a refused date is refused whole, and so is one that has no weekday. Its weekends are left out first, so it may start on the Saturday of a locked week.
- An empty last day means one day. One that's half typed, or isn't a date, stops each of the form's buttons.
- Bookings and holidays are kept apart, so unmarking a holiday leaves anyone's own booking of that date.
- The screen lists the days from this week's Monday on.
- A lead who's made a teammate with Away open has a teammate's form at once, whatever "For" was set to.

### The boards and the charts
- This week's board has a card for everyone who has joined and isn't disabled, and for anyone else who has a promise in it.
- A past week's board has a card for anyone who promised something or booked one of its days, even if they've been disabled since. A holiday alone adds nobody, and someone whose invitation is withdrawn loses their card with their name.
- The charts count closed weeks only. A period such as "4 weeks" is that many closed weeks, however old, and its dates have no year. The table of people has those who promised something in it, and someone whose promises all come before it has "nothing to chart yet".
- Each miss is counted once, under its reason or as unexplained, and the commonest reason comes first. One person's charts mark the weeks that were excused.
- A share that's kept is rounded down, so 100% means that nothing was missed.

### People and their names
- Disable always asks first. It names the person, and counts the promises that would go back and the booked days that would be cancelled, including any that's also a holiday. It counts the invitations that would be withdrawn if there are any, and only then does a demotion ask too. Whatever is added before the lead answers is cleared as well. Enabling or promoting someone asks nothing.
- Sending an invitation again gives it the role that's in the form, which starts as teammate. Only the newest link works.
- When a name is refused as taken, what was typed stays, and no invitation is mailed. Renaming, or withdrawing an invitation, frees the old name.
- People may always keep the name that they have, or change its capitals, and their invitation can be sent again under it. That goes even for two people who share a name in older data.
