# Notes

## Open questions
None.

## Rules that always hold
Who may see and do what:

- A visitor sees only the sign-in form. People join by invitation.
- A teammate sees the backlog, everyone's promises, limits, days away, excuses and reasons, and the charts.
- Only its owner makes, resizes, finishes or explains a promise.
- Only its owner and the leads can read the private note on a miss, or tell that there is one.
- The app never copies a private note to where another teammate can read it.
- Only a lead changes the settings, locks a week or closes it. A lead makes promises too, under the same rules.
- Before the lock, a lead may also put anyone's promise back in the backlog. Its owner isn't told.
- People book and cancel only their own days away, and a lead may do so for anyone. Only a lead marks or unmarks a holiday.
- The Away form changes just the days that it shows, for the person that it shows, or nothing.
- Only a lead excuses a week or takes that back, and never their own. It has to have promises of that person's, and it can be done from its lock until the next week's lock.
- Only leads see email addresses, and invite or disable teammates. An admin is a lead who also gives out roles.
- Nobody joins by an invitation whose last sender has since been disabled or demoted. Withdrawing those changes nothing for anyone who has joined.
- Nobody is given a name that someone else has. Capitals, spaces at either end and repeated spaces make no difference.

Promises:

- A person's full limit is the middle value of what their last three weeks count as, plus one. A week that's excused, or in which they promised nothing, is skipped. Until they have three, it's the starting limit, which is one number for the whole team.
- A week counts as the points delivered times five, over the days worked, rounded down.
- A week's limit is the full limit times the days worked, over five, rounded up. The days worked are five, less each date from Monday to Friday that's booked, a holiday or both.
- Nobody adds or enlarges a promise beyond their limit.
- No booking, holiday, excuse, taking back of an excuse or new starting limit lowers someone's limit to below what they've promised.
- No week is locked with anyone over their limit.
- Once a week is locked, nobody's limit or days away in it ever change.
- Booking or excusing never changes a promise, a reason or the points that anyone delivered. Only disabling someone changes both days away and promises, and it only removes theirs.
- Once a week is locked, nobody can add, remove, resize, reword or hand over a promise, including the lead.
- A task earns all of its points if it's finished, and none if it isn't.
- A task is ticked or unticked only by its owner, from the lock until the close, even if that's after Sunday.
- A week is planned, then locked, then closed, and never goes back. Only one is under way at a time, and no two overlap.
- Locking or closing a week changes none of its promises.
- No promise becomes a miss before its week's Friday, which begins at midnight in the team's time zone, four days after the week's Monday. That's the zone that's set at the close, so a lead who moves the team east can close about a day sooner.
- Nobody makes a new promise while they owe a reason for a miss.
- A reason is given only after the lock. It can be corrected later, but not taken away, except that finishing the task in time removes the reason and its note.
- No tick deletes a private note unless its owner agreed to that.
- A task leaves the backlog when it's promised, and comes back if it's put back or missed.
- A finished task is never promised again, so it earns its points once.

Disabling someone:

- It never loses a task, or leaves two of it.
- It leaves a locked week alone. Their promises and days away in it stay.
- It changes nobody else's promises, days away or limit.
- If it's refused, or the lead backs out, nothing changes.

## Other rules that a user would notice
- Nobody can promise anything until a lead has set the starting limit.
- A promise and the starting limit are each a whole number of points from 1 to 100.
- Closing a week opens the next for planning at once. It can't be locked before its Monday, in the team's time zone, while it has no promises, or while anyone is over their limit. The lead's button is then off, and says why or names them.
- A week that isn't locked by Sunday night moves on to the next Monday, with its promises, and takes the days away of its new dates. Anyone whom that leaves over their limit may reword, shrink or put back a promise, and the board says that they're over.
- A date can be booked, cancelled, marked or unmarked if it's in this calendar week or the 52 after it, and its week hasn't been locked. A range with a refused date is refused whole, and so is one that has no weekday. Its weekends are left out first, so it may start on the Saturday of a locked week.
- A lead who's made a teammate with Away open has a teammate's form at once, whatever "For" was set to.
- An empty last day means one day. One that's half typed, or isn't a date, stops each of the form's buttons.
- A new time zone is accepted even if it moves the week that's being planned to dates that leave someone over their limit. A starting limit that's saved with it is judged on the new dates.
- A week that's locked on a Sunday is the one that's ending, so it can be closed at once. Moving the team west on a Monday, to where it's still Sunday, does the same if the calendar week before wasn't used.
- Short weeks can raise a limit faster than full ones, since a week's limit is rounded up. With a full limit of 8 and one day worked, the limit is 2, which counts as 10.
- Bookings and holidays are kept apart, so unmarking a holiday leaves anyone's own booking of that date.
- The Away screen lists the days from this week's Monday on. A past week's board has its own, with a card for anyone who promised something or booked one of its days, even if they've been disabled since. A holiday alone adds nobody, and someone whose invitation is withdrawn loses their card with their name.
- A refusal for lowering a limit names everyone whom it would put over. Someone who is over already holds up only what would lower their limit further.
- An excused week's misses still need reasons, return to the backlog and count in the charts. Any lead but its owner may take an excuse back, and a second excuse leaves the first lead's name on it.
- The forecast is of the full limit. There's none while someone is over their limit, or for a week that's excused.
- Before its Friday, a week can be closed only if every promise in it is finished, and one that has a reason isn't. Until then the lead's button is off, and says why. From Friday on it can be closed, however late it was locked.
- An unfinished promise of someone who's disabled after the lock holds up a close before Friday. It then returns to the backlog as a miss, and counts against the team's share kept.
- Closing doesn't wait for reasons, and the misses of someone who has left stay unexplained.
- Locking or closing is refused once if the promises have changed since the lead saw them. The change that brings everyone within their limit doesn't count, and nor does the tick that turns the close button on. An untick that turns it off withdraws any question that the lead is being asked.
- A new starting limit applies to the week that's being planned, and never to a locked one.
- An owner may give a reason before the week closes, to warn the team. If it has a note, ticking the task off asks first, since that deletes the note. A tick from a page that hadn't heard of the note is refused, and ticking again asks. Once they've agreed, the note goes even if it was edited meanwhile.
- Every teammate is trusted with the backlog. Anyone may add tasks without limit, and reword or delete any that's waiting, with no undo.
- Escape, a click outside or a reload asks before it discards a note or a backlog title that's being written. Cancel doesn't ask.
- The charts count closed weeks only. A share that's kept is rounded down, so 100% means that nothing was missed.
- A period in Insights, such as "4 weeks", is that many closed weeks, however old, and its dates have no year. Someone whose promises all come before it has "nothing to chart yet".
- A very long name makes Insights scroll sideways on a phone.
- Disabling someone puts their promises in the week that's being planned back in the backlog, under the same titles and not as misses. It cancels their bookings from today on, in the team's time zone, apart from those in a locked or closed week. Holidays stay.
- Disable asks first. It names the person, and says how many promises would go back and how many booked days would be cancelled, even if that's none. A booked day that's also a holiday counts. What's cleared is what they have when the lead answers.
- Disabling or demoting someone withdraws each invitation that they were the last to send and that hasn't been accepted, even one that has expired or been disabled. Making an admin a lead is a demotion too.
- If there are any such invitations, Disable's question says how many, and a demotion asks first and says so too. Any that are sent meanwhile are withdrawn as well.
- Enabling or promoting someone asks nothing, and brings nothing back.
- Someone who is already disabled keeps any promises and bookings that they have, even if a screen that's out of date disables them again.
- Someone who is disabled stays in the history and the charts.
- An invitation or a new name is refused if someone else has that name, even someone who is only invited, or is disabled. What was typed stays, and no mail is sent. Withdrawing an invitation, or renaming, frees the old name.
- People may change the capitals of their own name, and a lead may send an invitation again under the same name.
- Sending an invitation again gives it the role that's in the form, which starts as teammate.
- A lead isn't told if the mail relay refuses an invitation. People still says "Invited", and only the server's log has the refusal.
- Someone may call themselves "Whole team", which is also what the Away list calls a holiday.
- An admin who's added at start-up is "Admin", or the first that's free of "Admin 2", "Admin 3" and so on.
- Two people who already share a name in the saved data both keep it, until one chooses another. Either may change its capitals, and an invitation of theirs can be sent again.
