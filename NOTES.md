# Notes

## Open questions
The brief and the tickets are silent on these. Each says what the app does today.

- **Which time zone says when Friday begins, if a lead changes it after the lock?** The one that's set at the close. So a lead who moves the team east can close about a day sooner. The alternative is to fix a week's zone at its lock.
- **May one of two people who already share a name change its capitals?** Yes, since it's still the name that they had. An invitation of theirs can be sent again too. The alternative is to refuse anything but a free name.

## Rules that always hold
Who may see and do what:

- A visitor sees only the sign-in form. People join by invitation.
- A teammate sees the backlog, everyone's promises, limits and reasons, and the charts.
- Only its owner makes, resizes, finishes or explains a promise.
- Only its owner and the leads can read the private note on a miss, or tell that there is one.
- The app never copies a private note to where another teammate can read it.
- Only a lead changes the settings, locks a week or closes it. A lead makes promises too, under the same rules.
- Before the lock, a lead may also put anyone's promise back in the backlog. Its owner isn't told.
- Only leads see email addresses, and invite or disable teammates. An admin is a lead who also gives out roles.
- Nobody is given a name that someone else has. Capitals, spaces at either end and repeated spaces make no difference.

Promises:

- A person's limit is the middle value of the points that they delivered in their last three weeks, plus one. A week in which they promised nothing is skipped. Until they have three, it's the starting limit, which is one number for the whole team.
- Nobody promises more points in a week than their limit.
- Once a week is locked, nobody can add, remove, resize, reword or hand over a promise, including the lead.
- A task earns all of its points if it's finished, and none if it isn't.
- A task is ticked or unticked only by its owner, from the lock until the close, even if that's after Sunday.
- A week is planned, then locked, then closed, and never goes back. Only one is under way at a time, and no two overlap.
- Locking or closing a week changes none of its promises.
- No promise becomes a miss before its week's Friday, which begins at midnight in the team's time zone, four days after the week's Monday.
- Nobody makes a new promise while they owe a reason for a miss.
- A reason is given only after the lock. It can be corrected later, but not taken away, except that finishing the task in time removes the reason and its note.
- A task leaves the backlog when it's promised, and comes back if it's put back or missed.
- A finished task is never promised again, so it earns its points once.

## Other rules that a user would notice
- Nobody can promise anything until a lead has set the starting limit.
- A promise and the starting limit are each a whole number of points from 1 to 100.
- Closing a week opens the next for planning at once. It can't be locked before its Monday, in the team's time zone, or while it has no promises.
- A week that isn't locked by Sunday night moves on to the next Monday, with its promises.
- Before its Friday, a week can be closed only if every promise in it is finished, and one that has a reason isn't. Until then the lead's button is off, and says why. From Friday on it can be closed, however late it was locked.
- Closing doesn't wait for reasons, and the misses of someone who has left stay unexplained.
- Locking or closing is refused once if the promises have changed since the lead saw them. The tick that turns the close button on doesn't count, and an untick that turns it off withdraws any question that the lead is being asked.
- A new starting limit applies to the week that's being planned, and never to a locked one. It's refused if it would put someone over their limit.
- An owner may give a reason before the week closes, to warn the team. If it has a note, ticking the task off asks first, since that deletes the note.
- Every teammate is trusted with the backlog. Anyone may add tasks without limit, and reword or delete any that's waiting, with no undo.
- Escape, a click outside or a reload asks before it discards a note or a backlog title that's being written. Cancel doesn't ask.
- The charts count closed weeks only. A share that's kept is rounded down, so 100% means that nothing was missed.
- Someone who is disabled stays in the history and the charts.
- An invitation or a new name is refused if someone else has that name, even someone who is only invited, or is disabled. What was typed stays, and no mail is sent. Withdrawing an invitation, or renaming, frees the old name.
- People may change the capitals of their own name, and a lead may send an invitation again under the same name.
- An admin who's added at start-up is "Admin", or the first that's free of "Admin 2", "Admin 3" and so on.
- Two people who already share a name in the saved data both keep it, until one chooses another.
