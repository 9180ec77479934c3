# Notes

## Open questions
The brief is silent on these. Each says what the app does today.

- **Does a week with no promises count as a zero?** No. Someone's "last three weeks" are the last three closed weeks in which they promised something, so a holiday doesn't lower their limit.
- **What's the limit after only one or two weeks?** Still the starting limit, which is one number for the whole team.
- **Does closing a week wait for the reasons?** No, since one absent teammate would hold up everyone. Instead, nobody can promise anything new while they owe a reason.
- **Who says that a task is finished?** Its owner, and nobody else. A tick that's forgotten until the week is closed is a miss for good, so the lead is shown what's unfinished before closing.
- **Does work that's finished after Sunday count?** Yes, until the lead closes the week, so a late close can raise limits. The alternative is to stop ticks on Sunday night.
- **May a lead close a week early?** Yes, even straight after the lock, which makes every promise a miss for good. They're warned first. The alternative is to refuse before, say, Friday.
- **May a lead put back someone else's promise?** Yes, before the lock, and its owner isn't told. So a lead can remove one and lock at once. The alternative is to allow it only if its owner is disabled.
- **Who explains the misses of someone who has left?** Nobody, so they have no reason for good. The alternative is to let a lead give it.
- **May two people have the same name?** Yes, and anyone can rename themselves to match another. Teammates then can't tell their promises apart. The alternative is to refuse a name that's in use.
- **Is every teammate trusted with the backlog?** Yes. Anyone may add tasks without limit, and reword or delete any that's waiting, with no undo. The alternatives are a cap, and deleting only by leads.

## Rules that always hold
Who may see and do what:

- A visitor sees only the sign-in form. People join by invitation.
- A teammate sees the backlog, everyone's promises, limits and reasons, and the charts.
- Only its owner makes, resizes, finishes or explains a promise.
- Only its owner and the leads can read the private note on a miss, or tell that there is one.
- Only a lead changes the settings, locks a week or closes it. A lead makes promises too, under the same rules.
- Before the lock, a lead may also put someone else's promise back in the backlog.
- Only leads see email addresses, and invite or disable teammates. An admin is a lead who also gives out roles.

Promises:

- A person's limit is the middle value of the points that they delivered in their last three weeks, plus one. Until they have three, it's the starting limit.
- Nobody promises more points in a week than their limit.
- Once a week is locked, nobody can add, remove, resize, reword or hand over a promise, including the lead.
- A task earns all of its points if it's finished, and none if it isn't.
- A task is ticked or unticked only while its week is locked and not yet closed.
- A week is planned, then locked, then closed, and never goes back. Only one is under way at a time, and no two overlap.
- Locking or closing a week changes none of its promises.
- Nobody makes a new promise while they owe a reason for a miss.
- A reason is given only after the lock. It can be corrected later, but not taken away, except that finishing the task in time removes the reason and its note.
- A task leaves the backlog when it's promised, and comes back if it's put back or missed.
- A finished task is never promised again, so it earns its points once.

## Other rules that a user would notice
- Nobody can promise anything until a lead has set the starting limit.
- A promise and the starting limit are each a whole number of points from 1 to 100.
- Closing a week opens the next for planning at once. It can't be locked before its Monday, in the team's time zone, or while it has no promises.
- A week that isn't locked by Sunday night moves on to the next Monday, with its promises.
- Locking or closing is refused once if the promises have changed since the lead saw them.
- A new starting limit applies to the week that's being planned, and never to a locked one. It's refused if it would put someone over their limit.
- An owner may give a reason before the week closes, to warn the team. If it has a note, ticking the task off asks first, since that deletes the note.
- Escape, a click outside or a reload asks before it discards a note or a backlog title that's being written. Cancel doesn't ask.
- The charts count closed weeks only. A share that's kept is rounded down, so 100% means that nothing was missed.
- Someone who is disabled stays in the history and the charts.
