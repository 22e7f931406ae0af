# Notes

## Open questions about the spec
None.

## Rules that must always hold
1. Nobody is in two sessions, or has two offers, at once.
2. No match ignores a required language or specialty, or a conflict of interest that any party declared. No new match ignores an exclusion, with or without its accents.
3. A match becomes real only when every party has confirmed it, and a long appointment has two interpreters.
4. A free interpreter is offered the longest-waiting caller who can be fully served. A request for relief counts from its caller's original place.
5. Someone whose partner cancels, dies or doesn't answer keeps their original place.
6. Every party receives the same session record, and a crash doesn't lose a session that anyone was told about.
7. Nobody loses their turn or their offer because the folder was busy, or an offer because the disk was slow.
8. Nobody who is waiting loses their place because a write failed.
9. Relief never leaves a caller short of an interpreter, whoever declines, dies or doesn't answer, and wherever a crash falls.
10. A handover keeps every promise of a first match: nobody is in two sessions or has two offers, no requirement, conflict or confirmation is skipped, nobody's turn is taken, and all get the same record.
11. Changing a length never costs anyone their place, and never ends a session.
12. Once a session has started, no party waits on anyone else's process to be told of it.
13. A wait is reported as canceled only if somebody canceled it.

## Other rules
- A long appointment is one of more than 60 minutes. Its two interpreters take turns, so each has to cover every language and specialty, and they mustn't be in conflict with each other.
- A long appointment can wait forever. A lone interpreter isn't held back until a second one comes, and interpreters who arrive together are matched one at a time, so four of them go to four short calls that are behind a long one.
- A session with one interpreter can't be corrected to more than 60 minutes, even if a second is free. Its record keeps the shorter length.
- The yes of a waiting interpreter with `--ask` holds only for the length that the offer showed. If `length` calls off an offer of relief for that, the follower of anyone who has to confirm it prints `offer_closed` and the new offer.
- A session that's shortened to 60 minutes or less keeps both its interpreters, through handovers too, and can be made long again.
- An open offer takes its caller's new length, and keeps its id, its confirmations and its deadline. But it's called off if it has a waiting interpreter with `--ask`, or if it's a first offer and the new length needs another number of interpreters. Its parties are then matched afresh from their places, so an earlier caller who has since become free goes first.
- A waiter prints the length that its session started with, however late it wakes, and so does a follower for each handover. `record`, and a follower's first line, give the length as it stands.
- A session is over only when somebody says so, or at a handover. It never times out, and nor does a request for relief.
- When a partner cancels a session that has started, a place is kept until its owner posts again or cancels, however long that takes. Only `follow` tells them of the cancel, and later callers are served until the service starts their process again.
- Names of people, languages and specialties ignore case, extra spaces, invisible characters such as a zero-width space, full and half widths, and which dash or apostrophe was typed. Turkish ı and İ count as i. They're printed in lower case, in the plain spelling. They can't have control characters, commas or semicolons, including Arabic, Chinese and Japanese ones. A name is one person, whichever role it's posted in.
- A list of names can't begin with `=`, so `-x=bob` is refused. `-x bob` and `--exclude=bob` work.
- A name that an earlier version saved in another spelling is respelled, in records too. It keeps the old one for as long as the new one would break a rule, as when both are in sessions, and its session can then only be ended by its id. If an earlier version's process is still waiting under a name that's respelled, it exits with 4 when it tries to confirm, so stop the waiters before an upgrade.
- A name that an earlier version saved with a semicolon stays, but can't be typed. Its session is ended by its id, its wait by a signal, and a place that's kept for it stays in `status` without holding anyone up.
- An exclusion names one person, and works in both directions. It can't name an organization. One that matches nobody gives no warning, since that person may post later.
- An exclusion doesn't ignore the Greek iota subscript, U+0345, since ignoring case has already made it the letter ι. So ᾳ is excluded by ᾳ or αι, and not by α.
- A session that an earlier version started stands, even if an exclusion would rule it out today. An offer of that kind is called off, and its parties keep their places.
- A handover doesn't keep a conflict that an earlier version missed. If such a session has ann, who excluded jose, with josé and bob, then bob isn't relieved until josé has been. `status` says so.
- An offer's time runs from the end of its save, or from when its parties' processes first see it if that's later. They see it within a moment, even if the lock is held. It can't lapse while all of them are frozen. But an offer of relief can: its time runs from the end of its save, and the leaver's `--answer-within` doesn't count.
- While the disk holds up a follower's first turn or one of its records, an offer of relief that its person has yet to answer starts its time again every half second.
- A process confirms by itself only once the offer has been made, so a command that was already waiting for the lock comes first. `status` takes no turn, and doesn't list a post that's still waiting for one.
- A process that was passed while it was frozen goes to the head of the line when it's continued. What was done meanwhile stands.
- Among suitable interpreters, those who have been free longest are chosen.
- An open offer isn't taken back when someone with an earlier place becomes free.
- A caller who declines isn't offered any of those interpreters again during that wait, and an interpreter who declines isn't offered that caller. Someone who has confirmed may still decline while the offer is open.
- A process without `--ask` that missed an offer while it was frozen resumes by itself.
- A waiter or a follower sits out a failure to print its own output too. The line is printed again whole, and any part of it that the failed write left behind stays in front of it.
- A spell of trouble ends with the waiter's next turn that succeeds, even one that had nothing to write. Those who can write don't wait for one that can't, so its offer may lapse, which leaves it its place. A board that can't be read still ends a wait with 1.
- A cancel is kept on the board. If that's lost before a frozen waiter wakes, the waiter reports a lost place. So does one whose folder is replaced by a copy.
- Someone who cancels, or whose process dies, loses their place. So does everyone who was waiting at a reboot. Sessions and kept places survive one.
- A signal that comes after the last confirmation doesn't cancel the session. The process prints the record and exits with 0, even if the folder's lock is held or the disk is full. A signal that comes earlier withdraws the post at the process's next turn, or by its exit after 3 seconds. If the session starts just as it exits, only `record` gives that party the record.
- A kept place is for the same role only. Posting in the other role, or `cancel`, gives it up.
- If the caller or a colleague declines an offer of relief, only the newcomer is ruled out, for the rest of the appointment, even after posting again. A newcomer who declines isn't offered that caller during that wait. A caller who posts again after a cancel starts afresh.
- A pause lasts until each silent party has been resumed, even if the requests are withdrawn and made again. `resume` for anyone else in a session exits with 4. A follower that starts during its person's pause prints `offer_missed` after the record.
- An interpreter who has asked for relief is still a colleague who stays, in the other's offer. A request that's withdrawn and made again goes behind the other's.
- A follower takes one turn as it starts, and exits with 1 if that can't be saved. It takes another only to lapse an offer that no waiter has lapsed. Frozen in one of those turns, it holds the folder's lock as any process would.
- No record is kept for a follower until its first turn. So one that's still in line can miss a session that starts and is handed over between two of its looks, as when it's frozen. If its person's part ends by then, it exits with 4 and prints no `offer_closed` or `session_over`.
- A follower prints `offer_closed` a moment after the newcomer dies, without a turn. If a very slow turn was already saving the last confirmation, the record still follows.
- A follower that was frozen doesn't print offers that opened and closed meanwhile. One that the folder no longer knows, as when the board was removed, exits with 1.
- The shared folder is never created, so that a mistyped path doesn't start a second queue.
- No history is kept. A session is forgotten once it's over and its parties' processes and its followers have exited.
