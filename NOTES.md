# Notes

## Open questions about the spec
None.

## Rules that must always hold
They hold for a handover as they do for an appointment's first match.

1. Nobody is in two sessions, or has two offers, at once.
2. No match ignores a required language or specialty, or a conflict of interest that any party declared. No new match ignores an exclusion, with or without its accents.
3. A match becomes real only when every party has confirmed it, and a long appointment has two interpreters.
4. A free interpreter is offered the longest-waiting caller who can be fully served. A request for relief counts from its caller's original place.
5. Nobody loses their original place because a partner cancels, dies or doesn't answer, because a write fails while they wait, or because a length is changed.
6. Every party receives the same session record, and once the session has started, none waits on anyone else's process for it. A crash doesn't lose a session that anyone was told about.
7. Nobody loses their turn or their offer because the folder was busy, or an offer because the disk was slow.
8. A new length never ends a session, and relief never leaves a caller short of an interpreter, whoever declines, dies or doesn't answer, and wherever a crash falls.
9. A wait is reported as canceled only if somebody canceled it.

## Other rules

### Names
- Names of people, languages and specialties ignore case, extra spaces, invisible characters such as a zero-width space, full and half widths, and which dash or apostrophe was typed. Turkish ı and İ count as i. They're printed in lower case, in the plain spelling. They can't have control characters, commas or semicolons, including Arabic, Chinese and Japanese ones. A name is one person, whichever role it's posted in.
- A list of names can't begin with `=`, so `-x=bob` is refused. `-x bob` and `--exclude=bob` work.
- An exclusion names one person, and can't name an organization. It doesn't ignore the Greek iota subscript, U+0345, since ignoring case has already made that the letter ι. So ᾳ is excluded by ᾳ or αι, and not by α.

### Places
- A long appointment can wait forever. A lone interpreter isn't held back until a second one comes, and interpreters who arrive together are matched one at a time, so four of them go to four short calls that are behind a long one.
- Someone who cancels, or whose process dies, loses their place. So does everyone who was waiting at a reboot. Sessions and kept places survive one.
- A kept place holds nobody up, so later callers are served until its owner posts again. Only `follow` tells the owner that the session was canceled. Posting in the other role gives the place up.
- A signal that comes before the last confirmation withdraws the post at the process's next turn, or by its exit after 3 seconds. If the session starts just as it exits, only `record` gives that party the record. After the last confirmation, a signal cancels nothing: the process prints the record and exits with 0, even if the folder's lock is held or the disk is full.

### Offers
- An offer's time runs from the end of its save, or from when its parties' processes first see it if that's later. They see it within a moment, even if the lock is held. It can't lapse while all of them are frozen. But an offer of relief can: its time runs from the end of its save, and the leaver's `--answer-within` doesn't count.
- A process confirms by itself only once the offer has been made, so a command that was already waiting for the lock comes first. If it missed an offer while it was frozen, it resumes by itself.
- A caller who declines isn't offered any of those interpreters again during that wait, and an interpreter who declines isn't offered that caller. Someone who has confirmed may still decline while the offer is open.
- An offer that takes a new length keeps its confirmations and its deadline. If it's called off instead, its parties are matched afresh, so an earlier caller who has since become free goes first.

### Sessions and relief
- Neither a session nor a request for relief ever times out.
- If the caller or a colleague declines an offer of relief, only the newcomer is ruled out, for the rest of the appointment, even after posting again. A caller who posts again after a cancel starts afresh.
- A pause lasts until each silent party has been resumed, even if the requests are withdrawn and made again. `resume` for anyone else in a session exits with 4.
- An interpreter who has asked for relief is still a colleague who stays, in the other's offer. A request that's withdrawn and made again goes behind the other's.
- No history is kept. A session is forgotten once it's over and its parties' processes and its followers have exited.

### Followers
- A follower exits with 1 if its first turn can't be saved, or if the folder no longer knows it, as when the board was removed.
- No record is kept for a follower until its first turn. So one that's still in line can miss a session that starts and is handed over between two of its looks, as when it's frozen. If its person's part ends by then, it prints no `offer_closed` or `session_over`.
- A follower that starts during its person's pause prints `offer_missed` after the record. One that was frozen doesn't print offers that opened and closed meanwhile.
- A follower prints `offer_closed` a moment after the newcomer dies, without a turn. If a very slow turn was already saving the last confirmation, the record still follows.
- While the disk holds up a follower's first turn or one of its records, an offer of relief that its person has yet to answer starts its time again every half second.

### Trouble with the folder
- The shared folder is never created, so that a mistyped path doesn't start a second queue.
- `status` takes no turn, and doesn't list a post that's still waiting for one.
- A process that was passed while it was frozen goes to the head of the line when it's continued. What was done meanwhile stands.
- A waiter or a follower sits out a failure to print its own output too. The line is printed again whole, and any part of it that the failed write left behind stays in front of it.
- A spell of trouble ends with the waiter's next turn that succeeds, even one that had nothing to write. Those who can write don't wait for one that can't, so its offer may lapse.
- A cancel is kept on the board. If that's lost before a frozen waiter wakes, the waiter reports a lost place. So does one whose folder is replaced by a copy.

### Boards that an earlier version saved
- A name in another spelling is respelled, in records too. It keeps the old one for as long as the new one would break a rule, as when both are in sessions, and its session can then only be ended by its id. If an earlier version's process is still waiting under a name that's respelled, it exits with 4 when it tries to confirm.
- A name with a semicolon stays, but can't be typed. Its session is ended by its id and its wait by a signal, and a place that's kept for it stays in `status`.
- A session stands even if an exclusion would rule it out today, but a handover doesn't keep that conflict. If ann, who excluded jose, is with josé and bob, then bob isn't relieved until josé has been, and `status` says so. An offer of that kind is called off, and its parties keep their places.
