# Notes

## Open questions about the spec
- **What is a long appointment?** Here it's one of more than 60 minutes. The two interpreters take turns, so each has to cover every language and specialty, and they mustn't be in conflict with each other.
- **Can a long appointment wait forever?** Yes. The spec gives a free interpreter to a caller who can be fully served, so a lone interpreter isn't held back until a second one comes. While interpreters come free one at a time and short calls keep arriving, the long one waits.
- **When is a session over?** When somebody says so. It never times out, because freeing an interpreter who is still on a call could put them in two sessions.
- **How long is a place kept when a partner cancels a session that has started?** Until that person posts again or cancels, however long that takes.

## Rules that must always hold
1. Nobody is in two sessions, or has two offers, at once.
2. No match ignores a required language or specialty, or a conflict of interest that any party declared.
3. A match becomes real only when every party has confirmed it, and a long appointment has two interpreters.
4. A free interpreter is offered the longest-waiting caller who can be fully served.
5. Someone whose partner cancels, dies or doesn't answer keeps their original place.
6. Every party receives the same session record, and a crash doesn't lose a session that anyone was told about.

## Other rules
- Names of people, languages and specialties ignore case, extra spaces, invisible characters such as a zero-width space, full and half widths, and which dash or apostrophe was typed. Turkish ı and İ count as i. They're printed in lower case, in the plain spelling. They can't have control characters or commas, including Arabic, Chinese and Japanese ones. A name is one person, whichever role it's posted in.
- A list of names can't begin with `=`, so `-x=bob` is refused. `-x bob` and `--exclude=bob` work.
- A name that an earlier version saved in another spelling is respelled, in records too. It keeps the old one for as long as the new one would break a rule, as when both are in sessions, and its session can then only be ended by its id.
- An exclusion names one person, and works in both directions. It can't name an organization.
- A place is given when a post gets its turn at the folder, so posts that arrive together may be in either order. The clock plays no part.
- Among suitable interpreters, those who have been free longest are chosen.
- An open offer isn't taken back when someone with an earlier place becomes free.
- A caller who declines isn't offered any of those interpreters again during that wait, and an interpreter who declines isn't offered that caller. Someone who has confirmed may still decline while the offer is open.
- A process without `--ask` that missed an offer while it was frozen resumes by itself.
- Someone who cancels, or whose process dies, loses their place. So does everyone who was waiting at a reboot. Sessions and kept places survive one.
- A signal that comes after the last confirmation doesn't cancel the session. The process prints the record and exits with 0, even if the folder's lock is held or the disk is full.
- A kept place is for the same role only. Posting in the other role, or `cancel`, gives it up.
- The shared folder is never created, so that a mistyped path doesn't start a second queue.
- No history is kept. A session is forgotten once it's over and its parties' processes have exited.
