# Notes

## Open questions about the spec
- **What is a long appointment?** Here it's one of more than 60 minutes. The two interpreters take turns, so each has to cover every language and specialty, and they mustn't be in conflict with each other.
- **Can a long appointment wait forever?** Yes. The spec gives a free interpreter to a caller who can be fully served, so a lone interpreter isn't held back until a second one comes. While interpreters come free one at a time and short calls keep arriving, the long one waits.
- **When is a session over?** When somebody says so. It never times out, because freeing an interpreter who is still on a call could put them in two sessions.
- **How long is a place kept when a partner cancels a session that has started?** Until that person posts again or cancels, however long that takes.

## Rules that must always hold
1. Nobody is in two sessions, or has two offers, at once.
2. No match ignores a required language or specialty, or a conflict of interest that any party declared.
3. A match becomes real only when every party has confirmed it, and a long appointment has two interpreters.
4. A free interpreter is offered the longest-waiting caller who can be fully served.
5. Someone whose partner cancels, dies or doesn't answer keeps their original place.
6. Every party receives the same session record, and a crash doesn't lose a session that anyone was told about.
