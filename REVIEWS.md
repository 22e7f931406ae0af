# Reviews

## 2027-01-08, at 98adcd3

Three bugs, none of them in `length` itself. Each case starts with an empty folder, `desk`, and everyone has `-l asl`.

### Bugs, worst first

**1. A busy folder costs a caller her offer of relief, if her follower starts after the request.**
- Input: everyone has `--answer-within 3s`. Ann has `--ask`, and has confirmed session 1 with bob. Eve posts, and `relieve bob` opens offer 2. Start `flock desk sleep 5`, and then `follow ann`.
- Right: ann sees the offer while she can still answer it. NOTES.md's rule 7 says that nobody loses their offer because the folder was busy. She does see it in an idle folder, or if her follower started first. NOTES.md says that a follower takes a turn before it prints, but makes no exception to rule 7.
- Got: nothing for 5 seconds, and then the record, `offer`, `offer_closed` and `offer_missed`. `confirm ann 2` exits with 4, `status` says that ann didn't answer, and bob gets no relief until `resume ann`. That was three tries of three.
- A rush does it too. With `--answer-within 10s`, and 500 callers and 500 interpreters posting with `-l bsl` in place of the `flock`, `follow` was sent at 0.8 s and showed the offer at 12 s. With the default 30s, and 700 and 700, it showed it at 26 s.

**2. A caller whose place is lost with the folder or the board is reported as having canceled.**
- Input: caller ann waits. Run `mv desk desk.old; mkdir desk`. Removing and remaking the folder does it too. So does putting a copy in its place, or removing board.json, once someone else posts.
- Right: exit 1, with a word about the folder. README.md gives 1 to a waiter whose folder is gone, and 3 only to "a wait that `cancel` ended". A follower exits with 1 here.
- Got: exit 3, and `meet: the wait was canceled`. Nobody canceled, and a service that trusts the code won't post her again. The test "a waiter whose folder or board is removed doesn't wait forever" expects this 3.

**3. A waiter whose board is damaged goes on waiting, and says nothing.**
- Input: caller ann waits. Run `truncate -s 40 desk/board.json`.
- Right: exit 1. README.md says so of a waiter "whose board is damaged", and NOTES.md has "A board that can't be read still ends a wait with 1".
- Got: her process was still running 65 seconds later, with no output. Bob's post and `cancel ann` both exited with 1, so she could be neither served nor canceled. A removed folder was noticed within 12 seconds.

### For the owner to decide

README.md or NOTES.md allows each of these. I saw each one, and it could hurt someone.

- **A session with one interpreter can't be billed for more than an hour.** `length ann 61` exits with 4, even with a second interpreter free. NOTES.md already asks about this.
- **Any party's `cancel` loses a corrected length.** Ann booked 70 minutes with bob and dan. After `length ann 480` and `cancel bob`, `record ann` exits with 4, and dan's follower has only printed 70. The service can run `record` before its own `end`, but can't foresee a cancel.
- **A slip in a length can cost a caller her interpreter.** Ann, with `--ask`, has an offer with bob, and cy is behind her. `length ann 450` exits with 0 and gives bob to cy. After `length ann 45` she's first in the queue, with nobody.
- **A yes or a no outlasts the length that it was for.** Dan, with `--ask`, confirmed 70 minutes, and was neither asked nor told when the session became 480. Bob declined ann at 60 minutes, and wasn't offered her at 15, though he was the only one free.
- **A busy folder can change a command's answer,** since processes confirm behind commands that are already waiting. Ann waits, bob posts, and a command follows 2 seconds later. `relieve bob` exits with 0 in an idle folder, and 4 behind a held lock. `length ann 90` exits with 4 and leaves them their session when idle, but behind the lock it exits with 0 and leaves both waiting.
- **A slow waiter reports a session that's been canceled.** Ann's process was frozen while bob confirmed and then canceled. When continued, it printed the record and exited with 0.
- Settled before, and still so: four interpreters who came together went to four short calls behind a long one. And a near miss excludes nobody, as with `soren` for Søren, `lukasz` for Łukasz, `duc` for Đức, `mary-ann` for Mary Ann, or an Arabic name without its vowel marks.

### Tried, with nothing wrong

- 60 random runs of 170 steps with real processes, mixing posts, answers, relief, followers and lengths with kills, freezes and a held lock. Records agreed, each printed offer closed or became its session, no interpreter with `--ask` started at a length that they hadn't seen, and nobody was left asleep.
- Lengths of 60, 61 and up to 2^63, and odd spellings, which `length` and `--minutes` treat alike. Times to answer from a second to thousands of years.
- Names with quotes, JSON words, paths, emoji, Greek capitals and 100,000 letters.
- A folder reached through a link, a board linked out of its folder (refused with 1), `nohup`, and a waiter that couldn't write while its length changed.
- 500 callers and 500 interpreters at once settled in 32 seconds, and posts and lengths sent a second apart behind them kept their order. 150 sessions with 300 followers were all corrected and relieved at once in 5 seconds.

I didn't try a real reboot, a really full disk, several users, or an earlier version's processes.
