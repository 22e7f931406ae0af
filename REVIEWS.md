# Reviews

## 2027-01-08, at 98adcd3

Three bugs, none of them in `length` itself. Each case starts with an empty folder, `desk`, and everyone has `-l asl`.

### Bugs, worst first

**1. A busy folder costs a caller her offer of relief, if her follower starts after the request.**
- Input: everyone has `--answer-within 3s`. Ann has `--ask`, and has confirmed session 1 with bob. Eve posts, and `relieve bob` opens offer 2. Start `flock desk sleep 5`, and then `follow ann`.
- Right: ann sees the offer while she can still answer it. NOTES.md's rule 7 says that nobody loses their offer because the folder was busy. She does see it in an idle folder, or if her follower started first. NOTES.md says that a follower takes a turn before it prints, but makes no exception to rule 7.
- Got: nothing for 5 seconds, and then the record, `offer`, `offer_closed` and `offer_missed`. `confirm ann 2` exits with 4, `status` says that ann didn't answer, and bob gets no relief until `resume ann`. That was three tries of three.
- A rush does it too. With `--answer-within 10s`, and 500 callers and 500 interpreters posting with `-l bsl` in place of the `flock`, `follow` was sent at 0.8 s and showed the offer at 12 s. With the default 30s, and 700 and 700, it showed it at 26 s.

**2. A caller whose place is lost with the folder or the board is reported as having canceled.**
- Input: caller ann waits. Run `mv desk desk.old; mkdir desk`. Removing and remaking the folder does it too. So does putting a copy in its place, or removing board.json, once someone else posts.
- Right: exit 1, with a word about the folder. README.md gives 1 to a waiter whose folder is gone, and 3 only to "a wait that `cancel` ended". A follower exits with 1 here.
- Got: exit 3, and `meet: the wait was canceled`. Nobody canceled, and a service that trusts the code won't post her again. The test "a waiter whose folder or board is removed doesn't wait forever" expects this 3.

**3. A waiter whose board is damaged goes on waiting, and says nothing.**
- Input: caller ann waits. Run `truncate -s 40 desk/board.json`.
- Right: exit 1. README.md says so of a waiter "whose board is damaged", and NOTES.md has "A board that can't be read still ends a wait with 1".
- Got: her process was still running 65 seconds later, with no output. Bob's post and `cancel ann` both exited with 1, so she could be neither served nor canceled. A removed folder was noticed within 12 seconds.

### For the owner to decide

README.md or NOTES.md allows each of these. I saw each one, and it could hurt someone.

- **A session with one interpreter can't be billed for more than an hour.** `length ann 61` exits with 4, even with a second interpreter free. NOTES.md already asks about this.
- **Any party's `cancel` loses a corrected length.** Ann booked 70 minutes with bob and dan. After `length ann 480` and `cancel bob`, `record ann` exits with 4, and dan's follower has only printed 70. The service can run `record` before its own `end`, but can't foresee a cancel.
- **A slip in a length can cost a caller her interpreter.** Ann, with `--ask`, has an offer with bob, and cy is behind her. `length ann 450` exits with 0 and gives bob to cy. After `length ann 45` she's first in the queue, with nobody.
- **A yes or a no outlasts the length that it was for.** Dan, with `--ask`, confirmed 70 minutes, and was neither asked nor told when the session became 480. Bob declined ann at 60 minutes, and wasn't offered her at 15, though he was the only one free.
- **A busy folder can change a command's answer,** since processes confirm behind commands that are already waiting. Ann waits, bob posts, and a command follows 2 seconds later. `relieve bob` exits with 0 in an idle folder, and 4 behind a held lock. `length ann 90` exits with 4 and leaves them their session when idle, but behind the lock it exits with 0 and leaves both waiting.
- **A slow waiter reports a session that's been canceled.** Ann's process was frozen while bob confirmed and then canceled. When continued, it printed the record and exited with 0.
- Settled before, and still so: four interpreters who came together went to four short calls behind a long one. And a near miss excludes nobody, as with `soren` for Søren, `lukasz` for Łukasz, `duc` for Đức, `mary-ann` for Mary Ann, or an Arabic name without its vowel marks.

### Tried, with nothing wrong

- 60 random runs of 170 steps with real processes, mixing posts, answers, relief, followers and lengths with kills, freezes and a held lock. Records agreed, each printed offer closed or became its session, no interpreter with `--ask` started at a length that they hadn't seen, and nobody was left asleep.
- Lengths of 60, 61 and up to 2^63, and odd spellings, which `length` and `--minutes` treat alike. Times to answer from a second to thousands of years.
- Names with quotes, JSON words, paths, emoji, Greek capitals and 100,000 letters.
- A folder reached through a link, a board linked out of its folder (refused with 1), `nohup`, and a waiter that couldn't write while its length changed.
- 500 callers and 500 interpreters at once settled in 32 seconds, and posts and lengths sent a second apart behind them kept their order. 150 sessions with 300 followers were all corrected and relieved at once in 5 seconds.

I didn't try a real reboot, a really full disk, several users, or an earlier version's processes.

## 2027-01-08, second review, at 2f222c1

This looked where the first didn't, and found five more bugs. The code hasn't changed, so the three above are still open. Each case starts with an empty folder, `desk`, and everyone has `-l asl`. The disk faults in 1 and 3 were injected with strace.

### Bugs, worst first

**1. One slow save gives a caller's interpreter to a later caller.**
- Input: everyone has `--answer-within 3s`, and nobody has `--ask`. Interpreter bob waits. Caller ann posts under `strace -f -e inject=fsync:delay_enter=5000000:when=2`, so one sync takes 5 seconds. Caller cy posts 1.3 seconds after her.
- Right: ann gets bob, by NOTES.md's rules 4 and 7. She came first, and confirms by herself. README.md says that a process that's held up with the lock stops the matching, not that it loses its offer.
- Got: offer 1 lapses, session 2 is cy with bob, and ann goes on waiting, with no word. That was three tries of three. A 33-second sync does it with the default 30s.
- If ann waits, and the slow post is bob's, with `--ask`, he prints `offer`, `offer_closed` and `offer_missed` together. His `confirm` exits with 4, and he's passed over until resumed.
- If every sync takes 1.5 s and everyone has `--answer-within 1s`, ann (90 minutes), bob and dan still have no session after 2 minutes and ten offers. With 3s, their first offer succeeds.

**2. In a busy folder, the leaver is told to go long before the newcomer is told to come.**
- Input: ann has `--ask`, and has confirmed session 1 with bob, who has a follower. Eve posts, and `relieve bob` opens offer 2. Then 500 callers and 500 interpreters post with `-l bsl`, and a third of the way through them comes `confirm ann 2`.
- Right: eve prints her record at about the time that bob is released. Rule 9 says that relief never leaves a caller short, and README.md that every party prints the record "even when it can't get a turn".
- Got: bob's follower printed `relieved` at 3.5 s, and eve printed her record at 18 s, in two tries of two. She has no `--ask`, so that was the first she heard of ann, who had nobody for 14 seconds.
- Without a rush: stop eve with SIGSTOP a second after `relieve bob`, run `confirm ann 2`, hold the folder's lock for 15 seconds, and continue her at once. She prints no record until the lock is free.
- First matches have it too. In a rush of 500 and 500, a session's two parties printed their records a median of 7 seconds apart, and up to 16.

**3. A post that fails can use up a kept place.**
- Input: session 1 is ann with bob, and caller cy waits. After `cancel bob`, ann posts again under `strace -f -e inject=fsync:error=EIO:when=2`, and exits with 1. She posts once more, with no fault, and then interpreter dan posts. ENOSPC does it too.
- Right: ann gets dan, as she does if the first sync or the rename fails. SPEC.md says that someone whose partner cancels keeps their place, and rule 8 that a failed write costs nobody theirs. If the post counts as in the queue, README.md has its process sit the failure out.
- Got: after the failure, `status` has neither her post nor her kept place. Session 2 is cy with dan.

**4. A turn deletes files that the program didn't make.**
- Input: put text in `desk/line/2027-01-08.log`, `desk/line/555-0100.txt`, `desk/line/1` and `desk/waiters/d41d8cd98f00b204e9800998ecf8427e/cv.txt`. Run `record zed`, which is refused with 4.
- Right: they stay, as `line/notes.txt` does. README.md doesn't say that the folder has to be empty, and the program's own test says of line/ that "anything else is left alone".
- Got: all four are gone, with no warning. It takes a folder that already has a `line` or a `waiters` in it, so it should be rare.

**5. `status` says that a caller didn't answer, when she answered in time.**
- Input: ann has `--ask`, and has confirmed session 1 with bob. She and eve have `--answer-within 3s`. Half a second after `relieve bob`, hold the folder's lock and send `confirm ann 2`. Run `status` 2 seconds later, and then let the lock go.
- Right: offer 2 is still open, since README.md says that an answer that was sent in time counts.
- Got: under its warning about the lock, `status` has eve free, and "ann didn't answer offer 2, and gets no other until resumed". Then the `confirm` exits with 0, and offer 2 becomes the session.

### For the owner to decide

I saw each of these. None is ruled out, and each could hurt someone.

- **One party decides how long the others are held.** Ann has `--answer-within 2s`, and bob, who is silent, has `--ask --answer-within 8h`. After 35 seconds she was still in his offer, with eve free. She has no `--ask`, so she had been told nothing.
- **A partner's cancel forgets a decline.** Ann declined eve, and got bob. After `cancel bob` she posted again, and was offered eve.
- **Exit 1 doesn't mean that nothing changed.** If their second or third sync fails, `cancel`, `end` and `length` exit with 1 and still take effect. README.md only says that a command that can't be saved exits with 1.
- **An upgrade ends the earlier version's followers too.** README.md says to stop only its waiters. Bob's follower, built at b82f596, exited with 1 and "board.json is damaged" when he was relieved, because another session had been given a new length. He was never told to go.
- **A record that's printed again after a failed write isn't valid JSON.** Ann's output file reached its size limit partway through her record. When the limit was lifted she exited with 0, and her one line had the fragment in front of the record, as NOTES.md allows.

### Tried, with nothing wrong

- Boards that three earlier versions saved with real processes (8bb87cc, a8420a2 and b82f596), then a length, a handover and a kept place on each.
- Another program's board.json, and boards with one letter of a key changed. Each is refused with 1, and the foreign one isn't overwritten.
- An option whose value is missing or empty, as in `-x --ask`. Exclusions with direction marks, a carriage return or bad UTF-8 are refused too. The largest `--answer-within` works through a handover.
- One folder inside another, paths with `..`, `/./` or bad UTF-8, and a line/ that's linked out of the folder (refused with 1).
- Output that's closed or on /dev/full, and killing every process during an offer of relief, with a ticket in line.
- 400 callers and 400 interpreters with 1s to answer: no offer lapsed, and none of 683 reports from `status` lost anyone. 200 long calls and 400 interpreters, all with `--ask` and 3s: every prompt `confirm` counted.
- 50 callers who each exclude all of 200 waiting interpreters. One change took 26 ms, or 94 ms if the names have accents.

I didn't try a real reboot, a really full or slow disk, setting the date, or several users.
