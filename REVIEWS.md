# Reviews

## 2027-01-07, at dce65d6
I found no bug in the package, and one small one in README.md's example of a restart.

### What I tried
- 180,000 random calls from another project, against a model of my own that follows each part. They had about 15,000 moves, nearly half of them of suspect parts, with restarts in between, and lots of 0, of every usable socket, of one more and of 2^56. Every answer, log and record matched.
- 150,000 records, most of them edited, given a new check, cut short, joined to another or given carriage returns, against a reader of my own. Every board and refusal matched. Five bad texts of 100 MB were each refused in under a second.
- Both of README.md's examples, and the second with fourteen copies at once, an empty file, a folder in the file's place, and links.

### Bug: the restart example loses a lot if two copies reach one record through a link
This is in README.md and demo/restart.stet, which callers will copy.

- **Input:** Run the example once in a folder `a`. In a folder `b`, run `ln -s ../a/board.txt .`. Then start it in both folders at once.
- **Right answer:** One copy places 10 to 19 and the other 20 to 29, as they do when they're run in turn or in one folder, or else one stops with an error. The example says that a second copy waits, and rule 1 says that no part goes into a socket that holds one.
- **What it did:** In 20 tries of 20, both printed "put the parts in [10, 11, 12, 13, 14, 15, 16, 17, 18, 19]", with no warning. The record then had "occupied: 0-19", so ten parts were missing from it.

### For the owner to decide
These follow the tickets or the documents, but could hurt a user.

1. **After a move, unloading a lot by the sockets that `place` returned takes out the wrong part.** Place 3, move 1 to 100, and place 2, which fills [1, 3]. Unloading the first lot's [0, 1, 2] returns all three, as if all were well, but takes out a part of the second lot and leaves the one in 100. NOTES.md says that the board doesn't know lots. Should README.md's line on `move` tell callers to update their own?
2. **A suspect mark depends on when the short is reported.** Place 3, move 1 to 100, and report a short in 0. The part in 100 isn't suspect, even if the short came before the move and its report was late. No call can mark it.
3. **A suspect part that's unloaded and placed again counts as a good one.** So does one whose move is recorded in the old way, by `unload` and `place`. The open question in NOTES.md, on whether `move` keeps the mark, still stands. It does keep it, which seems the safe answer.
4. **An old record loads without warning.** Put back an earlier board.txt, and the example offers sockets that it has already filled. Any short since then is forgotten too. It also starts a new board, and says so, if board.txt is a link whose file is gone.
5. **Rarely, a lost character passes the check.** A record with "masked: 14, 27, 34, 43, 56, 64, 73, 81, 96, 101", "shorted: 127" and nothing else still loads if it loses the 7 of 127, which brings channel 15 back up. That's the chance of one in four billion that README.md gives.

## 2027-01-07, at d65ba3e
A second look at the same code, where the review above didn't go. I found no new bug. Its bug in the restart example is still open.

### What I tried
- Every case, where that review drew random ones. That was all 109,601 orders of a channel's shorts in channels 0, 7, 8 and 15, with each short cleared and repeated, and each board saved and loaded. It was also every pattern of shorts in each channel with lots of 0 to 129, and all 16,384 moves on each of two boards. Every answer was right, in a plain build, a release and a JavaScript build.
- 17 million damaged copies of two records, with and without carriage returns: every cut, every byte lost, added or replaced, and every pair of bytes replaced by digits, hex letters or separators. One record was chosen because its check is known to collide. Only that collision got through (6 below).
- The package as a caller gets it, through `stet add`, `stet release` and `stet publish`. A caller's proofs could use its rules on moves and restarts. A caller couldn't change a board through JSON, a method of its own, or an `edit` or a `take` of a field. Passing a board's own set to `unload` works.
- The restart example with a full board, a write that fails, a record in UTF-16 or with carriage returns, a loop of links, and a hard link. As a release, it also had six copies at once, and 200 runs that were set to be killed within 10 ms.

### For the owner to decide
These go on from the list above.

6. **Rarely, one changed character passes the check in a copy that has carriage returns.** Take the record in 5, but with "shorted: 12", and put a carriage return before each line feed. Replace the one after 12 with a 7. It loads as "shorted: 127", and the example then puts parts in 8 and 9, which share a driver with the short. Adding a 7 does the same, in either form. README.md names both gaps, and rule 13 is only about a record as it was saved.
7. **The restart example records a lot even if nobody is told where it goes.** Run it with its output sent to /dev/full. It reports the error and exits with 101, but ten more sockets are occupied, and running it again takes the next ten. So the record has ten parts that were never loaded. Saving first is the safe order, but should README.md say to look at the record before trying again?
8. **A hard link to board.txt splits the record, even when the runs take turns.** Run the example in `a`, run `ln a/board.txt b/`, and then run it in `b` and again in `a`. Both say to fill 10 to 19, with no warning. Any save that replaces the file does this, so a cure for the bug above may not cover it.
9. **The example may lock out a second technician.** It creates board.lock with mode 0600, even where board.txt is writable by the group. `stet doc io.lock` says that another user is then denied. I saw the modes, but couldn't try a second user.
10. **`stet publish` passes, but warns that importers can't assume the package's claims.** It doesn't find the proofs about loading for every importer, starting at record.stet:172. So each caller proves again what it relies on, which took mine 40 seconds. No answer is affected.
