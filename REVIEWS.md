# Reviews

## 2027-01-07, at dce65d6
I found no bug in the package, and one small one in README.md's example of a restart.

### What I tried
- 180,000 random calls from another project, against a model of my own that follows each part. They had about 15,000 moves, nearly half of them of suspect parts, with restarts in between, and lots of 0, of every usable socket, of one more and of 2^56. Every answer, log and record matched.
- 150,000 records, most of them edited, given a new check, cut short, joined to another or given carriage returns, against a reader of my own. Every board and refusal matched. Five bad texts of 100 MB were each refused in under a second.
- Both of README.md's examples, and the second with fourteen copies at once, an empty file, a folder in the file's place, and links.

### Bug: the restart example loses a lot if two copies reach one record through a link
This is in README.md and demo/restart.stet, which callers will copy.

- **Input:** Run the example once in a folder `a`. In a folder `b`, run `ln -s ../a/board.txt .`. Then start it in both folders at once.
- **Right answer:** One copy places 10 to 19 and the other 20 to 29, as they do when they're run in turn or in one folder, or else one stops with an error. The example says that a second copy waits, and rule 1 says that no part goes into a socket that holds one.
- **What it did:** In 20 tries of 20, both printed "put the parts in [10, 11, 12, 13, 14, 15, 16, 17, 18, 19]", with no warning. The record then had "occupied: 0-19", so ten parts were missing from it.

### For the owner to decide
These follow the tickets or the documents, but could hurt a user.

1. **After a move, unloading a lot by the sockets that `place` returned takes out the wrong part.** Place 3, move 1 to 100, and place 2, which fills [1, 3]. Unloading the first lot's [0, 1, 2] returns all three, as if all were well, but takes out a part of the second lot and leaves the one in 100. NOTES.md says that the board doesn't know lots. Should README.md's line on `move` tell callers to update their own?
2. **A suspect mark depends on when the short is reported.** Place 3, move 1 to 100, and report a short in 0. The part in 100 isn't suspect, even if the short came before the move and its report was late. No call can mark it.
3. **A suspect part that's unloaded and placed again counts as a good one.** So does one whose move is recorded in the old way, by `unload` and `place`. The open question in NOTES.md, on whether `move` keeps the mark, still stands. It does keep it, which seems the safe answer.
4. **An old record loads without warning.** Put back an earlier board.txt, and the example offers sockets that it has already filled. Any short since then is forgotten too. It also starts a new board, and says so, if board.txt is a link whose file is gone.
5. **Rarely, a lost character passes the check.** A record with "masked: 14, 27, 34, 43, 56, 64, 73, 81, 96, 101", "shorted: 127" and nothing else still loads if it loses the 7 of 127, which brings channel 15 back up. That's the chance of one in four billion that README.md gives.
