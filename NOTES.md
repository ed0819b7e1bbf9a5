# Notes

## Rules that must always hold
1. A part is never placed in, or moved to, a socket that's masked or failed or that already holds a part, or anywhere in a channel that holds a shorted socket. No socket is both occupied and failed or masked.
2. Asking to place n parts places exactly n if at least n sockets are usable, so a lot of 0 always fits. Otherwise it places none, and reports how many are free.
3. A short, even in a masked or failed socket, takes down its whole channel and no other, until each of that channel's shorts has been cleared. Clearing a short clears that one alone, and restores only the sockets that nothing else disables. A channel's cause is always the earliest reported of the shorts that are left.
4. Every part that's placed is in exactly one of `occupied` and `to_pull` until it's unloaded. It moves to `to_pull` when its own socket fails, and that failure can't be cleared until it's unloaded.
5. A move never adds a part or loses one, and leaves every other part where it was. A refused move changes nothing.
6. A mask, a failure or a short stays on the record until it's lifted.
7. A socket is suspect exactly when it's occupied by a part that was in a channel when a short was reported there, wherever that part has been moved since.
8. The log gives every channel's true counts and its cause, in order, each under its own label.

For records:

9. Saving any board and loading its record gives an equal board. Equal boards have the same record.
10. Whatever the text, loading either refuses it, or gives a board that keeps all of a board's rules and saves as that same text, apart from carriage returns before line feeds. It never repairs a record.
11. A saved record that's cut short, or has any one character replaced by another, is refused.

For README.md's example of a restart:

12. Runs on one machine that share a record, by its folder or by symbolic links, act as if they had taken turns, so no socket is given out twice.
13. A crash leaves the old record or the new one.
14. Once a run has ended, nothing that the next run must open is more private than the record.
15. A record that's refused or can't be reached is never replaced by a new board. A board is new only when nothing at all has the record's name, not even a link.

## Other rules
- Repeating a mask or a failure changes nothing more, and nor does lifting one that isn't there.
- A short that's cleared and then reported again comes after its channel's other shorts.
- Two boards are equal only if each channel's shorts are in the same order. The order between channels doesn't count.
- A shorted socket isn't also failed, so clearing its short restores it too.
- A socket may be in several of a channel's counts, as when it's both masked and failed, so they needn't add up to eight.
- Only one carriage return is ignored before each line feed. Any other, or a byte order mark, makes its line unreadable.
- The restart example ignores any board.lock, so it doesn't take turns with an older version that locks that file.
