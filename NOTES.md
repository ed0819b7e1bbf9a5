# Notes

## Open question
**Do labs run the restart example on several machines that share one folder?** It assumes not. It locks the record's folder, since a lock file can shut out the next technician, but on NFS or SMB that may only keep out runs on the same machine. So rule 16 is for one machine, as README.md says.

## Rules that must always hold
1. A part is never placed in, or moved to, a socket that's masked or failed or that already holds a part, or anywhere in a channel that holds a shorted socket.
2. No socket is both occupied and failed or masked.
3. Asking to place n parts on a board with at least n usable sockets places exactly n.
4. Asking for more than are usable places none, and reports how many are free.
5. A short takes down its whole channel and no other, and the channel takes no new part until each of its shorts has been cleared. Its cause is always the earliest reported of the shorts that are left.
6. Clearing a socket's short clears that short alone, and restores only the sockets that nothing else disables.
7. Every part that's placed is in exactly one of `occupied` and `to_pull` until it's unloaded. It moves to `to_pull` when its own socket fails, and that failure can't be cleared until it's unloaded.
8. A mask, a failure or a short stays on the record until it's lifted.
9. The log gives every channel's true counts and its cause, in order, each under its own label.
10. A socket is suspect exactly when it's occupied by a part that was in a channel when a short was reported there, wherever that part has been moved since.
11. Saving any board and loading its record gives an equal board. Equal boards have the same record.
12. Whatever the text, loading either refuses it, or gives a board that keeps all of a board's rules and saves as that same text, apart from carriage returns before line feeds. It never repairs a record.
13. A saved record that's cut short, or has any one character replaced by another, is refused.
14. A move never adds a part or loses one, and leaves every other part where it was.
15. A refused move changes nothing.

For README.md's example of a restart:

16. Runs on one machine that share a record, by its folder or by symbolic links, act as if they had taken turns, so no socket is given out twice.
17. A crash leaves the old record or the new one.
18. Once a run has ended, nothing that the next run must open is more private than the record.
19. A record that's refused or can't be reached is never replaced by a new board. A board is new only when nothing at all has the record's name, not even a link.

## Other rules
- Repeating a mask, a failure or a short changes nothing more, and nor does lifting one that isn't there.
- A short that's cleared and then reported again comes after its channel's other shorts.
- Two boards are equal only if each channel's shorts are in the same order. The order between channels doesn't count.
- A lot of 0 parts always fits, even on a full board.
- A short in a masked or failed socket still takes its channel down.
- A shorted socket isn't also failed, so clearing its short restores it too.
- A socket may be in several of a channel's counts, as when it's both masked and failed, so they needn't add up to eight.
- A part can be moved out of a channel that's down, but not to another socket of that channel.
- Only one carriage return is ignored before each line feed. Any other, or a byte order mark, makes its line unreadable.
- A check that isn't eight lowercase hex digits makes line 8 unreadable, and isn't reported as damage.
- The restart example ignores a board.lock that an older version left, so it doesn't take turns with that version.
