# Notes

## Open questions about the spec
- **What happens to the parts in a channel when it shorts?** The spec only keeps new parts out. Here they stay on the record as occupied until they're unloaded, since they're still in the board, and forgetting them would let a later lot be placed on top of them. Reporting the short returns their sockets, so that the lab can decide whether their burn-in counts. Once the short is cleared, nothing on the record tells them from good parts. The board could instead keep them marked until they're unloaded, or refuse to clear a channel that holds any.
- **What happens to a part whose socket fails?** No socket may be both occupied and failed, and a tester's report can't be refused. So the part leaves the record, and the call says that there was one to pull. Nothing says so again: unloading the whole board doesn't list it, and once the failure is cleared, a lot may go into its socket. The board could instead keep a set of parts that are still to be pulled.
- **Is a shorted socket also a failed one?** Here it isn't, so clearing the short restores it too. A socket that should stay out afterward has to be reported as failed, or masked.
- **How are sockets numbered and wired?** Here sockets are 0 to 127 and channels 0 to 15, and channel c drives sockets 8c to 8c + 7. A tester that counts from 1 would have a short in its socket 8 take down the wrong channel.
- **Should a board outlast its program?** A run takes days, but here a board is only in memory, and callers can't encode one. A new board has no masks or shorts, so a caller that restarts has to make its calls again. The package could instead offer a saved form.

## Rules that must always hold
1. A part is never placed in a socket that's masked, failed or already occupied, or anywhere in a channel that holds a shorted socket.
2. No socket is both occupied and failed or masked.
3. Asking to place n parts on a board with at least n usable sockets places exactly n.
4. Asking for more than are usable places none, and reports how many are free.
5. A short takes down its whole channel and no other, and the channel takes no new part until each of its shorts has been cleared. Its cause is always the earliest reported of the shorts that are left.
6. Clearing a socket's short clears that short alone, and restores only the sockets that nothing else disables.
7. A part stays on the record until it's unloaded or its own socket fails.
8. A mask, a failure or a short stays on the record until it's lifted.
9. The log gives every channel's true counts and its cause, in order, each under its own label.

## Other rules
- Repeating a mask, a failure or a short changes nothing more, and nor does lifting one that isn't there.
- A short that's cleared and then reported again comes after its channel's other shorts.
- Two boards are equal only if each channel's shorts are in the same order. The order between channels doesn't count.
- A lot of 0 parts always fits, even on a full board.
- A short in a masked or failed socket still takes its channel down.
- A socket may be in several of a channel's counts, as when it's both masked and failed, so they needn't add up to eight.
- The board doesn't know which lot a part belongs to. Unloading a set of sockets takes out whatever parts they hold now.
