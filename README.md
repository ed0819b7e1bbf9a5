# burnin
Tracks which of a burn-in board's 128 sockets hold parts, have failed or are masked, plans where to place a lot of parts, and reports counts for the board's log. Sockets are numbered 0 to 127, in sixteen driver channels of eight, so channel 0 drives sockets 0 to 7. One shorted socket takes its whole channel down.

Add the package with `stet add PATH_TO_THIS_FOLDER lab/burnin`, and then:

```stet
import lab/burnin { Board, Socket }

fn main() {
  var board = Board.new()
  board.mask(2)

  // Check a number that comes from outside, such as one from the tester.
  reported = 10
  shorted = Socket.of(reported) else {
    Console.print("there's no socket {reported}, so its short wasn't recorded")
    return
  }

  suspect = board.report_short(shorted)
  if not suspect.is_empty() { Console.print("don't trust the parts in {suspect}") }

  lot = board.place(9) catch e {
    Console.print("only {e.free} sockets are free")
    return
  }

  Console.print("{lot}")  // [0, 1, 3, 4, 5, 6, 7, 16, 17]
  for counts in board.report() { Console.print("{counts}") }
}
```

demo/main.stet follows a board through a whole run. A `Board` is a plain value in memory, so keep one for each board in the lab. It can't be saved, so to survive a restart, keep a record of your calls and make them again.

| Call | What it does |
|-|-|
| `mask(socket)`, `unmask(socket)` | Takes a socket out of use for maintenance, or puts it back. Masking fails with `SocketOccupied` if the socket is occupied. One that's in `to_pull` can be masked. |
| `place(count)` | Fills the usable sockets with the lowest numbers, and returns them. If there are too few, it places nothing and fails with `NotEnoughSockets { wanted, free }`. |
| `plan(count)` | Gives the answer that `place` would, and changes nothing. |
| `unload(sockets)` | Takes the parts out of a set of sockets, and returns those that held one, whether they were in `occupied` or in `to_pull`. |
| `report_failure(socket)` | Marks a socket as failed. Returns true if it was occupied, and then it moves from `occupied` to `to_pull`. |
| `clear_failure(socket)` | Records that a failed socket has been repaired. While the socket is in `to_pull`, it changes nothing and fails with `PartNotPulled { socket }`. |
| `report_short(socket)` | Takes the socket's channel down, and returns the channel's occupied sockets. They join `suspect`, and stay occupied until they're unloaded. |
| `clear_short(socket)` | Clears that socket's short alone. Its channel stays down until its last short is cleared, and sockets that are masked, failed or occupied stay that way. |
| `cause(channel)` | Returns the earliest reported of the channel's shorts that are still on the record, or none if the channel is up. `shorted.in_channel(channel)` has them all. |
| `counts(channel)`, `report()` | Returns one channel's counts, or all sixteen. Each prints as a line for the log. |
| `suspect` | The `SocketSet` of occupied sockets whose parts sat through a short, so check it before you unload. A socket leaves it when it's unloaded or fails, and not when the short is cleared. |
| `to_pull` | The `SocketSet` of failed sockets that still hold a part. Only `unload` takes a socket out of it. |
| `occupied`, `failed`, `masked`, `shorted`, `down()`, `usable()` | Each is a `SocketSet`. `down()` is every socket of the channels that have a short, and `usable()` is those that could take a part now. |

To empty a whole board, call `board.unload(board.occupied.union(board.to_pull))`. Unloading just `board.occupied` leaves the parts in failed sockets.

A log line only shows its suspect parts and its parts to pull if it has any:

    channel 0: 7 occupied, 1 failed, 0 masked, 1 shorted, 0 usable, 7 suspect, 1 to pull (down since socket 2 shorted)
    channel 1: 0 occupied, 0 failed, 0 masked, 0 shorted, 8 usable

`Socket` and `Channel` are different types, so one can't be passed for the other, and `socket.channel()` gives a socket's channel. A literal works for either, so `cause(9)` asks about channel 9, and not socket 9's channel. For a number from outside, `Socket.of(n)`, `Channel.of(n)` and, for a count, `Size.of(n)` return none if it's out of range.

Make a `SocketSet` with `SocketSet.of([3, 4])`, `only(socket)` or `of_channel(channel)`. It has `has`, `size`, `is_empty`, `list`, `in_channel`, `union`, `intersection`, `difference` and `complement`.

## What's proved
These hold for every board and every call:
- A part is never placed in a socket that's masked or failed or that already holds a part, or anywhere in a channel that holds a shorted socket.
- No socket is both occupied and failed or masked.
- Asking for n parts when at least n sockets are usable places exactly n, in the lowest of them. Asking for more changes nothing, and reports how many are free.
- A short takes down its own channel and no other. The channel's cause is the earliest reported of the shorts that it still has, and repeating a short changes nothing.
- Clearing a short takes just that one off the record, and changes nothing if the socket has none. The channel stays down until its last short is cleared, which restores exactly those of its sockets that aren't masked, failed or occupied. The other channels are left alone.
- A socket is suspect exactly when it's occupied by a part that was there when a short was reported in its channel.
- Every part that's placed is in exactly one of `occupied` and `to_pull` until it's unloaded, and it only moves to `to_pull` when its own socket fails.
- Masking is refused exactly when the socket is occupied, and clearing a failure exactly when it has a part to pull. Each refusal names that socket, and changes nothing.
- The report has all sixteen channels, in order. Each has its cause, and the number of its eight sockets that are occupied, failed, masked, shorted, usable, suspect and to pull. Its log line shows each number beside its own label, and leaves out each of the last two if it's 0.
- The report's occupied and to-pull counts add up to the parts on the board, and its usable counts to the largest lot that fits. A channel with a short always shows a cause, and no usable sockets.
- A set's `list()` has each of its sockets once, in rising order.
- Every call ends, and nothing in the package can panic. Each of the board's calls takes any board, and any argument of the right type.

A method that's added to `Board` later has to prove some of these too. Unless burnin.stet lists it as an exception, it can't add a part, or take a part, a mask, a failure or a short off the record. Even an exception can't put a part in a masked or failed socket or in a channel that's down, clear two shorts at once, reorder a channel's shorts, or lift a suspect mark from a socket that's still occupied.

Every function that makes or changes a board, even one that returns a new one, has to leave it so that no occupied socket is masked or failed, every socket in `to_pull` is failed, and every occupied socket of a channel that's down is suspect.

### Where the proofs stop
- They're about the record. They can't tell whether every short was reported, whether each was repaired before it was cleared, or whether a failed socket's part was really pulled.
- They take `has` as the meaning of "in a set", and rely on the claims of Stet's standard library, which are proved separately.
- The rules on later methods don't bind a function in burnin.stet that isn't a method on `edit self`, or a caller that replaces a whole board with another. Such a function is only judged by the board that it leaves, so it could still drop a part or a short, or add a part to a channel that's down if it also marked that part as suspect.

## What's checked at run time
`Socket(n)`, `Channel(n)` and a count that's passed as an `Int` are checked in the caller's code, and panic there if they're out of range. Use `Socket.of(n)` and the like for a number from outside. The package itself has no checks left to run.

## What's only tested
- The wording of the three failures, and the demo's output, are tested by examples. A printed set is tested at every size.
- That two boards with the same shorts in the same order are equal, however they got there, is tested on generated runs.
- test/misuse.sh checks that the compiler refuses a socket in place of a channel or the reverse, a literal that's out of range, and a caller's write to a board's fields.
- test/new_function.sh adds functions that would fill a down channel to a copy of the package, and checks that the proofs refuse them.

Beside the proofs, tests/model.tests compares a board and its report with a plain model of the spec, over generated runs of changes. That catches a slip that the code and a claim share.
