# burnin
A reliability lab bakes chips for days to find the weak ones. The chips, or *parts*, sit in the sockets of a *burn-in board*, which powers them while they're in the oven. This Stet package keeps track of such a board for a lab's own programs. It plans where to place each batch, or *lot*, of parts so that none goes in a bad socket, reports counts for the board's log, and saves the board as text.

A board has 128 sockets, numbered 0 to 127. They're wired as sixteen *channels* of eight that each share a driver, so channel 0 drives sockets 0 to 7. A socket can be out of use in three ways:
- A technician *masks* it for maintenance.
- The tester reports that it has *failed*.
- The tester reports a *short* in it. That takes its whole channel *down*, since the driver can't be trusted, and the parts in that channel become *suspect*.

The rules on parts, shorts, the log and records are [proved](#whats-proved) for every board. The wording of failures, the exact form of a record and the examples on this page are [only tested](#whats-only-tested).

## Getting started
In an empty folder, make a project, remove its sample code, and add this package. Write the path of the folder that holds this README in place of `PATH_TO_BURNIN`. Adding it may take a minute, since Stet checks its proofs.

```sh
stet new oven tool
cd oven
rm src/rules.stet src/main.tests test/run.sh
stet add PATH_TO_BURNIN lab/burnin
```

Replace src/main.stet with this program, which places a lot, records a short, prints the start of the log and unloads the board:

```stet
import lab/burnin { Board, Socket }

fn main() {
  var board = Board.new()
  board.mask(2)

  lot = board.place(9) catch e {
    Console.print("only {e.free} sockets are free")
    return
  }

  Console.print("put the parts in {lot}")

  // Check a number that comes from outside, such as one from the tester.
  reported = 10
  shorted = Socket.of(reported) else {
    Console.print("there's no socket {reported}, so its short wasn't recorded")
    return
  }

  _ = board.report_short(shorted)
  for counts in board.report()[..3] { Console.print("{counts}") }

  // Unloading forgets which parts are suspect, so look at those first.
  if not board.suspect.is_empty() { Console.print("don't trust the parts in {board.suspect}") }
  emptied = board.unload(board.occupied.union(board.to_pull))
  Console.print("take the parts out of {emptied}")
}
```

Then `stet run` prints:

```text
put the parts in [0, 1, 3, 4, 5, 6, 7, 8, 9]
channel 0: 7 occupied, 0 failed, 1 masked, 0 shorted, 0 usable
channel 1: 2 occupied, 0 failed, 0 masked, 1 shorted, 0 usable, 2 suspect (down since socket 10 shorted)
channel 2: 0 occupied, 0 failed, 0 masked, 0 shorted, 8 usable
don't trust the parts in [8, 9]
take the parts out of [0, 1, 3, 4, 5, 6, 7, 8, 9]
```

Each later example on this page also runs as that project's src/main.stet. demo/main.stet follows a board through a longer run.

## The calls
A `Board` is a plain value in memory, so keep one for each board in the lab. To keep it across a restart, [save it as a record](#saving-a-board).

| Call | What it does |
|-|-|
| `mask(socket)`, `unmask(socket)` | Takes a socket out of use for maintenance, or puts it back. Masking fails with `SocketOccupied` if the socket is occupied. One that's in `to_pull` can be masked. |
| `place(count)` | Fills the usable sockets with the lowest numbers, and returns them. If there are too few, it places nothing and fails with `NotEnoughSockets { wanted, free }`. |
| `plan(count)` | Gives the answer that `place` would, and changes nothing. |
| `move(from, to)` | Moves one part to another socket, in any channel. A suspect part stays suspect. It fails with `SocketNotOccupied { socket }` if `from` isn't in `occupied`, or else with `SocketNotUsable { socket }` if `to` isn't in `usable()`, and then changes nothing. So it never swaps parts, or moves one to the socket that it's in. **The set that `place` returned doesn't follow the part,** so [update it](#keeping-track-of-a-lot). |
| `unload(sockets)` | Takes the parts out of a set of sockets, and returns those that held one, whether they were in `occupied` or in `to_pull`. **It takes whatever parts are there now, even another lot's,** since a lot's sockets are only where its parts were first put. So [keep each lot's set true](#keeping-track-of-a-lot). |
| `report_failure(socket)` | Marks a socket as failed. Returns true if it was occupied, and then it moves from `occupied` to `to_pull`. |
| `clear_failure(socket)` | Records that a failed socket has been repaired. While the socket is in `to_pull`, it changes nothing and fails with `PartNotPulled { socket }`. |
| `report_short(socket)` | Takes the socket's channel down, and returns the channel's occupied sockets. They join `suspect`, and stay occupied until they're unloaded. |
| `clear_short(socket)` | Clears that socket's short alone. Its channel stays down until its last short is cleared, and sockets that are masked, failed or occupied stay that way. |
| `cause(channel)` | Returns the earliest reported of the channel's shorts that are still on the record, or none if the channel is up. `shorted.in_channel(channel)` has them all. |
| `counts(channel)`, `report()` | Returns one channel's counts, or all sixteen. Each prints as a line for the log. |
| `save()`, `Board.load(text)` | Returns the board's record as text, or gives the board that a record describes. |
| `suspect` | The `SocketSet` of occupied sockets whose parts sat through a short, so check it before you unload. A socket leaves it when it's unloaded or fails, and not when the short is cleared. If a part is moved, its mark goes with it. |
| `to_pull` | The `SocketSet` of failed sockets that still hold a part. Only `unload` takes a socket out of it. |
| `occupied`, `failed`, `masked`, `shorted`, `down()`, `usable()` | Each is a `SocketSet`. `down()` is every socket of the channels that have a short, and `usable()` is those that could take a part now. |

To empty a whole board, call `board.unload(board.occupied.union(board.to_pull))`. Unloading just `board.occupied` leaves the parts in failed sockets.

A log line only shows its suspect parts and its parts to pull if it has any:

    channel 0: 7 occupied, 1 failed, 0 masked, 1 shorted, 0 usable, 7 suspect, 1 to pull (down since socket 2 shorted)
    channel 1: 0 occupied, 0 failed, 0 masked, 0 shorted, 8 usable

`Socket` and `Channel` are different types, so one can't be passed for the other, and `socket.channel()` gives a socket's channel. A literal works for either, so `cause(9)` asks about channel 9, and not socket 9's channel. For a number from outside, `Socket.of(n)`, `Channel.of(n)` and, for a count, `Size.of(n)` return none if it's out of range.

Make a `SocketSet` with `SocketSet.of([3, 4])`, `only(socket)` or `of_channel(channel)`. It has `has`, `size`, `is_empty`, `list`, `in_channel`, `including`, `excluding`, `union`, `intersection`, `difference` and `complement`.

## Keeping track of a lot
The board doesn't know lots. **The sockets that `place` returns are only where a lot's parts were first put.** Once a part is moved, or pulled from a failed socket, a later lot can fill the socket that it left. Unloading the old set would then take out that lot's part, and leave a moved one behind, with no sign that anything is wrong.

So keep a set for each lot, and make every move and every unload through functions like these:

```stet
import lab/burnin { Board, Socket, SocketSet }

// Moves a part, and its lot's set follows it.
fn move_part(edit board: Board, edit lots: [SocketSet], from: Socket, to: Socket) {
  board.move(from, to)  // This comes first, so that a refused move changes no set.
  for edit lot in lots {
    if lot.has(from) { lot = lot.excluding(from).including(to) }
  }
}

// Unloads these sockets, which then belong to no lot.
fn take_out(edit board: Board, edit lots: [SocketSet], sockets: SocketSet) -> SocketSet {
  for edit lot in lots { lot = lot.difference(sockets) }
  board.unload(sockets)
}

fn main() {
  var board = Board.new(), lots = List<SocketSet>()
  lots.push(board.place(3))  // [0, 1, 2]
  move_part(edit board, edit lots, 1, 100)
  lots.push(board.place(2))  // [1, 3]

  // Pull the part from a socket that has failed, and then unload the rest of the first lot.
  if board.report_failure(2) { _ = take_out(edit board, edit lots, SocketSet.only(2)) }
  unloaded = take_out(edit board, edit lots, lots[0])
  Console.print("{unloaded}")  // [0, 100]
}
```

This prints the sockets from which the rest of the first lot is unloaded:

```text
[0, 100]
```

A part in a failed socket stays in its lot's set until it's pulled. A board's record has no lots, so store their sets yourself if you need them after a restart.

## Saving a board
`board.save()` always succeeds, and returns a record that a technician can read. The package touches no files, so it's for you to store it. Each run of this program places ten more parts on the same board:

```stet
import lab/burnin { Board }
import file_details
import io

const board_file: Path = "board.txt"

// A board is new only if nothing has the record's name. A link that leads nowhere stops the
// program, as does a record that can't be read or is refused.
fn open_board() -> Board {
  if io.exists(board_file) { return Board.load(io.read(board_file)) }

  Console.print("there's no record yet, so this is a new board")
  Board.new()
}

fn main() {
  // A second run waits here, or it could save over this one's changes. The lock is on the folder
  // that really holds the record, so every link leads to the same lock, and it leaves no file.
  folder = file_details.resolve_link(board_file).parent() else "."
  _lock = io.lock("{folder}/")
  var board = open_board()
  lot = board.place(10)

  // Save each change before anyone acts on it. `io.save` replaces the file in one step, so a crash
  // leaves the old record or the new one.
  io.save(board_file, board.save())
  Console.print("put the parts in {lot}")
}
```

This program writes files, so it doesn't build until the project allows that. In package.stet, replace the line `may read args` in the `limits` block with this one, at the same indent:

```limits
  may edit ., ..
```

**That lets the program read and write everything inside the folder above the one that it's run in.** So give each board's folder the same parent, and keep nothing else there, not even the program. The compiler suggests just `may edit .`, which is enough for a record in the working folder, but then every run through a link to another folder is denied. If your links lead further than `..`, write in its place the full path of one folder that's above both the links and the record.

From the project's folder, these commands build the program, run it in one folder, and then run it in another that links to the same record:

```sh
stet build -o ../place_ten
mkdir -p ../boards/a ../boards/b
cd ../boards/a
../../place_ten
cd ../b
ln -s ../a/board.txt board.txt
../../place_ten
```

After the build's own lines, they print:

```text
there's no record yet, so this is a new board
put the parts in [0, 1, 2, 3, 4, 5, 6, 7, 8, 9]
put the parts in [10, 11, 12, 13, 14, 15, 16, 17, 18, 19]
```

**A run that can't print has still recorded its lot,** since it saves first. So look at the record before you try again, or it will have ten parts that were never loaded.

**Share a record by its folder or a symbolic link,** and runs that start at once take turns. A hard link counts as a copy, and a copy is a separate record, so the two would give out the same sockets. Make the record before you link to it, since a link that leads nowhere stops the program. Keep all its runs on one machine, since a lock on an NFS or SMB folder may not keep out another machine's.

## The record
A record has exactly eight lines, each ending in a line feed:

    burn-in board 1
    occupied: 0-3, 5-9
    failed: 4
    masked: 4, 127
    shorted: 13, 9, 14, 40
    suspect: 8-9
    to pull: 4
    check: 415bfbef

- The 1 is the form's version.
- A list has its sockets in rising order, separated by ", ", with no leading zeros. Each whole run of two or more consecutive sockets is written as first-last. An empty list is "none".
- The shorted line has no runs. It goes by rising channel, and within a channel in the order that the shorts were reported.
- The check is the CRC-32, as in gzip, of the first seven lines with their line feeds, in eight lowercase hex digits. **It catches accidents, and not forgery,** since anyone who edits a record can work out its new check. Nor can it tell an old record, or another board's, from the right one.

`Board.load(text)` takes any text, or a file's bytes. It never repairs a record, and fails with the first of these that applies:

| Failure | When | Its words |
|-|-|-|
| `UnreadableLine { line }` | This is the first line that's missing, lacks its line feed or isn't in exactly the form above. Anything after the eighth line is line 9. | line 5 of the record can't be read |
| `DamagedRecord {}` | The check doesn't match. | the record is damaged |
| `ImpossibleBoard { socket, fault }` | The board can't exist. This is its lowest socket at fault, with the first `Fault` below that's true of it. | socket 4 is both occupied and failed |

| `Fault` | The socket |
|-|-|
| `:occupied_and_failed` | is both occupied and failed |
| `:occupied_and_masked` | is both occupied and masked |
| `:down_not_suspect` | sat through a short but isn't suspect, since it's occupied in a channel that's down |
| `:suspect_not_occupied` | is suspect but isn't occupied |
| `:to_pull_not_failed` | has a part to pull but isn't failed |

A carriage return just before a line feed is ignored, by the check too. There's one rare exception. If a text has just one carriage return, and another byte in its place would also make an intact record, it may have overwritten that byte, so the text is refused as damaged.

## What's proved
These hold for every board and every call. Every call also ends, nothing in the package can panic, and each of the board's calls takes any argument of the right type.

These are the rules on parts:
- A part is never placed in, or moved to, a socket that's masked or failed or that already holds a part, or anywhere in a channel that holds a shorted socket.
- No socket is both occupied and failed or masked.
- Asking for n parts when at least n sockets are usable places exactly n, in the lowest of them. Asking for more changes nothing, and reports how many are free.
- Every part that's placed is in exactly one of `occupied` and `to_pull` until it's unloaded, and it only goes to `to_pull` when its own socket fails.
- A move is made exactly when its first socket is occupied and its second is usable. It empties the first and fills the second, carries over any suspect mark, and changes nothing else. So it never adds a part or loses one.
- A refused move changes nothing. It names the first socket if that isn't occupied, and otherwise the second.
- Masking is refused exactly when the socket is occupied, and clearing a failure exactly when it has a part to pull. Each refusal names that socket, and changes nothing.

These are the rules on shorts:
- A short takes down its own channel and no other. The channel's cause is the earliest reported of the shorts that it still has, and repeating a short changes nothing.
- Clearing a short removes just that one, and changes nothing if the socket has none. The channel stays down until its last short is cleared, which restores exactly those of its sockets that aren't masked, failed or occupied. The other channels are left alone.
- Reporting a short makes every occupied socket of its channel suspect, and no other part ever becomes so. A part stays suspect, wherever it's moved, until it's unloaded or its socket fails.

These are the rules on the log:
- The report has all sixteen channels, in order. Each has its cause, and how many of its sockets are occupied, failed, masked, shorted, usable, suspect and to pull. Its log line shows each number beside its own label, and leaves out each of the last two if it's 0.
- The report's occupied and to-pull counts add up to the parts on the board, and its usable counts to the largest lot that fits. A channel with a short always shows a cause, and no usable sockets.
- A set's `list()` has each of its sockets once, in rising order.

These are the rules on saving and loading:
- Saving any board and loading its record gives an equal board. So does loading a copy that has a carriage return before two or more of its line feeds. Equal boards have the same record.
- Whatever the text, loading either refuses it, or gives a board that saves as that same text, apart from carriage returns before line feeds. That board never has any of the five faults in the table above.
- If a saved record is cut short, or has one character replaced by another, and is otherwise untouched, it's refused.

### Where the proofs stop
- The board only knows what it's told, in the order that it's told. The proofs can't tell whether every short was reported and really repaired, or whether a part was really pulled. A part that's moved out of a channel before its short is reported isn't suspect, and nor is one that's unloaded and placed again.
- Other damage to a record could get past the check, about once in four billion times. That includes a character that's lost or added, two that are changed, or one that's changed in a copy that has carriage returns.
- Storing the record isn't proved, so the example of a restart is only tested.
- The proofs trust a set's `has` to say which sockets are in it, and rely on Stet's standard library, which is proved separately.

### If you add to the package
AGENTS.md says what's in each file. **List a new call by hand in calls_never_panic.stet.** Nothing notices one that's missing, and until it's there, it isn't proved to take every board and every argument.

No new function can make a board that has any of the five faults.

A new method of `Board` that takes `edit self` has to prove more:
- It can't put a part in a masked or failed socket or in a channel that's down, clear two shorts at once, reorder a channel's shorts, or lift a suspect mark from a socket that's still occupied.
- It can't add a part, or remove a part, a mask, a failure or a short, unless burnin.stet lists it as an exception.

Those two rules don't bind other code, such as a method that returns a new board, or a caller that replaces a whole board with another. Such code could drop a part, a mask or a short. In burnin.stet or one of its parts, it could also add a part to a channel that's down, if it marked that part as suspect.

## What's checked at run time
`Socket(n)`, `Channel(n)` and a count that's passed as an `Int` are checked in the caller's code, and panic there if they're out of range. Use `Socket.of(n)` and the like for a number from outside. The package's own checks are all proved never to fail.

Loading writes each list out again, and refuses the line unless the two match. That check on every call is what rules out a second spelling of a list.

## What's only tested
- The wording of the failures, and the output of demo/main.stet, are tested by examples. A printed set is tested at every size.
- That a record has the form above, with each list under its own label, is tested by examples and against the model. So is which failure a refused text gets, and the line, socket and fault that it names.
- That a record with just one carriage return loads is tested by examples.
- test/readme.sh follows this page from an empty folder, and checks that each example prints what's shown. It then runs the example of a restart on real files, with records that are refused, with output that can't be written, and with many runs at once from folders that reach one record by different links.
- demo/restart.tests runs the example of a restart with a kill, a power cut or a failing disk at each step, with two copies at once, and with records that can't be reached. It also checks that no run, however it ends, leaves a file that would shut out another user of the record, though it only imitates that user.
- demo/lots.tests checks the example of keeping track of a lot against a model that follows each part, over generated runs.
- That two boards with the same shorts in the same order are equal, however they got there, is tested on generated runs.
- test/misuse.sh checks that the compiler refuses a socket in place of a channel or the reverse, a literal that's out of range, and a caller's write to a board's fields.
- test/new_function.sh adds functions that would fill a down channel to a copy of the package, and checks that the proofs refuse them.

Beside the proofs, test/model.tests compares a board, its report and its record with a plain model of the spec, over generated runs of changes. That catches a slip that the code and a claim share.
