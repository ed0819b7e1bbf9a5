// This has to match the example under "Keeping track of a lot" in README.md, apart from this
// comment and the import's name. test/readme.sh checks that, so change the two together.

import burnin { Board, Socket, SocketSet }

// Moves a part, and its lot's set follows it.
fn move_part(edit board: Board, edit lots: [SocketSet], from: Socket, to: Socket) {
  board.move(from, to)  // This comes first, so that a refused move changes no set.
  for edit lot in lots {
    if lot.has(from) { lot = lot.excluding(from).including(to) }
  }
}

// Unloads these sockets, which then belong to no lot.
fn take_out(edit board: Board, edit lots: [SocketSet], sockets: SocketSet) -> SocketSet {
  for edit lot in lots { lot = lot.difference(sockets) }
  board.unload(sockets)
}

fn main() {
  var board = Board.new(), lots = List<SocketSet>()
  lots.push(board.place(3))  // [0, 1, 2]
  move_part(edit board, edit lots, 1, 100)
  lots.push(board.place(2))  // [1, 3]

  // Pull the part from a socket that has failed, and then unload the rest of the first lot.
  if board.report_failure(2) { _ = take_out(edit board, edit lots, SocketSet.only(2)) }
  unloaded = take_out(edit board, edit lots, lots[0])
  Console.print("{unloaded}")  // [0, 100]
}
