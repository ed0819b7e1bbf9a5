// Boards for tests to start from.
import burnin { Board, Socket }

pub fn with_parts(count: Size) -> Board {
  var board = Board.new()
  _ = board.place(count)
  board
}

pub fn with_shorts(shorts: [Socket]) -> Board {
  var board = Board.new()
  for socket in shorts { _ = board.report_short(socket) }
  board
}
