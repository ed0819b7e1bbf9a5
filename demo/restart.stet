import burnin { Board }
import io

const board_file: Path = "board.txt"

// Only a missing file means a new board. Any other failure, or a refused record, stops the program.
fn open_board() -> Board {
  record = io.read(board_file) catch io.Error { reason: :missing, .. } {
    Console.print("there's no record yet, so this is a new board")
    return Board.new()
  }

  Board.load(record)
}

fn main() {
  // A second copy of the program waits here, or it could save over this one's changes.
  _lock = io.lock("board.lock")
  var board = open_board()
  lot = board.place(10)

  // Save each change before anyone acts on it. `io.save` replaces the file in one step, so a crash
  // leaves the old record or the new one.
  io.save(board_file, board.save())
  Console.print("put the parts in {lot}")
}
