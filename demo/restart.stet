// This has to match the example under "Saving a board" in README.md, apart from this
// comment and the import's name. test/readme.sh checks that, so change the two together.

import burnin { Board }
import file_details
import io

const board_file: Path = "board.txt"

// A board is new only if nothing has the record's name. A link that leads nowhere stops the
// program, as does a record that can't be read or is refused.
fn open_board() -> Board {
  if io.exists(board_file) { return Board.load(io.read(board_file)) }

  Console.print("there's no record yet, so this is a new board")
  Board.new()
}

fn main() {
  // A second run waits here, or it could save over this one's changes. The lock is on the folder
  // that really holds the record, so every link leads to the same lock, and it leaves no file.
  folder = file_details.resolve_link(board_file).parent() else "."
  _lock = io.lock("{folder}/")
  var board = open_board()
  lot = board.place(10)

  // Save each change before anyone acts on it. `io.save` replaces the file in one step, so a crash
  // leaves the old record or the new one.
  io.save(board_file, board.save())
  Console.print("put the parts in {lot}")
}
