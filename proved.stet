// The claims that no one call can state. Stet looks for a file with this name, and ships and proves
// it with the package, along with what it imports.

import ./burnin { Board }
import ./calls_never_panic

// `Board.load` claims this too, through `is_intact_copy`. It's spelled out here on purpose, so that
// a slip in that function can't loosen it.
pub proof fn a_restart_changes_nothing(board: Board) { claim Board.load(board.save()) == board }

pub proof fn equal_boards_share_a_record(a: Board, b: Board) {
  claim if a == b { a.save() == b.save() }
}
