// Follows one board through a run, from masking its sockets to loading the next lot.
import burnin { Board }

fn main() {
  var board = Board.new()
  board.mask(2)
  lot = board.place(12)
  Console.print("loaded {lot}")

  if board.report_failure(4) { Console.print("socket 4 failed, so pull its part") }
  suspect = board.report_short(10)
  Console.print("socket 10 shorted, so don't trust the parts in {suspect}")
  for counts in board.report()[..3] { Console.print("{counts}") }

  _ = board.unload(board.occupied.union(board.to_pull))
  _ = board.place(120) catch e { Console.print("{e}") }

  board.clear_short(10)
  next_lot = board.place(120)
  Console.print("loaded {next_lot.size()} parts after clearing the short")
}
