import system { FakeLog, FakeStdout }

test "the example unloads what's left of the first lot" {
  var stdout = FakeStdout.new()
  code = with Console = edit stdout, Log = FakeLog.new() { main() }
  expect code == 0 and stdout.out.utf8_lossy() == "[0, 100]\n"
}

test "after a move, unloading a lot takes out its own parts" {
  var board = Board.new(), lots = List<SocketSet>()
  lots.push(board.place(3))
  move_part(edit board, edit lots, 1, 100)
  lots.push(board.place(2))
  expect lots.map(lot => lot.list()) == [[0, 2, 100], [1, 3]]
  expect take_out(edit board, edit lots, lots[0]).list() == [0, 2, 100]
  expect board.occupied.list() == [1, 3]
}

test "after a part is pulled from a failed socket, unloading its lot leaves the next part there" {
  var board = Board.new(), lots = List<SocketSet>()
  lots.push(board.place(3))
  _ = board.report_failure(1)
  _ = take_out(edit board, edit lots, SocketSet.only(1))
  board.clear_failure(1)
  lots.push(board.place(1))
  expect lots.map(lot => lot.list()) == [[0, 2], [1]]
  expect take_out(edit board, edit lots, lots[0]).list() == [0, 2]
  expect board.occupied.list() == [1]
}
