expect Board.new().usable().size() == 128

test "masked and failed sockets aren't usable" {
  var board = Board.new()
  board.mask(0)
  board.mask(64)
  expect not board.report_failure(127)
  expect board.usable().complement().list() == [0, 64, 127]
}

test "a socket that's masked and failed needs both to be lifted" {
  var board = Board.new()
  board.mask(5)
  _ = board.report_failure(5)
  if each(true, false) {
    board.unmask(5)
    expect not board.usable().has(5)
    board.clear_failure(5)
  } else {
    board.clear_failure(5)
    expect not board.usable().has(5)
    board.unmask(5)
  }

  expect board == Board.new()
}
