// Saves and loads boards as an importer would. Every check that's written out here was worked out
// by another program.
import burnin { Board, Socket }

const sample = """
  burn-in board 1
  occupied: 0-3, 5-9
  failed: 4
  masked: 4, 127
  shorted: 13, 9, 14, 40
  suspect: 8-9
  to pull: 4
  check: 415bfbef

  """

const blank = """
  burn-in board 1
  occupied: none
  failed: none
  masked: none
  shorted: none
  suspect: none
  to pull: none
  check: 3f5f88cb

  """

// With the shorts that it has by default, this is the board that `sample` describes.
fn sample_board(shorts: [Socket] = [40, 13, 9, 14]) -> Board {
  var board = Board.new()
  board.mask(127)
  _ = board.place(10)
  _ = board.report_failure(4)
  board.mask(4)
  for socket in shorts { _ = board.report_short(socket) }
  board
}

// Puts each of these lines in place of the one that has its label.
fn with_lines(record: Str, lines: [Text]) -> Text {
  record.lines()
    .map(line => "{lines.first_where(other => other[..4] == line[..4]) else line}\n")
    .join("")
}

expect Board.new().save() == blank

test "a whole board is one run, and a check keeps its leading zeros" {
  var board = Board.new()
  _ = board.place(128)
  _ = board.report_short(127)
  board.clear_short(127)
  expect board.save()
    == with_lines(blank, ["occupied: 0-127", "suspect: 120-127", "check: 007620b5"])
}

test "shorts are saved by channel, and then in the order that they were reported" {
  expect sample_board().save() == sample
  expect sample_board([13, 9, 40, 14]).save() == sample
  expect sample_board([40, 9, 13, 14]).save()
    == with_lines(sample, ["shorted: 9, 13, 14, 40", "check: 02610ec2"])
}
