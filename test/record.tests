// Saves and loads boards as an importer would. Every check that's written out here was worked out
// by another program.
import burnin {
  Board, DamagedRecord, Fault, ImpossibleBoard, PartNotPulled, Socket, UnreadableLine,
}
import ./boards { with_parts }

const sample = """
  burn-in board 1
  occupied: 0-3, 5-9
  failed: 4
  masked: 4, 127
  shorted: 13, 9, 14, 40
  suspect: 8-9
  to pull: 4
  check: 415bfbef

  """

const blank = """
  burn-in board 1
  occupied: none
  failed: none
  masked: none
  shorted: none
  suspect: none
  to pull: none
  check: 3f5f88cb

  """

// With the shorts that it has by default, this is the board that `sample` describes.
fn sample_board(shorts: [Socket] = [40, 13, 9, 14]) -> Board {
  var board = Board.new()
  board.mask(127)
  _ = board.place(10)
  _ = board.report_failure(4)
  board.mask(4)
  for socket in shorts { _ = board.report_short(socket) }
  board
}

// Puts each of these lines in place of the one that has its label.
fn with_lines(record: Str, lines: [Text]) -> Text {
  record.lines()
    .map(line => "{lines.first_where(other => other[..4] == line[..4]) else line}\n")
    .join("")
}

// Returns the words with which a text is refused.
fn load_refusal(text: [u8]) -> Text {
  _ = Board.load(text) catch e { return "{e}" }
  "it was loaded"
}

expect Board.new().save() == blank
expect Board.load(blank) == Board.new()

test "a whole board is one run, and a check keeps its leading zeros" {
  var board = with_parts(128)
  _ = board.report_short(127)
  board.clear_short(127)
  expect board.save()
    == with_lines(blank, ["occupied: 0-127", "suspect: 120-127", "check: 007620b5"])
  expect Board.load(board.save()) == board
}

test "shorts are saved by channel, and then in the order that they were reported" {
  expect sample_board().save() == sample
  expect sample_board([13, 9, 40, 14]).save() == sample
  expect sample_board([40, 9, 13, 14]).save()
    == with_lines(sample, ["shorted: 9, 13, 14, 40", "check: 02610ec2"])
}

test "a loaded board carries on as if there had been no restart" {
  var board = Board.load(sample)
  expect board == sample_board() and board.cause(1) == 13
  board.clear_short(13)
  expect board.cause(1) == 9
  expect board.clear_failure(4) fails PartNotPulled { socket: 4 }
  expect board.place(20).list() == List.filled_by(20, offset => Socket(16 + offset))
  for socket in [Socket(9), 14] { board.clear_short(socket) }
  expect board.place(2).list() == [10, 11]
  expect board.suspect.list() == [8, 9]
}

test "a loaded short that's cleared and reported again is saved after its channel's others" {
  var board = Board.load(sample)
  board.clear_short(13)
  expect board.report_short(13).list() == [8, 9]
  expect board.cause(1) == 9
  expect board.save() == with_lines(sample, ["shorted: 9, 14, 13, 40", "check: 48cc1078"])
}

test "the longest lists load" {
  var board = Board.new()
  for number in 0..128 {
    _ = board.report_short(Socket(number * 37 % 128))
    if number % 3 != 2 { board.mask(Socket(number)) }
    if number % 2 == 1 { _ = board.report_failure(Socket(number)) }
  }

  expect Board.load(board.save()) == board
}

test "a carriage return is ignored before a line feed" {
  board = Board.load(sample.replace("\n", "\r\n"))
  expect board == sample_board() and board.save() == sample
}

test "any of the lines may have a carriage return" {
  chosen = each(0..256)
  var text = ""
  for at, line in sample.lines() {
    text.add(if (chosen >> at) & 1 == 1 { "{line}\r\n" } else { "{line}\n" })
  }

  expect Board.load(text) == sample_board()
}

test "a copy with carriage returns is refused for the same reason as its record" {
  (record, words) = each(
    (sample.replace("40", "48"), "the record is damaged"),
    (
      with_lines(sample, ["occupied: 0-9", "check: 473acb58"]),
      "socket 4 is both occupied and failed",
    ),
  )

  expect load_refusal(record.replace("\n", "\r\n")) == words
}

test "no other carriage return is ignored, and nor is a byte order mark" {
  expect Board.load(sample.replace("\n", "\r")) fails UnreadableLine { line: 1 }
  expect Board.load(sample.replace("127\n", "127\r\r\n")) fails UnreadableLine { line: 4 }
  expect Board.load(sample.replace("127", "12\r7")) fails UnreadableLine { line: 4 }
  expect Board.load(sample + "\r") fails UnreadableLine { line: 9 }
  expect Board.load("\u{feff}" + sample) fails UnreadableLine { line: 1 }
}

test "a line that's missing, unfinished or extra can't be read" {
  expect load_refusal("") == "line 1 of the record can't be read"
  expect Board.load("9".repeat(1_000_000)) fails UnreadableLine { line: 1 }
  expect load_refusal(sample.lines()[..4].join("\n") + "\n") == "line 5 of the record can't be read"
  expect Board.load(sample[..sample.size - 1]) fails UnreadableLine { line: 8 }
  expect Board.load(sample + each("\n", "\r\n", " ", sample)) fails UnreadableLine { line: 9 }
}

test "a record that's cut short is refused at the line that was cut" {
  start = sample[..each(0..sample.size)]
  expect Board.load(start) fails UnreadableLine { line: start.count("\n") + 1 }
}

const misspelled: List<(Text, Int)> = [
  ("burn-in board 2", 1),
  ("burn-in board 10", 1),
  ("occupied: 0-3, 5-7, 8-9", 2),
  ("occupied: 5-9, 0-3", 2),
  ("occupied: 0-3, 9-5", 2),
  ("occupied: 0-5, 5-9", 2),
  ("occupied: 0-3,5-9", 2),
  ("occupied: 0-3, 5-9, ", 2),
  ("occupied: 0-3-9", 2),
  ("failed: 04", 3),
  ("failed: 4-4", 3),
  ("failed: +4", 3),
  ("failed: -4", 3),
  ("failed: 4, 4", 3),
  ("failed:  4", 3),
  ("failed: 4 ", 3),
  ("failed: ", 3),
  ("failed: None", 3),
  ("failed: none, 4", 3),
  ("masked: 4, 128", 4),
  ("masked: 4, 120-128", 4),
  ("masked: 4, 18446744073709551743", 4),
  ("shorted: 40, 13, 9, 14", 5),
  ("shorted: 13, 9, 13, 40", 5),
  ("shorted: 13-14, 40", 5),
  ("shorted: 13-13", 5),
  ("suspect: 8, 9", 6),
  ("to pull:4", 7),
  ("check: 415BFBEF", 8),
  ("check: 415bfbe", 8),
  ("check: 0415bfbef", 8),
  ("check: 415bfbeg", 8),
]

test "a line that isn't in exactly its form can't be read" {
  (wrong, line) = each(misspelled)
  expect Board.load(with_lines(sample, [wrong])) fails UnreadableLine { line }

  // The first such line is the one that's named.
  expect Board.load(with_lines(sample, [wrong, "check: ?"]) + "?") fails UnreadableLine { line }
}

test "a record that doesn't match its check is damaged, even if its board can't exist" {
  text = with_lines(sample, [each("shorted: 13, 9, 14, 48", "occupied: 0-9", "check: 415bfbee")])
  expect Board.load(text) fails DamagedRecord {}
  expect load_refusal(text) == "the record is damaged"
  expect Board.load(text + "\n") fails UnreadableLine { line: 9 }
}

fn expect_impossible(lines: [Text], socket: Socket, fault: Fault, words: Str) {
  text = with_lines(sample, lines)
  expect Board.load(text) fails ImpossibleBoard { socket, fault }
  expect load_refusal(text) == words
}

test "a board that can't exist is refused at its lowest socket that's at fault" {
  expect_impossible(
    ["occupied: 0-9", "check: 473acb58"],
    4,
    :occupied_and_failed,
    "socket 4 is both occupied and failed",
  )
  expect_impossible(
    ["masked: 4-5, 127", "check: ebd93241"],
    5,
    :occupied_and_masked,
    "socket 5 is both occupied and masked",
  )
  expect_impossible(
    ["suspect: 8", "check: 97ad60b5"],
    9,
    :down_not_suspect,
    "socket 9 sat through a short but isn't suspect",
  )
  expect_impossible(
    ["suspect: 4, 8", "check: 86cf77ef"],
    4,
    :suspect_not_occupied,
    "socket 4 is suspect but isn't occupied",
  )
  expect_impossible(
    ["failed: none", "check: 2aff9cd8"],
    4,
    :to_pull_not_failed,
    "socket 4 has a part to pull but isn't failed",
  )
}

// This record's check also fits "shorted: 12", which would bring channel 15 back up.
fn unlucky_record() -> Text {
  var board = Board.new()
  for socket in [Socket(14), 27, 34, 43, 56, 64, 73, 81, 96, 101] { board.mask(socket) }
  _ = board.report_short(127)
  board.save()
}

test "a record that has any one character replaced is refused" {
  record = each(sample, blank, unlucky_record())
  others = List.filled_by(128, code => "{Char(u8(code))}") + ["é", "４", "\u{2028}"]
  for at in 0..record.size {
    for other in others.filter(other => other != record[at..at + 1]) {
      expect Board.load(record[..at] + other + record[at + 1..]) fails _
    }
  }
}

test "a byte that isn't UTF-8 makes its line unreadable" {
  at = each(0..sample.size)
  var bytes = copy sample.bytes
  bytes[at] |= 0x80
  line = sample[..at].count("\n") + 1
  expect Board.load(bytes) fails UnreadableLine { line }
}

test "a carriage return can't hide a digit, even when the check fits without that digit" {
  record = unlucky_record()
  expect record.ends_with("check: 19bd1b87\n")
  expect Board.load(record.replace("127\n", "12\r\n")) fails DamagedRecord {}

  // Each of the two records still loads, as it was saved or as a copy.
  shorted = each(Socket(127), 12)
  text = with_lines(record, ["shorted: {shorted}"]).replace("\n", each("\n", "\r\n"))
  expect Board.load(text).shorted.list() == [shorted]
}
