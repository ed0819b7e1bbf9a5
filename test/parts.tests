// Places, moves and unloads parts, around sockets that are masked or have failed.
import burnin {
  Board, NotEnoughSockets, PartNotPulled, Socket, SocketNotOccupied, SocketNotUsable,
  SocketOccupied, SocketSet,
}
import ./boards { with_parts }

expect Board.new().usable().size() == 128

test "masked and failed sockets aren't usable" {
  var board = Board.new()
  board.mask(0)
  board.mask(64)
  expect not board.report_failure(127)
  expect board.usable().complement().list() == [0, 64, 127]
}

test "a socket that's masked and failed needs both to be lifted" {
  var board = Board.new()
  board.mask(5)
  _ = board.report_failure(5)
  if each(true, false) {
    board.unmask(5)
    expect not board.usable().has(5)
    board.clear_failure(5)
  } else {
    board.clear_failure(5)
    expect not board.usable().has(5)
    board.unmask(5)
  }

  expect board == Board.new()
}

test "a lot fills the lowest usable sockets" {
  var board = Board.new()
  board.mask(1)
  _ = board.report_failure(3)
  expect board.plan(3).list() == [0, 2, 4]
  expect board.occupied.is_empty()
  expect board.place(3).list() == [0, 2, 4]
  expect board.place(2).list() == [5, 6]
  expect board.occupied.list() == [0, 2, 4, 5, 6]
}

test "an empty board takes a lot of any size from 0 to 128" {
  count = each(0..=128)
  var board = Board.new()
  expect board.place(count).size() == count
  expect board.usable().size() == 128 - count
  expect board.place(0).is_empty()
}

test "a lot that doesn't fit places nothing, and says how many sockets are free" {
  var board = Board.new()
  board.mask(127)
  _ = board.place(100)
  before = board
  count = each(28, 129, 1 << 56)
  expect board.place(count) fails NotEnoughSockets { wanted: count, free: 27 }
  expect board == before
}

expect "{SocketOccupied { socket: 7 }}" == "socket 7 holds a part, so unload it before masking it"
expect "{NotEnoughSockets { wanted: 2, free: 1 }}" == "can't place 2 parts with 1 socket free"
expect "{NotEnoughSockets { wanted: 1, free: 0 }}" == "can't place 1 part with 0 sockets free"
expect "{NotEnoughSockets { wanted: 9, free: 8 }}" == "can't place 9 parts with 8 sockets free"

test "a socket can't be masked until its part is unloaded" {
  var board = with_parts(2)
  expect board.mask(1) fails SocketOccupied { socket: 1 }
  expect board.masked.is_empty()
  expect board.unload(SocketSet.of([1, 2])).list() == [1]
  board.mask(1)
  expect board.occupied.list() == [0] and board.masked.list() == [1]
}

test "a refused mask names the socket that was asked for" {
  socket = Socket(each(0..128))
  var board = with_parts(128)
  before = board
  expect board.mask(socket) fails SocketOccupied { socket }
  expect board == before
}

test "a socket that fails stops being occupied, and only the first report says that it was" {
  var board = with_parts(3)
  expect board.report_failure(1)
  expect not board.report_failure(1)
  expect board.occupied.list() == [0, 2] and board.failed.list() == [1]
}

test "a part in a failed socket is listed, and keeps the socket failed, until it's unloaded" {
  var board = with_parts(8)
  expect board.report_failure(4)
  expect not board.report_failure(4)
  expect board.to_pull.list() == [4]
  expect "{board.counts(0)}"
    == "channel 0: 7 occupied, 1 failed, 0 masked, 0 shorted, 0 usable, 1 to pull"

  before = board
  expect board.clear_failure(4) fails PartNotPulled { socket: 4 }
  expect board == before

  expect board.unload(SocketSet.of([3, 4])).list() == [3, 4]
  board.clear_failure(4)
  expect board.place(2).list() == [3, 4]
}

expect "{PartNotPulled { socket: 4 }}"
  == "socket 4 holds a part, so unload it before clearing its failure"

test "an empty socket that fails has no part to pull" {
  var board = Board.new()
  expect not board.report_failure(127)
  expect board.to_pull.is_empty()
  board.clear_failure(127)
  expect board == Board.new()
}

test "a suspect part whose socket fails is only to be pulled, and unloading takes out both kinds" {
  var board = with_parts(8)
  _ = board.report_short(2)
  _ = board.report_failure(4)
  expect board.suspect.list() == [0, 1, 2, 3, 5, 6, 7] and board.to_pull.list() == [4]
  expect "{board.counts(0)}"
    == "channel 0: 7 occupied, 1 failed, 0 masked, 1 shorted, 0 usable, 7 suspect, 1 to pull (down since socket 2 shorted)"

  board.mask(4)
  expect board.unload(SocketSet.empty().complement()) == SocketSet.of_channel(0)
  expect board.occupied.is_empty() and board.suspect.is_empty() and board.to_pull.is_empty()
}

// ## Moving a part

// Returns the words with which a move is refused, having checked that it changed nothing.
fn move_refusal(board: Board, from: Socket, to: Socket) -> Text {
  var after = board
  after.move(from, to) catch e {
    expect after == board
    return "{e}"
  }

  "it was moved"
}

test "the log shows a moved part in its new socket, and its old one takes the next lot" {
  var board = with_parts(3)
  board.move(1, 100)
  expect board.occupied.list() == [0, 2, 100]

  lines = board.report().map(counts => "{counts}")
  expect lines[0] == "channel 0: 2 occupied, 0 failed, 0 masked, 0 shorted, 6 usable"
  expect lines[12] == "channel 12: 1 occupied, 0 failed, 0 masked, 0 shorted, 7 usable"
  expect board.place(2).list() == [1, 3]
}

test "a move frees a socket for maintenance, and the record shows it" {
  var board = with_parts(10)
  expect board.mask(4) fails SocketOccupied { socket: 4 }
  board.move(4, 127)
  board.mask(4)
  expect board.place(1).list() == [10]
  expect board.save() == """
    burn-in board 1
    occupied: 0-3, 5-10, 127
    failed: none
    masked: 4
    shorted: none
    suspect: none
    to pull: none
    check: aa3222b9

    """
  expect Board.load(board.save()) == board
}

test "an empty first socket is refused before a second that can't take a part" {
  board = with_parts(3)
  expect move_refusal(board, 5, each(Socket(9), 0, 5)) == "socket 5 isn't occupied"
  expect move_refusal(board, each(Socket(0), 2), 2) == "socket 2 can't take a part"
}

test "a caller can tell the refusals apart, and get the socket" {
  var board = with_parts(3)
  expect board.move(5, 0) fails SocketNotOccupied { socket: 5 }
  expect board.move(0, 2) fails SocketNotUsable { socket: 2 }
}

test "a move can be undone, and a moved part is unloaded from its new socket" {
  var board = with_parts(3)
  board.move(0, 64)
  board.move(64, 0)
  expect board == with_parts(3)

  board.move(0, 7)
  expect board.unload(SocketSet.of([0, 1, 2])).list() == [1, 2]
  expect board.occupied.list() == [7]
  expect board.unload(SocketSet.only(7)).list() == [7]
  expect board == Board.new()
}

test "a move into the last free socket leaves one free" {
  var board = with_parts(127)
  board.move(0, 127)
  _ = board.place(2) catch e {
    expect "{e}" == "can't place 2 parts with 1 socket free"
    expect board.place(1).list() == [0]
    return
  }

  panic("two parts were placed")
}

test "a part in a failed socket can't be moved, and is still to be pulled" {
  var board = with_parts(3)
  _ = board.report_failure(1)
  expect move_refusal(board, 1, 9) == "socket 1 isn't occupied"
  expect board.to_pull.list() == [1]
}

test "a part can't be moved to a socket that's masked, failed or in a channel that's down" {
  var board = with_parts(3)
  board.mask(3)
  for socket in [Socket(2), 4] { _ = board.report_failure(socket) }
  _ = board.report_short(9)
  to = each(Socket(2), 3, 4, 8, 9, 15)
  expect move_refusal(board, 0, to) == "socket {to} can't take a part"
}

test "a part can leave a channel that's down, but not move within it, and it stays suspect" {
  var board = with_parts(2)
  _ = board.report_short(5)
  expect move_refusal(board, 1, 2) == "socket 2 can't take a part"

  board.move(1, 100)
  expect board.suspect.list() == [0, 100]
  expect "{board.counts(0)}"
    == "channel 0: 1 occupied, 0 failed, 0 masked, 1 shorted, 0 usable, 1 suspect (down since socket 5 shorted)"
  expect "{board.counts(12)}"
    == "channel 12: 1 occupied, 0 failed, 0 masked, 0 shorted, 7 usable, 1 suspect"
  expect Board.load(board.save()) == board
  expect move_refusal(board, 100, 1) == "socket 1 can't take a part"
}

test "a suspect mark belongs to the part, and not to its socket or its channel" {
  var board = with_parts(9)
  _ = board.report_short(8)
  board.clear_short(8)
  board.move(8, 9)
  board.move(0, 8)
  expect board.suspect.list() == [9]

  // The part that has left channel 0 misses its short, and the one that has arrived doesn't.
  board.move(9, 0)
  board.move(1, 64)
  board.move(8, 1)
  _ = board.report_short(7)
  expect board.suspect == SocketSet.of_channel(0) and board.occupied.has(64)
}

test "a suspect part that's moved and then fails is only to be pulled" {
  var board = with_parts(2)
  _ = board.report_short(5)
  board.move(1, 100)
  expect board.report_failure(100)
  expect "{board.counts(12)}"
    == "channel 12: 0 occupied, 1 failed, 0 masked, 0 shorted, 7 usable, 1 to pull"
  expect board.save() == """
    burn-in board 1
    occupied: 0
    failed: 100
    masked: none
    shorted: 5
    suspect: 0
    to pull: 100
    check: 76ae33a5

    """
}
