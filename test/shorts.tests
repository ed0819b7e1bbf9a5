// Reports and clears shorts, and follows the channels and the parts that they affect.
import burnin { Board, Channel, NotEnoughSockets, Socket, SocketSet }
import ./boards { with_parts, with_shorts }

test "any socket's short takes down its eight-socket channel, and is recorded as the cause" {
  number = each(0..128)
  var board = Board.new()
  expect board.report_short(Socket(number)).is_empty()
  expect board.cause(Channel(number / 8)) == Socket(number)
  expect board.place(121) fails NotEnoughSockets { wanted: 121, free: 120 }
  expect board.place(120).list().all(socket => Int(socket) / 8 != number / 8)
}

test "a masked or failed socket's short still takes its channel down" {
  var board = Board.new()
  if each(true, false) { board.mask(9) } else { _ = board.report_failure(9) }
  _ = board.report_short(9)
  board.unmask(9)
  board.clear_failure(9)
  expect board.down() == SocketSet.of_channel(1) and board.usable().size() == 120
}

test "the first short stays the cause until it's cleared" {
  var board = with_shorts([13, 10, 15, 13])
  expect board.cause(1) == 13 and board.shorted.list() == [10, 13, 15]
  for socket in [Socket(10), 15] { board.clear_short(socket) }
  expect board.cause(1) == 13
  board.clear_short(13)
  expect board == Board.new()
  _ = board.report_short(10)
  expect board.cause(1) == 10
}

test "no part goes into a channel while its second short is unrepaired" {
  var board = Board.new()
  _ = board.report_short(3)
  _ = board.report_short(5)
  repaired = board.cause(0) else panic("channel 0 has a short")
  board.clear_short(repaired)
  expect board.place(8).list() == [8, 9, 10, 11, 12, 13, 14, 15]
}

test "the cause is the earliest short that's left" {
  var board = with_shorts([5, 6, 3, 5])
  expect board.cause(0) == 5
  board.clear_short(5)
  expect "{board.counts(0)}"
    == "channel 0: 0 occupied, 0 failed, 0 masked, 2 shorted, 0 usable (down since socket 6 shorted)"
  expect board.place(8) == SocketSet.of_channel(1)

  _ = board.report_short(5)
  board.clear_short(6)
  expect board.cause(0) == 3
  board.clear_short(3)
  expect board.cause(0) == 5
  board.clear_short(5)
  expect board.cause(0) is none
  expect board.place(8) == SocketSet.of_channel(0)
}

test "a board with all 128 sockets shorted names each in its turn" {
  order = List.filled_by(128, step => Socket(step * 37 % 128))
  var board = with_shorts(order)
  for socket in order {
    expect board.cause(socket.channel()) == socket
    expect board.usable().in_channel(socket.channel()).is_empty()
    board.clear_short(socket)
  }

  expect board == Board.new()
}

test "only the order of shorts within a channel counts" {
  expect with_shorts([120, 3]) == with_shorts([3, 120])
  expect with_shorts([5, 6, 3]) != with_shorts([5, 3, 6])
}

test "a short names the parts in its channel, and no later lot lands on them" {
  var board = with_parts(11)
  expect board.report_short(9).list() == [8, 9, 10]
  board.clear_short(9)
  expect board.place(1).list() == [11]
}

test "a part that sat through a short is suspect until it's unloaded, and a later one isn't" {
  var board = with_parts(10)
  expect board.report_short(9).list() == [8, 9]
  board.clear_short(9)
  expect board.suspect.list() == [8, 9]
  expect "{board.counts(1)}"
    == "channel 1: 2 occupied, 0 failed, 0 masked, 0 shorted, 6 usable, 2 suspect"

  expect board.place(2).list() == [10, 11]
  expect board.suspect.list() == [8, 9]
  _ = board.unload(SocketSet.only(8))
  expect board.place(1).list() == [8]
  expect board.suspect.list() == [9]

  // The same socket shorts again, and the later parts sit through that.
  _ = board.report_short(9)
  expect board.suspect.list() == [8, 9, 10, 11]
}

test "clearing a short restores only the sockets that nothing else disables" {
  var board = Board.new()
  board.mask(64)
  _ = board.report_short(66)
  _ = board.report_short(72)
  _ = board.report_failure(71)
  before = board.usable()
  board.clear_short(66)
  expect board.usable().difference(before).list() == [65, 66, 67, 68, 69, 70]
  expect board.cause(8) is none and board.cause(9) == 72
}

test "clearing a socket that has no short changes nothing" {
  var board = Board.new()
  board.mask(9)
  _ = board.report_failure(10)
  for socket in [Socket(9), 12] { _ = board.report_short(socket) }
  before = board
  board.clear_short(each(Socket(1), 13))
  expect board == before

  board.clear_short(12)
  expect board.cause(1) == 9
  board.clear_short(9)
  expect board.usable().in_channel(1).list() == [8, 11, 12, 13, 14, 15]
}

test "a short in each channel leaves no room, until one is cleared" {
  var board = with_shorts(List.filled_by(16, channel => Socket(channel * 8 + 7)))
  expect board.plan(1) fails NotEnoughSockets { wanted: 1, free: 0 }
  expect board.place(1) fails NotEnoughSockets { wanted: 1, free: 0 }
  expect board.plan(0).list() == []

  board.clear_short(127)
  expect board.plan(8).list() == [120, 121, 122, 123, 124, 125, 126, 127]
  expect board.plan(9) fails NotEnoughSockets { wanted: 9, free: 8 }
}

test "a cleared short leaves its channel's parts suspect, and its free sockets take new ones" {
  var board = with_parts(3)
  _ = board.report_short(7)
  _ = board.report_failure(1)
  board.clear_short(7)
  expect "{board.counts(0)}"
    == "channel 0: 2 occupied, 1 failed, 0 masked, 0 shorted, 5 usable, 2 suspect, 1 to pull"
  expect board.place(5).list() == [3, 4, 5, 6, 7]
  expect board.suspect.list() == [0, 2]
}
