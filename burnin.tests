expect Board.new().usable().size() == 128

test "masked and failed sockets aren't usable" {
  var board = Board.new()
  board.mask(0)
  board.mask(64)
  expect not board.report_failure(127)
  expect board.usable().complement().list() == [0, 64, 127]
}

test "a socket that's masked and failed needs both to be lifted" {
  var board = Board.new()
  board.mask(5)
  _ = board.report_failure(5)
  if each(true, false) {
    board.unmask(5)
    expect not board.usable().has(5)
    board.clear_failure(5)
  } else {
    board.clear_failure(5)
    expect not board.usable().has(5)
    board.unmask(5)
  }

  expect board == Board.new()
}

test "a lot fills the lowest usable sockets" {
  var board = Board.new()
  board.mask(1)
  _ = board.report_failure(3)
  expect board.plan(3).list() == [0, 2, 4]
  expect board.occupied.is_empty()
  expect board.place(3).list() == [0, 2, 4]
  expect board.place(2).list() == [5, 6]
  expect board.occupied.list() == [0, 2, 4, 5, 6]
}

test "an empty board takes a lot of any size from 0 to 128" {
  count = each(0..=128)
  var board = Board.new()
  expect board.place(count).size() == count
  expect board.usable().size() == 128 - count
  expect board.place(0).is_empty()
}

test "a lot that doesn't fit places nothing, and says how many sockets are free" {
  var board = Board.new()
  board.mask(127)
  _ = board.place(100)
  before = board
  count = each(28, 129, 1 << 56)
  expect board.place(count) fails NotEnoughSockets { wanted: count, free: 27 }
  expect board == before
}

expect "{SocketOccupied { socket: 7 }}" == "socket 7 holds a part, so unload it before masking it"
expect "{NotEnoughSockets { wanted: 2, free: 1 }}" == "can't place 2 parts with 1 socket free"

test "a socket can't be masked until its part is unloaded" {
  var board = Board.new()
  _ = board.place(2)
  expect board.mask(1) fails SocketOccupied { socket: 1 }
  expect board.masked.is_empty()
  expect board.unload(SocketSet.of([1, 2])).list() == [1]
  board.mask(1)
  expect board.occupied.list() == [0] and board.masked.list() == [1]
}

test "a refused mask names the socket that was asked for" {
  socket = Socket(each(0..128))
  var board = Board.new()
  _ = board.place(128)
  before = board
  expect board.mask(socket) fails SocketOccupied { socket }
  expect board == before
}

test "a socket that fails gives up its part, once" {
  var board = Board.new()
  _ = board.place(3)
  expect board.report_failure(1)
  expect not board.report_failure(1)
  expect board.occupied.list() == [0, 2] and board.failed.list() == [1]
}

test "a part in a failed socket is listed, and keeps the socket failed, until it's unloaded" {
  var board = Board.new()
  _ = board.place(8)
  expect board.report_failure(4)
  expect not board.report_failure(4)
  expect board.to_pull.list() == [4]
  expect "{board.counts(0)}"
    == "channel 0: 7 occupied, 1 failed, 0 masked, 0 shorted, 0 usable, 1 to pull"

  before = board
  expect board.clear_failure(4) fails PartNotPulled { socket: 4 }
  expect board == before

  expect board.unload(SocketSet.of([3, 4])).list() == [3, 4]
  board.clear_failure(4)
  expect board.place(2).list() == [3, 4]
}

expect "{PartNotPulled { socket: 4 }}"
  == "socket 4 holds a part, so unload it before clearing its failure"

test "an empty socket that fails has no part to pull" {
  var board = Board.new()
  expect not board.report_failure(127)
  expect board.to_pull.is_empty()
  board.clear_failure(127)
  expect board == Board.new()
}

test "a suspect part whose socket fails is only to be pulled, and unloading takes out both kinds" {
  var board = Board.new()
  _ = board.place(8)
  _ = board.report_short(2)
  _ = board.report_failure(4)
  expect board.suspect.list() == [0, 1, 2, 3, 5, 6, 7] and board.to_pull.list() == [4]
  expect "{board.counts(0)}"
    == "channel 0: 7 occupied, 1 failed, 0 masked, 1 shorted, 0 usable, 7 suspect, 1 to pull (down since socket 2 shorted)"

  board.mask(4)
  expect board.unload(SocketSet.empty().complement()) == SocketSet.of_channel(0)
  expect board.occupied.is_empty() and board.suspect.is_empty() and board.to_pull.is_empty()
}

test "any socket's short takes down its eight-socket channel, and is recorded as the cause" {
  number = each(0..128)
  var board = Board.new()
  expect board.report_short(Socket(number)).is_empty()
  expect board.cause(Channel(number / 8)) == Socket(number)
  expect board.place(121) fails NotEnoughSockets { wanted: 121, free: 120 }
  expect board.place(120).list().all(socket => Int(socket) / 8 != number / 8)
}

test "a masked or failed socket's short still takes its channel down" {
  var board = Board.new()
  if each(true, false) { board.mask(9) } else { _ = board.report_failure(9) }
  _ = board.report_short(9)
  board.unmask(9)
  board.clear_failure(9)
  expect board.down() == SocketSet.of_channel(1) and board.usable().size() == 120
}

test "the first short stays the cause until it's cleared" {
  var board = Board.new()
  for socket in [Socket(13), 10, 15, 13] { _ = board.report_short(socket) }
  expect board.cause(1) == 13 and board.shorted.list() == [10, 13, 15]
  for socket in [Socket(10), 15] { board.clear_short(socket) }
  expect board.cause(1) == 13
  board.clear_short(13)
  expect board == Board.new()
  _ = board.report_short(10)
  expect board.cause(1) == 10
}

test "no part goes into a channel while its second short is unrepaired" {
  var board = Board.new()
  _ = board.report_short(3)
  _ = board.report_short(5)
  repaired = board.cause(0) else panic("channel 0 has a short")
  board.clear_short(repaired)
  expect board.place(8).list() == [8, 9, 10, 11, 12, 13, 14, 15]
}

test "the cause is the earliest short that's left" {
  var board = Board.new()
  for socket in [Socket(5), 6, 3, 5] { _ = board.report_short(socket) }
  expect board.cause(0) == 5
  board.clear_short(5)
  expect "{board.counts(0)}"
    == "channel 0: 0 occupied, 0 failed, 0 masked, 2 shorted, 0 usable (down since socket 6 shorted)"
  expect board.place(8) == SocketSet.of_channel(1)

  _ = board.report_short(5)
  board.clear_short(6)
  expect board.cause(0) == 3
  board.clear_short(3)
  expect board.cause(0) == 5
  board.clear_short(5)
  expect board.cause(0) is none
  expect board.place(8) == SocketSet.of_channel(0)
}

test "a board with all 128 sockets shorted names each in its turn" {
  order = List.filled_by(128, step => Socket(step * 37 % 128))
  var board = Board.new()
  for socket in order { _ = board.report_short(socket) }
  for socket in order {
    expect board.cause(socket.channel()) == socket
    expect board.usable().in_channel(socket.channel()).is_empty()
    board.clear_short(socket)
  }

  expect board == Board.new()
}

test "only the order of shorts within a channel counts" {
  expect with_shorts([120, 3]) == with_shorts([3, 120])
  expect with_shorts([5, 6, 3]) != with_shorts([5, 3, 6])
}

fn with_shorts(shorts: [Socket]) -> Board {
  var board = Board.new()
  for socket in shorts { _ = board.report_short(socket) }
  board
}

test "a short names the parts in its channel, and no later lot lands on them" {
  var board = Board.new()
  _ = board.place(11)
  expect board.report_short(9).list() == [8, 9, 10]
  board.clear_short(9)
  expect board.place(1).list() == [11]
}

test "a part that sat through a short is suspect until it's unloaded, and a later one isn't" {
  var board = Board.new()
  _ = board.place(10)
  expect board.report_short(9).list() == [8, 9]
  board.clear_short(9)
  expect board.suspect.list() == [8, 9]
  expect "{board.counts(1)}"
    == "channel 1: 2 occupied, 0 failed, 0 masked, 0 shorted, 6 usable, 2 suspect"

  expect board.place(2).list() == [10, 11]
  expect board.suspect.list() == [8, 9]
  _ = board.unload(SocketSet.only(8))
  expect board.place(1).list() == [8]
  expect board.suspect.list() == [9]

  // The same socket shorts again, and the later parts sit through that.
  _ = board.report_short(9)
  expect board.suspect.list() == [8, 9, 10, 11]
}

test "clearing a short restores only the sockets that nothing else disables" {
  var board = Board.new()
  board.mask(64)
  _ = board.report_short(66)
  _ = board.report_short(72)
  _ = board.report_failure(71)
  before = board.usable()
  board.clear_short(66)
  expect board.usable().difference(before).list() == [65, 66, 67, 68, 69, 70]
  expect board.cause(8) is none and board.cause(9) == 72
}

test "clearing a socket that has no short changes nothing" {
  var board = Board.new()
  board.mask(9)
  _ = board.report_failure(10)
  for socket in [Socket(9), 12] { _ = board.report_short(socket) }
  before = board
  board.clear_short(each(Socket(1), 13))
  expect board == before

  board.clear_short(12)
  expect board.cause(1) == 9
  board.clear_short(9)
  expect board.usable().in_channel(1).list() == [8, 11, 12, 13, 14, 15]
}

test "the report has a line of counts for each channel" {
  var board = Board.new()
  for socket in [Socket(0), 1, 2, 127] { board.mask(socket) }
  _ = board.place(9)
  for socket in [Socket(2), 3, 8] { _ = board.report_failure(socket) }
  for socket in [Socket(14), 9] { _ = board.report_short(socket) }

  lines = board.report().map(counts => "{counts}")
  expect lines.size == 16
  expect lines[0] == "channel 0: 4 occupied, 2 failed, 3 masked, 0 shorted, 0 usable, 1 to pull"
  expect lines[1]
    == "channel 1: 3 occupied, 1 failed, 0 masked, 2 shorted, 0 usable, 3 suspect, 1 to pull (down since socket 14 shorted)"
  expect lines[2] == "channel 2: 0 occupied, 0 failed, 0 masked, 0 shorted, 8 usable"
  expect lines[15] == "channel 15: 0 occupied, 0 failed, 1 masked, 0 shorted, 7 usable"
}

test "each channel's counts are its own, and none is given as another" {
  channel = Channel(each(0..16))
  sockets = SocketSet.of_channel(channel).list()
  var board = Board.new()
  _ = board.place(128)
  _ = board.unload(SocketSet.of(sockets[1..]))
  for socket in sockets[1..3] { _ = board.report_failure(socket) }
  for socket in sockets[2..5] { board.mask(socket) }
  for socket in reverse sockets[4..] { _ = board.report_short(socket) }

  expect board.counts(channel) == ChannelCounts {
    channel,
    occupied: 1,
    failed: 2,
    masked: 3,
    shorted: 4,
    usable: 0,
    suspect: 1,
    to_pull: 0,
    cause: sockets[7],
  }

  for other in board.report().filter(counts => counts.channel != channel) {
    expect "{other}"
      == "channel {other.channel}: 8 occupied, 0 failed, 0 masked, 0 shorted, 0 usable"
  }
}
