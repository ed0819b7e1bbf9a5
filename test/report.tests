// Reads a board's counts, and the lines that they make in its log.
import burnin { Board, Channel, ChannelCounts, Socket, SocketSet }
import ./boards { with_parts }

test "the report has a line of counts for each channel" {
  var board = Board.new()
  for socket in [Socket(0), 1, 2, 127] { board.mask(socket) }
  _ = board.place(9)
  for socket in [Socket(2), 3, 8] { _ = board.report_failure(socket) }
  for socket in [Socket(14), 9] { _ = board.report_short(socket) }

  lines = board.report().map(counts => "{counts}")
  expect lines.size == 16
  expect lines[0] == "channel 0: 4 occupied, 2 failed, 3 masked, 0 shorted, 0 usable, 1 to pull"
  expect lines[1]
    == "channel 1: 3 occupied, 1 failed, 0 masked, 2 shorted, 0 usable, 3 suspect, 1 to pull (down since socket 14 shorted)"
  expect lines[2] == "channel 2: 0 occupied, 0 failed, 0 masked, 0 shorted, 8 usable"
  expect lines[15] == "channel 15: 0 occupied, 0 failed, 1 masked, 0 shorted, 7 usable"
}

test "each channel's counts are its own, and none is given as another" {
  channel = Channel(each(0..16))
  sockets = SocketSet.of_channel(channel).list()
  var board = with_parts(128)
  _ = board.unload(SocketSet.of(sockets[1..]))
  for socket in sockets[1..3] { _ = board.report_failure(socket) }
  for socket in sockets[2..5] { board.mask(socket) }
  for socket in reverse sockets[4..] { _ = board.report_short(socket) }

  expect board.counts(channel) == ChannelCounts {
    channel,
    occupied: 1,
    failed: 2,
    masked: 3,
    shorted: 4,
    usable: 0,
    suspect: 1,
    to_pull: 0,
    cause: sockets[7],
  }

  for other in board.report().filter(counts => counts.channel != channel) {
    expect "{other}"
      == "channel {other.channel}: 8 occupied, 0 failed, 0 masked, 0 shorted, 0 usable"
  }
}
