// A board's counts for each channel, and the lines that they make in its log.

part of burnin

// One channel's line in the board's log. A socket may be in several counts, as when it's both
// masked and failed, so they needn't add up to eight.
pub data ChannelCounts {
  channel: Channel,
  occupied: Size,
  failed: Size,
  masked: Size,
  shorted: Size,
  usable: Size,
  suspect: Size,
  to_pull: Size,
  cause: Socket?,
}

ChannelCounts is Shown {
  fn text(self) -> Text {
    // The lab keeps this line, so each number has to be beside its own label.
    spec numbers = "channel {@channel}: {@occupied} occupied, {@failed} failed, {@masked} masked, "
      + "{@shorted} shorted, {@usable} usable"
      + (if @suspect == 0 { "" } else { ", {@suspect} suspect" })
      + (if @to_pull == 0 { "" } else { ", {@to_pull} to pull" })

    claim if @cause is some(socket) {
      result == numbers + " (down since socket {socket} shorted)"
    } else {
      result == numbers
    }

    counts = "{@occupied} occupied, {@failed} failed, {@masked} masked, {@shorted} shorted, {@usable} usable"
    suspect = if @suspect > 0 { ", {@suspect} suspect" } else { "" }
    to_pull = if @to_pull > 0 { ", {@to_pull} to pull" } else { "" }
    status = if @cause is some(socket) { " (down since socket {socket} shorted)" } else { "" }
    "channel {@channel}: {counts}{suspect}{to_pull}{status}"
  }
}

pub fn Board.counts(self, channel: Channel) -> ChannelCounts {
  claim result.channel == channel and result.cause == @cause(channel)
  claim result.occupied == @occupied.count_in(channel)
  claim result.failed == @failed.count_in(channel)
  claim result.masked == @masked.count_in(channel)
  claim result.shorted == @shorted.count_in(channel)
  claim result.usable == @usable().count_in(channel)
  claim result.suspect == @suspect.count_in(channel)
  claim result.to_pull == @to_pull.count_in(channel)

  // The log never offers a socket of a channel that's down, and never shows a short without its
  // cause.
  claim if result.shorted > 0 { result.usable == 0 }
  claim (result.cause is not none) == (result.shorted > 0)

  ChannelCounts {
    channel,
    occupied: @occupied.in_channel(channel).size(),
    failed: @failed.in_channel(channel).size(),
    masked: @masked.in_channel(channel).size(),
    shorted: @shorted.in_channel(channel).size(),
    usable: @usable().in_channel(channel).size(),
    suspect: @suspect.in_channel(channel).size(),
    to_pull: @to_pull.in_channel(channel).size(),
    cause: @cause(channel),
  }
}

// Returns the counts of all sixteen channels, in order.
pub fn Board.report(self) -> List<ChannelCounts> {
  claim result.size == 16
  claim every channel: Channel { result[Int(channel)] == @counts(channel) }

  // The log loses no part and shows none twice, and a lot fits exactly when the log has room for
  // it.
  claim result.sum(counts => counts.occupied) == @occupied.size()
  claim result.sum(counts => counts.to_pull) == @to_pull.size()
  claim result.sum(counts => counts.usable) == @usable().size()

  lines = List.filled_by(channel_count, number => @counts(Channel(number)))
  proof sockets.channels_add_up(@occupied, lines, counts => counts.occupied)
  proof sockets.channels_add_up(@to_pull, lines, counts => counts.to_pull)
  proof sockets.channels_add_up(@usable(), lines, counts => counts.usable)
  lines
}
