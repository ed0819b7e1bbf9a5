// Sets of a board's sockets, kept as 128-bit masks. Only this module works with the bits, and its
// claims say what each operation means socket by socket.

import u128 { U128 }

pub const socket_count = 128
pub const channel_count = 16
pub const sockets_per_channel = 8

// These are distinct, so that a socket's number can't be passed where its channel's is meant.
pub type Socket = distinct Int where 0 <= it < socket_count
pub type Channel = distinct Int where 0 <= it < channel_count

pub fn Socket.channel(self) -> Channel {
  claim 8 * Int(result) <= Int(self) <= 8 * Int(result) + 7

  Channel(Int(self) / sockets_per_channel)
}

// Returns the number of the channel's first socket, and the number after its last.
internal fn Channel.socket_range(self) -> (Int, Int) {
  start = Int(self) * sockets_per_channel
  (start, start + sockets_per_channel)
}

// Bit n is set if socket n is in the set, so each byte is one channel.
pub type SocketSet { bits: U128 }

pub SocketSet is Equal

SocketSet is Shown {
  fn text(self) -> Text { "{@list()}" }
}

pub fn SocketSet.empty() -> SocketSet {
  claim every socket: Socket { not result.has(socket) }

  SocketSet { bits: u128.zero }
}

pub fn SocketSet.only(socket: Socket) -> SocketSet {
  claim every other: Socket { result.has(other) == (other == socket) }

  SocketSet { bits: U128 { low: 1 }.shl(Int(socket)) }
}

pub fn SocketSet.of(sockets: [Socket]) -> SocketSet {
  claim every socket: Socket { result.has(socket) == sockets.has(socket) }

  var set = SocketSet.empty()
  for socket in sockets { set = set.including(socket) }
  set
}

pub fn SocketSet.of_channel(channel: Channel) -> SocketSet {
  claim every socket: Socket { result.has(socket) == (socket.channel() == channel) }

  SocketSet { bits: U128 { low: 0xff }.shl(Int(channel) * sockets_per_channel) }
}

pub fn SocketSet.has(self, socket: Socket) -> Bool { @bits.shr(Int(socket)).low & 1 == 1 }

pub fn SocketSet.size(self) -> Size {
  claim result == @count_between(0, socket_count)

  proof ones_are_sockets(self, socket_count)
  @bits.count_ones()
}

pub fn SocketSet.is_empty(self) -> Bool {
  claim result == every socket: Socket { not @has(socket) }

  prove if @bits != u128.zero { @has(Socket(@bits.trailing_zeros())) }
  @bits == u128.zero
}

pub fn SocketSet.including(self, socket: Socket) -> SocketSet {
  claim every other: Socket { result.has(other) == (@has(other) or other == socket) }
  claim if @has(socket) { result == self } by { equal_if_same_sockets(result, self) }

  @union(SocketSet.only(socket))
}

pub fn SocketSet.excluding(self, socket: Socket) -> SocketSet {
  claim every other: Socket { result.has(other) == (@has(other) and other != socket) }
  claim if not @has(socket) { result == self } by { equal_if_same_sockets(result, self) }

  @difference(SocketSet.only(socket))
}

pub fn SocketSet.union(self, other: SocketSet) -> SocketSet {
  claim every socket: Socket { result.has(socket) == (@has(socket) or other.has(socket)) }

  SocketSet { bits: @bits.bit_or(other.bits) }
}

pub fn SocketSet.intersection(self, other: SocketSet) -> SocketSet {
  claim every socket: Socket { result.has(socket) == (@has(socket) and other.has(socket)) }

  SocketSet { bits: @bits.bit_and(other.bits) }
}

pub fn SocketSet.difference(self, other: SocketSet) -> SocketSet {
  claim every socket: Socket {
    result.has(socket) == (@has(socket) and not other.has(socket))
  }

  SocketSet { bits: @bits.bit_and(other.bits.bit_not()) }
}

pub fn SocketSet.complement(self) -> SocketSet {
  claim every socket: Socket { result.has(socket) == (not @has(socket)) }

  SocketSet { bits: @bits.bit_not() }
}

pub fn SocketSet.in_channel(self, channel: Channel) -> SocketSet {
  claim every socket: Socket {
    result.has(socket) == (@has(socket) and socket.channel() == channel)
  }

  claim result.size() == @count_in(channel)

  proof only_channel_counts(self, channel, socket_count)
  @intersection(SocketSet.of_channel(channel))
}

// Returns all eight sockets of each channel in which this set has any.
pub fn SocketSet.whole_channels(self) -> SocketSet {
  claim every socket: Socket { result.has(socket) == @touches(socket.channel()) }

  whole = SocketSet { bits: U128 { high: fill_bytes(@bits.high), low: fill_bytes(@bits.low) } }
  prove every socket: Socket { whole.has(socket) == @touches(socket.channel()) } by {
    filled_if_touched(self, socket)
  }

  whole
}

// Turns each byte that isn't zero into 0xff.
fn fill_bytes(word: u64) -> u64 {
  // Adding 0x7f to a byte's low seven bits carries into its top bit if any of them is set.
  low_bits: u64 = 0x7f7f_7f7f_7f7f_7f7f
  top_bits = (((word & low_bits) + low_bits) | word) & ~low_bits
  (top_bits >> 7) * 0xff
}

// Returns the sockets in rising order.
pub fn SocketSet.list(self) -> List<Socket> {
  claim every socket: Socket { result.has(socket) == @has(socket) }
  claim result.size == @size()
  claim every later in 0..result.size {
    every earlier in 0..later { result[earlier] < result[later] }
  }

  var sockets = List<Socket>()
  for number in 0..socket_count {
    invariant sockets.size == @count_between(0, number)

    if @has(Socket(number)) { sockets.push(Socket(number)) }
  }

  sockets
}

// Returns the `count` sockets with the lowest numbers, or none if the set has fewer than that.
pub fn SocketSet.lowest(self, count: Size) -> SocketSet? {
  claim (result is none) == (@size() < count)
  claim if result is some(chosen) { chosen.size() == count and chosen.is_start_of(self) }

  if @size() < count { return none }

  // This is a binary search for the first `end` that has enough sockets below it.
  var low = 0, high = socket_count
  while low < high {
    invariant 0 <= low <= high <= socket_count
    invariant low == 0 or @below(low - 1).size() < count
    invariant count <= @below(high).size()
    decreases high - low

    middle = (low + high) / 2
    if @below(middle).size() < count { low = middle + 1 } else { high = middle }
  }

  proof if low > 0 { one_more_bit(self, low - 1) }
  prove if low == 0 { @below(low).size() == 0 }
  prove if low > 0 { @below(low).size() <= @below(low - 1).size() + 1 }
  @below(low)
}

// Keeps the sockets whose numbers are less than `end`.
fn SocketSet.below(self, end: Size) -> SocketSet {
  claim every socket: Socket { result.has(socket) == (@has(socket) and Int(socket) < end) }

  SocketSet { bits: @bits.bit_and(u128.max_value.shl(end).bit_not()) }
}

// The rest of this file is for proofs, and is never compiled.

// Whether any of the channel's sockets is in this set.
pub spec fn SocketSet.touches(self, channel: Channel) -> Bool {
  any socket: Socket { @has(socket) and socket.channel() == channel }
}

// Counts those of the channel's eight sockets that are in this set, one at a time.
pub spec fn SocketSet.count_in(self, channel: Channel) -> Int {
  claim 0 <= result <= 8 and (result > 0) == @touches(channel)

  first = 8 * Int(channel)
  @count_between(first, first + 8)
}

pub spec fn SocketSet.has_all(self, other: SocketSet) -> Bool {
  every socket: Socket {
    if other.has(socket) { @has(socket) }
  }
}

// Whether this set has only sockets of `whole`, and skips none of them on the way to its last.
pub spec fn SocketSet.is_start_of(self, whole: SocketSet) -> Bool {
  every socket: Socket {
    if @has(socket) {
      whole.has(socket) and every lower: Socket {
        if lower < socket and whole.has(lower) { @has(lower) }
      }
    }
  }
}

// Counts the set's sockets in `first..end`, one at a time.
internal spec fn SocketSet.count_between(self, first: Int, end: Int) -> Int {
  claim 0 <= result <= max(end - first, 0)
  claim if 0 <= first and end <= socket_count {
    (result > 0) == any socket: Socket { @has(socket) and first <= Int(socket) < end }
  }

  if 0 <= first < end <= socket_count {
    @count_between(first, end - 1) + Int(@has(Socket(end - 1)))
  } else {
    0
  }
}

pub proof fn equal_if_same_sockets(a: SocketSet, b: SocketSet) {
  require every socket: Socket { a.has(socket) == b.has(socket) }

  claim a == b

  prove a.difference(b).is_empty()
  prove b.difference(a).is_empty()
}

// Counting a mask's bits gives the same answer as counting its sockets.
proof fn ones_are_sockets(set: SocketSet, end: Int) {
  require 0 <= end <= socket_count
  decreases end

  claim set.below(end).bits.count_ones() == set.count_between(0, end)

  if end > 0 {
    ones_are_sockets(set, end - 1)
    one_more_bit(set, end - 1)
  }
}

proof fn one_more_bit(set: SocketSet, end: Int) {
  require 0 <= end < socket_count

  claim set.below(end + 1).bits.count_ones()
    == set.below(end).bits.count_ones() + Int(set.has(Socket(end)))

  before = set.below(end).bits
  next = SocketSet.only(Socket(end)).bits
  prove before.bit_and(next) == u128.zero
  prove next.count_ones() == 1
  prove set.below(end + 1).bits == if set.has(Socket(end)) { before.bit_or(next) } else { before }
  ones_add_up(before.low, next.low)
  ones_add_up(before.high, next.high)
}

proof fn ones_add_up(a: u64, b: u64) {
  claim if a & b == 0 { (a | b).count_ones() == a.count_ones() + b.count_ones() }
}

pub proof fn sizes_add_up(a: SocketSet, b: SocketSet) {
  require every socket: Socket { not (a.has(socket) and b.has(socket)) }

  claim a.union(b).size() == a.size() + b.size()

  prove a.intersection(b).is_empty()

  ones_add_up(a.bits.low, b.bits.low)
  ones_add_up(a.bits.high, b.bits.high)
}

pub proof fn size_after_move(set: SocketSet, from: Socket, to: Socket) {
  require set.has(from), not set.has(to)

  claim set.excluding(from).including(to).size() == set.size()

  one_more_socket(set, from, 0, socket_count)
  one_more_socket(set.excluding(from), to, 0, socket_count)
}

proof fn one_more_socket(set: SocketSet, socket: Socket, first: Int, end: Int) {
  require 0 <= first <= end <= socket_count
  decreases end

  claim set.including(socket).count_between(first, end)
    == set.count_between(first, end) + Int(first <= Int(socket) < end and not set.has(socket))
  claim set.excluding(socket).count_between(first, end)
    == set.count_between(first, end) - Int(first <= Int(socket) < end and set.has(socket))

  if first < end { one_more_socket(set, socket, first, end - 1) }
}

// Counting up through one channel's part of a set finds nothing before or after its eight sockets.
proof fn only_channel_counts(set: SocketSet, channel: Channel, end: Int) {
  require 0 <= end <= socket_count
  decreases end

  spec first = 8 * Int(channel)

  claim set.intersection(SocketSet.of_channel(channel)).count_between(0, end)
    == set.count_between(first, min(end, first + 8))

  if end > 0 { only_channel_counts(set, channel, end - 1) }
}

// The counts of the first few channels add up to the number of sockets in them.
pub proof fn channels_add_up<Line: Exact>(set: SocketSet, lines: [Line], count: fn(Line) -> Int) {
  require lines.size <= channel_count
  require every number, line in lines { count(line) == set.count_in(Channel(number)) }
  decreases lines.size

  claim lines.sum(count) == set.count_between(0, 8 * lines.size)

  if lines.size > 0 {
    last = lines.size - 1
    channels_add_up(set, lines[..last], count)
    counts_join(set, 8 * last, 8 * lines.size)
  }
}

proof fn counts_join(set: SocketSet, middle: Int, end: Int) {
  require 0 <= middle <= end <= socket_count
  decreases end

  claim set.count_between(0, end) == set.count_between(0, middle) + set.count_between(middle, end)

  if middle < end { counts_join(set, middle, end - 1) }
}

proof fn filled_if_touched(set: SocketSet, socket: Socket) {
  spec filled = SocketSet {
    bits: U128 { high: fill_bytes(set.bits.high), low: fill_bytes(set.bits.low) },
  }

  claim filled.has(socket) == set.touches(socket.channel())

  in_channel = set.in_channel(socket.channel())
  prove filled.has(socket) == (in_channel.bits != u128.zero) by bits
  prove in_channel.is_empty() == (not set.touches(socket.channel()))
}
