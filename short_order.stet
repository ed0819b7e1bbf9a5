// The order in which each channel's shorts were reported, which decides the channel's cause. Only
// this module knows how that order is stored.

import ./sockets { Channel, Socket, SocketSet, channel_count, socket_count, sockets_per_channel }

// A short's place among those of its channel. The earliest is 1, and a socket with no short is 0.
type Rank = u8 where it <= sockets_per_channel

const no_short = 0
const earliest_rank = 1

// Lists would be simpler than a rank for each socket, but a Board would stop being a plain value.
pub type ShortOrder { ranks: [Rank; socket_count] }
  // A channel's shorts are ranked from 1 with no ties or gaps, so the same shorts in the same order
  // are equal, however they got there.
  claim every socket: Socket { @ranks[Int(socket)] <= @count_in(socket.channel()) }
  claim every socket: Socket {
    every other: Socket {
      if @has(socket) and other != socket and other.channel() == socket.channel() {
        @ranks[Int(other)] != @ranks[Int(socket)]
      }
    }
  }
  claim every channel: Channel {
    every rank in 1..=@count_in(channel) {
      any socket: Socket { socket.channel() == channel and @ranks[Int(socket)] == rank }
    }
  }

pub ShortOrder is Equal

pub spec fn ShortOrder.has(self, socket: Socket) -> Bool { @ranks[Int(socket)] > 0 }

// Whether these are two shorts of one channel, and were reported in this order.
pub spec fn ShortOrder.is_before(self, earlier: Socket, later: Socket) -> Bool {
  earlier.channel() == later.channel() and 0 < @ranks[Int(earlier)] < @ranks[Int(later)]
}

spec fn ShortOrder.count_in(self, channel: Channel) -> Int {
  first = 8 * Int(channel)
  @ranks[first..first + 8].count(rank => rank > 0)
}

pub fn ShortOrder.empty() -> ShortOrder {
  claim every socket: Socket { not result.has(socket) }

  ShortOrder { ranks: [no_short; socket_count] }
}

// Returns the channel's earliest short, or none if it has no shorts.
pub fn ShortOrder.earliest(self, channel: Channel) -> Socket? {
  claim (result is not none) == any socket: Socket { @has(socket) and socket.channel() == channel }
  claim if result is some(socket) {
    @has(socket) and socket.channel() == channel and every other: Socket {
      if @has(other) and other.channel() == channel and other != socket {
        @is_before(socket, other)
      }
    }
  }

  (start, end) = channel.socket_range()
  offset = try @ranks[start..end].find(earliest_rank)
  Socket(start + offset)
}

// Puts a new short after the others of its channel. The caller passes the set of all shorts, this
// one included, since that's quicker to count than the ranks.
pub fn ShortOrder.add(edit self, socket: Socket, shorted: SocketSet) {
  proved require not @has(socket)
  proved require every other: Socket { shorted.has(other) == (@has(other) or other == socket) }

  claim every other: Socket { @has(other) == ((old self).has(other) or other == socket) }
  claim every earlier: Socket {
    every later: Socket {
      @is_before(earlier, later)
        == if later == socket {
          (old self).has(earlier) and earlier.channel() == socket.channel()
        } else {
          (old self).is_before(earlier, later)
        }
    }
  }

  channel = socket.channel()
  @ranks[Int(socket)] = Rank(shorted.in_channel(channel).size())
  proof same_count(@ranks, shorted, 8 * Int(channel), 8 * Int(channel) + 8)
}

// Takes a short out, and moves those that came after it up by one.
pub fn ShortOrder.remove(edit self, socket: Socket) {
  proved require @has(socket)

  claim every other: Socket { @has(other) == ((old self).has(other) and other != socket) }
  claim every earlier: Socket {
    every later: Socket {
      @is_before(earlier, later)
        == ((old self).is_before(earlier, later) and earlier != socket and later != socket)
    }
  }

  removed = @ranks[Int(socket)]
  channel = socket.channel()
  (start, end) = channel.socket_range()
  for number in start..end {
    invariant every at in 0..socket_count {
      @ranks[at] == (old @ranks)[at] - Int(start <= at < number and (old @ranks)[at] > removed)
    }

    if @ranks[number] > removed { @ranks[number] -= 1 }
  }

  @ranks[Int(socket)] = no_short

  // Each rank from the removed one up is now held by the short that had the next.
  prove every rank in 1..=@count_in(channel) {
    any other: Socket { other.channel() == channel and @ranks[Int(other)] == rank }
  } by {
    spec was = if rank < removed { rank } else { rank + 1 }
    prove any other: Socket {
      other.channel() == channel and (old @ranks)[Int(other)] == was
    }
  }
}

// Returns the shorts by rising channel, and then in the order that they were reported.
pub fn ShortOrder.list(self) -> List<Socket> {
  claim @is_listed_by(result) and result.size <= socket_count

  var shorts = List<Socket>()
  for number, rank in @ranks {
    invariant every socket: Socket {
      shorts.has(socket) == (@has(socket) and Int(socket) < number)
    }

    invariant every later in 0..shorts.size {
      every earlier in 0..later { shorts[earlier] < shorts[later] }
    }

    if rank != no_short { shorts.push(Socket(number)) }
  }

  shorts.sorted_by(short => (Int(short.channel()), @ranks[Int(short)]))
}

// Undoes `list`. Returns none if a socket is repeated, or the shorts don't go by rising channel.
pub fn ShortOrder.from_list(shorts: [Socket]) -> ShortOrder? {
  claim if result is some(order) { order.list() == shorts }
  claim every listed: ShortOrder {
    if listed.list() == shorts { result == listed }
  }

  // A list has no ranks, so its shorts are added again in turn. That ranks them just as they were
  // when they were first reported, with no second copy of the rule.
  var order = ShortOrder.empty(), shorted = SocketSet.empty()
  for at, short in shorts {
    invariant order.is_listed_by(shorts[..at])
    invariant every socket: Socket { shorted.has(socket) == order.has(socket) }

    if shorted.has(short) { return none }
    if at > 0 and short.channel() < shorts[at - 1].channel() { return none }
    shorted = shorted.including(short)
    order.add(short, shorted)
  }

  proof one_list_of_shorts(order, order.list(), shorts)
  prove every listed: ShortOrder {
    if listed.list() == shorts { listed == order }
  } by {
    same_ranks(listed, order, shorts, sockets_per_channel)
  }

  order
}

pub fn ShortOrder.sockets(self) -> SocketSet {
  claim every socket: Socket { result.has(socket) == @has(socket) }

  var set = SocketSet.empty()
  for channel in 0..channel_count {
    // Most channels have no shorts, and one comparison skips all of their sockets.
    (start, end) = Channel(channel).socket_range()
    if @ranks[start..end] == [no_short; sockets_per_channel] { continue }

    for number in start..end {
      invariant every socket: Socket { set.has(socket) == (@has(socket) and Int(socket) < number) }

      if @ranks[number] != no_short { set = set.including(Socket(number)) }
    }
  }

  set
}

// ## Proofs

// Counting the shorts in `start..end` gives the same answer by their set as by their ranks.
proof fn same_count(ranks: [Rank; socket_count], shorted: SocketSet, start: Int, end: Int) {
  require every socket: Socket { shorted.has(socket) == (ranks[Int(socket)] > 0) }
  require 0 <= start <= end <= socket_count
  decreases end

  claim shorted.count_between(start, end) == ranks[start..end].count(rank => rank > 0)

  if start < end { same_count(ranks, shorted, start, end - 1) }
}

// The rest show that an order has just one list, and a list just one order. That's why a record,
// which has only the list, loses nothing.

// Whether these are the shorts, by rising channel and then in the order that they were reported.
spec fn ShortOrder.is_listed_by(self, shorts: [Socket]) -> Bool {
  (every socket: Socket { shorts.has(socket) == @has(socket) }) and every later in 0..shorts.size {
    every earlier in 0..later {
      shorts[earlier].channel() < shorts[later].channel()
        or @is_before(shorts[earlier], shorts[later])
    }
  }
}

// Two lists of one order are the same. They agree as far as the shorter goes, and the longer can't
// have a short that the other lacks.
proof fn one_list_of_shorts(order: ShortOrder, a: [Socket], b: [Socket]) {
  require order.is_listed_by(a), order.is_listed_by(b)

  claim a == b

  same_start(order, a, b, min(a.size, b.size))
  prove if a.size < b.size { a.has(b[a.size]) }
  prove if b.size < a.size { b.has(a[b.size]) }  // The prover can find this half by itself.
}

// Two lists of one order agree up to `end`. Where they first differed, each would have the other's
// short later on, and so each of those two shorts would come before the other.
proof fn same_start(order: ShortOrder, a: [Socket], b: [Socket], end: Int) {
  require order.is_listed_by(a), order.is_listed_by(b), 0 <= end <= min(a.size, b.size)
  decreases end

  claim every at in 0..end { a[at] == b[at] }

  if end > 0 {
    same_start(order, a, b, end - 1)
    prove a.has(b[end - 1]) and b.has(a[end - 1])
  }
}

// Two orders that have the same list give the same shorts each rank up to `highest`.
proof fn same_ranks(a: ShortOrder, b: ShortOrder, shorts: [Socket], highest: Int) {
  require a.is_listed_by(shorts), b.is_listed_by(shorts), 0 <= highest <= sockets_per_channel
  decreases highest

  claim every socket: Socket {
    if min(a.ranks[Int(socket)], b.ranks[Int(socket)]) <= highest {
      a.ranks[Int(socket)] == b.ranks[Int(socket)]
    }
  }

  if highest > 0 {
    same_ranks(a, b, shorts, highest - 1)
    prove every socket: Socket {
      every other: Socket { a.is_before(socket, other) == b.is_before(socket, other) }
    }

    prove every socket: Socket {
      if a.ranks[Int(socket)] == highest { b.ranks[Int(socket)] == highest }
    } by {
      prove any other: Socket {
        other.channel() == socket.channel() and b.ranks[Int(other)] == highest
      }
    }

    // The prover can find this, but it's the other half of the reason.
    prove every socket: Socket {
      if b.ranks[Int(socket)] == highest { a.ranks[Int(socket)] == highest }
    } by {
      prove any other: Socket {
        other.channel() == socket.channel() and a.ranks[Int(other)] == highest
      }
    }
  }
}
