// Tracks which of a burn-in board's 128 sockets hold parts, have failed or are masked, and plans
// where to place a lot of parts. This file has the board's rules, and then its calls. Its parts
// have the calls' refusals, the report for the log, and saving and loading.

pub module

must be proved
must not panic
must terminate

import ./record { Contents }
import ./short_order { ShortOrder }
import ./sockets { channel_count, socket_count }

part refusals, report, saving

pub type Socket = sockets.Socket
pub type Channel = sockets.Channel
pub type SocketSet = sockets.SocketSet

// ## Rules

// The rule for where a part may go, stated for one socket. It's only for claims.
pub spec fn Board.is_usable(self, socket: Socket) -> Bool {
  not @occupied.has(socket)
    and not @to_pull.has(socket)
    and not @failed.has(socket)
    and not @masked.has(socket)
    and not @shorted.touches(socket.channel())
}

pub type Board {
  pub readonly occupied: SocketSet,
  pub readonly failed: SocketSet,
  pub readonly masked: SocketSet,
  pub readonly shorted: SocketSet,
  // The occupied sockets whose parts sat through a short, even one that has since been cleared.
  pub readonly suspect: SocketSet,
  // The failed sockets that still hold a part.
  pub readonly to_pull: SocketSet,
  order: ShortOrder,
}
  // No socket is both occupied and failed or masked.
  claim every socket: Socket {
    if @occupied.has(socket) { not @failed.has(socket) and not @masked.has(socket) }
  }

  claim @occupied.has_all(@suspect)

  // Any part in a channel that's down was there for the short, and so is suspect. Unlike the rules
  // on methods below, this also stops a function that builds a new board from adding a part there.
  claim every socket: Socket {
    if @occupied.has(socket) and @shorted.touches(socket.channel()) { @suspect.has(socket) }
  }

  // A socket stays failed while it has a part to pull, which keeps later lots off that part.
  claim @failed.has_all(@to_pull)

  claim every socket: Socket { @order.has(socket) == @shorted.has(socket) }

  // The rest are about changes, and also bind any method that's added later.

  // No part goes into a socket that was masked or failed, or that shares a driver with a short.
  // This doesn't use `is_usable`, so that a slip there can't loosen it.
  claim every method {
    every socket: Socket {
      if @occupied.has(socket) and not (old @occupied).has(socket) {
        not (old @masked).has(socket) and not (old @failed).has(socket) and every short: Socket {
          if (old @shorted).has(short) or @shorted.has(short) { Int(short) / 8 != Int(socket) / 8 }
        }
      }
    }
  }

  // A part that lands on another leaves `occupied` as it was, so the rule above can't see it. Only
  // list a method here if it claims, as these do, that each socket it fills was empty.
  claim every method except [place, move] { (old @occupied).has_all(@occupied) }

  // A part, a mask, a failure or a short leaves the record only by a call that's meant to remove
  // it.
  claim every method except [unload, report_failure, move] { @occupied.has_all(old @occupied) }
  claim every method except [unload] { @to_pull.has_all(old @to_pull) }
  claim every method except [unmask] { @masked.has_all(old @masked) }
  claim every method except [clear_failure] { @failed.has_all(old @failed) }
  claim every method except [clear_short] { @shorted.has_all(old @shorted) }

  // Only unloading loses a part, and a part to pull is always one that was placed. `move` claims
  // that the part it takes out is in its new socket.
  claim every method except [unload, move] { @occupied.union(@to_pull).has_all(old @occupied) }
  claim every method { (old @occupied).union(old @to_pull).has_all(@to_pull) }

  // A part becomes suspect when its channel gets a short, and stays so for as long as its socket is
  // occupied. No other part that stays in its socket is suspect.
  claim every method {
    every socket: Socket {
      if (old @occupied).has(socket) {
        @suspect.has(socket)
          == (@occupied.has(socket)
            and ((old @suspect).has(socket)
              or @shorted.difference(old @shorted).touches(socket.channel())))
      }
    }
  }

  // A new part isn't suspect. `move` claims that a part takes its mark with it.
  claim every method except [move] { (old @occupied).has_all(@suspect) }

  // Each short needs its own repair, so no call takes two of them off the record.
  claim every method {
    every cleared: Socket {
      if (old @shorted).has(cleared) and not @shorted.has(cleared) {
        @shorted.has_all((old @shorted).excluding(cleared))
      }
    }
  }

  // Shorts keep their order while they're on the record, and a new one comes after the rest.
  claim every method {
    every kept: Socket {
      every other: Socket {
        if (old @shorted).has(kept) and @shorted.has(kept) and @shorted.has(other) {
          @shorted_before(kept, other)
            == if (old @shorted).has(other) {
              (old self).shorted_before(kept, other)
            } else {
              other.channel() == kept.channel()
            }
        }
      }
    }
  }

  // Nothing rewrites the cause of a channel while that short is on the record. This follows from
  // the claim above, but doesn't use `shorted_before`, so that a slip there can't loosen it. It
  // also saves a caller's proof about a cause from a long search.
  claim every method {
    every channel: Channel {
      if (old self).cause(channel) is some(cause) and @shorted.has(cause) {
        @cause(channel) == cause
      }
    }
  }

pub Board is Equal

// Whether two shorts of one channel are both on the record, and were reported in this order.
pub spec fn Board.shorted_before(self, earlier: Socket, later: Socket) -> Bool {
  @order.is_before(earlier, later)
}

// ## Calls

// Returns an empty board, all of whose sockets are usable.
pub fn Board.new() -> Board {
  claim every socket: Socket { result.is_usable(socket) }

  nothing = SocketSet.empty()
  Board {
    occupied: nothing,
    failed: nothing,
    masked: nothing,
    shorted: nothing,
    suspect: nothing,
    to_pull: nothing,
    order: ShortOrder.empty(),
  }
}

// Returns the sockets that could take a part now.
pub fn Board.usable(self) -> SocketSet {
  claim every socket: Socket { result.has(socket) == @is_usable(socket) }

  @occupied.union(@failed).union(@masked).union(@down()).complement()
}

// Returns every socket of the channels that have a short.
pub fn Board.down(self) -> SocketSet {
  claim every socket: Socket { result.has(socket) == @shorted.touches(socket.channel()) }

  @shorted.whole_channels()
}

// Returns the earliest reported of the shorts that keep the channel down, or none if it's up.
pub fn Board.cause(self, channel: Channel) -> Socket? {
  claim (result is not none) == @shorted.touches(channel)
  claim if result is some(socket) { @shorted.has(socket) and socket.channel() == channel }
  claim if result is some(socket) {
    every other: Socket {
      if @shorted.has(other) and other.channel() == channel and other != socket {
        @shorted_before(socket, other)
      }
    }
  }

  @order.earliest(channel)
}

// Returns the sockets that `place` would fill, which are the usable ones with the lowest numbers.
pub fn Board.plan(self, count: Size) -> SocketSet fails NotEnoughSockets {
  spec free_now = @usable().size()

  claim if count <= free_now {
    succeeds and result.size() == count and result.is_start_of(@usable())
  } else {
    fails NotEnoughSockets { wanted, free } and wanted == count and free == free_now
  }

  usable = @usable()
  usable.lowest(count) else fail NotEnoughSockets { wanted: count, free: usable.size() }
}

// Places a whole lot of `count` parts and returns their sockets, or fails and places none.
pub fn Board.place(edit self, count: Size) -> SocketSet fails NotEnoughSockets {
  spec free_before = (old self).usable().size()

  claim if count <= free_before {
    succeeds and result.size() == count and result == (old self).plan(count)
  } else {
    fails NotEnoughSockets { wanted, free } and wanted == count and free == free_before
  }

  claim if fails { self == old self }
  claim if succeeds {
    self == Board { ..old self, occupied: (old @occupied).union(result) }
  }

  // No part goes where it can't be tested, and none lands on another.
  claim if succeeds {
    every socket: Socket {
      if result.has(socket) { (old self).is_usable(socket) }
    }
  }

  claim if succeeds { @occupied.size() == (old @occupied).size() + count }

  lot = @plan(count)
  proof sockets.sizes_add_up(@occupied, lot)
  @occupied = @occupied.union(lot)
  lot
}

// Moves the part in an occupied socket to a usable one. A suspect part stays suspect.
pub fn Board.move(edit self, from: Socket, to: Socket) fails SocketNotOccupied | SocketNotUsable {
  claim if not (old @occupied).has(from) {
    fails SocketNotOccupied { socket } and socket == from
  } else if not (old self).is_usable(to) {
    fails SocketNotUsable { socket } and socket == to
  } else {
    succeeds
  }

  claim if fails { self == old self }
  claim if succeeds {
    self == Board {
      ..old self,
      occupied: (old @occupied).excluding(from).including(to),
      suspect: if (old @suspect).has(from) {
        (old @suspect).excluding(from).including(to)
      } else {
        old @suspect
      },
    }
  }

  // No part is added or lost, none lands on another, and no suspect part becomes a good one.
  claim @occupied.size() == (old @occupied).size() and @to_pull == old @to_pull
  claim @suspect.size() == (old @suspect).size()
  claim every other: Socket {
    if other != from and (old @occupied).has(other) { @occupied.has(other) }
  }

  if not @occupied.has(from) { fail SocketNotOccupied { socket: from } }
  if not @usable().has(to) { fail SocketNotUsable { socket: to } }

  proof sockets.size_after_move(@occupied, from, to)
  proof if @suspect.has(from) { sockets.size_after_move(@suspect, from, to) }
  @occupied = @occupied.excluding(from).including(to)
  if @suspect.has(from) { @suspect = @suspect.excluding(from).including(to) }
}

// Takes the parts out of these sockets, failed or not, and returns the sockets that held one.
pub fn Board.unload(edit self, chosen: SocketSet) -> SocketSet {
  claim result == (old @occupied).union(old @to_pull).intersection(chosen)
  claim self == Board {
    ..old self,
    occupied: (old @occupied).difference(chosen),
    suspect: (old @suspect).difference(chosen),
    to_pull: (old @to_pull).difference(chosen),
  }

  emptied = @occupied.union(@to_pull).intersection(chosen)
  @occupied = @occupied.difference(chosen)
  @suspect = @suspect.difference(chosen)
  @to_pull = @to_pull.difference(chosen)
  emptied
}

// Takes a socket that isn't occupied out of use for maintenance.
pub fn Board.mask(edit self, socket: Socket) fails SocketOccupied {
  claim fails == (old @occupied).has(socket)
  claim if fails SocketOccupied { socket: named } { named == socket }
  claim if fails { self == old self }
  claim if succeeds {
    self == Board { ..old self, masked: (old @masked).including(socket) }
  }

  if @occupied.has(socket) { fail SocketOccupied { socket } }
  @masked = @masked.including(socket)
}

pub fn Board.unmask(edit self, socket: Socket) {
  claim self == Board { ..old self, masked: (old @masked).excluding(socket) }

  @masked = @masked.excluding(socket)
}

// Records that a socket has failed. Returns true if it was occupied, and then it's in `to_pull`
// until it's unloaded.
pub fn Board.report_failure(edit self, socket: Socket) -> Bool {
  claim result == (old @occupied).has(socket)
  claim self == Board {
    ..old self,
    occupied: (old @occupied).excluding(socket),
    failed: (old @failed).including(socket),
    suspect: (old @suspect).excluding(socket),
    to_pull: if result { (old @to_pull).including(socket) } else { old @to_pull },
  }

  held_part = @occupied.has(socket)
  if held_part { @to_pull = @to_pull.including(socket) }
  @occupied = @occupied.excluding(socket)
  @suspect = @suspect.excluding(socket)
  @failed = @failed.including(socket)
  held_part
}

// Records that a failed socket has been repaired. Any part in it has to be unloaded first.
pub fn Board.clear_failure(edit self, socket: Socket) fails PartNotPulled {
  claim fails == (old @to_pull).has(socket)
  claim if fails PartNotPulled { socket: named } { named == socket }
  claim if fails { self == old self }
  claim if succeeds {
    self == Board { ..old self, failed: (old @failed).excluding(socket) }
  }

  if @to_pull.has(socket) { fail PartNotPulled { socket } }
  @failed = @failed.excluding(socket)
}

// Records a short, which takes down the socket's whole channel. Returns the channel's occupied
// sockets, whose parts' burn-in can no longer be trusted. They become suspect, and stay occupied
// until they're unloaded.
pub fn Board.report_short(edit self, socket: Socket) -> SocketSet {
  spec channel = socket.channel()

  claim result == @occupied.in_channel(channel) and @suspect.has_all(result)
  claim self == Board {
    ..old self,
    shorted: (old @shorted).including(socket),
    order: @order,
    suspect: @suspect,
  }

  claim if (old @shorted).has(socket) { self == old self }
  claim every other: Channel {
    @cause(other)
      == if other == channel {
        some((old self).cause(other) else socket)
      } else {
        (old self).cause(other)
      }
  }

  claim every other: Socket {
    @is_usable(other) == ((old self).is_usable(other) and other.channel() != channel)
  }

  if not @shorted.has(socket) {
    @shorted = @shorted.including(socket)
    @order.add(socket, @shorted)
    @suspect = @suspect.union(@occupied.in_channel(socket.channel()))
  }

  @occupied.in_channel(socket.channel())
}

// Records that one socket's short has been repaired. Its channel stays down until its last short is
// cleared, and even then its sockets that are masked, failed or occupied stay that way.
pub fn Board.clear_short(edit self, socket: Socket) {
  spec channel = socket.channel()

  claim self == Board { ..old self, shorted: (old @shorted).excluding(socket), order: @order }
  claim if not (old @shorted).has(socket) { self == old self }
  claim every other: Channel {
    if other != channel { @cause(other) == (old self).cause(other) }
  }

  claim every other: Socket {
    @is_usable(other)
      == if other.channel() == channel and not @shorted.touches(channel) {
        not (old @occupied).has(other)
          and not (old @failed).has(other)
          and not (old @masked).has(other)
      } else {
        (old self).is_usable(other)
      }
  }

  if @shorted.has(socket) {
    @shorted = @shorted.excluding(socket)
    @order.remove(socket)
  }
}
