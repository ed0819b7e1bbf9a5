// Tracks which of a burn-in board's 128 sockets hold parts, have failed or are masked, and plans
// where to place a lot of parts.

pub module

must be proved

import ./sockets

pub type Socket = sockets.Socket
pub type SocketSet = sockets.SocketSet

pub type Board {
  pub readonly occupied: SocketSet,
  pub readonly failed: SocketSet,
  pub readonly masked: SocketSet,
}
  // No socket is both occupied and failed or masked.
  claim every socket: Socket {
    if @occupied.has(socket) { not @failed.has(socket) and not @masked.has(socket) }
  }

pub Board is Equal

pub data SocketOccupied { socket: Socket }

SocketOccupied is Shown {
  fn text(self) -> Text {
    "socket {@socket} holds a part, so unload it before masking it"
  }
}

pub data NotEnoughSockets { wanted: Size, free: Size }

NotEnoughSockets is Shown {
  fn text(self) -> Text {
    "can't place {@wanted.with_noun("part", "parts")} with {@free.with_noun("socket", "sockets")} free"
  }
}

// Returns an empty board, all of whose sockets are usable.
pub fn Board.new() -> Board {
  claim every socket: Socket { result.is_usable(socket) }

  nothing = SocketSet.empty()
  Board { occupied: nothing, failed: nothing, masked: nothing }
}

// Returns the sockets that could take a part now.
pub fn Board.usable(self) -> SocketSet {
  claim every socket: Socket { result.has(socket) == @is_usable(socket) }

  @occupied.union(@failed).union(@masked).complement()
}

// Returns the sockets that `place` would fill, which are the usable ones with the lowest numbers.
pub fn Board.plan(self, count: Size) -> SocketSet fails NotEnoughSockets {
  spec free_now = @usable().size()

  claim if count <= free_now {
    succeeds and result.size() == count and result.is_start_of(@usable())
  } else {
    fails NotEnoughSockets { wanted, free } and wanted == count and free == free_now
  }

  usable = @usable()
  usable.lowest(count) else fail NotEnoughSockets { wanted: count, free: usable.size() }
}

// Places a whole lot of `count` parts and returns their sockets, or fails and places none.
pub fn Board.place(edit self, count: Size) -> SocketSet fails NotEnoughSockets {
  spec free_before = (old self).usable().size()

  claim if count <= free_before {
    succeeds and result.size() == count and result == (old self).plan(count)
  } else {
    fails NotEnoughSockets { wanted, free } and wanted == count and free == free_before
  }

  claim if fails { self == old self }
  claim if succeeds {
    self == Board { ..old self, occupied: (old @occupied).union(result) }
  }

  // No part goes where it can't be tested, and none lands on another.
  claim if succeeds {
    every socket: Socket {
      if result.has(socket) { (old self).is_usable(socket) }
    }
  }

  claim if succeeds { @occupied.size() == (old @occupied).size() + count }

  lot = @plan(count)
  proof sockets.sizes_add_up(@occupied, lot)
  @occupied = @occupied.union(lot)
  lot
}

// Takes the parts out of these sockets, and returns the sockets that held one.
pub fn Board.unload(edit self, chosen: SocketSet) -> SocketSet {
  claim result == (old @occupied).intersection(chosen)
  claim self == Board { ..old self, occupied: (old @occupied).difference(chosen) }

  emptied = @occupied.intersection(chosen)
  @occupied = @occupied.difference(chosen)
  emptied
}

// Takes an empty socket out of use for maintenance.
pub fn Board.mask(edit self, socket: Socket) fails SocketOccupied {
  claim fails == (old @occupied).has(socket)
  claim if fails { self == old self }
  claim if succeeds {
    self == Board { ..old self, masked: (old @masked).including(socket) }
  }

  if @occupied.has(socket) { fail SocketOccupied { socket } }
  @masked = @masked.including(socket)
}

pub fn Board.unmask(edit self, socket: Socket) {
  claim self == Board { ..old self, masked: (old @masked).excluding(socket) }

  @masked = @masked.excluding(socket)
}

// Records that a socket has failed. Returns true if it held a part, which is now off the record and
// has to be pulled from the board.
pub fn Board.report_failure(edit self, socket: Socket) -> Bool {
  claim result == (old @occupied).has(socket)
  claim self == Board {
    ..old self,
    occupied: (old @occupied).excluding(socket),
    failed: (old @failed).including(socket),
  }

  held_part = @occupied.has(socket)
  @occupied = @occupied.excluding(socket)
  @failed = @failed.including(socket)
  held_part
}

// Records that a failed socket has been repaired.
pub fn Board.clear_failure(edit self, socket: Socket) {
  claim self == Board { ..old self, failed: (old @failed).excluding(socket) }

  @failed = @failed.excluding(socket)
}

// The rule for where a part may go, stated for one socket. It's only for claims.
pub spec fn Board.is_usable(self, socket: Socket) -> Bool {
  not @occupied.has(socket) and not @failed.has(socket) and not @masked.has(socket)
}
