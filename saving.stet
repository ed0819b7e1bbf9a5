// Saves a board as a record, and loads one if its board can exist. The record's text is left to
// record.stet.

part of burnin

pub type UnreadableLine = record.UnreadableLine
pub type DamagedRecord = record.DamagedRecord

// The ways in which a socket can break a board's rules.
pub table Fault        | words: Str {
  occupied_and_failed  | "is both occupied and failed"
  occupied_and_masked  | "is both occupied and masked"
  down_not_suspect     | "sat through a short but isn't suspect"
  suspect_not_occupied | "is suspect but isn't occupied"
  to_pull_not_failed   | "has a part to pull but isn't failed"
}

// A record is intact, but describes a board that can't exist. This is its lowest socket at fault.
pub data ImpossibleBoard { socket: Socket, fault: Fault }

ImpossibleBoard is Shown {
  fn text(self) -> Text { "socket {@socket} {@fault.words}" }
}

// Returns the board's record, as eight lines of text for the caller to store.
pub fn Board.save(self) -> Text {
  claim result == record.record_text(@contents())

  record.write(@contents())
}

// Returns the board that a record describes. It never repairs a record, since a guess could put a
// part on a shorted driver. The text may be given as a file's bytes, which needn't be UTF-8.
pub fn Board.load(text: [u8]) -> Board fails UnreadableLine | DamagedRecord | ImpossibleBoard {
  claim every board: Board {
    if text == board.save() { succeeds and result == board }
  }

  // A copy loads too, though a lone carriage return may be refused (see `record.may_hide_a_byte`).
  claim every board: Board {
    if text.replace("\r\n", "\n") == board.save() and text.count_of('\r') != 1 {
      succeeds and result == board
    }
  }

  // Nothing in a record is repaired, dropped or guessed at.
  claim if succeeds { result.save() == text.replace("\r\n", "\n") }

  // A record that's cut short or has one character replaced is refused. A character is either one
  // byte, or isn't ASCII.
  claim every board: Board {
    if record.is_cut_short(text, board.save()) or record.has_one_change(text, board.save()) {
      fails
    }
  }

  claim if text.any(byte => byte >= 0x80) { fails }

  proof if not text.has('\r') { record.nothing_to_ignore(text) }
  Board.from_contents(record.read(text))
}

fn Board.from_contents(contents: Contents) -> Board fails ImpossibleBoard {
  proved require record.is_in_order(contents.shorts)
  claim every board: Board {
    if board.contents() == contents { succeeds and result == board }
  }

  claim if succeeds { result.contents() == contents }

  var shorts_only = Board.new()
  for at, short in contents.shorts {
    invariant shorts_only.has_shorts(contents.shorts[..at])

    _ = shorts_only.report_short(short)
  }

  down = shorts_only.down()
  for number in 0..socket_count {
    socket = Socket(number)
    if fault_at(contents, socket, down.has(socket)) is some(fault) {
      fail ImpossibleBoard { socket, fault }
    }
  }

  board = Board {
    ..shorts_only,
    occupied: contents.occupied,
    failed: contents.failed,
    masked: contents.masked,
    suspect: contents.suspect,
    to_pull: contents.to_pull,
  }

  proof one_list_of_shorts(board, board.contents().shorts, contents.shorts)
  prove every saved: Board {
    if saved.contents() == contents { saved == board }
  } by {
    same_ranks(saved, board, contents.shorts, sockets_per_channel)
  }

  board
}

// Returns the first of a board's rules that a record breaks at this socket, if it breaks any.
fn fault_at(contents: Contents, socket: Socket, is_down: Bool) -> Fault? {
  is_occupied = contents.occupied.has(socket)
  is_failed = contents.failed.has(socket)
  is_suspect = contents.suspect.has(socket)

  if is_occupied and is_failed { return :occupied_and_failed }
  if is_occupied and contents.masked.has(socket) { return :occupied_and_masked }
  if is_occupied and is_down and not is_suspect { return :down_not_suspect }
  if is_suspect and not is_occupied { return :suspect_not_occupied }
  if contents.to_pull.has(socket) and not is_failed { return :to_pull_not_failed }
  none
}

fn Board.contents(self) -> Contents {
  claim @has_shorts(result.shorts)
  claim record.is_in_order(result.shorts)

  Contents {
    occupied: @occupied,
    failed: @failed,
    masked: @masked,
    shorts: @shorted.list().sorted_by(short => (Int(short.channel()), @ranks[Int(short)])),
    suspect: @suspect,
    to_pull: @to_pull,
  }
}

// Whether these are the board's shorts, by rising channel and then in the order they were reported.
spec fn Board.has_shorts(self, shorts: [Socket]) -> Bool {
  (every socket: Socket { shorts.has(socket) == @shorted.has(socket) })
    and every later in 0..shorts.size {
      every earlier in 0..later {
        shorts[earlier].channel() < shorts[later].channel()
          or @shorted_before(shorts[earlier], shorts[later])
      }
    }
}

proof fn one_list_of_shorts(board: Board, a: [Socket], b: [Socket]) {
  require board.has_shorts(a), board.has_shorts(b)

  claim a == b

  same_start(board, a, b, min(a.size, b.size))
  prove if a.size < b.size { a.has(b[a.size]) }
  prove if b.size < a.size { b.has(a[b.size]) }
}

proof fn same_start(board: Board, a: [Socket], b: [Socket], end: Int) {
  require board.has_shorts(a), board.has_shorts(b), 0 <= end <= min(a.size, b.size)
  decreases end

  claim every at in 0..end { a[at] == b[at] }

  if end > 0 {
    same_start(board, a, b, end - 1)
    prove a.has(b[end - 1]) and b.has(a[end - 1])
  }
}

// Boards that have the same shorts in the same order give them the same ranks.
proof fn same_ranks(a: Board, b: Board, shorts: [Socket], highest: Int) {
  require a.has_shorts(shorts), b.has_shorts(shorts), 0 <= highest <= sockets_per_channel
  decreases highest

  claim a.shorted == b.shorted
  claim every socket: Socket {
    if min(a.ranks[Int(socket)], b.ranks[Int(socket)]) <= highest {
      a.ranks[Int(socket)] == b.ranks[Int(socket)]
    }
  }

  sockets.equal_if_same_sockets(a.shorted, b.shorted)
  if highest > 0 {
    same_ranks(a, b, shorts, highest - 1)
    prove every socket: Socket {
      every other: Socket {
        a.shorted_before(socket, other) == b.shorted_before(socket, other)
      }
    }

    prove every socket: Socket {
      if a.ranks[Int(socket)] == highest { b.ranks[Int(socket)] == highest }
    } by {
      prove any other: Socket {
        other.channel() == socket.channel() and b.ranks[Int(other)] == highest
      }
    }

    prove every socket: Socket {
      if b.ranks[Int(socket)] == highest { a.ranks[Int(socket)] == highest }
    } by {
      prove any other: Socket {
        other.channel() == socket.channel() and a.ranks[Int(other)] == highest
      }
    }
  }
}
