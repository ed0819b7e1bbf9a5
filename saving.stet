// Saves a board as a record, and loads one if its board can exist. The record's text is left to
// record.stet.

part of burnin

pub type UnreadableLine = record.UnreadableLine
pub type DamagedRecord = record.DamagedRecord

// The ways in which a socket can break a board's rules.
pub table Fault        | words: Str {
  occupied_and_failed  | "is both occupied and failed"
  occupied_and_masked  | "is both occupied and masked"
  down_not_suspect     | "sat through a short but isn't suspect"
  suspect_not_occupied | "is suspect but isn't occupied"
  to_pull_not_failed   | "has a part to pull but isn't failed"
}

// A record is intact, but describes a board that can't exist. This is its lowest socket at fault.
pub data ImpossibleBoard { socket: Socket, fault: Fault }

ImpossibleBoard is Shown {
  fn text(self) -> Text { "socket {@socket} {@fault.words}" }
}

// Returns the board's record, as eight lines of text for the caller to store.
pub fn Board.save(self) -> Text {
  claim result == record.record_text(@contents())

  record.write(@contents())
}

// Returns the board that a record describes. It never repairs a record, since a guess could put a
// part on a shorted driver. The text may be given as a file's bytes, which needn't be UTF-8.
pub fn Board.load(text: [u8]) -> Board fails UnreadableLine | DamagedRecord | ImpossibleBoard {
  // A saved record gives its board back, and so does a copy that has gained carriage returns.
  claim every board: Board {
    if record.is_intact_copy(text, board.save()) { succeeds and result == board }
  }

  // Nothing in a record is repaired, dropped or guessed at.
  claim if succeeds { result.save() == text.replace("\r\n", "\n") }

  // A record that's cut short or has one byte replaced is refused.
  claim every board: Board {
    if record.is_cut_short(text, board.save()) or record.has_one_change(text, board.save()) {
      fails
    }
  }

  // So is one with a character replaced by one of several bytes, since those are never ASCII.
  claim if text.any(byte => byte >= 0x80) { fails }

  Board.from_contents(record.read(text))
}

// Returns the board that has these contents, unless they break one of its rules.
fn Board.from_contents(contents: Contents) -> Board fails ImpossibleBoard {
  claim every board: Board {
    if board.contents() == contents { succeeds and result == board }
  }

  claim if succeeds { result.contents() == contents }

  shorted = contents.shorts.sockets()
  down = shorted.whole_channels()
  for number in 0..socket_count {
    socket = Socket(number)
    if fault_at(contents, socket, down.has(socket)) is some(fault) {
      fail ImpossibleBoard { socket, fault }
    }
  }

  prove every board: Board {
    if board.order == contents.shorts { board.shorted == shorted }
  } by {
    sockets.equal_if_same_sockets(board.shorted, shorted)
  }

  Board {
    occupied: contents.occupied,
    failed: contents.failed,
    masked: contents.masked,
    shorted,
    suspect: contents.suspect,
    to_pull: contents.to_pull,
    order: contents.shorts,
  }
}

// Returns the first of a board's rules that a record breaks at this socket, if it breaks any.
fn fault_at(contents: Contents, socket: Socket, is_down: Bool) -> Fault? {
  is_occupied = contents.occupied.has(socket)
  is_failed = contents.failed.has(socket)
  is_suspect = contents.suspect.has(socket)

  if is_occupied and is_failed { return :occupied_and_failed }
  if is_occupied and contents.masked.has(socket) { return :occupied_and_masked }
  if is_occupied and is_down and not is_suspect { return :down_not_suspect }
  if is_suspect and not is_occupied { return :suspect_not_occupied }
  if contents.to_pull.has(socket) and not is_failed { return :to_pull_not_failed }
  none
}

fn Board.contents(self) -> Contents {
  Contents {
    occupied: @occupied,
    failed: @failed,
    masked: @masked,
    shorts: @order,
    suspect: @suspect,
    to_pull: @to_pull,
  }
}
