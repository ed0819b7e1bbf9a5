// Compares a Board with a plain model that's written from the spec, and uses no masks.
import burnin {
  Board, Channel, ChannelCounts, NotEnoughSockets, PartNotPulled, Socket, SocketNotOccupied,
  SocketNotUsable, SocketOccupied, SocketSet,
}
import crc

// Each list holds socket numbers. The shorts are in the order that they were first reported.
type Model {
  occupied: List<Int> = [],
  failed: List<Int> = [],
  masked: List<Int> = [],
  shorts: List<Int> = [],
  suspect: List<Int> = [],
  to_pull: List<Int> = [],
}

fn Model.usable(self) -> List<Int> {
  List.filled_by(128, socket => socket).filter(socket => {
    is_down = @shorts.any(short => short / 8 == socket / 8)
    holds_part = @occupied.has(socket) or @to_pull.has(socket)
    not (is_down or holds_part or @failed.has(socket) or @masked.has(socket))
  })
}

fn Model.record(self) -> Text {
  by_channel = List.filled_by(16, channel => within_channel(@shorts, channel)).flatten()
  lines = [
    "burn-in board 1",
    "occupied: {with_runs(@occupied)}",
    "failed: {with_runs(@failed)}",
    "masked: {with_runs(@masked)}",
    "shorted: {listed(by_channel.map(socket => "{socket}"))}",
    "suspect: {with_runs(@suspect)}",
    "to pull: {with_runs(@to_pull)}",
  ]

  body = lines.join("\n") + "\n"
  "{body}check: {crc.crc32(0, body).hex(8)}\n"
}

// Returns everything that makes this a board that can't exist, in the order that it's looked for.
fn Model.faults(self) -> List<Text> {
  var faults = List<Text>()
  for socket in 0..128 {
    if @occupied.has(socket) {
      if @failed.has(socket) { faults.push("socket {socket} is both occupied and failed") }
      if @masked.has(socket) { faults.push("socket {socket} is both occupied and masked") }
      if @shorts.any(short => short / 8 == socket / 8) and not @suspect.has(socket) {
        faults.push("socket {socket} sat through a short but isn't suspect")
      }
    } else if @suspect.has(socket) {
      faults.push("socket {socket} is suspect but isn't occupied")
    }

    if @to_pull.has(socket) and not @failed.has(socket) {
      faults.push("socket {socket} has a part to pull but isn't failed")
    }
  }

  faults
}

fn with_runs(sockets: [Int]) -> Text {
  firsts = sockets.filter(socket => not sockets.has(socket - 1)).sorted()
  lasts = sockets.filter(socket => not sockets.has(socket + 1)).sorted()
  listed(List.filled_by(firsts.size, at => {
    if firsts[at] == lasts[at] { "{firsts[at]}" } else { "{firsts[at]}-{lasts[at]}" }
  }))
}

fn listed(items: [Text]) -> Text {
  if items.is_empty() { "none" } else { items.join(", ") }
}

fn within_channel(sockets: [Int], channel: Int) -> List<Int> {
  sockets.filter(socket => socket / 8 == channel)
}

fn numbers(set: SocketSet) -> List<Int> { set.list().map(socket => Int(socket)) }

type LotSize = Int where 0 <= it <= 130

// A nearby step acts on the channel of the step before it, so that steps often meet.
type Offset = Int where 0 <= it < 8
type Target = anywhere(Socket) | nearby(Offset)

fn Target.after(self, number: Int) -> Int {
  match self {
    :anywhere(socket) => Int(socket)
    :nearby(offset) => number / 8 * 8 + offset
  }
}

type Action =
  | mask
  | unmask
  | report_failure
  | clear_failure
  | report_short
  | clear_short
  | unload(List<Socket>)
  | place(LotSize)
  | move(Target)

fn act(edit board: Board, edit model: Model, action: Action, number: Int) {
  socket = Socket(number)
  match action {
    :mask => if model.occupied.has(number) {
      expect board.mask(socket) fails SocketOccupied { socket }
    } else {
      board.mask(socket)
      model.masked.push_unique(number)
    }
    :unmask => {
      board.unmask(socket)
      model.masked.retain(other => other != number)
    }
    :report_failure => {
      expect board.report_failure(socket) == model.occupied.has(number)
      if model.occupied.has(number) { model.to_pull.push(number) }
      model.occupied.retain(other => other != number)
      model.suspect.retain(other => other != number)
      model.failed.push_unique(number)
    }
    :clear_failure => if model.to_pull.has(number) {
      expect board.clear_failure(socket) fails PartNotPulled { socket }
    } else {
      board.clear_failure(socket)
      model.failed.retain(other => other != number)
    }
    :report_short => {
      expect numbers(board.report_short(socket))
        == within_channel(model.occupied, number / 8).sorted()
      model.shorts.push_unique(number)
      for part in within_channel(model.occupied, number / 8) { model.suspect.push_unique(part) }
    }
    :clear_short => {
      board.clear_short(socket)
      model.shorts.retain(other => other != number)
    }
    :unload(others) => {
      chosen = others + [socket]
      emptied = (model.occupied + model.to_pull).filter(other => chosen.has(Socket(other)))
      expect numbers(board.unload(SocketSet.of(chosen))) == emptied.sorted()
      model.occupied.retain(other => not emptied.has(other))
      model.suspect.retain(other => not emptied.has(other))
      model.to_pull.retain(other => not emptied.has(other))
    }
    :place(count) => {
      usable = model.usable()
      if count <= usable.size {
        expect numbers(board.place(count)) == usable[..count]
        model.occupied.extend(usable[..count])
      } else {
        expect board.place(count) fails NotEnoughSockets { wanted: count, free: usable.size }
      }
    }
    :move(target) => {
      to = target.after(number)
      destination = Socket(to)
      if not model.occupied.has(number) {
        expect board.move(socket, destination) fails SocketNotOccupied { socket }
      } else if not model.usable().has(to) {
        expect board.move(socket, destination) fails SocketNotUsable { socket: destination }
      } else {
        board.move(socket, destination)
        model.occupied = model.occupied.map(part => if part == number { to } else { part })
        model.suspect = model.suspect.map(part => if part == number { to } else { part })
      }
    }
  }
}

fn expect_same(board: Board, model: Model) {
  usable = model.usable()
  expect numbers(board.occupied) == model.occupied.sorted()
  expect numbers(board.failed) == model.failed.sorted()
  expect numbers(board.masked) == model.masked.sorted()
  expect numbers(board.shorted) == model.shorts.sorted()
  expect numbers(board.suspect) == model.suspect.sorted()
  expect numbers(board.to_pull) == model.to_pull.sorted()
  expect numbers(board.usable()) == usable
  expect board.report() == List.filled_by(16, channel => ChannelCounts {
    channel: Channel(channel),
    occupied: within_channel(model.occupied, channel).size,
    failed: within_channel(model.failed, channel).size,
    masked: within_channel(model.masked, channel).size,
    shorted: within_channel(model.shorts, channel).size,
    usable: within_channel(usable, channel).size,
    suspect: within_channel(model.suspect, channel).size,
    to_pull: within_channel(model.to_pull, channel).size,
    cause: within_channel(model.shorts, channel).first().map(number => Socket(number)),
  })

  expect board.save() == model.record()
  expect Board.load(model.record()) == board
}

test "a board agrees with the model after every step" (steps: List<(Action, Target)>) {
  var board = Board.new(), model = Model {}, number = 0
  for (action, target) in steps {
    number = target.after(number)
    act(edit board, edit model, action, number)
    expect_same(board, model)
  }
}

// These steps keep to two channels, so that most of them meet a part.
test "a full board agrees with the model" (steps: List<(Action, Bool, Offset)>) {
  var board = Board.new(), model = Model {}
  act(edit board, edit model, :place(128), 0)
  for (action, is_high, offset) in steps {
    act(edit board, edit model, action, offset + if is_high { 64 } else { 56 })
    expect_same(board, model)
  }
}

// The runs above seldom pile shorts up, so these keep to the shorts of one channel.
test "a channel's shorts agree with the model" (channel: Channel, steps: List<(Bool, Offset)>) {
  var board = Board.new(), model = Model {}
  for (is_reported, offset) in steps {
    action: Action = if is_reported { :report_short } else { :clear_short }
    act(edit board, edit model, action, Int(channel) * 8 + offset)
    expect_same(board, model)

    // The shorts that were cleared leave no trace.
    var rebuilt = Board.new()
    for number in model.shorts { _ = rebuilt.report_short(Socket(number)) }
    expect board == rebuilt
  }
}

// The runs above seldom move a suspect part, so this tries sockets in each state at both ends.
test "every move among four channels agrees with the model" {
  var board = Board.new(), model = Model {}
  act(edit board, edit model, :place(128), 0)

  // Channels 6 to 9 each get two good parts, one to pull, and a failed and a masked socket.
  for first in 48..80 by 8 {
    for offset in 3..8 { act(edit board, edit model, :unload([]), first + offset) }
    for offset in 2..4 { act(edit board, edit model, :report_failure, first + offset) }
    act(edit board, edit model, :mask, first + 4)
  }

  // Channel 7 is down, and channel 8 was.
  for short in [63, 64] { act(edit board, edit model, :report_short, short) }
  act(edit board, edit model, :clear_short, 64)

  from = each(48..80)
  for to in 48..80 {
    var moved = copy board, moved_model = copy model
    act(edit moved, edit moved_model, :move(:anywhere(Socket(to))), from)
    expect_same(moved, moved_model)
  }
}

fn expect_loads_as(model: Model) {
  fault = model.faults().first()
  board = Board.load(model.record()) catch e {
    expect fault == "{e}"
    return
  }

  expect fault is none
  expect_same(board, model)
}

// The lines of a record that list sockets.
type Line = occupied | failed | masked | shorted | suspect | to_pull

fn Model.list_socket(edit self, socket: Int, lines: [Line]) {
  for line in lines {
    match line {
      :occupied => @occupied.push(socket)
      :failed => @failed.push(socket)
      :masked => @masked.push(socket)
      :shorted => @shorts.push(socket)
      :suspect => @suspect.push(socket)
      :to_pull => @to_pull.push(socket)
    }
  }
}

// Returns every choice of lines, from none of them to all six.
fn choices_of_lines() -> List<List<Line>> {
  var choices: List<List<Line>> = [[]]
  for line in Line.all { choices.append(choices.map(chosen => chosen + [line])) }
  choices
}

expect Set.of(choices_of_lines()).size == 64

test "another tool's record loads as the model says, whichever lines two sockets are on" {
  (low, high) = each((0, 7), (63, 64), (126, 127))
  choices = choices_of_lines()
  for high_lines in choices {
    for low_lines in choices {
      var model = Model {}
      model.list_socket(high, high_lines)
      model.list_socket(low, low_lines)
      expect_loads_as(model)
    }
  }
}
