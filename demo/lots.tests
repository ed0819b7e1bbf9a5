// Tests README.md's example of tracking lots. test/readme.sh checks that it's the same code.
import system { FakeLog, FakeStdout }

test "the example unloads what's left of the first lot" {
  var stdout = FakeStdout.new()
  code = with Console = edit stdout, Log = FakeLog.new() { main() }
  expect code == 0 and stdout.out.utf8_lossy() == "[0, 100]\n"
}

test "after a move, unloading a lot takes out its own parts" {
  var board = Board.new(), lots = List<SocketSet>()
  lots.push(board.place(3))
  move_part(edit board, edit lots, 1, 100)
  lots.push(board.place(2))
  expect lots.map(lot => lot.list()) == [[0, 2, 100], [1, 3]]
  expect take_out(edit board, edit lots, lots[0]).list() == [0, 2, 100]
  expect board.occupied.list() == [1, 3]
}

test "after a part is pulled from a failed socket, unloading its lot leaves the next part there" {
  var board = Board.new(), lots = List<SocketSet>()
  lots.push(board.place(3))
  _ = board.report_failure(1)
  _ = take_out(edit board, edit lots, SocketSet.only(1))
  board.clear_failure(1)
  lots.push(board.place(1))
  expect lots.map(lot => lot.list()) == [[0, 2], [1]]
  expect take_out(edit board, edit lots, lots[0]).list() == [0, 2]
  expect board.occupied.list() == [1]
}

// These keep to two channels and to small lots, so that steps often meet a part.
type Near = Int where 0 <= it < 10
type Few = Int where 0 <= it <= 4

type Step =
  | place(Few)
  | move(Near, Near)
  | report_failure(Near)
  | clear_failure(Near)
  | brief_short(Near)
  | pull(List<Near>)
  | unload_lot(Few)

// A part is labeled with its lot when it's placed, and stays in the list until it's taken out.
data Part { lot: Int, socket: Socket }

fn sockets_of(parts: [Part], lot: Int) -> SocketSet {
  SocketSet.of(parts.filter(part => part.lot == lot).map(part => part.socket))
}

test "each lot's set is where its own parts are, whatever happens to them" (steps: List<Step>) {
  var board = Board.new(), lots = List<SocketSet>(), parts = List<Part>()
  for step in [Step.place(3), :place(3)] + steps {
    match step {
      :place(count) => {
        lot = board.place(count) catch _ { continue }
        for socket in lot.list() { parts.push(Part { lot: lots.size, socket }) }
        lots.push(lot)
      }
      :move(from, to) => {
        is_allowed = board.occupied.has(Socket(from)) and board.usable().has(Socket(to))
        move_part(edit board, edit lots, Socket(from), Socket(to)) catch _ { expect not is_allowed }
        for edit part in parts {
          if is_allowed and part.socket == Socket(from) { part.socket = Socket(to) }
        }
      }
      :report_failure(number) => _ = board.report_failure(Socket(number))
      :clear_failure(number) => board.clear_failure(Socket(number)) catch _ {}
      :brief_short(number) => {
        _ = board.report_short(Socket(number))
        board.clear_short(Socket(number))
      }
      :pull(numbers) => {
        chosen = SocketSet.of(numbers.map(number => Socket(number)))
        _ = take_out(edit board, edit lots, chosen)
        parts.retain(part => not chosen.has(part.socket))
      }
      :unload_lot(lot) => if lot < lots.size {
        expect take_out(edit board, edit lots, lots[lot]) == sockets_of(parts, lot)
        parts.retain(part => part.lot != lot)
      }
    }

    expect lots == List.filled_by(lots.size, lot => sockets_of(parts, lot))
    expect board.occupied.union(board.to_pull) == SocketSet.of(parts.map(part => part.socket))
  }
}
