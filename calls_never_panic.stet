// Calls the package as an importer would, to prove that each call takes every board and every
// argument that its types allow. `must not panic` doesn't say so, since a `require` that's added to
// a method would panic in its caller.
//
// Nothing finds a new call by itself, so list each one here by hand.

import ./burnin { Board, Channel, Socket, SocketSet }

pub type Change =
  | mask(Socket)
  | unmask(Socket)
  | report_failure(Socket)
  | clear_failure(Socket)
  | report_short(Socket)
  | clear_short(Socket)
  | place(Size)
  | move(Socket, Socket)
  | unload(SocketSet)

pub fn make_any_change(edit board: Board, change: Change) {
  claim never panics

  match change {
    :mask(socket) => board.mask(socket)
    :unmask(socket) => board.unmask(socket)
    :report_failure(socket) => _ = board.report_failure(socket)
    :clear_failure(socket) => board.clear_failure(socket)
    :report_short(socket) => _ = board.report_short(socket)
    :clear_short(socket) => board.clear_short(socket)
    :place(count) => _ = board.place(count)
    :move(from, to) => board.move(from, to)
    :unload(chosen) => _ = board.unload(chosen)
  }
}

pub fn ask_any_question(board: Board, channel: Channel, count: Size) {
  claim never panics

  _ = board.usable()
  _ = board.down()
  _ = board.cause(channel)
  _ = board.counts(channel)
  _ = board.report()
  _ = board.plan(count)
}

pub fn save_and_load_anything(board: Board, text: [u8]) {
  claim never panics

  _ = board.save()
  _ = Board.load(text)
}
