// Writes the text of a board's record, whose form README.md gives. This module only knows the form.
// Whether a record describes a board that can exist is for burnin.stet to say.

import codec
import crc
import ./sockets { Socket, SocketSet }

const heading = "burn-in board 1"

// What a record says. The shorts go by rising channel, and then in the order they were reported.
pub data Contents {
  occupied: SocketSet,
  failed: SocketSet,
  masked: SocketSet,
  shorts: List<Socket>,
  suspect: SocketSet,
  to_pull: SocketSet,
}

// One item of a list, which is a single socket if `first` and `last` are the same.
data Run { first: Socket, last: Socket }

pub fn write(contents: Contents) -> Text {
  body = "{heading}\n"
    + "occupied: {write_list(runs_of(contents.occupied))}\n"
    + "failed: {write_list(runs_of(contents.failed))}\n"
    + "masked: {write_list(runs_of(contents.masked))}\n"
    + "shorted: {write_list(singles(contents.shorts))}\n"
    + "suspect: {write_list(runs_of(contents.suspect))}\n"
    + "to pull: {write_list(runs_of(contents.to_pull))}\n"

  "{body}check: {check_of(body)}\n"
}

fn check_of(body: [u8]) -> Text { codec.hex(crc.crc32(0, body).be_bytes()) }

fn write_list(runs: [Run]) -> Text {
  if runs.is_empty() { "none" } else { runs.map(write_run).join(", ") }
}

fn write_run(run: Run) -> Text {
  if run.first == run.last { "{run.first}" } else { "{run.first}-{run.last}" }
}

// Returns the set's whole runs of consecutive sockets, in rising order.
fn runs_of(set: SocketSet) -> List<Run> {
  var runs = List<Run>()
  for socket in set.list() {
    if edit runs.last() is some(run) and Int(run.last) + 1 == Int(socket) {
      run.last = socket
    } else {
      runs.push(Run { first: socket, last: socket })
    }
  }

  runs
}

fn singles(shorts: [Socket]) -> List<Run> { shorts.map(short => Run { first: short, last: short }) }
