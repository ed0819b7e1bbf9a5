#!/bin/sh
# Some of the package's promises are kept by its types, which no test in Stet can try to break. So
# this checks that the compiler refuses each misuse in a caller's code, and for the right reason.
set -eu

mkdir -p tmp
caller=tmp/misuse.stet
trap 'rm -f "$caller"' EXIT

check() {
  cat > "$caller" <<END
import burnin

fn main() {
  var board = burnin.Board.new()
  $1
  Console.print("{board.usable()}")
}
END
  output=$(stet check "$caller" 2>&1)
}

accepted() {
  check "$1" || { printf 'should be accepted: %s\n%s\n' "$1" "$output"; exit 1; }
}

refused() {
  if check "$2" || ! printf '%s\n' "$output" | grep -q "misuse.stet:5:[0-9]*: error: $1:"; then
    printf 'should be refused with %s: %s\n%s\n' "$1" "$2" "$output"
    exit 1
  fi
}

# A socket and a channel can't be passed for each other.
accepted 'board.clear_short(burnin.Socket(9)); _ = board.cause(burnin.Socket(9).channel())'
refused type-mismatch '_ = board.cause(burnin.Socket(9))'
refused type-mismatch 'board.clear_short(burnin.Channel(1))'
refused type-mismatch 'board.mask(burnin.Channel(1))'

# Nothing that's out of range gets in.
accepted 'board.mask(127); board.clear_short(127); _ = board.cause(15); _ = board.place(0)'
refused literal-range 'board.mask(128)'
refused literal-range 'board.clear_short(128)'
refused literal-range '_ = board.cause(16)'
refused literal-range '_ = board.place(-1)'

# A caller can read a board's record, but only its methods can change it.
for field in occupied failed masked shorted suspect to_pull; do
  accepted "Console.print(\"{board.$field}\")"
  refused private-field "board.$field = burnin.SocketSet.only(1)"
done
refused private-field 'board.order = burnin.Board.new().order'
refused private-field 'board = burnin.Board { ..board, masked: burnin.SocketSet.only(1) }'
