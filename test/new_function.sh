#!/bin/sh
# The claims on every method don't bind a function that returns a new board, or a plain function
# that edits one. So this adds such functions to a copy of the package, and checks that the proofs
# refuse those that can put a part in a channel that's down.
set -eu

copy=$(mktemp -d)
trap 'rm -rf "$copy"' EXIT
cp ./*.stet "$copy"

prove() {
  printf '\n%s\n' "$2" | cat burnin.stet - > "$copy/burnin.stet"
  output=$(cd "$copy" && stet prove burnin.stet "$1" 2>&1)
}

accepted() {
  prove "$1" "$2" || { printf 'should be accepted: %s\n%s\n' "$2" "$output"; exit 1; }
}

refused() {
  if prove "$1" "$2" || ! printf '%s\n' "$output" | grep -q "\`$1\` .*preserve"; then
    printf "should break one of Board's claims: %s\n%s\n" "$2" "$output"
    exit 1
  fi
}

# A careful one is proved, so it's the slip that's refused below.
accepted Board.with_part 'pub fn Board.with_part(self, socket: Socket) -> Board {
  if not @usable().has(socket) { return self }
  Board { ..self, occupied: @occupied.including(socket) }
}'

refused Board.with_part 'pub fn Board.with_part(self, socket: Socket) -> Board {
  if @masked.has(socket) or @failed.has(socket) { return self }
  Board { ..self, occupied: @occupied.including(socket) }
}'

# This one avoids the shorted sockets, but not the rest of their channels.
refused fill 'pub fn fill(edit board: Board) {
  board.occupied = board.occupied.union(board.masked.union(board.failed).union(board.shorted).complement())
}'
