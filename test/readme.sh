#!/bin/sh
# Builds README.md's example of a restart as it's shown, in a project of its own, and runs it on
# real files. It also checks that the examples that are tested in demo/ are the ones that it shows.
set -eu

package=$PWD
project=$(mktemp -d)
trap 'rm -rf "$project"' EXIT
cd "$project"

# Prints the first example under this heading.
example() {
  awk -v heading="## $1" '$0 == heading { found = 1 }
    found && /^```/ { if (inside++) exit; next } inside' "$package/README.md"
}

same_as_demo() {
  example "$1" | sed 's|^import lab/burnin |import burnin |' | diff - "$package/demo/$2"
}

same_as_demo 'Keeping track of a lot' lots.stet
same_as_demo 'Saving a board' restart.stet

mkdir src
cp "$package/package.stet" .
example 'Saving a board' > src/main.stet

output=$(stet add "$package" lab/burnin 2>&1 && stet build src/main.stet -o example 2>&1) ||
  { printf "the example doesn't build:\n%s\n" "$output"; exit 1; }

prints() {
  status=0
  output=$(./example 2>&1) || status=$?
  [ "$status: $output" = "$1" ] ||
    { printf 'expected %s\nbut got %s\n' "$1" "$status: $output"; exit 1; }
}

prints "0: there's no record yet, so this is a new board
put the parts in [0, 1, 2, 3, 4, 5, 6, 7, 8, 9]"
prints '0: put the parts in [10, 11, 12, 13, 14, 15, 16, 17, 18, 19]'
grep -qx 'occupied: 0-19' board.txt

# A refused record stops it, and is left for someone to look at.
sed 's/0-19/0-18/' board.txt > damaged.txt
cp damaged.txt board.txt
prints '1: error: the record is damaged'
cmp board.txt damaged.txt

# So does a huge one.
{ printf 'burn-in board 1\r\noccupied: '; yes '0-127, ' | tr -d '\n' | head -c 20000000; echo 0; } \
  > board.txt
prints "1: error: line 2 of the record can't be read"
