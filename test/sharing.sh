#!/bin/sh
# Runs README.md's example of a restart on real files, from folders that share a record.
# demo/restart.tests can't, since all of its runs are in one folder.
set -eu

scratch=$(mktemp -d)
trap 'rm -rf "$scratch"' EXIT
output=$(stet build demo/restart.stet -o "$scratch/example" 2>&1) ||
  { printf "the example doesn't build:\n%s\n" "$output"; exit 1; }

# Starts a case, in empty folders.
begin() {
  name=$1
  cd "$(mktemp -d "$scratch/case.XXXXXX")"
  mkdir a b c
}

same() {
  [ "$1" = "$2" ] || { printf '%s: expected\n%s\nbut got\n%s\n' "$name" "$2" "$1"; exit 1; }
}

# Prints a run's exit code and output as one line, with a | for each line break.
run_in() {
  status=0
  output=$(cd "$1" && "$scratch/example" 2>&1) || status=$?
  echo "$status: $(echo "$output" | paste -sd '|' -)"
}

at_once_in() {
  { for folder; do run_in "$folder" & done; wait; } | sort
}

# The line of a run that's given ten sockets, starting with this one.
given() { echo "0: put the parts in [$(seq -s ', ' "$1" $(($1 + 9)))]"; }

new_board="0: there's no record yet, so this is a new board|put the parts in [$(seq -s ', ' 0 9)]"
full_board="1: error: can't place 10 parts with 8 sockets free"

record_has() {
  same "$(grep -e '^occupied:' -e '^check:' "$1")" "$(printf 'occupied: %s\ncheck: %s' "$2" "$3")"
}

is_link() { same "$(find "$1" -type l)" "$1"; }

# Starts four runs in each of three folders, which share a record that has ten parts.
twelve_take_turns() {
  record=$1
  shift
  same "$(at_once_in "$@" "$@" "$@" "$@")" \
    "$({ for first in $(seq 10 10 110); do given "$first"; done; echo "$full_board"; } | sort)"
  record_has "$record" 0-119 53d321df
}

begin 'two runs at once, one through a link'
same "$(run_in a)" "$new_board"
ln -s ../a/board.txt b/board.txt
same "$(at_once_in a b)" "$(given 10; given 20)"
record_has a/board.txt 0-29 161ea25e
is_link b/board.txt

begin 'twelve runs at once, along a chain of links'
same "$(run_in a)" "$new_board"
ln -s ../a/board.txt b/board.txt
ln -s ../b/board.txt c/board.txt
twelve_take_turns a/board.txt a b c

begin 'two runs at once in an empty folder'
same "$(at_once_in a a)" "$(given 10; echo "$new_board")"
record_has a/board.txt 0-19 a325c727

begin 'a link whose record is gone'
same "$(run_in a)" "$new_board"
ln -s ../a/board.txt b/board.txt
mv a/board.txt a/kept.txt
same "$(run_in b)" '1: error: "board.txt": no such file or folder'
same "$(cd b && "$scratch/example" 2> /dev/null)" ''
same "$(ls -A a)" kept.txt
mv a/kept.txt a/board.txt
same "$(run_in b)" "$(given 10)"

begin 'a damaged record, through a link'
same "$(run_in a)" "$new_board"
sed 's/0-9/0-8/' a/board.txt > damaged.txt
cp damaged.txt a/board.txt
ln -s ../a/board.txt b/board.txt
same "$(run_in b)" '1: error: the record is damaged'
cmp a/board.txt damaged.txt

begin 'a folder that a group shares'
same "$(umask 002; run_in a)" "$new_board"
same "$(umask 002; run_in a)" "$(given 10)"
same "$(find a -type f ! -perm -g=rw)" ''

begin 'a hard link, which counts as a copy'
same "$(run_in a)" "$new_board"
ln a/board.txt b/board.txt
same "$(run_in b)" "$(given 10)"
same "$(run_in a)" "$(given 10)"

# However two folders reach one record, and whatever it's called, their runs take turns.
routes='a linked_folder b c absolute by_linked_folder roundabout'
for file in board.txt oven-3.txt; do
  for one in $routes; do
    for other in $routes; do
      begin "runs in $one and $other, which share $file"
      same "$(run_in a)" "$new_board"
      if [ "$file" != board.txt ]; then
        mv a/board.txt "a/$file"
        ln -s "$file" a/board.txt
      fi

      mkdir -p absolute by_linked_folder roundabout deep/down
      ln -s a linked_folder
      ln -s deep/down shortcut
      ln -s "../a/$file" b/board.txt
      ln -s ../b/board.txt c/board.txt
      ln -s "$PWD/a/$file" absolute/board.txt
      ln -s "../linked_folder/$file" by_linked_folder/board.txt
      ln -s "./../shortcut/../../a/./$file" roundabout/board.txt
      links=$(find . -type l | sort)

      twelve_take_turns "a/$file" "$one" "$other" "$other"
      same "$(find . -type l | sort)" "$links"
    done
  done
done
