#!/bin/sh
# Follows README.md from an empty folder, and checks that each example prints what it shows. Then it
# runs the example of a restart, as that built it, on real files and from folders that share a
# record. demo/restart.tests can't, since all of its runs are in one simulated folder.
set -eu

package=$PWD
scratch=$(mktemp -d)
trap 'rm -rf "$scratch"' EXIT

same() {
  [ "$1" = "$2" ] || { printf '%s: expected\n%s\nbut got\n%s\n' "$name" "$2" "$1"; exit 1; }
}

# ## Following README.md

# Prints the block in this language, from the section that $name names.
shown() {
  awk -v heading="## $name" -v fence="\`\`\`$1" '
    /^## / { in_section = ($0 == heading) }
    /^```/ { in_block = (in_section && $0 == fence); next }
    in_block' "$package/README.md"
}

runs_as_shown() {
  shown stet > src/main.stet
  output=$(stet run)
  same "$output" "$(shown text)"
}

# The example that's tested in demo/ is the one that's shown, after its opening comment.
same_as_demo() {
  same "$(sed '1,/^$/d; s|^import burnin |import lab/burnin |' "$package/demo/$1")" "$(shown stet)"
}

name='Getting started'
cd "$scratch"
eval "$(shown sh | sed 's/PATH_TO_BURNIN/"$package"/')"
runs_as_shown

name='Keeping track of a lot'
same_as_demo lots.stet
runs_as_shown

name='Saving a board'
same_as_demo restart.stet
shown stet > src/main.stet
sed "s|^  may read args\$|$(shown limits)|" package.stet > edited.txt
mv edited.txt package.stet
eval "$(shown sh | grep '^stet ')"
output=$(eval "$(shown sh | grep -v '^stet ')" 2>&1)
same "$output" "$(shown text)"
same "$(tail -n 1 "$scratch/boards/a/board.txt")" 'check: a325c727'

# ## The example of a restart, on real files

example=$scratch/place_ten

# Starts a case, in empty folders.
begin() {
  name=$1
  cd "$(mktemp -d "$scratch/case.XXXXXX")"
  mkdir a b c
}

# Prints a run's exit code and output as one line, with a | for each line break.
run_in() {
  status=0
  output=$(cd "$1" && "$example" 2>&1) || status=$?
  echo "$status: $(echo "$output" | paste -sd '|' -)"
}

at_once_in() {
  { for folder; do run_in "$folder" & done; wait; } | sort
}

# The line of a run that's given ten sockets, starting with this one.
given() { echo "0: put the parts in [$(seq -s ', ' "$1" $(($1 + 9)))]"; }

new_board="0: there's no record yet, so this is a new board|put the parts in [$(seq -s ', ' 0 9)]"
full_board="1: error: can't place 10 parts with 8 sockets free"

record_has() {
  same "$(grep -e '^occupied:' -e '^check:' "$1")" "$(printf 'occupied: %s\ncheck: %s' "$2" "$3")"
}

is_link() { same "$(find "$1" -type l)" "$1"; }

# Starts four runs in each of three folders, which share a record that has ten parts.
twelve_take_turns() {
  record=$1
  shift
  same "$(at_once_in "$@" "$@" "$@" "$@")" \
    "$({ for first in $(seq 10 10 110); do given "$first"; done; echo "$full_board"; } | sort)"
  record_has "$record" 0-119 53d321df
}

begin 'two runs at once, one through a link'
same "$(run_in a)" "$new_board"
ln -s ../a/board.txt b/board.txt
same "$(at_once_in a b)" "$(given 10; given 20)"
record_has a/board.txt 0-29 161ea25e
is_link b/board.txt

begin 'twelve runs at once, along a chain of links'
same "$(run_in a)" "$new_board"
ln -s ../a/board.txt b/board.txt
ln -s ../b/board.txt c/board.txt
twelve_take_turns a/board.txt a b c

begin 'two runs at once in an empty folder'
same "$(at_once_in a a)" "$(given 10; echo "$new_board")"
record_has a/board.txt 0-19 a325c727

begin 'a link whose record is gone'
same "$(run_in a)" "$new_board"
ln -s ../a/board.txt b/board.txt
mv a/board.txt a/kept.txt
same "$(run_in b)" '1: error: "board.txt": no such file or folder'
same "$(cd b && "$example" 2> /dev/null)" ''
same "$(ls -A a)" kept.txt
mv a/kept.txt a/board.txt
same "$(run_in b)" "$(given 10)"

# A refused record is left for someone to look at.
for folder in a b; do
  begin "a damaged record, from $folder"
  same "$(run_in a)" "$new_board"
  sed 's/0-9/0-8/' a/board.txt > damaged.txt
  cp damaged.txt a/board.txt
  ln -s ../a/board.txt b/board.txt
  same "$(run_in "$folder")" '1: error: the record is damaged'
  cmp a/board.txt damaged.txt
done

# Prints the record that README.md shows.
sample() { sed -n '/^    burn-in board 1$/,/^    check: /s/^    //p' "$package/README.md"; }

sample_with() { sample | sed "s/^occupied: .*/occupied: $1/; s/^check: .*/check: $2/"; }

begin 'a record with carriage returns'
sample | awk '{ printf "%s\r\n", $0 }' > a/board.txt
same "$(run_in a)" "$(given 16)"
sample_with '0-3, 5-9, 16-25' 401501a1 | cmp - a/board.txt

begin "a record whose board can't exist"
sample_with 0-9 473acb58 > a/board.txt
same "$(run_in a)" '1: error: socket 4 is both occupied and failed'
same "$(cd a && "$example" 2> /dev/null)" ''
sample_with 0-9 473acb58 | cmp - a/board.txt

begin 'a huge record'
{ printf 'burn-in board 1\r\noccupied: '; yes '0-127, ' | tr -d '\n' | head -c 20000000; echo 0; } \
  > a/board.txt
same "$(run_in a)" "1: error: line 2 of the record can't be read"

begin 'two runs in turn'
same "$(run_in a)" "$new_board"
same "$(run_in a)" "$(given 10)"
record_has a/board.txt 0-19 a325c727

# Not every system has /dev/full.
if [ -c /dev/full ]; then
  begin "a run that can't print"
  same "$(run_in a)" "$new_board"
  same "$(cd a && "$example" > /dev/full 2>&1 || echo $?)" 101
  record_has a/board.txt 0-19 a325c727
fi

begin 'a link that leads further than the limits allow'
same "$(run_in a)" "$new_board"
mkdir b/deep
ln -s ../../a/board.txt b/deep/board.txt
same "$(run_in b/deep | sed 's/: .*|/: /')" '1: error: "board.txt": access is denied'
record_has a/board.txt 0-9 5a507bb7

# README.md says to list a folder that's above both.
(
  cd "$scratch/oven"
  sed "s|^  may edit \., \.\.\$|  may edit ., $scratch|" package.stet > edited.txt
  mv edited.txt package.stet
  stet build -o ../wider
)
same "$(example=$scratch/wider; run_in b/deep)" "$(given 10)"

begin 'a folder that a group shares'
same "$(umask 002; run_in a)" "$new_board"
same "$(umask 002; run_in a)" "$(given 10)"
same "$(find a -type f ! -perm -g=rw)" ''

begin 'a hard link, which counts as a copy'
same "$(run_in a)" "$new_board"
ln a/board.txt b/board.txt
same "$(run_in b)" "$(given 10)"
same "$(run_in a)" "$(given 10)"

# However two folders reach one record, and whatever it's called, their runs take turns.
routes='a linked_folder b c absolute by_linked_folder roundabout'
for file in board.txt oven-3.txt; do
  for one in $routes; do
    for other in $routes; do
      begin "runs in $one and $other, which share $file"
      same "$(run_in a)" "$new_board"
      if [ "$file" != board.txt ]; then
        mv a/board.txt "a/$file"
        ln -s "$file" a/board.txt
      fi

      mkdir -p absolute by_linked_folder roundabout deep/down
      ln -s a linked_folder
      ln -s deep/down shortcut
      ln -s "../a/$file" b/board.txt
      ln -s ../b/board.txt c/board.txt
      ln -s "$PWD/a/$file" absolute/board.txt
      ln -s "../linked_folder/$file" by_linked_folder/board.txt
      ln -s "./../shortcut/../../a/./$file" roundabout/board.txt
      links=$(find . -type l | sort)

      twelve_take_turns "a/$file" "$one" "$other" "$other"
      same "$(find . -type l | sort)" "$links"
    done
  done
done
