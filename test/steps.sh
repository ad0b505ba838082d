#!/bin/sh
# A wall that isn't square has to be drawn in steps. That mustn't make the search crawl.
set -eu

# Straight rows take under a second. This counts processor time, so a busy machine doesn't matter.
ulimit -t 10

# A room of 12 m by 12 m, with one corner cut off by $1 steps that each go $2 across and $3 up.
stepped_room() {
  printf 'tile 600 600\njoint 3\ngap 8\n'
  awk -v steps="$1" -v across="$2" -v up="$3" 'BEGIN {
    x = 12000; y = 12000 - steps * up
    print "corner 0 12000\ncorner 0 0\ncorner", x, 0
    for (i = 0; i < steps; i++) { print "corner", x, y; x -= across; print "corner", x, y; y += up }
    print "corner", x, y
  }'
}

expect_narrowest() {
  "$PROGRAM" > out || { echo "$1: stopped with $?"; exit 1; }
  grep -q "^Narrowest piece  *$2 mm" out || { echo "$1: expected $2 mm in: $(head -n 4 out)"; exit 1; }
}

# Steps may hide in the joints between the columns, between the rows, or both.
check() {
  stepped_room "$1" "$2" "$3" > plan
  for flip in '1 1' '-1 1' '1 -1' '-1 -1'; do
    awk -v x="${flip% *}" -v y="${flip#* }" '$1 == "corner" { $2 *= x; $3 *= y } 1' plan |
      expect_narrowest "$1 steps of $2 by $3, flipped by $flip" "$4"
  done
}

check 450 1 25 2
check 450 25 1 2
check 300 3 3 6
check 500 2 2 4

# Six staggered rows have six times the positions, and take about two seconds.
{ stepped_room 500 2 2; echo 'stagger 1/6 2/6 3/6 4/6 5/6'; } | expect_narrowest 'six rows' 4
