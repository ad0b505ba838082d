#!/bin/sh
# A wall that isn't square has to be drawn in steps. That mustn't make the search crawl.
set -eu
. "$(dirname "$0")/stepped_walls.sh"

# A room of 12 m by 12 m, with one corner cut off by $1 steps that each go $2 across and $3 up.
stepped_room() {
  {
    printf '%s\n' '0 12000' '0 -12000' '12000 0' "0 $((12000 - $1 * $3))"
    steps "$1" "-$2 0" "0 $3"
  } | corners
}

# Cuts off each corner in turn: check STEPS ACROSS UP NARROWEST. Each takes under a second.
check() {
  for flip_y in cat upside_down; do
    for flip_x in cat mirrored; do
      stepped_room "$1" "$2" "$3" | $flip_x | $flip_y | lay '600 600' 3 '' 10 "$4"
    done
  done
}

# Steps may hide in the joints between the columns, between the rows, or both.
check 450 1 25 2
check 450 25 1 2
check 300 3 3 6
check 500 2 2 4

# Six staggered rows have six times the positions.
stepped_room 500 2 2 | lay '600 600' 3 '1/6 2/6 3/6 4/6 5/6' 10 4
