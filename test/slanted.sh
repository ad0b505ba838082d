#!/bin/sh
# Rooms with walls at 45 degrees, drawn in steps, are laid in the times that README.md gives.
set -eu

# A hall of 7 m², whose middle part is about 1 m wide and slants up to the right, in steps of $1.
hall() {
  awk -v step="$1" 'function corner(x, y) { print "corner", x, y } BEGIN {
    corner(0, 0); corner(1400, 0)
    for (d = 0; d < 3000; d += step) { corner(1400 + d, 1000 + d); corner(1400 + d + step, 1000 + d) }
    corner(1400 + d, 2000 + d); corner(d, 2000 + d)
    for (; d > 0; d -= step) { corner(d, 1000 + d); corner(d - step, 1000 + d) }
  }'
}

mirrored() { awk '{ $2 = 0 - $2 } 1'; }

# Lays the room on standard input: lay TILE JOINT SHIFTS SECONDS NARROWEST. It counts processor
# time, so a busy machine doesn't matter.
lay() {
  { printf 'tile %s\njoint %s\ngap 8\n' "$1" "$2"; [ -z "$3" ] || echo "stagger $3"; cat; } > plan
  job="tile $1, joint $2, stagger $3, $(grep -c corner plan) corners"
  (ulimit -t "$4"; exec "$PROGRAM" plan > out) || { echo "$job: stopped with $?"; exit 1; }
  grep -q "^Narrowest piece  *$5 mm" out || { echo "$job: expected $5 mm in: $(head -n 4 out)"; exit 1; }
}

hall 3 | lay '1000 1000' 3 '' 10 1
hall 3 | lay '1200 1200' 3 '' 10 2
hall 3 | lay '1200 1200' 3 '1/3 2/3' 30 2
hall 10 | lay '1200 1200' 10 '1/3 2/3' 30 7
hall 10 | mirrored | lay '1200 1200' 10 '1/3 2/3' 30 5.3
hall 3 | lay '3000 1500' 3 '' 30 2
