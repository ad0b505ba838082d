#!/bin/sh
# An ordinary room takes a second at most, even if a pipe makes nearly every position tie.
set -eu

# Each run takes under a tenth of a second. This counts processor time.
ulimit -t 1

# It's 6 m by 5 m, with alcoves, posts and pipes.
cat > room <<END
corner 0 0
corner 2100 0
corner 2100 -450
corner 3300 -450
corner 3300 0
corner 6000 0
corner 6000 3200
corner 5400 3200
corner 5400 5000
corner 1500 5000
corner 1500 5350
corner 600 5350
corner 600 5000
corner 0 5000
obstacle 1800 1700 300 300
obstacle 4100 1730 300 300
obstacle 2950 3600 200 200
obstacle 60 2400 22 22
obstacle 110 2460 22 22
obstacle 5850 900 15 15
END

for pipe in '' 'obstacle 21 1250 20 20'; do
  for tile in '200 100' '600 300' '1200 200' '1200 600' '1200 1200'; do
    for shifts in '' '1/2' '1/3 2/3' '1/6 4/6 2/6 5/6 3/6'; do
      printf 'tile %s\njoint 3\ngap 8\n%s\n%s\n' "$tile" "${shifts:+stagger $shifts}" "$pipe" |
        cat - room > plan
      "$PROGRAM" plan > out || { echo "tile $tile, stagger $shifts, $pipe: stopped with $?"; exit 1; }
      grep -q "^${shifts:+Row starts}" out
    done
  done
done
