#!/bin/sh
# Rooms with walls at 45 degrees, drawn in steps, are laid in the times that README.md gives.
set -eu
. "$(dirname "$0")/stepped_walls.sh"

# A hall of 7 m², whose middle part is about 1 m wide and slants up to the right, in steps of $1.
hall() {
  {
    printf '%s\n' '0 0' '1400 0' '0 1000'
    steps $((3000 / $1)) "$1 0" "0 $1"
    printf '%s\n' '0 1000' '-1400 0' '0 -1000'
    steps $((3000 / $1)) "-$1 0" "0 -$1"
  } | corners
}

# A room of 4.2 by 3.4 m that's turned by 45 degrees, in steps of $1.
turned() {
  {
    steps $((2970 / $1)) "$1 0" "0 $1"
    steps $((2400 / $1)) "0 $1" "-$1 0"
    steps $((2970 / $1)) "-$1 0" "0 -$1"
    steps $((2400 / $1)) "0 -$1" "$1 0"
  } | corners
}

hall 3 | lay '1000 1000' 3 '' 10 1
hall 3 | lay '1200 1200' 3 '' 10 2
hall 3 | lay '1200 1200' 3 '1/3 2/3' 30 2
hall 10 | lay '1200 1200' 10 '1/3 2/3' 30 7
hall 10 | mirrored | lay '1200 1200' 10 '1/3 2/3' 30 5.3
hall 3 | lay '3000 1500' 3 '' 30 2

# Six rows have the most positions, and steps that don't divide the pitch rule out the fewest at once.
hall 3 | lay '1000 1000' 3 '1/6 2/6 3/6 4/6 5/6' 30 1

# Other rooms of the kind, drawn by a seed: any tile up to 1200 mm, slant, step, joint and pattern.
seed=${SEED:-1}
pick() {
  seed=$(((seed * 1103515245 + 12345) % 2147483648))
  shift $((seed / 65536 % $#))
  picked=$1
}

for _ in $(seq "${ROOMS:-12}"); do
  pick hall hall turned; room=$picked
  pick 3 3 5 10; step=$picked
  pick cat mirrored; flip=$picked
  pick cat on_its_side; turn=$picked
  pick '1200 1200' '1200 1200' '1190 1100' '1000 1000' '1200 600' '200 1200'; tile=$picked
  pick 0 2 3 10; joint=$picked
  pick '' '' '1/2' '1/3 2/3' '1/6 4/6 2/6 5/6 3/6'; shifts=$picked
  [ -z "$shifts" ] && seconds=10 || seconds=30
  $room "$step" | $flip | $turn | lay "$tile" "$joint" "$shifts" "$seconds" '[0-9.]*'
done
