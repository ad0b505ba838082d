# Helpers for steps.sh and slanted.sh, which draw rooms with stepped walls and time their layouts.

# A room is drawn as moves, one "X Y" on each line. This makes $1 steps, which each move by $2 and
# then by $3.
steps() {
  awk -v count="$1" -v first="$2" -v second="$3" 'BEGIN { while (count-- > 0) print first "\n" second }'
}

# Turns moves that start at 0,0 into a plan's corners.
corners() { awk '{ print "corner", x += $1, y += $2 }'; }

# Each of these changes the corners on standard input.
mirrored() { awk '{ print $1, 0 - $2, $3 }'; }
upside_down() { awk '{ print $1, $2, 0 - $3 }'; }
on_its_side() { awk '{ print $1, $3, $2 }'; }

# Lays the room on standard input: lay TILE JOINT SHIFTS SECONDS NARROWEST. It counts processor
# time, so a busy machine doesn't matter.
lay() {
  { printf 'tile %s\njoint %s\ngap 8\n' "$1" "$2"; [ -z "$3" ] || echo "stagger $3"; cat; } > plan
  job="tile $1, joint $2, stagger $3, $(grep -c corner plan) corners from $(grep -m 4 corner plan | tr "\n" " ")"
  (ulimit -t "$4"; exec "$PROGRAM" plan > out) || { echo "$job: stopped with $?"; exit 1; }
  grep -q "^Narrowest piece  *$5 mm" out || { echo "$job: expected $5 mm in: $(head -n 4 out)"; exit 1; }
}
