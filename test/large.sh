#!/bin/sh
# Lays out rooms at the limits of size. The program stops if its areas or widths don't agree.
set -eu

square_room() {
  printf 'corner %s %s\n' "$1" "$1" "$2" "$1" "$2" "$2" "$1" "$2"
}

expect_line() {
  tr -s ' ' < out | grep -qxF -- "$1" || { echo "expected '$1' in: $(head -n 12 out)"; exit 1; }
}

# Replaces the full list in out with the short one, which must count as many pieces, and change
# nothing above them.
shorten() {
  mv out full
  "$PROGRAM" --short plan > out
  [ "$(sed '/^ *Piece/,$d' out)" = "$(sed '/^ *Piece/,$d' full)" ] ||
    { echo '--short changed something above the list'; exit 1; }
  counted=$(sed '1,/^ *Piece/d' out | awk '{ sum += $2 } END { print sum }')
  [ "$counted" -eq "$(sed '1,/^ *Piece/d' full | wc -l)" ] ||
    { echo "the counts add up to $counted"; exit 1; }
}

# The largest room. Its floor is 1,999,980 mm each way, and 1,988 joints and 1,987 whole tiles of
# 1,003 mm leave 1,055 mm to share between the two ends.
{ printf 'tile 1003 1003\njoint 3\ngap 10\n'; square_room -1000000 1000000; } > plan
"$PROGRAM" plan > out
expect_line 'Narrowest piece 527.5 mm (piece 1)'
expect_line 'Tiles 3,948,169 whole, and 7,952 cut to make 7,952 pieces'
expect_line 'Room 4000000.00 4,000,000,000,000.00'
shorten
expect_line ' 2 1987 1 2-1988 -999459.5,-999990 1003 x 527.5 527.5 rectangle'
expect_line ' 1990 1987 2-1988 1 -999990,-999459.5 527.5 x 1003 527.5 rectangle'

# In half bond, the rows lie a quarter of the pitch, or 251.5 mm, to each side of that.
echo 'stagger 1/2' >> plan
"$PROGRAM" plan > out
expect_line 'Narrowest piece 276 mm (piece 1)'
expect_line 'Room 4000000.00 4,000,000,000,000.00'

# Nothing drifts: all 1,989 rows begin with just the cut that's two rows below.
awk '$NF == "rectangle" && $3 == 1 && $5 == ($2 % 2 ? 276 : 779)' out | wc -l | grep -qw 1989 ||
  { echo 'a row has drifted'; exit 1; }
shorten

# A hall of 100 m by 100 m, with 400 posts that are a little out of line.
{
  printf 'tile 600 600\njoint 3\ngap 8\n'
  square_room 0 100000
  awk 'BEGIN {
    for (i = 0; i < 400; i++)
      print "obstacle", 2400 + i % 20 * 4824 + i % 7, 2400 + int(i / 20) * 4824 + i % 11, 300, 300
  }'
} > plan
"$PROGRAM" plan > out
expect_line 'Obstacles 36.00 36,000,000.00'
expect_line 'Room 10000.00 10,000,000,000.00'
shorten

echo 'stagger 1/3 2/3' >> plan
"$PROGRAM" plan > out
expect_line 'Obstacles 36.00 36,000,000.00'
expect_line 'Room 10000.00 10,000,000,000.00'
shorten
