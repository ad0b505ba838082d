# Reviews

## 2027-01-06, at dc11d95

**No bug found.**

### What I tried
- About 12,000 random small rooms, straight and staggered, against a brute-force model written for
  this review. They had alcoves, necks, overlapping and touching obstacles, and joints and gaps of 0.
  The position, ties, row starts, areas, pieces, outlines and `--short` lines all matched.
- 1,500 full-size rooms with pipes, each also moved nearly a kilometer and written in reverse order.
  The pieces were the same, the short list's counts added up, and none took a second.
- Odd numbers and fractions, odd line endings, a byte order mark, UTF-16, an empty plan, a plan or an
  outline given twice, a file cut short, a link, wrong options, a full disk, and its own output as
  input. Each was read correctly or refused, apart from 3 below.
- Large plans. A million pieces took 2 s, a round room of 3,700 corners up to 3 s, and the largest
  tile up to 12 s and 1.3 GB. The slowest were 1,600 posts (23 to 36 s), and nine round columns drawn
  in 2 mm steps under a pattern of six rows (38 s). Most of these shared the machine with other runs.

### For the owner to decide
SPEC.md and README.md allow all of these. Unless it says otherwise, each plan has `tile 300 300`,
`joint 3` and `gap 8`, and is a rectangle that starts at 0,0.

1. **Should a tie go to the position with the fewest slivers?** Take a room of 3950 by 3150, with
   `obstacle 21 1250 20 20`, `obstacle 1050 600 100 100` and `obstacle 1168 718 100 100`. One 5 mm
   piece can't be avoided, but the layout also has 14 slivers of 8 mm along the top wall. With X and Y
   swapped, the same room gets the 5 mm piece and nothing else under 55 mm. NOTES.md names this gap.
2. **Should a tie go to the position with the fewest cuts?** A room of 1831 by 1831 fits 6 by 6 tiles
   exactly, so with `obstacle 21 450 20 20` it needs just one cut tile, with a 5 mm arm. The program
   cuts 14 tiles, and two of them have 5 mm arms. NOTES.md names this gap too.
3. **Should a plan that looks damaged be refused?** Both of these put tile where the post is, with no
   warning, in a room of 2000 by 2000:
   - A comment runs on past a lone carriage return or U+2028, which some editors show as a new line.
     So after `# post` and one of those, `obstacle 900 900 100 100` is ignored.
   - A file that's cut short at `obstacle 900 900 100 10`, with no newline, gets the smaller post.
4. **Should the layout say when the floor ends in grout?** With `joint 10` and `gap 5`, a room of 950
   by 950 gets nine whole tiles and no cuts. They stop 15 mm from every wall, and the extra 10 mm is
   counted as grout, as NOTES.md says. A skirting board that's meant for a 5 mm gap may not cover it.
5. **Should `--short` fold more?** In two ordinary cases, equal cuts still have to be tallied by hand:
   - With `stagger 1/2`, a room of 6000 by 5000 takes 36 lines for five sizes. The cuts along the side
     walls repeat every second row, and only neighboring rows are folded, as the ticket asks.
   - A room of 500 by 2000 lists its two equal columns apart. The ticket's words would fold them, but
     stepping off would then give a wrong place. That's the open question in NOTES.md.
6. **Should an obstacle's gap stop at a wall?** With `obstacle-gap 150`, a post against a partition of
   70 mm leaves 80 mm bare on the partition's other side, in place of 8. NOTES.md gives this rule.

## 2027-01-06, second review, at bf28e8d

**One bug found.** I saw no wrong layout.

### Bug: a small hall with two slanted walls takes minutes, and over 25 when it's staggered
**Input.** A hall of 7 m², whose middle part runs at 45 degrees and is about 1 m wide. A plan can't
have slanted walls, so these are drawn in steps. Steps of 3 mm make 4,004 corners.

    hall() {  # TILE-WIDTH TILE-HEIGHT JOINT STEP
      printf 'tile %s %s\njoint %s\ngap 8\n' $1 $2 $3
      awk -v s=$4 'function c(x, y) { print "corner", x, y } BEGIN {
        c(0, 0); c(1400, 0)
        for (d = 0; d < 3000; d += s) { c(1400 + d, 1000 + d); c(1400 + d + s, 1000 + d) }
        c(4400, 5000); c(3000, 5000)
        for (d = 3000; d > 0; d -= s) { c(d, 1000 + d); c(d - s, 1000 + d) }
      }'
    }
    hall 1000 1000 3 3 | tmp/main
    { hall 1200 1200 3 3; echo 'stagger 1/3 2/3'; } | tmp/main

**The right answer** is a layout in seconds. For steps no larger than a joint, README.md says that
the time grows with the tile's area, "about a second for 600 mm, and up to about 20 for slabs of
3 m", and is several times that when staggered. So a tile of 1200 mm should take about 4 s straight.

**What it did,** in processor time, with up to four runs at once on four cores. The runs that I
stopped had printed nothing.

| Tile | Joint | Step | Straight | `stagger 1/3 2/3` |
|-|-|-|-|-|
| 600 x 600 | 3 | 3 | 1.7 s | |
| 900 x 900 | 3 | 3 | 3.1 s | **103 s** |
| 1000 x 1000 | 3 | 3 | **113 s** | |
| 1200 x 1200 | 3 | 3 | **91 s** | **stopped at 25 minutes** |
| 3000 x 1500 | 3 | 3 | **stopped at 280 s** | |
| 1200 x 1200 | 5 | 5 | | **stopped at 280 s** |
| 1200 x 1200 | 10 | 10 | | **112 s, and stopped at 280 s when mirrored** |
| 1200 x 1200 | 3 | 5 | | 67 s |
| 1200 x 1200 | 3 | 10 | | 12 s |

It isn't just this hall. A room of 4.2 by 3.4 m, turned by 45 degrees and drawn in 3 mm steps, with
`joint 3` and `stagger 1/3 2/3`, took 47 s for `tile 1200 1200`. I stopped it at 280 s for
`tile 1600 3200`.

### What else I tried
- 4,000 tiny rooms crowded with obstacles, straight and staggered, with what's printed checked cell
  by cell. Their 70,000 pieces had 15,000 holes, and 8,000 outlines that touch themselves at a corner.
  Every place, shape, width, row, column, count and `--short` line matched. Each room gave the same
  output when redrawn with other overlapping obstacles, and extra corners along its straight walls.
- Thirty ways to call it: files named `--short`, `true` or with bytes that aren't UTF-8, a folder, a
  named pipe, slow input, and closed input or output. Also twenty odd spellings of a number. Each was
  read correctly or refused.
- Four walls out of square, a bay window, round pipes, and two posts that nearly touch, each under
  seven kinds of tile from mosaic to slabs. None took over 8 s.

### For the owner to decide
These go on from the six above, and SPEC.md and README.md allow them too. Each plan has `joint 3` and
`gap 8`, and is a rectangle that starts at 0,0.

7. **Should a cut be avoided if it takes off almost nothing?** With `tile 300 300`, a room of 1830 by
   1831 gets 12 tiles that each lose 0.5 mm. Taking 1 mm off six would do, but SPEC.md's rule prefers
   pieces of 299.5 mm to pieces of 299.
8. **Should two holes that touch at a corner count as a neck?** Take `tile 600 600` and a room of 1822
   by 1822, with `obstacle 150 150 50 50` and `obstacle 216 216 50 50`. Both holes go in one tile, so
   two of its points meet between them, and it's listed as 134 mm wide. With the second post 0.1 mm to
   the right, a joint is put between the holes. NOTES.md gives this rule.
9. **Should `stagger 0.5` be refused?** Someone who means half bond gets rows that are shifted by
   0.5 mm, with no warning, though the `Row starts` line shows it.
