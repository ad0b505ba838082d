# Reviews

## 2027-01-06, at dc11d95

**No bug found.**

### What I tried
- About 12,000 random small rooms, straight and staggered, against a brute-force model written for
  this review. They had alcoves, necks, overlapping and touching obstacles, and joints and gaps of 0.
  The position, ties, row starts, areas, pieces, outlines and `--short` lines all matched.
- 1,500 full-size rooms with pipes, each also moved nearly a kilometer and written in reverse order.
  The pieces were the same, the short list's counts added up, and none took a second.
- Odd numbers and fractions, odd line endings, a byte order mark, UTF-16, an empty plan, a plan or an
  outline given twice, a file cut short, a link, wrong options, a full disk, and its own output as
  input. Each was read correctly or refused, apart from 3 below.
- Large plans. A million pieces took 2 s, a round room of 3,700 corners up to 3 s, and the largest
  tile up to 12 s and 1.3 GB. The slowest were 1,600 posts (23 to 36 s), and nine round columns drawn
  in 2 mm steps under a pattern of six rows (38 s). Most of these shared the machine with other runs.

### For the owner to decide
SPEC.md and README.md allow all of these. Unless it says otherwise, each plan has `tile 300 300`,
`joint 3` and `gap 8`, and is a rectangle that starts at 0,0.

1. **Should a tie go to the position with the fewest slivers?** Take a room of 3950 by 3150, with
   `obstacle 21 1250 20 20`, `obstacle 1050 600 100 100` and `obstacle 1168 718 100 100`. One 5 mm
   piece can't be avoided, but the layout also has 14 slivers of 8 mm along the top wall. With X and Y
   swapped, the same room gets the 5 mm piece and nothing else under 55 mm. NOTES.md names this gap.
2. **Should a tie go to the position with the fewest cuts?** A room of 1831 by 1831 fits 6 by 6 tiles
   exactly, so with `obstacle 21 450 20 20` it needs just one cut tile, with a 5 mm arm. The program
   cuts 14 tiles, and two of them have 5 mm arms. NOTES.md names this gap too.
3. **Should a plan that looks damaged be refused?** Both of these put tile where the post is, with no
   warning, in a room of 2000 by 2000:
   - A comment runs on past a lone carriage return or U+2028, which some editors show as a new line.
     So after `# post` and one of those, `obstacle 900 900 100 100` is ignored.
   - A file that's cut short at `obstacle 900 900 100 10`, with no newline, gets the smaller post.
4. **Should the layout say when the floor ends in grout?** With `joint 10` and `gap 5`, a room of 950
   by 950 gets nine whole tiles and no cuts. They stop 15 mm from every wall, and the extra 10 mm is
   counted as grout, as NOTES.md says. A skirting board that's meant for a 5 mm gap may not cover it.
5. **Should `--short` fold more?** In two ordinary cases, equal cuts still have to be tallied by hand:
   - With `stagger 1/2`, a room of 6000 by 5000 takes 36 lines for five sizes. The cuts along the side
     walls repeat every second row, and only neighboring rows are folded, as the ticket asks.
   - A room of 500 by 2000 lists its two equal columns apart. The ticket's words would fold them, but
     stepping off would then give a wrong place. That's the open question in NOTES.md.
6. **Should an obstacle's gap stop at a wall?** With `obstacle-gap 150`, a post against a partition of
   70 mm leaves 80 mm bare on the partition's other side, in place of 8. NOTES.md gives this rule.
