# Reviews

## 2027-01-08, at 5293816

**No bug found.**

### What I tried
- **An independent model** in Python's fractions, on 4,000 random papers of 1 to 9 sheets, with odd
  names, shuffled lines and CR LF. The surface's facts, every line of the walk and the captions agreed,
  with and without `--mm`, and every SVG was well formed. So did 800 surveys, up to N = 5.
- **Edges:** walks of 499 to 502 crossings, numbers at the 63-bit limit, wrong and repeated values of
  `--mm`, `--mm` with `--survey`, a paper of 90,000 sheets, and one of 100,000 loose ones.
- **Files:** a description cut at every byte, given twice, or with a byte order mark; the program's
  output as its input; and `-o` onto a description by a link, a hard link, a pipe or `>>`, and onto a
  FIFO, a folder and an earlier picture.
- **Pictures:** stills of six animations and a map in Chromium, among them a walk that stops short and
  long names with `--mm`.

### For the owner to decide
These are gaps that NOTES.md or README.md already names. I tried each one.

1. **`-o` destroys a description that the program can't read directly.** With `t.gz` a gzipped copy of
   examples/tube.txt, `zcat t.gz | tmp/main - -o t.gz` exits with 0 and leaves an SVG in `t.gz`. The same
   happens to one in UTF-16 that's piped through `iconv`. It also happens, which NOTES.md doesn't
   mention, to one whose lines end in a lone CR and that starts with a comment. Rule 7 says "never".
   Any other file, such as a lesson plan, is replaced without a word too. Should `-o` replace only a
   file that's empty or an SVG?
2. **`--mm` often gives distances that no ruler shows.** The ticket asks for whole millimeters or
   tenths. At `--mm 200`, four of the six examples have fractions, as do 9 of the Klein bottle's 22
   places. They aren't all as easy as `66 2/3 mm`: the doughnut with `ant A at 37/100 1/7 slope 5/13`
   has `77 3/91 mm` and `153 87/91 mm`, which a class would have to divide out by hand. They're exact,
   as rule 1 asks. This is the open question in NOTES.md.
3. **A large survey is silent for a long time.** `--survey 50` took 5 s on 100 randomly glued sheets,
   and 83 s on 1,000. The cube takes 0.1 s, so a class is unlikely to meet this.
4. **Past 24 seams, looks repeat.** A doughnut of 4 by 4 sheets has 32 seams, and 8 pairs of them have
   the same color and arrowheads. Only the labels tell them apart.
