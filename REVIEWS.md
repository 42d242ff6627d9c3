# Reviews

## 2027-01-08, at 5293816

**No bug found.**

### What I tried
- **An independent model** in Python's fractions, on 4,000 random papers of 1 to 9 sheets, with odd
  names, shuffled lines and CR LF. The surface's facts, every line of the walk and the captions agreed,
  with and without `--mm`, and every SVG was well formed. So did 800 surveys, up to N = 5.
- **Edges:** walks of 499 to 502 crossings, numbers at the 63-bit limit, wrong and repeated values of
  `--mm`, `--mm` with `--survey`, a paper of 90,000 sheets, and one of 100,000 loose ones.
- **Files:** a description cut at every byte, given twice, or with a byte order mark; the program's
  output as its input; and `-o` onto a description by a link, a hard link, a pipe or `>>`, and onto a
  FIFO, a folder and an earlier picture.
- **Pictures:** stills of six animations and a map in Chromium, among them a walk that stops short and
  long names with `--mm`.

### For the owner to decide
These are gaps that NOTES.md or README.md already names. I tried each one.

1. **`-o` destroys a description that the program can't read directly.** With `t.gz` a gzipped copy of
   examples/tube.txt, `zcat t.gz | tmp/main - -o t.gz` exits with 0 and leaves an SVG in `t.gz`. The same
   happens to one in UTF-16 that's piped through `iconv`. It also happens, which NOTES.md doesn't
   mention, to one whose lines end in a lone CR and that starts with a comment. Rule 7 says "never".
   Any other file, such as a lesson plan, is replaced without a word too. Should `-o` replace only a
   file that's empty or an SVG?
2. **`--mm` often gives distances that no ruler shows.** The ticket asks for whole millimeters or
   tenths. At `--mm 200`, four of the six examples have fractions, as do 9 of the Klein bottle's 22
   places. They aren't all as easy as `66 2/3 mm`: the doughnut with `ant A at 37/100 1/7 slope 5/13`
   has `77 3/91 mm` and `153 87/91 mm`, which a class would have to divide out by hand. They're exact,
   as rule 1 asks. This is the open question in NOTES.md.
3. **A large survey is silent for a long time.** `--survey 50` took 5 s on 100 randomly glued sheets,
   and 83 s on 1,000. The cube takes 0.1 s, so a class is unlikely to meet this.
4. **Past 24 seams, looks repeat.** A doughnut of 4 by 4 sheets has 32 seams, and 8 pairs of them have
   the same color and arrowheads. Only the labels tell them apart.

## 2027-01-08, at f22ffce

**One small bug found.** I looked where the review above didn't. Its four gaps still stand.

### Bug: a no-break space becomes a sheet
This description has a space and then a no-break space (U+00A0) after `B`, as text that's pasted from a
web page or an email can. It looks like two plain spaces.

    printf 'sheets A B \302\240# two sheets\nglue A.right B.left\nglue B.right A.left twist\nant A at 1/2 1/3 slope 1/9\n' | tmp/main -

- **The right answer** is `The paper is a one-sided band (Möbius strip).`, or a refusal that points at
  the character. The teacher named two sheets. NOTES.md says that a name is one word, and a blank isn't.
- **The program** exits with 0, and reports a third sheet, whose name can't be seen:

      The piece with sheet A is a one-sided band (Möbius strip).
      It is one-sided, with 1 rim and Euler characteristic 0 (4 vertices - 6 edges + 2 faces).
      The piece with sheet   is a disc.
      It is two-sided, with 1 rim and Euler characteristic 1 (4 vertices - 4 edges + 1 face).

  The picture has that sheet too, and a survey reports it. The band's own facts are right.
- An ideographic space (U+3000) or a zero-width one (U+200B) does the same.
- If the no-break space touches the `B`, the description is refused with
  `line 2: no sheets line names 'B'`, though line 1 visibly does.

### What I tried
- **Playback** in Chromium of 320 random walks, at 2,918 moments. The ant's place, heading and handedness,
  the caption and the numbers shown agreed with the printed story. The unrolled ant kept to one line, no
  number covered a label, and no text ran off the page.
- **Numbers** on 1,025 walks over five of the examples' papers, and six more that pass near a corner.
  No view left its numbers out for want of a clear spot.
- **Surveys at N = 50** of a doughnut and a Klein bottle, against formulas, with denominators up to
  400 million. All 49,536 rows had the right order, ending and length, and closed paths the right count.
- **Text:** names in Hebrew, Arabic and emoji, names such as `twist`, `]]>` and `&amp;`, odd spaces and
  line endings, and slopes such as `-0/-1`, `+1/+2` and `1 1/2`.
- **The command line and saving:** about 25 odd command lines, a full or closed standard output, two
  runs saving to one file at once, and runs killed within 60 ms of starting. No picture was left partial.

### For the owner to decide
1. **A comment can swallow a line that looks separate.** Only LF and CR LF end a line, but some editors
   also show a lone CR or U+2028 (a soft line break) as one. So this tube is called a disc, with exit
   code 0. Should those end a line, or be refused?

       printf 'sheets A\n# the seam\342\200\250glue A.right A.left\nant A at 1/2 1/3 slope 0\n' | tmp/main -

2. **The longest pictures play jerkily.** In Chromium without a GPU, a doughnut's walk of 51 crossings
   played at 60 frames a second, one of 251 at 13, and one of 499 (`at 1/7 1/11 slope 200/299`) at 6.
