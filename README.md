# Ant on Twisted Paper

This program is for a geometry teacher who wants to show a class what it's like to live on a tube, a
doughnut or a one-sided band. You describe some square sheets of paper, say which edges are glued
together, and put a lopsided ant on one of them. The program names the surface and follows the ant
straight across it. It tells you where the ant reappears, when it comes back mirrored and whether its
path closes, and it can draw the walk as an animation.

## Your first walk

The file examples/band.txt describes one sheet, whose right edge is glued to its left with a twist:

    # Down the middle of a one-sided band. After one lap the ant is back, but mirrored.
    sheets A
    glue A.right A.left twist
    ant A at 1/3 1/2 slope 0

From the top of this project, build the program and run it on that file:

    stet build
    tmp/main examples/band.txt -o band.svg

It prints the story of the walk:

```
The paper is a one-sided band (Möbius strip).
It is one-sided, with 1 rim and Euler characteristic 0 (2 vertices - 3 edges + 1 face).

The ant starts on A at (1/3, 1/2), with slope 0/1.
1. It leaves A.right at 1/2 and reappears on A.left at 1/2, with slope 0/1, now mirrored.
   It passes its starting point, but mirrored, so the path hasn't closed yet.
2. It leaves A.right at 1/2 and reappears on A.left at 1/2, with slope 0/1, no longer mirrored.

The path closes: position, heading and handedness all repeat.
It crossed 2 seams, 2 with a twist. That's even, so it isn't mirrored.
```

It also saves band.svg. Open that in a web browser to watch the ant cross the sheet, beside an unrolled
view where its trail is one straight line. If you leave out `-o band.svg`, you get just the story.

The folder examples/ also has a tube, a doughnut, a Klein bottle, a cube and a walk into a corner.

## Describing the paper

A description has three kinds of line, as the band's does. A `#` begins a comment.

- **`sheets A`** names the sheets. One line can name several, as in `sheets A B`, and each such line
  is one row of the picture.
- **`glue A.right A.left twist`** joins two edges in a seam. The edges are `left`, `right`, `top` and
  `bottom`, and any two can be glued. A plain seam joins front to front. A `twist` joins front to
  back, and mirrors the ant. Edges that aren't glued are free.
- **`ant A at 1/3 1/2 slope 0`** places the ant, which has to start inside a sheet. Places are
  fractions of a side, from the left and from the bottom. The slope is a whole number such as `2`, or
  rise/run. Its signs give the direction: `-2/3` is down and to the right, `2/-3` is up and to the
  left, and `1/0` is straight up.

The ant walks until its path closes, or it meets a corner or a free edge.

## The picture

With `-o FILE`, the program saves an animated SVG of the sheets beside the unrolled view.

A walk of at most 500 crossings is drawn whole, with its ending. A longer one is drawn through its
first 500 crossings and on to the next edge, with no ending. The picture then says that the walk
goes on, and a line on standard error says that it shows only the first 500.

Each seam has a look of its own: one of 8 colors, and one, two or three arrowheads. Papers of up to
8 seams have just one arrowhead. Past 24 seams the looks repeat, so go by the label beside each edge.
Dashes mean a twist.

## On real paper

With `--mm N`, for N from 1 to 1000, each sheet is N millimeters wide, so that you can rule the trail
on real paper. Every place in the story, and in the picture's captions, is then a distance from the
sheet's left or bottom.

    tmp/main examples/tube.txt --mm 200

These three lines are only part of what that prints:

```
Each sheet is 200 mm wide.
The ant starts on A at (50 mm, 40 mm), with slope 1/4.
1. It leaves A.right at 77.5 mm and reappears on B.left at 77.5 mm, with slope 1/4.
```

- Distances are in whole millimeters or tenths. Nothing is rounded, so one that falls between two
  tenths is written with its fraction, as in `66 2/3 mm`. Another width may come out even:
  examples/klein.txt has thirds at 200, and none at 120 or 210.
- The description still gives the start in fractions of a side.
- It's for one walk. Together with `--survey`, the exit code is 2.

## Surveying the slopes

With `--survey N`, for N from 1 to 50, the program tries many slopes from one starting point. It takes
every rise/run that has no common factor and has both numbers between -N and N. They go
counterclockwise from `0/1`, and each is followed to its end.

    tmp/main examples/klein.txt --survey 3 -o map.svg

This is only part of what that prints. It leaves out the surface's name and facts, and 30 of the rows:

```
The ant starts on A at (1/4, 1/3), with each of 32 slopes.
0/1 closes: 2 crossings, length 2
1/3 closes: 8 crossings, length 2√10, back mirrored after 1 crossing
…

Closed: 32. Corner: 0. Free edge: 0. Back mirrored: 8.
The shortest closed path has length 1, with slopes 1/0, -1/0.
```

- The ant's line may leave out its slope, as in `ant A at 1/3 1/2`. One that's given is checked, and
  isn't used. If any slope would be refused alone as too large, so is the survey, with exit code 1.
- The length is the exact distance walked, in sheet widths.
- `back mirrored after` counts the crossings before the ant first passes its starting point mirrored,
  with any heading. `ends mirrored` says that it's mirrored where it stops.
- Nothing is printed until every walk has ended, which takes a while on thousands of sheets.

With `-o`, a survey saves a still map in place of the animation. Beside the sheets, each slope has a
mark, `run` to the right and `rise` up: a green disc if its path closes, an orange triangle for a
corner and a blue square for a free edge, with a ring if it comes back mirrored. Pointing at a mark
shows its row. Up to N = 5, each mark is labeled with its slope.

## What's proved

A *leg* is one straight stretch of the walk, across one sheet. The proofs are about exact values, such
as legs, places and counts, and they hold for every paper and every ant.

- **Moving.** The ant moves exactly along its slope, and reappears on the glued edge at exactly the
  same fraction of the way along, or one minus that.
- **Mirroring.** It's mirrored exactly when it has crossed an odd number of twisted seams, and those
  are the seams that really swap its left and right.
- **Closing.** The path closes the first time that position, heading and handedness all repeat, and
  only then. Every pass over the starting point that's mirrored or heading another way is found, and
  none is made up.
- **Stopping.** Otherwise the ant walks on to an edge. It stops there if that's a corner or a free
  edge, and crosses if it isn't.
- **Ending.** Every walk ends.
- **The legs for the picture** are the beginning of the story's walk, in order and with none left out.
  They reach the ending if the walk has at most 500 crossings, and otherwise stop at the edge after
  the 500th.
- **Unrolling.** In exact fractions, the whole trail lies on one straight line, with no jump or bend.
- **Seams' looks.** On a paper of up to 24 seams, two glued edges are given the same color and number
  of arrowheads exactly when they're glued to each other.
- **The surface's facts.** Each sheet is in one piece, with just the sheets that seams connect it to.
  A piece is one-sided exactly when paint could spread from its first sheet's front to its back. Its
  vertices, edges and rims are those that the glue makes, each counted once.
- **The surface's name.** If the textbook has a name for a surface with a piece's sidedness, rims and
  Euler characteristic, the piece gets that name.
- **A survey** has each of its slopes exactly once. Each row agrees with that slope's own walk on how
  and where it ends, whether it ends mirrored, its number of crossings, and when it first comes back
  mirrored. If the description is accepted, the survey is refused exactly when one of its slopes is
  too large.
- **A row's length** is exactly the sum of its legs' lengths, in lowest terms and with no square factor
  under the root. The shortest length is a closed path's, no closed path in the survey is shorter, and
  the ties are just the closed paths of that length.
- **A distance in millimeters** is exactly its place times the width. So a place that's clear of the
  corners stays clear of them, and two marks that are measured from opposite ends of a seam add up to
  the width.
- **The description.** No text makes the parser crash, and an ant that it accepts starts unmirrored,
  inside one of the sheets. A whole number is read exactly if it's within 2^63 - 1 of zero, and a
  larger one is never taken for a badly written one.
- **Files.** A picture is only saved after a check has found no description in its file. If a second
  check says that saving would replace the file, the file has also been read, and found to be empty or
  to begin with `<svg`.

Indexes and overflow are checked at run time wherever they aren't proved safe. Working out one leg is
proved never to panic. The proofs assume that memory doesn't run out.

## What's only tested

The proofs stop short of these things, which are only tested:
- The exact values are turned into the right words and pixels.
- A walk takes at most 8 × sheets × (|rise| + |run|) crossings.
- A picture that stops short says so, and shows no ending.
- Every piece has a textbook name, and keeps it however it's cut into sheets. That's the
  classification of surfaces.
- A survey's rows go counterclockwise, which is tried for every N, and its summary's counts are right.
- A good description is accepted, and gives the paper and the ant that were written.
- Each mistake, such as a number that's too large, gets the right message and exit code.
- The two checks before a save are right. One finds a description in a file, and the other tells a
  file that would be replaced from a stream or a new name.

The tests work in these ways:
- Whole walks and surfaces agree with slow, independent models, on generated papers and on every
  gluing of one sheet. Surfaces also do on every gluing of two.
- The printed story is compared, line for line, with one that those models tell.
- With `--mm`, the story and the captions are compared with the models' too. That the width changes
  nothing else in the walk or the picture is tested, on generated papers and widths.
- The SVG is read back and played. Its title, seams, labels, arrows and faces match the paper, and in
  both views the ant, its trail, the numbers, the captions and the last ring match the models. One
  that stops short says so, and has no ring.
- Each number is beside its crossing, in order, and covers no other number, arrow or label.
- Chromium plays three walks, and checks that dashes and colors mean what the legend says, and that
  with real fonts the numbers miss the labels.
- In Chromium, a frame of 499 crossings takes the page's thread at most 6 times the work of one of 51.
  The frame rates below were measured by hand.
- A survey's listing is compared, line for line, with the models' up to N = 5. At N = 50, one row in
  43 is compared with the story that its slope gets alone.
- The map is read back, and its marks, rings, labels and counts match the models. Chromium checks that
  marks don't overlap and can be pointed at, and that labels cover nothing.
- Generated descriptions mean the same, with the same line numbers, in any mix of the spaces and line
  endings. Each character that takes no room is tried at every position of a description.
- `-o` is tried on generated files, and through links, pipes and redirected streams.

## Fine points and limits

### Files and exit codes

Give `-` as the file to read standard input. The exit code is 0 however the walk ends, 1 for a
mistake in the description, and 2 for a wrong option or a file that can't be read or written.

`-o` only replaces a file that's empty or begins with `<svg`, as these pictures do, and never one that
has a description in it. Otherwise nothing is printed or saved, and the exit code is 2. A picture can
also go to standard output, standard error, a pipe or a device. The program doesn't notice what another
program writes to the file between its check and its save.

The story has no length limit, and takes little memory. The picture is saved before it's told.

### Numbers, spaces and line endings in a description

- **A number** past 2^63 - 1, of either sign, is refused as too large to follow exactly.
- **A line** ends at LF, CR LF, a lone CR, U+000B, U+000C, U+0085, U+2028 or U+2029, in any mix, and so
  does its comment. Line numbers count each ending once.
- **Pasted spaces** count as plain ones: U+00A0, U+1680, U+2000 to U+200A, U+202F, U+205F and U+3000.
- **Characters that take no room** are refused outside a comment, with their line and code: U+00AD,
  U+200B, U+2060 and U+FEFF. A byte order mark at the very start is skipped.
- **Other unseen characters,** such as the joiner in an emoji, count as part of a word, if they aren't
  control characters. So one can still be a sheet's whole name, or make two names look alike.

### Crowded and long pictures

Each crossing's number is set beside it, and covers no other number, arrow or label. Numbers that
share a point are side by side, in order. A view leaves out all of its numbers if:
- the walk has more than 24 crossings,
- its sheets are less than 45 pixels wide, on a page of 1,200, or
- no clear spot is found for one of them. The spot has to be nearer to its own crossing than to any
  other, and the number, or the middle of its row, within 36 pixels of it. That can fail where
  crossings are less than about 30 pixels apart, as in a corner, or several share a point on a small
  sheet.

In the unrolled view, copies that are less than 5 pixels wide are left blank, with no name, edges or
faint ant. That takes a walk of more than 80 crossings.

Long walks and large papers play less smoothly than short ones, since the browser redraws the
trail and the sheets in every frame. In Chromium without a GPU, on a machine that plays a doughnut's 51
crossings at 60 frames a second, 251 get about 55 and 499 about 30. A walk of 500 crossings gets about
24 on a paper of 500 sheets, and 4 on one of 5,000.
