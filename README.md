# Ant on Twisted Paper

Follows a lopsided ant straight across square sheets with glued edges. It names the surface, and
tells where the ant reappears, when it's mirrored and whether its path closes. With `-o`, it also
writes an animated SVG of the sheets beside an unrolled view, which plays in a web browser.

    stet build
    tmp/main examples/band.txt -o band.svg

```
The paper is a one-sided band (Möbius strip).
It is one-sided, with 1 rim and Euler characteristic 0 (2 vertices - 3 edges + 1 face).

The ant starts on A at (1/3, 1/2), with slope 0/1.
1. It leaves A.right at 1/2 and reappears on A.left at 1/2, with slope 0/1, now mirrored.
   It passes its starting point, but mirrored, so the path hasn't closed yet.
2. It leaves A.right at 1/2 and reappears on A.left at 1/2, with slope 0/1, no longer mirrored.

The path closes: position, heading and handedness all repeat.
It crossed 2 seams, 2 with a twist. That's even, so it isn't mirrored.
```

examples/ also has a tube, a doughnut, a Klein bottle, a cube and a walk into a corner.

## Describing the paper

    sheets A B                  # Each sheets line is one row of the picture.
    glue A.right B.left
    glue B.right A.left twist
    ant A at 1/2 1/3 slope 1/9

- **Edges** are `left`, `right`, `top` and `bottom`, and any two can be glued. A plain seam joins
  front to front. A `twist` joins front to back, and mirrors the ant. Other edges are free.
- **Places** are fractions of a side, from the left and from the bottom. The ant starts inside a sheet.
- **The slope** is a whole number such as `2`, or rise/run. The signs give the direction: `-2/3` is
  down and to the right, `2/-3` is up and to the left, and `1/0` is straight up.

Give `-` as the file to read standard input. The exit code is 0 however the walk ends, 1 for a
mistake in the description, and 2 for a wrong option or a file that can't be read or written.

A walk has no length limit. The text alone takes little memory, but the picture grows by about
2.5 KB for each crossing, so keep slopes small when you want one.

## What's proved, and what's tested

Proved, for every paper and every ant:
- The ant moves exactly along its slope, and reappears on the glued edge at exactly the same
  fraction of the way along, or one minus that.
- It's mirrored exactly when it has crossed an odd number of twisted seams, and those are the seams
  that really swap its left and right.
- The path closes the first time that position, heading and handedness all repeat, and only then.
- Otherwise the ant walks on to an edge. It stops there if that's a corner or a free edge, and
  crosses if it isn't.
- In the exact unrolling, the trail neither jumps nor bends at a seam. Drawing it in pixels is only
  tested.

Only tested:
- That every walk ends, and that whole walks agree with a slow, independent model.
- The surface's name: on known surfaces, and by cutting generated ones into smaller sheets.
- Reading the description, the wording of the output, and that `-o` won't overwrite the description.
- The picture, and its animation, which is played in Chromium.

Indexes and overflow are checked at run time wherever they aren't proved safe.
