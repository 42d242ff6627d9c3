# Notes

## Open questions about the spec
None.

## Rules that must always hold
1. The ant reappears at exactly the point that is glued to the one where it left. Nothing is rounded.
2. The ant is mirrored exactly when it has crossed an odd number of twisted seams.
3. The path closes the first time that position, heading and handedness all repeat, and never before.
4. A free edge always stops the ant, and so does a corner, even where four corners lie flat around it.
   I'm told which one it was.
5. In the unrolled view, the trail is one straight line.
6. The surface gets its right name, however I cut it into sheets.
7. `-o` never overwrites a description of mine, and never replaces another file unless it can be read,
   and is empty or begins with `<svg`.
   - A file is a description if any line begins with the word `sheets`, `glue` or `ant`. It's refused
     even if it begins with `<svg`, or standard output is being added to it.
   - A symbolic link to the file where standard output or standard error goes counts as that stream,
     so nothing is replaced. The file's own name doesn't, so `-o plan.txt >> plan.txt` is refused.
8. The picture draws exactly the beginning of the walk that the story tells. It stops short exactly
   when the walk has more than 500 crossings, and then it says so, and shows no ending.
9. On a paper of up to 24 seams, two glued edges look alike exactly when they're glued to each other.
10. A survey has each of its slopes exactly once, and that slope's row and mark agree with the story
    that it would get alone.
11. Every length is exact, and no closed path in the survey is shorter than the one that's called
    shortest.
12. The width never changes the walk: it has the same crossings, slopes, mirroring and ending with
    `--mm` as without it.
13. A description means the same whichever of README.md's spaces and line endings it's written with.
14. When only a number's size is wrong, the message says so.

## Other rules
- A sheet's name is one word, with no dot, `#` or control character. Capitals matter. A very wide
  one may spill over its sheet.
- An edge can't be glued to itself.
- Sheets that aren't all connected are allowed. Each piece is named, and the picture's title is the
  piece that the ant is on.
- A slope is too large if the start's two denominators, times its rise or its run, pass 2^63 - 1.
- Slopes are printed as rise/run on the ant's current sheet, and aren't reduced. A survey's row names
  its slope as the ant sets out.
- If `-o` leads to standard output, as `/dev/stdout` does, the picture is printed without the story.
  If it leads to standard error, the line that says that the picture stops short is left out.
- The animation loops. The ant takes 2.4 seconds for a sheet's width, or hurries to finish in 90.
- A viewer that doesn't animate shows all of the walk that's drawn.
- Numbers that share a point read from left to right, or downward if they don't fit across. Numbers
  are drawn over the trail, the ant and its ring.
- Seams get their looks in the order of their `glue` lines: all of the colors with one arrowhead, then
  with two, then with three.
- The map shows the starting point as a cross, since the ant has no one heading there.
- With `--mm`, the picture's line about a stop on a free edge is in millimeters, as its captions are.
  The picture doesn't say how wide the sheets are.
- If `--mm` and `--survey` are both given and one has a wrong number, the message is about that number.
