# Notes

## Open questions about the spec
None.

## Rules that must always hold
1. The ant reappears at exactly the point that is glued to the one where it left. Nothing is rounded.
2. The ant is mirrored exactly when it has crossed an odd number of twisted seams.
3. The path closes the first time that position, heading and handedness all repeat, and never before.
4. A corner or a free edge always stops the ant, and I'm told which one it was.
5. In the unrolled view, the trail is one straight line.
6. The surface gets its right name, however I cut it into sheets.
7. The picture never overwrites a description of mine. `-o` never replaces a file unless it's empty or
   begins as a picture does.
8. What the picture draws is exactly the beginning of the walk that the story tells, and it's cut
   short exactly when the walk has more than 500 crossings.
9. A picture that stops short says so, and never shows an ending.
10. On a paper of up to 24 seams, two glued edges look alike exactly when they're glued to each other.
11. A survey has each of its slopes exactly once, and that slope's row and mark agree with the story
    that it would get alone.
12. Every length is exact, and no closed path in the survey is shorter than the one that's called
    shortest.
13. The width never changes the walk: it has the same crossings, slopes, mirroring and ending with
   `--mm` as without it.
14. A description means the same whichever of README.md's spaces and line endings it's written with.
15. When only a number's size is wrong, the message says so.

## Other rules
- A slope is a whole number or rise/run.
- A twist joins front to back, whichever two edges it joins, so just the twisted seams mirror the ant.
- A corner stops the ant even where four corners lie flat around it.
- The ant can't start on an edge, and an edge can't be glued to itself. Both are refused.
- Sheets that aren't all connected are allowed. Each piece is named, and the picture's title is the
  piece that the ant is on.
- A description is refused if the start's two denominators, times the rise or the run, pass 2^63 - 1.
  A survey is refused if that's so of any of its slopes, or of the unused one on the ant's line.
- A sheet's name is one word, with no dot, `#` or control character. Capitals matter. A very wide
  one may spill over its sheet.
- `-o` takes a file for a description if any line begins with the word `sheets`, `glue` or `ant`. It
  refuses that even if it begins with `<svg`, or standard output is being added to it. It also refuses a
  file that it can't read.
- A symbolic link to the file where standard output or standard error goes counts as that stream. The
  file's own name doesn't, so `-o plan.txt >> plan.txt` is refused.
- If `-o` leads to standard output, as `/dev/stdout` does, the picture is printed without the story.
  If it leads to standard error, the line that says that the picture stops short is left out.
- Slopes are printed as rise/run on the ant's current sheet, and aren't reduced.
- The animation loops. The ant takes 2.4 seconds for a sheet's width, or hurries to finish in 90.
- Numbers that share a point read from left to right, or downward if they don't fit across. Numbers
  are drawn over the trail, the ant and its ring.
- Seams get their looks in the order of their `glue` lines: 8 colors with one arrowhead, then with
  two, then with three.
- A viewer that doesn't animate shows all of the walk that's drawn.
- A survey's row names its slope as the ant sets out, whichever way the seams turn it later.
- The map shows the starting point as a cross, since the ant has no one heading there.
- With `--mm`, the picture's line about a stop on a free edge counts as a caption, so it's in
  millimeters too. The picture doesn't say how wide the sheets are.
- If `--mm` and `--survey` are both given and one has a wrong number, the message is about that number.
