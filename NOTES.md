# Notes

## Open questions about the spec
- **Is a "whole-number slope" one whole number, or a whole rise over a whole run?** Both are
  accepted. With one number alone, the ant could never head left or straight up.
- **What is a twist when the edges aren't opposite, as in right glued to top?** It's taken as with
  real paper. A plain seam joins front to front and a twisted one joins front to back, whichever
  edges they are. So the mirroring seams are exactly the twisted ones.
- **Does a corner stop the ant even where four corners lie flat around it?** Yes, since the spec
  makes no exception.
- **May the ant start on an edge, or an edge be glued to itself?** Both are refused. A point on a
  seam belongs to two sheets, and folding an edge in half would make a corner in its middle.
- **What should `-o` do with a walk that's too long to draw?** The spec sets no limit. Past 100,000
  crossings it's refused, and neither picture nor story is written. It could instead draw the first
  part of the walk, and say that it stops short.

## Rules that must always hold
1. The ant reappears at exactly the point that is glued to the one where it left. Nothing is rounded.
2. The ant is mirrored exactly when it has crossed an odd number of twisted seams.
3. The path closes the first time that position, heading and handedness all repeat, and never before.
4. A corner or a free edge always stops the ant, and I'm told which one it was.
5. In the unrolled view, the trail is one straight line.
6. The surface gets its right name, however I cut it into sheets.
7. The picture never overwrites a description of mine.

## Other rules
- Sheets that aren't all connected are allowed. Each piece is named, and the picture's title is the
  piece that the ant is on.
- A description is refused if the start's two denominators, times the rise or the run, pass 2^63 - 1.
- A sheet's name is one word, with no dot, `#` or control character. Capitals matter.
- `-o` refuses a file in which any line begins with the word `sheets`, `glue` or `ant`, and a file
  that it can't read. It replaces any other, even a description that's compressed or in UTF-16.
- If `-o` leads to standard output, as `/dev/stdout` does, the picture is printed without the story.
- Slopes are printed as rise/run on the ant's current sheet, and aren't reduced.
- The animation loops. The ant takes 2.4 seconds for a sheet's width, or hurries to finish in 90.
- Crossings are numbered in the picture only if there are at most 24, and the sheets aren't tiny.
  Where two are in the same place, the later number and trail cover the earlier ones.
- Seams have 8 colors, which then repeat. The label beside each edge says which edge it's glued to.
- A viewer that doesn't animate shows the finished walk.
