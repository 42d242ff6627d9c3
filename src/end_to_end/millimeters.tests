// What `--mm` prints, and the captions of its picture.
import server/scenarios
import /src/main { band, check_output, cube_example, klein_example }

// The picture has each of the story's sentences about the ant.
fn check_captions(svg: Str, story: Str) {
  unescaped = svg.replace("&#39;", "'")
  for line in story.lines()[4..] {
    if not line.is_empty() { expect unescaped.contains(">{line.trim()}</text>") }
  }
}

test "a band in millimeters" with scenarios {
  description = "sheets A\nglue A.right A.left twist\nant A at 1/4 1/2 slope 0\n"
  story = """
    The paper is a one-sided band (Möbius strip).
    It is one-sided, with 1 rim and Euler characteristic 0 (2 vertices - 3 edges + 1 face).

    Each sheet is 200 mm wide.
    The ant starts on A at (50 mm, 100 mm), with slope 0/1.
    1. It leaves A.right at 100 mm and reappears on A.left at 100 mm, with slope 0/1, now mirrored.
       It passes its starting point, but mirrored, so the path hasn't closed yet.
    2. It leaves A.right at 100 mm and reappears on A.left at 100 mm, with slope 0/1, no longer mirrored.

    The path closes: position, heading and handedness all repeat.
    It crossed 2 seams, 2 with a twist. That's even, so it isn't mirrored.

    """
  _ = check_output(description, "paper.txt --mm 200", story)
}

test "examples/klein.txt in millimeters, with its picture" with scenarios {
  story = """
    The paper is a Klein bottle.
    It is one-sided, with no rim and Euler characteristic 0 (1 vertex - 2 edges + 1 face).

    Each sheet is 120 mm wide.
    The ant starts on A at (30 mm, 40 mm), with slope 2/3.
    1. It leaves A.right at 100 mm and reappears on A.left at 20 mm, with slope -2/3, now mirrored.
    2. It leaves A.bottom at 30 mm and reappears on A.top at 30 mm, with slope -2/3, still mirrored.
    3. It leaves A.right at 60 mm and reappears on A.left at 60 mm, with slope 2/3, no longer mirrored.
    4. It leaves A.top at 90 mm and reappears on A.bottom at 90 mm, with slope 2/3.
    5. It leaves A.right at 20 mm and reappears on A.left at 100 mm, with slope -2/3, now mirrored.
    6. It leaves A.right at 20 mm and reappears on A.left at 100 mm, with slope 2/3, no longer mirrored.
    7. It leaves A.top at 30 mm and reappears on A.bottom at 30 mm, with slope 2/3.
    8. It leaves A.right at 60 mm and reappears on A.left at 60 mm, with slope -2/3, now mirrored.
       It passes its starting point, but mirrored and heading another way, so the path hasn't closed yet.
    9. It leaves A.bottom at 90 mm and reappears on A.top at 90 mm, with slope -2/3, still mirrored.
    10. It leaves A.right at 100 mm and reappears on A.left at 20 mm, with slope 2/3, no longer mirrored.

    The path closes: position, heading and handedness all repeat.
    It crossed 10 seams, 6 with a twist. That's even, so it isn't mirrored.

    """
  svg = try check_output(klein_example, "paper.txt --mm 120 -o paper.svg", story)
  check_captions(svg, story)
}

test "a stop at a free edge, in millimeters and tenths" with scenarios {
  description = "sheets A B\nglue A.right B.left\nglue B.right A.left\nant A at 1/4 1/5 slope 1/4\n"
  story = """
    The paper is a tube (cylinder).
    It is two-sided, with 2 rims and Euler characteristic 0 (4 vertices - 6 edges + 2 faces).

    Each sheet is 200 mm wide.
    The ant starts on A at (50 mm, 40 mm), with slope 1/4.
    1. It leaves A.right at 77.5 mm and reappears on B.left at 77.5 mm, with slope 1/4.
    2. It leaves B.right at 127.5 mm and reappears on A.left at 127.5 mm, with slope 1/4.
    3. It leaves A.right at 177.5 mm and reappears on B.left at 177.5 mm, with slope 1/4.

    The ant stops on B.top at 90 mm: that edge is free, with nothing glued to it.
    It crossed 3 seams, 0 with a twist. That's even, so it isn't mirrored.

    """
  _ = check_output(description, "paper.txt --mm 200", story)
}

test "examples/cube.txt in millimeters, with its picture" with scenarios {
  story = """
    The paper is a sphere.
    It is two-sided, with no rim and Euler characteristic 2 (8 vertices - 12 edges + 6 faces).

    Each sheet is 70 mm wide.
    The ant starts on front at (17.5 mm, 52.5 mm), with slope 1/1.
    1. It leaves front.top at 35 mm and reappears on lid.bottom at 35 mm, with slope 1/1.
    2. It leaves lid.right at 35 mm and reappears on east.top at 35 mm, with slope -1/1.
    3. It leaves east.right at 35 mm and reappears on back.left at 35 mm, with slope -1/1.
    4. It leaves back.bottom at 35 mm and reappears on base.bottom at 35 mm, with slope 1/-1.
    5. It leaves base.left at 35 mm and reappears on west.bottom at 35 mm, with slope 1/1.
    6. It leaves west.right at 35 mm and reappears on front.left at 35 mm, with slope 1/1.

    The path closes: position, heading and handedness all repeat.
    It crossed 6 seams, 0 with a twist. That's even, so it isn't mirrored.

    """
  svg = try check_output(cube_example, "paper.txt --mm 70 -o paper.svg", story)
  check_captions(svg, story)
}

test "a stop at a corner of a sheet that's 2 mm wide" with scenarios {
  description = "sheets A\nglue A.right A.left\nant A at 1/2 1/4 slope 1/2\n"
  story = """
    The paper is a tube (cylinder).
    It is two-sided, with 2 rims and Euler characteristic 0 (2 vertices - 3 edges + 1 face).

    Each sheet is 2 mm wide.
    The ant starts on A at (1 mm, 0.5 mm), with slope 1/2.
    1. It leaves A.right at 1 mm and reappears on A.left at 1 mm, with slope 1/2.

    The ant stops at the top right corner of A, where 180° of paper meet: it has hit two edges at once, so there's no single seam to cross.
    It crossed 1 seam, 0 with a twist. That's even, so it isn't mirrored.

    """
  _ = check_output(description, "- --mm 2", story)
}

test "a walk in millimeters on one of two pieces, whose ant's line comes first" with scenarios {
  description = "ant B at 2/6 1/3 slope 0/2\nglue B.right B.top\nsheets A\nsheets B\n"
  story = """
    The piece with sheet A is a disc.
    It is two-sided, with 1 rim and Euler characteristic 1 (4 vertices - 4 edges + 1 face).
    The piece with sheet B is a disc.
    It is two-sided, with 1 rim and Euler characteristic 1 (3 vertices - 3 edges + 1 face).

    Each sheet is 200 mm wide.
    The ant starts on B at (66 2/3 mm, 66 2/3 mm), with slope 0/2.
    1. It leaves B.right at 66 2/3 mm and reappears on B.top at 66 2/3 mm, with slope -2/0.
       It passes its starting point, but heading another way, so the path hasn't closed yet.

    The ant stops on B.bottom at 66 2/3 mm: that edge is free, with nothing glued to it.
    It crossed 1 seam, 0 with a twist. That's even, so it isn't mirrored.

    """
  _ = check_output(description, "- --mm 200", story)
}

test "places between two tenths of a millimeter aren't rounded, on the widest sheet"
    with scenarios {
  story = """
    The paper is a one-sided band (Möbius strip).
    It is one-sided, with 1 rim and Euler characteristic 0 (2 vertices - 3 edges + 1 face).

    Each sheet is 1000 mm wide.
    The ant starts on A at (500 mm, 333 1/3 mm), with slope 0/1.
    1. It leaves A.right at 333 1/3 mm and reappears on A.left at 666 2/3 mm, with slope 0/1, now mirrored.
    2. It leaves A.right at 666 2/3 mm and reappears on A.left at 333 1/3 mm, with slope 0/1, no longer mirrored.

    The path closes: position, heading and handedness all repeat.
    It crossed 2 seams, 2 with a twist. That's even, so it isn't mirrored.

    """
  svg = try check_output(band, "--mm 1000 paper.txt -o paper.svg", story)
  check_captions(svg, story)
}
