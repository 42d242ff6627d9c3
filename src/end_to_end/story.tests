// The story of one walk, and whether its picture stops short.
import server/scenarios { CommandResult, read_file, run_command, write_file }
import /src/main { band, band_example, check_output, cube_example, doughnut, with_tool }

const goes_on = "The walk goes on: only its first 500 crossings are drawn."
const notice = "ant: the picture shows only the first 500 crossings\n"

test "the story of a walk around a one-sided band" with scenarios {
  story = """
    The paper is a one-sided band (Möbius strip).
    It is one-sided, with 1 rim and Euler characteristic 0 (2 vertices - 3 edges + 1 face).

    The ant starts on A at (1/2, 1/3), with slope 0/1.
    1. It leaves A.right at 1/3 and reappears on A.left at 2/3, with slope 0/1, now mirrored.
    2. It leaves A.right at 2/3 and reappears on A.left at 1/3, with slope 0/1, no longer mirrored.

    The path closes: position, heading and handedness all repeat.
    It crossed 2 seams, 2 with a twist. That's even, so it isn't mirrored.

    """
  _ = check_output(band, "paper.txt", story)
}

test "a mirrored ant stays mirrored over a plain seam, and passes its starting point"
    with scenarios {
  description =
    "sheets A B\nglue A.right B.left\nglue B.right A.left twist\nant B at 1/3 1/2 slope 0"
  story = """
    The paper is a one-sided band (Möbius strip).
    It is one-sided, with 1 rim and Euler characteristic 0 (4 vertices - 6 edges + 2 faces).

    The ant starts on B at (1/3, 1/2), with slope 0/1.
    1. It leaves B.right at 1/2 and reappears on A.left at 1/2, with slope 0/1, now mirrored.
    2. It leaves A.right at 1/2 and reappears on B.left at 1/2, with slope 0/1, still mirrored.
       It passes its starting point, but mirrored, so the path hasn't closed yet.
    3. It leaves B.right at 1/2 and reappears on A.left at 1/2, with slope 0/1, no longer mirrored.
    4. It leaves A.right at 1/2 and reappears on B.left at 1/2, with slope 0/1.

    The path closes: position, heading and handedness all repeat.
    It crossed 4 seams, 2 with a twist. That's even, so it isn't mirrored.

    """
  _ = check_output(description, "-", story)
}

test "the story of a stop at a free edge, on one of two pieces" with scenarios {
  description = "sheets A B\nglue B.right B.left twist\nant B at 1/2 1/2 slope 1/2"
  story = """
    The piece with sheet A is a disc.
    It is two-sided, with 1 rim and Euler characteristic 1 (4 vertices - 4 edges + 1 face).
    The piece with sheet B is a one-sided band (Möbius strip).
    It is one-sided, with 1 rim and Euler characteristic 0 (2 vertices - 3 edges + 1 face).

    The ant starts on B at (1/2, 1/2), with slope 1/2.
    1. It leaves B.right at 3/4 and reappears on B.left at 1/4, with slope -1/2, now mirrored.

    The ant stops on B.bottom at 1/2: that edge is free, with nothing glued to it.
    It crossed 1 seam, 1 with a twist. That's odd, so it's mirrored.

    """
  _ = check_output(description, "-", story)
}

test "the story of a stop at a corner" with scenarios {
  input = "sheets A\nglue A.left A.top\nant A at 1/2 1/2 slope 1/-1"
  ending = "The ant stops at the top left corner of A, where 90° of paper meet: it has hit two"
    + " edges at once, so there's no single seam to cross.\nIt crossed no seams.\n"
  with_tool(() => {
    expect run_command("-", input: input).stdout.ends_with(ending)
  })
}

test "the story of examples/band.txt" with scenarios {
  story = """
    The paper is a one-sided band (Möbius strip).
    It is one-sided, with 1 rim and Euler characteristic 0 (2 vertices - 3 edges + 1 face).

    The ant starts on A at (1/3, 1/2), with slope 0/1.
    1. It leaves A.right at 1/2 and reappears on A.left at 1/2, with slope 0/1, now mirrored.
       It passes its starting point, but mirrored, so the path hasn't closed yet.
    2. It leaves A.right at 1/2 and reappears on A.left at 1/2, with slope 0/1, no longer mirrored.

    The path closes: position, heading and handedness all repeat.
    It crossed 2 seams, 2 with a twist. That's even, so it isn't mirrored.

    """
  svg = try check_output(band_example, "paper.txt -o paper.svg", story)
  expect not svg.contains(goes_on)
}

test "the story of examples/cube.txt" with scenarios {
  story = """
    The paper is a sphere.
    It is two-sided, with no rim and Euler characteristic 2 (8 vertices - 12 edges + 6 faces).

    The ant starts on front at (1/4, 3/4), with slope 1/1.
    1. It leaves front.top at 1/2 and reappears on lid.bottom at 1/2, with slope 1/1.
    2. It leaves lid.right at 1/2 and reappears on east.top at 1/2, with slope -1/1.
    3. It leaves east.right at 1/2 and reappears on back.left at 1/2, with slope -1/1.
    4. It leaves back.bottom at 1/2 and reappears on base.bottom at 1/2, with slope 1/-1.
    5. It leaves base.left at 1/2 and reappears on west.bottom at 1/2, with slope 1/1.
    6. It leaves west.right at 1/2 and reappears on front.left at 1/2, with slope 1/1.

    The path closes: position, heading and handedness all repeat.
    It crossed 6 seams, 0 with a twist. That's even, so it isn't mirrored.

    """
  svg = try check_output(cube_example, "paper.txt -o paper.svg", story)
  expect not svg.contains(goes_on)
}

const corner_example: Str = embed "../../examples/corner.txt"

test "the story of examples/corner.txt, whose picture replaces an empty file" with scenarios {
  story = """
    The paper is a doughnut of 2 holes.
    It is two-sided, with no rim and Euler characteristic -2 (1 vertex - 6 edges + 3 faces).

    The ant starts on A at (1/3, 1/2), with slope 9/16.
    1. It leaves A.right at 7/8 and reappears on B.left at 7/8, with slope 9/16.
    2. It leaves B.top at 2/9 and reappears on B.bottom at 2/9, with slope 9/16.
    3. It leaves B.right at 7/16 and reappears on A.left at 7/16, with slope 9/16.

    The ant stops at the top right corner of A, where 1080° of paper meet: it has hit two edges at once, so there's no single seam to cross.
    It crossed 3 seams, 0 with a twist. That's even, so it isn't mirrored.

    """
  with_tool(() => {
    write_file("corner.txt", corner_example)
    write_file("corner.svg", "")
    expect run_command("corner.txt -o corner.svg") == CommandResult { stdout: story }
    expect (try read_file("corner.svg")).contains("<title>The paper is a doughnut of 2 holes")
  })
}

test "the story of a walk with four crossings on one point" with scenarios {
  description = """
    sheets A
    glue A.bottom A.right
    glue A.left A.top twist
    ant A at 1/3 1/6 slope 1/-1

    """
  story = """
    The paper is a projective plane.
    It is one-sided, with no rim and Euler characteristic 1 (2 vertices - 2 edges + 1 face).

    The ant starts on A at (1/3, 1/6), with slope 1/-1.
    1. It leaves A.left at 1/2 and reappears on A.top at 1/2, with slope -1/1, now mirrored.
    2. It leaves A.right at 1/2 and reappears on A.bottom at 1/2, with slope 1/1, still mirrored.
    3. It leaves A.right at 1/2 and reappears on A.bottom at 1/2, with slope 1/-1, still mirrored.
       It passes its starting point, but mirrored, so the path hasn't closed yet.
    4. It leaves A.left at 1/2 and reappears on A.top at 1/2, with slope -1/1, no longer mirrored.
    5. It leaves A.right at 1/2 and reappears on A.bottom at 1/2, with slope 1/1.
    6. It leaves A.right at 1/2 and reappears on A.bottom at 1/2, with slope 1/-1.

    The path closes: position, heading and handedness all repeat.
    It crossed 6 seams, 2 with a twist. That's even, so it isn't mirrored.

    """
  svg = try check_output(description, "paper.txt -o paper.svg", story)
  expect not svg.contains(goes_on)
}

test "a long walk gets a picture of its first 500 crossings, and its whole story" with scenarios {
  input = "{doughnut} 2501/2499"
  with_tool(() => {
    ran = run_command("- -o long.svg", input: input)
    svg = read_file("long.svg") else panic("no picture was saved")
    expect svg.count("class='trail ") == 2 * 501
    expect svg.count(">{goes_on}</text>") == 2
    expect ran == CommandResult { stdout: run_command("-", input: input).stdout, stderr: notice }
    expect ran.stdout.contains("It crossed 5,000 seams")
  })
}

test "the picture stops short, and the command says so, exactly past 500 crossings" with scenarios {
  around = "sheets A\nant A at 1/2 1/2 slope"
  closes = "The path closes: position, heading and handedness all repeat."
  stops = "at 1/2: that edge is free, with nothing glued to it."
  (input, crossings, ending, twists): (Text, Int, Text, Str) = each(
    ("{doughnut} 251/249", 500, closes, "0 with a twist. That's even, so it isn't mirrored."),
    ("{doughnut} 251/250", 501, closes, "0 with a twist. That's even, so it isn't mirrored."),
    (
      "{around} 1/1000\nglue A.right A.left",
      500,
      "The ant stops on A.top {stops}",
      "0 with a twist. That's even, so it isn't mirrored.",
    ),
    (
      "{around} 1/1002\nglue A.right A.left twist",
      501,
      "The ant stops on A.bottom {stops}",
      "501 with a twist. That's odd, so it's mirrored.",
    ),
  )

  with_tool(() => {
    story = run_command("-", input: input).stdout
    expect story.ends_with("\n{ending}\nIt crossed {crossings} seams, {twists}\n")
    expect run_command("- -o walk.svg", input: input)
      == CommandResult { stdout: story, stderr: if crossings == 500 { "" } else { notice } }

    svg = read_file("walk.svg") else panic("no picture was saved")
    expect svg.contains(">500. It leaves") and not svg.contains(">501. It leaves")
    expect svg.contains(goes_on) == (crossings > 500)
    for words in [ending, "It crossed"] { expect svg.contains(words) == (crossings == 500) }
  })
}
