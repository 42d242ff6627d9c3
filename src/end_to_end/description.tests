// How the command reads a description, and what it says about a mistake in one.
import server/scenarios { CommandResult, read_file, run_command, write_file }
import /src/main { check_output, with_tool }

const tube_story = """
  The paper is a tube (cylinder).
  It is two-sided, with 2 rims and Euler characteristic 0 (2 vertices - 3 edges + 1 face).

  The ant starts on A at (1/2, 1/3), with slope 0/1.
  1. It leaves A.right at 1/3 and reappears on A.left at 1/3, with slope 0/1.

  The path closes: position, heading and handedness all repeat.
  It crossed 1 seam, 0 with a twist. That's even, so it isn't mirrored.

  """

test "a soft line break or a lone CR ends a comment" with scenarios {
  tube =
    "sheets A\n# the seam{each("\u{2028}", "\r")}glue A.right A.left\nant A at 1/2 1/3 slope 0\n"
  with_tool(() => {
    write_file("tube.txt", tube)
    write_file("old.svg", "<svg>\n<title>The paper is a disc</title>\n</svg>\n")
    expect run_command("tube.txt -o old.svg") == CommandResult { stdout: tube_story }
    expect (try read_file("old.svg")).contains("<title>The paper is a tube")
  })
}

test "a message counts each kind of line ending once" with scenarios {
  input = "sheets A B # one\rglue A.right B.left # two\u{b}glue B.right A.left # three\u{c}"
    + "# four\u{85}# five\u{2029}# six\r\nglue A.left B.top\nant A at 1/2 1/3 slope 0\n"
  with_tool(() => {
    expect run_command("-", input: input)
      == CommandResult { exit_code: 1, stderr: "ant: line 7: A.left is already glued\n" }
  })
}

test "pasted spaces only part the words, and don't become sheets" with scenarios {
  description = "sheets A B \u{a0}# two sheets, and \u{200b} in a comment\n\u{a0}\n"
    + "glue\u{a0}A.right\u{2003}B.left\n\u{3000}glue B.right A.left twist\u{a0}\n"
    + "ant A at 1/2\u{202f}1/3 slope 1/9\n"
  story = """
    The paper is a one-sided band (Möbius strip).
    It is one-sided, with 1 rim and Euler characteristic 0 (4 vertices - 6 edges + 2 faces).

    The ant starts on A at (1/2, 1/3), with slope 1/9.
    1. It leaves A.right at 7/18 and reappears on B.left at 7/18, with slope 1/9.
    2. It leaves B.right at 1/2 and reappears on A.left at 1/2, with slope -1/9, now mirrored.
    3. It leaves A.right at 7/18 and reappears on B.left at 7/18, with slope -1/9, still mirrored.
    4. It leaves B.right at 5/18 and reappears on A.left at 13/18, with slope 1/9, no longer mirrored.
    5. It leaves A.right at 5/6 and reappears on B.left at 5/6, with slope 1/9.
    6. It leaves B.right at 17/18 and reappears on A.left at 1/18, with slope -1/9, now mirrored.

    The ant stops on A.bottom at 1/2: that edge is free, with nothing glued to it.
    It crossed 6 seams, 3 with a twist. That's odd, so it's mirrored.

    """
  _ = check_output(description, "-", story)
}

test "a zero-width space is refused, and doesn't become a sheet" with scenarios {
  input = "sheets A B \u{200b}\nglue A.right B.left\nant A at 1/2 1/3 slope 0\n"
  message =
    "ant: line 1: there's an invisible character, U+200B. Delete it, or type the line again\n"
  with_tool(() => {
    expect run_command("-", input: input) == CommandResult { exit_code: 1, stderr: message }
  })
}

test "a huge slope or place is refused as too large, in a survey too" with scenarios {
  (arguments, ant) = each(
    ("-", "ant A at 1/2 1/3 slope -99999999999999999999"),
    ("- --survey 1", "ant A at 1/99999999999999999999 1/3"),
  )
  message = "these numbers are too large to follow exactly. Use a simpler place or slope"
  with_tool(() => {
    expect run_command(arguments, input: "sheets A\nglue A.right A.left\n{ant}\n")
      == CommandResult { exit_code: 1, stderr: "ant: line 3: {message}\n" }
  })
}

test "a missing or wrong slope is explained, with its line" with scenarios {
  (arguments, slope, message) = each(
    ("-", "", "can't read the ant. Write a line like: ant A at 1/2 1/3 slope 2"),
    ("- --survey 1", " slope 0/0", "a slope of 0/0 doesn't point anywhere"),
    (
      "-",
      " slope 99999999999999999999/x",
      "'99999999999999999999/x' isn't a slope. Write a whole number such as 2, or rise/run such as -2/3",
    ),
  )

  input = "sheets A\nglue A.right A.left\nant A at 1/2 1/3{slope}\n"
  with_tool(() => {
    expect run_command(arguments, input: input)
      == CommandResult { exit_code: 1, stderr: "ant: line 3: {message}\n" }
  })
}
