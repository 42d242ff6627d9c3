// What `--survey` prints, and how many marks its map has.
import server/scenarios { CommandResult, read_file, run_command }
import /src/main { check_output, cube_example, klein_example, with_tool }

fn count_marks(map: Str) -> Int { map.count("class=\"mark\"") }

test "a survey of examples/klein.txt" with scenarios {
  listing = """
    The paper is a Klein bottle.
    It is one-sided, with no rim and Euler characteristic 0 (1 vertex - 2 edges + 1 face).

    The ant starts on A at (1/4, 1/3), with each of 32 slopes.
    0/1 closes: 2 crossings, length 2
    1/3 closes: 8 crossings, length 2√10, back mirrored after 1 crossing
    1/2 closes: 3 crossings, length √5
    2/3 closes: 10 crossings, length 2√13, back mirrored after 8 crossings
    1/1 closes: 4 crossings, length 2√2
    3/2 closes: 5 crossings, length √13
    2/1 closes: 6 crossings, length 2√5
    3/1 closes: 8 crossings, length 2√10
    1/0 closes: 1 crossing, length 1
    3/-1 closes: 8 crossings, length 2√10
    2/-1 closes: 6 crossings, length 2√5
    3/-2 closes: 5 crossings, length √13
    1/-1 closes: 4 crossings, length 2√2
    2/-3 closes: 10 crossings, length 2√13, back mirrored after 8 crossings
    1/-2 closes: 3 crossings, length √5
    1/-3 closes: 8 crossings, length 2√10, back mirrored after 1 crossing
    0/-1 closes: 2 crossings, length 2
    -1/-3 closes: 8 crossings, length 2√10, back mirrored after 7 crossings
    -1/-2 closes: 3 crossings, length √5
    -2/-3 closes: 10 crossings, length 2√13, back mirrored after 2 crossings
    -1/-1 closes: 4 crossings, length 2√2
    -3/-2 closes: 5 crossings, length √13
    -2/-1 closes: 6 crossings, length 2√5
    -3/-1 closes: 8 crossings, length 2√10
    -1/0 closes: 1 crossing, length 1
    -3/1 closes: 8 crossings, length 2√10
    -2/1 closes: 6 crossings, length 2√5
    -3/2 closes: 5 crossings, length √13
    -1/1 closes: 4 crossings, length 2√2
    -2/3 closes: 10 crossings, length 2√13, back mirrored after 2 crossings
    -1/2 closes: 3 crossings, length √5
    -1/3 closes: 8 crossings, length 2√10, back mirrored after 7 crossings

    Closed: 32. Corner: 0. Free edge: 0. Back mirrored: 8.
    The shortest closed path has length 1, with slopes 1/0, -1/0.

    """
  svg = try check_output(klein_example, "paper.txt --survey 3 -o paper.svg", listing)
  expect count_marks(svg) == 32
}

test "a survey of a band, whose ant has no slope" with scenarios {
  description = "sheets A\nglue A.right A.left twist\nant A at 1/3 1/2\n"
  listing = """
    The paper is a one-sided band (Möbius strip).
    It is one-sided, with 1 rim and Euler characteristic 0 (2 vertices - 3 edges + 1 face).

    The ant starts on A at (1/3, 1/2), with each of 16 slopes.
    0/1 closes: 2 crossings, length 2, back mirrored after 1 crossing
    1/2 stops on A.bottom at 1/3: 1 crossing, length (1/2)√5, ends mirrored
    1/1 stops on A.top at 5/6: 0 crossings, length (1/2)√2
    2/1 stops on A.top at 7/12: 0 crossings, length (1/4)√5
    1/0 stops on A.top at 1/3: 0 crossings, length 1/2
    2/-1 stops on A.top at 1/12: 0 crossings, length (1/4)√5
    1/-1 stops on A.bottom at 5/6: 1 crossing, length (1/2)√2, ends mirrored
    1/-2 stops on A.bottom at 1/3: 1 crossing, length (1/2)√5, ends mirrored
    0/-1 closes: 2 crossings, length 2, back mirrored after 1 crossing
    -1/-2 stops on A.top at 1/3: 1 crossing, length (1/2)√5, ends mirrored
    -1/-1 stops on A.top at 5/6: 1 crossing, length (1/2)√2, ends mirrored
    -2/-1 stops on A.bottom at 1/12: 0 crossings, length (1/4)√5
    -1/0 stops on A.bottom at 1/3: 0 crossings, length 1/2
    -2/1 stops on A.bottom at 7/12: 0 crossings, length (1/4)√5
    -1/1 stops on A.bottom at 5/6: 0 crossings, length (1/2)√2
    -1/2 stops on A.top at 1/3: 1 crossing, length (1/2)√5, ends mirrored

    Closed: 2. Corner: 0. Free edge: 14. Back mirrored: 2.
    The shortest closed path has length 2, with slopes 0/1, 0/-1.

    """
  _ = check_output(description, "- --survey 2", listing)
}

test "a survey of a projective plane" with scenarios {
  description = "sheets A\nglue A.right A.left twist\nglue A.top A.bottom twist\nant A at 1/4 1/2\n"
  listing = """
    The paper is a projective plane.
    It is one-sided, with no rim and Euler characteristic 1 (2 vertices - 2 edges + 1 face).

    The ant starts on A at (1/4, 1/2), with each of 16 slopes.
    0/1 closes: 2 crossings, length 2, back mirrored after 1 crossing
    1/2 closes: 6 crossings, length 2√5
    1/1 closes: 4 crossings, length 2√2
    2/1 stops at the top left corner of A: 1 crossing, length (3/4)√5, back mirrored after 1 crossing, ends mirrored
    1/0 closes: 2 crossings, length 2
    2/-1 stops at the top left corner of A: 0 crossings, length (1/4)√5
    1/-1 closes: 4 crossings, length 2√2
    1/-2 closes: 6 crossings, length 2√5
    0/-1 closes: 2 crossings, length 2, back mirrored after 1 crossing
    -1/-2 closes: 6 crossings, length 2√5
    -1/-1 closes: 4 crossings, length 2√2
    -2/-1 stops at the bottom left corner of A: 0 crossings, length (1/4)√5
    -1/0 closes: 2 crossings, length 2
    -2/1 stops at the bottom left corner of A: 1 crossing, length (3/4)√5, back mirrored after 1 crossing, ends mirrored
    -1/1 closes: 4 crossings, length 2√2
    -1/2 closes: 6 crossings, length 2√5

    Closed: 12. Corner: 4. Free edge: 0. Back mirrored: 4.
    The shortest closed path has length 2, with slopes 0/1, 1/0, 0/-1, -1/0.

    """
  _ = check_output(description, "--survey 2 paper.txt", listing)
}

test "a survey of examples/cube.txt" with scenarios {
  listing = """
    The paper is a sphere.
    It is two-sided, with no rim and Euler characteristic 2 (8 vertices - 12 edges + 6 faces).

    The ant starts on front at (1/4, 3/4), with each of 48 slopes.
    0/1 closes: 4 crossings, length 4
    1/4 closes: 20 crossings, length 4√17
    1/3 stops at the top right corner of front: 0 crossings, length (1/4)√10
    1/2 closes: 6 crossings, length 2√5
    2/3 closes: 20 crossings, length 4√13
    3/4 closes: 28 crossings, length 20
    1/1 closes: 6 crossings, length 3√2
    4/3 closes: 28 crossings, length 20
    3/2 closes: 20 crossings, length 4√13
    2/1 closes: 6 crossings, length 2√5
    3/1 stops at the bottom left corner of back: 2 crossings, length (3/4)√10
    4/1 closes: 20 crossings, length 4√17
    1/0 closes: 4 crossings, length 4
    4/-1 closes: 20 crossings, length 4√17
    3/-1 closes: 12 crossings, length 3√10
    2/-1 closes: 6 crossings, length 2√5
    3/-2 closes: 20 crossings, length 4√13
    4/-3 closes: 28 crossings, length 20
    1/-1 stops at the top left corner of front: 0 crossings, length (1/4)√2
    3/-4 closes: 28 crossings, length 20
    2/-3 closes: 20 crossings, length 4√13
    1/-2 closes: 6 crossings, length 2√5
    1/-3 closes: 12 crossings, length 3√10
    1/-4 closes: 20 crossings, length 4√17
    0/-1 closes: 4 crossings, length 4
    -1/-4 closes: 20 crossings, length 4√17
    -1/-3 stops at the bottom left corner of back: 2 crossings, length (3/4)√10
    -1/-2 closes: 6 crossings, length 2√5
    -2/-3 closes: 20 crossings, length 4√13
    -3/-4 closes: 28 crossings, length 20
    -1/-1 closes: 6 crossings, length 3√2
    -4/-3 closes: 28 crossings, length 20
    -3/-2 closes: 20 crossings, length 4√13
    -2/-1 closes: 6 crossings, length 2√5
    -3/-1 stops at the bottom left corner of front: 0 crossings, length (1/4)√10
    -4/-1 closes: 20 crossings, length 4√17
    -1/0 closes: 4 crossings, length 4
    -4/1 closes: 20 crossings, length 4√17
    -3/1 closes: 12 crossings, length 3√10
    -2/1 closes: 6 crossings, length 2√5
    -3/2 closes: 20 crossings, length 4√13
    -4/3 closes: 28 crossings, length 20
    -1/1 stops at the bottom right corner of front: 0 crossings, length (3/4)√2
    -3/4 closes: 28 crossings, length 20
    -2/3 closes: 20 crossings, length 4√13
    -1/2 closes: 6 crossings, length 2√5
    -1/3 closes: 12 crossings, length 3√10
    -1/4 closes: 20 crossings, length 4√17

    Closed: 42. Corner: 6. Free edge: 0. Back mirrored: 0.
    The shortest closed path has length 4, with slopes 0/1, 1/0, 0/-1, -1/0.

    """
  svg = try check_output(cube_example, "paper.txt --survey 4 -o paper.svg", listing)
  expect count_marks(svg) == 48
}

const strip = """
  sheets A B C
  sheets D
  glue A.right B.left
  glue B.right C.left twist
  ant A at 1/4000000000000000001 1/2

  """

test "a survey whose lengths don't fit in 64 bits" with scenarios {
  listing = """
    The piece with sheet A is a disc.
    It is two-sided, with 1 rim and Euler characteristic 1 (8 vertices - 10 edges + 3 faces).
    The piece with sheet D is a disc.
    It is two-sided, with 1 rim and Euler characteristic 1 (4 vertices - 4 edges + 1 face).

    The ant starts on A at (1/4000000000000000001, 1/2), with each of 8 slopes.
    0/1 stops on C.right at 1/2: 2 crossings, length 12000000000000000002/4000000000000000001, ends mirrored
    1/1 stops on A.top at 4000000000000000003/8000000000000000002: 0 crossings, length (1/2)√2
    1/0 stops on A.top at 1/4000000000000000001: 0 crossings, length 1/2
    1/-1 stops on A.left at 4000000000000000003/8000000000000000002: 0 crossings, length (1/4000000000000000001)√2
    0/-1 stops on A.left at 1/2: 0 crossings, length 1/4000000000000000001
    -1/-1 stops on A.left at 3999999999999999999/8000000000000000002: 0 crossings, length (1/4000000000000000001)√2
    -1/0 stops on A.bottom at 1/4000000000000000001: 0 crossings, length 1/2
    -1/1 stops on A.bottom at 4000000000000000003/8000000000000000002: 0 crossings, length (1/2)√2

    Closed: 0. Corner: 0. Free edge: 8. Back mirrored: 0.
    No path closes.

    """
  _ = check_output(strip, "paper.txt --survey 1", listing)
}

test "a survey is refused whole if one of its slopes is too large" with scenarios {
  message = "these numbers are too large to follow exactly. Use a simpler place or a smaller survey"
  with_tool(() => {
    expect run_command("- --survey 2 {each("", "-o map.svg")}", input: strip)
      == CommandResult { exit_code: 1, stderr: "ant: {message}\n" }
    expect read_file("map.svg") is none
  })
}
