// These tests run the real main on a simulated machine, and are about its options and exit codes.
// The helpers are also for saving.tests and end_to_end/, which have the tests of what it makes.
import server/scenarios { CommandResult, read_file, run_command, write_file }

pub const band = "sheets A\nglue A.right A.left twist\nant A at 1/2 1/3 slope 0\n"
pub const doughnut = "sheets A\nglue A.left A.right\nglue A.top A.bottom\nant A at 1/2 1/7 slope"

pub const band_example: Str = embed "../examples/band.txt"
pub const cube_example: Str = embed "../examples/cube.txt"
pub const klein_example: Str = embed "../examples/klein.txt"

pub fn with_tool(steps: fn()) {
  scenarios.run(main, autostart: false, files: [("band", band)], steps)
}

// Checks all that a command prints. Its arguments name the description as paper.txt or as `-`, and
// any picture as paper.svg, which is returned.
pub fn check_output(description: Str, arguments: Str, expected: Str) -> Text? {
  var svg: Text? = none
  with_tool(() => {
    write_file("paper.txt", description)
    input = if arguments.contains("paper.txt") { "" } else { description }
    expect run_command(arguments, input: input) == CommandResult { stdout: expected }
    svg = read_file("paper.svg")
  })

  expect (svg is not none) == arguments.contains("-o paper.svg")
  svg
}

test "a mistake in the description exits with 1, and a wrong option or a missing file with 2"
    with scenarios {
  with_tool(() => {
    expect run_command("-", input: "sheets A A")
      == CommandResult { exit_code: 1, stderr: "ant: line 1: there's already a sheet named 'A'\n" }
    write_file("binary", [255])
    expect run_command("binary")
      == CommandResult { exit_code: 1, stderr: "ant: the description isn't UTF-8 text\n" }
    expect run_command("x")
      == CommandResult { exit_code: 2, stderr: "ant: \"x\": no such file or folder\n" }
    expect run_command("").exit_code == 2
    expect run_command("--help").stdout.contains("glue B.right A.left twist")
  })
}

test "--survey refuses any other number than 1 to 50, with that range" with scenarios {
  number = each("51", "0", "-3", "1.5", "many", "99999999999999999999", "", "-o map.svg")
  arguments = each("band --survey {number}", "--survey {number} band")
  message = "ant: --survey takes a whole number from 1 to 50 (see --help)\n"
  with_tool(() => {
    expect run_command(arguments) == CommandResult { exit_code: 2, stderr: message }
  })
}

test "other mistakes on a survey's command line keep their own messages" with scenarios {
  with_tool(() => {
    expect run_command("--survey 3").stderr.contains("too few arguments")
    expect run_command("band -survey 3").stderr.contains("needs two dashes")
    expect run_command("band --survey 3 --fold").stderr.contains("unknown option")
  })
}

test "--mm refuses any other number than 1 to 1000, with that range" with scenarios {
  number = each("1001", "12.5", "0", "-3", "200mm", "99999999999999999999", "", "-o band.svg")
  arguments = each("band --mm {number}", "--mm {number} band")
  message = "ant: --mm takes a whole number from 1 to 1000 (see --help)\n"
  with_tool(() => {
    expect run_command(arguments) == CommandResult { exit_code: 2, stderr: message }
  })
}

test "other mistakes beside a width keep their own messages" with scenarios {
  with_tool(() => {
    expect run_command("--mm {each(1, 1000)}").stderr.contains("too few arguments")
    expect run_command("band -mm 200").stderr.contains("needs two dashes")
    expect run_command("band --mm 200 --fold").stderr.contains("unknown option")
    expect run_command("band --mm 200 -o band").stderr.contains("would overwrite")
  })
}

test "a wrong number is reported before --mm and --survey are refused together" with scenarios {
  message = "ant: --mm takes a whole number from 1 to 1000 (see --help)\n"
  with_tool(() => {
    expect run_command("band --survey 2 --mm 0") == CommandResult { exit_code: 2, stderr: message }
  })
}

test "a width is refused with a survey, and nothing is printed or saved" with scenarios {
  options = each("--mm 200 --survey 2", "--survey 2 --mm 200")
  message = "ant: --mm is for one walk, and can't be used with --survey (see --help)\n"
  with_tool(() => {
    expect run_command("band {options} {each("", "-o map.svg")}")
      == CommandResult { exit_code: 2, stderr: message }
    expect read_file("map.svg") is none
  })
}
