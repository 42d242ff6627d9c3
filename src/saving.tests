// What `-o` saves, and what it refuses to replace. test/files.sh tries real links and streams.
import server/scenarios {
  CommandResult, check_all_or_nothing, read_file, read_file_bytes, run_command, write_file,
}
import ./main { band, doughnut, with_tool }
import ./samples { LineEnding, SpacePick, space }

test "the picture is saved, and the same story is printed" with scenarios {
  with_tool(() => {
    expect run_command("band -o band.svg") == run_command("band")
    expect (try read_file("band.svg")).contains("<title>The paper is a one-sided band")
    expect run_command("band -o nowhere/band.svg").exit_code == 2
  })
}

test "whatever fails, there's a whole picture or none" with scenarios {
  with_tool(() => check_all_or_nothing("band -o band.svg"))
}

test "whatever fails, there's a whole map or none" with scenarios {
  with_tool(() => check_all_or_nothing("band --survey 1 -o map.svg"))
}

// The command is run beside a file named `old`, which it has to leave as it is.
fn check_refusal(arguments: Str, contents: [u8], called: Str, input: Str = "") {
  with_tool(() => {
    write_file("old", contents)
    expect run_command(arguments, input: input)
      == CommandResult { exit_code: 2, stderr: "ant: the picture would overwrite {called}\n" }
    expect read_file_bytes("old") == copy contents
  })
}

const a_description = "a description"
const not_a_picture = "a file that isn't a picture"

test "a picture never overwrites its own description" with scenarios {
  check_refusal("old -o ./old", band, a_description)
}

test "a picture never overwrites a description that came through a pipe" with scenarios {
  check_refusal("- -o old", band, a_description, input: band)
}

test "a picture never overwrites a description that a pipe has changed, as sed would"
    with scenarios {
  check_refusal("- -o old", band, a_description, input: band.replace("slope 0", "slope 2"))
}

test "a picture that stops short never overwrites its description" with scenarios {
  check_refusal("old -o old", "{doughnut} 100001/100000\n", a_description)
}

test "a map never overwrites a description, even one that has no slope" with scenarios {
  description = "sheets A\nglue A.right A.left twist\nant A at 1/3 1/2\n"
  arguments = "{each("old", "-", "band")} --survey 1 -o old"
  check_refusal(arguments, description, a_description, input: description)
}

test "a description whose lines end in a lone CR is never overwritten" with scenarios {
  tube = "# My tube\rsheets A\rglue A.right A.left\rant A at 1/2 1/3 slope 0\r"
  check_refusal("band --survey 1 -o old", tube, a_description)
}

test "a description is never overwritten, even if it begins as a picture does" with scenarios {
  notes = "<svg>\n{each(band, "glue A.top A.bottom\n")}"
  check_refusal("band {each("", "--survey 1")} -o old", notes, a_description)
}

type Keyword = sheets | glue | ant
type Padding = plain | indented(SpacePick) | commented | windows

// A file of the teacher's, which has at least one line of a description among any other bytes.
data TeachersFile {
  before: List<u8>?,
  keyword: Keyword,
  padding: Padding,
  ending: LineEnding,
  after: List<u8>?,
}

fn TeachersFile.contents(self) -> List<u8> {
  words = match @keyword {
    :sheets => "sheets B C"
    :glue => "glue B.top C.left"
    :ant => "ant B at 1/2 1/2 slope 1"
  }

  var contents = List<u8>()
  if @before is some(bytes) {
    contents = concat([bytes, @ending.characters])
  } else if @padding is :windows {
    contents.extend("\u{feff}")
  }

  contents.extend(match @padding {
    :plain => "{words}"
    :indented(pick) => " {space(pick)}{words.replace(" ", space(pick))}"
    :commented => "{words}# to do"
    :windows => "{words}\r"
  })

  if @after is some(bytes) { contents.append(concat([@ending.characters, bytes])) }
  contents
}

test "no description or part of one is overwritten, whichever one is being drawn" (
  file: TeachersFile,
  is_piped: Bool,
) with scenarios {
  arguments = if is_piped { "- -o old" } else { "band -o old" }
  check_refusal(arguments, file.contents(), a_description, input: band)
}

test "a lesson plan isn't replaced by a picture or a map" with scenarios {
  plan = "Lesson plan for Monday\nCut out the bands first.\n"
  check_refusal("band {each("", "--survey 1")} -o old", plan, not_a_picture)
}

// A picture's first bytes, and some that come close.
table Opening   | bytes: Str {
  nothing       | ""
  picture       | "<svg"
  cut_short     | "<sv"
  capitals      | "<SVG"
  after_a_space | " <svg"
  second_line   | "\n<svg"
  after_a_mark  | "\u{feff}<svg"
  xml           | "<?xml version='1.0'?><svg"
}

// Files that have a description's line are left to the tests above.
fn check_saving_over(contents: [u8], command: Str) {
  if ["sheets", "glue", "ant"].any(word => contents.contains(word)) { return }
  if not (contents.is_empty() or contents.starts_with("<svg")) {
    check_refusal("{command} -o old", contents, not_a_picture)
    return
  }

  with_tool(() => {
    write_file("old", contents)
    ran = run_command("{command} -o old")
    expect ran == run_command("{command} -o new") and ran.exit_code == 0
    expect read_file("old") == read_file("new")
  })
}

test "a file is replaced exactly if it's empty or begins as a picture does" (
  opening: Opening,
  rest: List<u8>,
  is_map: Bool,
) with scenarios {
  check_saving_over(concat([opening.bytes, rest]), if is_map { "band --survey 1" } else { "band" })
}

test "a file's first bytes decide whether it's replaced, whatever its size" with scenarios {
  opening = each(Opening.all).bytes
  contents = opening.pad_end(each(0, band.size, 9999), 'x')
  check_saving_over(contents, each("band", "band --survey 1"))
}

test "an earlier picture is replaced, even if its sheets are named like a description's lines"
    with scenarios {
  input = "sheets sheets glue ant\nglue ant.right glue.left\nant ant at 1/2 1/3 slope 0"
  with_tool(() => {
    expect run_command("- -o old.svg", input: input).exit_code == 0
    expect run_command("band -o old.svg").exit_code == 0
    expect (try read_file("old.svg")).contains("one-sided band")
  })
}

test "an earlier map is replaced, even if its sheets are named like a description's lines"
    with scenarios {
  with_tool(() => {
    input = "sheets sheets glue ant\nant ant at 1/2 1/3"
    expect run_command("- --survey 2 -o old.svg", input: input).exit_code == 0
    expect run_command("band --survey 2 -o old.svg").exit_code == 0
    expect (try read_file("old.svg")).contains("one-sided band")
  })
}
