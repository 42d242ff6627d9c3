// Reads the teacher's description, whose lines may come in any order:
//
//     sheets A B
//     glue A.right B.left
//     glue B.right A.left twist  # This is a comment.
//     ant A at 1/2 1/3 slope 2/3
import unicode
import ./ant { Ant, Heading, Pace }
import ./fraction { Fraction }
import ./paper { Edge, Paper }
import ./square { Side }

// A paper, and what's known of the ant on it. `rows` has the sheets of each `sheets` line, which
// are drawn side by side.
pub data Scene<A> { paper: Paper, rows: List<List<Size>>, ant: A }

// For a walk, the ant has a place and a slope. For a survey, it has just a place.
pub type WalkScene = Scene<Ant>
pub type SurveyScene = Scene<Start>
pub data Start { sheet: Size, x: Fraction, y: Fraction }

pub data SceneError { line_number: Int? = none, message: Text }

pub fn SceneError.explanation(self) -> Text {
  if @line_number is some(number) { "line {number}: {@message}" } else { @message }
}

data Line { number: Int, words: List<Str> }
type SheetNumbers = Map<Text, Size>

spec fn are_in_range(sheets: SheetNumbers) -> Bool {
  every _, number in sheets { number < sheets.size }
}

pub fn parse_walk(text: Str) -> WalkScene {
  claim if succeeds { result.ant.is_inside() and not result.ant.is_mirrored }
  claim if succeeds { result.ant.sheet < result.paper.names.size }
  claim never panics

  Scene { paper, rows, ant: line } = read_paper(text)
  Scene { paper, rows, ant: line.for_walk() }
}

// The ant's line may leave out its slope. One that's given has to be right, though it isn't used.
pub fn parse_survey(text: Str) -> SurveyScene {
  claim if succeeds { result.ant.x.is_inside() and result.ant.y.is_inside() }
  claim if succeeds { result.ant.sheet < result.paper.names.size }
  claim never panics

  Scene { paper, rows, ant: line } = read_paper(text)
  Scene { paper, rows, ant: line.for_survey() }
}

// The ant's line before it's read, with the names that it may use.
data AntLine { line: Line, sheets: SheetNumbers }

fn read_paper(text: Str) -> Scene<AntLine> {
  claim if succeeds {
    are_in_range(result.ant.sheets) and result.paper.names.size == result.ant.sheets.size
  }

  claim never panics

  lines = lines_of(text)
  var sheets: SheetNumbers = Map(), rows = List<List<Size>>()
  for line in lines {
    invariant are_in_range(sheets)

    if line.words[0] == "sheets" { rows.push(line.add_sheets(edit sheets)) }
  }

  var paper = Paper.new(sheets.keys())
  for line in lines {
    invariant paper.names.size == sheets.size

    if line.words[0] == "glue" { line.add_seam(sheets, edit paper) }
  }

  ant_lines = lines.filter(line => line.words[0] == "ant")
  if ant_lines.get(1) is some(second) { fail second.error("there can only be one ant") }
  ant_line = ant_lines.first() else fail SceneError { message: "there's no ant. {ant_hint}" }
  Scene { paper, rows, ant: AntLine { line: ant_line, sheets } }
}

const ant_hint = "Write a line like: ant A at 1/2 1/3 slope 2"

const too_large_message =
  "these numbers are too large to follow exactly. Use a simpler place or slope"

// The lines that say something, without their comments.
fn lines_of(text: Str) -> List<Line> {
  var lines = List<Line>()
  for index, written in split_lines(text) {
    line = Line { number: index + 1, words: words_of(written) }
    for word in line.words { line.refuse_zero_width(word) }
    keyword = line.words.first() else continue
    if not is_keyword(keyword) {
      fail line.error("a line begins with sheets, glue or ant, and not '{keyword}'")
    }

    lines.push(line)
  }

  lines
}

// `lines` skips a byte order mark at the start, and splits at LF and CR LF.
fn split_lines(text: Str) -> List<Str> {
  text.lines().flat_map(line => unicode.split_where(line, is_other_line_ending))
}

fn is_other_line_ending(character: Char) -> Bool {
  character is '\r' | '\u{b}' | '\u{c}' | '\u{85}' | '\u{2028}' | '\u{2029}'
}

fn words_of(line: Str) -> List<Str> { unicode.words(line.cut('#').0) }
fn is_keyword(word: Str) -> Bool { word is "sheets" | "glue" | "ant" }

// Whether any line begins as a description's lines do, even if the rest of it has a mistake.
pub fn has_description_line(text: Str) -> Bool {
  split_lines(text).any(line => words_of(line).first() is some(word) and is_keyword(word))
}

fn Line.error(self, take message: Text) -> SceneError {
  SceneError { line_number: @number, message }
}

fn Line.refuse_zero_width(self, word: Str) {
  for character in word.chars {
    if character is '\u{ad}' | '\u{200b}' | '\u{2060}' | '\u{feff}' {
      code = Int(character).hex(4).upper_ascii()
      fail @error("there's an invisible character, U+{code}. Delete it, or type the line again")
    }
  }
}

fn Line.add_sheets(self, edit sheets: SheetNumbers) -> List<Size> {
  claim if are_in_range(old sheets) { are_in_range(sheets) }

  if @words.size == 1 {
    fail @error("no sheet is named. Write a line like: sheets A B")
  }

  var row = List<Size>()
  for name in @words[1..] {
    invariant if are_in_range(old sheets) { are_in_range(sheets) }

    if name.has('.') or name.chars.any(character => character.is_unsafe_to_print()) {
      fail @error("a sheet's name can't have a dot or a control character in it")
    }

    if sheets.has(name) { fail @error("there's already a sheet named '{name}'") }
    number = sheets.size
    sheets[name] = number
    row.push(number)
  }

  row
}

fn Line.add_seam(self, sheets: SheetNumbers, edit paper: Paper) {
  (first, second, is_twisted) = match @words[1..] {
    [first, second] => (first, second, false)
    [first, second, "twist"] => (first, second, true)
    else =>
      fail @error("expected two edges, and then twist or nothing, as in: glue A.right A.left twist")
  }

  edges = (@edge(first, sheets), @edge(second, sheets))
  paper.glue(edges.0, edges.1, is_twisted) catch problem {
    fail @error(match problem {
      :same_edge => "{first} can't be glued to itself"
      :already_glued(edge) => "{paper.edge_name(edge)} is already glued"
    })
  }
}

fn AntLine.for_walk(self) -> Ant {
  [_, name, "at", x, y, "slope", slope] = @line.words else fail @unreadable()
  @ant(@start(name, x, y), slope)
}

fn AntLine.for_survey(self) -> Start {
  match @line.words {
    [_, name, "at", x, y] => @start(name, x, y)
    [_, name, "at", x, y, "slope", slope] => {
      start = @start(name, x, y)

      // A survey has no use for this ant, but refuses any slope that a walk would.
      _ = @ant(start, slope)
      start
    }
    else => fail @unreadable()
  }
}

fn AntLine.unreadable(self) -> SceneError { @line.error("can't read the ant. {ant_hint}") }

fn AntLine.start(self, name: Str, x: Str, y: Str) -> Start {
  Start { sheet: @line.sheet(name, @sheets), x: @line.coordinate(x), y: @line.coordinate(y) }
}

fn AntLine.ant(self, start: Start, slope: Str) -> Ant {
  Ant.place(start.sheet, start.x, start.y, @line.heading(slope))
    else fail @line.error(too_large_message)
}

fn Line.sheet(self, name: Str, sheets: SheetNumbers) -> Size {
  sheets.get(name) else fail @error("no sheets line names '{name}'")
}

fn Line.edge(self, word: Str, sheets: SheetNumbers) -> Edge {
  if word.cut('.') is (name, some(side_name)) and Side.from_name(side_name) is some(side) {
    return Edge { sheet: @sheet(name, sheets), side }
  }

  fail @error("'{word}' isn't an edge, such as A.left, A.right, A.top or A.bottom")
}

fn Line.coordinate(self, word: Str) -> Fraction {
  if @ratio(word) is some((numerator, denominator)) and 0 < numerator < denominator {
    return Fraction { numerator, denominator }
  }

  fail @error(
    "the ant starts inside a sheet, so '{word}' has to be a fraction between 0 and 1, such as 1/3"
  )
}

fn Line.heading(self, word: Str) -> Heading {
  (rise, run) = @ratio(word) else fail @error(
    "'{word}' isn't a slope. Write a whole number such as 2, or rise/run such as -2/3"
  )
  if rise == 0 and run == 0 { fail @error("a slope of 0/0 doesn't point anywhere") }
  Heading { rise, run }
}

// Reads "2/3", or "2" as 2/1. Each number keeps its own sign. Returns none if the word is badly
// written, and fails if only a number's size is wrong.
fn Line.ratio(self, word: Str) -> (Pace, Pace)? {
  (top, bottom) = word.cut('/')
  match (read_pace(top), read_pace(bottom else "1")) {
    (:exact(first), :exact(second)) => (first, second)
    (:badly_written, _) | (_, :badly_written) => none
    else => fail @error(too_large_message)
  }
}

type PaceReading = exact(Pace) | too_large | badly_written

fn read_pace(digits: Str) -> PaceReading {
  claim (result is :badly_written) == (parsed_int(digits) is none)
  claim if parsed_int(digits) is some(number) {
    if number.abs() <= Int.max_value() {
      result is :exact(pace) and pace == number
    } else {
      result is :too_large
    }
  }

  number = digits.parse_int() catch problem {
    return match problem {
      :malformed => :badly_written
      :too_large => :too_large
    }
  }

  :exact(Pace.of(number) else return :too_large)
}
