import ./samples { AntPlan, LineEnding, PaperPlan, SpacePick, ant_at, space }

test "lines come in any order, with comments, blank lines and what Windows adds" {
  scene = parse_walk(
    "\u{feff}ant A at 1/2 1/3 slope -2 # go\r\n\r\nglue C.top A.left twist\r\nsheets A B\r\n\tsheets C"
  )
  expect scene.paper.names == ["A", "B", "C"]
  expect scene.rows == [[0, 1], [2]]
  expect scene.ant == ant_at((1, 2), (1, 3), (-2, 1))
  expect scene.paper.seam_at(Edge { sheet: 0, side: :left })?.is_twisted == true
}

test "what's written is what's read" (paper_plan: PaperPlan, ant_plan: AntPlan) {
  paper = paper_plan.build()
  ant = ant_plan.build(paper)
  var text = "sheets {paper.names.join(" ")}\n", written = Set<Size>()
  for edge in paper.edges() {
    if paper.seam_at(edge) is some(seam) and written.add(seam.number) {
      twist = if seam.is_twisted { "twist" } else { "" }
      text.add("glue {paper.edge_name(edge)} {paper.edge_name(seam.other)} {twist}\n")
    }
  }

  text.add("ant S{ant.sheet} at {ant.x.at} {ant.y.at} slope {ant_plan.rise}/{ant_plan.run}")
  scene = parse_walk(text)
  expect scene.ant.sheet == ant.sheet
  expect "{scene.ant.x.at} {scene.ant.y.at}" == "{ant.x.at} {ant.y.at}"
  expect scene.ant.heading() == ant.heading()
  for edge in paper.edges() {
    expect scene.paper.seam_at(edge)?.other == paper.seam_at(edge)?.other
    expect scene.paper.seam_at(edge)?.is_twisted == paper.seam_at(edge)?.is_twisted
  }
}

type Purpose = walk | survey

// The lines follow one that declares sheet A.
fn complaint(lines: Str, purpose: Purpose = :walk) -> Text {
  text = "sheets A\n{lines}"
  {
    match purpose {
      :walk => _ = parse_walk(text)
      :survey => _ = parse_survey(text)
    }
  } catch e {
    return "{e.line_number else 0}: {e.message}"
  }

  "accepted"
}

test "each mistake is explained, with its line" {
  expect complaint("").starts_with("0: there's no ant")
  expect complaint("\nfold A") == "3: a line begins with sheets, glue or ant, and not 'fold'"
  expect complaint("sheets").starts_with("2: no sheet is named")
  expect complaint("sheets B A") == "2: there's already a sheet named 'A'"
  expect complaint(each("sheets B.1", "sheets \u{1b}B")).starts_with("2: a sheet's name can't")
  expect complaint("glue A.left A.top twisty").starts_with("2: expected two edges")
  expect complaint("glue A.left A.up").starts_with("2: 'A.up' isn't an edge")
  expect complaint("glue A.left B.top") == "2: no sheets line names 'B'"
  expect complaint("glue A.left A.left") == "2: A.left can't be glued to itself"
  expect complaint("glue A.left A.top\nglue A.right A.top") == "3: A.top is already glued"
  expect complaint("ant A").starts_with("2: can't read the ant")
  expect complaint("ant\nant") == "3: there can only be one ant"
  expect complaint("ant A at 1/2 1/2 slope 0/0") == "2: a slope of 0/0 doesn't point anywhere"
  expect complaint("ant A at 1/2 1/2 slope 9223372036854775807").contains("too large")
}

test "a place has to be inside the sheet" {
  x = each("0", "1", "3/2", "-1/2", "1/0", "0.5", "1/", "1/2/3")
  expect complaint("ant A at {x} 1/2 slope 1").contains("'{x}' has to be a fraction")
}

test "a slope has to be whole numbers" {
  slope = each("0.5", "up", "/2")
  expect complaint("ant A at 1/2 1/2 slope {slope}").contains("'{slope}' isn't a slope")
}

test "a damaged description is read or refused, and never panics" (position: u16, piece: Text) {
  text = "sheets A B\nglue A.right B.left twist\nant B at 1/2 1/3 slope -2/3"
  at = Int(position) % text.size
  _ = parse_walk("{text[..at]}{piece}{text[at + 1..]}") catch _ { return }
}

test "a survey's start is read as it's written, whatever slope comes after it" {
  scene = parse_survey("sheets A B\nant B at 2/6 1/2 {each("", "slope 0", "slope -7/9")}")
  expect scene.paper.names == ["A", "B"] and scene.rows == [[0, 1]]
  expect scene.ant == Start {
    sheet: 1,
    x: Fraction { numerator: 2, denominator: 6 },
    y: Fraction { numerator: 1, denominator: 2 },
  }
}

test "only a survey may leave out the slope" {
  expect complaint("ant A at 1/3 1/2").starts_with("2: can't read the ant")
}

test "a survey has a walk's complaints about a slope that's given" {
  ending = each("slope", "2", "slop 2", "slope 1 2", "slope 0/0", "slope up", "slope 1/{1 << 62}")
  line = "ant A at 1/2 1/2 {ending}"
  expect complaint(line, :survey) == complaint(line) and complaint(line, :survey) != "accepted"
}

test "a survey has a walk's complaints about a start that has no slope after it" {
  line = each("ant B at 1/2 1/2", "ant A on 1/2 1/2", "ant A at 1 1/2", "ant A at 1/2 0", "ant A")
  expect complaint(line, :survey) == complaint("{line} slope 1")
    and complaint(line, :survey) != "accepted"
}

// The last three are mistakes, and so is any but the blank and the comment if it comes twice.
table SampleLine | plain: Str {
  blank          | ""
  comment        | "# a comment"
  row            | "sheets C D # a row"
  seam           | "glue A.right B.left"
  twist          | "glue B.right A.left twist#"
  second_ant     | "ant A at 1/2 1/2 slope 1"
  no_such_edge   | "glue A.up B.top"
  no_such_word   | "fold A"
}

// The spaces go before the line, between its words and after it.
data Written { sample: SampleLine, spaces: [SpacePick?; 3], ending: LineEnding }

fn Written.text(self) -> Text {
  gaps = @spaces.map(pick => pick.map(each => space(each)))
  "{gaps[0] else ""}{@sample.plain.replace(" ", gaps[1] else " ")}{gaps[2] else ""}"
}

// All that's understood of a description, or the complaint about it, for a walk and for a survey.
fn meaning(text: Str) -> (Text, WalkScene?, SurveyScene?) {
  ("", parse_walk(text), parse_survey(text)) catch e { (e.explanation(), none, none) }
}

test "a description has the same meaning and line numbers, whatever its spaces and line endings" (
  lines: List<Written>,
) {
  var plain = "sheets A B\n", written = "sheets A B\n"
  for line in lines {
    plain.add("{line.sample.plain}\n")
    written.add(line.text())

    // This keeps one line's CR apart from the next one's LF.
    if written.ends_with("\r") and line.ending is :lf { written.add(" ") }
    written.add(line.ending.characters)
  }

  ant = "ant B at 1/2 1/3 slope 2"
  expect meaning("{written}{ant}") == meaning("{plain}{ant}")
}

test "two endings in a row count as two, unless they make CR LF" {
  endings = "{each(LineEnding.all).characters}{each(LineEnding.all).characters}"
  expect complaint("#{endings}fold").starts_with(if endings == "\r\n" { "3:" } else { "4:" })
}

const every_line = "sheets A B\nglue A.right B.left twist # a seam\n\nant B at 1/2 1/3 slope -2/3"

test "each space reads as a plain one does, wherever it is" {
  pasted = space(each(0..18))
  for at in 0..=every_line.size {
    (before, after) = (every_line[..at], every_line[at..])
    expect meaning("{before}{pasted}{after}") == meaning("{before} {after}")
  }
}

test "what takes no room is refused with its line and code, except in a comment or as a first mark" {
  (pasted, code) = each(
    ("\u{ad}", "U+00AD"),
    ("\u{200b}", "U+200B"),
    ("\u{2060}", "U+2060"),
    ("\u{feff}", "U+FEFF"),
  )
  mark = each("", "\u{feff}")
  for at in 0..=every_line.size {
    before = "{mark}{every_line[..at]}"
    text = "{before}{pasted}{every_line[at..]}"
    if before.split('\n').last()?.has('#') == true or (before == "" and code == "U+FEFF") {
      expect meaning(text) == meaning(every_line)
    } else {
      expect meaning(text).0.starts_with("line {before.count("\n") + 1}: ")
      expect meaning(text).0.contains(code)
    }
  }
}

test "other unseen characters are part of a name, as the joiner in an emoji is" {
  name = each("👩\u{200d}🏫", "A\u{200c}B", "❤\u{fe0f}", "\u{180e}")
  expect parse_walk("sheets {name}\nant {name} at 1/2 1/2 slope 0").paper.names == ["{name}"]
}

const too_large = "2: these numbers are too large to follow exactly. Use a simpler place or slope"

type Sign = unsigned | plus | minus

// A number that's `offset` from a power of two, so that it's on either side of each kind of limit.
data Numeral { sign: Sign, has_zeros: Bool, power: Power, offset: Offset }
type Power = Int where 0 <= it <= 126
type Offset = Int where -2 <= it <= 2

fn Numeral.size(self) -> i128 { ((i128(1) << @power) + @offset).abs() }

fn Numeral.text(self) -> Text {
  sign = match @sign {
    :unsigned => ""
    :plus => "+"
    :minus => "-"
  }

  "{sign}{"0".repeat(if @has_zeros { 30 } else { 0 })}{@size()}"
}

// The start's two denominators, times the rise or the run, have to fit too.
fn verdict_on(factors: [i128]) -> Str {
  var room = i128(Int.max_value())
  for factor in factors { room /= factor }
  if room > 0 { "accepted" } else { too_large }
}

test "a well-written slope is accepted, or refused as too large" (rise: Numeral, run: Numeral?) {
  slope = if run is some(bottom) { "{rise.text()}/{bottom.text()}" } else { rise.text() }
  largest = max(rise.size(), run?.size() else 1)
  if largest == 0 { return }

  line = "ant A at 1/2 1/2 slope {slope}"
  expect complaint(line) == complaint(line, :survey) == verdict_on([2, 2, largest])
}

test "a well-written place inside the sheet is accepted, or refused as too large" (
  top: Numeral,
  bottom: Numeral,
  is_first: Bool,
) {
  if top.sign is :minus or bottom.sign is :minus or not 0 < top.size() < bottom.size() { return }

  place = "{top.text()}/{bottom.text()}"
  line = if is_first { "ant A at {place} 1/2" } else { "ant A at 1/2 {place}" }
  expect complaint("{line} slope 1") == verdict_on([2, bottom.size()])
  expect complaint(line, :survey) == verdict_on([bottom.size()])
}

test "the first numbers past the limit are too large, with either sign" {
  huge = "{each("", "+", "-")}{each("9223372036854775808", "9223372036854775809", "9".repeat(999))}"
  line = "ant A at 1/2 1/2 slope {each("{huge}", "{huge}/1", "0/{huge}", "{huge}/{huge}")}"
  expect complaint(line) == complaint(line, :survey) == too_large
}

test "a word that's badly written is called that, even if it has a huge number" {
  huge = "99999999999999999999"
  word = each("{huge}x", "{huge}.5", "{huge}/", "{huge}/x", "x/{huge}", "1/{huge}/3", "--{huge}")
  expect complaint("ant A at 1/2 1/2 slope {word}").contains("'{word}' isn't a slope")
  expect complaint("ant A at {word} 1/2 slope 1").contains("'{word}' has to be a fraction")
}
